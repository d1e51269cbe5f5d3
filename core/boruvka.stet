// Runs Borůvka's rounds until no link is left between two groups.
//
// A round leaves most links of a dense network, though few of them can be chosen. So while there
// are many links for each group, the heavier ones wait, and rounds run on the lightest. That can't
// change a pick, since every link that waits comes after every link that doesn't. By the time the
// heavier links get their turn, most are inside a group, and one pass discards them.

import parallel
import ./edges { Edge, Edges, Grain }
import ./merging { Grouping, Merged }
import ./network { Link }
import ./picking
import ./sampling

// Returns the positions of the forest's links, in no particular order. The network has to have
// passed `network.check`.
pub fn choose_links(node_count: Size, links: [Link], grain: Grain) -> List<u32> {
  var chosen = List<u32>()
  wanted = light_count(node_count)
  if not is_crowded(links.size, wanted) {
    _ = contract(Edges.of(links, grain), node_count, grain, edit chosen)
    return chosen
  }

  // This is `contract`'s first step, but it reads the input itself, so most links are never copied.
  pivot = sampling.pivot(links.size, wanted, at => Edge.of(links, at))
  groups = settle(Edges.of_lightest(links, pivot, grain), node_count, grain, edit chosen)
  _ = contract(Edges.between(links, groups.labels, grain), groups.count, grain, edit chosen)
  chosen
}

// How many of the lightest edges to start with. If their ends are random, this many make one group
// of 94% of the others, so that only an eighth of the heavier edges are left.
fn light_count(group_count: Size) -> Size { group_count + group_count / 2 }

fn is_crowded(edge_count: Size, wanted: Size) -> Bool { edge_count > 2 * wanted }

// Merges groups until no edge is left, and returns each step's merges.
fn contract(
  take edges: Edges,
  start_count: Size,
  grain: Grain,
  edit chosen: List<u32>,
) -> List<Merged> {
  var steps = List<Merged>(), group_count = start_count, scale = 1
  while edges.count() > 0 {
    edge_count = edges.count()
    wanted = scale * light_count(group_count)
    should_wait = is_crowded(edge_count, wanted)
    step = if should_wait {
      // allow(may-not-terminate): `settle` at least halves the groups before it calls back.
      grouping = settle(edges.lightest(wanted), group_count, grain, edit chosen)
      Merged { active_count: grouping.count, grouping }
    } else {
      run_round(edit edges, group_count, grain, edit chosen)
    }

    edges.relabel(step.grouping.labels)
    group_count = step.active_count
    steps.push(step)

    // Light edges may do little, as when they repeat each other. Taking twice as many each time
    // keeps that from costing a pass over all the edges for every few of them.
    if should_wait and edges.count() > edge_count / 2 { scale *= 2 }
  }

  steps
}

// Returns the groups that some light edges join. It always begins with a round, which at least
// halves the groups that have an edge, so the recursion is at most 32 deep whatever was sampled.
fn settle(take light: Edges, group_count: Size, grain: Grain, edit chosen: List<u32>) -> Grouping {
  first = run_round(edit light, group_count, grain, edit chosen)
  light.relabel(first.grouping.labels)
  later = contract(light, first.active_count, grain, edit chosen)
  merging.combine(first, later)
}

fn run_round(edit edges: Edges, group_count: Size, grain: Grain, edit chosen: List<u32>) -> Merged {
  picks = picking.pick_cheapest(edit edges, group_count, grain)
  parents = merging.parents_from(picks.targets)
  chosen.append(links_to_parents(parents, picks.positions, grain.block_size))
  merging.merge(picks.targets, parents)
}

// A root either has no link or picked the same one as its child, so its pick is left out.
fn links_to_parents(parents: [u32], positions: [u32], chunk_size: Size) -> List<u32> {
  parallel
    .filled_by(parents.size.ceil_div(chunk_size), chunk => {
      var kept = copy positions.chunk_up_to(chunk, chunk_size), count = 0
      for at, parent in parents.chunk_up_to(chunk, chunk_size) {
        kept[count] = kept[at]
        count += Int(parent != chunk * chunk_size + at)
      }

      kept.truncate(count)
      kept
    })
    .flatten()
}
