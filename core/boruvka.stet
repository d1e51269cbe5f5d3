// Runs Borůvka's rounds until no link is left between two groups.
//
// A round leaves most links of a dense network, though few of them can be chosen. So while there
// are many links for each group, the heavier ones wait, and rounds run on the lightest. That can't
// change a pick, since every link that waits comes after every link that doesn't. By the time the
// heavier links get their turn, most are inside a group, and one pass discards them.
//
// A local network goes another way, and has most of its rounds inside its tiles.

import ./edges { Edge, Edges, Grain }
import ./merging { Grouping, Merged }
import ./network { Link, Problem, weight_of }
import ./picking
import ./sampling
import ./scanning { Limit, no_limit }
import ./tiling { Remainder, Tiling }

// The positions of the forest's links, in batches and in no particular order. If the network is
// local, `in_tiles` has a batch for each tile, of links that have both ends in it.
pub data Chosen { in_tiles: List<List<u32>> = [], others: List<List<u32>> }

// Fails with the network's first problem, if it has one.
pub fn choose_links(node_count: Size, links: [Link], grain: Grain) -> Chosen fails Problem {
  claim succeeds == network.is_acceptable(node_count, links)
  claim if fails problem { network.is_first_problem(problem, node_count, links, 0) }

  network.check_counts(node_count, links.size)
  tiled = Tiling.of(node_count, links, grain)
    else return Chosen { others: choose_in_stages(node_count, links, grain) }

  Remainder { edges: left, group_count, chosen: in_tiles } =
    tiled.contract(node_count, links, grain)
  var others = List<List<u32>>()
  _ = contract(left, group_count, grain, edit others)
  Chosen { in_tiles, others }
}

fn choose_in_stages(node_count: Size, links: [Link], grain: Grain) -> List<List<u32>>
    fails Problem {
  claim succeeds == network.are_sound(node_count, links)
  claim if fails problem { network.is_first_problem(problem, node_count, links, 0) }

  var chosen = List<List<u32>>()
  wanted = stage_size(node_count, links.size)
  if not is_crowded(links.size, wanted) {
    _ = contract(
      scanning.checked(node_count, links, no_limit, grain),
      node_count,
      grain,
      edit chosen,
    )
    return chosen
  }

  // These stages are `contract`'s steps, but they read the input, so most links are never copied.
  sample = sampling.sorted_sample(links.size, 4096, at => Edge.of(links, at))
  pivot = sample[wanted * sample.size / links.size]
  light = scanning.checked(node_count, links, Limit { last: pivot }, grain)
  var groups = settle(light, node_count, grain, edit chosen)
  last = run_stages(links, sample, pivot, edit groups, grain, edit chosen)
  _ = contract(last, groups.count, grain, edit chosen)
  chosen
}

// Settles the lightest links that are left until the rest are few, and returns those.
// `groups` are what the links up to `settled` join.
fn run_stages(
  links: [Link],
  sample: [Edge],
  settled: Edge,
  edit groups: Grouping,
  grain: Grain,
  edit chosen: List<List<u32>>,
) -> Edges {
  stride = links.size / sample.size
  var lightest = weight_of(settled.key), left_before = links.size, scale = 1
  loop {
    outgoing = sample.filter(edge => groups.labels[edge.from] != groups.labels[edge.to])
    left = outgoing.size * stride
    if left > left_before / 2 and left_before < links.size { scale *= 2 }
    wanted = scale * stage_size(groups.count, links.size)
    if not is_crowded(left, wanted) {
      return scanning.between(links, groups, lightest, no_limit, grain)
    }

    if scanning.has_few_pairs(links.size, groups.count) {
      return scanning.cheapest_by_pair(links, groups)
    }

    pivot = outgoing[wanted / stride]
    light = scanning.between(links, groups, lightest, Limit { last: pivot }, grain)
    next = settle(light, groups.count, grain, edit chosen)
    groups = groups.then(next)
    (lightest, left_before) = (weight_of(pivot.key), left)
  }
}

// A stage takes a pass over all the links, so it takes enough of them to be worth that.
fn stage_size(group_count: Size, link_count: Size) -> Size {
  max(light_count(group_count), min(link_count / 8, 32 * group_count))
}

// How many of the lightest edges to start with. If their ends are random, this many make one group
// of 94% of the others, so that only an eighth of the heavier edges are left.
fn light_count(group_count: Size) -> Size { group_count + group_count / 2 }

fn is_crowded(edge_count: Size, wanted: Size) -> Bool { edge_count > 2 * wanted }

// Merges groups until no edge is left, and returns each step's merges.
fn contract(
  take edges: Edges,
  start_count: Size,
  grain: Grain,
  edit chosen: List<List<u32>>,
) -> List<Merged> {
  var steps = List<Merged>(), group_count = start_count, scale = 1
  while edges.count() > 0 {
    edge_count = edges.count()
    wanted = scale * light_count(group_count)
    should_wait = is_crowded(edge_count, wanted)
    step = if should_wait {
      // allow(may-not-terminate): `settle` at least halves the groups before it calls back.
      grouping = settle(edges.lightest(wanted), group_count, grain, edit chosen)
      Merged { active_count: grouping.count, grouping }
    } else {
      run_round(edges, group_count, grain, edit chosen)
    }

    edges.relabel(step.grouping.labels)
    group_count = step.active_count
    steps.push(step)

    // Light edges may do little, as when they repeat each other. Taking twice as many each time
    // keeps that from costing a pass over all the edges for every few of them.
    if should_wait and edges.count() > edge_count / 2 { scale *= 2 }
  }

  steps
}

// Returns the groups that some light edges join. It always begins with a round, which at least
// halves the groups that have an edge, so the recursion is at most 32 deep whatever was sampled.
fn settle(
  take light: Edges,
  group_count: Size,
  grain: Grain,
  edit chosen: List<List<u32>>,
) -> Grouping {
  first = run_round(light, group_count, grain, edit chosen)
  light.relabel(first.grouping.labels)
  later = contract(light, first.active_count, grain, edit chosen)
  merging.combine(first, later)
}

fn run_round(
  edges: Edges,
  group_count: Size,
  grain: Grain,
  edit chosen: List<List<u32>>,
) -> Merged {
  merging.merge(picking.pick_cheapest(edges, group_count, grain), edit chosen)
}
