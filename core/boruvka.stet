// Runs Borůvka's rounds until no link is left between two groups.
//
// A round leaves most links of a dense network, though few of them can be chosen. So while there
// are many links for each group, the heavier ones wait, and rounds run on the lightest. That can't
// change a pick, since every link that waits comes after every link that doesn't. By the time the
// heavier links get their turn, most are inside a group, and one pass discards them.
//
// A local network goes another way, and has most of its rounds inside its tiles.

import ./edges { Edge, Edges, Grain }
import ./joining
import ./merging { Grouping, Merged }
import ./network { Link, Problem, weight_of }
import ./picking
import ./progress { View, positions_in }
import ./sampling
import ./scanning { Limit, no_limit }
import ./tiling { Remainder, Tiling }

// The positions of the forest's links, in batches and in no particular order. If the network is
// local, `in_tiles` has a batch for each tile, of links that have both ends in it.
pub data Chosen { in_tiles: List<List<u32>> = [], others: List<List<u32>> }

pub spec fn Chosen.positions(self) -> [u32] { positions_in(@in_tiles + @others) }

pub spec fn Chosen.fits_tiles(self, node_count: Size, links: [Link], grain: Grain) -> Bool {
  shift = grain.tile_shift(node_count)
  @in_tiles.is_empty()
    or (node_count <= @in_tiles.size << shift and tiling.are_in_tiles(@in_tiles, links, shift))
}

// Fails with the network's first problem, if it has one.
pub fn choose_links(node_count: Size, links: [Link], grain: Grain) -> Chosen fails Problem {
  claim succeeds == network.is_acceptable(node_count, links)
  claim if fails problem { network.is_refusal(problem, node_count, links) }
  claim if succeeds {
    joining.is_cheapest_forest(links, result.positions())
      and result.fits_tiles(node_count, links, grain)
  }

  network.check_counts(node_count, links.size)
  tiled = Tiling.of(node_count, links, grain)
    else return Chosen { others: choose_in_stages(node_count, links, grain) }

  Remainder { edges: left, group_count, chosen: in_tiles, view } =
    tiled.contract(node_count, links, grain)
  tile_count = in_tiles.size
  var chosen = in_tiles
  finish(left, group_count, grain, edit chosen, view)
  others = chosen.split_off(tile_count)
  Chosen { in_tiles: chosen, others }
}

fn choose_in_stages(node_count: Size, links: [Link], grain: Grain) -> List<List<u32>>
    fails Problem {
  proved require node_count < 1 << 32 and links.size < 1 << 32
  claim succeeds == network.are_sound(node_count, links)
  claim if fails problem { network.is_first_problem(problem, node_count, links, 0) }
  claim if succeeds { joining.is_cheapest_forest(links, positions_in(result)) }

  var chosen = List<List<u32>>()
  spec start = View.of(node_count, links)
  wanted = stage_size(node_count, links.size)
  if not is_crowded(links.size, wanted) {
    all = scanning.checked(node_count, links, no_limit, grain)
    finish(all, node_count, grain, edit chosen, proof_only(start))
    return chosen
  }

  // These stages are `contract`'s steps, but they read the input, so most links are never copied.
  sample = edges.sorted(sampling.indexes(links.size, 4096).map(at => Edge.of(links, at)))
  pivot = sample[wanted * sample.size / links.size]
  light = scanning.checked(node_count, links, Limit { last: pivot }, grain)
  prove every edge in sample { edge.has_weight() }
  spec stage = light
  proof progress.stage_fits(start, stage, Limit { last: pivot }, grain)
  var groups = join_light(light, node_count, grain, edit chosen, proof_only(start))
  proof progress.stage_leaves_heavier(start, stage, pivot, grain, groups)
  last = run_stages(links, sample, pivot, edit groups, grain, edit chosen)
  finish(last, groups.count, grain, edit chosen, proof_only(View { links, groups: groups.labels }))
  chosen
}

// Runs rounds on the lightest links that are left until the rest are few, and returns those.
// `groups` are what the links up to `last_joined` join.
fn run_stages(
  links: [Link],
  sample: [Edge],
  last_joined: Edge,
  edit groups: Grouping,
  grain: Grain,
  edit chosen: List<List<u32>>,
) -> Edges {
  proved require View { links, groups: groups.labels }.is_whole() and groups.is_valid()
  proved require View { links, groups: groups.labels }.is_right(positions_in(chosen))
  proved require View { links, groups: groups.labels }.starts_at(weight_of(last_joined.key))
  proved require every edge in sample { edge.has_weight() }
  claim View { links, groups: groups.labels }.is_whole()
  claim View { links, groups: groups.labels }.is_right(positions_in(chosen))
  claim View { links, groups: groups.labels }.is_all_in(result)

  stride = links.size / sample.size
  var lightest = weight_of(last_joined.key), left_before = links.size, scale = 1
  loop {
    spec view = View { links, groups: groups.labels }

    invariant view.is_whole()
      and groups.is_valid()
      and view.is_right(positions_in(chosen))
      and view.starts_at(lightest)

    outgoing = sample.filter(edge => groups.labels[edge.from] != groups.labels[edge.to])
    left = outgoing.size * stride

    // A stage may do little, as when its links repeat each other, and yet it costs a pass over the
    // input. So after one that didn't halve what's left, the stages take twice as many links, which
    // keeps the passes few. The first time here, there's no earlier estimate to compare with.
    if left > left_before / 2 and left_before < links.size { scale *= 2 }
    wanted = scale * stage_size(groups.count, links.size)
    if not is_crowded(left, wanted) {
      return scanning.between(links, groups, lightest, no_limit, grain)
    }

    if scanning.has_few_pairs(links.size, groups.count) {
      rest = scanning.cheapest_by_pair(links, groups)
      proof progress.pairs_cover_all(view, rest)
      return rest
    }

    pivot = outgoing[wanted / stride]
    light = scanning.between(links, groups, lightest, Limit { last: pivot }, grain)
    spec stage = light
    proof progress.stage_fits(view, stage, Limit { last: pivot }, grain)
    next = join_light(light, groups.count, grain, edit chosen, proof_only(view))
    proof progress.stage_leaves_heavier(view, stage, pivot, grain, next)
    groups = groups.then(next)
    (lightest, left_before) = (weight_of(pivot.key), left)
  }
}

// A stage takes a pass over all the links, so it takes enough of them to be worth that.
fn stage_size(group_count: Size, link_count: Size) -> Size {
  max(light_count(group_count), min(link_count / 8, 32 * group_count))
}

// How many of the lightest edges to start with. If their ends are random, this many make one group
// of 94% of the others, so that only an eighth of the heavier edges are left.
fn light_count(group_count: Size) -> Size { group_count + group_count / 2 }

fn is_crowded(edge_count: Size, wanted: Size) -> Bool { edge_count > 2 * wanted }

// Chooses the rest of the forest from the last edges that are left.
fn finish(
  take edges: Edges,
  group_count: Size,
  grain: Grain,
  edit chosen: List<List<u32>>,
  view: ProofOnly<View>,
) {
  proved require view.is_whole() and view.is_all_in(edges) and view.is_right(positions_in(chosen))
  claim (old chosen).is_prefix_of(chosen)
  claim joining.is_cheapest_forest(view.links, positions_in(chosen))

  spec all = edges
  _steps = contract(edges, group_count, grain, edit chosen, view)
  proof progress.forest_is_done(view, all, _steps, positions_in(chosen))
}

// Merges groups until no edge is left, and returns each step's merges.
fn contract(
  take edges: Edges,
  start_count: Size,
  grain: Grain,
  edit chosen: List<List<u32>>,
  view: ProofOnly<View>,
) -> List<Merged> {
  proved require view.is_whole() and view.fits(edges) and view.is_right(positions_in(chosen))
  claim (old chosen).is_prefix_of(chosen)
  claim merging.are_steps(result, start_count)
  claim view.through(result).is_right(positions_in(chosen))
    and view.through(result).has_absorbed(edges)

  spec all = edges
  var steps = List<Merged>(), group_count = start_count, scale = 1
  while edges.count() > 0 {
    spec now = view.through(steps)

    // A group's cheapest edge is still its cheapest link, and no link has been chosen wrongly.
    invariant now.fits(edges) and now.is_right(positions_in(chosen))
    invariant merging.are_steps(steps, start_count)
      and group_count <= (steps.last()?.grouping.count else start_count)
    invariant every edge: Edge {
      if all.has(edge) and now.is_between_groups(edge.position) {
        edges.has(now.edge_at(edge.position))
      }
    }

    edge_count = edges.count()
    wanted = scale * light_count(group_count)
    should_wait = is_crowded(edge_count, wanted)
    step = if should_wait {
      light = edges.lightest(wanted)
      proof progress.lightest_edges_fit(now, edges, light)

      // allow(may-not-terminate): `join_light` at least halves the groups before it calls back.
      grouping = join_light(light, group_count, grain, edit chosen, proof_only(now))
      Merged { active_count: grouping.count, grouping }
    } else {
      run_round(edges, group_count, grain, edit chosen, proof_only(now))
    }

    spec before = edges
    edges.relabel(step.grouping.labels)
    proof progress.relabeled_edges_fit(now, before, edges, step.grouping)
    group_count = step.active_count
    steps.push(step)

    // Light edges may do little, as when they repeat each other. Taking twice as many each time
    // keeps that from costing a pass over all the edges for every few of them.
    if should_wait and edges.count() > edge_count / 2 { scale *= 2 }
  }

  steps
}

// Returns the groups that some light edges join. It always begins with a round, which at least
// halves the groups that have an edge, so the recursion is at most 32 deep whatever was sampled.
fn join_light(
  take light: Edges,
  group_count: Size,
  grain: Grain,
  edit chosen: List<List<u32>>,
  view: ProofOnly<View>,
) -> Grouping {
  proved require view.is_whole() and view.fits(light) and view.is_right(positions_in(chosen))
  claim (old chosen).is_prefix_of(chosen)
  claim result.is_valid() and result.labels.size == group_count
  claim view.after(result).is_right(positions_in(chosen)) and view.after(result).has_absorbed(light)

  first = run_round(light, group_count, grain, edit chosen, view)
  spec (before, next) = (light, view.after(first.grouping))
  light.relabel(first.grouping.labels)
  proof progress.relabeled_edges_fit(view, before, light, first.grouping)
  later = contract(light, first.active_count, grain, edit chosen, proof_only(next))
  merging.combine(first, later)
}

fn run_round(
  edges: Edges,
  group_count: Size,
  grain: Grain,
  edit chosen: List<List<u32>>,
  view: ProofOnly<View>,
) -> Merged {
  proved require view.is_whole() and view.fits(edges) and view.is_right(positions_in(chosen))
  claim (old chosen).is_prefix_of(chosen)
  claim result.grouping.is_valid()
    and result.grouping.labels.size == group_count
    and result.active_count <= result.grouping.count
  claim view.after(result.grouping).is_right(positions_in(chosen))

  picks = picking.pick_cheapest(edges, group_count, grain)
  merged = merging.merge(picks, edit chosen)
  proof progress.round_is_right(
    view,
    edges,
    picks,
    merged.grouping,
    positions_in(old chosen),
    positions_in(chosen),
  )
  merged
}
