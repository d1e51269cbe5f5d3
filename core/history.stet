// Turns the chosen links into a history of merges.

part proofs/history, proofs/hierarchy

import parallel
import ./boruvka { Chosen }
import ./buckets { Buckets, Entry }
import ./edges { Grain, Shift }
import ./joining { comes_before, link_at, links_at, name_of }
import ./merging { is_chosen }
import ./network { Link, Problem }
import ./replay { DisjointSets, Span }
import ./runs { Run, Splitters }
import ./tiling
import ./timeline { Choice, Plan }
import ./waves

// The link at position `link` joined two clusters into one of `size` nodes. A cluster is named by
// its lowest node, so the new one keeps the lower name, `kept`, and `absorbed` is never used again.
pub data Merge { weight: F64, link: u32, kept: u32, absorbed: u32, size: u32 }

pub spec fn positions_of(merges: [Merge]) -> [u32] { merges.map(merge => merge.link) }

// The merges' links are in order, and each merge says truly what its link joined after those before
// it.
pub spec fn is_history(node_count: Int, links: [Link], merges: [Merge]) -> Bool {
  every at, merge in merges {
    earlier = positions_of(merges[..at])
    merge.link < links.size
      and identical(merge.weight, links[merge.link].weight)
      and (every position in earlier { comes_before(links, position, merge.link) })
      and joining.is_joining(
        links_at(links, earlier),
        node_count,
        links[merge.link],
        merge.kept,
        merge.absorbed,
        merge.size,
      )
  }
}

// The merges, as links between the clusters that they joined.
pub spec fn joins_of(merges: [Merge]) -> [Link] {
  merges.map(merge => Link { from: merge.kept, to: merge.absorbed, weight: merge.weight })
}

// Each merge is of two clusters that there are by then, and none is lighter than one before it.
pub spec fn is_hierarchy(node_count: Int, merges: [Merge]) -> Bool {
  opaque
  0 <= node_count < 1 << 32 and every at, merge in merges {
    earlier = joins_of(merges[..at])
    merge.kept < merge.absorbed < node_count
      and name_of(earlier, merge.kept) == merge.kept
      and name_of(earlier, merge.absorbed) == merge.absorbed
      and not merge.weight.is_nan()
      and every before in 0..at { merges[before].weight <= merge.weight }
  }
}

// Each merge's size is that of the cluster that it made.
pub spec fn has_true_sizes(node_count: Int, merges: [Merge]) -> Bool {
  opaque
  every at, merge in merges {
    merge.size == joining.size_of(joins_of(merges[..at + 1]), node_count, merge.kept)
  }
}

// Till it's replayed, a merge has no size, and has its link's ends in place of the clusters' names.
pub fn Merge.pending(link: Link, position: u32) -> Merge {
  Merge { weight: link.weight, link: position, kept: link.from, absorbed: link.to, size: 0 }
}

// Returns a merge, and asks early for one that a pass in order will soon come to.
pub inline fn read_ahead(merges: [Merge], at: Size) -> Merge {
  merges.prefetch(at + 96)
  merges[at]
}

// Chooses a network's links, and returns their history. Fails with its first problem, if it has
// one.
pub fn of_network(node_count: Size, links: [Link], grain: Grain) -> List<Merge> fails Problem {
  claim succeeds == network.is_acceptable(node_count, links)
  claim if fails problem { network.is_refusal(problem, node_count, links) }
  claim if succeeds {
    joining.is_cheapest_forest(links, positions_of(result))
      and is_history(node_count, links, result)
  }

  chosen = boruvka.choose_links(node_count, links, grain)
  spec positions = chosen.positions()
  merges = merges_of(node_count, links, chosen, grain)
  proof joining.same_positions_join_alike(links, positions, positions_of(merges), node_count)
  merges
}

// Returns one merge for each chosen link, cheapest first, and by position where weights are equal.
internal fn merges_of(
  node_count: Size,
  links: [Link],
  take chosen: Chosen,
  grain: Grain,
) -> List<Merge> {
  proved require network.is_acceptable(node_count, links)
    and chosen.fits_tiles(node_count, links, grain)
  proved require every position in chosen.positions() { position < links.size }
  claim is_history(node_count, links, result)
  claim every position: u32 {
    positions_of(result).has(position) == chosen.positions().has(position)
  }

  choice: ProofOnly<Choice> = proof_only(Choice { node_count, links, chosen: chosen.positions() })

  batches = chosen.in_tiles.map(batch => batch[..]) + chosen.others.map(batch => batch[..])
  splitters = Splitters.of(links, batches, grain)
  var sets = DisjointSets.new(node_count)
  sorted_runs = if chosen.in_tiles.is_empty() {
    fresh = fresh_runs(links, chosen.others, splitters, grain, choice)
    proof nothing_is_settled(choice, splitters, fresh, sets.entries)
    fresh
  } else {
    replay_tiles(links, chosen, splitters, grain.tile_shift(node_count), edit sets.entries, choice)
  }

  plan: ProofOnly<Plan> = proof_only(plan_for(choice, splitters, sorted_runs))
  merges =
    waves.sort_and_replay(sorted_runs, runs.part_starts(sorted_runs, splitters), edit sets, plan)
  proof whole_stretch_is_history(plan, merges)
  merges
}

// Returns sorted runs of about a block each, with none of their merges replayed.
fn fresh_runs(
  links: [Link],
  batches: [List<u32>],
  splitters: Splitters,
  grain: Grain,
  choice: ProofOnly<Choice>,
) -> List<Run> {
  proved require identical(choice.links, links)
    and every position: u32 { choice.chosen.has(position) == is_chosen(batches, position) }
  claim are_fresh_runs(choice, splitters, result)

  groups = joined(batches, grain.block_size())
  parallel.map(groups, group => fresh_run(links, group, splitters))
}

fn fresh_run(links: [Link], batches: [List<u32>], splitters: Splitters) -> Run {
  claim result.is_divided(links, splitters)
  claim every position: u32 {
    runs.has_link(result.merges, position) == is_chosen(batches, position)
  }

  claim every merge in result.merges {
    identical(merge, Merge.pending(link_at(links, merge.link), merge.link))
  }

  Run.of(links, batches.flatten(), splitters)
}

// Returns a run for each tile, and makes in `entries` those of its merges that no other tile can
// affect. A link between two tiles goes in the run of its `from`.
fn replay_tiles(
  links: [Link],
  take chosen: Chosen,
  splitters: Splitters,
  shift: Shift,
  edit entries: [u32],
  choice: ProofOnly<Choice>,
) -> List<Run> {
  proved require identical(choice.links, links)
    and is_tiled(choice, chosen, shift)
    and entries.size == choice.node_count
  claim is_start(plan_for(choice, splitters, result), result, entries)

  tile_count = chosen.in_tiles.size
  filed = parallel.map(chosen.others, batch => file_touches(links, batch, shift, tile_count))
  all: ProofOnly<Chosen> = proof_only(chosen)
  var in_tiles = take chosen.in_tiles
  var tile_runs = List.filled(tile_count, Run { merges: [], starts: [] })
  parallel.each_index(tile_count, tile => {
    edit own = entries.chunk_up_to(tile, 1 << shift)
    tile_runs[tile] = replay_tile(
      links,
      in_tiles[tile].take(),
      filed,
      tile,
      shift,
      splitters,
      edit own,
      choice,
      all,
    )
  })

  proof tiles_make_a_start(choice, splitters, shift, tile_runs, entries)
  tile_runs
}

// `positions` are the links that were chosen inside the tile, and `filed` has the ends of the rest.
fn replay_tile(
  links: [Link],
  take positions: List<u32>,
  filed: [Buckets<Touch>],
  tile: Size,
  shift: Shift,
  splitters: Splitters,
  edit entries: [u32],
  choice: ProofOnly<Choice>,
  chosen: ProofOnly<Chosen>,
) -> Run {
  proved require identical(choice.links, links)
    and is_tiled(choice, chosen, shift)
    and tile < chosen.in_tiles.size
  proved require positions == chosen.in_tiles[tile] and filed.size == chosen.others.size
  proved require every at, own in filed {
    are_touches(own.contents(tile), links, chosen.others[at], shift, tile)
  }

  proved require entries.size == span_of(tile, shift, choice.node_count).size
  claim is_tile_run(choice, splitters, shift, tile, result)
  claim every at, entry in entries {
    choice.is_entry(replay.settled_in(result.merges), u32((tile << shift) + at), entry)
  }

  border = add_touches(filed, tile, edit positions)
  var run = Run.of(links, positions, splitters)
  proof tile_run_is_whole(choice, chosen, filed, shift, tile, positions, border, run.merges)
  replay.within_tile(edit run.merges, border, u32(tile << shift), edit entries, choice)

  run
}

// Adds the links that start in a tile to `positions`, and returns the tile's border.
inline fn add_touches(filed: [Buckets<Touch>], tile: Size, edit positions: List<u32>) -> List<u32> {
  claim every position: u32 {
    positions.has(position)
      == ((old positions).has(position)
        or any own in filed { starts_in(own.contents(tile), position) })
  }

  claim every own in filed {
    every touch in own.contents(tile) { result.has(touch.node) or not touch.is_border }
  }

  var border = List<u32>()
  for own in filed {
    spec positions_before = positions
    touches = own.get(tile)
    for at, touch in touches {
      invariant every position: u32 {
        positions.has(position)
          == (positions_before.has(position) or starts_in(touches[..at], position))
      }

      if touch.is_from { positions.push(touch.position) }
      if touch.is_border { border.push(touch.node) }
    }
  }

  border
}

// One end of a chosen link. `is_border` says that the other end is in another tile.
data Touch { position: u32, node: u32, is_from: Bool, is_border: Bool }

// Files both ends of each link by tile, but leaves out a `to` that's in the tile of its `from`.
fn file_touches(links: [Link], batch: [u32], shift: Shift, tile_count: Size) -> Buckets<Touch> {
  claim every tile in 0..tile_count {
    are_touches(result.contents(tile), links, batch, shift, tile)
  }

  ends = batch.map(at => (at, links[at].from, links[at].to))
  prove every at, position in batch {
    ends[at] == (position, link_at(links, position).from, link_at(links, position).to)
  }

  filler = Touch { position: 0, node: 0, is_from: false, is_border: false }
  Buckets.of(tile_count + 1, filler, ends, 2, (_, (position, from, to), side) => {
    (node, is_from) = (if side == 0 { from } else { to }, side == 0)
    is_border = from >> shift != to >> shift
    Entry {
      bucket: if is_from or is_border { Int(node >> shift) } else { tile_count },
      item: Touch { position, node, is_from, is_border },
    }
  })
}

// Divides the batches into groups that each have about `size` links.
fn joined(batches: [List<u32>], size: Size) -> List<[List<u32>]> {
  claim every position: u32 {
    is_chosen(batches, position) == any group in result { is_chosen(group, position) }
  }

  var groups = List<[List<u32>]>(), start = 0, count = 0
  for at, batch in batches {
    invariant every position: u32 {
      is_chosen(batches[..start], position) == any group in groups { is_chosen(group, position) }
    }

    count += batch.size
    if 8 * count >= 7 * size or at == batches.size - 1 {
      groups.push(batches[start..=at])
      (start, count) = (at + 1, 0)
    }
  }

  groups
}
