// Turns the chosen links into a history of merges.
//
// The history is made in waves, each of several parts. Replaying a wave takes one thread, so
// meanwhile another records the wave before it, and the rest sort the wave after it.

import parallel
import ./boruvka { Chosen }
import ./buckets { Buckets, Entry }
import ./edges { Grain, Shift }
import ./network { Link }
import ./replay { DisjointSets, Pending }
import ./runs { Run, Splitters }

// The link at position `link` joined two clusters into one of `size` nodes. A cluster is named by
// its lowest node, so the new one keeps the lower name, `kept`, and `absorbed` is never used again.
pub data Merge { weight: F64, link: u32, kept: u32, absorbed: u32, size: u32 }

// Till it's replayed, a merge has no size, and has its link's ends in place of the clusters' names.
pub fn Merge.pending(link: Link, position: u32) -> Merge {
  Merge { weight: link.weight, link: position, kept: link.from, absorbed: link.to, size: 0 }
}

// Returns a merge, and asks early for one that a pass in order will soon come to.
pub inline fn read_ahead(merges: [Merge], at: Size) -> Merge {
  merges.prefetch(at + 96)
  merges[at]
}

const blank = Merge { weight: 0.0, link: 0, kept: 0, absorbed: 0, size: 0 }
const parts_in_wave = 16

// Returns one merge for each chosen link, cheapest first, and by position where weights are equal.
pub fn merges_of(
  node_count: Size,
  links: [Link],
  take chosen: Chosen,
  grain: Grain,
) -> List<Merge> {
  batches = chosen.in_tiles.map(batch => batch[..]) + chosen.others.map(batch => batch[..])
  count = batches.sum(batch => batch.size)
  splitters = Splitters.of(links, batches, grain)
  var sets = DisjointSets.new(node_count)
  sorted_runs = if chosen.in_tiles.is_empty() {
    groups = joined(chosen.others, grain.block_size())
    parallel.map(groups, group => Run.of(links, group.flatten(), splitters))
  } else {
    replay_tiles(links, chosen, splitters, grain.tile_shift(node_count), edit sets.entries)
  }

  part_starts = runs.part_starts(sorted_runs, splitters)
  var merges = List.filled(count, blank)
  var sorted = List<List<Pending>>(), replayed = List<List<Pending>>()
  for wave in 0..splitters.part_count().ceil_div(parts_in_wave) + 2 {
    first = min(wave * parts_in_wave, splitters.part_count())
    bounds = part_starts[first..].first_items(parts_in_wave + 1)
    next = merges.edit_split(bounds[0], (edit earlier, edit later) => {
      (_, (_, pending)) = parallel.both_complete(
        () => {
          for edit part in sorted { sets.replay(edit part) }
        },
        () => parallel.both_complete(
          () => record(replayed, edit earlier),
          () => sort_wave(sorted_runs, first, bounds, edit later),
        ),
      )

      pending
    })

    replayed = replace(edit sorted, next)
  }

  merges
}

// Returns a run for each tile, and makes in `entries` those of its merges that no other tile can
// affect. A link between two tiles goes in the run of its `from`.
fn replay_tiles(
  links: [Link],
  take chosen: Chosen,
  splitters: Splitters,
  shift: Shift,
  edit entries: [u32],
) -> List<Run> {
  tile_count = chosen.in_tiles.size
  filed = parallel.map(chosen.others, batch => file_touches(links, batch, shift, tile_count))
  var in_tiles = take chosen.in_tiles
  var tile_runs = List.filled(tile_count, Run { merges: [], starts: [] })
  parallel.each_index(tile_count, tile => {
    var positions = in_tiles[tile].take(), border = List<u32>()
    buckets.each_in(filed, tile, (_, touch) => {
      if touch.is_from { positions.push(touch.position) }
      if touch.is_border { border.push(touch.node) }
    })

    var run = Run.of(links, positions, splitters)
    edit own = entries.chunk_up_to(tile, 1 << shift)
    replay.within_tile(edit run.merges, border, u32(tile << shift), edit own)
    tile_runs[tile] = run
  })

  tile_runs
}

// One end of a chosen link. `is_border` says that the other end is in another tile.
data Touch { position: u32, node: u32, is_from: Bool, is_border: Bool }

// Files both ends of each link by tile, but leaves out a `to` that's in the tile of its `from`.
fn file_touches(links: [Link], batch: [u32], shift: Shift, tile_count: Size) -> Buckets<Touch> {
  ends = batch.map(at => (at, links[at].from, links[at].to))
  filler = Touch { position: 0, node: 0, is_from: false, is_border: false }
  Buckets.of(tile_count + 1, filler, ends, 2, (_, (position, from, to), side) => {
    (node, is_from) = (if side == 0 { from } else { to }, side == 0)
    is_border = from >> shift != to >> shift
    Entry {
      bucket: if is_from or is_border { Int(node >> shift) } else { tile_count },
      item: Touch { position, node, is_from, is_border },
    }
  })
}

// Divides the batches into groups that each have about `size` links.
fn joined(batches: [List<u32>], size: Size) -> List<[List<u32>]> {
  var groups = List<[List<u32>]>(), start = 0, count = 0
  for at, batch in batches {
    count += batch.size
    if 8 * count >= 7 * size or at == batches.size - 1 {
      groups.push(batches[start..=at])
      (start, count) = (at + 1, 0)
    }
  }

  groups
}

// Sorts the parts from `first` on, and returns each one's pending merges. `bounds` are places in
// the history, and `merges` begins at the first of them.
fn sort_wave(
  sorted_runs: [Run],
  first: Size,
  bounds: [Int],
  edit merges: [Merge],
) -> List<List<Pending>> {
  parallel.map_parts(edit merges, bounds.map(bound => bound - bounds[0]), (at, edit part) => {
    runs.sort_part(sorted_runs, first + at, edit part)
    pending_in(part, bounds[at])
  })
}

simd fn pending_in(merges: [Merge], start: Size) -> List<Pending> {
  var found = List<u32>.filled(merges.size, 0), count = 0
  for at, merge in merges {
    found[count] = u32(at)
    count += Int(merge.size == 0)
  }

  found[..count].map(at => Pending {
    at: u32(start + at),
    kept: merges[at].kept,
    absorbed: merges[at].absorbed,
  })
}

fn record(replayed: [List<Pending>], edit merges: [Merge]) {
  for part in replayed {
    for done in part {
      edit merge = merges[done.at]
      (merge.kept, merge.absorbed, merge.size) = (done.kept, done.absorbed, done.size)
    }
  }
}

// One side of a merge, which is either a single node or what an earlier merge made.
pub type Branch = node(u32) | merge(u32)

// For each merge, the clusters that it kept and absorbed.
pub fn branches_of(node_count: Size, merges: [Merge]) -> List<(Branch, Branch)> {
  var latest = List.filled_by(node_count, node => Branch.node(u32(node)))
  var branches = List<(Branch, Branch)>()
  for at, merge in merges {
    branches.push((latest[merge.kept], latest[merge.absorbed]))
    latest[merge.kept] = :merge(u32(at))
  }

  branches
}
