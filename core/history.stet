// Turns the chosen links into a history of merges.
//
// The history is made in waves, each of several parts. Replaying a wave takes one thread, so
// meanwhile another records the wave before it, and the rest sort the wave after it.

import parallel
import ./edges { Grain }
import ./network { Link }
import ./replay { DisjointSets, Pending }
import ./runs { Run, Splitters }

// The link at position `link` joined two clusters into one of `size` nodes. A cluster is named by
// its lowest node, so the new one keeps the lower name, `kept`, and `absorbed` is never used again.
pub data Merge { weight: F64, link: u32, kept: u32, absorbed: u32, size: u32 }

// Till it's replayed, a merge has no size, and has its link's ends in place of the clusters' names.
pub fn Merge.pending(link: Link, position: u32) -> Merge {
  Merge { weight: link.weight, link: position, kept: link.from, absorbed: link.to, size: 0 }
}

const blank = Merge { weight: 0.0, link: 0, kept: 0, absorbed: 0, size: 0 }
const parts_in_wave = 16

// Returns one merge for each chosen link, cheapest first, and by position where weights are equal.
pub fn merges_of(
  node_count: Size,
  links: [Link],
  chosen: [List<u32>],
  grain: Grain,
) -> List<Merge> {
  splitters = Splitters.of(links, chosen, grain)
  sorted_runs = parallel.map(
    joined(chosen, grain.block_size()),
    batches => Run.of(links, batches.flatten(), splitters),
  )
  part_starts = runs.part_starts(sorted_runs, splitters)

  var merges = List.filled(chosen.sum(batch => batch.size), blank)
  var sets = DisjointSets.new(node_count)
  var sorted = List<List<Pending>>(), replayed = List<List<Pending>>()
  for wave in 0..splitters.part_count().ceil_div(parts_in_wave) + 2 {
    first = min(wave * parts_in_wave, splitters.part_count())
    bounds = part_starts[first..].first_items(parts_in_wave + 1)
    next = merges.edit_split(bounds[0], (edit earlier, edit later) => {
      (_, (_, pending)) = parallel.both_complete(
        () => {
          for edit part in sorted { sets.replay(edit part) }
        },
        () => parallel.both_complete(
          () => record(replayed, edit earlier),
          () => sort_wave(sorted_runs, first, bounds, edit later),
        ),
      )

      pending
    })

    replayed = replace(edit sorted, next)
  }

  merges
}

// Divides the batches into groups that each have about `size` links.
fn joined(batches: [List<u32>], size: Size) -> List<[List<u32>]> {
  var groups = List<[List<u32>]>(), start = 0, count = 0
  for at, batch in batches {
    count += batch.size
    if 8 * count >= 7 * size or at == batches.size - 1 {
      groups.push(batches[start..=at])
      (start, count) = (at + 1, 0)
    }
  }

  groups
}

// Sorts the parts from `first` on, and returns each one's pending merges. `bounds` are places in
// the history, and `merges` begins at the first of them.
fn sort_wave(
  sorted_runs: [Run],
  first: Size,
  bounds: [Int],
  edit merges: [Merge],
) -> List<List<Pending>> {
  parallel.map_parts(edit merges, bounds.map(bound => bound - bounds[0]), (at, edit part) => {
    runs.sort_part(sorted_runs, first + at, edit part)
    pending_in(part, bounds[at])
  })
}

fn pending_in(merges: [Merge], start: Size) -> List<Pending> {
  List.filled_by(merges.size, at => Pending {
    at: u32(start + at),
    kept: merges[at].kept,
    absorbed: merges[at].absorbed,
  })
}

fn record(replayed: [List<Pending>], edit merges: [Merge]) {
  for part in replayed {
    for done in part {
      edit merge = merges[done.at]
      (merge.kept, merge.absorbed, merge.size) = (done.kept, done.absorbed, done.size)
    }
  }
}

// One side of a merge, which is either a single node or what an earlier merge made.
pub type Branch = node(u32) | merge(u32)

// For each merge, the clusters that it kept and absorbed.
pub fn branches_of(node_count: Size, merges: [Merge]) -> List<(Branch, Branch)> {
  var latest = List.filled_by(node_count, node => Branch.node(u32(node)))
  var branches = List<(Branch, Branch)>()
  for at, merge in merges {
    branches.push((latest[merge.kept], latest[merge.absorbed]))
    latest[merge.kept] = :merge(u32(at))
  }

  branches
}
