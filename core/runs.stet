// Puts a history's merges in order on all threads.
//
// First each thread sorts a run of them. Splitters that come from a sample then divide every run
// into the same parts, and one thread sorts each part's pieces together, within its cache.

import parallel
import ./edges { Edge, Grain }
import ./history { Merge }
import ./network { Link, key_of }
import ./sorting

// Every run notes where each part starts, so past this many the parts grow instead.
const max_part_count = 2048

// Each part after the first begins at one of these edges.
pub data Splitters { edges: List<Edge> }

pub fn Splitters.of(links: [Link], chosen: [[u32]], grain: Grain) -> Splitters {
  count = chosen.sum(batch => batch.size)
  wanted = min(4 * count / grain.block_size(), max_part_count)
  if wanted < 2 { return Splitters { edges: [] } }

  limit = (min(8 * wanted, count) << 32) / count
  sampled = parallel.map(chosen, batch => {
    batch.filter(at => scrambled(at) < limit).map(at => Edge.of(links, at))
  })

  sample = edges.sorted(sampled.flatten())
  part_count = min(wanted, sample.size)
  Splitters {
    edges: List.filled_by(
      max(part_count - 1, 0),
      part => sample[(part + 1) * sample.size / part_count],
    ),
  }
}

fn scrambled(position: u32) -> u32 { position *% 0x9e37_79b9 }

pub fn Splitters.part_count(self) -> Size { @edges.size + 1 }

// Merges in order, and where each part of them starts.
pub data Run { merges: List<Merge>, starts: List<u32> }

// Returns a sorted run for the links at these positions, none of them replayed yet.
pub fn Run.of(links: [Link], positions: [u32], splitters: Splitters) -> Run {
  // The lookups have a short loop to themselves, so that many cache misses overlap.
  batch = positions.map(at => links[at])
  keys = batch.map(link => key_of(link.weight))
  order = sorting.order_of(keys, positions)
  merges = order.map(at => Merge.pending(batch[at], positions[at]))

  var starts: List<u32> = [0]
  for splitter in splitters.edges {
    start = order.partition_point(at => {
      Edge { ..splitter, key: keys[at], position: positions[at] }.is_before(splitter)
    })

    starts.push(u32(start))
  }

  starts.push(u32(merges.size))
  Run { merges, starts }
}

fn Run.piece(self, part: Size) -> [Merge] { @merges[@starts[part]..@starts[part + 1]] }

// Where each part starts in the whole history, and then where the last one ends.
pub fn part_starts(runs: [Run], splitters: Splitters) -> List<Int> {
  var starts = List.filled(splitters.part_count() + 1, 0)
  for run in runs {
    for part, start in run.starts { starts[part] += start }
  }

  starts
}

// Fills `sorted` with all of the runs' merges that belong to this part.
pub fn sort_part(runs: [Run], part: Size, edit sorted: [Merge]) {
  var merges = List<Merge>()
  merges.reserve_exact(sorted.size)
  for run in runs { merges.extend(run.piece(part)) }
  order =
    sorting.order_of(merges.map(merge => key_of(merge.weight)), merges.map(merge => merge.link))
  for at, index in order { sorted[at] = merges[index] }
}
