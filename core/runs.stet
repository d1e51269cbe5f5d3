// Puts a history's merges in order on all threads.
//
// First each thread sorts a run of them. Splitters that come from a sample then divide every run
// into the same parts, and one thread sorts each part's pieces together, within its cache.

import parallel
import ./edges { Edge, Grain, edge_at }
import ./history { Merge }
import ./joining { comes_before, link_at }
import ./merging { is_chosen }
import ./network { Link, key_of }
import ./sorting

// Every run notes where each part starts, so past this many the parts grow instead.
const max_part_count = 2048

// Each part after the first begins at one of these edges.
pub type Splitters { edges: List<Edge> }
  claim every later, edge in @edges {
    every at in 0..later { not edge.is_before(@edges[at]) }
  }

// The link at this position belongs to one of the parts before `part`.
pub spec fn Splitters.is_before(self, links: [Link], position: u32, part: Int) -> Bool {
  part > @edges.size or (part > 0 and edge_at(links, position).is_before(@edges[part - 1]))
}

// The parts are in order, and so no link is in two of them.
pub proof fn parts_follow_order(splitters: Splitters, links: [Link], part: Int, later: Int) {
  require part <= later, every link in links { not link.weight.is_nan() }
  claim every position: u32 {
    if splitters.is_before(links, position, part) { splitters.is_before(links, position, later) }
  }

  claim every one: u32 {
    every other: u32 {
      if one < links.size
          and other < links.size
          and splitters.is_before(links, one, part)
          and not splitters.is_before(links, other, part) {
        comes_before(links, one, other)
      }
    }
  }
}

pub fn Splitters.of(links: [Link], chosen: [[u32]], grain: Grain) -> Splitters {
  count = chosen.sum(batch => batch.size)
  wanted = min(4 * count / grain.block_size(), max_part_count)
  if wanted < 2 { return Splitters { edges: [] } }

  limit = (min(8 * wanted, count) << 32) / count
  sampled = parallel.map(chosen, batch => {
    batch.filter(at => scrambled(at) < limit).map(at => Edge.of(links, at))
  })

  sample = edges.sorted(sampled.flatten())
  part_count = min(wanted, sample.size)
  Splitters {
    edges: List.filled_by(
      max(part_count - 1, 0),
      part => sample[(part + 1) * sample.size / part_count],
    ),
  }
}

fn scrambled(position: u32) -> u32 { position *% 0x9e37_79b9 }

pub fn Splitters.part_count(self) -> Size { @edges.size + 1 }

// Merges in order, and where each part of them starts.
pub data Run { merges: List<Merge>, starts: List<u32> }

pub spec fn is_of_link(merge: Merge, links: [Link]) -> Bool {
  merge.link < links.size and identical(merge.weight, links[merge.link].weight)
}

pub spec fn has_link(merges: [Merge], position: u32) -> Bool {
  any merge in merges { merge.link == position }
}

// Each part starts where the splitters say.
pub spec fn Run.is_divided(self, links: [Link], splitters: Splitters) -> Bool {
  @starts.size == splitters.part_count() + 1 and every part, start in @starts {
    start <= @merges.size and every at, merge in @merges {
      (at < start) == splitters.is_before(links, merge.link, part)
    }
  }
}

// The merges are the links at these positions, in order, and none has been replayed.
pub spec fn are_fresh(merges: [Merge], links: [Link], positions: [u32]) -> Bool {
  (every merge in merges {
    merge.link < links.size
      and positions.has(merge.link)
      and identical(merge, Merge.pending(links[merge.link], merge.link))
  })
    and (every position in positions { has_link(merges, position) })
    and every later, merge in merges {
      every at in 0..later {
        not edge_at(links, merge.link).is_before(edge_at(links, merges[at].link))
      }
    }
}

// Returns a sorted run for the links at these positions, none of them replayed yet.
pub fn Run.of(links: [Link], positions: [u32], splitters: Splitters) -> Run {
  claim are_fresh(result.merges, links, positions) and result.is_divided(links, splitters)

  // The lookups have a short loop to themselves, so that many cache misses overlap.
  batch = positions.map(at => links[at])
  keys = batch.map(link => key_of(link.weight))
  order = sorting.order_of(keys, positions)
  merges = order.map(at => Merge.pending(batch[at], positions[at]))

  var starts: List<u32> = [0]
  for index, splitter in splitters.edges {
    invariant starts.size == index + 1

    start = order.partition_point(at => {
      Edge { ..splitter, key: keys[at], position: positions[at] }.is_before(splitter)
    })

    starts.push(u32(start))
  }

  starts.push(u32(merges.size))
  Run { merges, starts }
}

// Between them the runs have just the batches' links, and none of those has been replayed.
pub spec fn are_fresh_runs(
  runs: [Run],
  links: [Link],
  batches: [List<u32>],
  splitters: Splitters,
) -> Bool {
  (every run in runs {
    run.is_divided(links, splitters) and every merge in run.merges {
      is_chosen(batches, merge.link)
        and identical(merge, Merge.pending(link_at(links, merge.link), merge.link))
    }
  })
    and every position: u32 {
      if is_chosen(batches, position) {
        any run in runs { has_link(run.merges, position) }
      }
    }
}

// Returns sorted runs of about a block each, for the links at the batches' positions.
pub fn of_batches(
  links: [Link],
  batches: [List<u32>],
  splitters: Splitters,
  grain: Grain,
) -> List<Run> {
  claim are_fresh_runs(result, links, batches, splitters)

  bundles = bundled(batches, grain.block_size())
  parallel.map(bundles, bundle => fresh_run(links, bundle, splitters))
}

fn fresh_run(links: [Link], batches: [List<u32>], splitters: Splitters) -> Run {
  claim result.is_divided(links, splitters)
  claim every position: u32 {
    has_link(result.merges, position) == is_chosen(batches, position)
  }

  claim every merge in result.merges {
    identical(merge, Merge.pending(link_at(links, merge.link), merge.link))
  }

  Run.of(links, batches.flatten(), splitters)
}

// Divides the batches into bundles that each have about `size` links.
fn bundled(batches: [List<u32>], size: Size) -> List<[List<u32>]> {
  claim every position: u32 {
    is_chosen(batches, position) == any bundle in result { is_chosen(bundle, position) }
  }

  var bundles = List<[List<u32>]>(), start = 0, count = 0
  for at, batch in batches {
    invariant every position: u32 {
      is_chosen(batches[..start], position) == any bundle in bundles { is_chosen(bundle, position) }
    }

    count += batch.size

    // The last batch overshoots, by up to a quarter of a block at the usual grain. Stopping an
    // eighth short keeps a bundle within an eighth of `size` either way.
    if 8 * count >= 7 * size or at == batches.size - 1 {
      bundles.push(batches[start..=at])
      (start, count) = (at + 1, 0)
    }
  }

  bundles
}

fn Run.piece(self, part: Size) -> [Merge] { @merges[@starts[part]..@starts[part + 1]] }

pub spec fn Run.has_in_part(self, merge: Merge, part: Int) -> Bool {
  0 <= part < @starts.size - 1 and any at, own in @merges {
    @starts[part] <= at < @starts[part + 1] and identical(own, merge)
  }
}

// Where each part starts in the whole history, and then where the last one ends.
pub fn part_starts(runs: [Run], splitters: Splitters) -> List<Int> {
  claim result.size == splitters.part_count() + 1

  var starts = List.filled(splitters.part_count() + 1, 0)
  for run in runs {
    for part, start in run.starts { starts[part] += start }
  }

  starts
}

// Fills `sorted` with all of the runs' merges that belong to this part.
pub fn sort_part(runs: [Run], part: Size, edit sorted: [Merge]) {
  claim every merge in sorted {
    any run in runs { run.has_in_part(merge, part) }
  }

  claim every run in runs {
    part + 1 < run.starts.size and every at, merge in run.merges {
      if run.starts[part] <= at < run.starts[part + 1] { has_link(sorted, merge.link) }
    }
  }

  claim every later, merge in sorted {
    every at in 0..later { is_cheaper(sorted[at], merge) }
  }

  var merges = List<Merge>()
  merges.reserve_exact(sorted.size)
  for index, run in runs {
    invariant every merge in merges {
      any done in runs { done.has_in_part(merge, part) }
    }

    invariant every done in runs[..index] {
      part + 1 < done.starts.size and every at, merge in done.merges {
        if done.starts[part] <= at < done.starts[part + 1] { has_link(merges, merge.link) }
      }
    }

    merges.extend(run.piece(part))
  }

  if merges.size != sorted.size { panic("a part fills its place in the history") }
  positions = merges.map(merge => merge.link)
  order = sorting.order_of(merges.map(merge => key_of(merge.weight)), positions)
  for at, index in order {
    invariant every done in 0..at { identical(sorted[done], merges[order[done]]) }
    invariant every done in 1..at { sorted[done - 1].link != sorted[done].link }

    sorted[at] = merges[index]
    if at > 0 and sorted[at - 1].link == sorted[at].link { panic("no link is chosen twice") }
  }

  prove every at in 1..sorted.size { is_cheaper(sorted[at - 1], sorted[at]) }
}

pub spec fn is_cheaper(merge: Merge, other: Merge) -> Bool {
  key_of(merge.weight) < key_of(other.weight)
    or (key_of(merge.weight) == key_of(other.weight) and merge.link < other.link)
}
