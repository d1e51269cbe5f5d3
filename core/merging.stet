// Merges groups by pointer jumping, once each has picked the neighbor that it will join.

import masks
import parallel
import ./picking { Pick }
import ./subsets { Ranked, Subset }

// How many groups a thread takes at a time.
const chunk_size = 1 << 14

// Gives each old group the number of the new group that it's part of, from 0 to `count - 1`.
pub data Grouping { labels: List<u32>, count: Size }

// The first `active_count` new groups came from a merge. The others had no link to pick, so later
// rounds can leave them out.
pub data Merged { grouping: Grouping, active_count: Size }

// Makes one new group of each tree that the picks form, and adds the picked links to `chosen`.
pub fn merge(picks: [Pick], edit chosen: List<List<u32>>) -> Merged {
  var parents = parallel.filled_by(picks.size, group => u32(group))
  var active = List<u64>.filled(picks.size.ceil_div(64), 0)
  var links = List.filled(picks.size.ceil_div(chunk_size), List<u32>())
  parallel.each_index(links.size, at => {
    edit chunk = parents.chunk_up_to(at, chunk_size)
    edit words = active.chunk_up_to(at, chunk_size / 64)
    links[at] = hook(picks, at * chunk_size, edit chunk, edit words)
  })

  chosen.append(links)
  roots = Subset { words: active }.ranked()
  jump_to_roots(edit parents, roots.members)
  number(parents, roots)
}

// Gives a parent to each group from `first` on, and returns the links that lead to them. Since no
// two links tie, the only cycles are pairs of groups that picked the same link. The lower group of
// each pair becomes a root, and is marked in `active`. A group with no link is a root too.
simd fn hook(picks: [Pick], first: Size, edit parents: [u32], edit active: [u64]) -> List<u32> {
  own = picks[first..first + parents.size]

  // The lookups have a short loop to themselves, so that many cache misses overlap.
  returns = own.map(pick => picks[pick.target()].target())
  for at in 0..parents.size {
    group = u32.wrap(first + at)
    parents[at] = if returns[at] == group { min(group, own[at].target()) } else { own[at].target() }
  }

  var links = List<u32>.filled(own.size, 0), count = 0
  for at, pick in own {
    links[count] = pick.position()
    count += Int(parents[at] != first + at)
  }

  for word in 0..active.size {
    start = 64 * word
    active[word] = subsets.word_of(parents[start..], (at, parent) => parent == first + start + at)
      & subsets.word_of(own[start..], (at, pick) => pick.target() != first + start + at)
  }

  copy links[..count]
}

// A group that doesn't point to its root yet, and a group further up its tree.
data Climber { group: u32, ancestor: u32 }

// Each pass moves every such pointer three times as far up its tree, so even one long chain takes
// at most 21 passes. Most groups start next to their roots, and take part in none.
fn jump_to_roots(edit parents: [u32], roots: Subset) {
  var climbers = parallel.filled_by(parents.size.ceil_div(chunk_size), at => {
    climbers_in(parents.chunk_up_to(at, chunk_size), at * chunk_size, roots)
  })

  while climbers.any(chunk => not chunk.is_empty()) {
    climbers.parallel_each((_, edit chunk) => {
      for _ in 0..2 {
        for edit climber in chunk { climber.ancestor = parents[climber.ancestor] }
      }
    })

    parallel.each_index(climbers.size, at => {
      edit chunk = parents.chunk_up_to(at, chunk_size)
      land(edit climbers[at], edit chunk, roots)
    })
  }
}

simd fn climbers_in(parents: [u32], first: Size, roots: Subset) -> List<Climber> {
  var found = List<u32>.filled(parents.size, 0), count = 0
  for at, parent in parents {
    found[count] = u32(at)
    count += Int((parent != first + at) & (not roots.has(parent)))
  }

  found[..count].map(at => Climber { group: u32(first + at), ancestor: parents[at] })
}

// Stores one chunk's new pointers, and keeps the climbers that have further to go.
simd fn land(edit climbers: List<Climber>, edit parents: [u32], roots: Subset) {
  var kept = 0
  for at in 0..climbers.size {
    climber = climbers[at]
    parents[climber.group % chunk_size] = climber.ancestor
    climbers[kept] = climber
    kept += Int(not roots.has(climber.ancestor))
  }

  climbers.truncate(kept)
}

// Turns each group's root into a number. The roots are numbered in order, the active ones first.
fn number(take labels: List<u32>, active: Ranked) -> Merged {
  idle = parallel.map_parts(edit labels, chunk_bounds(labels.size), (at, edit chunk) => {
    number_active(edit chunk, at * chunk_size, active)
  })

  var starts = List<Int>(), count = active.count
  for places in idle {
    starts.push(count)
    count += places.size
  }

  labels.parallel_chunks(chunk_size, (first, edit chunk) => {
    start = starts[first / chunk_size]
    for at, place in idle[first / chunk_size] { chunk[place] = u32(start + at) }
  })

  Merged { grouping: Grouping { labels, count }, active_count: active.count }
}

fn chunk_bounds(size: Size) -> List<Int> {
  List.filled_by(size.ceil_div(chunk_size) + 1, at => min(at * chunk_size, size))
}

// Returns the places of the groups that had no link, whose numbers are still to be set.
simd fn number_active(edit roots: [u32], first: Size, active: Ranked) -> List<u16> {
  var idle = List<u16>()
  for start in 0..roots.size by 64 {
    var word = subsets.word_of(roots[start..], (at, root) => root == first + start + at)
      & ~active.members.words[(first + start) / 64]
    while word != 0 {
      idle.push(u16(start + masks.first_set_bit(word)))
      word = masks.clear_first_set_bit(word)
    }
  }

  for edit root in roots { root = active.rank(root) }
  idle
}

// Returns what a series of merges did to the groups that there were at first. Each merge is of the
// active groups that the one before it left.
pub fn combine(take first: Merged, take later: List<Merged>) -> Grouping {
  // This goes backward, so that each pass is only as long as its own step.
  last = later.pop() else return take first.grouping
  var combined = take last.grouping
  while later.pop() is some(step) { combined = (take step.grouping).then(combined) }
  (take first.grouping).then(combined)
}

// The groups that `next` left out are numbered after those that it made.
pub fn Grouping.then(take self, next: Grouping) -> Grouping {
  merged_away = u32(next.labels.size - next.count)
  if next.labels.is_empty() { return self }
  @labels.parallel_chunks(chunk_size, (_, edit chunk) => {
    // The lookup is made either way, which is quicker than a branch.
    for edit label in chunk {
      found = next.labels[min(label, next.labels.size - 1)]
      label = if label < next.labels.size { found } else { label -% merged_away }
    }
  })

  @count -= merged_away
  self
}
