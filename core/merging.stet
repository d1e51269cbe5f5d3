// Merges groups by pointer jumping, once each has picked the neighbor that it will join.

import parallel

// How many groups a thread takes at a time.
const chunk_size = 1 << 14

// Gives each old group the number of the new group that it's part of, from 0 to `count - 1`.
pub data Grouping { labels: List<u32>, count: Size }

// The first `active_count` new groups came from a merge. The others had no link to pick, so later
// rounds can leave them out.
pub data Merged { grouping: Grouping, active_count: Size }

// `targets[group]` is the group at the other end of the link that it picked, or itself if it has no
// link. Since no two links tie, the only cycles are pairs of groups that picked the same link. The
// lower group of each pair becomes a root, so that the result is a forest.
pub fn parents_from(targets: [u32]) -> List<u32> {
  parallel.filled_by(targets.size, group => {
    target = targets[group]
    if (targets[target] == group) & (group < target) { u32(group) } else { target }
  })
}

// Makes one new group of each tree in `parents`, which is what `parents_from(targets)` returned.
pub fn merge(targets: [u32], take parents: List<u32>) -> Merged {
  roots = jump_to_roots(parents)
  (numbers, counts) = number_roots(targets, roots)
  labels = parallel.map(roots, root => numbers[root])
  grouping = Grouping { labels, count: counts.active + counts.idle }
  Merged { grouping, active_count: counts.active }
}

// Each pass moves every pointer four times as far up its tree, so even one long chain takes at most
// 16 passes. A fixed number of hops has no branch, which lets the processor overlap the cache
// misses.
fn jump_to_roots(take start: List<u32>) -> List<u32> {
  var parents = start, jumped = List<u32>.filled(parents.size, 0)
  var is_done = List.filled(parents.size.ceil_div(chunk_size), false)
  while is_done.has(false) {
    parallel.each_index(is_done.size, chunk => {
      is_done[chunk] = jump(parents, chunk * chunk_size, edit jumped.chunk_up_to(chunk, chunk_size))
    })

    swap(edit parents, edit jumped)
  }

  parents
}

// Jumps from the groups that begin at `first`, and returns whether all are known to be at a root.
fn jump(parents: [u32], first: Size, edit jumped: [u32]) -> Bool {
  var moved: u32 = 0
  for at in 0..jumped.size {
    third = parents[parents[parents[first + at]]]
    jumped[at] = parents[third]
    moved |= jumped[at] ^ third
  }

  moved == 0
}

data RootCounts { active: Size = 0, idle: Size = 0 }

// Numbers the roots in order, with the active ones first. Other groups' numbers mean nothing.
fn number_roots(targets: [u32], roots: [u32]) -> (List<u32>, RootCounts) {
  in_chunks = parallel.filled_by(roots.size.ceil_div(chunk_size), chunk => {
    var all = 0, idle = 0
    for group in chunk * chunk_size..min((chunk + 1) * chunk_size, roots.size) {
      all += Int(roots[group] == group)
      idle += Int(targets[group] == group)
    }

    RootCounts { active: all - idle, idle }
  })

  var total = RootCounts {}, before = List<RootCounts>()
  for counts in in_chunks {
    before.push(total)
    total.active += counts.active
    total.idle += counts.idle
  }

  var numbers = List<u32>.filled(roots.size, 0)
  numbers.parallel_chunks(chunk_size, (first, edit chunk) => {
    earlier = before[first / chunk_size]
    var next_active: Int = earlier.active, next_idle: Int = total.active + earlier.idle
    for at in 0..chunk.size {
      group = first + at
      is_idle = targets[group] == group
      chunk[at] = u32(if is_idle { next_idle } else { next_active })
      next_active += Int(roots[group] == group) - Int(is_idle)
      next_idle += Int(is_idle)
    }
  })

  (numbers, total)
}

// Returns what a series of merges did to the groups that there were at first. Each merge is of the
// active groups that the one before it left.
pub fn combine(take first: Merged, take later: List<Merged>) -> Grouping {
  // This goes backward, so that each pass is only as long as its own step.
  last = later.pop() else return take first.grouping
  var combined = take last.grouping
  while later.pop() is some(step) { combined = (take step.grouping).then(combined) }
  (take first.grouping).then(combined)
}

// The groups that `next` left out are numbered after those that it made.
pub fn Grouping.then(take self, next: Grouping) -> Grouping {
  merged_away = next.labels.size - next.count
  @labels.parallel_each((_, edit label) => {
    label = next.labels.get(label) else u32(label - merged_away)
  })

  @count -= merged_away
  self
}
