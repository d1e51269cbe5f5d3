// Merges groups by pointer jumping, once each has picked the neighbor that it will join.

part proofs/merging

import masks
import parallel
import ./joining { tree_of }
import ./picking { Pick }
import ./subsets { Ranked, Subset }

// How many groups a thread takes at a time.
const chunk_size = 1 << 14

// Gives each old group the number of the new group that it's part of, from 0 to `count - 1`.
pub data Grouping { labels: List<u32>, count: Size } where count <= labels.size

pub spec fn Grouping.is_valid(self) -> Bool {
  every label in @labels { label < @count }
}

// A group's new number. Those that the grouping leaves out are numbered after those that it made.
pub spec fn Grouping.apply(self, group: u32) -> u32 {
  if group < @labels.size { @labels[group] } else { u32(group - @labels.size + @count) }
}

// The first `active_count` new groups came from a merge. The others had no link to pick, so later
// rounds can leave them out.
pub data Merged { grouping: Grouping, active_count: Size }

// A group's parent is the one that it picked, unless it's the lower of two that picked each other.
pub spec fn parents_of(picks: [Pick]) -> [u32] {
  opaque

  claim result.size == picks.size
  claim every group, parent in result { parent == parent_of(picks, group) }

  range_list(0, picks.size).map(group => parent_of(picks, group))
}

pub spec fn parent_of(picks: [Pick], group: Int) -> u32 {
  pick = picks.get(group) else return 0
  target = pick.target()
  if target < picks.size and picks[target].target() == group {
    min(u32.wrap(group), target)
  } else {
    target
  }
}

pub spec fn is_chosen(chosen: [List<u32>], position: u32) -> Bool {
  any batch in chosen { batch.has(position) }
}

// One of the groups from `first` up to `end` is led to its parent by this link.
pub spec fn is_hook(picks: [Pick], first: Int, end: Int, position: u32) -> Bool {
  any group in first..end {
    0 <= group < picks.size
      and parent_of(picks, group) != group
      and picks[group].position() == position
  }
}

// Makes one new group of each tree that the picks form, and adds the picked links to `chosen`.
pub fn merge(picks: [Pick], edit chosen: List<List<u32>>) -> Merged {
  require picks.size <= 1 << 32
  claim result.grouping.labels.size == picks.size
    and result.grouping.is_valid()
    and result.active_count <= result.grouping.count
  claim (old chosen).is_prefix_of(chosen)
  claim joining.stay_in_trees(result.grouping.labels, parents_of(picks))
  claim every position: u32 {
    is_chosen(chosen, position)
      == (is_chosen(old chosen, position) or is_hook(picks, 0, picks.size, position))
  }

  var parents = parallel.filled_by(picks.size, group => u32(group))
  var active = List<u64>.filled(picks.size.ceil_div(64), 0)
  var links = List.filled(picks.size.ceil_div(chunk_size), List<u32>())
  parallel.each_index(links.size, at => {
    invariant every group in 0..min(at * chunk_size, picks.size) {
      parents[group] == parent_of(picks, group)
    }

    invariant every done in 0..at {
      every position: u32 {
        links[done].has(position)
          == is_hook(picks, done * chunk_size, (done + 1) * chunk_size, position)
      }
    }

    edit chunk = parents.chunk_up_to(at, chunk_size)
    edit words = active.chunk_up_to(at, chunk_size / 64)
    links[at] = hook(picks, at * chunk_size, edit chunk, edit words)
  })

  prove every group in 0..picks.size {
    parent_of(picks, group) == group or links[group / chunk_size].has(picks[group].position())
  }

  chosen.append(links)
  roots = Subset { words: active }.ranked()
  jump_to_roots(edit parents, roots.members)
  number(parents, roots)
}

// Gives a parent to each group from `first` on, and returns the links that lead to them. Since no
// two links tie, the only cycles are pairs of groups that picked the same link. The lower group of
// each pair becomes a root, and is marked in `active`. A group with no link is a root too.
simd fn hook(picks: [Pick], first: Size, edit parents: [u32], edit active: [u64]) -> List<u32> {
  require first + parents.size <= 1 << 32
  claim every at, parent in parents { parent == parent_of(picks, first + at) }
  claim every position: u32 {
    result.has(position) == is_hook(picks, first, first + parents.size, position)
  }

  own = picks[first..first + parents.size]

  // The lookups have a short loop to themselves, so that many cache misses overlap.
  returns = own.map(pick => picks[pick.target()].target())
  for at in 0..parents.size {
    group = u32.wrap(first + at)
    parents[at] = if returns[at] == group { min(group, own[at].target()) } else { own[at].target() }
  }

  var links = List<u32>.filled(own.size, 0), count = 0
  for at, pick in own {
    invariant every position: u32 {
      links[..count].has(position) == is_hook(picks, first, first + at, position)
    }

    links[count] = pick.position()
    count += Int(parents[at] != first + at)
  }

  for word in 0..active.size {
    start = 64 * word
    active[word] = subsets.word_of(parents[start..], (at, parent) => parent == first + start + at)
      & subsets.word_of(own[start..], (at, pick) => pick.target() != first + start + at)
  }

  copy links[..count]
}

// A group that doesn't point to its root yet, and a group further up its tree.
data Climber { group: u32, ancestor: u32 }

// Each pass moves every such pointer three times as far up its tree, so even one long chain takes
// at most 21 passes. Most groups start next to their roots, and take part in none.
fn jump_to_roots(edit parents: [u32], roots: Subset) {
  require parents.size <= 1 << 32
  claim every group, parent in parents {
    tree_of(old parents, parent) == tree_of(old parents, u32(group))
      and is_home(group, parent, roots)
  }

  start: ProofOnly<List<u32>> = proof_only(parents)
  proof joining.parents_share_trees(parents)
  var climbers = parallel.filled_by(parents.size.ceil_div(chunk_size), at => {
    climbers_in(parents.chunk_up_to(at, chunk_size), at * chunk_size, roots)
  })

  while climbers.any(chunk => not chunk.is_empty()) {
    invariant every at, chunk in climbers { are_climbing(chunk, at, parents, roots, start) }

    climbers.parallel_each((at, edit chunk) => { climb(edit chunk, parents, start) })

    land_all(edit climbers, edit parents, roots, start)
  }

  prove every group, parent in parents {
    climbers[group / chunk_size].is_empty() and is_home(group, parent, roots)
  }
}

inline fn climb(edit climbers: [Climber], parents: [u32], start: ProofOnly<List<u32>>) {
  claim if are_in_trees(parents, 0, start) { have_climbed(climbers, old climbers, start) }

  for _ in 0..2 {
    invariant if are_in_trees(parents, 0, start) { have_climbed(climbers, old climbers, start) }

    for edit climber in climbers { climber.ancestor = parents[climber.ancestor] }
  }
}

fn land_all(
  edit climbers: [List<Climber>],
  edit parents: [u32],
  roots: Subset,
  start: ProofOnly<List<u32>>,
) {
  spec count = (old parents).size.ceil_div(chunk_size)

  proved require climbers.size == count and are_in_trees(parents, 0, start)
  proved require every at, chunk in climbers { are_climbing(chunk, at, parents, roots, start) }

  claim are_in_trees(parents, 0, start)
  claim every at, chunk in climbers { are_climbing(chunk, at, parents, roots, start) }

  parallel.each_index(climbers.size, at => {
    edit chunk = parents.chunk_up_to(at, chunk_size)
    land(edit climbers[at], edit chunk, roots)
  })
}

simd fn climbers_in(parents: [u32], first: Size, roots: Subset) -> List<Climber> {
  claim every climber in result {
    first <= climber.group < first + parents.size
      and climber.ancestor == parents[climber.group - first]
  }

  claim every at, parent in parents {
    is_home(first + at, parent, roots) or has_climber(result, first + at)
  }

  var found = List<u32>.filled(parents.size, 0), count = 0
  for at, parent in parents {
    invariant every done in 0..at {
      is_home(first + done, parents[done], roots) or any place in found[..count] { place == done }
    }

    found[count] = u32(at)
    count += Int((parent != first + at) & (not roots.has(parent)))
  }

  found[..count].map(at => Climber { group: u32(first + at), ancestor: parents[at] })
}

// Stores one chunk's new pointers, and keeps the climbers that have further to go.
simd fn land(edit climbers: List<Climber>, edit parents: [u32], roots: Subset) {
  claim every climber in climbers { (old climbers).has(climber) }
  claim every place, parent in parents {
    has_landed(place, parent, (old parents)[place], old climbers, climbers, roots)
  }

  var kept = 0
  for at in 0..climbers.size {
    invariant kept <= at
      and climbers.size == (old climbers).size
      and climbers[at..] == (old climbers)[at..]

    climber = climbers[at]
    parents[climber.group % chunk_size] = climber.ancestor
    climbers[kept] = climber
    kept += Int(not roots.has(climber.ancestor))
  }

  climbers.truncate(kept)
}

// Turns each group's root into a number. The roots are numbered in order, the active ones first.
fn number(take labels: List<u32>, active: Ranked) -> Merged {
  proved require labels.size <= 1 << 32
    and every group, root in labels { is_home(group, root, active.members) }
  claim result.grouping.labels.size == labels.size
    and result.grouping.is_valid()
    and result.active_count <= result.grouping.count
  claim every one, label in result.grouping.labels {
    every other in 0..labels.size {
      label != result.grouping.labels[other] or labels[one] == labels[other]
    }
  }

  spec roots = labels
  var idle = List.filled(labels.size.ceil_div(chunk_size), List<u16>())
  parallel.each_index(idle.size, at => {
    invariant every group in 0..min(at * chunk_size, roots.size) {
      labels[group] == active.place_of(roots[group])
        and (active.members.contains(roots[group])
          or has_place(idle[group / chunk_size], group % chunk_size))
    }

    invariant every group in at * chunk_size..roots.size { labels[group] == roots[group] }

    edit chunk = labels.chunk_up_to(at, chunk_size)
    idle[at] = number_active(edit chunk, at * chunk_size, active)
  })

  var starts = List<Int>(), count = active.count
  for at, places in idle {
    invariant starts.size == at and are_starts(starts, idle, active.count, count)

    starts.push(count)
    count += places.size
  }

  spec ranks = labels
  parallel.each_index(idle.size, at => {
    invariant every group in 0..min(at * chunk_size, roots.size) {
      is_numbered(
        labels[group],
        ranks[group],
        group % chunk_size,
        idle[group / chunk_size],
        starts[group / chunk_size],
      )
    }

    edit chunk = labels.chunk_up_to(at, chunk_size)
    number_idle(edit chunk, idle[at], starts[at])
  })

  proof subsets.members_have_places(active)

  Merged { grouping: Grouping { labels, count }, active_count: active.count }
}

inline fn number_idle(edit labels: [u32], idle: [u16], start: Int) {
  claim every place, label in labels { is_numbered(label, (old labels)[place], place, idle, start) }

  for at, place in idle { labels[place] = u32(start + at) }
}

// Returns the places of the groups that had no link, whose numbers are still to be set.
simd fn number_active(edit roots: [u32], first: Size, active: Ranked) -> List<u16> {
  require first % 64 == 0
  claim every place, label in roots { label == active.place_of((old roots)[place]) }
  claim every place, root in old roots {
    root != first + place or active.members.contains(root) or has_place(result, place)
  }

  var idle = List<u16>()
  for start in 0..roots.size by 64 {
    var word = subsets.word_of(roots[start..], (at, root) => root == first + start + at)
      & ~active.members.words[(first + start) / 64]
    while word != 0 {
      invariant every place in 0..min(start + 64, roots.size) {
        roots[place] != first + place
          or active.members.contains(roots[place])
          or has_place(idle, place)
          or has_bit(word, place - start)
      }

      idle.push(u16(start + masks.first_set_bit(word)))
      word = masks.clear_first_set_bit(word)
    }
  }

  for edit root in roots { root = active.rank(root) }
  idle
}

// Returns what a series of merges did to the groups that there were at first. Each merge is of the
// active groups that the one before it left.
internal fn combine(take first: Merged, take later: List<Merged>) -> Grouping {
  proved require first.grouping.is_valid() and are_steps(later, first.grouping.count)
  claim result.is_valid() and result.labels.size == first.grouping.labels.size
  claim every group: u32 {
    result.apply(group) == after_steps(later, first.grouping.apply(group))
  }

  // This goes backward, so that each pass is only as long as its own step.
  spec steps = later
  last = later.pop() else return take first.grouping
  var combined = take last.grouping
  while later.pop() is some(step) {
    invariant every group: u32 {
      combined.apply(after_steps(later, group)) == after_steps(steps, group)
    }

    combined = (take step.grouping).then(combined)
  }

  (take first.grouping).then(combined)
}

// Each step is of groups that the one before it left, and the first is of at most `count`.
pub spec fn are_steps(steps: [Merged], count: Int) -> Bool {
  every at, step in steps {
    step.grouping.is_valid()
      and step.grouping.labels.size <= if at == 0 { count } else { steps[at - 1].grouping.count }
  }
}

pub spec fn after_steps(steps: [Merged], group: u32) -> u32 {
  last = steps.last() else return group
  last.grouping.apply(after_steps(steps[..steps.size - 1], group))
}

// The groups that `next` left out are numbered after those that it made.
internal fn Grouping.then(take self, next: Grouping) -> Grouping {
  require next.labels.size <= @count
  proved require @is_valid() and next.is_valid()
  claim result.is_valid() and result.labels.size == @labels.size
  claim every group: u32 { result.apply(group) == next.apply(@apply(group)) }

  merged_away = u32(next.labels.size - next.count)
  if next.labels.is_empty() { return self }
  Grouping { labels: before, count } = take self
  var labels = before
  labels.parallel_chunks(chunk_size, (_, edit chunk) => {
    // The lookup is made either way, which is quicker than a branch.
    for edit label in chunk {
      found = next.labels[min(label, next.labels.size - 1)]
      label = if label < next.labels.size { found } else { label -% merged_away }
    }
  })

  Grouping { labels, count: count - merged_away }
}
