// What pointer jumping and numbering keep true as they go.

part of merging

// The group points to a root, so it has no more climbing to do.
spec fn is_home(group: Int, parent: u32, roots: Subset) -> Bool {
  parent == group or roots.contains(parent)
}

// The groups from `first` on each point into the tree that they had at the start.
spec fn are_in_trees(parents: [u32], first: Int, start: [u32]) -> Bool {
  0 <= first
    and first + parents.size <= 1 << 32
    and every at, parent in parents { tree_of(start, parent) == tree_of(start, u32(first + at)) }
}

spec fn has_climber(climbers: [Climber], group: Int) -> Bool {
  any climber in climbers { climber.group == group }
}

// Each of one chunk's groups is home or has a climber, and no climber has left its tree.
spec fn are_climbing(
  climbers: [Climber],
  chunk: Int,
  parents: [u32],
  roots: Subset,
  start: [u32],
) -> Bool {
  (every climber in climbers {
    climber.group < parents.size
      and climber.group / chunk_size == chunk
      and tree_of(start, climber.ancestor) == tree_of(start, climber.group)
  })
    and every group, parent in parents {
      group / chunk_size != chunk or is_home(group, parent, roots) or has_climber(climbers, group)
    }
}

spec fn have_climbed(climbers: [Climber], before: [Climber], start: [u32]) -> Bool {
  climbers.size == before.size and every at, climber in climbers {
    climber.group == before[at].group
      and tree_of(start, climber.ancestor) == tree_of(start, before[at].ancestor)
  }
}

// A place with a climber now has its ancestor. If that isn't a root, the climber was kept.
spec fn has_landed(
  place: Int,
  parent: u32,
  before: u32,
  climbers: [Climber],
  kept: [Climber],
  roots: Subset,
) -> Bool {
  (parent == before and every climber in climbers { climber.group % chunk_size != place })
    or any climber in climbers {
      climber.group % chunk_size == place
        and climber.ancestor == parent
        and (roots.contains(parent) or kept.has(climber))
    }
}

spec fn has_place(idle: [u16], place: Int) -> Bool {
  any other in idle { other == place }
}

// Each chunk's idle groups have their own stretch of the numbers from `low` up to `high`.
spec fn are_starts(starts: [Int], idle: [List<u16>], low: Int, high: Int) -> Bool {
  low <= high and starts.size <= idle.size and every at, start in starts {
    low <= start <= high - idle[at].size
      and every earlier in 0..at { starts[earlier] + idle[earlier].size <= start }
  }
}

spec fn is_idle_number(label: u32, place: Int, idle: [u16], start: Int) -> Bool {
  0 <= label - start < idle.size and idle[label - start] == place
}

spec fn is_numbered(label: u32, before: u32, place: Int, idle: [u16], start: Int) -> Bool {
  is_idle_number(label, place, idle, start) or (label == before and not has_place(idle, place))
}
