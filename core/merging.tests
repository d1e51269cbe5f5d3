// Each group's link has the group's own number as its position.
fn picks_of(targets: [u32]) -> List<Pick> {
  List.filled_by(targets.size, group => Pick.of(0, u32(group), targets[group]))
}

fn merged(targets: [u32]) -> Merged {
  var chosen = List<List<u32>>()
  merge(picks_of(targets), edit chosen)
}

test "the lower of two groups that picked each other is the root, and its pick is left out" {
  var chosen = List<List<u32>>()
  _ = merge(picks_of([2, 3, 0, 2, 4]), edit chosen)
  expect chosen.flatten() == [1, 2, 3]
}

test "groups with no link are numbered after those that merged" {
  grouping = Grouping { labels: [2, 0, 1, 0, 3, 1, 1], count: 4 }
  expect merged([0, 3, 5, 1, 4, 2, 5]) == Merged { grouping, active_count: 2 }
}

test "merging no groups gives no groups" {
  expect merged([]) == Merged { grouping: Grouping { labels: [], count: 0 }, active_count: 0 }
}

test "a chain of any length becomes one group" {
  size = each(2, 3, 4, 5, 6, 7, 17, 18, 2 * chunk_size + 1)
  down = List.filled_by(size, group => u32(if group == 0 { 1 } else { group - 1 }))
  up = List.filled_by(size, group => u32(if group == size - 1 { group - 1 } else { group + 1 }))
  one = Grouping { labels: List.filled(size, 0), count: 1 }
  expect merged(down).grouping == one and merged(up).grouping == one
}

test "the groups' numbers carry on from one chunk to the next" {
  // Of each three groups, the first two pick each other and the third has no link.
  triples = chunk_size
  result = merged(List.filled_by(3 * triples, group => u32(group + [1, -1, 0][group % 3])))
  expect result.active_count == triples and result.grouping.count == 2 * triples
  for group, label in result.grouping.labels {
    expect label == group / 3 + if group % 3 == 2 { triples } else { 0 }
  }
}

test "combined merges keep apart the groups that dropped out along the way" {
  // These make {0, 1}, {2, 3} and {5, 6} and leave out 4, and then join the first and the third.
  first = merged([1, 0, 3, 2, 4, 6, 5])
  second = merged([2, 1, 0])
  expect combine(first, []) == first.grouping
  expect combine(first, [second]) == Grouping { labels: [0, 0, 1, 1, 2, 0, 0], count: 3 }
  expect combine(first, [second, merged([0])]) == combine(first, [second])
}
