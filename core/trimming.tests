import ./network { Link }
import ../tests/chains { chain }
import ../tests/readings { endless, member_lists, rows }
import ../tests/samples { links_of }

fn trimmed_of(node_count: Size, links: [Link], trim: Int, least_size: Int = 2) -> LastingClusters {
  forest.connect(node_count, links).trimmed_clusters(least_size, 1.0, trim)
}

const doubling = [1.0, 1.0, 1.0, 2.0, 4.0, 8.0, 16.0]

test "a cluster gives up its last members, up to the percentage rounded down" {
  nodes = List.filled_by(8, node => u32(node))
  for (trim, size) in [(0, 8), (12, 8), (13, 7), (25, 6), (50, 4)] {
    made = trimmed_of(8, chain(doubling), trim)
    expect rows(made) == [(copy nodes[..size], 1.0, endless, 4.9375)]
    expect made.noise == nodes[size..]
  }
}

test "clusters are numbered by the lowest nodes that they keep" {
  links = links_of([
    (1, 2, 1.0),
    (2, 3, 2.0),
    (4, 5, 1.0),
    (5, 6, 1.0),
    (0, 6, 4.0),
    (3, 4, 8.0),
    (1, 7, 16.0),
  ])
  original = trimmed_of(8, links, 0)
  expect rows(original) == [([0, 4, 5, 6], 1.0, 8.0, 2.75), ([1, 2, 3], 1.0, 8.0, 2.125)]
  expect original.noise == [7]

  quarter = trimmed_of(8, links, 25)
  expect rows(quarter) == [([1, 2, 3], 1.0, 8.0, 2.125), ([4, 5, 6], 1.0, 8.0, 2.75)]
  expect quarter.noise == [0, 7] and quarter.labels == [none, 0, 0, 0, 1, 1, 1, none]

  third = trimmed_of(8, links, 34)
  expect rows(third) == [([1, 2], 1.0, 8.0, 2.125), ([4, 5, 6], 1.0, 8.0, 2.75)]
  expect third.noise == [0, 3, 7] and third.count == 2
}

test "clusters that never end are trimmed too, each by its own size" {
  links = links_of([(0, 1, 1.0), (1, 2, 8.0), (0, 3, 2.0), (4, 5, 2.0), (5, 6, endless)])
  made = trimmed_of(7, links, 25)
  expect rows(made) == [([0, 1, 3], 1.0, endless, 2.625), ([4, 5], 2.0, endless, 1.0)]
  expect made.noise == [2, 6]

  empty = trimmed_of(7, links, 25, least_size: 5)
  expect rows(empty) == [] and empty.noise == [0, 1, 2, 3, 4, 5, 6]
}

test "a network of no nodes has no trimmed cluster and no noise" {
  made = trimmed_of(0, [], 50)
  expect made.count == 0 and rows(made) == [] and made.noise == [] and made.labels == []
}

test "a trim outside 0 to 50 is refused" {
  trim = each(-1, 51, Int.min_value(), Int.max_value())
  expect trimmed_of(0, [], trim) fails BadTrim {}
  expect trimmed_of(8, chain(doubling), trim) fails BadTrim {}
  expect "{BadTrim {}}" == "the trim isn't a percentage from 0 to 50"
}

test "a bad least size, resolution or weight is reported before a bad trim" {
  found = forest.connect(3, chain([1.0, -F64.infinity()]))
  expect found.trimmed_clusters(2, 1.0, 51) fails :negative_weight(1)
  expect found.trimmed_clusters(2, 0.0, 51) fails :bad_resolution
  expect found.trimmed_clusters(1, 0.0, 51) fails :least_size_too_small
}

test "of several negative links, the chosen one is refused, with a trim or without one" {
  found = forest.connect(3, links_of([(0, 1, -1.0), (1, 0, -3.0), (0, 1, -3.0), (2, 2, -9.0)]))
  expect found.links() == [1] and found.total_weight() == -3.0 and found.tree_count() == 2
  expect found.lasting_clusters(2, 1.0) fails :negative_weight(1)
  expect found.trimmed_clusters(2, 1.0, 10) fails :negative_weight(1)
}

test "members that entered together stay unless all can go, and so do those before them" {
  // Node 4 enters at 2, nodes 5 and 6 at 4, and node 7 at 8.
  links = chain([1.0, 1.0, 1.0, 2.0, 4.0, 4.0, 8.0])
  expect trimmed_of(8, links, 25).noise == [7]
  expect trimmed_of(8, links, 38).noise == [5, 6, 7]
}

test "a small cluster's nodes enter when it's taken in, however light its own links are" {
  links = chain([2.0, 2.0, 2.0, 2.0, 4.0, 8.0, 1.0])
  expect trimmed_of(8, links, 13, least_size: 3).noise == []
  expect trimmed_of(8, links, 25, least_size: 3).noise == [6, 7]
}

test "a cluster keeps the members that it started with, so it stays large" {
  expect trimmed_of(5, chain([1.0, 2.0, 4.0, 8.0]), 50, least_size: 4).noise == [4]
}

test "the members of clusters that joined all enter where they joined" {
  // The pair that's apart keeps the exception from applying.
  made = trimmed_of(8, chain([3.0, 3.5, 4.0, 3.0, 8.0, endless, 1.0]), 50)
  expect member_lists(made) == [[0, 1, 2, 3, 4], [6, 7]]
}

test "members that are within the resolution all enter at the resolution" {
  expect trimmed_of(6, chain([0.0, 0.25, 0.5, 1.0, 2.0]), 50).noise == [5]
}

test "groups within the resolution of each other are one cluster, which no trim changes" {
  found = forest.connect(7, chain([1.0, 1.0, 8.0, 2.0, 2.0, F64.infinity()]))
  made = found.lasting_clusters(3, 16.0)
  expect rows(made) == [([0, 1, 2, 3, 4, 5], 16.0, endless, 6.0)] and made.noise == [6]
  expect found.trimmed_clusters(3, 16.0, 50) == made
}

test "a cluster that two others joined to make gives up only the member that entered later" {
  links = chain([8.0, 3.0, 4.0, 3.0, F64.infinity(), 1.0])
  untrimmed = forest.connect(7, links).lasting_clusters(2, 1.0)
  expect rows(untrimmed) == [([0, 1, 2, 3, 4], 4.0, endless, 1.125), ([5, 6], 1.0, endless, 2.0)]
  expect trimmed_of(7, links, 19) == untrimmed

  made = trimmed_of(7, links, each(20, 50))
  expect rows(made) == [([1, 2, 3, 4], 4.0, endless, 1.125), ([5, 6], 1.0, endless, 2.0)]
  expect made.noise == [0]
}
