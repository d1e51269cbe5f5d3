import ./network { Link }
import ../tests/chains { chain }
import ../tests/readings { endless, member_lists, outlines, rows }
import ../tests/samples { links_of }

const finest = F64.from_bits(1)

fn lasting_of(
  node_count: Size,
  links: [Link],
  least_size: Int = 2,
  resolution: F64 = 1.0,
) -> LastingClusters {
  forest.connect(node_count, links).lasting_clusters(least_size, resolution)
}

// The scores are these, apart from rounding.
fn LastingClusters.has_scores(self, exact: [F64]) -> Bool {
  for at, one in @clusters {
    if not one.score.is_near(exact[at], 1e-15 * exact[at]) { return false }
  }

  @count == exact.size
}

test "the least size decides what can be a cluster" {
  found = forest.connect(7, links_of([
    (0, 1, 1.0),
    (1, 2, 1.0),
    (3, 4, 2.0),
    (4, 5, 2.0),
    (2, 3, 8.0),
    (5, 6, 16.0),
  ]))
  two = found.lasting_clusters(3, 1.0)
  expect rows(two) == [([0, 1, 2], 1.0, 8.0, 2.625), ([3, 4, 5], 2.0, 8.0, 1.125)]
  expect two.count == 2 and two.noise == [6] and two.labels == [0, 0, 0, 1, 1, 1, none]

  one = found.lasting_clusters(4, 1.0)
  expect rows(one) == [([0, 1, 2, 3, 4, 5, 6], 8.0, endless, 0.8125)] and one.noise == []

  zero = found.lasting_clusters(each(8, Int.max_value()), 1.0)
  expect zero.count == 0 and rows(zero) == [] and zero.noise == [0, 1, 2, 3, 4, 5, 6]
}

test "the clusters needn't come from one cut, and are in order of their lowest nodes" {
  made = lasting_of(6, links_of([(2, 3, 1.0), (4, 5, 1.0), (3, 4, 4.0), (0, 1, 8.0), (1, 2, 16.0)]))
  expect rows(made)
    == [([0, 1], 8.0, 16.0, 0.125), ([2, 3], 1.0, 4.0, 1.5), ([4, 5], 1.0, 4.0, 1.5)]
  expect made.noise == []
}

test "a candidate wins a tie with those inside it, unless it's the only one that never ends" {
  links = links_of([(0, 1, 2.0), (2, 3, 2.0), (1, 2, 4.0), (4, 5, 1.0)])
  expect rows(lasting_of(6, links))
    == [([0, 1, 2, 3], 4.0, endless, 1.0), ([4, 5], 1.0, endless, 2.0)]

  alone = lasting_of(6, links[..3])
  expect rows(alone) == [([0, 1], 2.0, 4.0, 0.5), ([2, 3], 2.0, 4.0, 0.5)] and alone.noise == [4, 5]
}

test "a candidate is compared with all the pairs that joined at once to make it" {
  tied = lasting_of(8, chain([2.0, 4.0, 2.0, 4.0, 2.0, F64.infinity(), 1.0]))
  expect rows(tied) == [([0, 1, 2, 3, 4, 5], 4.0, endless, 1.5), ([6, 7], 1.0, endless, 2.0)]

  beaten = lasting_of(8, chain([2.0, 4.0, 2.0, 4.0, 1.0, F64.infinity(), 1.0]))
  expect rows(beaten) == [
    ([0, 1], 2.0, 4.0, 0.5),
    ([2, 3], 2.0, 4.0, 0.5),
    ([4, 5], 1.0, 4.0, 1.5),
    ([6, 7], 1.0, endless, 2.0),
  ]
}

// The first six nodes score 0.75, as much as the two candidates that joined to make them. But those
// that are chosen inside them score 3.25.
test "a candidate is compared with those chosen inside it, and not those that joined to make it" {
  made = lasting_of(8, chain([1.0, 4.0, 1.0, 8.0, 4.0, F64.infinity(), 1.0]))
  expect rows(made) == [
    ([0, 1], 1.0, 4.0, 1.5),
    ([2, 3], 1.0, 4.0, 1.5),
    ([4, 5], 4.0, 8.0, 0.25),
    ([6, 7], 1.0, endless, 2.0),
  ]
}

test "one group is split by itself, and kept whole beside an unconnected one" {
  links = chain([1.0, 1.1, 1.0])
  expect member_lists(lasting_of(4, links)) == [[0, 1], [2, 3]]
  expect member_lists(lasting_of(6, links + links_of([(4, 5, 1.0)]))) == [[0, 1, 2, 3], [4, 5]]
}

// Runs the test once for each order of the links.
fn in_each_order(take links: List<Link>) -> List<Link> {
  var ordered = links
  for at in 1..ordered.size { ordered.swap(at, each(0..at + 1)) }
  ordered
}

test "a node that's reached only as two clusters join is noise" {
  made =
    lasting_of(5, in_each_order(links_of([(0, 1, 1.0), (3, 4, 1.0), (1, 2, 4.0), (2, 3, 4.0)])))
  expect rows(made) == [([0, 1], 1.0, 4.0, 1.5), ([3, 4], 1.0, 4.0, 1.5)] and made.noise == [2]
}

test "links of equal weight act together" {
  made = lasting_of(4, in_each_order(links_of([(0, 1, 2.0), (2, 3, 2.0), (1, 2, 2.0)])))
  expect rows(made) == [([0, 1, 2, 3], 2.0, endless, 2.0)]
}

test "a weight below the resolution counts as the resolution" {
  links = links_of([(0, 1, 0.0), (2, 3, -0.0), (1, 2, 1.0), (4, 5, 2.0), (3, 4, 8.0)])
  expect rows(lasting_of(6, links)) == [([0, 1, 2, 3], 1.0, 8.0, 3.5), ([4, 5], 2.0, 8.0, 0.75)]
  expect rows(lasting_of(6, links, resolution: 0.25))
    == [([0, 1], 0.25, 1.0, 1.5), ([2, 3], 0.25, 1.0, 1.5), ([4, 5], 2.0, 8.0, 0.1875)]
}

test "a link of infinite weight counts as absent" {
  made = lasting_of(4, links_of([(0, 1, 1.0), (1, 2, 4.0), (2, 3, F64.infinity())]))
  expect rows(made) == [([0, 1, 2], 1.0, endless, 2.25)] and made.noise == [3]
}

test "an infinite link counts as absent even though it's chosen, and joins two trees" {
  found = forest.connect(4, chain([1.0, F64.infinity(), 1.0]))
  expect found.links() == [0, 2, 1] and found.tree_count() == 1
  expect found.total_weight() == F64.infinity()
  expect found.lasting_clusters(4, 1.0).noise == [0, 1, 2, 3]
}

test "a network of no nodes has no lasting cluster and no noise" {
  made = lasting_of(0, [])
  expect made.count == 0 and rows(made) == [] and made.noise == [] and made.labels == []
}

test "a refusal is for the least size, then the resolution, then the lightest link" {
  found = forest.connect(4, links_of([(0, 0, -9.0), (0, 1, -1.0), (1, 2, -2.0), (2, 3, -2.0)]))
  expect found.links() == [2, 3, 1] and found.cut(-2.0).members() == [[0], [1, 2, 3]]
  expect found.lasting_clusters(2, 1.0) fails :negative_weight(2)
  for resolution in [0.0, -0.0, -1.0, F64.infinity(), F64.nan()] {
    expect found.lasting_clusters(2, resolution) fails :bad_resolution
  }

  for least_size in [1, 0, Int.min_value()] {
    expect found.lasting_clusters(least_size, 0.0) fails :least_size_too_small
  }
}

test "minus infinity is negative, and a link that isn't in the forest doesn't count" {
  expect lasting_of(3, links_of([(0, 1, 1.0), (1, 2, -F64.infinity())])) fails :negative_weight(1)
  expect lasting_of(2, links_of([(0, 0, -9.0), (0, 1, 1.0)])).count == 1
}

test "a refusal of lasting clusters says what's wrong" {
  expect "{LastingProblem.least_size_too_small}" == "the least size is below 2"
  expect "{LastingProblem.bad_resolution}" == "the resolution isn't a finite number above 0"
  expect "{LastingProblem.negative_weight(2)}"
    == "the weight of link 2 is negative, so it isn't a distance"
}

test "a resolution so fine that the scores underflow gives the same clusters" {
  links = links_of([(0, 1, 1e20), (2, 3, 1e20), (1, 2, 8e20), (4, 5, 1e20)])
  made = lasting_of(6, links, resolution: each(1.0, 1e-300, F64.from_bits(1)))
  expect member_lists(made) == [[0, 1], [2, 3], [4, 5]]
}

test "the greatest and the least resolutions give exact scores" {
  resolution = each(F64.max_value(), 1.0 - F64.epsilon(), F64.from_bits(1))
  made = lasting_of(3, links_of([(0, 1, 0.0), (1, 2, resolution)]), resolution: resolution)
  expect rows(made) == [([0, 1, 2], resolution, endless, 3.0)]
}

test "huge weights give the same clusters under a tiny resolution" {
  resolution = each(finest, 1e-300, 1.0, 1e300)
  made = lasting_of(6, chain([1e300, 2e300, 1e300, 2.1e300, 1e300]), resolution: resolution)
  expect member_lists(made) == [[0, 1], [2, 3], [4, 5]]

  // This is 0 at the first two resolutions.
  closeness = resolution / 1e300
  expect made.has_scores([closeness, closeness, closeness * 22.0 / 21.0])
}

test "light links elsewhere don't change the choice among huge ones" {
  (light, score) = each((1.0, 2.0 * finest), (0.0, 2.0))
  links = links_of([(0, 1, 1e300), (2, 3, 1e300), (1, 2, 1e305), (4, 5, light)])
  made = lasting_of(6, links, resolution: finest)
  expect member_lists(made) == [[0, 1], [2, 3], [4, 5]]
  expect made.has_scores([0.0, 0.0, score])
}

test "a candidate wins an exact tie of scores that have to be rounded" {
  resolution = each(1.0, 0.1, 0.01, 0.001)
  found = forest.connect(6, chain([5.0, 8.0, 5.0, 20.0, 1.0]))
  made = found.lasting_clusters(2, resolution)
  expect outlines(made) == [([0, 1, 2, 3], 8.0, 20.0), ([4, 5], 1.0, 20.0)]
  expect made.has_scores([0.3 * resolution, 1.9 * resolution])
  expect found.trimmed_clusters(2, resolution, 50) == made
}

test "a candidate wins an exact tie when the resolution is the lightest weight" {
  resolution = each(3.0, 1.0, 0.1, 0.01, 0.001)
  made = lasting_of(6, chain([3.0, 4.0, 3.0, 6.0, 3.0]), resolution: resolution)
  expect outlines(made) == [([0, 1, 2, 3], 4.0, 6.0), ([4, 5], 3.0, 6.0)]
  expect made.has_scores([resolution / 3.0, resolution / 3.0])
}

test "a candidate wins an exact tie when a weight elsewhere is below the resolution" {
  resolution = each(1.0, 0.001, finest)
  made = lasting_of(6, chain([5.0, 8.0, 5.0, 20.0, 0.0]), resolution: resolution)
  expect outlines(made) == [([0, 1, 2, 3], 8.0, 20.0), ([4, 5], resolution, 20.0)]
  expect made.has_scores([0.3 * resolution, 2.0 - resolution / 10.0])
}

test "scores that are only close aren't tied" {
  resolution = each(1.0, 0.01)
  expect member_lists(lasting_of(6, chain([3.0, 4.00001, 3.0, 6.0, 3.0]), resolution: resolution))
    == [[0, 1], [2, 3], [4, 5]]
  expect member_lists(lasting_of(6, chain([3.0, 3.99999, 3.0, 6.0, 3.0]), resolution: resolution))
    == [[0, 1, 2, 3], [4, 5]]
}
