import ../tests/chains { chain }
import ../tests/readings { ends }
import ../tests/samples { links_of }

const fine = Grain { block_bits: 2 }

test "a link from a node to itself is left out, and the others keep their positions" {
  var links = chain(List.filled(6, 1.0))
  links[1].to = 1
  expect ends(checked(7, links, no_limit, fine))
    == [(0, 0, 1), (2, 2, 3), (3, 3, 4), (4, 4, 5), (5, 5, 6)]
}

test "a limit takes equal weights up to the end of its block" {
  weight = each(1.0, 0.0, -0.0, -F64.max_value(), -F64.infinity(), F64.infinity())
  links = chain(List.filled(10, weight))
  expect ends(checked(11, links, Limit { last: Edge.of(links, 1) }, fine))
    == [(0, 0, 1), (1, 1, 2), (2, 2, 3), (3, 3, 4)]
}

test "a limit takes a lighter link from any block" {
  var links = chain(List.filled(10, 0.0))
  links[9].weight = -F64.from_bits(1)
  expect ends(checked(11, links, Limit { last: Edge.of(links, 1) }, fine)).last() == (9, 9, 10)
}

test "the first bad link is reported, even if it's past the limit" {
  var links = chain(List.filled(10, 1.0))
  (links[6].to, links[9].weight) = (11, F64.nan())
  expect checked(11, links, Limit { last: Edge.of(links, 1) }, fine) fails :unknown_node(6)
  expect checked(12, links, Limit { last: Edge.of(links, 1) }, fine) fails :nan_weight(9)
}

test "only the links between groups are copied" {
  links = chain(List.filled(6, 1.0))
  groups = Grouping { labels: [1, 1, 0, 0, 0, 2, 1], count: 3 }
  expect ends(between(links, groups, 1.0, no_limit, fine)) == [(1, 1, 0), (4, 0, 2), (5, 2, 1)]
  expect ends(between(links, groups, 1.0, Limit { last: Edge.of(links, 1) }, fine)) == [(1, 1, 0)]
}

test "each pair of groups keeps the first of its cheapest links, even an infinite one" {
  links = links_of([(0, 2, 5.0), (1, 2, 3.0), (0, 2, 3.0), (0, 1, 1.0), (2, 3, F64.infinity())])
  expect cheapest_in(links, 10, [0, 0, 1, 2], 3).map(edge => edge.position) == [11, 14]
}
