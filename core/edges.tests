import ./scanning { no_limit }
import ../tests/chains { chain }
import ../tests/readings { ends }

const fine = Grain { block_bits: 2 }

fn edges_in_a_row(count: Size) -> Edges {
  scanning.checked(count + 1, chain(List.filled(count, 1.0)), no_limit, fine)
}

test "relabeling discards just the edges inside a group" {
  var edges = edges_in_a_row(6)
  edges.relabel([1, 1, 0, 0, 0, 2, 1])
  expect ends(edges) == [(1, 1, 0), (4, 0, 2), (5, 2, 1)] and edges.count() == 3
}

test "edges are divided where the high bits of their positions change" {
  positions: List<u32> = [3, 65_535, 65_536, 70_000, 200_000]
  blocks = blocks_of(positions.map(position => Edge { key: 0, position, from: 0, to: 1 }))
  expect blocks.map(block => block.edges.map(edge => edge.position))
    == [[3, 65_535], [65_536, 70_000], [200_000]]
}

test "the lightest edges are the first by position when their weights are equal" {
  expect ends(edges_in_a_row(10).lightest(2)) == [(0, 0, 1), (1, 1, 2), (2, 2, 3)]
}
