import ./scanning { no_limit }

const fine = Grain { block_bits: 2 }

fn chain(size: Size) -> Edges {
  links = List.filled_by(size, at => Link { from: u32(at), to: u32(at + 1), weight: 1.0 })
  scanning.checked(size + 1, links, no_limit, fine)
}

fn ends(edges: Edges) -> List<(u32, u32, u32)> {
  edges.blocks.flat_map(block => block.edges).map(edge => (edge.position, edge.from, edge.to))
}

test "relabeling discards just the edges inside a group" {
  var edges = chain(6)
  edges.relabel([1, 1, 0, 0, 0, 2, 1])
  expect ends(edges) == [(1, 1, 0), (4, 0, 2), (5, 2, 1)] and edges.count() == 3
}

test "edges are divided where the high bits of their positions change" {
  positions: List<u32> = [3, 65_535, 65_536, 70_000, 200_000]
  blocks = blocks_of(positions.map(position => Edge { key: 0, position, from: 0, to: 1 }))
  expect blocks.map(block => block.edges.map(edge => edge.position))
    == [[3, 65_535], [65_536, 70_000], [200_000]]
}

test "the lightest edges are the first by position when their weights are equal" {
  expect ends(chain(10).lightest(2)) == [(0, 0, 1), (1, 1, 2), (2, 2, 3)]
}
