const fine = Grain { block_size: 4 }

fn chain(size: Size) -> List<Link> {
  List.filled_by(size, at => Link { from: u32(at), to: u32(at + 1), weight: 1.0 })
}

fn ends(edges: Edges) -> List<(u32, u32, u32)> {
  edges.blocks.flatten().map(edge => (edge.position, edge.from, edge.to))
}

test "a link from a node to itself is left out, and the others keep their positions" {
  var links = chain(6)
  links[1].to = 1
  expect ends(Edges.of(links, fine)) == [(0, 0, 1), (2, 2, 3), (3, 3, 4), (4, 4, 5), (5, 5, 6)]
}

test "relabeling discards just the edges inside a group" {
  var edges = Edges.of(chain(6), fine)
  edges.relabel([1, 1, 0, 0, 0, 2, 1])
  expect ends(edges) == [(1, 1, 0), (4, 0, 2), (5, 2, 1)] and edges.count() == 3
}

test "blocks that have shrunk are joined, and no edge is lost" {
  var edges = Edges.of(chain(20), fine)
  edges.relabel(List.filled_by(21, node => u32(node / 4)))
  positions = edges.map_full_blocks(fine, block => block.map(edge => edge.position))
  expect positions == [[3, 7, 11], [15, 19]]
}

test "the lightest edges are the first by position when their weights are equal" {
  links = chain(10)
  expect ends(Edges.of(links, fine).lightest(2)) == [(0, 0, 1), (1, 1, 2), (2, 2, 3)]
  expect ends(Edges.of_lightest(links, Edge.of(links, 1), fine)) == [(0, 0, 1), (1, 1, 2)]
}

test "only the links between groups are copied" {
  edges = Edges.between(chain(6), [1, 1, 0, 0, 0, 2, 1], fine)
  expect ends(edges) == [(1, 1, 0), (4, 0, 2), (5, 2, 1)]
}
