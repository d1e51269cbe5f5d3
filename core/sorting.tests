import random
import ../tests/samples { Weights }

fn expect_sorted(edges: [Edge], block_size: Size) {
  positions =
    sorted(edges.size, at => edges[at], Grain { block_size }, u32(0), edge => edge.position)
  expect positions == edges.sorted_by(edge => (edge.key, edge.position)).map(edge => edge.position)
}

type BlockSize = Int where 1 <= it <= 100

test "any keys are sorted, and equal ones go by position" (keys: List<Int>, block_size: BlockSize) {
  expect_sorted(
    List.filled_by(keys.size, at => Edge {
      key: keys[at],
      position: u32(keys.size - at),
      from: 0,
      to: 0,
    }),
    block_size,
  )
}

test "weights of every kind are sorted, in one part or in many" {
  links = samples.shaped(:scattered, each(Weights.all), 10, 3000, 4)
  var edges = List.filled_by(links.size, at => Edge.of(links, at)), rng = random.new(5)
  rng.shuffle(edit edges)
  expect_sorted(edges, each(4, 300, 10_000))
}

test "keys of every magnitude are sorted, though each level separates only a few" {
  edges = List.filled_by(630, at => Edge {
    key: [1, -1][at % 2] * (1 << (at % 63)),
    position: u32(at * 6_000_000),
    from: 0,
    to: 0,
  })

  expect_sorted(edges, 10_000)
}
