import ./edges { blocks_of }
import ./network { Link }
import ./scanning { no_limit }

type Node = u32 where it < 9
type Weight = Int where -1 <= it <= 1
type Bits = Int where 0 <= it <= 4

test "each group picks the first of its cheapest links, however the work is divided" (
  drawn: List<(Node, Node, Weight)>,
  block_bits: Bits,
  table_bits: Bits,
) {
  links = drawn.map(((from, to, weight)) => Link { from, to, weight: F64(weight) })
  grain = Grain { block_bits, table_bits }
  picks = pick_cheapest(scanning.checked(9, links, no_limit, grain), 9, grain)

  for group in 0..9 {
    var cheapest: Int? = none
    for at, link in links {
      if (link.from == group) == (link.to == group) { continue }
      if cheapest is some(best) and links[best].weight <= link.weight { continue }
      cheapest = at
    }

    if cheapest is some(best) {
      expect picks[group].position() == best
      expect picks[group].target() == Int(links[best].from) + links[best].to - group
    } else {
      expect picks[group].target() == group
    }
  }
}

test "an infinite weight is still picked" {
  edges = scanning.checked(3, [Link { from: 2, to: 0, weight: F64.infinity() }], no_limit, Grain {})
  expect pick_cheapest(edges, 3, Grain {}).map(pick => pick.target()) == [2, 1, 0]
}

test "a pick has all of its position, and ties go by all of it" {
  positions: List<u32> = [4_000_000_000, 65_536, 65_535, 4_294_967_294]
  edges = Edges {
    blocks: blocks_of(List.filled_by(4, at => Edge {
      key: 7,
      position: positions[at],
      from: 199,
      to: u32(at),
    })),
  }

  picks = pick_cheapest(edges, 200, Grain { table_bits: each(2, 16) })
  expect picks[..4].map(pick => pick.position()) == positions
  expect picks[199] == Pick.of(7, 65_535, 2)
}
