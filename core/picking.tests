import ./network { Link }
import ./scanning { no_limit }

type Node = u32 where it < 9
type Weight = Int where -1 <= it <= 1
type BlockSize = Int where 1 <= it <= 6
type RangeBits = Int where 0 <= it <= 4

test "each group picks the first of its cheapest links, however the work is divided" (
  drawn: List<(Node, Node, Weight)>,
  block_size: BlockSize,
  range_bits: RangeBits,
) {
  links = drawn.map(((from, to, weight)) => Link { from, to, weight: F64(weight) })
  grain = Grain { block_size, range_bits }
  var edges = scanning.checked(9, links, no_limit, grain)
  before = edges.blocks.flatten()
  picks = pick_cheapest(edit edges, 9, grain)
  expect edges.blocks.flatten().sorted_by(edge => edge.position) == before

  for group in 0..9 {
    var cheapest: Int? = none
    for at, link in links {
      if (link.from == group) == (link.to == group) { continue }
      if cheapest is some(best) and links[best].weight <= link.weight { continue }
      cheapest = at
    }

    if cheapest is some(best) {
      expect picks.positions[group] == best
      expect picks.targets[group] == Int(links[best].from) + links[best].to - group
    } else {
      expect picks.targets[group] == group
    }
  }
}

test "an infinite weight is still picked" {
  var edges =
    scanning.checked(3, [Link { from: 2, to: 0, weight: F64.infinity() }], no_limit, Grain {})
  expect pick_cheapest(edit edges, 3, Grain {}).targets == [2, 1, 0]
}
