// Stretches small networks over more than 2^17 positions, where the high bits of a position matter.
// The plain versions still only have to solve the small one.

import ./comparing { expect_plain_history }
import ./samples { Shape, Weights }
import ../core/connecting
import ../core/edges { Grain }
import ../core/network { Link }
import ../core/tiling { Tiling }

const node_count = 100
const link_count = 300

// Each link is followed by others that can't be chosen, which fill up this many positions.
const gap = 467

type Filler = loops | repeats

// Node n becomes node `n * stride`, and link n becomes link `n * gap`.
fn stretched(links: [Link], stride: u32, filler: Filler) -> List<Link> {
  List.filled_by(links.size * gap, at => {
    link = links[at / gap]
    to = if at % gap > 0 and filler is :loops { link.from } else { link.to }
    Link { ..link, from: link.from * stride, to: to * stride }
  })
}

fn expect_same_history_far_apart(links: [Link], stride: u32, filler: Filler, grain: Grain) {
  (count, far) = (node_count * stride, stretched(links, stride, filler))
  merges = connecting.history_of(count, far, grain)
  expect_plain_history(merges, node_count, links, stride, gap)
}

// With tables this small, even a few groups pick from offers, which leave out those high bits.
type TableBits = Int where 0 <= it <= 2
type BlockBits = Int where 10 <= it <= 16

test "any shape of network gets the plain history, with its links far apart" (
  shape: Shape,
  weights: Weights,
  filler: Filler,
  seed: u16,
  bits: (BlockBits, TableBits),
) {
  set_time_limit(120s)
  links = samples.shaped(shape, weights, node_count, link_count, seed)
  expect_same_history_far_apart(links, 1, filler, Grain { block_bits: bits.0, table_bits: bits.1 })
}

test "a local network gets the plain history, with its links far apart" {
  set_time_limit(120s)
  links = samples.shaped(:grid, each(Weights.all), node_count, link_count, 3)
  (stride, filler) = (u32(300), each(Filler.all))
  grain = Grain { table_bits: 1, tile_bits: 13 }
  expect Tiling.of(node_count * stride, stretched(links, stride, filler), grain) is not none
  expect_same_history_far_apart(links, stride, filler, grain)
}
