// Compares the whole way from links to clusters with the plain versions, on generated networks. The
// work is divided finely, so that small networks take the paths that large ones do.

import ./comparing { expect_plain_cut, expect_plain_history }
import ./samples { Shape, Weights }
import ../core/clusters
import ../core/connecting
import ../core/edges { Grain }
import ../forest

type NodeCount = Int where 1 <= it <= 120
type Density = Int where 0 <= it <= 5
type Bits = Int where 0 <= it <= 7

test "any shape of network gets the plain history and cut, however the work is divided" (
  shape: Shape,
  weights: Weights,
  node_count: NodeCount,
  density: Density,
  seed: u16,
  bits: (Bits, Bits, Bits),
) {
  links = samples.shaped(shape, weights, node_count, (node_count << density) / 2, seed)
  grain = Grain { block_bits: bits.0, table_bits: bits.1, tile_bits: bits.2 }
  merges = connecting.history_of(node_count, links, grain)
  expect_plain_history(merges, node_count, links)

  used = merges[..seed % (merges.size + 1)]
  cut = clusters.of_forest(forest.connect(node_count, links), used.size, grain)
  expect_plain_cut(cut, node_count, used.map(merge => links[merge.link]))
}
