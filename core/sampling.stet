// Estimates how edges are spread in their order, from a sample. A poor estimate only costs time.

import splitmix
import ./edges { Edge }

// Returns an edge that about `wanted` of the edges `edge_at(0..count)` don't come after.
pub fn pivot(count: Size, wanted: Size, edge_at: fn(Int) -> Edge) -> Edge {
  require wanted < count

  sample = edges.sorted(indexes(count, 1024).map(at => edge_at(at)))
  sample[wanted * sample.size / count]
}

// Returns up to `most` different numbers below `count`. One comes from each stretch, at an
// irregular place, in case the input has a pattern.
pub fn indexes(count: Size, most: Size) -> List<Int> {
  size = min(most, count)
  List.filled_by(size, at => at * count / size + Int(splitmix.mix(u64(at)) % u64(count / size)))
}
