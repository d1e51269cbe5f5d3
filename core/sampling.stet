// Estimates how edges are spread in their order, from a sample. A poor estimate only costs time.

import splitmix
import ./edges { Edge }

// Returns an edge that about `wanted` of the edges `edge_at(0..count)` don't come after.
pub fn pivot(count: Size, wanted: Size, edge_at: fn(Int) -> Edge) -> Edge {
  require wanted < count

  sample = sorted_sample(count, 1024, edge_at)
  sample[wanted * sample.size / count]
}

// Returns up to `most` of the edges `edge_at(0..count)`, lightest first.
pub fn sorted_sample(count: Size, most: Size, edge_at: fn(Int) -> Edge) -> List<Edge> {
  // One edge comes from each stretch, at an irregular place, in case the input has a pattern.
  size = min(most, count)
  sample = List.filled_by(size, at => {
    edge_at(at * count / size + Int(splitmix.mix(u64(at)) % u64(count / size)))
  })

  edges.sorted(sample)
}
