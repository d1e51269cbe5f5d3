// Estimates where the lightest edges end, from a sample. A poor estimate only costs time.

import splitmix
import ./edges { Edge }

const sample_size = 1024

// Returns an edge that about `wanted` of the edges `edge_at(0..count)` don't come after.
pub fn pivot(count: Size, wanted: Size, edge_at: fn(Int) -> Edge) -> Edge {
  require wanted < count

  // One edge comes from each stretch, at an irregular place, in case the input has a pattern.
  size = min(sample_size, count)
  stride = count / size
  var sample = List.filled_by(size, at => {
    edge_at(at * count / size + Int(splitmix.mix(u64(at)) % u64(stride)))
  })

  sample.sort_with((a, b) => a.is_before(b))
  sample[wanted * size / count]
}
