// Sorts one thread's edges into buckets, so that another thread can collect each bucket. That's how
// threads write to places that the data picks, with no locks or atomics.

import ./edges { Edge, blank }

pub type Buckets { pub readonly edges: List<Edge>, starts: List<u32> }

// A counting sort. `bucket_of` has to return a number below `count`.
pub fn Buckets.of(edges: [Edge], count: Size, bucket_of: fn(Edge) -> Int) -> Buckets {
  var starts = List<u32>.filled(count + 1, 0)
  for edge in edges { starts[bucket_of(edge)] += 1 }

  // Each entry becomes its bucket's end, and then moves down to its start as the bucket fills.
  for bucket in 1..=count { starts[bucket] += starts[bucket - 1] }
  var sorted = List.filled(edges.size, blank)
  for edge in edges {
    edit start = starts[bucket_of(edge)]
    start -= 1
    sorted[start] = edge
  }

  Buckets { edges: sorted, starts }
}

pub fn Buckets.get(self, bucket: Size) -> [Edge] { @edges[@starts[bucket]..@starts[bucket + 1]] }

pub fn Buckets.into_edges(take self) -> List<Edge> { take @edges }
