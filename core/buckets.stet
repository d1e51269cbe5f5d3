// Sorts one thread's edges into buckets, so that another thread can collect each bucket. That's how
// threads write to places that the data picks, with no locks or atomics.

import ./edges { Edge, blank }

pub type Buckets { pub readonly edges: List<Edge>, starts: List<u32> }

// A counting sort. `bucket_of` is given an edge's index, and has to return a number below `count`.
pub fn Buckets.of(edges: [Edge], count: Size, bucket_of: fn(Int) -> Int) -> Buckets {
  var starts = List<u32>.filled(count + 1, 0)
  for at in 0..edges.size { starts[bucket_of(at)] += 1 }

  // Each entry becomes its bucket's end, and then moves down to its start as the bucket fills.
  for bucket in 1..=count { starts[bucket] += starts[bucket - 1] }
  var sorted = List.filled(edges.size, blank)
  for at, edge in edges {
    edit start = starts[bucket_of(at)]
    start -= 1
    sorted[start] = edge
  }

  Buckets { edges: sorted, starts }
}

pub fn Buckets.get(self, bucket: Size) -> [Edge] { @edges[@starts[bucket]..@starts[bucket + 1]] }

// How many edges are in the buckets before this one.
pub fn Buckets.count_before(self, bucket: Size) -> Size { @starts[bucket] }

pub fn Buckets.into_edges(take self) -> List<Edge> { take @edges }
