// Puts the chosen links in order on all threads. It's a sample sort, so each link goes through
// memory twice, where a merge sort would take it through once for each pass.

import parallel
import ./buckets { Buckets }
import ./edges { Edge, Grain }
import ./sampling

// Returns `convert(edge)` for each of the edges `edge_at(0..count)`, lightest first. No two may
// have the same position. `filler` is only used to make the list.
pub fn sorted<T: Plain>(
  count: Size,
  edge_at: pure fn(Int) -> Edge,
  grain: Grain,
  filler: T,
  convert: pure fn(Edge) -> T,
) -> List<T> {
  if count == 0 { return [] }

  // Each part is at most about half a block, till there are so many that filing them gets slow.
  bits = min((2 * count / grain.block_size).bit_width(), max_part_bits)
  part_count = 1 << bits
  sample = sampling.sorted_sample(count, 16 * part_count, edge_at)
  splitters = List.filled_by(part_count, part => sample[part * sample.size / part_count])
  filed = parallel.filled_by(count.ceil_div(grain.block_size), block => {
    first = block * grain.block_size
    edges = List.filled_by(min(grain.block_size, count - first), at => edge_at(first + at))
    parts = parts_of(edges, splitters, bits)
    Buckets.of(edges.size, at => edges[at], part_count, at => parts[at])
  })

  bounds = parallel.filled_by(part_count + 1, part => filed.sum(block => block.count_before(part)))
  var all = List.filled(count, filler)
  parallel.parts(edit all, bounds, (part, edit out) => {
    var edges = List<Edge>()
    edges.reserve(out.size)
    for block in filed { edges.extend(block.get(part)) }
    radix_sort(edit edges)
    for at, edge in edges { out[at] = convert(edge) }
  })

  all
}

const max_part_bits = 9

// Finds the last splitter that each edge isn't before, or else the first. The binary searches all
// take one step at a time, so that none has to wait for its own loads.
fn parts_of(edges: [Edge], splitters: [Edge], bits: Size) -> List<u16> {
  var parts = List<u16>.filled(edges.size, 0)
  for bit in reverse 0..bits {
    step = u16(1 << bit)
    for at, edge in edges {
      parts[at] += step * u16(not edge.is_before(splitters[parts[at] + step]))
    }
  }

  parts
}

const few = 16

// Buckets the edges by the highest bits in which they differ, and then sorts each bucket. Each
// level uses up at least four bits of the key or the position, so there are at most 24.
fn radix_sort(edit edges: [Edge]) {
  if edges.size <= few { return insertion_sort(edit edges) }

  // A key's distance from the lowest can need all 64 bits, and wrapping gives it exactly.
  is_tied = edges.all(edge => edge.key == edges[0].key)
  var lowest = Int.max_value(), highest = Int.min_value()
  for edge in edges {
    lowest = min(lowest, radix_key(edge, is_tied))
    highest = max(highest, radix_key(edge, is_tied))
  }

  span = u64.wrap(highest -% lowest)
  shift = max(span.bit_width() - edges.size.bit_width() + 1, 0)
  bucket_count = Int(span >> shift) + 1
  buckets = Buckets.of(
    edges.size,
    at => edges[at],
    bucket_count,
    at => Int(u64.wrap(radix_key(edges[at], is_tied) -% lowest) >> shift),
  )
  edges.copy_from(buckets.items)
  for bucket in 0..bucket_count {
    edit inside = edges[buckets.count_before(bucket)..buckets.count_before(bucket + 1)]

    // allow(may-not-terminate): a bucket's edges differ in fewer bits than these do.
    if inside.size > few { radix_sort(edit inside) }
  }

  // This finishes all of the small buckets in one pass.
  insertion_sort(edit edges)
}

fn radix_key(edge: Edge, is_tied: Bool) -> Int {
  if is_tied { Int(edge.position) } else { edge.key }
}

fn insertion_sort(edit edges: [Edge]) {
  for next in 1..edges.size {
    edge = edges[next]
    var at = next
    while at > 0 and edge.is_before(edges[at - 1]) {
      edges[at] = edges[at - 1]
      at -= 1
    }

    edges[at] = edge
  }
}
