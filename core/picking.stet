// Has every group pick its cheapest edge at once.
//
// The groups are divided into ranges. First each thread files a block of edges under the ranges of
// their ends. Then each thread takes a range, and reads what every block filed under it. So one
// thread alone writes each group's pick, and its table is small enough to stay in the cache.

import parallel
import ./buckets { Buckets }
import ./edges { Edge, Edges, Grain }

// For each group, the group at the other end of its cheapest edge, and that edge's position.
// A group with no edge is its own target, and its position means nothing.
pub data Picks { targets: List<u32>, positions: List<u32> }

// `forward` has all of a block's edges, by the range of `from`. `backward` has a reversed copy of
// each one whose other end is in another range. On a road map or a mesh, few are.
data FiledBlock { forward: Buckets<Edge>, backward: Buckets<Edge> }

// The edges are only put in another order.
pub fn pick_cheapest(edit edges: Edges, group_count: Size, grain: Grain) -> Picks {
  shift = max(group_count.bit_width() - grain.range_bits, 0)
  range_size = 1 << shift
  range_count = group_count.ceil_div(range_size)
  unfiled = replace(edit edges, Edges { blocks: [] })
  filed = unfiled.map_full_blocks(grain, block => file(block, shift, range_count))

  var targets = List<u32>.filled(group_count, 0), positions = List<u32>.filled(group_count, 0)
  parallel.each_index(range_count, range => {
    edit range_targets = targets.chunk_up_to(range, range_size)
    edit range_positions = positions.chunk_up_to(range, range_size)
    for at, best in cheapest_in_range(filed, range, range * range_size, range_targets.size) {
      range_targets[at] = best.target
      range_positions[at] = best.position
    }
  })

  for block in take filed { edges.blocks.push((take block.forward).into_items()) }
  Picks { targets, positions }
}

fn file(block: [Edge], shift: Size, range_count: Size) -> FiledBlock {
  var reversed = List<Edge>()
  reversed.reserve(block.size)
  for edge in block {
    if Int(edge.from ^ edge.to) >> shift != 0 {
      reversed.push(Edge { ..edge, from: edge.to, to: edge.from })
    }
  }

  FiledBlock {
    forward: Buckets.of(
      block.size,
      at => block[at],
      range_count,
      at => Int(block[at].from) >> shift,
    ),
    backward: Buckets.of(
      reversed.size,
      at => reversed[at],
      range_count,
      at => Int(reversed[at].from) >> shift,
    ),
  }
}

// The cheapest edge that a group has been offered so far.
data Best { key: Int, position: u32, target: u32 }

fn cheapest_in_range(filed: [FiledBlock], range: Size, first: Size, size: Size) -> List<Best> {
  // Any edge beats this key, since even an infinite weight has a lower one.
  var table = List.filled_by(size, at => {
    Best { key: Int.max_value(), position: 0, target: u32(first + at) }
  })

  for block in filed {
    for edge in block.forward.get(range) {
      table[edge.from - first].offer(edge, edge.to)
      if first <= edge.to < first + size { table[edge.to - first].offer(edge, edge.from) }
    }

    for edge in block.backward.get(range) { table[edge.from - first].offer(edge, edge.to) }
  }

  table
}

fn Best.offer(edit self, edge: Edge, target: u32) {
  is_better = edge.is_before(Edge { ..edge, key: @key, position: @position })
  self = if is_better { Best { key: edge.key, position: edge.position, target } } else { self }
}
