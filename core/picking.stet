// Has every group pick its cheapest edge at once.
//
// The groups are divided into ranges. First each thread makes an offer to both ends of each edge in
// a block, and files them by range. Then each thread takes a range, and reads what every block
// filed under it. So one thread alone writes each group's pick, and its table stays in the cache.

import parallel
import ./buckets { Buckets }
import ./edges { Edge, Edges, Grain }

// The group at the other end of a group's cheapest edge, and that edge's position. A group with no
// edge is its own target, and its position means nothing.
pub data Pick { target: u32, position: u32 }

pub fn pick_cheapest(edges: Edges, group_count: Size, grain: Grain) -> List<Pick> {
  if group_count <= 1 << grain.table_bits { return pick_among_few(edges, group_count, grain) }

  // There are at least 32 ranges, so that the threads can share them evenly.
  shift = (group_count.bit_width() - 6).clamp(0, grain.table_bits)
  range_count = group_count.ceil_div(1 << shift)
  filed = parallel.map(edges.blocks, block => Offers.of(block, shift, range_count))
  var picks = parallel.filled_by(group_count, group => Pick { target: u32(group), position: 0 })
  picks.parallel_chunks(1 << shift, (first, edit range) => {
    var table = empty_table(first, range.size)
    accept(filed, first >> shift, edit table)
    for at, best in table { range[at] = best.pick() }
  })

  picks
}

// With few groups, it's quicker for each thread to have a table of them all.
fn pick_among_few(edges: Edges, group_count: Size, grain: Grain) -> List<Pick> {
  part_count = (edges.count() / max(2 * group_count, grain.block_size().ceil_div(4))).clamp(1, 16)
  tables = parallel.filled_by(part_count, part => {
    var table = empty_table(0, group_count)
    for at in part..edges.blocks.size by part_count { offer_all(edges.blocks[at], edit table) }
    table
  })

  parallel.filled_by(group_count, group => {
    var best = copy tables[0][group]
    for table in tables[1..] { best.keep_lower(table[group]) }
    best.pick()
  })
}

simd fn offer_all(block: [Edge], edit table: [Best]) {
  for edge in block {
    table[edge.from].keep_lower(Best.of(edge.key, edge.position, edge.to))
    table[edge.to].keep_lower(Best.of(edge.key, edge.position, edge.from))
  }
}

// The cheapest edge that a group has been offered so far. `rest` has its position above its target,
// so these compare as their edges do.
pub data Best { key: Int, rest: u64 }

pub fn Best.of(key: Int, position: u32, target: u32) -> Best {
  Best { key, rest: (u64(position) << 32) | u64(target) }
}

fn Best.pick(self) -> Pick { Pick { target: u32.wrap(@rest), position: u32(@rest >> 32) } }

// No key is the highest Int, so this can't wrap. It compiles to an add with carry and no branch.
pub inline fn Best.is_before(self, other: Best) -> Bool {
  @key < other.key +% Int(@rest < other.rest)
}

inline fn Best.keep_lower(edit self, other: Best) {
  self = if other.is_before(self) { other } else { self }
}

// Any edge beats this key, since even an infinite weight has a lower one.
const no_key = Int.max_value() - 1

fn empty_table(first: Size, size: Size) -> List<Best> {
  List.filled_by(size, at => Best.of(no_key, 0, u32(first + at)))
}

// An offer is a `Best` whose top 16 bits say which group of the range it's for. Those would be the
// position's high bits, which all the edges of a block share.
data Offers { high_bits: u64, by_range: Buckets<Best> }

const low_bits: u64 = (1 << 48) - 1

simd fn Offers.of(block: [Edge], shift: Int, range_count: Size) -> Offers {
  require 0 <= shift <= 16

  mask = (u32(1) << shift) - 1
  by_range = Buckets.of(range_count, Best { key: no_key, rest: 0 }, add => {
    for at, edge in block {
      block.prefetch(at + 64)
      add(Int(edge.from) >> shift, offer(edge, edge.from & mask, edge.to))
      add(Int(edge.to) >> shift, offer(edge, edge.to & mask, edge.from))
    }
  })

  Offers { high_bits: u64((block.first()?.position else 0) >> 16) << 48, by_range }
}

inline fn offer(edge: Edge, place: u32, target: u32) -> Best {
  rest = (u64(place) <<% 48) | (u64(u16.wrap(edge.position)) << 32) | u64(target)
  Best { key: edge.key, rest }
}

simd fn accept(filed: [Offers], range: Size, edit table: [Best]) {
  for block, offers in filed {
    // A bucket is too short for the processor to read ahead, so the next one is asked for here.
    next = filed[min(block + 1, filed.size - 1)].by_range.get(range)
    for at, offered in offers.by_range.get(range) {
      next.prefetch(at)
      rest = (offered.rest & low_bits) | offers.high_bits
      table[offered.rest >> 48].keep_lower(Best { key: offered.key, rest })
    }
  }
}
