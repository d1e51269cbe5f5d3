// Has every group pick its cheapest edge at once.
//
// The groups are divided into ranges. First each thread makes an offer to both ends of each edge in
// a block, and files them by range. Then each thread takes a range, and reads what every block
// filed under it. So one thread alone writes each group's pick, and its table stays in the cache.

import parallel
import ./buckets { Buckets, Entry }
import ./edges { Edge, Edges, Grain }

// The cheapest edge that a group has been offered. `rest` has that edge's position, above the group
// at its other end, so picks compare as their edges do.
pub data Pick { key: Int, rest: u64 }

pub fn Pick.of(key: Int, position: u32, target: u32) -> Pick {
  Pick { key, rest: (u64(position) << 32) | u64(target) }
}

// A group with no edge is its own target, and its position means nothing.
pub fn Pick.target(self) -> u32 { u32.wrap(@rest) }

pub fn Pick.position(self) -> u32 { u32(@rest >> 32) }

// No key is the highest Int, so this can't wrap. It compiles to an add with carry and no branch.
pub inline fn Pick.is_before(self, other: Pick) -> Bool {
  @key < other.key +% Int(@rest < other.rest)
}

inline fn Pick.keep_lower(edit self, other: Pick) {
  self = if other.is_before(self) { other } else { self }
}

// Any edge beats this key, since even an infinite weight has a lower one.
fn no_pick(group: Size) -> Pick { Pick.of(Int.max_value() - 1, 0, u32(group)) }

pub fn pick_cheapest(edges: Edges, group_count: Size, grain: Grain) -> List<Pick> {
  if group_count <= 1 << grain.table_bits { return pick_among_few(edges, group_count, grain) }

  // There are at least 32 ranges, so that the threads can share them evenly.
  shift = (group_count.bit_width() - 6).clamp(0, grain.table_bits)
  range_count = group_count.ceil_div(1 << shift)
  var picks = parallel.filled_by(group_count, group => no_pick(group))

  // The blocks go in waves, so that their offers take no more memory than the picks do. A wave's
  // blocks are far apart, since those that are close often share their ranges.
  wave_count = (2 * edges.count()).ceil_div(max(group_count, 64 * grain.block_size()))
  for wave in 0..min(wave_count, edges.blocks.size) {
    members =
      List.filled_by((edges.blocks.size - wave).ceil_div(wave_count), at => wave + at * wave_count)

    filed = parallel.map(members, at => file_offers(edges.blocks[at].edges, shift, range_count))
    high_bits = members.map(at => u64(edges.blocks[at].high_bits) << 48)
    picks.parallel_chunks(1 << shift, (first, edit range) => {
      accept(filed, high_bits, first >> shift, edit range)
    })
  }

  picks
}

// With few groups, it's quicker for each thread to have a table of them all.
fn pick_among_few(edges: Edges, group_count: Size, grain: Grain) -> List<Pick> {
  part_count = (edges.count() / max(2 * group_count, grain.block_size().ceil_div(4))).clamp(1, 16)
  tables = parallel.filled_by(part_count, part => {
    var table = List.filled_by(group_count, group => no_pick(group))
    for at in part..edges.blocks.size by part_count {
      offer_all(edges.blocks[at].edges, edit table)
    }

    table
  })

  parallel.filled_by(group_count, group => {
    var pick = copy tables[0][group]
    for table in tables[1..] { pick.keep_lower(table[group]) }
    pick
  })
}

simd fn offer_all(block: [Edge], edit picks: [Pick]) {
  for edge in block {
    picks[edge.from].keep_lower(Pick.of(edge.key, edge.position, edge.to))
    picks[edge.to].keep_lower(Pick.of(edge.key, edge.position, edge.from))
  }
}

type RangeBits = Int where 0 <= it <= 16

// An offer is a pick whose top 16 bits say which group of the range it's for. Those would be the
// position's high bits, which all the edges of a block share.
simd fn file_offers(block: [Edge], shift: RangeBits, range_count: Size) -> Buckets<Pick> {
  mask = (u32(1) << shift) - 1
  Buckets.of(range_count, no_pick(0), block, 2, (at, edge, side) => {
    if side == 0 { block.prefetch(at + 64) }
    (group, target) = if side == 0 { (edge.from, edge.to) } else { (edge.to, edge.from) }
    Entry { bucket: Int(group) >> shift, item: offer(edge, group & mask, target) }
  })
}

inline fn offer(edge: Edge, place: u32, target: u32) -> Pick {
  rest = (u64(place) <<% 48) | (u64(u16.wrap(edge.position)) << 32) | u64(target)
  Pick { key: edge.key, rest }
}

simd fn accept(filed: [Buckets<Pick>], high_bits: [u64], range: Size, edit picks: [Pick]) {
  // Reading the picks into the cache in order is quicker than missing it at random.
  for at in 0..picks.size by 4 { picks.prefetch(at) }
  buckets.each_in(filed, range, (block, offered) => {
    rest = (offered.rest & ((1 << 48) - 1)) | high_bits[block]
    picks[offered.rest >> 48].keep_lower(Pick { key: offered.key, rest })
  })
}
