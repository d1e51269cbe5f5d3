// Has every group pick its cheapest edge at once.
//
// The groups are divided into ranges. First each thread makes an offer to both ends of each edge in
// a block, and files them by range. Then each thread takes a range, and reads what every block
// filed under it. So one thread alone writes each group's pick, and its table stays in the cache.

part proofs/picking

import parallel
import ./buckets { Buckets, Entry }
import ./edges { Block, Edge, Edges, Grain }
import ./network { key_of }

// The cheapest edge that a group has been offered. `rest` has that edge's position, above the group
// at its other end, which is what `picks_compare_as_edges_do` needs.
pub data Pick { key: Int, rest: u64 }

pub fn Pick.of(key: Int, position: u32, target: u32) -> Pick {
  Pick { key, rest: (u64(position) << 32) | u64(target) }
}

// A group with no edge is its own target, and its position means nothing.
pub fn Pick.target(self) -> u32 { u32.wrap(@rest) }

pub fn Pick.position(self) -> u32 { u32(@rest >> 32) }

// By `keys_leave_room`, this can't wrap. It compiles to an add with carry and no branch.
pub inline fn Pick.is_before(self, other: Pick) -> Bool {
  @key < other.key +% Int(@rest < other.rest)
}

// Picks are compared by adding a carry to a key, which would wrap at the highest Int. The key below
// that marks a group with no pick.
pub proof fn keys_leave_room(weight: F64) {
  require not weight.is_nan()
  claim key_of(weight) < Int.max_value() - 1
}

pub proof fn picks_compare_as_edges_do(a: Edge, b: Edge) {
  require a.position != b.position, b.key < Int.max_value()
  claim Pick.of(a.key, a.position, a.to).is_before(Pick.of(b.key, b.position, b.to))
    == a.is_before(b)
}

pub spec fn Pick.is_at_most(self, other: Pick) -> Bool {
  @key < other.key or (@key == other.key and @rest <= other.rest)
}

// The pick is this edge, as seen from `group`, which is one of its ends.
pub spec fn Pick.is_of(self, group: Int, edge: Edge) -> Bool {
  (edge.from == group and self == Pick.of(edge.key, edge.position, edge.to))
    or (edge.to == group and self == Pick.of(edge.key, edge.position, edge.from))
}

// None of the group's edges among these comes before the pick.
pub spec fn Pick.beats(self, group: Int, edges: [Edge]) -> Bool {
  every edge in edges {
    (edge.from != group or @is_at_most(Pick.of(edge.key, edge.position, edge.to)))
      and (edge.to != group or @is_at_most(Pick.of(edge.key, edge.position, edge.from)))
  }
}

// The pick is one of the group's edges, or is the mark of a group with none.
pub spec fn Pick.is_possible(self, group: Int, edges: Edges) -> Bool {
  @key < Int.max_value()
    and ((@key == Int.max_value() - 1 and @rest == group) or any block in edges.blocks {
      any edge in block.edges { @is_of(group, edge) }
    })
}

inline fn Pick.keep_lower(edit self, other: Pick) {
  claim if old @key < Int.max_value() {
    self == if (old self).is_at_most(other) { old self } else { other }
  }

  self = if other.is_before(self) { other } else { self }
}

// Any edge beats this key, since even an infinite weight has a lower one.
fn no_pick(group: Size) -> Pick { Pick.of(Int.max_value() - 1, 0, u32.wrap(group)) }

pub fn pick_cheapest(edges: Edges, group_count: Size, grain: Grain) -> List<Pick> {
  require group_count <= 1 << 32
  claim result.size == group_count
  claim every group, pick in result { pick.is_possible(group, edges) }
  claim every group, pick in result {
    every block in edges.blocks { pick.beats(group, block.edges) }
  }

  if group_count <= 1 << grain.table_bits { return pick_among_few(edges, group_count, grain) }

  // There are at least 32 ranges, so that the threads can share them evenly.
  shift = (group_count.bit_width() - 6).clamp(0, grain.table_bits)
  var picks = parallel.filled_by(group_count, group => no_pick(group))

  // The blocks go in waves, so that their offers take no more memory than the picks do. A wave's
  // blocks are far apart, since those that are close often share their ranges.
  wave_count = max((2 * edges.count()).ceil_div(max(group_count, 64 * grain.block_size())), 1)
  for wave in 0..min(wave_count, edges.blocks.size) {
    invariant every at, block in edges.blocks {
      if at % wave_count < wave {
        every group, pick in picks { pick.beats(group, block.edges) }
      }
    }

    indexes =
      List.filled_by((edges.blocks.size - wave).ceil_div(wave_count), at => wave + at * wave_count)
    prove every at in 0..edges.blocks.size {
      if at % wave_count == wave {
        at / wave_count < indexes.size and indexes[at / wave_count] == at
      }
    }

    run_wave(edges, indexes, shift, edit picks)
  }

  picks
}

// Offers the edges of the blocks at these indexes.
fn run_wave(edges: Edges, indexes: [Int], shift: RangeBits, edit picks: [Pick]) {
  proved require every group, pick in picks { pick.is_possible(group, edges) }
  proved require every at in indexes { 0 <= at < edges.blocks.size }
  claim every group, pick in picks { improves(pick, (old picks)[group], group, edges, indexes) }

  range_count = picks.size.ceil_div(1 << shift)
  filed = parallel.map(indexes, at => file_offers(edges.blocks[at], shift, range_count))
  high_bits = indexes.map(at => edges.blocks[at].high_bits)
  spec before = picks
  picks.parallel_chunks(1 << shift, (first, edit range) => {
    invariant every group in first..picks.size { picks[group] == before[group] }

    spec was = range
    accept(filed, high_bits, first >> shift, edit range)
    proof accepted_offers_improve(
      edges, indexes, filed, high_bits, shift, range_count, first, was, range,
    )
  })
}

// With few groups, it's quicker for each thread to have a table of them all.
fn pick_among_few(edges: Edges, group_count: Size, grain: Grain) -> List<Pick> {
  require group_count <= 1 << 32
  claim result.size == group_count
  claim every group, pick in result { pick.is_possible(group, edges) }
  claim every group, pick in result {
    every block in edges.blocks { pick.beats(group, block.edges) }
  }

  part_count = (edges.count() / max(2 * group_count, grain.block_size().ceil_div(4))).clamp(1, 16)
  tables = parallel.filled_by(part_count, part => table_for(edges, part, part_count, group_count))
  prove every at, block in edges.blocks {
    every group, pick in tables[at % part_count] { pick.beats(group, block.edges) }
  }

  parallel.filled_by(group_count, group => lowest_in(tables, group))
}

// The picks from the blocks whose index leaves `part` when it's divided by `part_count`.
fn table_for(edges: Edges, part: Size, part_count: Size, group_count: Size) -> List<Pick> {
  require part < part_count <= 16, group_count <= 1 << 32
  claim result.size == group_count
  claim every group, pick in result { pick.is_possible(group, edges) }
  claim every at, block in edges.blocks {
    if at % part_count == part {
      every group, pick in result { pick.beats(group, block.edges) }
    }
  }

  var table = List.filled_by(group_count, group => no_pick(group))
  for at in part..edges.blocks.size by part_count {
    invariant at % part_count == part
    invariant table.size == group_count
      and every group, pick in table { pick.is_possible(group, edges) }
    invariant every done, block in edges.blocks {
      if done < at and done % part_count == part {
        every group, pick in table { pick.beats(group, block.edges) }
      }
    }

    offer_all(edges.blocks[at].edges, edit table)
  }

  table
}

inline fn lowest_in(tables: [List<Pick>], group: Size) -> Pick {
  proved require every table in tables { group < table.size and table[group].key < Int.max_value() }
  claim any table in tables { result == table[group] }
  claim every table in tables { result.is_at_most(table[group]) }

  var pick = copy tables[0][group]
  for at in 1..tables.size { pick.keep_lower(tables[at][group]) }

  pick
}

simd fn offer_all(block: [Edge], edit picks: [Pick]) {
  proved require every pick in picks { pick.key < Int.max_value() }
  claim every group, pick in picks { takes_lowest(pick, (old picks)[group], group, block) }

  for at, edge in block {
    invariant every group, pick in picks {
      takes_lowest(pick, (old picks)[group], group, block[..at])
    }

    picks[edge.from].keep_lower(Pick.of(edge.key, edge.position, edge.to))
    picks[edge.to].keep_lower(Pick.of(edge.key, edge.position, edge.from))
  }
}

type RangeBits = Int where 0 <= it <= 16

// An offer is a pick whose top 16 bits say which group of the range it's for. Those would be the
// position's high bits, which all the edges of a block share.
simd fn file_offers(block: Block, shift: RangeBits, range_count: Size) -> Buckets<Pick> {
  claim every range in 0..range_count { are_offers(result.contents(range), block, shift, range) }

  edges = block.edges[..]
  filed = Buckets.of(range_count, no_pick(0), edges, 2, (at, edge, side) => {
    if side == 0 { edges.prefetch(at + 64) }
    if side == 0 {
      offer(edge, edge.from, edge.to, shift)
    } else {
      offer(edge, edge.to, edge.from, shift)
    }
  })

  prove every edge in edges { offers_unpack(block, edge, shift) } by {
    offer_unpacks(edge, edge.from, edge.to, shift, block.high_bits)
  }

  filed
}

inline fn offer(edge: Edge, group: u32, target: u32, shift: RangeBits) -> Entry<Pick> {
  place = group & ((u32(1) << shift) - 1)
  rest = (u64(place) <<% 48) | (u64(u16.wrap(edge.position)) << 32) | u64(target)
  Entry { bucket: Int(group) >> shift, item: Pick { key: edge.key, rest } }
}

inline fn place_of(offered: Pick) -> Size { Int(offered.rest >> 48) }

inline fn unpacked(offered: Pick, high_bits: u16) -> Pick {
  Pick { key: offered.key, rest: (offered.rest & ((1 << 48) - 1)) | (u64(high_bits) << 48) }
}

simd fn accept(filed: [Buckets<Pick>], high_bits: [u16], range: Size, edit picks: [Pick]) {
  require high_bits.size == filed.size
  claim every place, pick in picks {
    accepts(pick, (old picks)[place], place, filed, high_bits, range, filed.size)
  }

  // Reading the picks into the cache in order is quicker than missing it at random.
  for at in 0..picks.size by 4 { picks.prefetch(at) }
  for block, own in filed {
    invariant every place, pick in picks {
      accepts(pick, (old picks)[place], place, filed, high_bits, range, block)
    }

    spec before = picks
    (offers, next, high) = (own.get(range), buckets.next_in(filed, block, range), high_bits[block])
    for at, offered in offers {
      invariant every place, pick in picks {
        accepts_some(pick, before[place], place, offers[..at], high)
      }

      next.prefetch(at)
      picks[place_of(offered)].keep_lower(unpacked(offered, high))
    }
  }
}
