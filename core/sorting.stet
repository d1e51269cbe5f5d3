// Sorts a batch of links on one thread. Each link's key, position and index are packed into one
// number, so that the work is done by a vector sort of plain numbers.

part proofs/sorting

import sorted/numbers

// It has each index below `count` just once.
pub spec fn is_ordering(order: [u32], count: Int) -> Bool {
  order.size == count
    and (every index in order { index < count })
    and (every j in 0..count {
      every i in 0..j { order[i] != order[j] }
    })
    and (every index in 0..count {
      any at in 0..count { order[at] == index }
    })
}

pub spec fn is_in_order(order: [u32], keys: [Int], positions: [u32]) -> Bool {
  keys.size == positions.size
    and (every index in order { index < keys.size })
    and every j in 0..order.size {
      every i in 0..j {
        goes_first(keys[order[i]], positions[order[i]], keys[order[j]], positions[order[j]])
      }
    }
}

pub spec fn goes_first(key: Int, position: Int, other_key: Int, other_position: Int) -> Bool {
  key < other_key or (key == other_key and position <= other_position)
}

// Returns the indexes of `keys` in order of key, and then of position. No two positions may be
// equal.
pub fn order_of(keys: [Int], positions: [u32]) -> List<u32> {
  require keys.size == positions.size, keys.size < 1 << 32
  claim is_ordering(result, keys.size) and is_in_order(result, keys, positions)

  if keys.size <= few { return order_of_few(keys, positions) }
  packing = Packing.of(keys, positions)
  var codes = packing.codes(keys, positions)
  spec unsorted = codes
  numbers.sort_u64s(edit codes)
  var order = indexes_in(codes, packing.index_bits)
  spec ranks = codes.map(code => code >> packing.index_bits)
  proof sorted_codes_give_order(packing, keys, positions, unsorted, codes, order, ranks)
  if packing.is_exact or not has_ties(codes, packing.index_bits) { return order }

  // Links that differ only in the bits that didn't fit are sorted again, by themselves.
  var start = 0
  for end in 1..codes.size + 1 {
    invariant if end > codes.size { start == codes.size } else { ranks[start] == ranks[end - 1] }
    invariant start == 0 or start == codes.size or ranks[start - 1] < ranks[start]

    if end < codes.size and are_tied(codes[start], codes[end], packing.index_bits) { continue }
    spec before = order
    if end - start > 1 { sort_again(edit order[start..end], keys, positions) }
    proof sorted_tie_extends_order(packing, keys, positions, ranks, before, order, start, end)
    start = end
  }

  order
}

fn sort_again(edit order: [u32], keys: [Int], positions: [u32]) {
  require keys.size == positions.size
  claim is_rearranged(order, old order) and is_in_order(order, keys, positions)

  tied = copy order

  // allow(may-not-terminate): these agree in at least 32 more of their 96 bits.
  within = order_of(tied.map(at => keys[at]), tied.map(at => positions[at]))
  for at, index in within {
    invariant every done in 0..at { order[done] == tied[within[done]] }

    order[at] = tied[index]
  }
}

const few = 12

fn order_of_few(keys: [Int], positions: [u32]) -> List<u32> {
  require keys.size == positions.size, keys.size < 1 << 32
  claim is_ordering(result, keys.size) and is_in_order(result, keys, positions)

  var order = List.filled_by(keys.size, at => u32(at))
  order.sort_by(at => (keys[at], positions[at]))
  order
}

type Bits = Int where 0 <= it < 64

// From its top, a code has the key, the position and the index. The first two are measured from the
// batch's lowest, and lose their low bits if there isn't room. Whole-number weights take few bits,
// since their keys all end in the same zeros.
data Packing {
  lowest_key: Int,
  key_shift: Bits,
  lowest_position: u32,
  position_shift: Bits,
  position_bits: Bits,
  index_bits: Bits,
  is_exact: Bool,
}

simd fn Packing.of(keys: [Int], positions: [u32]) -> Packing {
  require 0 < keys.size < 1 << 32, keys.size == positions.size
  claim result.fits_all(keys, positions)

  first = keys[0]
  var lowest_key = first, highest_key = first, differing = 0
  for at, key in keys {
    invariant every done in keys[..at] {
      lowest_key <= done <= highest_key and agrees_outside(done, first, differing)
    }

    (lowest_key, highest_key) = (min(lowest_key, key), max(highest_key, key))
    differing |= key ^ first
  }

  var lowest_position = u32.max_value(), highest_position: u32 = 0
  for position in positions {
    lowest_position = min(lowest_position, position)
    highest_position = max(highest_position, position)
  }

  shared_zeros = if differing == 0 { 0 } else { u64.wrap(differing).trailing_zeros() }
  prove every key in keys { ends_in_zeros(distance(lowest_key, key), shared_zeros) } by {
    shared_bits_cancel(lowest_key, key, first, differing, shared_zeros)
  }

  key_bits = (distance(lowest_key, highest_key) >> shared_zeros).bit_width()
  position_bits = (highest_position - lowest_position).bit_width()
  index_bits = keys.size.bit_width()
  excess = max(key_bits + position_bits + index_bits - 64, 0)
  position_shift = min(excess, position_bits)
  packing = Packing {
    lowest_key,
    key_shift: shared_zeros + excess - position_shift,
    lowest_position,
    position_shift,
    position_bits: position_bits - position_shift,
    index_bits,
    is_exact: excess == 0,
  }

  prove every at in 0..keys.size { packing.fits(keys[at], positions[at]) } by {
    shift_fits(
      distance(lowest_key, keys[at]),
      distance(lowest_key, highest_key),
      shared_zeros,
      excess - position_shift,
    )
    shift_fits(
      u64(positions[at] - lowest_position),
      u64(highest_position - lowest_position),
      0,
      position_shift,
    )
  }

  packing
}

// This can need all 64 bits, and wrapping gives it exactly.
fn distance(low: Int, high: Int) -> u64 {
  claim if low <= high { result == high - low }

  u64.wrap(high -% low)
}

// Nothing here can overflow, and the operators only wrap so that the loop is vectorized.
simd fn Packing.codes(self, keys: [Int], positions: [u32]) -> List<u64> {
  require keys.size == positions.size
  claim @are_codes(result, keys, positions)

  List.filled_by(keys.size, at => (@rank(keys[at], positions[at]) <<% @index_bits) | u64(at))
}

// The part of a code that's above the index.
inline fn Packing.rank(self, key: Int, position: u32) -> u64 {
  (@key_part(key) <<% @position_bits) | @position_part(position)
}

inline fn Packing.key_part(self, key: Int) -> u64 { distance(@lowest_key, key) >> @key_shift }

inline fn Packing.position_part(self, position: u32) -> u64 {
  u64(position -% @lowest_position) >> @position_shift
}

simd fn indexes_in(codes: [u64], index_bits: Bits) -> List<u32> {
  claim result == codes.map(code => index_in(code, index_bits))

  mask = (u64(1) << index_bits) - 1
  codes.map(code => u32.wrap(code & mask))
}

inline fn are_tied(code: u64, other: u64, index_bits: Bits) -> Bool {
  claim result == (code >> index_bits == other >> index_bits)

  (code ^ other) >> index_bits == 0
}

simd fn has_ties(codes: [u64], index_bits: Bits) -> Bool {
  claim result
    or every at in 1..codes.size { codes[at - 1] >> index_bits != codes[at] >> index_bits }

  var ties = 0
  for at in 1..codes.size { ties |= Int(are_tied(codes[at - 1], codes[at], index_bits)) }

  ties != 0
}
