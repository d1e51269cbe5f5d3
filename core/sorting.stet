// Sorts a batch of links on one thread. Each link's key, position and index are packed into one
// number, so that the work is done by a vector sort of plain numbers.

import sorted/numbers

// Returns the indexes of `keys` in order of key, and then of position. No two positions may be
// equal.
pub fn order_of(keys: [Int], positions: [u32]) -> List<u32> {
  require keys.size == positions.size, keys.size < 1 << 32

  if keys.size <= few { return order_of_few(keys, positions) }
  packing = Packing.of(keys, positions)
  var codes = packing.codes(keys, positions)
  numbers.sort_u64s(edit codes)
  var order = indexes_in(codes, packing.index_bits)
  if packing.is_exact or not has_ties(codes, packing.index_bits) { return order }

  // Links that differ only in the bits that didn't fit are sorted again, by themselves.
  var start = 0
  for end in 1..=codes.size {
    if end < codes.size and (codes[start] ^ codes[end]) >> packing.index_bits == 0 { continue }
    if end - start > 1 {
      tied = copy order[start..end]

      // allow(may-not-terminate): these agree in at least 32 more of their 96 bits.
      within = order_of(tied.map(at => keys[at]), tied.map(at => positions[at]))
      for at, index in within { order[start + at] = tied[index] }
    }

    start = end
  }

  order
}

const few = 12

fn order_of_few(keys: [Int], positions: [u32]) -> List<u32> {
  var order = List.filled_by(keys.size, at => u32(at))
  order.sort_by(at => (keys[at], positions[at]))
  order
}

type Bits = Int where 0 <= it < 64

// From its top, a code has the key, the position and the index. The first two are measured from the
// batch's lowest, and lose their low bits if there isn't room. Whole-number weights take few bits,
// since their keys all end in the same zeros.
data Packing {
  lowest_key: Int,
  key_shift: Bits,
  lowest_position: u32,
  position_shift: Bits,
  position_bits: Bits,
  index_bits: Bits,
  is_exact: Bool,
}

simd fn Packing.of(keys: [Int], positions: [u32]) -> Packing {
  require keys.size > 0

  first = keys[0]
  var lowest_key = first, highest_key = first, differing = 0
  for key in keys {
    (lowest_key, highest_key) = (min(lowest_key, key), max(highest_key, key))
    differing |= key ^ first
  }

  var lowest_position = u32.max_value(), highest_position: u32 = 0
  for position in positions {
    lowest_position = min(lowest_position, position)
    highest_position = max(highest_position, position)
  }

  shared_zeros = if differing == 0 { 0 } else { u64.wrap(differing).trailing_zeros() }
  key_bits = (distance(lowest_key, highest_key) >> shared_zeros).bit_width()
  position_bits = (highest_position - lowest_position).bit_width()
  index_bits = keys.size.bit_width()
  excess = max(key_bits + position_bits + index_bits - 64, 0)
  position_shift = min(excess, position_bits)
  Packing {
    lowest_key,
    key_shift: shared_zeros + excess - position_shift,
    lowest_position,
    position_shift,
    position_bits: position_bits - position_shift,
    index_bits,
    is_exact: excess == 0,
  }
}

// This can need all 64 bits, and wrapping gives it exactly.
fn distance(low: Int, high: Int) -> u64 { u64.wrap(high -% low) }

// Nothing here can overflow, and the operators only wrap so that the loop is vectorized.
simd fn Packing.codes(self, keys: [Int], positions: [u32]) -> List<u64> {
  require keys.size == positions.size

  List.filled_by(keys.size, at => {
    key = distance(@lowest_key, keys[at]) >> @key_shift
    position = u64(positions[at] -% @lowest_position) >> @position_shift
    (((key <<% @position_bits) | position) <<% @index_bits) | u64(at)
  })
}

simd fn indexes_in(codes: [u64], index_bits: Bits) -> List<u32> {
  mask = (u64(1) << index_bits) - 1
  codes.map(code => u32.wrap(code & mask))
}

simd fn has_ties(codes: [u64], index_bits: Bits) -> Bool {
  var ties = 0
  for at in 1..codes.size { ties |= Int((codes[at - 1] ^ codes[at]) >> index_bits == 0) }
  ties != 0
}
