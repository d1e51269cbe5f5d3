// Why sorting the packed codes puts links in order of key and then of position.

part of sorting

// A lemma's Int may be any size, and an importer has to prove that it fits the code it's passed to.
spec fn is_int(number: Int) -> Bool { Int.min_value() <= number <= Int.max_value() }

spec fn agrees_outside(key: Int, first: Int, differing: Int) -> Bool {
  (key ^ first) | differing == differing
}

spec fn ends_in_zeros(number: u64, count: Bits) -> Bool { (number >> count) <<% count == number }

spec fn fits_in(number: u64, bits: Int) -> Bool {
  bits >= 64 or (bits >= 0 and number >> bits == 0)
}

// Nothing is lost from the top of the key or the position. The key only loses low bits if the
// position is left out altogether, and neither does if the packing is exact.
spec fn Packing.fits(self, key: Int, position: u32) -> Bool {
  is_int(key)
    and @lowest_key <= key
    and @lowest_position <= position
    and fits_in(@key_part(key), 64 - @index_bits - @position_bits)
    and fits_in(@position_part(position), @position_bits)
    and (ends_in_zeros(distance(@lowest_key, key), @key_shift)
      or (@position_bits == 0 and not @is_exact))
    and (@position_shift == 0 or not @is_exact)
}

spec fn Packing.fits_all(self, keys: [Int], positions: [u32]) -> Bool {
  keys.size == positions.size
    and 0 < @index_bits <= 32
    and keys.size < 1 << @index_bits
    and every at in 0..keys.size { @fits(keys[at], positions[at]) }
}

spec fn Packing.are_codes(self, codes: [u64], keys: [Int], positions: [u32]) -> Bool {
  codes.size == keys.size == positions.size and every at in 0..keys.size {
    codes[at] == (@rank(keys[at], positions[at]) <<% @index_bits) | u64(at)
  }
}

spec fn index_in(code: u64, index_bits: Bits) -> u32 {
  u32.wrap(code & ((u64(1) << index_bits) - 1))
}

// `ranks` are in order, and each is that of the link at the same place in `order`.
spec fn has_ranks(
  order: [u32],
  ranks: [u64],
  packing: Packing,
  keys: [Int],
  positions: [u32],
) -> Bool {
  order.size == ranks.size
    and keys.size == positions.size
    and (every at, index in order {
      index < keys.size and packing.rank(keys[index], positions[index]) == ranks[at]
    })
    and every j in 0..ranks.size {
      every i in 0..j { ranks[i] <= ranks[j] }
    }
}

// They have the same items, and `after` only repeats one if `before` did.
spec fn is_rearranged(after: [u32], before: [u32]) -> Bool {
  after.size == before.size
    and (every index in after { before.has(index) })
    and (every index in before { after.has(index) })
    and (are_different(after) or not are_different(before))
}

spec fn are_different(indexes: [u32]) -> Bool {
  every j in 0..indexes.size {
    every i in 0..j { indexes[i] != indexes[j] }
  }
}

proof fn shared_bits_cancel(low: Int, key: Int, first: Int, differing: Int, zeros: Bits) {
  require is_int(low), is_int(key), is_int(first), is_int(differing)
  require agrees_outside(low, first, differing), agrees_outside(key, first, differing)
  require zeros == if differing == 0 { 0 } else { u64.wrap(differing).trailing_zeros() }
  claim ends_in_zeros(distance(low, key), zeros)

  agreeing_keys_differ_within(low, key, first, differing)
  fewer_bits_end_in_zeros(u64.wrap(low) ^ u64.wrap(key), u64.wrap(differing), zeros)
}

proof fn agreeing_keys_differ_within(low: Int, key: Int, first: Int, differing: Int) {
  require is_int(low), is_int(key), is_int(first), is_int(differing)
  require agrees_outside(low, first, differing), agrees_outside(key, first, differing)
  claim (u64.wrap(low) ^ u64.wrap(key)) | u64.wrap(differing) == u64.wrap(differing) by bits
}

proof fn fewer_bits_end_in_zeros(fewer: u64, more: u64, zeros: Bits) {
  require fewer | more == more, ends_in_zeros(more, zeros)
  claim ends_in_zeros(fewer, zeros) by bits
}

proof fn joined_parts(high: u64, low: u64, bits: Bits, room: Int) {
  spec joined = (high <<% bits) | low

  require room <= 64, fits_in(high, room - bits), fits_in(low, bits)

  claim joined >> bits == high by bits
  claim joined & ((u64(1) << bits) - 1) == low by bits
  claim fits_in(joined, room) by bits
}

proof fn joined_order(high: u64, low: u64, other_high: u64, other_low: u64, bits: Bits) {
  spec joined = (high <<% bits) | low
  spec other = (other_high <<% bits) | other_low

  require fits_in(high, 64 - bits), fits_in(low, bits)
  require fits_in(other_high, 64 - bits), fits_in(other_low, bits)

  claim (joined < other) == (high < other_high or (high == other_high and low < other_low))

  claim (joined == other) == (high == other_high and low == other_low)
}

proof fn shift_fits(number: u64, most: u64, shift: Int, more: Int) {
  require number <= most, 0 <= shift, 0 <= more <= (most >> shift).bit_width(), shift + more < 64
  claim fits_in(number >> (shift + more), (most >> shift).bit_width() - more)
}

proof fn code_has_its_parts(packing: Packing, key: Int, position: u32, at: Int) {
  spec code = (packing.rank(key, position) <<% packing.index_bits) | u64(at)

  require packing.fits(key, position),
    0 < packing.index_bits <= 32,
    0 <= at < 1 << packing.index_bits

  claim code >> packing.index_bits == packing.rank(key, position)
  claim index_in(code, packing.index_bits) == at

  joined_parts(
    packing.key_part(key),
    packing.position_part(position),
    packing.position_bits,
    64 - packing.index_bits,
  )
  joined_parts(packing.rank(key, position), u64(at), packing.index_bits, 64)
}

proof fn ranks_keep_order(
  packing: Packing,
  key: Int,
  position: u32,
  other_key: Int,
  other_position: u32,
) {
  spec rank = packing.rank(key, position)
  spec other_rank = packing.rank(other_key, other_position)

  require packing.fits(key, position), packing.fits(other_key, other_position)

  claim if rank < other_rank or (rank == other_rank and packing.is_exact) {
    goes_first(key, position, other_key, other_position)
  }

  joined_order(
    packing.key_part(key),
    packing.position_part(position),
    packing.key_part(other_key),
    packing.position_part(other_position),
    packing.position_bits,
  )
}

proof fn sorted_codes_give_order(
  packing: Packing,
  keys: [Int],
  positions: [u32],
  unsorted: [u64],
  codes: [u64],
  order: [u32],
  ranks: [u64],
) {
  require packing.fits_all(keys, positions), packing.are_codes(unsorted, keys, positions)
  require is_permutation(codes, unsorted), every at in 1..codes.size { codes[at - 1] <= codes[at] }
  require order == codes.map(code => index_in(code, packing.index_bits))
  require ranks == codes.map(code => code >> packing.index_bits)
  claim is_ordering(order, keys.size) and has_ranks(order, ranks, packing, keys, positions)
  claim if packing.is_exact or every at in 1..ranks.size { ranks[at - 1] != ranks[at] } {
    is_in_order(order, keys, positions)
  }

  prove every at in 0..keys.size {
    unsorted[at] >> packing.index_bits == packing.rank(keys[at], positions[at])
      and index_in(unsorted[at], packing.index_bits) == at
  } by {
    code_has_its_parts(packing, keys[at], positions[at], at)
  }

  permutation_size(codes, unsorted)
  permutation_has_same_items(codes, unsorted)
  permutation_distinct(codes, unsorted, code => index_in(code, packing.index_bits))
  prove every j in 0..codes.size {
    every i in 0..j { codes[i] <= codes[j] }
  }

  prove is_ordering(order, keys.size)
  lower_ranks_go_first(packing, keys, positions, order, ranks)
}

proof fn lower_ranks_go_first(
  packing: Packing,
  keys: [Int],
  positions: [u32],
  order: [u32],
  ranks: [u64],
) {
  require packing.fits_all(keys, positions), has_ranks(order, ranks, packing, keys, positions)
  claim every j in 0..order.size {
    every i in 0..j {
      if packing.is_exact or ranks[i] != ranks[j] {
        goes_first(keys[order[i]], positions[order[i]], keys[order[j]], positions[order[j]])
      }
    }
  } by {
    ranks_keep_order(
      packing,
      keys[order[i]],
      positions[order[i]],
      keys[order[j]],
      positions[order[j]],
    )
  }
}

proof fn sorted_tie_extends_order(
  packing: Packing,
  keys: [Int],
  positions: [u32],
  ranks: [u64],
  before: [u32],
  order: [u32],
  start: Int,
  end: Int,
) {
  require packing.fits_all(keys, positions), has_ranks(before, ranks, packing, keys, positions)
  require is_ordering(before, keys.size), order.size == before.size, 0 <= start < end <= order.size
  require ranks[start] == ranks[end - 1], start == 0 or ranks[start - 1] < ranks[start]
  require order[..start] == before[..start], order[end..] == before[end..]
  require is_rearranged(order[start..end], before[start..end])
  require is_in_order(before[..start], keys, positions),
    is_in_order(order[start..end], keys, positions)
  claim is_ordering(order, keys.size) and has_ranks(order, ranks, packing, keys, positions)
  claim is_in_order(order[..end], keys, positions)

  lower_ranks_go_first(packing, keys, positions, order, ranks)
}
