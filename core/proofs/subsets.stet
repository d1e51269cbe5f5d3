// Why counting the bits below a member gives each member its own number.

part of subsets

pub proof fn members_have_places(ranked: Ranked) {
  claim ranked.has_places()

  spec words = ranked.members.words
  prove every high in 0..words.size + 1 {
    every low in 0..high {
      0 <= ones_before(words, low) <= ones_before(words, high) - words[low].count_ones()
    }
  }

  prove every number: u32 {
    every lower: u32 {
      if lower < number and ranked.members.contains(lower) and ranked.members.contains(number) {
        ranked.place_of(lower) < ranked.place_of(number)
      }
    }
  } by {
    a_set_bit_counts(words[lower / 64], lower % 64, number % 64)
  }
}

proof fn a_set_bit_counts(word: u64, bit: Int, higher: Int) {
  require has_bit(word, bit), 0 <= higher < 64
  claim ones_below(word, bit) < word.count_ones()
  claim if bit < higher { ones_below(word, bit) < ones_below(word, higher) }

  if bit < higher { lower_bits_count_less(word & ((u64(1) << higher) - 1), bit) }
}

proof fn lower_bits_count_less(word: u64, bit: Int) {
  require has_bit(word, bit)
  claim ones_below(word, bit) < word.count_ones()
}
