// A subset of the numbers below some count, in one bit for each. That fits in the cache where a
// table of numbers wouldn't.

part proofs/subsets

import masks

pub data Subset { words: List<u64> }

pub spec fn Subset.contains(self, number: Int) -> Bool {
  0 <= number < 64 * @words.size and has_bit(@words[number / 64], number % 64)
}

// How many words a thread takes at a time.
const chunk_size = 1 << 9

// Those indexes of `items` whose item passes a test.
pub inline fn Subset.of<T: Plain>(items: [T], has: pure fn(T) -> Bool) -> Subset {
  claim every at in 0..items.size { result.contains(at) == has(items[at]) }

  var words = List<u64>.filled(items.size.ceil_div(64), 0)
  words.parallel_chunks(chunk_size, (start, edit chunk) => {
    fill(edit chunk, items[64 * start..], has)
  })

  Subset { words }
}

simd fn fill<T: Plain>(edit words: [u64], items: [T], has: pure fn(T) -> Bool) {
  claim every at in 0..min(64 * words.size, items.size) {
    has_bit(words[at / 64], at % 64) == has(items[at])
  }

  for at in 0..words.size {
    words[at] = word_of(items[64 * at..], (_, item) => has(item))
  }
}

// A bit for each of the first 64 items, which is set if it passes a test.
pub inline fn word_of<T: Plain>(items: [T], has: fn(Int, T) -> Bool) -> u64 {
  claim every at in 0..64 {
    has_bit(result, at) == (at < items.size and has(at, items[at]))
  }

  if items.size >= 64 { return masks.bitmask_x64(at => has(at, items[at])) }
  var word: u64 = 0
  for at, item in items {
    invariant every bit in 0..64 { has_bit(word, bit) == (bit < at and has(bit, items[bit])) }

    word |= u64(has(at, item)) << at
  }

  word
}

pub fn Subset.empty(count: Size) -> Subset {
  claim every number: u32 { not result.contains(number) }

  Subset { words: List.filled(count.ceil_div(64), 0) }
}

pub fn Subset.add(edit self, number: u32) {
  claim every other: u32 {
    @contains(other) == (other == number or (old self).contains(other))
  }

  @words[number / 64] |= u64(1) << (number % 64)
}

pub fn Subset.has(self, number: u32) -> Bool {
  claim result == @contains(number)

  @bits_from(number) & 1 == 1
}

// The lowest bit is the number's own.
pub fn Subset.bits_from(self, number: u32) -> u64 { @words[number / 64] >> (number % 64) }

// A subset that can say at once how many of its members are below a number.
pub type Ranked { pub readonly members: Subset, pub readonly count: Size, before: List<u32> }
  claim @before.size == @members.words.size and @count == ones_before(@members.words, @before.size)
  claim every at, ones in @before { ones == ones_before(@members.words, at) }

spec fn ones_before(words: [u64], end: Int) -> Int {
  if 0 < end <= words.size { ones_before(words, end - 1) + words[end - 1].count_ones() } else { 0 }
}

spec fn ones_below(word: u64, bit: Int) -> Int {
  require 0 <= bit < 64

  (word & ((u64(1) << bit) - 1)).count_ones()
}

// How many members are below a number.
pub spec fn Ranked.place_of(self, number: Int) -> Int {
  opaque
  if not 0 <= number < 64 * @members.words.size { return 0 }
  ones_before(@members.words, number / 64) + ones_below(@members.words[number / 64], number % 64)
}

// Members have different places, which are below the count.
pub spec fn Ranked.has_places(self) -> Bool {
  every number: u32 {
    if @members.contains(number) {
      0 <= @place_of(number) < @count and every lower: u32 {
        if lower < number and @members.contains(lower) { @place_of(lower) < @place_of(number) }
      }
    }
  }
}

pub simd fn Subset.ranked(take self) -> Ranked {
  claim result.members == self

  var before = List<u32>.filled(@words.size, 0), count = 0
  for at, word in @words {
    invariant before.size == @words.size and count == ones_before(@words, at)
    invariant every done in 0..at { before[done] == ones_before(@words, done) }

    before[at] = u32(count)
    count += word.count_ones()
  }

  Ranked { members: self, count, before }
}

pub inline fn Ranked.rank(self, number: u32) -> u32 {
  claim result == @place_of(number)

  below = @members.words[number / 64] & ((u64(1) << (number % 64)) - 1)
  @before[number / 64] + u32(below.count_ones())
}
