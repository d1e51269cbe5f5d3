import random
import ./network { key_of }
import ../tests/samples { Weights }

fn expect_sorted(keys: [Int], positions: [u32]) {
  indexes = List.filled_by(keys.size, at => u32(at))
  expect order_of(keys, positions) == indexes.sorted_by(at => (keys[at], positions[at]))
}

// Repeating the keys makes a batch large enough to be packed.
test "any keys are sorted, and equal ones go by position" (drawn: List<Int>) {
  keys = drawn.repeat(each(1, 14))
  expect_sorted(keys, List.filled_by(keys.size, at => u32(keys.size - at)))
}

test "weights of every kind are sorted, with positions that are close or far apart" {
  links = samples.shaped(:scattered, each(Weights.all), 10, 3000, 4)
  stride = each(1, 1_400_000)
  var positions = List.filled_by(links.size, at => u32(at * stride)), rng = random.new(5)
  rng.shuffle(edit positions)
  expect_sorted(links.map(link => key_of(link.weight)), positions)
}

test "keys of every magnitude are sorted, though each level separates only a few" {
  keys = List.filled_by(630, at => [1, -1][at % 2] * (1 << (at % 63)))
  expect_sorted(keys, List.filled_by(630, at => u32((630 - at) * 6_000_000)))
}
