// Makes long chains in which a candidate ties exactly with those inside it. Both sides add up many
// different fractions, so their rounding errors would grow with the chain.

import random
import ./chains { chain }
import ../forest { Link }

// What's inside the candidate, which starts at 4.
pub type Inside =
  // Two candidates that take in their nodes one at a time.
  | growing
  // Pairs that all join at once.
  | wide
  // Pairs that join one at a time, each at twice its start.
  | deep

// The candidate has every node but the last two. It ties if `shortfall` is 0, and otherwise its
// score falls short by over half of that share.
pub fn links(inside: Inside, count: Size, seed: Int, shortfall: F64) -> List<Link> {
  var rng = random.new(seed)
  var entries = List.filled_by(count, _ => 1.0 + rng.float()).sorted()
  entries[0] = entries[1]
  entries[count - 1] = 2.0

  var weights: List<F64> = match inside {
    :growing => entries[1..] + [4.0] + entries[1..]
    :wide => entries[..1] + entries[1..].flat_map(entry => [4.0, entry])
    :deep => entries[..1] + entries[1..].flat_map(entry => [2.0 * entry, entry])
  }

  // Nodes that enter at four times each entry add just what that entry does inside. The end evens
  // up the rest, which doesn't depend on the entries.
  (copies, end) = if inside is :deep { (4, 12.0) } else { (8, 10.0) }
  for entry in entries { weights.grow_by(copies, 4.0 * entry) }
  weights.extend([end * (1.0 - shortfall), 1.0])
  chain(weights)
}
