// Marks the nodes of the largest group. Once the light links are in, most nodes usually belong to
// it. A bit for each node fits in the cache where their labels don't, so that's a much quicker way
// to see that a link is internal.

import parallel

pub type Giant { words: List<u64> }

// The group is chosen from a sample of `labels`. Any other would do too, only more slowly.
pub fn Giant.of(labels: [u32]) -> Giant {
  require labels.size > 0

  sample = List.filled_by(101, at => labels[at * labels.size / 101])
  commonest =
    sample.max_by(label => sample.count(other => other == label)) else panic("a sample isn't empty")
  words = parallel.filled_by(labels.size.ceil_div(64), at => {
    var word: u64 = 0
    for bit, label in labels.chunk_up_to(at, 64) { word |= u64(label == commonest) << bit }
    word
  })

  Giant { words }
}

pub fn Giant.has(self, node: u32) -> Bool { (@words[node / 64] >> (node % 64)) & 1 == 1 }
