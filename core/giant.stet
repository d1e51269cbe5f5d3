// Marks the nodes of the largest group. Once the light links are in, most nodes usually belong to
// it. A bit for each node fits in the cache where their labels don't, so that's a much quicker way
// to see that a link is internal.

import ./subsets { Subset }

pub spec fn is_one_group(group: Subset, labels: [u32]) -> Bool {
  every a in 0..labels.size {
    every b in 0..labels.size {
      if group.contains(a) and group.contains(b) { labels[a] == labels[b] }
    }
  }
}

// Returns none unless a sample says that the group has a good share of the nodes.
pub fn largest_group(labels: [u32]) -> Subset? {
  require labels.size > 0
  claim if result is some(group) { is_one_group(group, labels) }

  sample = List.filled_by(101, at => labels[at * labels.size / 101])
  commonest =
    sample.max_by(label => sample.count(other => other == label)) else panic("a sample isn't empty")
  if 2 * sample.count(label => label == commonest) < sample.size { return none }
  Subset.of(labels, label => label == commonest)
}
