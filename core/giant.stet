// Marks the nodes of the largest group. Once the light links are in, most nodes usually belong to
// it. A bit for each node fits in the cache where their labels don't, so that's a much quicker way
// to see that a link is internal.

import ./subsets { Subset }

// Returns none unless a sample says that the group has a good share of the nodes.
pub fn largest_group(labels: [u32]) -> Subset? {
  require labels.size > 0

  sample = List.filled_by(101, at => labels[at * labels.size / 101])
  commonest =
    sample.max_by(label => sample.count(other => other == label)) else panic("a sample isn't empty")
  if 2 * sample.count(label => label == commonest) < sample.size { return none }
  Subset.of(labels, label => label == commonest)
}
