// Compares the package's answers with those of plain.tests.

import ./plain
import ../forest { Clusters, Link, Merge }

// `chosen` has the positions of Kruskal's links, in any order.
pub fn expect_plain_links(chosen: [u32], node_count: Size, links: [Link]) {
  expect chosen.sorted() == plain.chosen_links(node_count, links).sorted()
}

// In `merges`, node n is called `n * stride`, and link n is called `n * gap`.
pub fn expect_plain_history(
  merges: [Merge],
  node_count: Size,
  links: [Link],
  stride: u32 = 1,
  gap: u32 = 1,
) {
  expect merges.map(merge => (merge.link, merge.kept, merge.absorbed, merge.size))
    == plain.history(node_count, links)
      .map(((link, kept, absorbed, size)) => (link * gap, kept * stride, absorbed * stride, size))
}

// The cut has just the clusters that these links make, in order of their lowest nodes.
pub fn expect_plain_cut(cut: Clusters, node_count: Size, links: [Link]) {
  lowest = plain.lowest_joined(node_count, links)
  names = Set.of(lowest).keys()
  expect cut.count == names.size
  expect cut.labels.map(label => names[label]) == lowest
}
