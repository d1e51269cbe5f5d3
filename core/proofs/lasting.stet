// Why handing owners down the history, and then numbering them, makes large clusters of cuts.

part of lasting

// The name of a node's cluster after the first `count` merges.
internal spec fn name_after(merges: [Merge], count: Int, node: u32) -> u32 {
  if 0 <= count <= merges.size { name_of(joins_of(merges[..count]), node) } else { node }
}

// The node is in the cluster that this merge made.
internal spec fn is_under(merges: [Merge], at: Int, node: u32) -> Bool {
  0 <= at < merges.size and name_after(merges, at + 1, node) == merges[at].kept
}

// These are just the nodes of the cluster that this merge made.
internal spec fn are_under(nodes: [u32], node_count: Int, merges: [Merge], at: Int) -> Bool {
  0 <= at < merges.size and nodes.size == merges[at].size and every node: u32 {
    nodes.has(node) == (node < node_count and is_under(merges, at, node))
  }
}

// Some merge made just this cluster, and only heavier ones change it.
internal spec fn is_sealed_cluster(nodes: [u32], node_count: Int, merges: [Merge]) -> Bool {
  any at in 0..merges.size {
    summary.is_sealed(merges, at) and are_under(nodes, node_count, merges, at)
  }
}

internal spec fn has_figures_of(one: LastingCluster, source: Summary) -> Bool {
  identical(one.start, source.start)
    and identical(one.end, source.end)
    and identical(one.score, source.score)
}

internal spec fn is_of(
  one: LastingCluster,
  source: Summary,
  node_count: Int,
  merges: [Merge],
) -> Bool {
  has_figures_of(one, source) and are_under(one.members, node_count, merges, source.last_merge)
}

// Each cluster is one of the summaries, and no summary's lowest node is noise.
internal spec fn LastingClusters.come_from(
  self,
  all: [Summary],
  node_count: Int,
  merges: [Merge],
) -> Bool {
  (every one in @clusters {
    any source in all { is_of(one, source, node_count, merges) }
  }) and cover(@labels, merges, all)
}

spec fn cover(labels: [u32?], merges: [Merge], all: [Summary]) -> Bool {
  every one in all {
    one.last_merge < merges.size and is_set(labels, merges[one.last_merge].kept)
  }
}

spec fn is_set(entries: [u32?], at: Int) -> Bool {
  0 <= at < entries.size and entries[at] is not none
}

spec fn are_completed(completed: [u32?], all: [Summary]) -> Bool {
  every at, entry in completed {
    if entry is some(index) { index < all.size and all[index].last_merge == at }
  }
}

// With `count` merges left to undo, a node's owner is kept under its cluster's name. A candidate
// that owns any node owns just its members.
spec fn are_owners(owners: [u32?], merges: [Merge], count: Int, all: [Summary]) -> Bool {
  every node: u32 {
    if node < owners.size and owners[name_after(merges, count, node)] is some(index) {
      index < all.size and every other: u32 {
        other >= owners.size
          or (owners[name_after(merges, count, other)] == index)
            == is_under(merges, all[index].last_merge, other)
      }
    }
  }
}

proof fn undoing_keeps_owners(
  owners: [u32?],
  merges: [Merge],
  at: Int,
  all: [Summary],
  completed: u32?,
) {
  require is_hierarchy(owners.size, merges),
    0 <= at < merges.size,
    are_owners(owners, merges, at + 1, all)
  require if completed is some(index) { index < all.size and all[index].last_merge == at }

  claim {
    owner = owners[merges[at].kept] else completed
    are_owners(
      owners.with_item_at(merges[at].kept, owner).with_item_at(merges[at].absorbed, owner),
      merges,
      at,
      all,
    )
  }
}

spec fn are_renumbered(labels: [u32?], owners: [u32?], numbers: [u32?]) -> Bool {
  labels.size <= owners.size and every node, label in labels {
    if owners[node] is some(index) {
      index < numbers.size and label == numbers[index] and label is not none
    } else {
      label is none
    }
  }
}

// The numbers that have been given out are below `count`, and all differ.
spec fn are_distinct(numbers: [u32?], count: Int) -> Bool {
  every index, entry in numbers {
    if entry is some(number) {
      number < count
        and every other in 0..numbers.size { other == index or numbers[other] != entry }
    }
  }
}

// The labels group the nodes as the owners do.
spec fn are_alike(labels: [u32?], owners: [u32?]) -> Bool {
  labels.size == owners.size and every node, label in labels {
    (label is none) == (owners[node] is none) and every other in 0..labels.size {
      (labels[other] == label) == (owners[other] == owners[node])
    }
  }
}

// Each node's cluster has the start, end and score of the node's owner.
spec fn have_figures(
  labels: [u32?],
  clusters: [LastingCluster],
  owners: [u32?],
  all: [Summary],
) -> Bool {
  labels.size == owners.size and every node, label in labels {
    if label is some(number) and owners[node] is some(index) {
      number < clusters.size and index < all.size and has_figures_of(clusters[number], all[index])
    }
  }
}

// Merges that are no heavier leave a sealed cluster as it is.
proof fn sealed_cluster_lasts(node_count: Int, merges: [Merge], at: Int, count: Int) {
  require is_hierarchy(node_count, merges), summary.is_sealed(merges, at), at < count <= merges.size
  require every done in 0..count { merges[done].weight <= merges[at].weight }
  claim every node: u32 {
    (name_after(merges, count, node) == merges[at].kept) == is_under(merges, at, node)
  }

  if count == at + 1 { return }

  sealed_cluster_lasts(node_count, merges, at, count - 1)
}

proof fn cluster_has_its_size(nodes: [u32], links: [Link], end: Int, name: u32) {
  require 0 <= end < 1 << 32
  require every later, node in nodes {
    every at in 0..later { nodes[at] < node }
  }

  require every node: u32 {
    nodes.has(node) == (node < end and name_of(links, node) == name)
  }

  decreases end
  claim nodes.size == joining.size_of(links, end, name)

  if end == 0 { return }
  if name_of(links, u32(end - 1)) == name {
    cluster_has_its_size(nodes[..nodes.size - 1], links, end - 1, name)
  } else {
    cluster_has_its_size(nodes, links, end - 1, name)
  }
}

proof fn sealed_cluster_is_of_a_cut(nodes: [u32], node_count: Int, merges: [Merge], at: Int) {
  require is_hierarchy(node_count, merges),
    history.has_true_sizes(node_count, merges),
    summary.is_sealed(merges, at)
  require nodes.size > 0,
    every later, node in nodes {
      every before in 0..later { nodes[before] < node }
    }

  require every node: u32 {
    nodes.has(node) == (node < node_count and is_under(merges, at, node))
  }

  claim nodes.size == merges[at].size and is_cluster_of_a_cut(nodes, node_count, merges)

  spec last = merges[at]
  spec count = merges.find_where(merge => not (merge.weight <= last.weight)) else merges.size
  history.light_merges_come_first(node_count, merges, last.weight, count)
  sealed_cluster_lasts(node_count, merges, at, count)
  cluster_has_its_size(nodes, joins_of(merges[..at + 1]), node_count, last.kept)
  prove nodes.has(nodes[0])
}

proof fn owners_give_clusters(
  node_count: Int,
  merges: [Merge],
  least_size: Int,
  all: [Summary],
  owners: [u32?],
  labels: [u32?],
  clusters: [LastingCluster],
  noise: [u32],
) {
  require is_hierarchy(node_count, merges),
    history.has_true_sizes(node_count, merges),
    summary.are_sealed(all, merges, least_size)
  require owners.size == node_count,
    are_owners(owners, merges, 0, all),
    are_alike(labels, owners),
    are_listed(labels, clusters, noise),
    have_figures(labels, clusters, owners, all)
  claim are_large_cut_clusters(clusters, least_size, node_count, merges)
  claim every one in clusters {
    any source in all { is_of(one, source, node_count, merges) }
  }

  prove every number, one in clusters {
    one.members.size >= least_size
      and is_cluster_of_a_cut(one.members, node_count, merges)
      and any source in all { is_of(one, source, node_count, merges) }
  } by {
    prove have_label(one.members, labels, number)
    spec lowest = one.members[0]
    prove lowest < node_count and owners[name_after(merges, 0, lowest)] is not none
    spec at = all[number_of(owners[lowest])].last_merge

    sealed_cluster_is_of_a_cut(one.members, node_count, merges, at)
  }
}
