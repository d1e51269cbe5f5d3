// Why a history's merges make the same clusters as its links do, without the links.

part of history

pub proof fn merges_join_as_links_do(node_count: Int, links: [Link], merges: [Merge], count: Int) {
  require is_history(node_count, links, merges), 0 <= count <= merges.size
  claim every node: u32 {
    name_of(joins_of(merges[..count]), node)
      == name_of(links_at(links, positions_of(merges[..count])), node)
  }

  if count == 0 { return }
  spec earlier = positions_of(merges[..count - 1])
  merges_join_as_links_do(node_count, links, merges, count - 1)
  joining.names_name_themselves(links_at(links, earlier))
  joining.one_more_position(links, earlier, merges[count - 1].link, node_count)
  one_more_merge(merges, count - 1)
}

proof fn one_more_merge(merges: [Merge], at: Int) {
  spec earlier = joins_of(merges[..at])

  require 0 <= at < merges.size, merges[at].kept < merges[at].absorbed
  require name_of(earlier, merges[at].kept) == merges[at].kept,
    name_of(earlier, merges[at].absorbed) == merges[at].absorbed

  claim every node: u32 {
    name_of(joins_of(merges[..at + 1]), node)
      == if name_of(earlier, node) == merges[at].absorbed {
        merges[at].kept
      } else {
        name_of(earlier, node)
      }
  }
}

pub proof fn history_is_hierarchy(node_count: Int, links: [Link], merges: [Merge]) {
  require 0 <= node_count,
    network.is_acceptable(node_count, links),
    is_history(node_count, links, merges)
  claim is_hierarchy(node_count, merges)

  prove every at, merge in merges {
    earlier = joins_of(merges[..at])
    merge.kept < merge.absorbed < node_count
      and name_of(earlier, merge.kept) == merge.kept
      and name_of(earlier, merge.absorbed) == merge.absorbed
  } by {
    merges_join_as_links_do(node_count, links, merges, at)
    joining.names_name_themselves(joins_of(merges[..at]))
  }
}

pub proof fn history_has_true_sizes(node_count: Int, links: [Link], merges: [Merge]) {
  require is_history(node_count, links, merges)
  claim has_true_sizes(node_count, merges)

  prove every at, merge in merges {
    merge.size == joining.size_of(joins_of(merges[..at + 1]), node_count, merge.kept)
  } by {
    spec earlier = positions_of(merges[..at])
    prove positions_of(merges[..at + 1]) == earlier + [merge.link]
    merges_join_as_links_do(node_count, links, merges, at + 1)
    joining.one_more_position(links, earlier, merge.link, node_count)
  }
}

// Each merge takes away one cluster, which is the one that it absorbed.
pub proof fn merges_absorb_names(node_count: Int, merges: [Merge], count: Int) {
  spec joins = joins_of(merges[..count])

  require is_hierarchy(node_count, merges), 0 <= count <= merges.size

  claim every node: u32 {
    (name_of(joins, node) != node) == any at in 0..count { merges[at].absorbed == node }
  }

  claim joining.clusters_below(joins, node_count) == node_count - count

  if count == 0 { return }

  merges_absorb_names(node_count, merges, count - 1)
  joining.one_cluster_fewer(
    joins_of(merges[..count - 1]),
    joins,
    node_count,
    merges[count - 1].absorbed,
  )
}

pub proof fn light_merges_come_first(node_count: Int, merges: [Merge], threshold: F64, count: Int) {
  require is_hierarchy(node_count, merges), 0 <= count <= merges.size
  require count == 0 or merges[count - 1].weight <= threshold,
    count == merges.size or not (merges[count].weight <= threshold)
  claim identical(merges.filter(merge => merge.weight <= threshold), merges[..count])
}
