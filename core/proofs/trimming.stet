// Why stopping each cluster at an earlier merge leaves most of it, as a large cluster of a cut.

part of trimming

// The merge is inside this cluster, and makes enough of it.
spec fn makes_enough(
  merge: Merge,
  untrimmed: LastingClusters,
  number: Int,
  least_size: Int,
  trim: Int,
) -> Bool {
  0 <= number < untrimmed.clusters.size
    and merge.kept < untrimmed.labels.size
    and merge.absorbed < untrimmed.labels.size
    and lasting.number_of(untrimmed.labels[merge.kept]) == number
    and lasting.number_of(untrimmed.labels[merge.absorbed]) == number
    and merge.size >= least_size
    and is_within(merge.size, untrimmed.clusters[number].members.size, trim)
}

// Each stop is the last merge of its weight that makes enough of its cluster.
spec fn are_stops(
  stops: [u32?],
  merges: [Merge],
  untrimmed: LastingClusters,
  least_size: Int,
  trim: Int,
) -> Bool {
  stops.size == untrimmed.count and every number, entry in stops {
    if entry is some(stop) {
      stop < merges.size
        and makes_enough(merges[stop], untrimmed, number, least_size, trim)
        and every later in stop + 1..merges.size {
          merges[later].weight > merges[stop].weight
            or not makes_enough(merges[later], untrimmed, number, least_size, trim)
        }
    }
  }
}

// This merge makes a large cluster of a cut, out of enough of these nodes and no others.
spec fn keeps_enough(
  nodes: [u32],
  node_count: Int,
  merges: [Merge],
  stop: Int,
  least_size: Int,
  trim: Int,
) -> Bool {
  summary.is_sealed(merges, stop)
    and merges[stop].size >= least_size
    and is_within(merges[stop].size, nodes.size, trim)
    and every node: u32 {
      if node < node_count and is_under(merges, stop, node) { nodes.has(node) }
    }
}

proof fn joined_nodes_stay_joined(merges: [Merge], count: Int, later: Int) {
  require 0 <= count <= later <= merges.size
  claim every node: u32 {
    name_after(merges, later, name_after(merges, count, node)) == name_after(merges, later, node)
  }

  if later == count {
    joining.names_name_themselves(joins_of(merges[..count]))
  } else {
    joined_nodes_stay_joined(merges, count, later - 1)
  }
}

proof fn merge_holds_its_sides(node_count: Int, merges: [Merge], at: Int) {
  require is_hierarchy(node_count, merges), 0 <= at < merges.size
  claim is_under(merges, at, merges[at].kept) and is_under(merges, at, merges[at].absorbed)
  claim merges[at].kept < merges[at].absorbed < node_count
  claim name_after(merges, at, merges[at].kept) == merges[at].kept
    and name_after(merges, at, merges[at].absorbed) == merges[at].absorbed
}

// If two merges' clusters share a node, the later holds all of the earlier.
proof fn clusters_nest(node_count: Int, merges: [Merge], at: Int, later: Int, common: u32) {
  require history.has_true_sizes(node_count, merges), at <= later
  require is_under(merges, at, common), is_under(merges, later, common)
  claim every node: u32 {
    is_under(merges, later, node) or not is_under(merges, at, node)
  }

  claim merges[at].size <= merges[later].size

  joined_nodes_stay_joined(merges, at + 1, later + 1)
}

proof fn stop_keeps_enough(
  node_count: Int,
  merges: [Merge],
  untrimmed: LastingClusters,
  least_size: Int,
  trim: Int,
  stops: [u32?],
  number: Int,
  stop: u32,
) {
  require is_hierarchy(node_count, merges), history.has_true_sizes(node_count, merges)
  require untrimmed.divide(node_count), are_stops(stops, merges, untrimmed, least_size, trim)
  require 0 <= number < stops.size, stops[number] == stop
  require lasting.is_sealed_cluster(untrimmed.clusters[number].members, node_count, merges)
  claim keeps_enough(untrimmed.clusters[number].members, node_count, merges, stop, least_size, trim)

  spec nodes = untrimmed.clusters[number].members
  spec name = merges[stop].kept
  prove every node: u32 {
    nodes.has(node) == (node < node_count and lasting.number_of(untrimmed.labels[node]) == number)
  }

  merge_holds_its_sides(node_count, merges, stop)
  prove every last in 0..merges.size {
    if summary.is_sealed(merges, last) and lasting.are_under(nodes, node_count, merges, last) {
      keeps_enough(nodes, node_count, merges, stop, least_size, trim)
    }
  } by {
    prove if stop > last { false } by { joined_nodes_stay_joined(merges, last + 1, stop) }
    clusters_nest(node_count, merges, stop, last, name)
    prove every later in stop + 1..merges.size {
      if merges[later].kept == name or merges[later].absorbed == name {
        merges[later].weight > merges[stop].weight
      }
    } by {
      merge_holds_its_sides(node_count, merges, later)
      if later <= last {
        // It makes enough too, so it would have been the stop if it were no heavier.
        clusters_nest(node_count, merges, stop, later, name)
        clusters_nest(node_count, merges, later, last, name)
      } else {
        joined_nodes_stay_joined(merges, last + 1, later)
      }
    }
  }
}

proof fn stops_give_trims(
  node_count: Int,
  merges: [Merge],
  untrimmed: LastingClusters,
  least_size: Int,
  trim: Int,
  all: [Summary],
  made: LastingClusters,
) {
  require is_hierarchy(node_count, merges), untrimmed.divide(node_count), made.divide(node_count)
  require made.come_from(all, node_count, merges), all.size == untrimmed.clusters.size
  require every number, one in untrimmed.clusters {
    lasting.has_figures_of(one, all[number])
      and keeps_enough(one.members, node_count, merges, all[number].last_merge, least_size, trim)
  }

  claim are_trimmed(made.clusters, untrimmed.clusters, trim)

  prove every number, original in untrimmed.clusters {
    every one in made.clusters {
      if lasting.is_of(one, all[number], node_count, merges) { is_trimmed(one, original, trim) }
    }
  }

  // A stop's name is in some cluster, and no other stop's can hold it.
  prove every number, original in untrimmed.clusters {
    any one in made.clusters { is_trimmed(one, original, trim) }
  } by {
    merge_holds_its_sides(node_count, merges, all[number].last_merge)
    spec name = merges[all[number].last_merge].kept
    spec one = made.clusters[lasting.number_of(made.labels[name])]
    prove one.members.has(name)
  }
}
