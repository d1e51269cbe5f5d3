// Turns the candidates that are chosen into lasting clusters, and the other nodes into noise.

part proofs/lasting

import ./candidates
import ./history { Merge, is_hierarchy, joins_of }
import ./joining { are_joined, name_of }
import ./network { Link }
import ./summary { Summary }
import ../forest { Forest }

// The members are in ascending order. `start` is the weight at which it formed, and `end` is the
// one at which it joined another large cluster, or infinity.
pub data LastingCluster { members: List<u32>, start: F64, end: F64, score: F64 }

// `labels[node]` is the place of the node's cluster in `clusters`, or none if the node is noise.
// The `count` clusters are in order of their lowest nodes, and `noise` is in ascending order.
pub type LastingClusters {
  pub readonly labels: List<u32?>,
  pub readonly count: Size,
  pub readonly clusters: List<LastingCluster>,
  pub readonly noise: List<u32>,
}

// Each node is listed once, under its label, and everything is in order.
pub spec fn LastingClusters.divide(self, node_count: Int) -> Bool {
  @labels.size == node_count and @count == @clusters.size and are_listed(@labels, @clusters, @noise)
}

spec fn are_listed(labels: [u32?], clusters: [LastingCluster], noise: [u32]) -> Bool {
  have_label(noise, labels, -1)
    and (every label in labels { number_of(label) < clusters.size })
    and (every number, one in clusters {
      one.members.size > 0 and have_label(one.members, labels, number)
    })
    and every later, one in clusters {
      every number in 0..later { clusters[number].members[0] < one.members[0] }
    }
}

internal spec fn number_of(label: u32?) -> Int {
  if label is some(number) { number } else { -1 }
}

// These are just the nodes whose label has this number, in ascending order.
spec fn have_label(nodes: [u32], labels: [u32?], number: Int) -> Bool {
  (every later, node in nodes {
    node < labels.size
      and number_of(labels[node]) == number
      and every at in 0..later { nodes[at] < node }
  })
    and every node, label in labels {
      number_of(label) != number or any member in nodes { member == node }
    }
}

// These are just the nodes that the links join to the first of them.
pub spec fn is_cluster(nodes: [u32], node_count: Int, links: [Link]) -> Bool {
  nodes.size > 0 and every node: u32 {
    nodes.has(node) == (node < node_count and are_joined(links, nodes[0], node))
  }
}

// The nodes are a cluster of the cut at some merge's weight.
pub spec fn is_cluster_of_a_cut(nodes: [u32], node_count: Int, merges: [Merge]) -> Bool {
  any last in merges {
    is_cluster(nodes, node_count, joins_of(merges.filter(merge => merge.weight <= last.weight)))
  }
}

// Each has at least the least size, and is a cluster of some cut.
pub spec fn are_large_cut_clusters(
  clusters: [LastingCluster],
  least_size: Int,
  node_count: Int,
  merges: [Merge],
) -> Bool {
  every one in clusters {
    one.members.size >= least_size and is_cluster_of_a_cut(one.members, node_count, merges)
  }
}

// `link` is a position in the list of links.
pub type LastingProblem = least_size_too_small | bad_resolution | negative_weight(link: Size)

LastingProblem is Shown {
  fn text(self) -> Text {
    match self {
      :least_size_too_small => "the least size is below 2"
      :bad_resolution => "the resolution isn't a finite number above 0"
      :negative_weight(link) => "the weight of link {link} is negative, so it isn't a distance"
    }
  }
}

pub spec fn is_acceptable(merges: [Merge], least_size: Int, resolution: F64) -> Bool {
  least_size >= 2
    and 0.0 < resolution < F64.infinity()
    and every merge in merges { merge.weight >= 0.0 }
}

// What the problem says is so, and it's the first that applies.
pub spec fn is_refusal(
  problem: LastingProblem,
  merges: [Merge],
  least_size: Int,
  resolution: F64,
) -> Bool {
  match problem {
    :least_size_too_small => least_size < 2
    :bad_resolution => least_size >= 2 and not 0.0 < resolution < F64.infinity()
    :negative_weight(link) => is_acceptable([], least_size, resolution)
      and merges.size > 0
      and merges[0].link == link
      and merges[0].weight < 0.0
  }
}

pub fn of_forest(found: Forest, least_size: Int, resolution: F64) -> LastingClusters
    fails LastingProblem {
  claim succeeds == is_acceptable(found.merges, least_size, resolution)
  claim if fails problem { is_refusal(problem, found.merges, least_size, resolution) }
  claim if succeeds { result.divide(found.node_count) }
  claim if succeeds {
    are_large_cut_clusters(result.clusters, least_size, found.node_count, found.merges)
  }

  claim if succeeds {
    every one in result.clusters {
      is_sealed_cluster(one.members, found.node_count, found.merges)
    }
  }

  check(found.merges, least_size, resolution)
  winners = candidates.of_history(found.node_count, found.merges, least_size, resolution).winners
  of_summaries(found, winners, proof_only(least_size))
}

internal fn check(merges: [Merge], least_size: Int, resolution: F64) fails LastingProblem {
  if least_size < 2 { fail :least_size_too_small }
  if not (resolution.is_finite() and resolution > 0.0) { fail :bad_resolution }
  if merges.first() is some(lightest) and lightest.weight < 0.0 {
    fail :negative_weight(lightest.link)
  }
}

// Makes a cluster of each summary that's inside no other.
internal fn of_summaries(
  found: Forest,
  all: [Summary],
  least_size: ProofOnly<Int>,
) -> LastingClusters {
  proved require summary.are_sealed(all, found.merges, least_size)
  claim result.divide(found.node_count) and result.come_from(all, found.node_count, found.merges)
  claim are_large_cut_clusters(result.clusters, least_size, found.node_count, found.merges)

  owners = owners_of(found.node_count, found.merges, all)
  spec given = owners
  made = gather(owners, all)
  proof owners_give_clusters(
    found.node_count, found.merges, least_size, all, given, made.labels, made.clusters, made.noise,
  )
  made
}

// For each node, the outermost of the summaries that it's a member of. This undoes the history
// from its end, and each cluster hands its owner down to the one that it had absorbed.
fn owners_of(node_count: Size, merges: [Merge], all: [Summary]) -> List<u32?> {
  proved require is_hierarchy(node_count, merges)
  claim result.size == node_count and are_owners(result, merges, 0, all)
  claim cover(result, merges, all)

  var completed = List<u32?>.filled(merges.size, none)
  for index, source in all {
    invariant completed.size == merges.size and are_completed(completed, all)
    invariant every done in 0..index { is_set(completed, all[done].last_merge) }

    completed[source.last_merge] = u32(index)
  }

  var owners = List<u32?>.filled(node_count, none)
  for at, merge in reverse merges {
    // Each summary that has been reached owns all of its members, or none.
    invariant owners.size == node_count and are_owners(owners, merges, at, all)
    invariant every done in at..merges.size {
      completed[done] is none or is_set(owners, name_after(merges, at, merges[done].kept))
    }

    proof undoing_keeps_owners(owners, merges, at, all, completed[at])
    owner = owners[merge.kept] else completed[at]
    owners[merge.kept] = owner
    owners[merge.absorbed] = owner
  }

  owners
}

// Numbers the owners in order of their lowest nodes, and lists the nodes.
fn gather(take owners: List<u32?>, all: [Summary]) -> LastingClusters {
  claim result.divide(old owners.size) and are_alike(result.labels, old owners)
  claim have_figures(result.labels, result.clusters, old owners, all)

  spec given = owners
  var labels = owners, numbers = List<u32?>.filled(all.size, none)
  var clusters = List<LastingCluster>(), noise = List<u32>()
  for node in 0..labels.size {
    // The nodes so far are listed and have their labels. The rest still have their owners.
    invariant labels.size == given.size
      and are_listed(labels[..node], clusters, noise)
      and every later in node..labels.size { labels[later] == given[later] }
    invariant are_renumbered(labels[..node], given, numbers)
      and are_distinct(numbers, clusters.size)

    owner = labels[node] else {
      noise.push(u32(node))
      continue
    }

    if numbers[owner] is some(number) {
      clusters[number].members.push(u32(node))
    } else {
      numbers[owner] = u32(clusters.size)
      Summary { start, end, score, .. } = all[owner]
      clusters.push(LastingCluster { members: [u32(node)], start, end, score })
    }

    labels[node] = numbers[owner]
  }

  LastingClusters { labels, count: clusters.size, clusters, noise }
}
