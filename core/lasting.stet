// Turns the candidates that are chosen into lasting clusters, and the other nodes into noise.

import ./candidates { Candidate }
import ./history { Merge }
import ../forest { Forest }

// The members are in ascending order. `start` is the weight at which it formed, and `end` is the
// one at which it joined another large cluster, or infinity.
pub data LastingCluster { members: List<u32>, start: F64, end: F64, score: F64 }

// `labels[node]` is the place of the node's cluster in `clusters`, or none if the node is noise.
// The `count` clusters are in order of their lowest nodes, and `noise` is in ascending order.
pub type LastingClusters {
  pub readonly labels: List<u32?>,
  pub readonly count: Size,
  pub readonly clusters: List<LastingCluster>,
  pub readonly noise: List<u32>,
}

// `link` is a position in the list of links.
pub type LastingProblem = least_size_too_small | bad_resolution | negative_weight(link: Size)

LastingProblem is Shown {
  fn text(self) -> Text {
    match self {
      :least_size_too_small => "the least size is below 2"
      :bad_resolution => "the resolution isn't a finite number above 0"
      :negative_weight(link) => "the weight of link {link} is negative, so it isn't a distance"
    }
  }
}

pub fn of_forest(found: Forest, least_size: Int, resolution: F64) -> LastingClusters
    fails LastingProblem {
  if least_size < 2 { fail :least_size_too_small }
  if not (resolution.is_finite() and resolution > 0.0) { fail :bad_resolution }
  if found.merges.first() is some(lightest) and lightest.weight < 0.0 {
    fail :negative_weight(lightest.link)
  }

  var all = candidates.of_history(found.node_count, found.merges, least_size, resolution)
  all.retain(candidate => candidate.can_be_chosen)
  gather(owners_of(found.node_count, found.merges, all), all)
}

// For each node, the outermost of the candidates that it's a member of. This undoes the history
// from its end, and each cluster hands its owner down to the one that it had absorbed.
fn owners_of(node_count: Size, merges: [Merge], all: [Candidate]) -> List<u32?> {
  var completed = List<u32?>.filled(merges.size, none)
  for index, candidate in all { completed[candidate.last_merge] = u32(index) }

  var owners = List<u32?>.filled(node_count, none)
  for at, merge in reverse merges {
    owner = owners[merge.kept] else completed[at]
    owners[merge.kept] = owner
    owners[merge.absorbed] = owner
  }

  owners
}

// Numbers the owners in order of their lowest nodes, and lists the nodes.
fn gather(take owners: List<u32?>, all: [Candidate]) -> LastingClusters {
  var labels = owners, numbers = List<u32?>.filled(all.size, none)
  var clusters = List<LastingCluster>(), noise = List<u32>()
  for node in 0..labels.size {
    owner = labels[node] else {
      noise.push(u32(node))
      continue
    }

    if numbers[owner] is some(number) {
      clusters[number].members.push(u32(node))
    } else {
      numbers[owner] = u32(clusters.size)
      Candidate { start, end, score, .. } = all[owner]
      clusters.push(LastingCluster { members: [u32(node)], start, end, score })
    }

    labels[node] = numbers[owner]
  }

  LastingClusters { labels, count: clusters.size, clusters, noise }
}
