// Cuts a history of merges into clusters.

import parallel
import ./history { Merge }

// `labels[node]` is the node's cluster. They're numbered from 0, in order of their lowest nodes.
pub type Clusters { pub readonly labels: List<u32>, pub readonly count: Size }

// Each cluster's nodes, in ascending order.
pub fn Clusters.members(self) -> List<List<u32>> {
  var members = List.filled(@count, List<u32>())
  for node, label in @labels { members[label].push(u32(node)) }
  members
}

// How many items ahead a loop asks for the memory that it will need.
const lead = 48

// Returns the clusters that there are after these merges, which have to be the start of a history.
pub fn after(node_count: Size, merges: [Merge]) -> Clusters {
  var labels = parallel.filled_by(node_count, node => u32(node))
  for at, merge in merges {
    if merges.get(at + lead) is some(later) { labels.prefetch(later.absorbed) }
    labels[merge.absorbed] = merge.kept
  }

  // Each node now points to itself or to a lower node, which will have its label by then. A node
  // that points to itself reads back the new label, so the loop needs no branch.
  var count = 0
  for node in 0..node_count {
    if labels.get(node + lead) is some(later) { labels.prefetch(later) }
    parent = labels[node]
    labels[node] = u32(count)
    labels[node] = labels[parent]
    count += Int(parent == node)
  }

  Clusters { labels, count }
}
