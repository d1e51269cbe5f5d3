// Cuts a history of merges into clusters.

import parallel
import ./buckets { Buckets }
import ./history { Merge }

// `labels[node]` is the node's cluster. They're numbered from 0, in order of their lowest nodes.
pub type Clusters { pub readonly labels: List<u32>, pub readonly count: Size }

// Each cluster's nodes, in ascending order.
pub fn Clusters.members(self) -> List<List<u32>> { members_of(@labels, @count, 16) }

// A node's place in its chunk of the nodes, and its cluster's place in a range of the clusters.
data Member { node: u16, cluster: u16 }

// Each chunk of 2^bits nodes is filed by ranges of as many clusters. Then one thread lists the
// members for each range, and allocates each list once.
inline fn members_of(labels: [u32], count: Size, bits: Int) -> List<List<u32>> {
  require 0 <= bits <= 16

  span = 1 << bits
  filed = parallel.filled_by(labels.size.ceil_div(span), chunk => {
    part = labels.chunk_up_to(chunk, span)
    Buckets.of(
      part.size,
      at => Member { node: u16(at), cluster: u16(Int(part[at]) % span) },
      count.ceil_div(span),
      at => Int(part[at]) >> bits,
    )
  })

  var members = parallel.filled_by(count, _ => List<u32>())
  members.parallel_chunks(span, (first, edit lists) => {
    var sizes = List<u32>.filled(lists.size, 0)
    for buckets in filed {
      for member in buckets.get(first >> bits) { sizes[member.cluster] += 1 }
    }

    for at, size in sizes { lists[at].reserve_exact(size) }
    for chunk, buckets in filed {
      start = u32(chunk * span)
      for member in buckets.get(first >> bits) { lists[member.cluster].push(start + member.node) }
    }
  })

  members
}

// How many items ahead a loop asks for the memory that it will need.
const lead = 48

// Returns the clusters that there are after these merges, which have to be the start of a history.
pub fn after(node_count: Size, merges: [Merge]) -> Clusters {
  var labels = parallel.filled_by(node_count, node => u32(node))
  for at, merge in merges {
    if merges.get(at + lead) is some(later) { labels.prefetch(later.absorbed) }
    labels[merge.absorbed] = merge.kept
  }

  // Each node now points to itself or to a lower node, which will have its label by then. A node
  // that points to itself reads back the new label, so the loop needs no branch.
  var count = 0
  for node in 0..node_count {
    if labels.get(node + lead) is some(later) { labels.prefetch(later) }
    parent = labels[node]
    labels[node] = u32(count)
    labels[node] = labels[parent]
    count += Int(parent == node)
  }

  Clusters { labels, count }
}
