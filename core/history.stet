// What a history of merges is, and what makes one true.

part proofs/history

import ./joining { comes_before, links_at, name_of }
import ./network { Link }

// The link at position `link` joined two clusters into one of `size` nodes. A cluster is named by
// its lowest node, so the new one keeps the lower name, `kept`, and `absorbed` is never used again.
pub data Merge { weight: F64, link: u32, kept: u32, absorbed: u32, size: u32 }

pub spec fn positions_of(merges: [Merge]) -> [u32] { merges.map(merge => merge.link) }

// The merges' links are in order, and each merge says truly what its link joined after those before
// it.
pub spec fn is_history(node_count: Int, links: [Link], merges: [Merge]) -> Bool {
  every at, merge in merges {
    earlier = positions_of(merges[..at])
    merge.link < links.size
      and identical(merge.weight, links[merge.link].weight)
      and (every position in earlier { comes_before(links, position, merge.link) })
      and joining.is_joining(
        links_at(links, earlier),
        node_count,
        links[merge.link],
        merge.kept,
        merge.absorbed,
        merge.size,
      )
  }
}

// The merges, as links between the clusters that they joined.
pub spec fn joins_of(merges: [Merge]) -> [Link] {
  merges.map(merge => Link { from: merge.kept, to: merge.absorbed, weight: merge.weight })
}

// Each merge is of two clusters that there are by then, and none is lighter than one before it.
pub spec fn is_hierarchy(node_count: Int, merges: [Merge]) -> Bool {
  opaque
  0 <= node_count < 1 << 32 and every at, merge in merges {
    earlier = joins_of(merges[..at])
    merge.kept < merge.absorbed < node_count
      and name_of(earlier, merge.kept) == merge.kept
      and name_of(earlier, merge.absorbed) == merge.absorbed
      and not merge.weight.is_nan()
      and every before in 0..at { merges[before].weight <= merge.weight }
  }
}

// Each merge's size is that of the cluster that it made.
pub spec fn has_true_sizes(node_count: Int, merges: [Merge]) -> Bool {
  opaque
  every at, merge in merges {
    merge.size == joining.size_of(joins_of(merges[..at + 1]), node_count, merge.kept)
  }
}

// Till it's replayed, a merge has no size, and has its link's ends in place of the clusters' names.
pub fn Merge.pending(link: Link, position: u32) -> Merge {
  Merge { weight: link.weight, link: position, kept: link.from, absorbed: link.to, size: 0 }
}

// Returns a merge, and asks early for one that a pass in order will soon come to.
pub inline fn read_ahead(merges: [Merge], at: Size) -> Merge {
  merges.prefetch(at + 96)
  merges[at]
}
