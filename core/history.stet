// Turns the chosen links into a history of merges.

import parallel
import ./network { Link, key_of }

// The link at position `link` joined two clusters into one of `size` nodes. A cluster is named by
// its lowest node, so the new one keeps the lower name, `kept`, and `absorbed` is never used again.
pub data Merge { weight: F64, link: u32, kept: u32, absorbed: u32, size: u32 }

// Returns one merge for each chosen link, cheapest first, and by position where weights are equal.
pub fn merges_of(node_count: Size, links: [Link], chosen: [u32]) -> List<Merge> {
  // Till they're replayed, these have their link's ends in place of the clusters' names.
  var merges = parallel.map(chosen, link => {
    Merge {
      weight: links[link].weight,
      link,
      kept: links[link].from,
      absorbed: links[link].to,
      size: 0,
    }
  })

  parallel.sort_by(edit merges, merge => (key_of(merge.weight), merge.link))
  replay(node_count, edit merges)
  merges
}

fn replay(node_count: Size, edit merges: [Merge]) {
  var sets = DisjointSets.new(node_count)
  for edit merge in merges {
    one = sets.find(merge.kept)
    other = sets.find(merge.absorbed)
    (merge.kept, merge.absorbed) = (min(one, other), max(one, other))
    merge.size = sets.join(merge.kept, merge.absorbed)
  }
}

// A union-find in four bytes a node, whose roots are their sets' lowest nodes. An entry below its
// own index is a parent. Any other marks a root, and exceeds the index by the count of its set's
// other nodes. That always fits, since those nodes all come after it.
type DisjointSets { entries: List<u32> }

fn DisjointSets.new(node_count: Size) -> DisjointSets {
  DisjointSets { entries: parallel.filled_by(node_count, node => u32(node)) }
}

fn DisjointSets.parent(self, node: u32) -> u32 { min(@entries[node], node) }

// Halves the path as it goes, which keeps a find to O(log n) on average for any input.
fn DisjointSets.find(edit self, start: u32) -> u32 {
  var node = start
  while @entries[node] < node {
    grandparent = @parent(@entries[node])
    @entries[node] = grandparent
    node = grandparent
  }

  node
}

// Joins two roots, and returns the size of the new set.
fn DisjointSets.join(edit self, low: u32, high: u32) -> u32 {
  require low < high

  @entries[low] += @entries[high] - high + 1
  @entries[high] = low
  @entries[low] - low + 1
}
