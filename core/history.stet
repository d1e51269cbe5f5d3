// Turns the chosen links into a history of merges.

import parallel
import ./edges { Edge, Grain }
import ./network { Link, weight_of }
import ./sorting

// The link at position `link` joined two clusters into one of `size` nodes. A cluster is named by
// its lowest node, so the new one keeps the lower name, `kept`, and `absorbed` is never used again.
pub data Merge { weight: F64, link: u32, kept: u32, absorbed: u32, size: u32 }

// Returns one merge for each chosen link, cheapest first, and by position where weights are equal.
pub fn merges_of(node_count: Size, links: [Link], chosen: [u32], grain: Grain) -> List<Merge> {
  var merges = sorting.sorted(
    chosen.size,
    at => Edge.of(links, chosen[at]),
    grain,
    Merge { weight: 0.0, link: 0, kept: 0, absorbed: 0, size: 0 },
    edge => unreplayed(edge, links),
  )

  replay(node_count, edit merges)
  merges
}

// Till it's replayed, a merge has its link's ends in place of the clusters' names.
fn unreplayed(edge: Edge, links: [Link]) -> Merge {
  // Reading the link again would miss the cache, so that's only done for a zero's sign.
  weight = if edge.key == 0 { links[edge.position].weight } else { weight_of(edge.key) }
  Merge { weight, link: edge.position, kept: edge.from, absorbed: edge.to, size: 0 }
}

// How many merges apart the steps of prefetching are.
const lead = 12

fn replay(node_count: Size, edit merges: [Merge]) {
  var sets = DisjointSets.new(node_count)
  for at in 0..merges.size {
    // This loop can't be shared among threads, and would spend its time waiting for memory. So it
    // asks early for the entries of later merges' ends, and then for their parents' and so on.
    if at + 3 * lead < merges.size {
      sets.prefetch(merges[at + 3 * lead], 0)
      sets.prefetch(merges[at + 2 * lead], 1)
      sets.prefetch(merges[at + lead], 2)
    }

    edit merge = merges[at]
    one = sets.find(merge.kept)
    other = sets.find(merge.absorbed)
    (merge.kept, merge.absorbed) = (min(one, other), max(one, other))
    merge.size = sets.join(merge.kept, merge.absorbed)
  }
}

// One side of a merge, which is either a single node or what an earlier merge made.
pub type Branch = node(u32) | merge(u32)

// For each merge, the clusters that it kept and absorbed.
pub fn branches_of(node_count: Size, merges: [Merge]) -> List<(Branch, Branch)> {
  var latest = List.filled_by(node_count, node => Branch.node(u32(node)))
  var branches = List<(Branch, Branch)>()
  for at, merge in merges {
    branches.push((latest[merge.kept], latest[merge.absorbed]))
    latest[merge.kept] = :merge(u32(at))
  }

  branches
}

// A union-find in four bytes a node, whose roots are their sets' lowest nodes. An entry below its
// own index is a parent. Any other marks a root, and exceeds the index by the count of its set's
// other nodes. That always fits, since those nodes all come after it.
type DisjointSets { entries: List<u32> }

fn DisjointSets.new(node_count: Size) -> DisjointSets {
  DisjointSets { entries: parallel.filled_by(node_count, node => u32(node)) }
}

fn DisjointSets.parent(self, node: u32) -> u32 { min(@entries[node], node) }

inline fn DisjointSets.prefetch(self, merge: Merge, hops: Size) {
  var one = merge.kept, other = merge.absorbed
  for _ in 0..hops { (one, other) = (@parent(one), @parent(other)) }
  @entries.prefetch(one)
  @entries.prefetch(other)
}

// Halves the path as it goes, which keeps a find to O(log n) on average for any input.
fn DisjointSets.find(edit self, start: u32) -> u32 {
  var node = start
  while @entries[node] < node {
    grandparent = @parent(@entries[node])
    @entries[node] = grandparent
    node = grandparent
  }

  node
}

// Joins two roots, and returns the size of the new set.
fn DisjointSets.join(edit self, low: u32, high: u32) -> u32 {
  require low < high

  @entries[low] += @entries[high] - high + 1
  @entries[high] = low
  @entries[low] - low + 1
}
