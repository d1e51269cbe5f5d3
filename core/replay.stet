// Works out which clusters each merge joined, by making the merges in order in a union-find.

import parallel
import ./history { Merge }

// A merge whose clusters aren't known yet. `at` is its place in the history. Till it's replayed,
// `kept` and `absorbed` are any two nodes of those clusters.
pub data Pending { at: u32, kept: u32, absorbed: u32, size: u32 = 0 }

// A union-find in four bytes a node, whose roots are their sets' lowest nodes. An entry below its
// own index is a parent. Any other marks a root, and exceeds the index by the count of its set's
// other nodes. That always fits, since those nodes all come after it.
pub data DisjointSets { entries: List<u32> }

pub fn DisjointSets.new(node_count: Size) -> DisjointSets {
  DisjointSets { entries: parallel.filled_by(node_count, node => u32(node)) }
}

// How many merges apart the steps of a search are.
const lead = 16

pub fn DisjointSets.replay(edit self, edit merges: [Pending]) {
  edit entries = @entries[..]
  for at in 0..merges.size {
    // This loop can't be shared among threads, and would spend its time waiting for memory. So
    // later merges climb toward their roots a step at a time, and ask early for each entry.
    if at + 3 * lead < merges.size {
      entries.prefetch(merges[at + 3 * lead].kept)
      entries.prefetch(merges[at + 3 * lead].absorbed)
      climb(entries, edit merges[at + 2 * lead])
      climb(entries, edit merges[at + lead])
    }

    edit merge = merges[at]
    one = find(edit entries, merge.kept)
    other = find(edit entries, merge.absorbed)
    (merge.kept, merge.absorbed) = (min(one, other), max(one, other))
    merge.size = join(edit entries, merge.kept, merge.absorbed)
  }
}

// Replays what it can of one tile's pending merges, which are in order. `entries` are the tile's
// part of a new DisjointSets, from node `first` on.
//
// A cluster with a node on the `border` may have merged with another tile's, so its merges have to
// stay pending. Then so do all the later merges of a cluster that was to join it. Those clusters
// are left as they stand, and replaying the pending merges later will find them so.
pub simd fn within_tile(edit merges: [Merge], border: [u32], first: u32, edit entries: [u32]) {
  var own = List.filled_by(entries.size, node => u32(node))
  var is_held = List.filled(entries.size, false)
  for node in border { is_held[node - first] = true }
  for edit merge in merges {
    if not first <= merge.absorbed < first + own.size { continue }

    // Two steps without a branch reach most roots.
    one = find(edit own, parent(own, parent(own, merge.kept - first)))
    other = find(edit own, parent(own, parent(own, merge.absorbed - first)))
    (low, high) = (min(one, other), max(one, other))
    (merge.kept, merge.absorbed) = (first + low, first + high)
    if is_held[low] | is_held[high] {
      (is_held[low], is_held[high]) = (true, true)
    } else {
      merge.size = join(edit own, low, high)
    }
  }

  for node, entry in own { entries[node] = first + entry }
}

fn parent(entries: [u32], node: u32) -> u32 { min(entries[node], node) }

inline fn climb(entries: [u32], edit merge: Pending) {
  (merge.kept, merge.absorbed) = (parent(entries, merge.kept), parent(entries, merge.absorbed))
  entries.prefetch(merge.kept)
  entries.prefetch(merge.absorbed)
}

// Halves the path as it goes, which keeps a find to O(log n) on average for any input.
inline fn find(edit entries: [u32], start: u32) -> u32 {
  var node = start
  while entries[node] < node {
    grandparent = parent(entries, entries[node])
    entries[node] = grandparent
    node = grandparent
  }

  node
}

// Joins two roots, and returns the size of the new set.
inline fn join(edit entries: [u32], low: u32, high: u32) -> u32 {
  require low < high

  entries[low] += entries[high] - high + 1
  entries[high] = low
  entries[low] - low + 1
}
