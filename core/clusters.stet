// Cuts a history of merges into clusters.

import parallel
import ./buckets { Buckets, Entry }
import ./edges { Grain, Shift }
import ./history { Merge }

// `labels[node]` is the node's cluster. They're numbered from 0, in order of their lowest nodes.
pub type Clusters { pub readonly labels: List<u32>, pub readonly count: Size }

// Each cluster's nodes, in ascending order.
pub fn Clusters.members(self) -> List<List<u32>> { members_of(@labels, @count, 16) }

// A node's place in its chunk of the nodes, and its cluster's place in a range of the clusters.
data Member { node: u16, cluster: u16 }

// Each chunk of 2^bits nodes is filed by ranges of as many clusters. Then one thread lists the
// members for each range, and allocates each list once.
inline fn members_of(labels: [u32], count: Size, bits: Int) -> List<List<u32>> {
  require 0 <= bits <= 16

  span = 1 << bits

  // Making the empty lists takes one thread, so the others file the nodes meanwhile.
  (empty, filed) = parallel.both_complete(
    () => List.filled_by(count, _ => List<u32>()),
    () => parallel.filled_by(
      labels.size.ceil_div(span),
      chunk => file_members(labels.chunk_up_to(chunk, span), count, bits),
    ),
  )

  var members = empty
  members.parallel_chunks(span, (first, edit lists) => {
    var sizes = List<u32>.filled(lists.size, 0)
    buckets.each_in(filed, first >> bits, (_, member) => { sizes[member.cluster] += 1 })
    for at, size in sizes { lists[at].reserve_exact(size) }
    buckets.each_in(filed, first >> bits, (chunk, member) => {
      lists[member.cluster].push(u32(chunk * span + member.node))
    })
  })

  members
}

type Bits = Int where 0 <= it <= 16

inline fn file_members(labels: [u32], count: Size, bits: Bits) -> Buckets<Member> {
  Buckets.of(
    count.ceil_div(1 << bits),
    Member { node: 0, cluster: 0 },
    labels,
    1,
    (at, label, _) => {
      labels.prefetch(at + 512)
      Entry {
        bucket: Int(label) >> bits,
        item: Member { node: u16.wrap(at), cluster: u16(Int(label) % (1 << bits)) },
      }
    },
  )
}

// A node whose cluster was absorbed, and the lower node that absorbed it.
data Absorption { node: u32, parent: u32 }

// How many tiles are given their parents at a time.
const tiles_in_span = 6

// Returns the clusters that there are after these merges, which have to be the start of a history.
pub fn after(node_count: Size, merges: [Merge], grain: Grain) -> Clusters {
  shift = grain.tile_shift(node_count)
  filed = parallel.map(
    merges.chunks(grain.block_size().ceil_div(4)).list(),
    block => file(block, shift, node_count.ceil_div(1 << shift)),
  )

  // Each node first points to itself or to its parent, and then gets its label. One thread labels a
  // span while the others set the parents in the next. Sharing out the labeling too was slower
  // on four cores, since doing without the labels just before a node takes three times the work.
  var labels = parallel.filled_by(node_count, node => u32(node)), start = 0, end = 0, count = 0
  while start < node_count {
    next_end = min(end + (tiles_in_span << shift), node_count)
    (count, _) = labels[..next_end].edit_split(end, (edit earlier, edit next) => {
      parallel.both_complete(
        () => label(edit earlier, start, count),
        () => next.parallel_chunks(1 << shift, (at, edit tile) => {
          first = end + at
          buckets.each_in(filed, first >> shift, (_, one) => {
            tile[one.node - first] = one.parent
          })
        }),
      )
    })

    (start, end) = (end, next_end)
  }

  Clusters { labels, count }
}

simd fn file(merges: [Merge], shift: Shift, count: Size) -> Buckets<Absorption> {
  Buckets.of(count, Absorption { node: 0, parent: 0 }, merges, 1, (at, merge, _) => {
    merges.prefetch(at + 96)
    Entry {
      bucket: Int(merge.absorbed) >> shift,
      item: Absorption { node: merge.absorbed, parent: merge.kept },
    }
  })
}

// How many nodes ahead a parent's label is asked for.
const lead = 64

// Labels the nodes from `start` on, after `counted` clusters, and returns the new count.
simd fn label(edit labels: [u32], start: Size, counted: Size) -> Size {
  var count: Int = counted
  for node in start..labels.size - lead {
    labels.prefetch(labels[node + lead])
    label_one(edit labels, node, edit count)
  }

  for node in max(start, labels.size - lead)..labels.size {
    label_one(edit labels, node, edit count)
  }

  count
}

// A node that points to itself reads back the new label, so this needs no branch.
inline fn label_one(edit labels: [u32], node: Size, edit count: Int) {
  parent = labels[node]
  labels[node] = u32(count)
  labels[node] = labels[parent]
  count += Int(parent == node)
}
