// Cuts a history of merges into clusters.

part proofs/clusters

import parallel
import ./buckets { Buckets, Entry }
import ./edges { Grain, Shift }
import ./history { Merge, is_hierarchy, joins_of }
import ./joining { clusters_below, name_of }
import ./network { Link }
import ../forest { Forest }

// `labels[node]` is the node's cluster. They're numbered from 0, in order of their lowest nodes.
pub type Clusters { pub readonly labels: List<u32>, pub readonly count: Size }

// These are the clusters that the links make.
pub spec fn Clusters.are_made_by(self, node_count: Int, links: [Link]) -> Bool {
  @labels.size == node_count < 1 << 32
    and @count == clusters_below(links, node_count)
    and every node, label in @labels { label == clusters_below(links, name_of(links, u32(node))) }
}

// These are just the nodes with this label, in ascending order.
pub spec fn are_members(nodes: [u32], labels: [u32], cluster: Int) -> Bool {
  (every later, node in nodes {
    labels.get(node) == cluster and every at in 0..later { nodes[at] < node }
  })
    and every node, label in labels {
      label != cluster or any member in nodes { member == node }
    }
}

// Each cluster's nodes, in ascending order.
pub fn Clusters.members(self) -> List<List<u32>> {
  claim result.size == @count
    and every cluster, nodes in result { are_members(nodes, @labels, cluster) }

  members_of(@labels, @count, 16)
}

// A node's place in its chunk of the nodes, and its cluster's place in a range of the clusters.
data Member { node: u16, cluster: u16 }

// Each chunk of 2^bits nodes is filed by ranges of as many clusters. Then one thread lists the
// members for each range, and allocates each list once.
inline fn members_of(labels: [u32], count: Size, bits: Bits) -> List<List<u32>> {
  claim result.size == count
    and every cluster, nodes in result { are_members(nodes, labels, cluster) }

  span = 1 << bits

  // Making the empty lists takes one thread, so the others file the nodes meanwhile.
  (empty, filed) = parallel.both_complete(
    () => List.filled_by(count, _ => List<u32>()),
    () => parallel.filled_by(
      labels.size.ceil_div(span),
      chunk => file_members(labels.chunk_up_to(chunk, span), count, bits),
    ),
  )

  all: ProofOnly<List<u32>> = proof_only(labels)
  var members = empty
  members.parallel_chunks(span, (first, edit lists) => {
    invariant every cluster in 0..min(first, count) {
      are_members(members[cluster], labels, cluster)
    }

    invariant every cluster in first..count { members[cluster].is_empty() }

    reserve(edit lists, filed, first >> bits)
    list_members(edit lists, filed, first >> bits, bits, all)
  })

  members
}

inline fn reserve(edit lists: [List<u32>], filed: [Buckets<Member>], range: Size) {
  claim lists == old lists

  var sizes = List<u32>.filled(lists.size, 0)
  for chunk, own in filed {
    next = buckets.next_in(filed, chunk, range)
    for at, member in own.get(range) {
      next.prefetch(at)
      sizes[member.cluster] += 1
    }
  }

  for at, size in sizes { lists[at].reserve_exact(size) }
}

// Lists the nodes of each cluster in one range.
inline fn list_members(
  edit lists: [List<u32>],
  filed: [Buckets<Member>],
  range: Size,
  bits: Bits,
  labels: ProofOnly<List<u32>>,
) {
  spec span = 1 << bits

  proved require lists.size <= span and labels.size <= Size.max_items()
  proved require filed.size == labels.size.ceil_div(span)
  proved require every chunk, own in filed {
    are_filed(own.contents(range), labels.chunk_up_to(chunk, span), range, bits)
  }

  claim every place, nodes in lists {
    not (old lists)[place].is_empty() or are_members(nodes, labels, range * span + place)
  }

  for chunk, own in filed {
    invariant every place, nodes in lists {
      not (old lists)[place].is_empty()
        or are_members(nodes, labels.first_items(chunk * span), range * span + place)
    }

    spec before = lists
    (found, next, first) = (own.get(range), buckets.next_in(filed, chunk, range), chunk << bits)
    for at, member in found {
      invariant every place, nodes in lists {
        is_extended(nodes, before[place], found[..at], first, place)
      }

      next.prefetch(at)
      lists[member.cluster].push(u32(first + member.node))
    }

    prove every place, nodes in lists {
      not (old lists)[place].is_empty()
        or are_members(nodes, labels.first_items((chunk + 1) * span), range * span + place)
    } by {
      chunk_extends_members(
        nodes,
        before[place],
        found,
        labels,
        first,
        labels.chunk_up_to(chunk, span),
        range,
        bits,
        place,
      )
    }
  }
}

type Bits = Int where 0 <= it <= 16

inline fn file_members(labels: [u32], count: Size, bits: Bits) -> Buckets<Member> {
  require labels.size <= 1 << 16
  claim every range in 0..count.ceil_div(1 << bits) {
    are_filed(result.contents(range), labels, range, bits)
  }

  filed = Buckets.of(
    count.ceil_div(1 << bits),
    Member { node: 0, cluster: 0 },
    labels,
    1,
    (at, label, _) => {
      labels.prefetch(at + 512)
      member_entry(at, label, bits)
    },
  )

  proof buckets.buckets_keep_order(
    buckets.entries_of(labels, 1, (at, label, _) => member_entry(at, label, bits)),
    member => Int(member.node),
  )
  prove every at, label in labels {
    is_member_entry(member_entry(at, label, bits), at, label, bits)
  }

  filed
}

inline fn member_entry(node: Size, label: u32, bits: Bits) -> Entry<Member> {
  Entry {
    bucket: Int(label) >> bits,
    item: Member { node: u16.wrap(node), cluster: u16(Int(label) % (1 << bits)) },
  }
}

// A node whose cluster was absorbed, and the lower node that absorbed it.
data Absorption { node: u32, parent: u32 }

// How many tiles are given their parents at a time.
const tiles_in_span = 6

// Returns the clusters that there are after a forest's first merges.
pub fn of_forest(found: Forest, merge_count: Size, grain: Grain) -> Clusters {
  require merge_count <= found.merges.size
  claim result.are_made_by(found.node_count, joins_of(found.merges[..merge_count]))

  after(found.node_count, found.merges[..merge_count], grain)
}

// Returns the clusters that there are after these merges, which have to be the start of a history.
fn after(node_count: Size, merges: [Merge], grain: Grain) -> Clusters {
  proved require is_hierarchy(node_count, merges)
  claim result.are_made_by(node_count, joins_of(merges))

  shift = grain.tile_shift(node_count)
  filed = file_all(merges, grain.block_size().ceil_div(4), shift, node_count.ceil_div(1 << shift))
  joins: ProofOnly<List<Link>> = proof_only(joins_of(merges))
  proof absorptions_give_parents(node_count, merges, filed, shift, node_count.ceil_div(1 << shift))

  // Each node first points to itself or to its parent, and then gets its label. One thread labels a
  // span while the others set the parents in the next. Sharing out the labeling too was slower
  // on four cores, since doing without the labels just before a node takes three times the work.
  var labels = parallel.filled_by(node_count, node => u32(node)), start = 0, end = 0, count = 0
  while start < node_count {
    invariant labels.size == node_count
      and 0 <= start <= end <= node_count
      and count == clusters_below(joins, start)
    invariant end == node_count or (end >> shift) << shift == end
    invariant are_labeled(labels[..end], start, joins)
      and every node in end..node_count { labels[node] == node }

    next_end = min(end + (tiles_in_span << shift), node_count)
    prove next_end == node_count or (next_end >> shift) << shift == next_end
    (count, _) = labels[..next_end].edit_split(end, (edit earlier, edit next) => {
      parallel.both_complete(
        () => label(edit earlier, start, count, joins),
        () => set_parents(edit next, end, filed, shift, joins),
      )
    })

    (start, end) = (end, next_end)
  }

  Clusters { labels, count }
}

fn file_all(
  merges: [Merge],
  block_size: Size,
  shift: Shift,
  tile_count: Size,
) -> List<Buckets<Absorption>> {
  require block_size > 0
  claim every tile in 0..tile_count {
    every own in result {
      every one in own.contents(tile) { is_among(one, merges) and one.node >> shift == tile }
    }
  }

  claim every merge in merges {
    any own in result { is_filed(merge, own, shift) }
  }

  parallel.filled_by(
    merges.size.ceil_div(block_size),
    block => file(merges.chunk_up_to(block, block_size), shift, tile_count),
  )
}

// Points each node from `first` on to its parent, if it has one.
inline fn set_parents(
  edit parents: [u32],
  first: Size,
  filed: [Buckets<Absorption>],
  shift: Shift,
  joins: ProofOnly<List<Link>>,
) {
  proved require parents.is_empty() or (first >> shift) << shift == first
  proved require first + parents.size < 1 << 32
    and every at, parent in parents { parent == first + at }
  proved require every node in first..first + parents.size {
    has_parents(filed, node >> shift, shift, joins)
  }

  claim every at, parent in parents { is_parent(u32(first + at), parent, joins) }

  parents.parallel_chunks(1 << shift, (at, edit tile) => {
    invariant every done in 0..min(at, parents.size) {
      is_parent(u32(first + done), parents[done], joins)
    }

    invariant every later in at..parents.size { parents[later] == first + later }

    set_in_tile(edit tile, first + at, filed, (first + at) >> shift)
  })
}

inline fn set_in_tile(edit parents: [u32], first: Size, filed: [Buckets<Absorption>], tile: Size) {
  claim every at, parent in parents {
    is_set_by(first + at, parent, (old parents)[at], filed, tile)
  }

  for index, own in filed {
    spec before = parents
    (absorptions, next) = (own.get(tile), buckets.next_in(filed, index, tile))
    for count, one in absorptions {
      invariant every at, parent in parents {
        is_set(first + at, parent, before[at], absorptions[..count])
      }

      next.prefetch(count)
      parents[one.node - first] = one.parent
    }
  }
}

simd fn file(merges: [Merge], shift: Shift, count: Size) -> Buckets<Absorption> {
  claim every tile in 0..count {
    every one in result.contents(tile) { is_among(one, merges) and one.node >> shift == tile }
  }

  claim every merge in merges { is_filed(merge, result, shift) }

  Buckets.of(count, Absorption { node: 0, parent: 0 }, merges, 1, (at, merge, _) => {
    merges.prefetch(at + 96)
    Entry {
      bucket: Int(merge.absorbed) >> shift,
      item: Absorption { node: merge.absorbed, parent: merge.kept },
    }
  })
}

// How many nodes ahead a parent's label is asked for.
const lead = 64

// Labels the nodes from `start` on, after `counted` clusters, and returns the new count.
simd fn label(
  edit labels: [u32],
  start: Size,
  counted: Size,
  joins: ProofOnly<List<Link>>,
) -> Size {
  proved require start <= labels.size
    and are_labeled(labels, start, joins)
    and counted == clusters_below(joins, start)
  claim are_labeled(labels, labels.size, joins) and result == clusters_below(joins, labels.size)

  var count: Int = counted
  middle = max(start, labels.size - lead)
  for node in start..middle {
    labels.prefetch(labels[node + lead])
    label_one(edit labels, node, edit count, joins)
  }

  for node in middle..labels.size { label_one(edit labels, node, edit count, joins) }

  count
}

// A node that points to itself reads back the new label, so this needs no branch.
inline fn label_one(edit labels: [u32], node: Size, edit count: Int, joins: ProofOnly<List<Link>>) {
  proved require are_labeled(labels, node, joins) and count == clusters_below(joins, node)
  claim are_labeled(labels, node + 1, joins) and count == clusters_below(joins, node + 1)

  parent = labels[node]
  labels[node] = u32(count)
  labels[node] = labels[parent]
  count += Int(parent == node)
}
