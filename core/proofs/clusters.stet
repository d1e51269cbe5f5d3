// Why pointing each absorbed node to its parent, and then labeling the nodes in order, makes a cut.

part of clusters

// A cluster's lowest node points to itself, and any other to a lower node of its cluster.
spec fn is_parent(node: u32, parent: u32, joins: [Link]) -> Bool {
  if name_of(joins, node) == node {
    parent == node
  } else {
    parent < node and joining.are_joined(joins, parent, node)
  }
}

// The nodes before `end` have their labels, and the rest have their parents.
spec fn are_labeled(labels: [u32], end: Int, joins: [Link]) -> Bool {
  labels.size < 1 << 32 and every node, label in labels {
    if node < end {
      label == clusters_below(joins, name_of(joins, u32(node)))
    } else {
      is_parent(u32(node), label, joins)
    }
  }
}

spec fn is_among(one: Absorption, merges: [Merge]) -> Bool {
  any merge in merges { merge.absorbed == one.node and merge.kept == one.parent }
}

spec fn is_filed(merge: Merge, filed: Buckets<Absorption>, shift: Shift) -> Bool {
  any one in filed.contents(merge.absorbed >> shift) { one.node == merge.absorbed }
}

// What's filed under the tile is a parent for each of its nodes that isn't its cluster's lowest.
spec fn has_parents(filed: [Buckets<Absorption>], tile: Int, shift: Shift, joins: [Link]) -> Bool {
  (every own in filed {
    every one in own.contents(tile) { is_parent(one.node, one.parent, joins) }
  })
    and every node: u32 {
      if node >> shift == tile and name_of(joins, node) != node {
        any own in filed {
          any one in own.contents(tile) { one.node == node }
        }
      }
    }
}

spec fn is_set(node: Int, parent: u32, before: u32, absorptions: [Absorption]) -> Bool {
  (any one in absorptions { one.node == node and one.parent == parent })
    or (parent == before and every one in absorptions { one.node != node })
}

spec fn is_set_by(
  node: Int,
  parent: u32,
  before: u32,
  filed: [Buckets<Absorption>],
  tile: Int,
) -> Bool {
  (any own in filed {
    any one in own.contents(tile) { one.node == node and one.parent == parent }
  })
    or (parent == before and every own in filed {
      every one in own.contents(tile) { one.node != node }
    })
}

proof fn absorptions_give_parents(
  node_count: Int,
  merges: [Merge],
  filed: [Buckets<Absorption>],
  shift: Shift,
  tile_count: Int,
) {
  require is_hierarchy(node_count, merges), node_count <= tile_count << shift
  require every tile in 0..tile_count {
    every own in filed {
      every one in own.contents(tile) { is_among(one, merges) }
    }
  }

  require every merge in merges {
    any own in filed { is_filed(merge, own, shift) }
  }

  claim node_count < 1 << 32
    and every node in 0..node_count { has_parents(filed, node >> shift, shift, joins_of(merges)) }

  history.merges_absorb_names(node_count, merges, merges.size)
  joining.links_join_their_ends(joins_of(merges))
}

spec fn is_member_entry(entry: Entry<Member>, node: Int, label: u32, bits: Bits) -> Bool {
  entry.item.node == node
    and entry.bucket == label >> bits
    and entry.bucket * (1 << bits) + entry.item.cluster == label
}

// These are just the chunk's nodes whose clusters are in the range, in order.
spec fn are_filed(found: [Member], labels: [u32], range: Int, bits: Bits) -> Bool {
  (every later, member in found {
    labels.get(member.node) == range * (1 << bits) + member.cluster
      and every at in 0..later { found[at].node < member.node }
  })
    and every node, label in labels {
      label >> bits != range or any member in found { member.node == node }
    }
}

// The nodes are those `before`, and then those that were found for this place in the range.
spec fn is_extended(nodes: [u32], before: [u32], found: [Member], first: Int, place: Int) -> Bool {
  added = found.filter(member => member.cluster == place)
  nodes.size == before.size + added.size
    and before.is_prefix_of(nodes)
    and every at, member in added { nodes[before.size + at] == first + member.node }
}

proof fn chunk_extends_members(
  nodes: [u32],
  before: [u32],
  found: [Member],
  labels: [u32],
  first: Int,
  chunk: [u32],
  range: Int,
  bits: Bits,
  place: Int,
) {
  spec cluster = range * (1 << bits) + place

  require 0 <= first,
    first + chunk.size <= labels.size,
    chunk == labels[first..first + chunk.size],
    0 <= place < 1 << bits
  require are_members(before, labels[..first], cluster),
    are_filed(found, chunk, range, bits),
    is_extended(nodes, before, found, first, place)

  claim are_members(nodes, labels[..first + chunk.size], cluster)

  prove every label: u32 { label != cluster or label >> bits == range }
}
