// What it means for links to join two nodes. This file has no code, and only claims use it.

import ./network { Link }

// The name of a node's cluster, which is the lowest node that the links join it to. Each link in
// turn gives the clusters at its ends the lower of their names.
pub spec fn name_of(links: [Link], node: u32) -> u32 {
  opaque

  claim result <= node

  last = links.last() else return node
  earlier = links[..links.size - 1]
  (one, other) = (name_of(earlier, last.from), name_of(earlier, last.to))
  if name_of(earlier, node) == max(one, other) { min(one, other) } else { name_of(earlier, node) }
}

pub spec fn are_joined(links: [Link], one: u32, other: u32) -> Bool {
  name_of(links, one) == name_of(links, other)
}

// The links join the ends of every one of the others.
pub spec fn spans(links: [Link], others: [Link]) -> Bool {
  every other in others { are_joined(links, other.from, other.to) }
}

// The link at a position. Past the end, it's one that joins nothing.
pub spec fn link_at(links: [Link], position: u32) -> Link {
  if position < links.size { links[position] } else { Link { from: 0, to: 0, weight: 0.0 } }
}

pub spec fn links_at(links: [Link], positions: [u32]) -> [Link] {
  positions.map(position => link_at(links, position))
}

// Lighter links go first, and equal ones go by position.
pub spec fn comes_before(links: [Link], one: u32, other: u32) -> Bool {
  one < links.size
    and other < links.size
    and (links[one].weight < links[other].weight
      or (links[one].weight == links[other].weight and one < other))
}

pub spec fn positions_before(links: [Link], position: u32) -> [u32] {
  opaque

  claim every other: u32 { result.has(other) == comes_before(links, other, position) }

  range_list(0, 1 << 32)
    .map(other => u32.wrap(other))
    .filter(other => comes_before(links, other, position))
}

pub spec fn links_before(links: [Link], position: u32) -> [Link] {
  links_at(links, positions_before(links, position))
}

// The links that come before this one don't join its ends. This is Kruskal's rule.
pub spec fn is_needed(links: [Link], position: u32) -> Bool {
  position < links.size
    and not are_joined(links_before(links, position), links[position].from, links[position].to)
}

// The chosen links join all that the links do, and each of them is needed.
pub spec fn is_cheapest_forest(links: [Link], chosen: [u32]) -> Bool {
  spans(links_at(links, chosen), links) and every position in chosen { is_needed(links, position) }
}

// How many nodes are in the cluster with this name.
pub spec fn size_of(links: [Link], node_count: Int, name: u32) -> Int {
  opaque
  if node_count <= 0 { return 0 }
  size_of(links, node_count - 1, name)
    + if name_of(links, u32.wrap(node_count - 1)) == name { 1 } else { 0 }
}

// How many clusters have a name below `end`.
pub spec fn clusters_below(links: [Link], end: Int) -> Int {
  opaque

  claim 0 <= result <= max(end, 0)

  if end <= 0 { return 0 }
  clusters_below(links, end - 1) + if name_of(links, u32.wrap(end - 1)) == end - 1 { 1 } else { 0 }
}

// After the earlier links, this one joins two different clusters into one of `size` nodes. They're
// named `kept` and `absorbed`, the lower first.
pub spec fn is_joining(
  earlier: [Link],
  node_count: Int,
  link: Link,
  kept: u32,
  absorbed: u32,
  size: u32,
) -> Bool {
  (one, other) = (name_of(earlier, link.from), name_of(earlier, link.to))
  one != other
    and kept == min(one, other)
    and absorbed == max(one, other)
    and size == size_of(earlier, node_count, kept) + size_of(earlier, node_count, absorbed)
}

pub spec fn touches(links: [Link], link: Link, node: u32) -> Bool {
  are_joined(links, link.from, node) or are_joined(links, link.to, node)
}

// The two links have ends in the same cluster.
pub spec fn are_touching(links: [Link], one: Link, other: Link) -> Bool {
  touches(links, one, other.from) or touches(links, one, other.to)
}

// The next two lemmas show that `are_joined` means what it says. A link's ends are joined, and no
// nodes are joined that needn't be.
pub proof fn links_join_their_ends(links: [Link]) {
  claim spans(links, links)

  if links.size > 0 { links_join_their_ends(links[..links.size - 1]) }
}

// Any coloring that gives each link's ends one color gives each cluster one color.
pub proof fn clusters_have_one_color(links: [Link], color: fn(u32) -> Int) {
  require every link in links { color(link.from) == color(link.to) }
  claim every node: u32 { color(name_of(links, node)) == color(node) }

  if links.size > 0 { clusters_have_one_color(links[..links.size - 1], color) }
}

pub proof fn names_name_themselves(links: [Link]) {
  claim every node: u32 { name_of(links, name_of(links, node)) == name_of(links, node) }

  if links.size > 0 { names_name_themselves(links[..links.size - 1]) }
}

pub proof fn spanning_joins_as_much(links: [Link], others: [Link]) {
  require spans(links, others)
  claim every node: u32 {
    name_of(links, name_of(others, node)) == name_of(links, node)
  }
}

pub proof fn positions_join_their_ends(links: [Link], positions: [u32]) {
  claim every position in positions {
    are_joined(
      links_at(links, positions),
      link_at(links, position).from,
      link_at(links, position).to,
    )
  }
}

pub proof fn more_positions_join_as_much(links: [Link], more: [u32], fewer: [u32]) {
  require every position in fewer { more.has(position) }
  claim every node: u32 {
    name_of(links_at(links, more), name_of(links_at(links, fewer), node))
      == name_of(links_at(links, more), node)
  }

  positions_join_their_ends(links, more)
  spanning_joins_as_much(links_at(links, more), links_at(links, fewer))
}

pub proof fn lone_node_has_size_one(links: [Link], node_count: Int, node: u32) {
  require links.is_empty(), node_count <= 1 << 32
  claim name_of(links, node) == node
    and size_of(links, node_count, node) == if node < node_count { 1 } else { 0 }

  if node_count > 0 { lone_node_has_size_one(links, node_count - 1, node) }
}

// What one more link does to the clusters' names and sizes.
pub proof fn one_more_position(links: [Link], done: [u32], position: u32, node_count: Int) {
  spec before = links_at(links, done)
  spec after = links_at(links, done + [position])
  spec low = min(
    name_of(before, link_at(links, position).from),
    name_of(before, link_at(links, position).to),
  )
  spec high = max(
    name_of(before, link_at(links, position).from),
    name_of(before, link_at(links, position).to),
  )

  claim every node: u32 {
    name_of(after, node) == if name_of(before, node) == high { low } else { name_of(before, node) }
  }

  claim low == high
    or size_of(after, node_count, low)
      == size_of(before, node_count, low) + size_of(before, node_count, high)
  claim every name: u32 {
    name == low
      or name == high
      or size_of(after, node_count, name) == size_of(before, node_count, name)
  }
}

pub proof fn same_positions_join_alike(
  links: [Link],
  positions: [u32],
  others: [u32],
  node_count: Int,
) {
  spec one = links_at(links, positions)
  spec other = links_at(links, others)

  require every position: u32 { positions.has(position) == others.has(position) }

  claim every node: u32 { name_of(one, node) == name_of(other, node) }
  claim every name: u32 {
    size_of(one, node_count, name) == size_of(other, node_count, name)
  }

  more_positions_join_as_much(links, positions, others)
  more_positions_join_as_much(links, others, positions)
}

// More links leave a node's cluster as it is, if none of them touches it.
pub proof fn far_links_change_no_cluster(
  links: [Link],
  more: [u32],
  fewer: [u32],
  node_count: Int,
  node: u32,
) {
  spec all = links_at(links, more)
  spec near = links_at(links, fewer)
  spec name = name_of(near, node)

  require every position in fewer { more.has(position) }
  require every position in more {
    fewer.has(position) or not touches(near, link_at(links, position), node)
  }

  claim every other: u32 {
    (name_of(all, other) == name) == (name_of(near, other) == name)
  }

  claim size_of(all, node_count, name) == size_of(near, node_count, name)

  more_positions_join_as_much(links, more, fewer)
  positions_join_their_ends(links, fewer)
  clusters_have_one_color(all, other => if are_joined(near, other, node) { 1 } else { 0 })
}

pub proof fn far_links_change_no_join(
  links: [Link],
  more: [u32],
  fewer: [u32],
  node_count: Int,
  link: Link,
  kept: u32,
  absorbed: u32,
  size: u32,
) {
  require every position in fewer { more.has(position) }
  require every position in more {
    fewer.has(position) or not are_touching(links_at(links, fewer), link_at(links, position), link)
  }

  claim is_joining(links_at(links, more), node_count, link, kept, absorbed, size)
    == is_joining(links_at(links, fewer), node_count, link, kept, absorbed, size)

  far_links_change_no_cluster(links, more, fewer, node_count, link.from)
  far_links_change_no_cluster(links, more, fewer, node_count, link.to)
}

pub proof fn lone_nodes_are_clusters(links: [Link], end: Int) {
  require links.is_empty(), 0 <= end <= 1 << 32
  claim clusters_below(links, end) == end

  if end > 0 { lone_nodes_are_clusters(links, end - 1) }
}

pub proof fn one_cluster_fewer(before: [Link], after: [Link], end: Int, lost: u32) {
  require end <= 1 << 32, name_of(before, lost) == lost
  require every node: u32 {
    (name_of(after, node) == node) == (name_of(before, node) == node and node != lost)
  }

  claim clusters_below(after, end) == clusters_below(before, end) - if lost < end { 1 } else { 0 }

  if end > 0 { one_cluster_fewer(before, after, end - 1, lost) }
}

// A list of parents, as links from each index to its parent.
spec fn hooks_of(parents: [u32]) -> [Link] {
  require parents.size <= 1 << 32
  claim result.size == parents.size
  claim every at, parent in parents { result[at].from == u32.wrap(at) and result[at].to == parent }

  last = parents.last() else return []
  hooks_of(parents[..parents.size - 1])
    + [Link { from: u32(parents.size - 1), to: last, weight: 0.0 }]
}

// Names the tree of parents that a group is in.
pub spec fn tree_of(parents: [u32], group: u32) -> u32 {
  opaque
  if parents.size > 1 << 32 { 0 } else { name_of(hooks_of(parents), group) }
}

pub proof fn parents_share_trees(parents: [u32]) {
  require parents.size <= 1 << 32
  claim every group, parent in parents { tree_of(parents, parent) == tree_of(parents, u32(group)) }
}

pub proof fn trees_have_one_color(parents: [u32], color: fn(u32) -> Int) {
  require parents.size <= 1 << 32,
    every group, parent in parents { color(parent) == color(u32(group)) }
  claim every group: u32 { color(tree_of(parents, group)) == color(group) }
}

// Groups only get the same label if they're in the same tree.
pub spec fn stay_in_trees(labels: [u32], parents: [u32]) -> Bool {
  labels.size == parents.size <= 1 << 32 and every one, label in labels {
    every other in 0..labels.size {
      label != labels[other] or tree_of(parents, u32(one)) == tree_of(parents, u32(other))
    }
  }
}
