// Runs Borůvka's rounds inside one tile, on one thread.
//
// A group whose cheapest link is remote doesn't pick, though others may join it. So each link
// that's picked here is its group's cheapest in the whole network.

part proofs/tile

import ./edges { Edge, edge_at }
import ./joining { link_at, tree_of }
import ./merging { Grouping }
import ./network { Link, key_of }
import ./progress { View }
import ./subsets { Ranked, Subset }

// One end of a remote link.
pub data Stub { node: u32, position: u32, key: Int }

// A link between two of the tile's groups, which are numbered from 1. A stub is a link to group 0,
// which stands for the rest of the network. `code` is the high half of the key.
data Inner { code: u32, position: u32, from: u32, to: u32 }

fn code_of(key: Int) -> u32 { u32.wrap(key >> 32) ^ (1 << 31) }

// A group with no link finds this at index 0. No link has its code, even an infinite one.
const no_link = Inner { code: u32.max_value(), position: 0, from: 0, to: 0 }

// `inner` has `no_link`, then the stubs, and then the rest in order of position. So a code and an
// index together say which of two links is cheaper, if `is_exact` says that the codes lost nothing.
// A stub wins its ties, but that only makes a group wait. `view` has each node's group, for proofs.
type Rounds {
  inner: List<Inner>,
  stub_count: Size,
  group_count: Size,
  is_exact: Bool,
  view: ProofOnly<View>,
}

fn priority(link: Inner, index: Size) -> u64 { (u64(link.code) << 32) | u64(index) }

fn index_in(pick: u64) -> u32 { u32.wrap(pick) }

// A tile's groups, numbered from 0, the edges that are left between them, and the chosen links.
pub type Contracted {
  pub readonly group_count: Size,
  pub chosen: List<u32>,
  left: List<Edge>,
  first: u32,
  stub_nodes: Ranked,
  stub_groups: List<u32>,
  // Its groups are still numbered from 1 here.
  pub readonly view: ProofOnly<View>,
}
  claim @first == @view.first
  claim every offset: u32 {
    if @stub_nodes.members.contains(offset) {
      offset < @view.groups.size
        and @stub_groups.get(@stub_nodes.place_of(offset)) == @view.groups[offset] - 1
    }
  }

pub spec fn Contracted.knows(self, node: u32) -> Bool {
  @stub_nodes.members.contains(node - @first)
}

pub spec fn Contracted.has_left(self, edge: Edge) -> Bool { @left.has(edge) }

// The link is in one of the pieces.
pub spec fn is_listed(position: Int, piece_starts: [Int], piece_size: Int) -> Bool {
  any start in piece_starts { start <= position < start + piece_size }
}

pub spec fn has_stub(stubs: [Stub], position: u32, node: u32) -> Bool {
  any stub in stubs { stub.position == position and stub.node == node }
}

// The stubs are true, the pieces are in order, and between them they have every link that touches
// the `size` nodes from `first` on.
pub spec fn is_tile(
  links: [Link],
  first: u32,
  size: Int,
  stubs: [Stub],
  piece_starts: [Int],
  piece_size: Int,
) -> Bool {
  opaque
  links.size < 1 << 32
    and first + size < 1 << 32
    and (every link in links { not link.weight.is_nan() })
    and (every stub in stubs {
      first <= stub.node < first + size
        and stub.position < links.size
        and stub.key == key_of(links[stub.position].weight)
    })
    and (every later, start in piece_starts {
      every at in 0..later { piece_starts[at] + piece_size <= start }
    })
    and every position: u32 {
      link = link_at(links, position)
      (has_from, has_to) = (first <= link.from < first + size, first <= link.to < first + size)
      link.from == link.to
        or (has_from and has_to and is_listed(position, piece_starts, piece_size))
        or ((not has_from or has_stub(stubs, position, link.from))
          and (not has_to or has_stub(stubs, position, link.to)))
    }
}

// The tile's chosen links are right and are inside it, and the edges that are left are true.
pub spec fn Contracted.is_sound(self, links: [Link], first: Int, size: Int) -> Bool {
  identical(@view.links, links)
    and @view.first == first
    and @view.groups.size == size
    and (every group in @view.groups { 1 <= group <= @group_count })
    and @view.is_right(@chosen)
    and (every position in @chosen { @view.has_ends_of(position) })
    and every edge: Edge {
      if @has_left(edge) { is_lowered(edge, @view) }
    }
}

// The edge is true but for its groups, which are numbered from 0.
pub spec fn is_lowered(edge: Edge, view: View) -> Bool {
  real = view.edge_at(edge.position)
  view.has_ends_of(edge.position)
    and edge.key == real.key
    and edge.from + 1 == real.from
    and edge.to + 1 == real.to
    and edge.from != edge.to
}

// If the link is between two of the tile's groups, an edge that's left stands in for it.
pub spec fn Contracted.covers(self, position: u32) -> Bool {
  not @view.has_ends_of(position) or not @view.is_between_groups(position) or any edge: Edge {
    @has_left(edge) and @view.is_stand_in(@view.edge_at(edge.position), position)
  }
}

// The tile has `size` nodes from `first` on. Its links are among the `piece_size` that follow each
// of `piece_starts`, and `stubs` has the end of every other link that touches it.
internal fn contract(
  links: [Link],
  first: u32,
  size: Size,
  stubs: [Stub],
  piece_starts: [Int],
  piece_size: Size,
) -> Contracted {
  proved require is_tile(links, first, size, stubs, piece_starts, piece_size)
  claim result.is_sound(links, first, size)
  claim every stub in stubs { result.knows(stub.node) }
  claim every position: u32 {
    if is_listed(position, piece_starts, piece_size) { result.covers(position) }
  }

  var rounds = Rounds.new(links, first, size, stubs, piece_starts, piece_size)

  // Once few groups can merge, most are waiting on remote links.
  var chosen = List<u32>()
  chosen.reserve_exact(size)
  loop {
    invariant rounds.is_of(links, first, size)
      and rounds.is_true(stubs)
      and rounds.has_listed(piece_starts, piece_size)

    before = rounds.group_count
    spec was = rounds
    rounds.run(links, edit chosen)
    proof relabeled_rounds_are_true(was, rounds, stubs, piece_starts, piece_size)
    if 2 * rounds.group_count >= before { break }
  }

  (stub_nodes, stub_groups) = rounds.groups_of(stubs, first, size)
  kept = rounds.without_repeats()
  left = kept.map(link => Edge {
    key: key_of(links[link.position].weight),
    position: link.position,
    from: link.from - 1,
    to: link.to - 1,
  })

  proof kept_links_cover_all(rounds, stubs, piece_starts, piece_size, kept, left)
  Contracted {
    group_count: rounds.group_count - 1,
    chosen,
    left,
    first,
    stub_nodes,
    stub_groups,
    view: rounds.view,
  }
}

// Each node starts as a group of its own.
inline fn Rounds.new(
  links: [Link],
  first: u32,
  size: Size,
  stubs: [Stub],
  piece_starts: [Int],
  piece_size: Size,
) -> Rounds {
  spec view = view_of_tile(links, first, size)

  proved require is_tile(links, first, size, stubs, piece_starts, piece_size)
  claim result.is_of(links, first, size)
    and result.is_true(stubs)
    and result.has_listed(piece_starts, piece_size)
  claim identical(result.view, view)

  var inner: List<Inner> = [no_link], is_exact = true
  inner.reserve_exact(stubs.size + piece_starts.size * piece_size)
  for at, stub in stubs {
    invariant inner.size == 1 + at and inner[0] == no_link
    invariant every done in 0..at { inner[1 + done] == stub_in(view, stubs[done]) }

    inner.push(Inner {
      code: code_of(stub.key),
      position: stub.position,
      from: stub.node - first + 1,
      to: 0,
    })
  }

  spec head = inner
  for at, start in piece_starts {
    invariant every link in inner[head.size..] {
      is_listed(link.position, piece_starts[..at], piece_size)
    }

    invariant every position: u32 {
      if is_listed(position, piece_starts[..at], piece_size) {
        is_present(position, inner[head.size..], view)
      }
    }

    is_piece_exact =
      add_piece(edit inner, links, start, min(start + piece_size, links.size), first, u32(size))
    is_exact = is_exact and is_piece_exact
  }

  Rounds { inner, stub_count: stubs.size, group_count: size + 1, is_exact, view: proof_only(view) }
}

// The nodes that have stubs, counted from `first`, and each one's group, counted from 0.
inline fn Rounds.groups_of(self, stubs: [Stub], first: u32, size: Size) -> (Ranked, List<u32>) {
  proved require @is_true(stubs)
    and @view.first == first
    and every stub in stubs { @view.has(stub.node) }
  claim every stub in stubs { result.0.members.contains(stub.node - first) }
  claim every offset: u32 {
    if result.0.members.contains(offset) {
      offset < @view.groups.size
        and result.1.get(result.0.place_of(offset)) == @view.groups[offset] - 1
    }
  }

  var nodes = Subset.empty(size)
  for at, stub in stubs {
    invariant every offset: u32 {
      nodes.contains(offset) == any done in 0..at { stubs[done].node == first + offset }
    }

    nodes.add(stub.node - first)
  }

  ranked = nodes.ranked()
  proof subsets.members_have_places(ranked)
  var groups = List<u32>.filled(ranked.count, 0)
  for at, stub in stubs {
    invariant every done in stubs[..at] {
      groups.get(ranked.place_of(done.node - first)) == @view.group_of(done.node) - 1
    }

    groups[ranked.rank(stub.node - first)] = @inner[1 + at].from - 1
  }

  (ranked, groups)
}

// The group of a node that has a stub.
pub fn Contracted.group_of(self, node: u32) -> u32 {
  claim if @knows(node) { result == @view.group_of(node) - 1 }

  @stub_groups[@stub_nodes.rank(node - @first)]
}

// The edges that are left, with the groups numbered from `start` instead.
pub fn Contracted.edges_from(self, start: u32) -> List<Edge> {
  claim every edge in result {
    start <= edge.from
      and start <= edge.to
      and @has_left(Edge { ..edge, from: edge.from - start, to: edge.to - start })
  }

  claim every was: Edge {
    if @has_left(was) {
      any edge in result {
        edge.position == was.position
          and edge.from == start + was.from
          and edge.to == start + was.to
      }
    }
  }

  @left.map(edge => Edge { ..edge, from: start + edge.from, to: start + edge.to })
}

// Adds those of `links[start..end]` that join two of the `size` nodes from `first` on, and returns
// whether their codes lost nothing.
simd fn add_piece(
  edit inner: List<Inner>,
  links: [Link],
  start: Size,
  end: Size,
  first: u32,
  size: u32,
) -> Bool {
  spec count = old inner.size
  spec view = view_of_tile(links, first, size)

  require start <= end < 1 << 32, first + size < 1 << 32
  claim inner.size >= count
    and inner[..count] == old inner
    and are_true(inner[count..], view, result)
  claim every link in inner[count..] { start <= link.position < end }
  claim every position: u32 {
    if start <= position < end { is_present(position, inner[count..], view) }
  }

  var low_bits: u32 = 0
  for at, link in links[start..end] {
    invariant every added in inner[count..] { start <= added.position < start + at }

    links.prefetch(start + at + 128)

    // A node below the tile wraps to a number that's too large.
    (from, to) = (link.from -% first, link.to -% first)
    if from >= size or to >= size or from == to { continue }
    key = key_of(link.weight)
    low_bits |= u32.wrap(key)
    inner.push(Inner { code: code_of(key), position: u32(start + at), from: from + 1, to: to + 1 })
  }

  low_bits == 0
}

fn Rounds.run(edit self, links: [Link], edit chosen: List<u32>) {
  proved require identical(@view.links, links) and @can_run() and @view.is_right(chosen)
  claim @follows(old self) and @view.is_right(chosen)
  claim every position in chosen { (old chosen).has(position) or @view.has_ends_of(position) }

  var picks = pick_cheapest(@inner, @group_count)
  spec rough = picks
  if not @is_exact { refine_picks(@inner, links, edit picks) }
  proof picks_are_cheapest(self, rough, picks)
  var parents = hook(@inner, picks, edit chosen)
  spec hooked = parents
  grouping = number_roots(edit parents)
  proof tile_round_is_right(self, picks, hooked, grouping, old chosen, chosen)

  head = 1 + @stub_count
  for edit stub in @inner[1..head] { stub.from = grouping.labels[stub.from] }

  kept = relabel(edit @inner[head..], grouping.labels)
  @inner.truncate(head + kept)
  @group_count = grouping.count
  @view = proof_only(@view.after(grouping))
}

// Each group's lowest priority.
simd fn pick_cheapest(inner: [Inner], group_count: Size) -> List<u64> {
  require 0 < inner.size < 1 << 32, inner[0] == no_link
  claim result.size == group_count
    and every group, pick in result { is_lowest(pick, group, inner, inner.size) }

  var picks = List.filled(group_count, priority(no_link, 0))
  for at, link in inner {
    invariant picks.size == group_count
      and every group, pick in picks { is_lowest(pick, group, inner, at) }

    picks[link.from] = min(picks[link.from], priority(link, at))
    picks[link.to] = min(picks[link.to], priority(link, at))
  }

  picks
}

// Compares the whole weights of links that have the same code as their group's pick.
simd fn refine_picks(inner: [Inner], links: [Link], edit picks: [u64]) {
  proved require inner.size < 1 << 32 and every group, pick in picks { is_pick(pick, group, inner) }
  claim every group in 1..picks.size {
    is_refined(picks[group], (old picks)[group], group, inner, links, inner.size)
  }

  for at, link in inner {
    invariant every group in 1..picks.size {
      is_refined(picks[group], (old picks)[group], group, inner, links, at)
    }

    prove index_in(priority(link, at)) == at
    refine_pick(inner, links, at, link.from, edit picks[link.from])
    refine_pick(inner, links, at, link.to, edit picks[link.to])
  }
}

// Offers a group the link at index `at`, if its code is that of the group's pick.
inline fn refine_pick(inner: [Inner], links: [Link], at: Size, group: u32, edit pick: u64) {
  spec was = index_in(old pick)

  proved require at < inner.size < 1 << 32
  claim if group != 0 and is_pick(old pick, group, inner) {
    is_better = inner[at].code == inner[was].code
      and edge_of(links, inner[at]).is_before(edge_of(links, inner[was]))
    pick == if is_better { priority(inner[at], at) } else { old pick }
  }

  own = priority(inner[at], at)
  proof close_priorities_share_codes(pick, inner[at], at)
  if 0 < (pick ^ own) < 1 << 32 and group != 0 {
    picked = inner[index_in(pick)]
    if Edge.of(links, inner[at].position).is_before(Edge.of(links, picked.position)) { pick = own }
  }
}

// Returns each group's parent, and adds the links that lead to them to `chosen`. The lower of two
// groups that picked the same link is a root, and so is one that picked a stub or nothing.
simd fn hook(inner: [Inner], picks: [u64], edit chosen: List<u32>) -> List<u32> {
  require 0 < picks.size <= 1 << 32
  claim result.size == picks.size
    and result[0] == 0
    and are_hooked(result, inner, picks, old chosen, chosen)

  var parents = List<u32>.filled(picks.size, 0), count = chosen.size
  chosen.grow_by(picks.size, 0)
  for at in 1..picks.size {
    invariant are_hooked(parents[..at], inner, picks, old chosen, chosen[..count])

    group = u32.wrap(at)
    link = inner[index_in(picks[at])]
    other = link.from ^ link.to ^ group
    target = if other == 0 { group } else { other }
    parent = if picks[target] == picks[at] { min(group, target) } else { target }
    parents[at] = parent
    chosen[count] = link.position
    count += Int(parent != group)
  }

  chosen.truncate(count)
  parents
}

// Jumps each pointer to its root, and gives each group its root's number.
simd fn number_roots(edit parents: [u32]) -> Grouping {
  require parents.size < 1 << 32
  claim result.is_valid() and joining.stay_in_trees(result.labels, old parents)
  claim if (old parents).get(0) == 0 { result.labels[0] == 0 }

  spec start = parents
  spec var roots: List<u32> = []
  proof joining.parents_share_trees(start)
  var labels = List<u32>.filled(parents.size, 0), count = 0
  for group in 0..parents.size {
    invariant labels.size == start.size
      and count == roots.size <= group
      and are_in_trees(parents, start)
    invariant start.get(0) != 0 or (parents[0] == 0 and labels[0] == 0)

    is_root = parents[group] == group
    labels[group] = if is_root { u32(count) } else { unnumbered }
    spec roots = if is_root { roots + [u32(group)] } else { roots }
    count += Int(is_root)
    parents[group] = parents[parents[parents[parents[group]]]]
  }

  // That has brought nearly all of them to a root, so this seldom has to climb.
  for group in 0..parents.size {
    invariant every other, label in labels {
      is_label(label, u32(other), roots, start) and (other >= group or label < count)
    }

    invariant start.get(0) != 0 or (parents[0] == 0 and labels[0] == 0)

    var root = parents[group]
    while parents[root] != root {
      invariant are_in_trees(parents, start) and tree_of(start, root) == tree_of(start, u32(group))
      invariant start.get(0) != 0 or (parents[0] == 0 and (group != 0 or root == 0))

      parents[root] = parents[parents[root]]
      root = parents[root]
    }

    if labels[root] == unnumbered { panic("picks never form a cycle") }
    labels[group] = labels[root]
  }

  Grouping { labels, count }
}

// The label of a group that isn't a root, until it gets its root's.
const unnumbered = u32.max_value()

// Moves the links that are still between two groups to the front, and returns their count.
simd fn relabel(edit inner: [Inner], labels: [u32]) -> Size {
  claim result <= inner.size and is_relabeling(inner[..result], old inner, labels)

  var kept = 0
  for at in 0..inner.size {
    invariant kept <= at
      and inner[at..] == (old inner)[at..]
      and is_relabeling(inner[..kept], (old inner)[..at], labels)

    link = inner[at]
    (from, to) = (labels[link.from], labels[link.to])
    inner[kept] = Inner { ..link, from, to }
    kept += Int(from != to)
  }

  kept
}

// The links that aren't stubs, less most of those that have a cheaper one between the same groups.
simd fn Rounds.without_repeats(self) -> List<Inner> {
  require @stub_count < @inner.size < 1 << 32
  claim every link in result { @body().has(link) }
  claim if are_in_order(@body()) {
    every link in @body() {
      any kept in result { replaces(kept, link, @is_exact) }
    }
  }

  inner = @inner[1 + @stub_count..]
  bits = (8 * @group_count).bit_width().clamp(1, 16)
  var cheapest = List.filled(1 << bits, u64.max_value())
  for at, link in inner {
    invariant are_cheapest(cheapest, inner, at, bits)

    prove index_in(priority(link, at)) == at and priority(link, at) < u64.max_value()
    edit slot = cheapest[slot_of(link, bits)]
    slot = min(slot, priority(link, at))
  }

  var kept = List.filled(inner.size + 1, no_link), count = 0
  for at, link in inner {
    invariant count <= at
      and kept.size == inner.size + 1
      and every one in kept[..count] { inner.has(one) }
    invariant every done in 0..at {
      is_repeat(done, cheapest, inner, bits, @is_exact) or kept[..count].has(inner[done])
    }

    index = index_in(cheapest[slot_of(link, bits)])
    other = inner[index]
    is_dearer = (index != at) & (@is_exact | (other.code != link.code))
    spec before = kept[..count]
    kept[count] = link
    count += Int(not (is_dearer & (pair_of(other) == pair_of(link))))
    prove kept[..count]
      == if is_repeat(at, cheapest, inner, bits, @is_exact) { before } else { before + [link] }
  }

  kept.truncate(count)
  proof repeats_are_replaced(inner, cheapest, bits, @is_exact, kept)
  kept
}

fn pair_of(link: Inner) -> u64 {
  (u64(min(link.from, link.to)) << 32) | u64(max(link.from, link.to))
}

type SlotBits = Int where 1 <= it <= 16

fn slot_of(link: Inner, bits: SlotBits) -> u64 {
  (pair_of(link) *% 0x9e37_79b9_7f4a_7c15) >> (64 - bits)
}
