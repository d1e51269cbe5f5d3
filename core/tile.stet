// Runs Borůvka's rounds inside one tile, on one thread.
//
// A group whose cheapest link is a stray doesn't pick, though others may join it. So each link
// that's picked here is its group's cheapest in the whole network.

import ./edges { Edge }
import ./network { Link, key_of }
import ./subsets { Ranked, Subset }

// One end of a stray link.
pub data Stub { node: u32, position: u32, key: Int }

// A link between two of the tile's groups, which are numbered from 1. A stub is a link to group 0,
// which stands for the rest of the network. `code` is the high half of the key.
data Inner { code: u32, position: u32, from: u32, to: u32 }

fn code_of(key: Int) -> u32 { u32.wrap(key >> 32) ^ (1 << 31) }

// A group with no link finds this at index 0. No link has its code, even an infinite one.
const no_link = Inner { code: u32.max_value(), position: 0, from: 0, to: 0 }

// `inner` has `no_link`, then the stubs, and then the rest in order of position. So a code and an
// index together say which of two links is cheaper, if `is_exact` says that the codes lost nothing.
// A stub wins its ties, but that only makes a group wait.
type Rounds { inner: List<Inner>, stub_count: Size, group_count: Size, is_exact: Bool }

fn priority(link: Inner, index: Size) -> u64 { (u64(link.code) << 32) | u64(index) }

// A tile's groups, numbered from 0, the edges that are left between them, and the chosen links.
pub type Contracted {
  pub readonly group_count: Size,
  pub chosen: List<u32>,
  left: List<Edge>,
  first: u32,
  stub_nodes: Ranked,
  stub_groups: List<u32>,
}

// The tile has `size` nodes from `first` on. Its links are among the `piece_size` that follow each
// of `piece_starts`, and `stubs` has the end of every other link that touches it.
pub fn contract(
  links: [Link],
  first: u32,
  size: Size,
  stubs: [Stub],
  piece_starts: [Int],
  piece_size: Size,
) -> Contracted {
  var rounds = Rounds {
    inner: [no_link],
    stub_count: stubs.size,
    group_count: size + 1,
    is_exact: true,
  }

  rounds.inner.reserve_exact(stubs.size + piece_starts.size * piece_size)
  for stub in stubs {
    rounds.inner.push(Inner {
      code: code_of(stub.key),
      position: stub.position,
      from: stub.node - first + 1,
      to: 0,
    })
  }

  for start in piece_starts {
    rounds.add(links, start, min(start + piece_size, links.size), first, u32(size))
  }

  // Once few groups can merge, most are waiting on strays.
  var chosen = List<u32>()
  chosen.reserve_exact(size)
  loop {
    before = rounds.group_count
    rounds.run(links, edit chosen)
    if 2 * rounds.group_count >= before { break }
  }

  var stub_nodes = Subset.empty(size)
  for stub in stubs { stub_nodes.add(stub.node - first) }
  ranked = stub_nodes.ranked()
  var stub_groups = List<u32>.filled(ranked.count, 0)
  for at, stub in stubs {
    stub_groups[ranked.rank(stub.node - first)] = rounds.inner[1 + at].from - 1
  }

  left = rounds.without_repeats().map(link => Edge {
    key: key_of(links[link.position].weight),
    position: link.position,
    from: link.from - 1,
    to: link.to - 1,
  })

  Contracted {
    group_count: rounds.group_count - 1,
    chosen,
    left,
    first,
    stub_nodes: ranked,
    stub_groups,
  }
}

// The group of a node that has a stub.
pub fn Contracted.group_of(self, node: u32) -> u32 { @stub_groups[@stub_nodes.rank(node - @first)] }

// The edges that are left, with the groups numbered from `start` instead.
pub fn Contracted.edges_from(self, start: u32) -> List<Edge> {
  @left.map(edge => Edge { ..edge, from: start + edge.from, to: start + edge.to })
}

// Adds those of `links[start..end]` that join two of the `size` nodes from `first` on.
simd fn Rounds.add(edit self, links: [Link], start: Size, end: Size, first: u32, size: u32) {
  require start <= end < 1 << 32

  var low_bits: u32 = 0
  for at, link in links[start..end] {
    links.prefetch(start + at + 128)

    // A node below the tile wraps to a number that's too large.
    (from, to) = (link.from -% first, link.to -% first)
    if from >= size or to >= size or from == to { continue }
    key = key_of(link.weight)
    low_bits |= u32.wrap(key)
    @inner.push(Inner { code: code_of(key), position: u32(start + at), from: from + 1, to: to + 1 })
  }

  @is_exact = @is_exact and low_bits == 0
}

fn Rounds.run(edit self, links: [Link], edit chosen: List<u32>) {
  var picks = pick_cheapest(@inner, @group_count)
  if not @is_exact { settle_near_ties(@inner, links, edit picks) }
  var parents = hook(@inner, picks, edit chosen)
  (labels, count) = number_roots(edit parents)
  @inner.truncate(1 + relabel(edit @inner[1..], labels))
  @group_count = count
}

// Each group's lowest priority.
simd fn pick_cheapest(inner: [Inner], group_count: Size) -> List<u64> {
  var picks = List.filled(group_count, priority(no_link, 0))
  for at, link in inner {
    picks[link.from] = min(picks[link.from], priority(link, at))
    picks[link.to] = min(picks[link.to], priority(link, at))
  }

  picks
}

// Compares the whole weights of links that have the same code as their group's pick.
simd fn settle_near_ties(inner: [Inner], links: [Link], edit picks: [u64]) {
  for at, link in inner {
    own = priority(link, at)
    for group in [link.from, link.to] {
      if 0 < (picks[group] ^ own) < 1 << 32 and group != 0 {
        picked = inner[u32.wrap(picks[group])]
        if Edge.of(links, link.position).is_before(Edge.of(links, picked.position)) {
          picks[group] = own
        }
      }
    }
  }
}

// Returns each group's parent, and adds the links that lead to them to `chosen`. The lower of two
// groups that picked the same link is a root, and so is one that picked a stub or nothing.
simd fn hook(inner: [Inner], picks: [u64], edit chosen: List<u32>) -> List<u32> {
  var parents = List<u32>.filled(picks.size, 0), count = chosen.size
  chosen.grow_by(picks.size, 0)
  for at in 1..picks.size {
    group = u32.wrap(at)
    link = inner[u32.wrap(picks[at])]
    other = link.from ^ link.to ^ group
    target = if other == 0 { group } else { other }
    parent = if picks[target] == picks[at] { min(group, target) } else { target }
    parents[at] = parent
    chosen[count] = link.position
    count += Int(parent != group)
  }

  chosen.truncate(count)
  parents
}

// Jumps each pointer to its root, and returns the roots' numbers and their count.
simd fn number_roots(edit parents: [u32]) -> (List<u32>, Size) {
  var labels = List<u32>.filled(parents.size, 0), count = 0
  for group in 0..parents.size {
    labels[group] = u32(count)
    count += Int(parents[group] == group)
    parents[group] = parents[parents[parents[parents[group]]]]
  }

  // That has brought nearly all of them to a root, so this seldom has to climb.
  for group in 0..parents.size {
    var root = parents[group]
    while parents[root] != root {
      parents[root] = parents[parents[root]]
      root = parents[root]
    }

    labels[group] = labels[root]
  }

  (labels, count)
}

// Moves the links that are still between two groups to the front, and returns their count.
simd fn relabel(edit inner: [Inner], labels: [u32]) -> Size {
  var kept = 0
  for at in 0..inner.size {
    link = inner[at]
    (from, to) = (labels[link.from], labels[link.to])
    inner[kept] = Inner { ..link, from, to }
    kept += Int(from != to)
  }

  kept
}

// The links that aren't stubs, less most of those that have a cheaper one between the same groups.
simd fn Rounds.without_repeats(self) -> List<Inner> {
  inner = @inner[1 + @stub_count..]
  bits = min((8 * @group_count).bit_width(), 16)
  var cheapest = List.filled(1 << bits, u64.max_value())
  for at, link in inner {
    edit slot = cheapest[slot_of(link, bits)]
    slot = min(slot, priority(link, at))
  }

  var kept = List.filled(inner.size + 1, no_link), count = 0
  for at, link in inner {
    index = u32.wrap(cheapest[slot_of(link, bits)])
    other = inner[index]
    is_dearer = (index != at) & (@is_exact | (other.code != link.code))
    kept[count] = link
    count += Int(not (is_dearer & (pair_of(other) == pair_of(link))))
  }

  kept.truncate(count)
  kept
}

fn pair_of(link: Inner) -> u64 {
  (u64(min(link.from, link.to)) << 32) | u64(max(link.from, link.to))
}

fn slot_of(link: Inner, bits: Size) -> u64 {
  (pair_of(link) *% 0x9e37_79b9_7f4a_7c15) >> (64 - bits)
}
