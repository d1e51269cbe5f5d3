// What a network is, which ones are accepted, and the order of their weights.

import masks

// Nodes and links are numbered in 32 bits, since memory traffic is what limits the speed.
pub const max_count = 0xffff_ffff

// A link has no direction, so `from` and `to` can be either way around.
pub data Link { from: u32, to: u32, weight: F64 }

// `link` is a position in the list of links.
pub type Problem =
  | too_many_nodes
  | too_many_links
  | unknown_node(link: Size)
  | nan_weight(link: Size)

Problem is Shown {
  fn text(self) -> Text {
    match self {
      :too_many_nodes => "a network can have at most {max_count} nodes"
      :too_many_links => "a network can have at most {max_count} links"
      :unknown_node(link) => "link {link} names a node that isn't in the network"
      :nan_weight(link) => "the weight of link {link} isn't a number"
    }
  }
}

// The limits are written out, so that this doesn't share a slip with the code.
pub spec fn is_acceptable(node_count: Int, links: [Link]) -> Bool {
  node_count < 1 << 32 and links.size < 1 << 32 and are_sound(node_count, links)
}

pub spec fn are_sound(node_count: Int, links: [Link]) -> Bool {
  every link in links {
    link.from < node_count and link.to < node_count and not link.weight.is_nan()
  }
}

// The problem is the network's first, and a limit comes before any link.
pub spec fn is_refusal(problem: Problem, node_count: Int, links: [Link]) -> Bool {
  is_first_problem(problem, node_count, links, 0)
    and (problem is :too_many_nodes | :too_many_links
      or (node_count < 1 << 32 and links.size < 1 << 32))
}

// What the problem says is so, and no link before the one that it names is bad. A link's nodes come
// before its weight. `first` is the position of `links[0]`.
pub spec fn is_first_problem(problem: Problem, node_count: Int, links: [Link], first: Int) -> Bool {
  match problem {
    :too_many_nodes => node_count >= 1 << 32
    :too_many_links => links.size >= 1 << 32
    :unknown_node(link) => is_sound_before(node_count, links, link - first)
      and max(links[link - first].from, links[link - first].to) >= node_count
    :nan_weight(link) => is_sound_before(node_count, links, link - first)
      and max(links[link - first].from, links[link - first].to) < node_count
      and links[link - first].weight.is_nan()
  }
}

spec fn is_sound_before(node_count: Int, links: [Link], at: Int) -> Bool {
  0 <= at < links.size and are_sound(node_count, links[..at])
}

pub fn check_counts(node_count: Size, link_count: Size) fails Problem {
  claim succeeds == (node_count < 1 << 32 and link_count < 1 << 32)
  claim if fails problem {
    (problem is :too_many_nodes and node_count >= 1 << 32)
      or (problem is :too_many_links and link_count >= 1 << 32)
  }

  if node_count > max_count { fail :too_many_nodes }
  if link_count > max_count { fail :too_many_links }
}

// Fails with the first problem in some links, which start at position `first`.
pub inline fn check_links(node_count: Size, links: [Link], first: Size) fails Problem {
  claim succeeds == are_sound(node_count, links)
  claim if fails problem { is_first_problem(problem, node_count, links, first) }

  if links.size == 64 and is_sound_row(node_count, links) { return }
  for at, link in links {
    if link.from >= node_count or link.to >= node_count { fail :unknown_node(first + at) }
    if link.weight.is_nan() { fail :nan_weight(first + at) }
  }
}

// The inner loop is unrolled, and the weights are tested by vector instructions.
inline fn is_sound_row(node_count: Size, row: [Link]) -> Bool {
  require row.size == 64
  claim if result { are_sound(node_count, row) }

  for start in 0..64 by 8 {
    for at in 0..8 {
      if row[start + at].from >= node_count or row[start + at].to >= node_count { return false }
    }
  }

  masks.bitmask_x64(at => row[at].weight.is_nan()) == 0
}

// Returns an integer that's in the same order as the weights. Unlike with `ordered_bits`, 0.0 and
// -0.0 get the same one, since they're equal weights and position has to settle them.
pub fn key_of(weight: F64) -> Int {
  magnitude = Int(weight.bits() & 0x7fff_ffff_ffff_ffff)
  if weight < 0.0 { -magnitude } else { magnitude }
}

// Undoes `key_of`, apart from the sign of a zero.
pub fn weight_of(key: Int) -> F64 {
  magnitude = F64.from_bits(u64(key.abs()))
  if key < 0 { -magnitude } else { magnitude }
}
