// Passes over the input, each of which copies just the links that the next rounds need.

import masks
import parallel
import ./edges { Block, Edge, Edges, Grain }
import ./giant
import ./merging { Grouping }
import ./network { Link, Problem, key_of, weight_of }
import ./subsets { Subset }

// The links up to `last` in the order of edges, and any that tie with it in its block. Going to the
// block's end lets each link be tested by its weight alone. `links_past_a_limit_come_later` and
// `a_limit_admits_its_last_link` say why a stage can stop there.
pub data Limit { last: Edge? }

pub const no_limit = Limit { last: none }

// Whether the limit takes in a link of this weight, from the block that starts at position `first`.
pub spec fn Limit.admits(self, weight: F64, first: Int) -> Bool {
  last = @last else return not weight.is_nan()
  weight < weight_of(last.key) or (weight == weight_of(last.key) and first <= last.position)
}

pub spec fn block_start(position: Int, grain: Grain) -> Int {
  position / grain.block_size() * grain.block_size()
}

// A stage leaves out the links that are past its limit. That can't change a pick, because each of
// them comes after every link that's within it.
pub proof fn links_past_a_limit_come_later(
  limit: Limit,
  grain: Grain,
  links: [Link],
  within: u32,
  past: u32,
) {
  require within < links.size, past < links.size, not links[past].weight.is_nan()
  require limit.admits(links[within].weight, block_start(within, grain))
  require not limit.admits(links[past].weight, block_start(past, grain))
  claim Edge.of(links, within).is_before(Edge.of(links, past))
}

// This gives every stage a link to work on.
pub proof fn a_limit_admits_its_last_link(grain: Grain, links: [Link], last: u32) {
  require last < links.size, not links[last].weight.is_nan()
  claim Limit { last: Edge.of(links, last) }.admits(links[last].weight, block_start(last, grain))
}

// A link of the block at `first` is within the limit if it's no heavier than this.
fn Limit.heaviest(self, first: Size) -> F64 {
  claim every weight: F64 { (weight <= result) == @admits(weight, first) }

  last = @last else return F64.infinity()
  weight = weight_of(last.key)
  if first <= last.position {
    weight
  } else if weight > -F64.infinity() {
    // A later block only has its lighter links taken, and this is the next float down.
    weight_of(last.key - 1)
  } else {
    // Nothing is lighter than minus infinity. NaN takes no link, since every `<=` with it is false.
    F64.nan()
  }
}

// The links within a limit, apart from any from a node to itself. This is the first pass, so it
// checks every link too.
pub fn checked(node_count: Size, links: [Link], limit: Limit, grain: Grain) -> Edges fails Problem {
  claim succeeds == network.are_sound(node_count, links)
  claim if fails problem { network.is_first_problem(problem, node_count, links, 0) }
  claim if succeeds {
    every edge: Edge {
      result.has(edge)
        == (is_among(edge, links, 0)
          and limit.admits(links[edge.position].weight, block_start(edge.position, grain)))
    }
  }

  blocks = parallel.filled_by(links.size.ceil_div(grain.block_size()), block => {
    heaviest = limit.heaviest(block * grain.block_size())
    check_block(node_count, links, block, grain, (_, link) => link.weight <= heaviest)
  })

  // Each link is in the block that its position says. These steps keep the proof short.
  prove every at in 0..links.size {
    block = at / grain.block_size()
    block < blocks.size and block_start(at, grain) == block * grain.block_size()
  }

  prove every block, own in blocks {
    every edge: Edge {
      own.edges.has(edge)
        == (is_among(edge, links, 0)
          and edge.position / grain.block_size() == block
          and limit.admits(links[edge.position].weight, block * grain.block_size()))
    }
  }

  prove every edge: Edge {
    if is_among(edge, links, 0)
        and limit.admits(links[edge.position].weight, block_start(edge.position, grain)) {
      blocks[edge.position / grain.block_size()].edges.has(edge)
    }
  }

  Edges { blocks }
}

// Checks one block of the input, and returns its links that pass a test, which is given each one's
// position too.
pub simd fn check_block(
  node_count: Size,
  links: [Link],
  block: Size,
  grain: Grain,
  should_keep: fn(Size, Link) -> Bool,
) -> Block fails Problem {
  claim succeeds == network.are_sound(node_count, links.chunk_up_to(block, grain.block_size()))
  claim if fails problem {
    network.is_first_problem(
      problem,
      node_count,
      links.chunk_up_to(block, grain.block_size()),
      block * grain.block_size(),
    )
  }

  claim if succeeds {
    every edge: Edge {
      result.edges.has(edge)
        == (is_among(edge, links, 0)
          and edge.position / grain.block_size() == block
          and should_keep(edge.position, links[edge.position]))
    }
  }

  first = block * grain.block_size()
  part = links.chunk_up_to(block, grain.block_size())
  var found = List<Edge>()
  found.reserve_exact(part.size / 4)
  for start in 0..part.size by 64 {
    invariant network.are_sound(node_count, part.first_items(start))
    invariant every edge: Edge {
      found.has(edge)
        == (is_among(edge, part, first)
          and edge.position < first + start
          and should_keep(edge.position, part[edge.position - first]))
    }

    prefetch_after(part, start)
    row = part[start..].first_items(64)
    network.check_links(node_count, row, first + start)
    word = subsets.word_of(row, (at, link) => should_keep(first + start + at, link))
    add_row(edit found, row, first + start, word)
  }

  found.shrink_to_fit()
  proof edges.input_block_is_block(grain, block, found)
  Block.of(u32(first), found)
}

// The links within a limit that are between two groups. None of those may be lighter than
// `lightest`, which saves looking up the links that are.
pub fn between(
  links: [Link],
  groups: Grouping,
  lightest: F64,
  limit: Limit,
  grain: Grain,
) -> Edges {
  claim if network.are_sound(groups.labels.size, links) {
    every edge: Edge {
      result.has(edge)
        == (is_between(edge, links, 0, groups.labels)
          and lightest <= links[edge.position].weight
          and limit.admits(links[edge.position].weight, block_start(edge.position, grain)))
    }
  }

  labels = groups.labels[..]
  largest = if limit.last is none { giant.largest_group(labels) } else { none }
  blocks = parallel.filled_by(links.size.ceil_div(grain.block_size()), block => {
    first = block * grain.block_size()
    part = links.chunk_up_to(block, grain.block_size())
    heaviest = limit.heaviest(first)
    found = between_in(part, first, labels, largest, lightest, heaviest)
    proof edges.input_block_is_block(grain, block, found)
    Block.of(u32(first), found)
  })

  Edges { blocks }
}

// The edge stands for one of the links, and is between two of the groups that `labels` gives.
pub spec fn is_between(edge: Edge, links: [Link], first: Int, labels: [u32]) -> Bool {
  if not first <= edge.position < first + links.size { return false }
  link = links[edge.position - first]
  edge.key == key_of(link.weight)
    and labels.get(link.from) == edge.from
    and labels.get(link.to) == edge.to
    and edge.from != edge.to
}

// One block's part of `between`. `largest` is one of the groups, if there's no limit.
inline fn between_in(
  links: [Link],
  first: Size,
  labels: [u32],
  largest: Subset?,
  lightest: F64,
  heaviest: F64,
) -> List<Edge> {
  proved require if largest is some(group) {
    heaviest == F64.infinity() and giant.is_one_group(group, labels)
  }

  claim every edge in result { first <= edge.position < first + links.size }
  claim if network.are_sound(labels.size, links) {
    every edge: Edge {
      result.has(edge)
        == (is_between(edge, links, first, labels)
          and lightest <= links[edge.position - first].weight <= heaviest)
    }
  }

  var found = select(links, first, largest, lightest, heaviest)
  spec selected = found
  edges.regroup_block(edit found, node => labels[node])
  prove if network.are_sound(labels.size, links) {
    every edge: Edge {
      if is_between(edge, links, first, labels)
          and lightest <= links[edge.position - first].weight <= heaviest {
        selected.has(Edge.from_link(links[edge.position - first], edge.position))
          and found.has(edge)
      }
    }
  }

  found
}

// Makes edges of the wanted links of a block that starts at position `first`.
simd fn select(
  links: [Link],
  first: Size,
  largest: Subset?,
  lightest: F64,
  heaviest: F64,
) -> List<Edge> {
  claim every edge: Edge {
    result.has(edge)
      == (is_among(edge, links, first)
        and is_wanted(links[edge.position - first], largest, lightest, heaviest))
  }

  var found = List<Edge>()
  found.reserve_exact(links.size / 4)
  for start in 0..links.size by 64 {
    prefetch_after(links, start)
    row = links[start..].first_items(64)
    wanted = if largest is some(group) {
      outside_in(row, lightest, group)
    } else {
      subsets.word_of(row, (_, link) => (lightest <= link.weight) & (link.weight <= heaviest))
    }

    add_row(edit found, row, first + start, wanted)
  }

  found.shrink_to_fit()
  found
}

spec fn is_wanted(link: Link, largest: Subset?, lightest: F64, heaviest: F64) -> Bool {
  if largest is some(group) {
    is_outside(link, lightest, group)
  } else {
    lightest <= link.weight <= heaviest
  }
}

spec fn is_outside(link: Link, lightest: F64, group: Subset) -> Bool {
  lightest <= link.weight and not (group.contains(link.from) and group.contains(link.to))
}

inline fn outside_in(row: [Link], lightest: F64, group: Subset) -> u64 {
  claim every at in 0..64 {
    has_bit(result, at) == (at < row.size and is_outside(row[at], lightest, group))
  }

  var word = subsets.word_of(row, (_, link) => lightest <= link.weight)

  // Links are often listed by `from`, so it's the other end's bit that misses the cache.
  for link in row { group.words.prefetch(link.to / 64) }
  var left = word
  while left != 0 {
    invariant every at in 0..64 {
      if has_bit(left, at) {
        has_bit(word, at) and at < row.size and lightest <= row[at].weight
      } else {
        has_bit(word, at) == (at < row.size and is_outside(row[at], lightest, group))
      }
    }

    at = masks.first_set_bit(left)
    left = masks.clear_first_set_bit(left)
    word ^= (group.bits_from(row[at].from) & group.bits_from(row[at].to) & 1) <<% at
  }

  word
}

// The edge is one of these links, which start at position `first`, and isn't from a node to itself.
pub spec fn is_among(edge: Edge, links: [Link], first: Int) -> Bool {
  first <= edge.position < first + links.size
    and edge == Edge.from_link(links[edge.position - first], edge.position)
    and edge.from != edge.to
}

// Adds the links whose bits are set in `wanted`, apart from any from a node to itself.
inline fn add_row(edit found: List<Edge>, row: [Link], first: Size, wanted: u64) {
  require first + row.size < 1 << 32
  claim every edge: Edge {
    found.has(edge)
      == ((old found).has(edge)
        or (is_among(edge, row, first) and has_bit(wanted, edge.position - first)))
  }

  var word = wanted
  while word != 0 {
    invariant every at in 0..64 {
      if has_bit(word, at) { has_bit(wanted, at) }
    }

    invariant every edge: Edge {
      found.has(edge)
        == ((old found).has(edge)
          or (is_among(edge, row, first)
            and has_bit(wanted, edge.position - first)
            and not has_bit(word, edge.position - first)))
    }

    at = masks.first_set_bit(word)
    word = masks.clear_first_set_bit(word)
    link = row[at]
    if link.from != link.to { found.push(Edge.from_link(link, u32(first + at))) }
  }
}

// Asks for the row of links that's two after the one at `start`.
inline fn prefetch_after(links: [Link], start: Size) {
  for line in 0..16 { links.prefetch(start + 128 + 4 * line) }
}

// How many parts of the input each get a table of pairs.
const part_count = 32

// Whether tables with an entry for each pair of groups cost little beside a pass.
pub fn has_few_pairs(link_count: Size, group_count: Size) -> Bool {
  group_count <= 1024 and group_count * group_count * part_count <= link_count
}

// Of the links between two groups, only the cheapest can be chosen. This returns those, and a few
// others, since each part of the input keeps its own cheapest in each direction.
pub fn cheapest_by_pair(links: [Link], groups: Grouping) -> Edges {
  claim if fits(links, groups.labels, groups.count) {
    every edge: Edge {
      if result.has(edge) { is_between(edge, links, 0, groups.labels) }
    }
  }

  claim if fits(links, groups.labels, groups.count) {
    every edge: Edge {
      if is_between(edge, links, 0, groups.labels) {
        any kept: Edge { result.has(kept) and kept.stands_in_for(edge) }
      }
    }
  }

  part_size = links.size.ceil_div(part_count)
  parts = parallel.map(
    List.filled_by(links.size.ceil_div(part_size), part => part * part_size),
    first => cheapest_in(links[first..].first_items(part_size), first, groups.labels, groups.count),
  )

  prove if fits(links, groups.labels, groups.count) {
    every edge: Edge {
      if is_between(edge, links, 0, groups.labels) {
        any kept in parts[edge.position / part_size] { kept.stands_in_for(edge) }
      }
    }
  }

  Edges.of_lists(parts)
}

// The links are between nodes that have labels, and those are below `count`.
pub spec fn fits(links: [Link], labels: [u32], count: Int) -> Bool {
  network.are_sound(labels.size, links) and every label in labels { label < count }
}

simd fn cheapest_in(links: [Link], first: Size, labels: [u32], count: Size) -> List<Edge> {
  require count <= 1024
  claim if fits(links, labels, count) {
    every kept in result { is_between(kept, links, first, labels) }
  }

  claim if fits(links, labels, count) {
    every edge: Edge {
      if is_between(edge, links, first, labels) {
        any kept in result { kept.stands_in_for(edge) }
      }
    }
  }

  // No weight is at least NaN, so a pair's first link is always taken, even if it's infinite.
  var weights = List.filled(count * count, F64.nan()), indexes = List<u32>.filled(count * count, 0)
  for start in 0..links.size by 64 {
    invariant if fits(links, labels, count) {
      is_table(weights, indexes, links.first_items(start), labels, count)
    }

    prefetch_after(links, start)
    for at, link in links[start..].first_items(64) {
      invariant if fits(links, labels, count) {
        is_table(weights, indexes, links[..start + at], labels, count)
      }

      pair = labels[link.from] * count + labels[link.to]
      if not (link.weight >= weights[pair]) {
        (weights[pair], indexes[pair]) = (link.weight, u32(start + at))
      }
    }
  }

  var cheapest = List<Edge>()
  for pair, weight in weights {
    invariant every edge in cheapest {
      first <= edge.position < first + links.size
        and edge == Edge.from_link(links[edge.position - first], edge.position)
    }

    invariant every done in 0..pair {
      weights[done].is_nan()
        or (indexes[done] < links.size
          and first + indexes[done] < 1 << 32
          and cheapest.has(Edge.from_link(links[indexes[done]], u32(first + indexes[done]))))
    }

    if weight.is_nan() { continue }
    cheapest.push(Edge.from_link(links[indexes[pair]], u32(first + indexes[pair])))
  }

  edges.regroup_block(edit cheapest, node => labels[node])
  prove if fits(links, labels, count) {
    every edge: Edge {
      if is_between(edge, links, first, labels) {
        any kept in cheapest { kept.stands_in_for(edge) }
      }
    }
  }

  cheapest.sort_by_int(edge => Int(edge.position))
  cheapest
}

spec fn pair_of(link: Link, labels: [u32], count: Int) -> Int {
  (labels.get(link.from) else 0) * count + (labels.get(link.to) else 0)
}

// Each pair of groups has the weight and the index of the first of its cheapest links, or NaN.
spec fn is_table(weights: [F64], indexes: [u32], links: [Link], labels: [u32], count: Int) -> Bool {
  weights.size == indexes.size
    and (every pair, weight in weights {
      weight.is_nan()
        or (indexes[pair] < links.size
          and links[indexes[pair]].weight == weight
          and pair_of(links[indexes[pair]], labels, count) == pair)
    })
    and (every at, link in links {
      pair = pair_of(link, labels, count)
      0 <= pair < weights.size
        and (weights[pair] < link.weight or (weights[pair] == link.weight and indexes[pair] <= at))
    })
}
