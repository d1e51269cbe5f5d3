// Passes over the input, each of which copies just the links that the next rounds need.

import parallel
import ./edges { Edge, Edges, Grain }
import ./giant
import ./merging { Grouping }
import ./network { Link, Problem, weight_of }

// How many links ahead a pass asks for memory.
const lead = 128

// The links up to `last` in the order of edges, and any that tie with it in its block. Going to the
// block's end lets each link be tested by its weight alone.
pub data Limit { last: Edge? }

pub const no_limit = Limit { last: none }

// A link of the block at `first` is within the limit if it's no heavier than this.
fn Limit.heaviest(self, first: Size) -> F64 {
  last = @last else return F64.infinity()
  weight = weight_of(last.key)
  if first <= last.position {
    weight
  } else if weight > -F64.infinity() {
    weight_of(last.key - 1)
  } else {
    F64.nan()
  }
}

// The links within a limit, apart from any from a node to itself. This is the first pass, so it
// checks every link too.
pub fn checked(node_count: Size, links: [Link], limit: Limit, grain: Grain) -> Edges fails Problem {
  blocks = parallel.filled_by(links.size.ceil_div(grain.block_size()), block => {
    heaviest = limit.heaviest(block * grain.block_size())
    check_block(node_count, links, block, grain, (_, link) => link.weight <= heaviest)
  })

  Edges { blocks }
}

// The same, for the links that pass a test, which is given each one's position too.
pub inline fn checked_where(
  node_count: Size,
  links: [Link],
  grain: Grain,
  should_keep: pure fn(Size, Link) -> Bool,
) -> Edges fails Problem {
  blocks = parallel.filled_by(
    links.size.ceil_div(grain.block_size()),
    block => check_block(node_count, links, block, grain, should_keep),
  )

  Edges { blocks }
}

simd fn check_block(
  node_count: Size,
  links: [Link],
  block: Size,
  grain: Grain,
  should_keep: fn(Size, Link) -> Bool,
) -> List<Edge> fails Problem {
  first = block * grain.block_size()
  part = links.chunk_up_to(block, grain.block_size())
  var passed = List<u32>.filled(part.size, 0), count = 0
  for at, link in part {
    part.prefetch(at + lead)
    link.check(node_count, first + at)
    passed[count] = u32(at)
    count += Int(should_keep(first + at, link))
  }

  outgoing(part, first, passed[..count], node => node)
}

// The links within a limit that are between two groups. None of those may be lighter than
// `lightest`, which saves looking up the links that are.
pub fn between(
  links: [Link],
  groups: Grouping,
  lightest: F64,
  limit: Limit,
  grain: Grain,
) -> Edges {
  labels = groups.labels[..]
  largest = if limit.last is none { giant.largest_group(labels) } else { none }
  blocks = parallel.filled_by(links.size.ceil_div(grain.block_size()), block => {
    first = block * grain.block_size()
    part = links.chunk_up_to(block, grain.block_size())
    heaviest = limit.heaviest(first)
    passed = if largest is some(inside) {
      select(part, link => not (inside.has(link.from) & inside.has(link.to)))
    } else {
      select(part, link => (lightest <= link.weight) & (link.weight <= heaviest))
    }

    outgoing(part, first, passed, node => labels[node])
  })

  Edges { blocks }
}

// The indexes of the links that pass a test. The test is hard to predict, so its results are
// collected without a branch.
simd fn select(links: [Link], should_keep: fn(Link) -> Bool) -> List<u32> {
  var passed = List<u32>.filled(links.size, 0), count = 0
  for at, link in links {
    links.prefetch(at + lead)
    passed[count] = u32(at)
    count += Int(should_keep(link))
  }

  passed.truncate(count)
  passed
}

// Makes edges of the links at these indexes of a block, if their ends are in different groups.
simd fn outgoing(
  links: [Link],
  first: Size,
  indexes: [u32],
  group_of: fn(u32) -> u32,
) -> List<Edge> {
  // The lookups have a short loop to themselves, so that many cache misses overlap.
  ends = indexes.map(at => (group_of(links[at].from), group_of(links[at].to)))
  var kept = List<u32>.filled(ends.size, 0), count = 0
  for at, (from, to) in ends {
    kept[count] = u32(at)
    count += Int(from != to)
  }

  kept[..count].map(at => Edge {
    key: network.key_of(links[indexes[at]].weight),
    position: u32(first + indexes[at]),
    from: ends[at].0,
    to: ends[at].1,
  })
}

// How many parts of the input each get a table of pairs.
const part_count = 32

// Whether tables with an entry for each pair of groups cost little beside a pass.
pub fn has_few_pairs(link_count: Size, group_count: Size) -> Bool {
  group_count <= 1024 and group_count * group_count * part_count <= link_count
}

// Of the links between two groups, only the cheapest can be chosen. This returns those, and a few
// others, since each part of the input keeps its own cheapest in each direction.
pub fn cheapest_by_pair(links: [Link], groups: Grouping) -> Edges {
  part_size = links.size.ceil_div(part_count)
  parts = parallel.map(
    List.filled_by(links.size.ceil_div(part_size), part => part * part_size),
    first => cheapest_in(links[first..].first_items(part_size), first, groups.labels, groups.count),
  )

  Edges { blocks: parts.flat_map(part => edges.blocks_of(part)) }
}

simd fn cheapest_in(links: [Link], first: Size, labels: [u32], count: Size) -> List<Edge> {
  require count <= 1024

  // No weight is at least NaN, so a pair's first link is always taken, even if it's infinite.
  var weights = List.filled(count * count, F64.nan()), indexes = List<u32>.filled(count * count, 0)
  for at, link in links {
    links.prefetch(at + lead)
    pair = labels[link.from] * count + labels[link.to]
    if not (link.weight >= weights[pair]) {
      (weights[pair], indexes[pair]) = (link.weight, u32(at))
    }
  }

  var cheapest = List<u32>()
  for pair, weight in weights {
    if not weight.is_nan() { cheapest.push(indexes[pair]) }
  }

  cheapest.sort()
  outgoing(links, first, cheapest, node => labels[node])
}
