// The links that are still in play, kept in blocks that each thread can filter by itself.

import parallel
import ./joining { link_at }
import ./network { Link, key_of, weight_of }
import ./sampling
import ./sorting

// A link between two groups. `key` stands for its weight, and `position` is its place in the input.
pub data Edge { key: Int, position: u32, from: u32, to: u32 }

// Lighter edges go first, and equal ones go by position. Every choice is made by this order, which
// `no_two_links_tie` and `order_is_transitive` show to be a total one.
pub fn Edge.is_before(self, other: Edge) -> Bool {
  claim result == (@key < other.key or (@key == other.key and @position < other.position))

  (@key < other.key) | ((@key == other.key) & (@position < other.position))
}

// Of two different links, just one goes first. If they could tie, groups could pick a cycle, and
// the answer could depend on which thread saw which link first.
pub proof fn no_two_links_tie(a: Edge, b: Edge) {
  require a.position != b.position
  claim a.is_before(b) != b.is_before(a)
}

// So any set of edges has one first edge, in whatever order they're compared.
pub proof fn order_is_transitive(a: Edge, b: Edge, c: Edge) {
  require a.is_before(b), b.is_before(c)
  claim a.is_before(c)
}

// An edge between the same groups makes a later one needless.
pub spec fn Edge.stands_in_for(self, other: Edge) -> Bool {
  @from == other.from and @to == other.to and not other.is_before(self)
}

// Its key stands for a weight that isn't NaN.
pub spec fn Edge.has_weight(self) -> Bool {
  @key > Int.min_value() and not weight_of(@key).is_nan()
}

pub fn sorted(edges: [Edge]) -> List<Edge> {
  claim every edge in result { edges.has(edge) }
  claim every later, edge in result {
    every at in 0..later { not edge.is_before(result[at]) }
  }

  sorting.order_of(edges.map(edge => edge.key), edges.map(edge => edge.position))
    .map(at => edges[at])
}

// How finely the work is divided, which never changes an answer. Tests make it fine, so that small
// networks are divided as large ones are.
pub data Grain {
  // The input is read in blocks of 2^block_bits links, which fit in one core's cache.
  block_bits: Int where 0 <= it <= 16 = 16,
  // A table of picks for 2^table_bits groups fits there too.
  table_bits: Int where 0 <= it <= 16 = 16,
  // A tile is a range of 2^tile_bits nodes, which one thread works on by itself.
  tile_bits: Int where 0 <= it <= 20 = 18,
}

pub fn Grain.block_size(self) -> Size { 1 << @block_bits }

// A block of the input never spans two values of a position's high bits.
pub proof fn input_block_is_block(grain: Grain, block: Int, edges: [Edge]) {
  spec first = block * grain.block_size()

  require block >= 0, every edge in edges { first <= edge.position < first + grain.block_size() }

  claim every edge in edges { edge.position >> 16 == first >> 16 }
}

// A node's tile is its number without this many of its low bits.
pub type Shift = Int where 0 <= it < 32

// Tiles are made larger if there would be over a thousand, since work is filed by tile.
pub fn Grain.tile_shift(self, node_count: Size) -> Shift {
  max(@tile_bits, node_count.bit_width() - 10)
}

// Edges whose positions have the same high 16 bits, which picking leaves out of its offers.
pub type Block { pub readonly high_bits: u16, pub readonly edges: List<Edge> }
  claim every edge in @edges { edge.position >> 16 == @high_bits }

// `position` is any that has the edges' high bits.
internal fn Block.of(position: u32, take edges: List<Edge>) -> Block {
  proved require every edge in edges { edge.position >> 16 == position >> 16 }
  claim result.edges == edges

  Block { high_bits: u16(position >> 16), edges }
}

// No edge has both ends in one group. The order of the edges means nothing.
pub data Edges { blocks: List<Block> }

pub spec fn Edges.has(self, edge: Edge) -> Bool {
  any block in @blocks { block.edges.has(edge) }
}

// Puts the edges of all the lists into blocks.
pub fn Edges.of_lists(lists: [List<Edge>]) -> Edges {
  claim every edge: Edge {
    result.has(edge) == any list in lists { list.has(edge) }
  }

  Edges { blocks: lists.flat_map(list => blocks_of(list)) }
}

pub fn Edges.add_all(edit self, take others: List<Edges>) {
  claim every edge: Edge {
    @has(edge) == ((old self).has(edge) or any other in others { other.has(edge) })
  }

  for other in take others { @blocks.append(take other.blocks) }
}

// Divides edges into blocks, which are few if the edges are in order of position.
pub fn blocks_of(edges: [Edge]) -> List<Block> {
  claim every edge: Edge {
    edges.has(edge) == any block in result { block.edges.has(edge) }
  }

  runs = edges.chunks_by(edge => edge.position >> 16)
  prove every edge in edges {
    any run in runs { run.has(edge) }
  }

  blocks = runs.map(run => Block.of(run[0].position, copy run))
  prove every at, run in runs { blocks[at].edges == run }
  blocks
}

// Each node starts as a group of its own.
pub inline fn Edge.from_link(link: Link, position: u32) -> Edge {
  Edge { key: key_of(link.weight), position, from: link.from, to: link.to }
}

pub fn Edge.of(links: [Link], position: Size) -> Edge {
  Edge.from_link(links[position], u32(position))
}

// The same, for claims, which may ask about any position.
pub spec fn edge_at(links: [Link], position: u32) -> Edge {
  Edge.from_link(link_at(links, position), position)
}

pub inline fn Edge.moved(self, group_of: fn(u32) -> u32) -> Edge {
  Edge { ..self, from: group_of(@from), to: group_of(@to) }
}

fn Edge.is_outgoing(self) -> Bool { @from != @to }

// Returns the edges that don't come after `last`. That's hard to predict, so the results are
// collected without a branch.
fn Block.up_to(self, last: Edge) -> Block {
  claim every edge: Edge {
    result.edges.has(edge) == (@edges.has(edge) and not last.is_before(edge))
  }

  var passed = List<u32>.filled(@edges.size, 0), kept = 0
  for at, edge in @edges {
    invariant every index in passed[..kept] { index < at and not last.is_before(@edges[index]) }
    invariant every done in 0..at {
      last.is_before(@edges[done]) or any index in passed[..kept] { index == done }
    }

    passed[kept] = u32(at)
    kept += Int(not last.is_before(edge))
  }

  Block { high_bits: @high_bits, edges: passed[..kept].map(at => @edges[at]) }
}

pub fn Edges.count(self) -> Size {
  claim (result == 0) == every block in @blocks { block.edges.is_empty() }

  @blocks.sum(block => block.edges.size)
}

// These are some of the edges, and those that are left out come later.
pub spec fn Edges.is_start_of(self, all: Edges) -> Bool {
  every edge: Edge {
    if @has(edge) {
      all.has(edge) and every other: Edge {
        if all.has(other) and not edge.is_before(other) { @has(other) }
      }
    }
  }
}

// Returns a copy of about the `wanted` lightest edges, and at least one.
pub fn Edges.lightest(self, wanted: Size) -> Edges {
  claim result.is_start_of(self)

  var starts = List<Int>(), total = 0
  for block in @blocks {
    starts.push(total)
    total += block.edges.size
  }

  pivot = sampling.pivot(total, wanted, at => {
    block = starts.partition_point(start => start <= at) - 1
    @blocks[block].edges[at - starts[block]]
  })

  light = Edges { blocks: parallel.map(@blocks, block => block.up_to(pivot)) }
  prove every edge: Edge {
    light.has(edge) == (@has(edge) and not pivot.is_before(edge))
  }

  light
}

pub spec fn Edge.relabeled(self, labels: [u32]) -> Edge {
  Edge { ..self, from: labels.get(@from) else 0, to: labels.get(@to) else 0 }
}

pub spec fn Edges.is_relabeling_of(self, before: Edges, labels: [u32]) -> Bool {
  (every was: Edge {
    if before.has(was) {
      was.from < labels.size
        and was.to < labels.size
        and (labels[was.from] == labels[was.to] or @has(was.relabeled(labels)))
    }
  })
    and every edge: Edge {
      if @has(edge) {
        edge.from != edge.to and any was: Edge { before.has(was) and edge == was.relabeled(labels) }
      }
    }
}

// Moves each edge's ends to their new groups, and discards the edges that are then inside one.
pub fn Edges.relabel(edit self, labels: [u32]) {
  claim @is_relabeling_of(old self, labels)

  @regroup(group => labels[group])
}

pub inline fn Edges.regroup(edit self, group_of: pure fn(u32) -> u32) {
  claim every was: Edge {
    if (old self).has(was) {
      was.moved(group_of) returns _
        and (not was.moved(group_of).is_outgoing() or @has(was.moved(group_of)))
    }
  }

  claim every edge: Edge {
    if @has(edge) {
      edge.from != edge.to and any was: Edge { (old self).has(was) and edge == was.moved(group_of) }
    }
  }

  spec before = @blocks
  @blocks.parallel_each((at, edit block) => {
    invariant every done in 0..at {
      is_regrouped(@blocks[done].edges, before[done].edges, group_of)
    }

    regroup_block(edit block.edges, group_of)
  })

  prove every at, block in @blocks {
    every edge in block.edges {
      any was in before[at].edges { (old self).has(was) and edge == was.moved(group_of) }
    }
  }

  @blocks.retain(block => not block.edges.is_empty())
}

spec fn is_regrouped(edges: [Edge], before: [Edge], group_of: fn(u32) -> u32) -> Bool {
  (every was in before {
    was.moved(group_of) returns _
      and (not was.moved(group_of).is_outgoing() or edges.has(was.moved(group_of)))
  })
    and every edge in edges {
      edge.is_outgoing() and any was in before { edge == was.moved(group_of) }
    }
}

pub simd fn regroup_block(edit block: List<Edge>, group_of: fn(u32) -> u32) {
  claim block == (old block).map(edge => edge.moved(group_of)).filter(edge => edge.from != edge.to)

  claim is_regrouped(block, old block, group_of)

  // The lookups have a short loop to themselves, so that many cache misses overlap.
  for at, edit edge in block {
    invariant block.size == (old block).size and block[at..] == (old block)[at..]
    invariant every done in 0..at {
      (old block)[done].moved(group_of) returns _
        and block[done] == (old block)[done].moved(group_of)
    }

    edge = edge.moved(group_of)
  }

  spec moved = block
  prove moved == (old block).map(edge => edge.moved(group_of))
  var kept = 0
  for at in 0..block.size {
    invariant kept <= at and block.size == moved.size and block[at..] == moved[at..]
    invariant block[..kept] == moved[..at].filter(edge => edge.from != edge.to)

    edge = block[at]
    block[kept] = edge
    kept += Int(edge.is_outgoing())
  }

  should_shrink = kept < block.size / 2
  block.truncate(kept)
  prove every edge: Edge { block.has(edge) == (moved.has(edge) and edge.is_outgoing()) }
  if should_shrink { block.shrink_to_fit() }
}
