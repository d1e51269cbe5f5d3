// The links that are still in play, kept in blocks that each thread can filter by itself.

import parallel
import ./network { Link, key_of }
import ./sampling
import ./sorting

// A link between two groups. `key` stands for its weight, and `position` is its place in the input.
pub data Edge { key: Int, position: u32, from: u32, to: u32 }

// Lighter edges go first, and equal ones go by position, so no two links ever tie.
pub fn Edge.is_before(self, other: Edge) -> Bool {
  claim result == (@key < other.key or (@key == other.key and @position < other.position))

  (@key < other.key) | ((@key == other.key) & (@position < other.position))
}

pub fn sorted(edges: [Edge]) -> List<Edge> {
  sorting.order_of(edges.map(edge => edge.key), edges.map(edge => edge.position))
    .map(at => edges[at])
}

// How finely the work is divided, which never changes an answer. Tests make it fine, so that small
// networks are divided as large ones are.
pub data Grain {
  // The input is read in blocks of 2^block_bits links, which fit in one core's cache.
  block_bits: Int where 0 <= it <= 16 = 16,
  // A table of picks for 2^table_bits groups fits there too.
  table_bits: Int where 0 <= it <= 16 = 16,
  // A tile is a range of 2^tile_bits nodes, which one thread works on by itself.
  tile_bits: Int where 0 <= it <= 20 = 18,
}

pub fn Grain.block_size(self) -> Size { 1 << @block_bits }

// Tiles are made larger if there would be over a thousand, since work is filed by tile.
pub fn Grain.tile_shift(self, node_count: Size) -> Size {
  max(@tile_bits, node_count.bit_width() - 10)
}

// No edge has both ends in one group. The order of the edges means nothing, but those of a block
// have to share the high 16 bits of their positions.
pub data Edges { blocks: List<List<Edge>> }

// Divides edges into such blocks, which are few if the edges are in order of position.
pub fn blocks_of(edges: [Edge]) -> List<List<Edge>> {
  edges.chunks_by(edge => edge.position >> 16).map(block => copy block)
}

// Each node starts as a group of its own.
pub inline fn Edge.from_link(link: Link, position: u32) -> Edge {
  Edge { key: key_of(link.weight), position, from: link.from, to: link.to }
}

pub fn Edge.of(links: [Link], position: Size) -> Edge {
  Edge.from_link(links[position], u32(position))
}

fn Edge.is_outgoing(self) -> Bool { @from != @to }

// Returns those of `edge_at(0..count)` that pass a test. The test is hard to predict, so its
// results are collected without a branch.
inline fn select(
  count: Size,
  edge_at: fn(Int) -> Edge,
  should_keep: fn(Edge) -> Bool,
) -> List<Edge> {
  var passed = List<u32>.filled(count, 0), kept = 0
  for at in 0..count {
    passed[kept] = u32(at)
    kept += Int(should_keep(edge_at(at)))
  }

  passed[..kept].map(at => edge_at(at))
}

pub fn Edges.count(self) -> Size { @blocks.sum(block => block.size) }

// Returns a copy of about the `wanted` lightest edges, and at least one.
pub fn Edges.lightest(self, wanted: Size) -> Edges {
  var starts = List<Int>(), total = 0
  for block in @blocks {
    starts.push(total)
    total += block.size
  }

  pivot = sampling.pivot(total, wanted, at => {
    block = starts.partition_point(start => start <= at) - 1
    @blocks[block][at - starts[block]]
  })

  blocks = parallel.map(
    @blocks,
    block => select(block.size, at => block[at], edge => not pivot.is_before(edge)),
  )
  Edges { blocks }
}

// Moves each edge's ends to their new groups, and discards the edges that are then inside one.
pub fn Edges.relabel(edit self, labels: [u32]) { @regroup(group => labels[group]) }

pub inline fn Edges.regroup(edit self, group_of: pure fn(u32) -> u32) {
  @blocks.parallel_each((_, edit block) => regroup_block(edit block, group_of))
  @blocks.retain(block => not block.is_empty())
}

pub simd fn regroup_block(edit block: List<Edge>, group_of: fn(u32) -> u32) {
  // The lookups have a short loop to themselves, so that many cache misses overlap.
  for edit edge in block {
    (edge.from, edge.to) = (group_of(edge.from), group_of(edge.to))
  }

  var kept = 0
  for at in 0..block.size {
    edge = block[at]
    block[kept] = edge
    kept += Int(edge.is_outgoing())
  }

  should_shrink = kept < block.size / 2
  block.truncate(kept)
  if should_shrink { block.shrink_to_fit() }
}
