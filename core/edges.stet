// The links that are still in play, kept in blocks that each thread can filter by itself.

import parallel
import ./network { Link, key_of }

// A link between two groups. `key` stands for its weight, and `position` is its place in the input.
pub data Edge { key: Int, position: u32, from: u32, to: u32 }

// Lighter edges go first, and equal ones go by position, so no two links ever tie.
pub fn Edge.is_before(self, other: Edge) -> Bool {
  claim result == (@key < other.key or (@key == other.key and @position < other.position))

  (@key < other.key) | ((@key == other.key) & (@position < other.position))
}

// How finely the work is divided, which never changes an answer. Tests make it fine, so that small
// networks are divided as large ones are.
pub data Grain {
  // A block of this many edges and a sorted copy of it fit in one core's cache together.
  block_size: Int where 1 <= it <= 1 << 20 = 1 << 15,
  // Groups are divided into at most 2^range_bits ranges, and one thread picks for each.
  range_bits: Int where 0 <= it <= 10 = 8,
}

// No edge has both ends in one group. The order of the edges means nothing.
pub data Edges { blocks: List<List<Edge>> }

// Each node starts as a group of its own, so only links from a node to itself are left out.
pub fn Edges.of(links: [Link], grain: Grain) -> Edges {
  blocks = parallel.filled_by(links.size.ceil_div(grain.block_size), block => {
    first = block * grain.block_size
    var edges = List<Edge>()
    for at, link in links.chunk_up_to(block, grain.block_size) {
      if link.from != link.to { edges.push(edge_of(link, first + at)) }
    }

    edges
  })

  Edges { blocks }
}

fn edge_of(link: Link, position: Size) -> Edge {
  Edge { key: key_of(link.weight), position: u32(position), from: link.from, to: link.to }
}

pub fn Edges.count(self) -> Size { @blocks.sum(block => block.size) }

// Moves each edge's ends to their new groups, and discards the edges that are then inside one.
pub fn Edges.relabel(edit self, labels: [u32]) {
  @blocks.parallel_each((_, edit block) => {
    var kept = 0
    for at in 0..block.size {
      edge = Edge { ..block[at], from: labels[block[at].from], to: labels[block[at].to] }
      block[kept] = edge
      kept += Int(edge.from != edge.to)
    }

    block.truncate(kept)
  })
}

// Hands the edges to `f` in blocks that are full again, on all threads, and returns its results.
// Without this, blocks that had nearly emptied would cost more than the edges in them.
pub fn Edges.map_full_blocks<T: Owned>(
  take self,
  grain: Grain,
  f: pure fn(take List<Edge>) -> T,
) -> List<T> {
  var runs = List<List<List<Edge>>>(), run = List<List<Edge>>(), run_size = 0
  for block in take @blocks {
    run_size += block.size
    run.push(block)
    if 4 * run_size >= 3 * grain.block_size {
      runs.push(run.take())
      run_size = 0
    }
  }

  if run_size > 0 { runs.push(run) }
  parallel.map_parts(edit runs, List.filled_by(runs.size + 1, at => at), (_, edit part) => {
    f(joined(part[0].take()))
  })
}

fn joined(take blocks: List<List<Edge>>) -> List<Edge> {
  if blocks.size == 1 { blocks.remove(0) } else { blocks.flatten() }
}
