// Finds whether a network is local, as a map, a mesh or a picture usually is, and contracts its
// tiles if so.
//
// A tile is a range of nodes. In a local network, nearly every link is between two nodes of a tile,
// and is listed among others of that tile. One thread can then run most of the tile's rounds by
// itself, straight from the input. The other links are strays.

import parallel
import ./buckets { Buckets, Entry }
import ./edges { Edge, Edges, Grain, Shift }
import ./network { Link, Problem }
import ./sampling
import ./scanning
import ./tile { Stub }

// The input is divided into pieces of 2^piece_bits links. Each has a home, which is the tile that
// its links probably belong to, and `pieces` has them by their homes.
pub type Tiling {
  pub readonly shift: Shift,
  count: Size,
  piece_bits: Int where 0 <= it <= 16,
  homes: List<u32>,
  pieces: Buckets<u32>,
}

// With more links for each node than this, it's quicker to let the heavy ones wait.
const max_links_per_node = 6

// Returns none if the network isn't local, or is too small or too dense for tiles to help. The
// links needn't have been checked.
pub fn Tiling.of(node_count: Size, links: [Link], grain: Grain) -> Tiling? {
  shift = grain.tile_shift(node_count)
  count = node_count.ceil_div(1 << shift)
  if count < 4 or not 0 < links.size <= max_links_per_node * node_count { return none }

  // A tile numbers its links in 32 bits, and may have a stub for both ends of every stray.
  if links.size >= 1 << 31 { return none }

  piece_bits = (shift - 6).clamp(0, grain.block_bits)
  homes = parallel.filled_by(links.size.ceil_div(1 << piece_bits), piece => {
    own = links.chunk_up_to(piece, 1 << piece_bits)
    min(own[own.size / 2].from >> shift, u32(count - 1))
  })

  pieces = Buckets.of(count, u32(0), homes, 1, (piece, home, _) => Entry {
    bucket: home,
    item: u32.wrap(piece),
  })

  for home in 0..count {
    if pieces.get(home).size << piece_bits > (2 * max_links_per_node) << shift { return none }
  }

  tiling = Tiling { shift, count, piece_bits, homes, pieces }
  sample = sampling.indexes(links.size, 512)
  if 4 * sample.count(at => tiling.is_stray(at, links[at])) > sample.size { none } else { tiling }
}

inline fn Tiling.is_stray(self, position: Size, link: Link) -> Bool {
  first = @homes[position >> @piece_bits] <<% @shift
  ((link.from ^ first) | (link.to ^ first)) >> @shift != 0
}

// What's left for rounds on the whole network, and the links that were chosen in each tile.
pub data Remainder { edges: Edges, group_count: Size, chosen: List<List<u32>> }

// This is the first pass over the links, so it checks them too.
pub fn Tiling.contract(self, node_count: Size, links: [Link], grain: Grain) -> Remainder
    fails Problem {
  claim succeeds == network.are_sound(node_count, links)
  claim if fails problem { network.is_first_problem(problem, node_count, links, 0) }

  var strays = scanning.checked_where(node_count, links, grain, (at, link) => @is_stray(at, link))
  stubs = parallel.map(strays.blocks, block => @stubs_of(block.edges))
  var tiles = parallel.filled_by(@count, home => {
    first = home << @shift
    tile.contract(
      links,
      u32(first),
      min(1 << @shift, node_count - first),
      stubs.flat_map(filed => copy filed.get(home)),
      @pieces.get(home).map(piece => Int(piece) << @piece_bits),
      1 << @piece_bits,
    )
  })

  // Each tile has numbered its own groups from 0.
  var starts = List<u32>(), group_count = 0
  for done in tiles {
    starts.push(u32(group_count))
    group_count += done.group_count
  }

  strays.regroup(node => starts[node >> @shift] + tiles[node >> @shift].group_of(node))
  inner = parallel.filled_by(@count, home => edges.blocks_of(tiles[home].edges_from(starts[home])))
  for blocks in take inner { strays.blocks.append(blocks) }
  var chosen = List<List<u32>>()
  for edit done in tiles { chosen.push(done.chosen.take()) }
  Remainder { edges: strays, group_count, chosen }
}

fn Tiling.stubs_of(self, strays: [Edge]) -> Buckets<Stub> {
  Buckets.of(@count, Stub { node: 0, position: 0, key: 0 }, strays, 2, (_, edge, side) => {
    node = if side == 0 { edge.from } else { edge.to }
    Entry { bucket: node >> @shift, item: Stub { node, position: edge.position, key: edge.key } }
  })
}
