// Finds whether a network is local, as a map, a mesh or a picture usually is, and contracts its
// tiles if so.
//
// A tile is a range of nodes. In a local network, nearly every link is between two nodes of a tile,
// and is listed among others of that tile. One thread can then run most of the tile's rounds by
// itself, straight from the input. The other links are remote: each is between two tiles, or is
// listed among another tile's links.

part proofs/tiling

import parallel
import ./buckets { Buckets, Entry }
import ./edges { Edge, Edges, Grain, Shift, edge_at }
import ./joining
import ./network { Link, Problem }
import ./progress { View, positions_in }
import ./sampling
import ./scanning
import ./tile { Contracted, Stub }

// The input is divided into pieces of 2^piece_bits links. Each has a home, which is the tile that
// its links probably belong to, and `pieces` has them by their homes.
pub type Tiling {
  pub readonly shift: Shift,
  count: Size,
  piece_bits: Int where 0 <= it <= 16,
  homes: List<u32>,
  pieces: Buckets<u32>,
}
  claim every piece, home in @homes {
    home < @count and any listed in @pieces.contents(home) { listed == piece }
  }
  claim every home in 0..@count { is_rising(@pieces.contents(home)) }

// It has a tile for every node, and a home for every link.
pub spec fn Tiling.is_for(self, node_count: Int, link_count: Int) -> Bool {
  (@count - 1) << @shift < node_count <= @count << @shift
    and link_count <= @homes.size << @piece_bits
}

// Each tile has a batch, of links with both ends in that tile.
pub spec fn are_in_tiles(batches: [List<u32>], links: [Link], shift: Shift) -> Bool {
  every tile, batch in batches {
    every position in batch {
      position < links.size
        and links[position].from >> shift == tile
        and links[position].to >> shift == tile
    }
  }
}

// With more links for each node than this, it's quicker to let the heavy ones wait.
const max_links_per_node = 6

// Returns none if the network isn't local, or is too small or too dense for tiles to help. The
// links needn't have been checked.
pub fn Tiling.of(node_count: Size, links: [Link], grain: Grain) -> Tiling? {
  claim if result is some(tiling) {
    tiling.is_for(node_count, links.size) and tiling.shift == grain.tile_shift(node_count)
  }

  shift = grain.tile_shift(node_count)
  count = node_count.ceil_div(1 << shift)
  if count < 4 or not 0 < links.size <= max_links_per_node * node_count { return none }

  // A tile numbers its links in 32 bits, and may have a stub for both ends of every remote link.
  if links.size >= 1 << 31 { return none }

  // A piece has a 64th as many links as a tile has nodes. One that spans two tiles has just one
  // home, so larger pieces would make more remote links. Smaller ones would cost more to list and
  // visit.
  piece_bits = (shift - 6).clamp(0, grain.block_bits)
  homes = parallel.filled_by(links.size.ceil_div(1 << piece_bits), piece => {
    own = links.chunk_up_to(piece, 1 << piece_bits)
    min(own[own.size / 2].from >> shift, u32(count - 1))
  })

  pieces = pieces_by_home(homes, count)

  for home in 0..count {
    if pieces.get(home).size << piece_bits > (2 * max_links_per_node) << shift { return none }
  }

  tiling = Tiling { shift, count, piece_bits, homes, pieces }
  sample = sampling.indexes(links.size, 512)
  if 4 * sample.count(at => tiling.is_remote(at, links[at])) > sample.size { none } else { tiling }
}

fn pieces_by_home(homes: [u32], count: Size) -> Buckets<u32> {
  require homes.size < 1 << 32
  claim every piece, home in homes {
    home < count and any listed in result.contents(home) { listed == piece }
  }

  claim every home in 0..count { is_rising(result.contents(home)) }

  proof buckets.buckets_keep_order(buckets.entries_of(homes, 1, piece_entry), piece => Int(piece))
  Buckets.of(count, u32(0), homes, 1, piece_entry)
}

fn piece_entry(piece: Size, home: u32, _side: Size) -> Entry<u32> {
  Entry { bucket: home, item: u32.wrap(piece) }
}

// A position that has no piece counts as remote, so that claims can ask about any.
inline fn Tiling.is_remote(self, position: Size, link: Link) -> Bool {
  home = @homes.get(position >> @piece_bits) else return true
  first = home <<% @shift
  ((link.from ^ first) | (link.to ^ first)) >> @shift != 0
}

// What's left for rounds on the whole network, and the links that were chosen in each tile. `view`
// has each node's group, for proofs.
pub data Remainder {
  edges: Edges,
  group_count: Size,
  chosen: List<List<u32>>,
  view: ProofOnly<View>,
}

// This is the first pass over the links, so it checks them too.
internal fn Tiling.contract(self, node_count: Size, links: [Link], grain: Grain) -> Remainder
    fails Problem {
  proved require @is_for(node_count, links.size) and node_count < 1 << 32 and links.size < 1 << 32
  claim succeeds == network.are_sound(node_count, links)
  claim if fails problem { network.is_first_problem(problem, node_count, links, 0) }
  claim if succeeds {
    identical(result.view.links, links)
      and result.view.is_whole()
      and result.view.is_all_in(result.edges)
      and result.view.is_right(positions_in(result.chosen))
  }

  claim if succeeds {
    are_in_tiles(result.chosen, links, @shift) and node_count <= result.chosen.size << @shift
  }

  remotes = @checked_remotes(node_count, links, grain)
  proof remotes_leave_home(self, node_count, links, remotes)
  tiles = @contract_tiles(node_count, links, remotes)
  gather(tiles, remotes, @shift, proof_only(View.of(node_count, links)))
}

fn Tiling.checked_remotes(self, node_count: Size, links: [Link], grain: Grain) -> Edges
    fails Problem {
  claim succeeds == network.are_sound(node_count, links)
  claim if fails problem { network.is_first_problem(problem, node_count, links, 0) }
  claim if succeeds {
    every edge: Edge {
      result.has(edge)
        == (scanning.is_among(edge, links, 0) and @is_remote(edge.position, links[edge.position]))
    }
  }

  blocks = parallel.filled_by(links.size.ceil_div(grain.block_size()), block => {
    scanning.check_block(node_count, links, block, grain, (at, link) => @is_remote(at, link))
  })

  Edges { blocks }
}

fn Tiling.contract_tiles(
  self,
  node_count: Size,
  links: [Link],
  remotes: Edges,
) -> List<Contracted> {
  proved require @has_remotes(remotes, node_count, links)
  claim are_contracted(result, remotes, @shift, node_count, links)

  stubs = parallel.map(remotes.blocks, block => stubs_of(block.edges, @shift, @count))
  all: ProofOnly<Edges> = proof_only(remotes)
  tiles = parallel.filled_by(@count, home => @contract_tile(home, node_count, links, stubs, all))
  proof tiles_cover_links(self, node_count, links, remotes, tiles)
  tiles
}

fn Tiling.contract_tile(
  self,
  home: Size,
  node_count: Size,
  links: [Link],
  filed: [Buckets<Stub>],
  remotes: ProofOnly<Edges>,
) -> Contracted {
  proved require home < @count
    and @has_remotes(remotes, node_count, links)
    and filed.size == remotes.blocks.size
  proved require every at, own in filed {
    are_stubs(own.contents(home), remotes.blocks[at].edges, @shift, home)
  }

  claim @is_contracted(result, home, remotes, node_count, links)

  first = home << @shift
  size = min(1 << @shift, node_count - first)
  stubs = filed.flat_map(own => copy own.get(home))

  piece_starts = @pieces.get(home).map(piece => Int(piece) << @piece_bits)
  proof stubs_of_all_blocks(filed, remotes, @shift, home, stubs)
  proof tile_has_its_links(self, home, node_count, links, remotes, stubs, piece_starts)
  tile.contract(links, u32(first), size, stubs, piece_starts, 1 << @piece_bits)
}

// Numbers all of the tiles' groups in one series, and collects the edges that are between them.
// `start` has each node in a group of its own.
fn gather(
  take tiles: List<Contracted>,
  take remotes: Edges,
  shift: Shift,
  start: ProofOnly<View>,
) -> Remainder {
  proved require start.is_whole()
    and are_contracted(tiles, remotes, shift, start.groups.size, start.links)
  claim identical(result.view.links, start.links)
    and result.view.is_whole()
    and result.view.is_all_in(result.edges)
  claim result.view.is_right(positions_in(result.chosen))
  claim are_in_tiles(result.chosen, start.links, shift)
    and start.groups.size <= result.chosen.size << shift

  // Each tile has numbered its own groups from 0.
  var starts = List<u32>(), group_count = 0
  for done in tiles {
    starts.push(u32(group_count))
    group_count += done.group_count
  }

  if group_count > network.max_count { panic("there are no more groups than nodes") }
  spec (all, between, view) =
    (tiles, remotes, view_of_all(start.links, start.groups.size, tiles, starts, shift))
  proof view_agrees_with_tiles(
    view, start.groups.size, start.links, all, between, starts, group_count, shift,
  )

  remotes.regroup(node => group_in(tiles, starts, shift, node))
  spec regrouped = remotes
  prove are_regrouped(regrouped, between, view)
  inner = parallel.filled_by(tiles.size, home => left_in(tiles[home], starts[home]))

  spec lefts = inner
  remotes.add_all(inner)
  proof gathered_edges_are_all(view, all, between, starts, shift, regrouped, lefts, remotes)

  chosen = take_chosen(tiles)
  proof gathered_links_are_right(view, all, between, starts, shift, chosen)
  Remainder { edges: remotes, group_count, chosen, view: proof_only(view) }
}

inline fn group_in(tiles: [Contracted], starts: [u32], shift: Shift, node: u32) -> u32 {
  claim if tiles.get(node >> shift) is some(done) and done.knows(node) {
    result == group_among(tiles, starts, shift, node)
  }

  starts[node >> shift] + tiles[node >> shift].group_of(node)
}

fn left_in(done: Contracted, start: u32) -> Edges {
  claim are_left(result, done, start)

  Edges { blocks: edges.blocks_of(done.edges_from(start)) }
}

inline fn take_chosen(take tiles: List<Contracted>) -> List<List<u32>> {
  claim result.size == tiles.size and every at, batch in result { batch == tiles[at].chosen }

  var chosen = List<List<u32>>()
  for done in take tiles { chosen.push(take done.chosen) }
  chosen
}

fn stubs_of(remotes: [Edge], shift: Shift, tile_count: Size) -> Buckets<Stub> {
  claim every home in 0..tile_count { are_stubs(result.contents(home), remotes, shift, home) }

  Buckets.of(tile_count, Stub { node: 0, position: 0, key: 0 }, remotes, 2, (_, edge, side) => {
    node = if side == 0 { edge.from } else { edge.to }
    Entry { bucket: node >> shift, item: Stub { node, position: edge.position, key: edge.key } }
  })
}
