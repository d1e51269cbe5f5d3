// Makes large networks, which are the same on every run.

import forest { Link }
import parallel
import random

pub type Shape =
  // Random ends and weights, so every lookup misses the cache.
  | scattered
  // The same with four weights, so nearly every choice is a tie.
  | tied
  // Each node is linked to nodes near it on a square grid, as in a road map or a picture.
  | mesh
  // A mesh with four weights, which a tile compares by their high halves alone.
  | tied_mesh
  // A mesh whose weights differ only in their low halves, if at all.
  | close_mesh
  // One path whose weights rise, which gives pointer jumping its longest chain.
  | chain
  // Every link touches one node, so one range of groups gets most of the work.
  | star
  // Most links, and all of the light ones, are among a hundredth of the nodes.
  | dense_core
  // The light links make 20 clumps, so the heavy ones go through a table of pairs.
  | clumps

pub fn make(shape: Shape, node_count: Size, link_count: Size) -> List<Link> {
  require node_count > 0

  width = node_count.isqrt()
  parallel.filled_by(link_count, at => {
    var rng = random.stream(1, at)
    weight = rng.float()
    one = rng.below(node_count)
    other = rng.below(node_count)
    in_order = Int(i128(at) * node_count / link_count)
    neighbor = (in_order + mesh_step(at, width)) % node_count
    match shape {
      :scattered => link(one, other, weight)
      :tied => link(one, other, (4.0 * weight).floor())
      :mesh => link(in_order, neighbor, weight)
      :tied_mesh => link(in_order, neighbor, (4.0 * weight).floor())
      :close_mesh => link(in_order, neighbor, 1.0 + (16.0 * weight).floor() * F64.epsilon())
      :chain => link(in_order, (in_order + 1) % node_count, F64(at))
      :star => link(node_count / 2, one, weight)
      :dense_core if at % 4 == 0 => link(one, other, 1.0 + weight)
      :dense_core => link(one / 100, other / 100, weight)
      :clumps if one % 20 == other % 20 => link(one, other, weight)
      :clumps => link(one, other, 2.0 + (5000.0 * weight).floor())
    }
  })
}

fn mesh_step(at: Size, width: Size) -> Size { [1, width][at % 2] + at / 2 % 3 * (at % 2) }

fn link(from: Int, to: Int, weight: F64) -> Link { Link { from: u32(from), to: u32(to), weight } }
