// Finds the lasting clusters of ten million nodes in a chain, whose hierarchy is as deep or as wide
// as one can be. The times go to standard error.

import forest { Forest, LastingCluster, LastingClusters }
import ../chains { chain }
import ../ties { Inside }
import ../../bench/timing { logged }

const node_count = 10_000_000

fn main() -> u8 {
  // The pairs join one at a time.
  deep = forest_of(at => if at % 2 == 0 { 1.0 } else { F64(at + 3) })

  // The pairs all join at once.
  wide = forest_of(at => if at % 2 == 0 { 1.0 } else { 4.0 })

  // One candidate takes in the nodes one at a time.
  growing = forest_of(at => F64(at + 1))
  results = [
    are_pairs(logged("deep", () => deep.lasting_clusters(2, 1.0)), deep_end),
    are_pairs(logged("deep, trimmed", () => deep.trimmed_clusters(2, 1.0, 50)), deep_end),
    are_pairs(logged("wide", () => wide.lasting_clusters(2, 1.0)), _ => 4.0),
    is_harmonic(logged("growing", () => growing.lasting_clusters(2, 1.0)), node_count),
    is_harmonic(logged("growing, trimmed", () => growing.trimmed_clusters(2, 1.0, 10)), 9_000_000),
    Inside.all.all(inside => outer_wins_tie(inside)),
  ]

  Log.line("right: {results}")
  u8(results.has(false))
}

// Connects a chain of all the nodes, whose weights go by their positions.
fn forest_of(weight_at: fn(Size) -> F64) -> Forest {
  forest.connect(node_count, chain(List.filled_by(node_count - 1, at => weight_at(at))))
}

// Each of these chains has six or ten million nodes.
fn outer_wins_tie(inside: Inside) -> Bool {
  links = ties.links(inside, node_count / 10, 1, 0.0)
  found = forest.connect(links.size + 1, links)
  logged("{inside}, tied", () => found.lasting_clusters(2, 1.0)).count == 2
}

fn deep_end(pair: Size) -> F64 { F64(2 * max(pair, 1) + 2) }

fn are_pairs(made: LastingClusters, end_of: fn(Size) -> F64) -> Bool {
  if made.count != node_count / 2 or made.clusters.size != made.count { return false }
  for pair, one in made.clusters {
    is_right = one.members == [u32(2 * pair), u32(2 * pair + 1)]
      and one.members.all(node => made.labels[node] == u32(pair))
      and one.start == 1.0
      and one.end == end_of(pair)
      and (one.score - (2.0 - 2.0 / one.end)).abs() < 1e-15
    if not is_right { return false }
  }

  made.noise.is_empty()
    and made.clusters[0] == LastingCluster { members: [0, 1], start: 1.0, end: 4.0, score: 1.5 }
}

// Node 0 enters at 1, and every other node at its own number. The first `size` are members.
fn is_harmonic(made: LastingClusters, size: Size) -> Bool {
  var score = 1.0
  for node in 1..node_count { score += 1.0 / F64(node) }
  nodes = List.filled_by(node_count, node => u32(node))
  made.clusters is [only]
    and only.members == nodes[..size]
    and made.noise == nodes[size..]
    and (only.score - score).abs() < 1e-9
}
