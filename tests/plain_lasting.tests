// A slow and obvious version of the lasting clusters, written from the rules in NOTES.md. It cuts
// the input's links at every threshold, and calls nothing of the package's.

import ./plain
import ../core/network { Link }

// `entries` has the weight at which each member entered.
pub data Candidate {
  entries: Map<u32, F64>,
  start: F64,
  end: F64 = F64.infinity(),
  score: F64 = 0.0,
}

pub fn Candidate.members(self) -> List<u32> { @entries.keys().sorted() }

pub fn Candidate.overlaps(self, nodes: [u32]) -> Bool { nodes.any(node => @entries.has(node)) }

// Returns every candidate, in order of their starts and then of the lowest nodes that they start
// with.
pub fn candidates(
  node_count: Size,
  links: [Link],
  least_size: Int,
  resolution: F64,
) -> List<Candidate> {
  var thresholds =
    links.map(link => max(link.weight, resolution)).filter(weight => weight.is_finite()).sorted()
  thresholds.dedup()

  var all = List<Candidate>()
  for threshold in thresholds {
    for nodes in clusters_at(node_count, links, threshold) {
      if nodes.size >= least_size { add_large_cluster(edit all, nodes, threshold) }
    }
  }

  for edit one in all {
    for entry in one.entries.values() { one.score += resolution / entry - resolution / one.end }
  }

  all
}

fn clusters_at(node_count: Size, links: [Link], threshold: F64) -> List<List<u32>> {
  lowest = plain.lowest_joined(node_count, links.filter(link => link.weight <= threshold))
  var clusters = Map<Int, List<u32>>()
  for node, name in lowest { clusters.get_or_insert(name, []).push(u32(node)) }
  clusters.values()
}

fn add_large_cluster(edit all: List<Candidate>, nodes: [u32], threshold: F64) {
  inside = List
    .filled_by(all.size, at => at)
    .filter(at => not all[at].end.is_finite() and all[at].overlaps(nodes))
  if inside is [only] {
    for node in nodes { _ = all[only].entries.get_or_insert(node, threshold) }
    return
  }

  for at in inside { all[at].end = threshold }
  all.push(Candidate { entries: Map.of(nodes, node => (node, threshold)), start: threshold })
}
