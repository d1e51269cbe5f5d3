// A slow and obvious version of the lasting clusters, written from the rules in README.md. It cuts
// the input's links at every threshold, and calls nothing of the package's.

import ./plain
import ../core/network { Link }

// `entries` has the weight at which each member entered.
pub data Candidate {
  entries: Map<u32, F64>,
  start: F64,
  end: F64 = F64.infinity(),
  score: F64 = 0.0,
}

pub fn Candidate.members(self) -> List<u32> { @entries.keys().sorted() }

pub fn Candidate.overlaps(self, nodes: [u32]) -> Bool { nodes.any(node => @entries.has(node)) }

// Returns every candidate, in order of their starts and then of the lowest nodes that they start
// with.
pub fn candidates(
  node_count: Size,
  links: [Link],
  least_size: Int,
  resolution: F64,
) -> List<Candidate> {
  var thresholds =
    links.map(link => max(link.weight, resolution)).filter(weight => weight.is_finite()).sorted()
  thresholds.dedup()

  var all = List<Candidate>()
  for threshold in thresholds {
    for nodes in clusters_at(node_count, links, threshold) {
      if nodes.size >= least_size { add_large_cluster(edit all, nodes, threshold) }
    }
  }

  for edit one in all {
    for entry in one.entries.values() { one.score += resolution / entry - resolution / one.end }
  }

  all
}

fn clusters_at(node_count: Size, links: [Link], threshold: F64) -> List<List<u32>> {
  lowest = plain.lowest_joined(node_count, links.filter(link => link.weight <= threshold))
  var clusters = Map<Int, List<u32>>()
  for node, name in lowest { clusters.get_or_insert(name, []).push(u32(node)) }
  clusters.values()
}

fn add_large_cluster(edit all: List<Candidate>, nodes: [u32], threshold: F64) {
  inside = List
    .filled_by(all.size, at => at)
    .filter(at => not all[at].end.is_finite() and all[at].overlaps(nodes))
  if inside is [only] {
    for node in nodes { _ = all[only].entries.get_or_insert(node, threshold) }
    return
  }

  for at in inside { all[at].end = threshold }
  all.push(Candidate { entries: Map.of(nodes, node => (node, threshold)), start: threshold })
}

// The candidates that the one exception leaves.
pub fn eligible(all: [Candidate]) -> List<Candidate> {
  ended = all.filter(one => one.end.is_finite())
  if all.size > 1 and ended.size == all.size - 1 { ended } else { copy all }
}

// Returns the chosen candidates, in order of their lowest nodes.
pub fn choose(all: [Candidate]) -> List<Candidate> {
  var chosen = List<Candidate>()
  for one in eligible(all) {
    if one.score < total_score(chosen.filter(other => other.overlaps(one.members()))) { continue }
    chosen.retain(other => not other.overlaps(one.members()))
    chosen.push(one)
  }

  chosen.sorted_by(one => one.members()[0])
}

fn total_score(chosen: [Candidate]) -> F64 {
  var total = 0.0
  for one in chosen { total += one.score }
  total
}

// Tries every choice of candidates that share no node.
pub fn best_total(all: [Candidate]) -> F64 {
  decreases all.size

  last = all.last() else return 0.0
  rest = all[..all.size - 1]
  max(
    best_total(rest),
    last.score + best_total(rest.filter(one => not one.overlaps(last.members()))),
  )
}

// A member goes if it and all that entered as late, or later, are within the percentage.
pub fn trimmed(chosen: [Candidate], trim: Int) -> List<Candidate> {
  chosen
    .map(one => {
      var entries = copy one.entries
      entries.retain(
        (_, entry) => 100 * one.entries.count((_, other) => other >= entry)
          > trim * one.entries.size
      )
      Candidate { ..one, entries }
    })
    .sorted_by(one => one.members()[0])
}
