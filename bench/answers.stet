// Everything that the package says about one network, to check or to compare between runs.

import forest { Branch, Clusters, Forest, LastingClusters, Link }
import math
import ./plain

pub data Answers {
  found: Forest,
  chosen: List<u32>,
  total_weight: F64,
  branches: List<(Branch, Branch)>,
  threshold: F64,
  at_threshold: Cut,
  wanted_count: Size,
  into_count: Cut,
  lasting: LastingClusters,
  trimmed: LastingClusters,
}

pub data Cut { clusters: Clusters, members: List<List<u32>> }

fn Cut.of(clusters: Clusters) -> Cut { Cut { clusters, members: clusters.members() } }

// `cut` is the forest's cut at `threshold`. The cut into a count takes in most of the history.
pub fn Answers.of(
  take found: Forest,
  threshold: F64,
  cut: Clusters,
  take lasting: LastingClusters,
  take trimmed: LastingClusters,
) -> Answers {
  wanted_count = found.tree_count() + found.merges.size / 8
  Answers {
    chosen: found.links(),
    total_weight: found.total_weight(),
    branches: found.branches(),
    threshold,
    at_threshold: Cut.of(cut),
    wanted_count,
    into_count: Cut.of(
      found.cut_into(wanted_count) else panic("the history has this many clusters")
    ),
    lasting,
    trimmed,
    found,
  }
}

// Names the answers that aren't the plain versions'. `chosen` are the links that Kruskal chose.
pub fn Answers.mistakes(self, node_count: Size, links: [Link], chosen: [u32]) -> List<Text> {
  history = plain.history(node_count, links, chosen)
  var total = math.ExactSum.new()
  for at in chosen { total.add(links[at].weight) }
  light = links.filter(link => link.weight <= @threshold)
  cheapest = chosen.first_items(node_count - @wanted_count).map(at => links[at])

  var wrong = List<Text>()
  if @chosen != chosen { wrong.push("the links") }
  if @total_weight != total.value() { wrong.push("the total") }
  if @found.tree_count() != node_count - chosen.size { wrong.push("the count of trees") }
  if @found.merges != history.merges { wrong.push("the history") }
  if @branches != history.branches { wrong.push("the branches") }
  if not @at_threshold.matches(plain.cut(node_count, light)) { wrong.push("the cut") }
  if not @into_count.matches(plain.cut(node_count, cheapest)) { wrong.push("the cut into a count") }
  wrong
}

fn Cut.matches(self, expected: plain.Cut) -> Bool {
  @clusters.count == expected.members.size
    and @clusters.labels == expected.labels
    and @members == expected.members
}

pub fn Answers.digest(self) -> u64 {
  var hash = @total_weight.bits()
  for position in @chosen { mix(edit hash, position) }
  for merge in @found.merges {
    mix(edit hash, merge.weight.bits())
    for number in [merge.link, merge.kept, merge.absorbed, merge.size] { mix(edit hash, number) }
  }

  for (kept, absorbed) in @branches {
    mix(edit hash, code_of(kept))
    mix(edit hash, code_of(absorbed))
  }

  @at_threshold.mix_into(edit hash)
  @into_count.mix_into(edit hash)
  mix_lasting(edit hash, @lasting)
  mix_lasting(edit hash, @trimmed)
  hash
}

fn mix_lasting(edit hash: u64, lasting: LastingClusters) {
  for label in lasting.labels { mix(edit hash, label else u32.max_value()) }
  for node in lasting.noise { mix(edit hash, node) }
  for one in lasting.clusters {
    for number in [one.start, one.end, one.score] { mix(edit hash, number.bits()) }
    for node in one.members { mix(edit hash, node) }
  }
}

fn Cut.mix_into(self, edit hash: u64) {
  mix(edit hash, u64(@clusters.count))
  for label in @clusters.labels { mix(edit hash, label) }
  for nodes in @members {
    mix(edit hash, u64(nodes.size))
    for node in nodes { mix(edit hash, node) }
  }
}

fn code_of(branch: Branch) -> u64 {
  match branch {
    :node(node) => 2 * u64(node)
    :merge(at) => 2 * u64(at) + 1
  }
}

fn mix(edit hash: u64, number: u64) {
  hash = (hash.rotate_left(23) ^ number) *% 0x9e37_79b9_7f4a_7c15
}
