// Finds the cheapest links that join a network, and turns them into a hierarchy of clusters.
//
//     found = forest.connect(3, [Link { from: 0, to: 2, weight: 4.5 }])
//     positions = found.links()
//     labels = found.cut(5.0).labels
//     strays = found.lasting_clusters(2, 0.5).noise

pub module

import math
import parallel
import ./core/branches
import ./core/clusters
import ./core/connecting
import ./core/edges { Grain }
import ./core/history
import ./core/joining
import ./core/lasting
import ./core/network
import ./core/trimming

pub type Link = network.Link
pub type Problem = network.Problem
pub type Merge = history.Merge
pub type Branch = branches.Branch
pub type Clusters = clusters.Clusters
pub type LastingClusters = lasting.LastingClusters
pub type LastingCluster = lasting.LastingCluster
pub type LastingProblem = lasting.LastingProblem
pub type BadTrim = trimming.BadTrim

// `merges` has one merge for each chosen link, cheapest first, and by position among equal weights.
// It may gain private fields, so a pattern for it should end with `..`.
pub type Forest { pub readonly node_count: Size, pub readonly merges: List<Merge> }
  claim history.is_hierarchy(@node_count, @merges)
  claim history.has_true_sizes(@node_count, @merges)

// Finds the lightest links that connect all that can be connected, among nodes numbered from 0 to
// `node_count - 1`. It uses every core, and gives the same answer on any number of them.
pub fn connect(node_count: Size, links: [Link]) -> Forest fails Problem {
  claim succeeds == network.is_acceptable(node_count, links)
  claim if fails problem { network.is_refusal(problem, node_count, links) }
  claim if succeeds {
    joining.is_cheapest_forest(links, history.positions_of(result.merges))
  }

  claim if succeeds {
    result.node_count == node_count and history.is_history(node_count, links, result.merges)
  }

  merges = connecting.history_of(node_count, links, Grain {})
  proof history.history_is_hierarchy(node_count, links, merges)
  proof history.history_has_true_sizes(node_count, links, merges)
  Forest { node_count, merges }
}

// The chosen links' positions in the input, in the order of `merges`.
pub fn Forest.links(self) -> List<u32> {
  claim result == history.positions_of(@merges)

  parallel.filled_by(@merges.size, at => history.read_ahead(@merges, at).link)
}

// The exact sum of the chosen links' weights, rounded once.
pub fn Forest.total_weight(self) -> F64 {
  // The weights are added in batches, which is quicker than one at a time.
  batch_size = 2048
  total = parallel.fold(
    @merges.size.ceil_div(batch_size),
    256,
    math.ExactSum.new(),
    (edit sum, batch) => {
      first = batch * batch_size
      size = min(batch_size, @merges.size - first)
      sum.add_all(List.filled_by(size, at => history.read_ahead(@merges, first + at).weight))
    },
    (edit sum, take later) => sum.merge(later),
  )

  total.value()
}

// How many separate parts the network has. A node with no link is a part by itself.
pub fn Forest.tree_count(self) -> Size {
  claim result == joining.clusters_below(history.joins_of(@merges), @node_count)

  proof history.merges_absorb_names(@node_count, @merges, @merges.size)
  @node_count - @merges.size
}

// The history as a tree, for drawing or walking it. Each merge has its two sides, the kept one
// first, and a side that's `:merge(at)` is the cluster that `merges[at]` made.
pub fn Forest.branches(self) -> List<(Branch, Branch)> {
  claim branches.are_branches_of(result, @merges)

  branches.of_history(@node_count, @merges)
}

pub data NanThreshold {}

NanThreshold is Shown {
  fn text(self) -> Text { "the threshold isn't a number" }
}

// Groups exactly the nodes that are joined by links no heavier than `threshold`.
pub fn Forest.cut(self, threshold: F64) -> Clusters fails NanThreshold {
  claim fails == threshold.is_nan()
  claim if succeeds {
    result.are_made_by(
      @node_count,
      history.joins_of(@merges.filter(merge => merge.weight <= threshold)),
    )
  }

  if threshold.is_nan() { fail NanThreshold {} }
  merge_count = @merges.partition_point(merge => merge.weight <= threshold)
  proof history.light_merges_come_first(@node_count, @merges, threshold, merge_count)
  clusters.of_forest(self, merge_count, Grain {})
}

// Stops the history where it has `count` clusters, which may be between two links of equal weight.
// Returns none unless `count` is from `tree_count()` to `node_count`.
pub fn Forest.cut_into(self, count: Int) -> Clusters? {
  claim (result is not none) == (@node_count - @merges.size <= count <= @node_count)
  claim if result is some(made) {
    made.count == count
      and made.are_made_by(@node_count, history.joins_of(@merges[..@node_count - count]))
  }

  if not @tree_count() <= count <= @node_count { return none }
  proof history.merges_absorb_names(@node_count, @merges, @node_count - count)
  clusters.of_forest(self, @node_count - count, Grain {})
}

// Finds the clusters that last over the widest ranges of thresholds, and calls the other nodes
// noise. Each has at least `least_size` nodes. Weights are read as distances, and one that's below
// `resolution` counts as that. README.md has the rules, and says how to choose the two settings.
pub fn Forest.lasting_clusters(self, least_size: Int, resolution: F64) -> LastingClusters
    fails LastingProblem {
  claim succeeds == lasting.is_acceptable(@merges, least_size, resolution)
  claim if fails problem { lasting.is_refusal(problem, @merges, least_size, resolution) }
  claim if succeeds { result.divide(@node_count) }
  claim if succeeds {
    lasting.are_large_cut_clusters(result.clusters, least_size, @node_count, @merges)
  }

  lasting.of_forest(self, least_size, resolution)
}

// Finds the lasting clusters, and then turns the members that entered each one last into noise, up
// to `trim` percent of its size. `trim` is from 0 to 50. Members that entered at the same weight
// stay unless they can all go. Each cluster keeps its start, end and score.
pub fn Forest.trimmed_clusters(self, least_size: Int, resolution: F64, trim: Int) -> LastingClusters
    fails LastingProblem | BadTrim {
  claim succeeds == (lasting.is_acceptable(@merges, least_size, resolution) and 0 <= trim <= 50)
  claim if fails LastingProblem(problem) {
    lasting.is_refusal(problem, @merges, least_size, resolution)
  }

  claim if fails BadTrim(_) { lasting.is_acceptable(@merges, least_size, resolution) }
  claim if succeeds { result.divide(@node_count) }
  claim if succeeds {
    lasting.are_large_cut_clusters(result.clusters, least_size, @node_count, @merges)
  }

  claim if succeeds and @lasting_clusters(least_size, resolution) returns original {
    trimming.are_trimmed(result.clusters, original.clusters, trim)
      and (trim != 0 or identical(result, original))
  }

  trimming.of_forest(self, least_size, resolution, trim)
}
