import random
import ./tests/chains { chain }
import ./tests/comparing { expect_plain_cut }
import ./tests/plain
import ./tests/samples { Shape, SmallLink, Weights, links_of, small_count }

// Node 5 has no link.
fn villages() -> Forest {
  connect(6, links_of([(0, 1, 4.0), (1, 2, 1.0), (0, 2, 3.0), (4, 3, 2.0), (2, 3, 7.0)]))
}

test "connect returns the chosen links and their history" {
  found = villages()
  expect found.links() == [1, 3, 2, 4] and found.total_weight() == 13.0 and found.tree_count() == 2
  expect found.merges == [
    Merge { weight: 1.0, link: 1, kept: 1, absorbed: 2, size: 2 },
    Merge { weight: 2.0, link: 3, kept: 3, absorbed: 4, size: 2 },
    Merge { weight: 3.0, link: 2, kept: 0, absorbed: 1, size: 3 },
    Merge { weight: 7.0, link: 4, kept: 0, absorbed: 3, size: 5 },
  ]
}

test "a caller can compare forests, and take one apart" {
  Forest { node_count, merges } = villages()
  expect node_count == 6 and merges.size == 4 and villages() == villages()
}

test "a network may have no links, or no nodes" {
  node_count = each(0, 1, 3)
  found = connect(node_count, [])
  expect found.merges == [] and found.total_weight() == 0.0 and found.tree_count() == node_count
}

test "the earlier of equal links wins, and zero equals negative zero" {
  expect connect(3, links_of([(2, 1, 5.0), (0, 2, 5.0), (0, 1, 5.0)])).links() == [0, 1]
  expect connect(2, links_of([(0, 1, 0.0), (1, 0, -0.0)])).links() == [0]
  expect connect(3, links_of([(0, 1, 0.0), (1, 2, -0.0)])).links() == [0, 1]
}

test "a bad link is refused, even if it wouldn't have been chosen" {
  expect connect(2, links_of([(0, 1, 1.0), (2, 2, 9.0)])) fails :unknown_node(1)
  expect connect(2, links_of([(0, 1, 1.0), (1, 1, F64.nan())])) fails :nan_weight(1)
  expect connect(1 << 32, []) fails :too_many_nodes
}

test "the total doesn't lose small weights beside large ones" {
  expect connect(4, links_of([(0, 1, 1e30), (1, 2, 1.0), (2, 3, -1e30)])).total_weight() == 1.0
}

test "the total is exact over many batches" {
  weights = List.filled_by(6000, at => [1e30, 0.25, -1e30][at % 3])
  expect connect(6001, chain(weights)).total_weight() == 500.0
}

// A path has all of its links chosen. Its weights are whole numbers, so an i128 adds them exactly.
// Each large one is later canceled, apart from `rest`, so any small one that's lost shows.
test "the total is the exact sum, rounded once" (seed: u16, rest: i32, rest_bits: Bits) {
  var rng = random.new(seed), weights: List<i128> = [i128(rest) * (1 << rest_bits)]
  for _ in 0..rng.below(1700) {
    large = i128(rng.below(1 << 53)) * (1 << rng.below(50))
    weights.extend([large, -large, rng.between(1, 1000)])
  }

  links = chain(weights.map(weight => F64(weight)))
  expect connect(links.size + 1, links).total_weight() == F64(weights.sum())
}

type Bits = Int where 0 <= it <= 40

test "the total only overflows if the exact sum does" {
  most = F64.max_value()
  two = links_of([(0, 1, -most), (1, 2, -most)])
  expect connect(3, two).total_weight() == -F64.infinity()
  expect connect(4, two + links_of([(2, 3, most)])).total_weight() == -most
}

test "the total is infinite if a chosen weight is" {
  infinite = F64.infinity()
  expect connect(3, links_of([(0, 1, infinite), (1, 2, 1.0)])).total_weight() == infinite
  expect connect(3, links_of([(0, 1, infinite), (1, 2, -infinite)])).total_weight().is_nan()
}

fn expect_true_history(node_count: Size, links: [Link]) {
  found = connect(node_count, links)
  expect found.links() == plain.chosen_links(node_count, links)

  var names = List.filled_by(node_count, node => node)
  for merge in found.merges {
    link = links[merge.link]
    expect merge.weight.bits() == link.weight.bits()
    expect merge.kept == min(names[link.from], names[link.to])
    expect merge.absorbed == max(names[link.from], names[link.to])
    names = names.map(name => if name == merge.absorbed { Int(merge.kept) } else { name })
    expect merge.size == names.count(name => name == merge.kept)
  }

  expect found.tree_count() == Set.of(plain.lowest_joined(node_count, links)).size
}

test "a small network's history is true" (drawn: List<SmallLink>) {
  expect_true_history(small_count, samples.small(drawn))
}

test "the history is true for networks of every shape" {
  links = samples.shaped(each(Shape.all), each(Weights.all), 300, each(250, 2500), 2)
  expect_true_history(300, links)
}

test "a cut includes the links that weigh just as much as the threshold" {
  expect villages().cut(3.0).members() == [[0, 1, 2], [3, 4], [5]]
  expect villages().cut(2.999).members() == [[0], [1, 2], [3, 4], [5]]
  expect villages().cut(0.0).labels == [0, 1, 2, 3, 4, 5]
  expect villages().cut(F64.infinity()).labels == [0, 0, 0, 0, 0, 1]
  expect connect(0, []).cut(1.0).count == 0
}

test "a threshold may be infinite, or minus zero" {
  infinite = F64.infinity()
  found = connect(4, chain([-infinite, 0.0, infinite]))
  expect found.cut(-infinite).members() == [[0, 1], [2], [3]]
  expect found.cut(each(-0.0, 1e308)).members() == [[0, 1, 2], [3]]
  expect found.cut(infinite).members() == [[0, 1, 2, 3]]
}

test "a threshold has to be a number" {
  expect villages().cut(F64.nan()) fails NanThreshold {}
  expect "{NanThreshold {}}" == "the threshold isn't a number"
}

// The model is given all of the input's links, and not just the chosen ones.
fn expect_exact_cut(found: Forest, links: [Link], threshold: F64) {
  light = links.filter(link => link.weight <= threshold)
  expect_plain_cut(found.cut(threshold), found.node_count, light)
}

test "a cut groups exactly the nodes that light enough links join" (drawn: List<SmallLink>) {
  links = samples.small(drawn)
  found = connect(small_count, links)
  for threshold in samples.odd_weights + [-7.0, 0.5] { expect_exact_cut(found, links, threshold) }
}

test "cuts are exact for networks of every shape" {
  links = samples.shaped(each(Shape.all), each(Weights.all), 120, 300, 3)
  found = connect(120, links)
  for at in 0..links.size by 30 { expect_exact_cut(found, links, links[at].weight) }
}

test "a cut into a count of clusters uses the cheapest links" (drawn: List<SmallLink>) {
  links = samples.small(drawn)
  found = connect(small_count, links)
  chosen = plain.chosen_links(small_count, links).map(at => links[at])
  for used in 0..=chosen.size {
    cut = found.cut_into(small_count - used) else panic("the history has this many clusters")
    expect cut.count == small_count - used
    expect_plain_cut(cut, small_count, chosen[..used])
  }

  for count in [Int.min_value(), small_count - chosen.size - 1, small_count + 1, Int.max_value()] {
    expect found.cut_into(count) is none
  }
}

test "cuts into a count, and the branches, follow equal links in the order that they're listed" {
  found = connect(4, links_of([(2, 3, 5.0), (0, 1, 5.0), (1, 2, 5.0)]))
  expect found.cut_into(3) is some(three) and three.members() == [[0], [1], [2, 3]]
  expect found.cut_into(2) is some(two) and two.members() == [[0, 1], [2, 3]]
  expect found.cut(5.0).members() == [[0, 1, 2, 3]]
  expect found.branches()[2] == (:merge(1), :merge(0))
}

test "a network of no nodes has no branches, and can only be cut into no clusters" {
  found = connect(0, [])
  expect found.branches() == [] and found.cut_into(1) is none
  cut = found.cut_into(0) else panic("the history has this many clusters")
  expect cut.count == 0 and cut.labels == [] and cut.members() == []
}

test "the history can be read as a tree" {
  expect villages().branches()
    == [(:node(1), :node(2)), (:node(3), :node(4)), (:node(0), :merge(0)), (:merge(2), :merge(1))]
}

test "each merge's sides hold just the nodes of the clusters it joined" (drawn: List<SmallLink>) {
  links = samples.small(drawn)
  found = connect(small_count, links)
  chosen = found.links().map(at => links[at])
  var made = List<List<Int>>()
  for at, (kept, absorbed) in found.branches() {
    lowest = plain.lowest_joined(small_count, chosen[..at])
    nodes = List.filled_by(small_count, node => node)
    expect nodes_under(kept, made) == nodes.filter(node => lowest[node] == found.merges[at].kept)
    expect nodes_under(absorbed, made)
      == nodes.filter(node => lowest[node] == found.merges[at].absorbed)
    made.push((nodes_under(kept, made) + nodes_under(absorbed, made)).sorted())
  }

  expect made.size == found.merges.size
}

fn nodes_under(branch: Branch, made: [List<Int>]) -> List<Int> {
  match branch {
    :node(node) => [Int(node)]
    :merge(at) => made[at]
  }
}
