import ./boruvka
import ./edges { Grain }

fn check(node_count: Size, links: [Link]) { _ = boruvka.choose_links(node_count, links, Grain {}) }

const good = Link { from: 0, to: 2, weight: 1.0 }

test "loops, repeats and infinite or negative weights are accepted" {
  odd = [good, good, Link { from: 1, to: 1, weight: -3.0 }, Link { ..good, weight: F64.infinity() }]
  expect check(3, odd) succeeds
  expect check(0, []) succeeds
}

test "the first bad link is the one that's reported" {
  nan = Link { ..good, weight: F64.nan() }
  expect check(3, [good, Link { ..good, to: 3 }, nan]) fails :unknown_node(1)
  expect check(3, [Link { ..good, from: 3 }]) fails :unknown_node(0)
  expect check(3, [good, good, nan, Link { ..good, to: 3 }]) fails :nan_weight(2)
  expect check(0, [Link { from: 0, to: 0, weight: 0.0 }]) fails :unknown_node(0)
  expect check(3, [Link { ..nan, to: 3 }]) fails :unknown_node(0)
  expect check(1 << 32, [nan]) fails :too_many_nodes
}

test "a bad link is found at any place among many" {
  var links = List.filled(130, good)
  at = each(0..130)
  links[at] = each(Link { ..good, from: 3 }, Link { ..good, to: 3 })
  expect check(3, links) fails :unknown_node(at)
  links[at] = Link { ..good, weight: F64.nan() }
  expect check(3, links) fails :nan_weight(at)
}

test "there can be as many nodes and links as 32 bits can count" {
  expect check_counts(4_294_967_295, 4_294_967_295) succeeds
  expect check(4_294_967_296, [good]) fails :too_many_nodes
  expect check_counts(3, 4_294_967_296) fails :too_many_links
}

test "a problem says what's wrong" {
  expect "{Problem.unknown_node(7)}" == "link 7 names a node that isn't in the network"
  expect "{Problem.nan_weight(7)}" == "the weight of link 7 isn't a number"
  expect "{Problem.too_many_nodes}" == "a network can have at most 4294967295 nodes"
  expect "{Problem.too_many_links}" == "a network can have at most 4294967295 links"
}

test "keys compare as their weights do" (a: F64, b: F64) {
  if a.is_nan() or b.is_nan() { return }
  expect (key_of(a) < key_of(b)) == (a < b)
}

test "keys compare as their weights do at the extremes" {
  sizes = [0.0, F64.from_bits(1), 1.0, 1.0 + F64.epsilon(), F64.max_value(), F64.infinity()]
  a = sizes[each(0..6)] * each(1.0, -1.0)
  b = sizes[each(0..6)] * each(1.0, -1.0)
  expect (key_of(a) < key_of(b)) == (a < b)
}

test "a key gives back its weight" (weight: F64) {
  if not weight.is_nan() { expect weight_of(key_of(weight)) == weight }
}
