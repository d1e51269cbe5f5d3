// Laws of the order that every choice is made by. This file is only here for its proofs.

import ./edges { Edge, Grain }
import ./network { Link, key_of }
import ./picking { Pick }
import ./scanning { Limit, block_start }

// Of two different links, just one goes first. If they could tie, groups could pick a cycle, and
// the answer could depend on which thread saw which link first.
pub proof fn no_two_links_tie(a: Edge, b: Edge) {
  require a.position != b.position
  claim a.is_before(b) != b.is_before(a)
}

pub proof fn order_is_transitive(a: Edge, b: Edge, c: Edge) {
  require a.is_before(b), b.is_before(c)
  claim a.is_before(c)
}

pub proof fn keys_compare_as_weights_do(a: F64, b: F64) {
  require not a.is_nan(), not b.is_nan()
  claim (key_of(a) < key_of(b)) == (a < b)
}

// Picks are compared by adding a carry to a key, which would wrap at the highest Int. The key below
// that marks a group with no pick.
pub proof fn keys_leave_room(weight: F64) {
  require not weight.is_nan()
  claim key_of(weight) < Int.max_value() - 1
}

pub proof fn picks_compare_as_edges_do(a: Edge, b: Edge) {
  require a.position != b.position, b.key < Int.max_value()
  claim Pick.of(a.key, a.position, a.to).is_before(Pick.of(b.key, b.position, b.to))
    == a.is_before(b)
}

// A stage leaves out the links that are past its limit. That can't change a pick, because each of
// them comes after every link that's within it.
pub proof fn links_past_a_limit_come_later(
  limit: Limit,
  grain: Grain,
  links: [Link],
  within: u32,
  past: u32,
) {
  require within < links.size, past < links.size, not links[past].weight.is_nan()
  require limit.admits(links[within].weight, block_start(within, grain))
  require not limit.admits(links[past].weight, block_start(past, grain))
  claim Edge.of(links, within).is_before(Edge.of(links, past))
}

// So a stage always has a link to work on.
pub proof fn a_limit_admits_its_last_link(grain: Grain, links: [Link], last: u32) {
  require last < links.size, not links[last].weight.is_nan()
  claim Limit { last: Edge.of(links, last) }.admits(links[last].weight, block_start(last, grain))
}
