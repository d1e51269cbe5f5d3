// Why the laws follow from what `connect` and `cut` claim.

part of proved

spec fn is_answer(node_count: Int, links: [Link], merges: [Merge]) -> Bool {
  0 <= node_count
    and network.is_acceptable(node_count, links)
    and is_history(node_count, links, merges)
    and joining.is_cheapest_forest(links, positions_of(merges))
}

// The links of the first `count` merges.
spec fn first_links(links: [Link], merges: [Merge], count: Int) -> [Link] {
  require 0 <= count <= merges.size

  links_at(links, positions_of(merges[..count]))
}

spec fn is_within(links: [Link], node_count: Int) -> Bool {
  every link in links { link.from < node_count and link.to < node_count }
}

// Each of the links has the same ends as one of the others.
spec fn is_among(links: [Link], others: [Link]) -> Bool {
  every link in links {
    any other in others { other.from == link.from and other.to == link.to }
  }
}

proof fn more_links_span(links: [Link], more: [Link]) {
  require is_among(links, more)
  claim spans(more, links)
  claim every node: u32 { name_of(more, name_of(links, node)) == name_of(more, node) }

  joining.links_join_their_ends(more)
  joining.spanning_joins_as_much(more, links)
}

proof fn spanning_leaves_fewer_clusters(links: [Link], others: [Link], end: Int) {
  require spans(links, others), end <= 1 << 32
  claim clusters_below(links, end) <= clusters_below(others, end)

  joining.spanning_joins_as_much(links, others)
  if end > 0 { spanning_leaves_fewer_clusters(links, others, end - 1) }
}

// A link takes away one cluster, unless its ends were already joined.
proof fn one_more_link(links: [Link], link: Link, node_count: Int) {
  require link.from < node_count, link.to < node_count, node_count <= 1 << 32
  claim clusters_below(links + [link], node_count)
    == clusters_below(links, node_count) - if are_joined(links, link.from, link.to) { 0 } else { 1 }

  spec (low, high) = (
    min(name_of(links, link.from), name_of(links, link.to)),
    max(name_of(links, link.from), name_of(links, link.to)),
  )
  joining.names_name_themselves(links)

  if low == high {} else {
    joining.one_cluster_fewer(links, links + [link], node_count, high)
  }
}

proof fn links_take_one_cluster_at_most(links: [Link], node_count: Int) {
  require is_within(links, node_count), 0 <= node_count <= 1 << 32
  claim clusters_below(links, node_count) >= node_count - links.size

  if links.size == 0 { return }

  links_take_one_cluster_at_most(links[..links.size - 1], node_count)
  one_more_link(links[..links.size - 1], links[links.size - 1], node_count)
}

// With no cycle, each light link of the first `count` takes away a cluster.
proof fn forest_links_take_one_cluster(links: [Link], limit: F64, node_count: Int, count: Int) {
  require has_no_cycle(links),
    is_within(links, node_count),
    0 <= node_count <= 1 << 32,
    0 <= count <= links.size
  claim clusters_below(no_heavier(links[..count], limit), node_count)
    == node_count - no_heavier(links[..count], limit).size

  if count == 0 { return }

  spec (earlier, link) = (no_heavier(links[..count - 1], limit), links[count - 1])
  forest_links_take_one_cluster(links, limit, node_count, count - 1)
  more_links_span(earlier, links.without(count - 1))
  one_more_link(earlier, link, node_count)
}

proof fn merges_take_one_cluster(node_count: Int, links: [Link], merges: [Merge], count: Int) {
  require is_answer(node_count, links, merges), 0 <= count <= merges.size
  claim clusters_below(first_links(links, merges, count), node_count) == node_count - count

  history.history_is_hierarchy(node_count, links, merges)
  history.merges_absorb_names(node_count, merges, count)
  history.merges_join_as_links_do(node_count, links, merges, count)
}

proof fn forest_joins_as_input_does(links: [Link], chosen: [u32]) {
  require joining.is_cheapest_forest(links, chosen)
  claim every one: u32 {
    every other: u32 {
      are_joined(links_at(links, chosen), one, other) == are_joined(links, one, other)
    }
  }

  joining.spanning_joins_as_much(links_at(links, chosen), links)
  more_links_span(links_at(links, chosen), links)
}

// If a link could be left out, one fewer link would take away as many clusters.
proof fn history_has_no_cycle(node_count: Int, links: [Link], merges: [Merge]) {
  spec chosen = links_at(links, positions_of(merges))

  require is_answer(node_count, links, merges)

  claim has_no_cycle(chosen)

  merges_take_one_cluster(node_count, links, merges, merges.size)
  prove every at, link in chosen { not are_joined(chosen.without(at), link.from, link.to) } by {
    spec rest = chosen.without(at)
    joining.links_join_their_ends(rest)

    spanning_leaves_fewer_clusters(rest, chosen, node_count)
    links_take_one_cluster_at_most(rest, node_count)
  }
}

// A merge can't be what joins the ends of an earlier link, or that link would have made it
// needless.
proof fn later_merge_joins_nothing(
  node_count: Int,
  links: [Link],
  merges: [Merge],
  at: Int,
  position: u32,
) {
  spec link = link_at(links, position)

  require is_answer(node_count, links, merges),
    0 <= at < merges.size,
    comes_before(links, position, merges[at].link)
  require are_joined(first_links(links, merges, at + 1), link.from, link.to)

  claim are_joined(first_links(links, merges, at), link.from, link.to)

  spec (earlier, later) = (positions_of(merges[..at]), merges[at].link)
  prove positions_of(merges[..at + 1]) == earlier + [later] and positions_of(merges)[at] == later
  joining.one_more_position(links, earlier, later, node_count)
  joining.more_positions_join_as_much(links, joining.positions_before(links, later), earlier)
  joining.positions_join_their_ends(links, joining.positions_before(links, later))
  prove joining.is_needed(links, later) and joining.positions_before(links, later).has(position)
}

proof fn link_is_joined_in_time(
  node_count: Int,
  links: [Link],
  merges: [Merge],
  count: Int,
  position: u32,
) {
  require is_answer(node_count, links, merges), 0 <= count <= merges.size, position < links.size
  require every at in count..merges.size { comes_before(links, position, merges[at].link) }
  decreases merges.size - count
  claim are_joined(first_links(links, merges, count), links[position].from, links[position].to)

  if count == merges.size { return }

  link_is_joined_in_time(node_count, links, merges, count + 1, position)
  later_merge_joins_nothing(node_count, links, merges, count, position)
}

proof fn merges_are_in_order(node_count: Int, links: [Link], merges: [Merge]) {
  require is_history(node_count, links, merges)
  claim every later, merge in merges {
    every at in 0..later { comes_before(links, merges[at].link, merge.link) }
  }
}

proof fn needed_link_is_chosen(node_count: Int, links: [Link], merges: [Merge], position: u32) {
  require is_answer(node_count, links, merges)
  claim positions_of(merges).has(position) == joining.is_needed(links, position)

  if position >= links.size or positions_of(merges).has(position) { return }
  spec count =
    merges.find_where(merge => comes_before(links, position, merge.link)) else merges.size

  link_is_joined_in_time(node_count, links, merges, count, position)
  joining.more_positions_join_as_much(
    links,
    joining.positions_before(links, position),
    positions_of(merges[..count]),
  )
}

spec fn light_count(merges: [Merge], limit: F64) -> Int {
  claim 0 <= result <= merges.size

  merges.find_where(merge => not (merge.weight <= limit)) else merges.size
}

proof fn light_merges_span_light_links(
  node_count: Int,
  links: [Link],
  merges: [Merge],
  limit: F64,
) {
  spec count = light_count(merges, limit)

  require is_answer(node_count, links, merges)

  claim every at, merge in merges { (merge.weight <= limit) == (at < count) }
  claim spans(first_links(links, merges, count), no_heavier(links, limit))

  merges_are_in_order(node_count, links, merges)
  prove every position, link in links {
    if link.weight <= limit {
      are_joined(first_links(links, merges, count), link.from, link.to)
    }
  } by {
    link_is_joined_in_time(node_count, links, merges, count, u32(position))
  }
}

proof fn light_merges_join_as_light_links_do(
  node_count: Int,
  links: [Link],
  merges: [Merge],
  limit: F64,
) {
  spec joins = joins_of(merges.filter(merge => merge.weight <= limit))

  require is_answer(node_count, links, merges)

  claim every one: u32 {
    every other: u32 {
      are_joined(joins, one, other) == are_joined(no_heavier(links, limit), one, other)
    }
  }

  spec count = light_count(merges, limit)
  spec used = first_links(links, merges, count)
  light_merges_span_light_links(node_count, links, merges, limit)
  history.history_is_hierarchy(node_count, links, merges)
  history.light_merges_come_first(node_count, merges, limit, count)
  history.merges_join_as_links_do(node_count, links, merges, count)
  joining.spanning_joins_as_much(used, no_heavier(links, limit))
  prove every at, link in used {
    identical(link, links[merges[at].link]) and link.weight <= limit
  }

  more_links_span(used, no_heavier(links, limit))
}

proof fn later_clusters_have_higher_numbers(links: [Link], name: u32, end: Int) {
  require name_of(links, name) == name, name < end
  claim clusters_below(links, name) < clusters_below(links, end)

  if name < end - 1 { later_clusters_have_higher_numbers(links, name, end - 1) }
}

proof fn clusters_have_own_numbers(links: [Link], one: u32, other: u32) {
  spec a = name_of(links, one)
  spec b = name_of(links, other)

  claim (clusters_below(links, a) == clusters_below(links, b)) == (a == b)

  joining.names_name_themselves(links)
  if a != b {
    later_clusters_have_higher_numbers(links, min(a, b), max(a, b))
  }
}

proof fn rival_is_no_lighter(
  node_count: Int,
  links: [Link],
  merges: [Merge],
  positions: [u32],
  limit: F64,
) {
  spec rival = links_at(links, positions)
  spec chosen = links_at(links, positions_of(merges))

  require is_answer(node_count, links, merges),
    every position in positions { position < links.size }
  require has_no_cycle(rival), spans(rival, links)

  claim rival.size == chosen.size
    and no_heavier(rival, limit).size <= no_heavier(chosen, limit).size

  prove every at, link in chosen {
    identical(link, links[merges[at].link]) and identical(link.weight, merges[at].weight)
  }

  // Both leave the same clusters.
  prove identical(no_heavier(rival, F64.infinity()), rival)
  forest_links_take_one_cluster(rival, F64.infinity(), node_count, rival.size)
  merges_take_one_cluster(node_count, links, merges, merges.size)
  spanning_leaves_fewer_clusters(rival, chosen, node_count)
  spanning_leaves_fewer_clusters(chosen, rival, node_count)

  // The light chosen links leave no more clusters than the rival's do.
  spec count = light_count(merges, limit)
  light_merges_span_light_links(node_count, links, merges, limit)
  forest_links_take_one_cluster(rival, limit, node_count, rival.size)
  merges_take_one_cluster(node_count, links, merges, count)
  spanning_leaves_fewer_clusters(
    first_links(links, merges, count),
    no_heavier(rival, limit),
    node_count,
  )
  prove every end in 0..chosen.size + 1 { no_heavier(chosen[..end], limit).size == min(end, count) }
}

proof fn light_links_make_the_cluster(
  node_count: Int,
  links: [Link],
  merges: [Merge],
  nodes: [u32],
) {
  require is_answer(node_count, links, merges),
    lasting.is_cluster_of_a_cut(nodes, node_count, merges)
  claim any merge in merges {
    is_cluster(nodes, node_count, no_heavier(links, merge.weight))
  }

  prove every last in merges {
    if is_cluster(
      nodes,
      node_count,
      joins_of(merges.filter(merge => merge.weight <= last.weight)),
    ) {
      is_cluster(nodes, node_count, no_heavier(links, last.weight))
    }
  } by {
    light_merges_join_as_light_links_do(node_count, links, merges, last.weight)
  }
}

proof fn cluster_forms_before_others_join(
  node_count: Int,
  links: [Link],
  nodes: [u32],
  weight: F64,
  outsider: u32,
  threshold: F64,
) {
  require is_cluster(nodes, node_count, no_heavier(links, weight))
  require outsider < node_count, not nodes.has(outsider)
  claim reaches_all_or_none(outsider, nodes, no_heavier(links, threshold))

  if weight <= threshold or weight.is_nan() {
    heavier_cut_joins_as_much(links, weight, threshold)
  } else {
    heavier_cut_joins_as_much(links, threshold, weight)
  }
}

proof fn heavier_cut_joins_as_much(links: [Link], low: F64, high: F64) {
  require low <= high or low.is_nan()
  claim every one: u32 {
    every other: u32 {
      if are_joined(no_heavier(links, low), one, other) {
        are_joined(no_heavier(links, high), one, other)
      }
    }
  }

  joining.links_join_their_ends(no_heavier(links, high))
  joining.spanning_joins_as_much(no_heavier(links, high), no_heavier(links, low))
}
