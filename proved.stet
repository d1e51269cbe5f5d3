// Laws about the package's own calls, which follow from the claims in forest.stet. They cover only
// some of the rules in NOTES.md, and README.md says which others are just tested.
//
// This file is only here for its proofs. core/joining.stet defines most of the words that they use.

part proofs/laws

import ./core/history { Merge, is_history, joins_of, positions_of }
import ./core/joining {
  are_joined, clusters_below, comes_before, link_at, links_at, name_of, spans,
}
import ./core/lasting { is_cluster }
import ./core/network { Link }
import ./forest

// No link's ends are joined by the others.
pub spec fn has_no_cycle(links: [Link]) -> Bool {
  every at, link in links { not are_joined(links.without(at), link.from, link.to) }
}

pub spec fn no_heavier(links: [Link], limit: F64) -> [Link] {
  links.filter(link => link.weight <= limit)
}

// The chosen links join two nodes exactly when the input's links do.
pub proof fn it_connects_all_that_it_can(node_count: Size, links: [Link], one: u32, other: u32) {
  claim if forest.connect(node_count, links) returns found {
    are_joined(links_at(links, found.links()), one, other) == are_joined(links, one, other)
  }

  if forest.connect(node_count, links) returns found {
    forest_joins_as_input_does(links, found.links())
  }
}

pub proof fn it_has_no_cycle(node_count: Size, links: [Link]) {
  claim if forest.connect(node_count, links) returns found {
    has_no_cycle(links_at(links, found.links()))
  }

  if forest.connect(node_count, links) returns found {
    history_has_no_cycle(node_count, links, found.merges)
  }
}

// Any other forest that connects as much has as many links, and has no more of them up to any
// weight. So its lightest link is no lighter than this one's, nor is its second lightest, and so
// on. That says that it weighs no less, without adding up floats.
pub proof fn no_forest_is_lighter(node_count: Size, links: [Link], positions: [u32], limit: F64) {
  spec rival = links_at(links, positions)

  require every position in positions { position < links.size }
  require has_no_cycle(rival), spans(rival, links)

  claim if forest.connect(node_count, links) returns found {
    chosen = links_at(links, found.links())
    rival.size == chosen.size and no_heavier(rival, limit).size <= no_heavier(chosen, limit).size
  }

  if forest.connect(node_count, links) returns found {
    rival_is_no_lighter(node_count, links, found.merges, positions, limit)
  }
}

// A link is chosen exactly when its ends aren't joined by the links that are lighter, or are as
// light and listed earlier. That leaves only one answer.
pub proof fn ties_go_by_position(node_count: Size, links: [Link], position: u32) {
  claim if forest.connect(node_count, links) returns found {
    found.links().has(position) == joining.is_needed(links, position)
  }

  if forest.connect(node_count, links) returns found {
    needed_link_is_chosen(node_count, links, found.merges, position)
  }
}

// This is about all of the input's links, and not just the chosen ones.
pub proof fn cuts_are_exact(node_count: Size, links: [Link], threshold: F64, one: u32, other: u32) {
  require one < node_count, other < node_count
  claim if forest.connect(node_count, links) returns found and found.cut(threshold) returns made {
    (made.labels[one] == made.labels[other]) == are_joined(no_heavier(links, threshold), one, other)
  }

  if forest.connect(node_count, links) returns found {
    light_merges_join_as_light_links_do(node_count, links, found.merges, threshold)
    clusters_have_own_numbers(
      joins_of(found.merges.filter(merge => merge.weight <= threshold)),
      one,
      other,
    )
  }
}

// With `cuts_are_exact`, this says that some cut has just this cluster.
pub proof fn lasting_clusters_come_from_cuts(
  node_count: Size,
  links: [Link],
  least_size: Int,
  resolution: F64,
) {
  claim if forest.connect(node_count, links) returns found
      and found.lasting_clusters(least_size, resolution) returns made {
    every one in made.clusters {
      one.members.size >= least_size and any merge in found.merges {
        is_cluster(one.members, node_count, no_heavier(links, merge.weight))
      }
    }
  }

  if forest.connect(node_count, links) returns found
      and found.lasting_clusters(least_size, resolution) returns made {
    prove every one in made.clusters {
      any merge in found.merges {
        is_cluster(one.members, node_count, no_heavier(links, merge.weight))
      }
    } by {
      light_links_make_the_cluster(node_count, links, found.merges, one.members)
    }
  }
}

pub proof fn lasting_clusters_share_no_node(
  found: forest.Forest,
  least_size: Int,
  resolution: F64,
  node: u32,
) {
  claim if found.lasting_clusters(least_size, resolution) returns made {
    every number, one in made.clusters {
      if one.members.has(node) {
        not made.noise.has(node)
          and every at, other in made.clusters { at == number or not other.members.has(node) }
      }
    }
  }
}

pub proof fn a_refusal_names_the_lightest_link(
  node_count: Size,
  links: [Link],
  least_size: Int,
  resolution: F64,
) {
  claim if forest.connect(node_count, links) returns found
      and found.lasting_clusters(least_size, resolution) fails :negative_weight(link) {
    links[link].weight < 0.0
      and found.links().has(u32(link))
      and every other in found.links() { other == link or comes_before(links, u32(link), other) }
  }

  if forest.connect(node_count, links) returns found {
    merges_are_in_order(node_count, links, found.merges)
  }
}

pub proof fn trimmed_clusters_come_from_cuts(
  node_count: Size,
  links: [Link],
  least_size: Int,
  resolution: F64,
  trim: Int,
) {
  claim if forest.connect(node_count, links) returns found
      and found.trimmed_clusters(least_size, resolution, trim) returns made {
    every one in made.clusters {
      one.members.size >= least_size and any merge in found.merges {
        is_cluster(one.members, node_count, no_heavier(links, merge.weight))
      }
    }
  }

  if forest.connect(node_count, links) returns found
      and found.trimmed_clusters(least_size, resolution, trim) returns made {
    prove every one in made.clusters {
      any merge in found.merges {
        is_cluster(one.members, node_count, no_heavier(links, merge.weight))
      }
    } by {
      light_links_make_the_cluster(node_count, links, found.merges, one.members)
    }
  }
}

// If the links join the outsider to any of the nodes, they join it to all of them.
pub spec fn reaches_all_or_none(outsider: u32, nodes: [u32], links: [Link]) -> Bool {
  every one in nodes {
    every other in nodes {
      are_joined(links, outsider, one) == are_joined(links, outsider, other)
    }
  }
}

// By any threshold at which a trimmed node has reached a member that stays, so have all that stay.
pub proof fn trimmed_nodes_come_last(
  node_count: Size,
  links: [Link],
  least_size: Int,
  resolution: F64,
  trim: Int,
  node: u32,
  threshold: F64,
) {
  require node < node_count
  claim if forest.connect(node_count, links) returns found
      and found.trimmed_clusters(least_size, resolution, trim) returns made {
    every one in made.clusters {
      one.members.has(node) or reaches_all_or_none(node, one.members, no_heavier(links, threshold))
    }
  }

  if forest.connect(node_count, links) returns found
      and found.trimmed_clusters(least_size, resolution, trim) returns made {
    prove every one in made.clusters {
      one.members.has(node) or reaches_all_or_none(node, one.members, no_heavier(links, threshold))
    } by {
      light_links_make_the_cluster(node_count, links, found.merges, one.members)
      prove every merge in found.merges {
        if is_cluster(one.members, node_count, no_heavier(links, merge.weight))
            and not one.members.has(node) {
          reaches_all_or_none(node, one.members, no_heavier(links, threshold))
        }
      } by {
        cluster_forms_before_others_join(
          node_count, links, one.members, merge.weight, node, threshold,
        )
      }
    }
  }
}
