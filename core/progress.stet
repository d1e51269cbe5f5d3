// What stays true from round to round, and why. This file has no code, and only claims use it.

import ./edges { Edge, Edges, Grain }
import ./joining { are_joined, comes_before, is_needed, link_at, links_at }
import ./merging { Grouping, Merged }
import ./network { Link, key_of }
import ./picking { Pick }
import ./scanning { Limit, block_start }

// The input, and the group that each node from `first` on is now in. Any other node is in group 0.
// The rounds only keep their edges, so they're passed this for their proofs.
pub spec data View { links: List<Link>, first: u32 = 0, groups: List<u32> }

// Each node starts as a group of its own.
pub spec fn View.of(node_count: Int, links: [Link]) -> View {
  opaque

  claim identical(result.links, links)
    and result.first == 0
    and result.groups.size == max(node_count, 0)
  claim every node, group in result.groups { group == u32.wrap(node) }

  View { links, groups: range_list(0, max(node_count, 0)).map(node => u32.wrap(node)) }
}

pub spec fn View.after(self, grouping: Grouping) -> View {
  opaque

  claim identical(result.links, @links)
    and result.first == @first
    and result.groups.size == @groups.size
  claim every node, group in result.groups { group == grouping.apply(@groups[node]) }

  View { ..self, groups: @groups.map(group => grouping.apply(group)) }
}

pub spec fn View.through(self, steps: [Merged]) -> View {
  claim identical(result.links, @links)
    and result.first == @first
    and result.groups.size == @groups.size
  claim every node, group in result.groups { group == merging.after_steps(steps, @groups[node]) }

  last = steps.last() else return self
  @through(steps[..steps.size - 1]).after(last.grouping)
}

pub spec fn View.has(self, node: u32) -> Bool { @first <= node < @first + @groups.size }

pub spec fn View.group_of(self, node: u32) -> u32 { @groups.get(node - @first) else 0 }

// It has all the nodes of a network that was accepted.
pub spec fn View.is_whole(self) -> Bool {
  @first == 0 and network.is_acceptable(@groups.size, @links)
}

pub spec fn View.edge_at(self, position: u32) -> Edge {
  link = link_at(@links, position)
  Edge { key: key_of(link.weight), position, from: @group_of(link.from), to: @group_of(link.to) }
}

pub spec fn View.is_between_groups(self, position: u32) -> Bool {
  position < @links.size and @edge_at(position).from != @edge_at(position).to
}

// The link has an end in each of two groups.
pub spec fn View.leads(self, position: u32, one: Int, other: Int) -> Bool {
  edge = @edge_at(position)
  (edge.from == one and edge.to == other) or (edge.from == other and edge.to == one)
}

pub spec fn View.has_ends_of(self, position: u32) -> Bool {
  position < @links.size and @has(@links[position].from) and @has(@links[position].to)
}

pub spec fn View.is_true(self, edge: Edge) -> Bool {
  @is_between_groups(edge.position) and edge == @edge_at(edge.position)
}

// The edge is this link, or an earlier one between the same groups.
pub spec fn View.is_stand_in(self, edge: Edge, position: u32) -> Bool {
  @leads(position, edge.from, edge.to) and not comes_before(@links, position, edge.position)
}

pub spec fn View.is_covered(self, position: u32, edges: Edges) -> Bool {
  any edge: Edge { edges.has(edge) and @is_stand_in(edge, position) }
}

// The edges are true, and any link that's missing from them comes later or has a stand-in. So a
// group's cheapest edge is its cheapest link.
pub spec fn View.fits(self, edges: Edges) -> Bool {
  opaque
  (every edge: Edge {
    if edges.has(edge) { @is_true(edge) }
  })
    and every edge: Edge {
      every position: u32 {
        if edges.has(edge)
            and @is_between_groups(position)
            and comes_before(@links, position, edge.position) {
          @is_covered(position, edges)
        }
      }
    }
}

// The edges are true, and no link is still waiting.
pub spec fn View.is_all_in(self, edges: Edges) -> Bool {
  opaque
  (every edge: Edge {
    if edges.has(edge) { @is_true(edge) }
  })
    and every position: u32 {
      if @is_between_groups(position) { @is_covered(position, edges) }
    }
}

// None of these edges is between two groups any more.
pub spec fn View.has_absorbed(self, edges: Edges) -> Bool {
  every edge: Edge {
    if edges.has(edge) { not @is_between_groups(edge.position) }
  }
}

// Each of the chosen links belongs in the forest, and they join the nodes of each group.
pub spec fn View.is_right(self, chosen: [u32]) -> Bool {
  opaque
  @first + @groups.size <= 1 << 32
    and (every position in chosen { is_needed(@links, position) })
    and every one: u32 {
      every other: u32 {
        if @has(one) and @has(other) and @group_of(one) == @group_of(other) {
          are_joined(links_at(@links, chosen), one, other)
        }
      }
    }
}

// No link that's between groups is lighter than this.
pub spec fn View.starts_at(self, lightest: F64) -> Bool {
  every position: u32 {
    if @is_between_groups(position) { lightest <= @links[position].weight }
  }
}

pub spec fn positions_in(batches: [List<u32>]) -> [u32] {
  opaque

  claim every position: u32 { result.has(position) == merging.is_chosen(batches, position) }

  batches.flat_map(batch => batch)
}

// The edges are the links between groups that a limit takes in.
pub spec fn View.is_stage(self, edges: Edges, limit: Limit, grain: Grain) -> Bool {
  every edge: Edge {
    edges.has(edge)
      == (@is_true(edge)
        and limit.admits(@links[edge.position].weight, block_start(edge.position, grain)))
  }
}

pub proof fn keys_follow_links(view: View) {
  require every link in view.links { not link.weight.is_nan() }
  claim every one: u32 {
    every other: u32 {
      if one < view.links.size and other < view.links.size {
        comes_before(view.links, one, other) == view.edge_at(one).is_before(view.edge_at(other))
      }
    }
  }
}

pub proof fn stage_fits(view: View, edges: Edges, limit: Limit, grain: Grain) {
  require view.is_whole(), view.is_stage(edges, limit, grain)
  claim view.fits(edges)
  claim if limit.last is none { view.is_all_in(edges) }
}

// Once a stage's links are inside groups, the next pass needn't look at any that are lighter.
pub proof fn stage_leaves_heavier(
  view: View,
  edges: Edges,
  last: Edge,
  grain: Grain,
  grouping: Grouping,
) {
  require view.is_whole(), view.is_stage(edges, Limit { last }, grain), last.has_weight()
  require view.after(grouping).has_absorbed(edges)
  claim view.after(grouping).starts_at(network.weight_of(last.key))

  prove every position: u32 {
    if view.after(grouping).is_between_groups(position) {
      view.is_true(view.edge_at(position)) and not edges.has(view.edge_at(position))
    }
  }
}

pub proof fn pairs_cover_all(view: View, edges: Edges) {
  require view.is_whole()
  require every edge: Edge {
    if edges.has(edge) { scanning.is_between(edge, view.links, 0, view.groups) }
  }

  require every edge: Edge {
    if scanning.is_between(edge, view.links, 0, view.groups) {
      any kept: Edge { edges.has(kept) and kept.stands_in_for(edge) }
    }
  }

  claim view.is_all_in(edges)
}

pub proof fn lightest_edges_fit(view: View, edges: Edges, light: Edges) {
  require view.is_whole(), view.fits(edges), light.is_start_of(edges)
  claim view.fits(light)
}

pub proof fn relabeled_edges_fit(view: View, before: Edges, edges: Edges, grouping: Grouping) {
  spec next = view.after(grouping)

  require view.is_whole(), view.fits(before), edges.is_relabeling_of(before, grouping.labels)

  claim next.fits(edges)
  claim every edge: Edge {
    if before.has(edge) and next.is_between_groups(edge.position) {
      edges.has(next.edge_at(edge.position))
    }
  }

  prove every edge: Edge {
    if edges.has(edge) {
      next.is_true(edge) and before.has(view.edge_at(edge.position))
    }
  }
}

// This is the heart of Borůvka's algorithm.
pub proof fn cheapest_way_out_is_needed(view: View, group: u32, cheapest: u32) {
  require cheapest < view.links.size
  require (view.edge_at(cheapest).from == group) != (view.edge_at(cheapest).to == group)
  require every position: u32 {
    if comes_before(view.links, position, cheapest) {
      (view.edge_at(position).from == group) == (view.edge_at(position).to == group)
    }
  }

  claim is_needed(view.links, cheapest)

  joining.clusters_have_one_color(
    joining.links_before(view.links, cheapest),
    node => if view.group_of(node) == group { 1 } else { 0 },
  )
}

proof fn pick_is_needed(view: View, edges: Edges, group: u32, pick: Pick) {
  require view.is_whole(), view.fits(edges), pick.is_possible(group, edges), pick.target() != group
  require every block in edges.blocks { pick.beats(group, block.edges) }
  claim is_needed(view.links, pick.position()) and view.leads(pick.position(), group, pick.target())

  keys_follow_links(view)
  spec picked = view.edge_at(pick.position())
  prove every edge: Edge {
    if pick.is_of(group, edge) {
      edge.position == pick.position()
        and edge.key == pick.key
        and pick.target() == if edge.from == group { edge.to } else { edge.from }
    }
  }

  prove edges.has(picked) and pick.is_of(group, picked)
  prove every edge: Edge {
    if edges.has(edge) and (edge.from == group or edge.to == group) { not edge.is_before(picked) }
  }

  cheapest_way_out_is_needed(view, group, pick.position())
}

// Any color that's shared by a group's nodes, and that of a group with none.
spec fn color_of(view: View, chosen: [u32], group: u32) -> Int {
  node = view.groups.find(group) else return -1
  Int(joining.name_of(links_at(view.links, chosen), u32.wrap(view.first + node)))
}

// Groups stay right when they're merged along chosen links.
pub proof fn merging_is_right(
  view: View,
  parents: [u32],
  grouping: Grouping,
  before: [u32],
  chosen: [u32],
) {
  require view.is_right(before),
    grouping.is_valid(),
    joining.stay_in_trees(grouping.labels, parents)
  require every position in before { chosen.has(position) }
  require every position in chosen { before.has(position) or is_needed(view.links, position) }
  require every group, parent in parents {
    parent == group or any position in chosen {
      view.has_ends_of(position) and view.leads(position, group, parent)
    }
  }

  claim view.after(grouping).is_right(chosen)

  joining.more_positions_join_as_much(view.links, chosen, before)
  joining.positions_join_their_ends(view.links, chosen)
  prove every node: u32 {
    if view.has(node) {
      color_of(view, chosen, view.group_of(node))
        == joining.name_of(links_at(view.links, chosen), node)
    }
  }

  joining.trees_have_one_color(parents, group => color_of(view, chosen, group))
}

pub proof fn round_is_right(
  view: View,
  edges: Edges,
  picks: [Pick],
  grouping: Grouping,
  before: [u32],
  chosen: [u32],
) {
  require view.is_whole(), view.fits(edges), view.is_right(before)
  require every group, pick in picks {
    pick.is_possible(group, edges)
      and every block in edges.blocks { pick.beats(group, block.edges) }
  }

  require grouping.is_valid(), joining.stay_in_trees(grouping.labels, merging.parents_of(picks))
  require every position: u32 {
    chosen.has(position)
      == (before.has(position) or merging.is_hook(picks, 0, picks.size, position))
  }

  claim view.after(grouping).is_right(chosen)

  prove every group, parent in merging.parents_of(picks) {
    if parent != group {
      is_needed(view.links, picks[group].position())
        and view.leads(picks[group].position(), group, parent)
        and chosen.has(picks[group].position())
    }
  } by {
    pick_is_needed(view, edges, u32(group), picks[group])
  }

  merging_is_right(view, merging.parents_of(picks), grouping, before, chosen)
}

// When no link is left between two groups, the chosen links are the forest.
pub proof fn forest_is_done(view: View, edges: Edges, steps: [Merged], chosen: [u32]) {
  spec last = view.through(steps)

  require view.is_whole(), view.is_all_in(edges), last.is_right(chosen), last.has_absorbed(edges)

  claim joining.is_cheapest_forest(view.links, chosen)
}
