// Turns the chosen links into a history of merges.

part proofs/history, proofs/hierarchy

import ./boruvka { Chosen }
import ./edges { Grain }
import ./joining { comes_before, link_at, links_at, name_of }
import ./merging { is_chosen }
import ./network { Link, Problem }
import ./replay { DisjointSets }
import ./runs { Run, Splitters }
import ./tile_replay
import ./timeline { Choice, Plan, is_start, plan_for }
import ./waves

// The link at position `link` joined two clusters into one of `size` nodes. A cluster is named by
// its lowest node, so the new one keeps the lower name, `kept`, and `absorbed` is never used again.
pub data Merge { weight: F64, link: u32, kept: u32, absorbed: u32, size: u32 }

pub spec fn positions_of(merges: [Merge]) -> [u32] { merges.map(merge => merge.link) }

// The merges' links are in order, and each merge says truly what its link joined after those before
// it.
pub spec fn is_history(node_count: Int, links: [Link], merges: [Merge]) -> Bool {
  every at, merge in merges {
    earlier = positions_of(merges[..at])
    merge.link < links.size
      and identical(merge.weight, links[merge.link].weight)
      and (every position in earlier { comes_before(links, position, merge.link) })
      and joining.is_joining(
        links_at(links, earlier),
        node_count,
        links[merge.link],
        merge.kept,
        merge.absorbed,
        merge.size,
      )
  }
}

// The merges, as links between the clusters that they joined.
pub spec fn joins_of(merges: [Merge]) -> [Link] {
  merges.map(merge => Link { from: merge.kept, to: merge.absorbed, weight: merge.weight })
}

// Each merge is of two clusters that there are by then, and none is lighter than one before it.
pub spec fn is_hierarchy(node_count: Int, merges: [Merge]) -> Bool {
  opaque
  0 <= node_count < 1 << 32 and every at, merge in merges {
    earlier = joins_of(merges[..at])
    merge.kept < merge.absorbed < node_count
      and name_of(earlier, merge.kept) == merge.kept
      and name_of(earlier, merge.absorbed) == merge.absorbed
      and not merge.weight.is_nan()
      and every before in 0..at { merges[before].weight <= merge.weight }
  }
}

// Each merge's size is that of the cluster that it made.
pub spec fn has_true_sizes(node_count: Int, merges: [Merge]) -> Bool {
  opaque
  every at, merge in merges {
    merge.size == joining.size_of(joins_of(merges[..at + 1]), node_count, merge.kept)
  }
}

// Till it's replayed, a merge has no size, and has its link's ends in place of the clusters' names.
pub fn Merge.pending(link: Link, position: u32) -> Merge {
  Merge { weight: link.weight, link: position, kept: link.from, absorbed: link.to, size: 0 }
}

// Returns a merge, and asks early for one that a pass in order will soon come to.
pub inline fn read_ahead(merges: [Merge], at: Size) -> Merge {
  merges.prefetch(at + 96)
  merges[at]
}

// Chooses a network's links, and returns their history. Fails with its first problem, if it has
// one.
pub fn of_network(node_count: Size, links: [Link], grain: Grain) -> List<Merge> fails Problem {
  claim succeeds == network.is_acceptable(node_count, links)
  claim if fails problem { network.is_refusal(problem, node_count, links) }
  claim if succeeds {
    joining.is_cheapest_forest(links, positions_of(result))
      and is_history(node_count, links, result)
  }

  chosen = boruvka.choose_links(node_count, links, grain)
  spec positions = chosen.positions()
  merges = merges_of(node_count, links, chosen, grain)
  proof joining.same_positions_join_alike(links, positions, positions_of(merges), node_count)
  merges
}

// Returns one merge for each chosen link, cheapest first, and by position where weights are equal.
internal fn merges_of(
  node_count: Size,
  links: [Link],
  take chosen: Chosen,
  grain: Grain,
) -> List<Merge> {
  proved require network.is_acceptable(node_count, links)
    and chosen.fits_tiles(node_count, links, grain)
  proved require every position in chosen.positions() { position < links.size }
  claim is_history(node_count, links, result)
  claim every position: u32 {
    positions_of(result).has(position) == chosen.positions().has(position)
  }

  choice: ProofOnly<Choice> = proof_only(Choice { node_count, links, chosen: chosen.positions() })

  batches = chosen.in_tiles.map(batch => batch[..]) + chosen.others.map(batch => batch[..])
  splitters = Splitters.of(links, batches, grain)
  var sets = DisjointSets.new(node_count)
  sorted_runs = if chosen.in_tiles.is_empty() {
    fresh = runs.of_batches(links, chosen.others, splitters, grain)
    proof nothing_is_settled(choice, chosen.others, splitters, fresh, sets.entries)
    fresh
  } else {
    tile_replay.replay_tiles(
      links,
      chosen,
      splitters,
      grain.tile_shift(node_count),
      edit sets.entries,
      choice,
    )
  }

  plan: ProofOnly<Plan> = proof_only(plan_for(choice, splitters, sorted_runs))
  merges =
    waves.sort_and_replay(sorted_runs, runs.part_starts(sorted_runs, splitters), edit sets, plan)
  proof whole_stretch_is_history(plan, merges)
  merges
}
