// Does the work of `connect`, step by step.
//
// Borůvka's rounds choose the links. Threads then sort those into runs, and if the network is
// local, its tiles replay what they can. Waves put the runs together, and replay the rest.

part proofs/connecting

import ./boruvka { Chosen }
import ./edges { Grain }
import ./history { Merge, is_history, positions_of }
import ./joining { link_at, links_at }
import ./merging { is_chosen }
import ./network { Link, Problem }
import ./replay { DisjointSets }
import ./runs { Run, Splitters }
import ./tile_replay
import ./timeline { Choice, Plan, is_start, plan_for }
import ./waves

// Chooses a network's links, and returns their history. Fails with its first problem, if it has
// one.
pub fn history_of(node_count: Size, links: [Link], grain: Grain) -> List<Merge> fails Problem {
  claim succeeds == network.is_acceptable(node_count, links)
  claim if fails problem { network.is_refusal(problem, node_count, links) }
  claim if succeeds {
    joining.is_cheapest_forest(links, positions_of(result))
      and is_history(node_count, links, result)
  }

  chosen = boruvka.choose_links(node_count, links, grain)
  spec positions = chosen.positions()
  merges = history_of_chosen(node_count, links, chosen, grain)
  proof joining.same_positions_join_alike(links, positions, positions_of(merges), node_count)
  merges
}

// Returns one merge for each chosen link, cheapest first, and by position where weights are equal.
internal fn history_of_chosen(
  node_count: Size,
  links: [Link],
  take chosen: Chosen,
  grain: Grain,
) -> List<Merge> {
  proved require network.is_acceptable(node_count, links)
    and chosen.fits_tiles(node_count, links, grain)
  proved require every position in chosen.positions() { position < links.size }
  claim is_history(node_count, links, result)
  claim every position: u32 {
    positions_of(result).has(position) == chosen.positions().has(position)
  }

  choice: ProofOnly<Choice> = proof_only(Choice { node_count, links, chosen: chosen.positions() })

  batches = chosen.in_tiles.map(batch => batch[..]) + chosen.others.map(batch => batch[..])
  splitters = Splitters.of(links, batches, grain)
  var sets = DisjointSets.new(node_count)
  sorted_runs = if chosen.in_tiles.is_empty() {
    fresh = runs.of_batches(links, chosen.others, splitters, grain)
    proof nothing_is_early(choice, chosen.others, splitters, fresh, sets.entries)
    fresh
  } else {
    tile_replay.replay_tiles(
      links,
      chosen,
      splitters,
      grain.tile_shift(node_count),
      edit sets.entries,
      choice,
    )
  }

  plan: ProofOnly<Plan> = proof_only(plan_for(choice, splitters, sorted_runs))
  merges =
    waves.sort_and_replay(sorted_runs, runs.part_starts(sorted_runs, splitters), edit sets, plan)
  proof whole_stretch_is_history(plan, merges)
  merges
}
