// Runs Borůvka's rounds until no link is left between two groups.

import parallel
import ./edges { Edges, Grain }
import ./merging
import ./network { Link }
import ./picking

// Returns the positions of the forest's links, in no particular order. The network has to have
// passed `network.check`.
pub fn choose_links(node_count: Size, links: [Link], grain: Grain) -> List<u32> {
  var edges = Edges.of(links, grain), group_count = node_count, chosen = List<u32>()

  // Each round at least halves the groups that have a link, so there are at most 32.
  while edges.count() > 0 {
    merged = run_round(edit edges, group_count, grain, edit chosen)
    edges.relabel(merged.grouping.labels)
    group_count = merged.active_count
  }

  chosen
}

fn run_round(
  edit edges: Edges,
  group_count: Size,
  grain: Grain,
  edit chosen: List<u32>,
) -> merging.Merged {
  picks = picking.pick_cheapest(edit edges, group_count, grain)
  parents = merging.parents_from(picks.targets)
  chosen.append(links_to_parents(parents, picks.positions, grain.block_size))
  merging.merge(picks.targets, parents)
}

// A root either has no link or picked the same one as its child, so its pick is left out.
fn links_to_parents(parents: [u32], positions: [u32], chunk_size: Size) -> List<u32> {
  parallel
    .filled_by(parents.size.ceil_div(chunk_size), chunk => {
      var kept = copy positions.chunk_up_to(chunk, chunk_size), count = 0
      for at, parent in parents.chunk_up_to(chunk, chunk_size) {
        kept[count] = kept[at]
        count += Int(parent != chunk * chunk_size + at)
      }

      kept.truncate(count)
      kept
    })
    .flatten()
}
