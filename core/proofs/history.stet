// Why the tiles and the waves between them leave every merge in its place, and true.

part of history

spec fn settled_among(sorted_runs: [Run]) -> [u32] {
  opaque

  claim every position: u32 {
    result.has(position) == any run in sorted_runs { replay.settled_in(run.merges).has(position) }
  }

  sorted_runs.flat_map(run => replay.settled_in(run.merges))
}

spec fn plan_for(choice: Choice, splitters: Splitters, sorted_runs: [Run]) -> Plan {
  Plan { choice, settled: settled_among(sorted_runs), splitters }
}

// The runs and the union-find are ready for the first wave.
spec fn is_start(plan: Plan, sorted_runs: [Run], entries: [u32]) -> Bool {
  plan.is_sound() and plan.are_runs(sorted_runs) and plan.model_at(0).holds(entries)
}

spec fn are_fresh_runs(choice: Choice, splitters: Splitters, sorted_runs: [Run]) -> Bool {
  (every run in sorted_runs {
    run.is_divided(choice.links, splitters) and every merge in run.merges {
      choice.chosen.has(merge.link)
        and identical(merge, Merge.pending(link_at(choice.links, merge.link), merge.link))
    }
  })
    and every position in choice.chosen {
      any run in sorted_runs { runs.has_link(run.merges, position) }
    }
}

spec fn is_tiled(choice: Choice, chosen: Chosen, shift: Shift) -> Bool {
  choice.is_sound()
    and choice.node_count <= chosen.in_tiles.size << shift
    and tiling.are_in_tiles(chosen.in_tiles, choice.links, shift)
    and every position: u32 {
      choice.chosen.has(position)
        == (is_chosen(chosen.in_tiles, position) or is_chosen(chosen.others, position))
    }
}

spec fn span_of(tile: Int, shift: Shift, node_count: Int) -> Span {
  Span { first: u32.wrap(tile << shift), size: min(1 << shift, node_count - (tile << shift)) }
}

spec fn starts_in(touches: [Touch], position: u32) -> Bool {
  any touch in touches { touch.is_from and touch.position == position }
}

spec fn has_border(touches: [Touch], node: u32) -> Bool {
  any touch in touches { touch.is_border and touch.node == node }
}

// They say which of the batch's links start in the tile, and where any crosses its border.
spec fn are_touches(
  touches: [Touch],
  links: [Link],
  batch: [u32],
  shift: Shift,
  tile: Int,
) -> Bool {
  (every touch in touches {
    not touch.is_from
      or (batch.has(touch.position) and link_at(links, touch.position).from >> shift == tile)
  })
    and every position in batch {
      (from, to) = (link_at(links, position).from, link_at(links, position).to)
      (from >> shift != tile or starts_in(touches, position))
        and (from >> shift != tile or to >> shift == tile or has_border(touches, from))
        and (to >> shift != tile or from >> shift == tile or has_border(touches, to))
    }
}

spec fn has_all_from(merges: [Merge], choice: Choice, shift: Shift, tile: Int) -> Bool {
  every position in choice.chosen {
    link_at(choice.links, position).from >> shift != tile or runs.has_link(merges, position)
  }
}

spec fn is_tile_run(
  choice: Choice,
  splitters: Splitters,
  shift: Shift,
  tile: Int,
  run: Run,
) -> Bool {
  0 <= tile << shift <= choice.node_count
    and run.is_divided(choice.links, splitters)
    and has_all_from(run.merges, choice, shift, tile)
    and span_of(tile, shift, choice.node_count).is_replayed(run.merges, choice)
}

proof fn nothing_is_settled(
  choice: Choice,
  splitters: Splitters,
  sorted_runs: [Run],
  entries: [u32],
) {
  spec plan = plan_for(choice, splitters, sorted_runs)

  require choice.is_sound(), are_fresh_runs(choice, splitters, sorted_runs)
  require entries.size == choice.node_count, every node, entry in entries { entry == node }

  claim is_start(plan, sorted_runs, entries)

  timeline.nothing_done_holds(choice, plan.model_at(0).done)
}

proof fn tile_run_is_whole(
  choice: Choice,
  chosen: Chosen,
  filed: [Buckets<Touch>],
  shift: Shift,
  tile: Int,
  positions: [u32],
  border: [u32],
  merges: [Merge],
) {
  spec span = span_of(tile, shift, choice.node_count)

  require is_tiled(choice, chosen, shift),
    0 <= tile < chosen.in_tiles.size,
    span.size >= 0,
    filed.size == chosen.others.size
  require every at, own in filed {
    are_touches(own.contents(tile), choice.links, chosen.others[at], shift, tile)
  }

  require every position: u32 {
    positions.has(position)
      == (chosen.in_tiles[tile].has(position)
        or any own in filed { starts_in(own.contents(tile), position) })
  }

  require every own in filed {
    every touch in own.contents(tile) { border.has(touch.node) or not touch.is_border }
  }

  require runs.are_fresh(merges, choice.links, positions)

  claim span.is_run(merges, border, choice) and has_all_from(merges, choice, shift, tile)

  prove every position in positions {
    choice.chosen.has(position) and link_at(choice.links, position).from >> shift == tile
  }

  prove every position in choice.chosen {
    link_at(choice.links, position).from >> shift != tile or positions.has(position)
  }

  prove every position in choice.chosen {
    (from, to) = (link_at(choice.links, position).from, link_at(choice.links, position).to)
    from >> shift == to >> shift
      or ((from >> shift != tile or border.has(from)) and (to >> shift != tile or border.has(to)))
  }
}

proof fn tiles_make_a_start(
  choice: Choice,
  splitters: Splitters,
  shift: Shift,
  tile_runs: [Run],
  entries: [u32],
) {
  spec plan = plan_for(choice, splitters, tile_runs)

  require choice.is_sound(), entries.size == choice.node_count <= tile_runs.size << shift
  require every tile, run in tile_runs { is_tile_run(choice, splitters, shift, tile, run) }
  require every node: u32 {
    if node < entries.size and node >> shift < tile_runs.size {
      choice.is_entry(replay.settled_in(tile_runs[node >> shift].merges), node, entries[node])
    }
  }

  claim is_start(plan, tile_runs, entries)

  prove every run in tile_runs {
    (every merge in run.merges { choice.is_ready(merge, plan.settled) })
      and every position in replay.settled_in(run.merges) {
        choice.chosen.has(position) and choice.rests_on(position, plan.settled)
      }
  } by {
    replay.more_may_be_settled(choice, replay.settled_in(run.merges), plan.settled)
  }

  prove every position in choice.chosen {
    runs.has_link(tile_runs[link_at(choice.links, position).from >> shift].merges, position)
  }

  prove every tile, run in tile_runs {
    stays_in_tile(replay.settled_in(run.merges), choice, shift, tile)
  }

  prove every node: u32 {
    if node < entries.size { choice.is_entry(plan.model_at(0).done, node, entries[node]) }
  } by {
    other_tiles_change_no_entry(
      choice,
      shift,
      plan.model_at(0).done,
      replay.settled_in(tile_runs[node >> shift].merges),
      node,
      entries[node],
    )
  }
}

spec fn stays_in_tile(positions: [u32], choice: Choice, shift: Shift, tile: Int) -> Bool {
  every position in positions {
    link_at(choice.links, position).from >> shift == tile
      and link_at(choice.links, position).to >> shift == tile
  }
}

proof fn other_tiles_change_no_entry(
  choice: Choice,
  shift: Shift,
  all: [u32],
  own: [u32],
  node: u32,
  entry: u32,
) {
  require choice.is_entry(own, node, entry),
    stays_in_tile(own, choice, shift, node >> shift),
    every position in own { all.has(position) }
  require every position in all {
    own.has(position)
      or (link_at(choice.links, position).from >> shift != node >> shift
        and link_at(choice.links, position).to >> shift != node >> shift)
  }

  claim choice.is_entry(all, node, entry)

  joining.clusters_have_one_color(links_at(choice.links, own), other => Int(other >> shift))
  joining.far_links_change_no_cluster(choice.links, all, own, choice.node_count, node)
}

proof fn whole_stretch_is_history(plan: Plan, merges: [Merge]) {
  spec choice = plan.choice

  require choice.is_sound(),
    plan.is_stretch(merges, 0, plan.splitters.part_count()),
    every merge in merges { choice.is_told(merge) }

  claim is_history(choice.node_count, choice.links, merges)
  claim every position: u32 {
    positions_of(merges).has(position) == choice.chosen.has(position)
  }

  prove every at, merge in merges {
    joining.is_joining(
      links_at(choice.links, positions_of(merges[..at])),
      choice.node_count,
      link_at(choice.links, merge.link),
      merge.kept,
      merge.absorbed,
      merge.size,
    )
  } by {
    joining.same_positions_join_alike(
      choice.links,
      positions_of(merges[..at]),
      choice.before(merge.link),
      choice.node_count,
    )
  }
}
