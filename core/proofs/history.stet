// Why the tiles and the waves between them leave every merge in its place, and true.

part of history

spec fn settled_among(sorted_runs: [Run]) -> [u32] {
  opaque

  claim every position: u32 {
    result.has(position) == any run in sorted_runs { replay.settled_in(run.merges).has(position) }
  }

  sorted_runs.flat_map(run => replay.settled_in(run.merges))
}

spec fn plan_for(choice: Choice, splitters: Splitters, sorted_runs: [Run]) -> Plan {
  Plan { choice, settled: settled_among(sorted_runs), splitters }
}

// The runs and the union-find are ready for the first wave.
spec fn is_start(plan: Plan, sorted_runs: [Run], entries: [u32]) -> Bool {
  plan.is_sound() and plan.are_runs(sorted_runs) and plan.model_at(0).holds(entries)
}

spec fn are_fresh_runs(choice: Choice, splitters: Splitters, sorted_runs: [Run]) -> Bool {
  (every run in sorted_runs {
    run.is_divided(choice.links, splitters) and every merge in run.merges {
      choice.chosen.has(merge.link)
        and identical(merge, Merge.pending(link_at(choice.links, merge.link), merge.link))
    }
  })
    and every position in choice.chosen {
      any run in sorted_runs { runs.has_link(run.merges, position) }
    }
}

spec fn is_tiled(choice: Choice, chosen: Chosen, shift: Shift) -> Bool {
  choice.is_sound()
    and choice.node_count <= chosen.in_tiles.size << shift
    and tiling.are_in_tiles(chosen.in_tiles, choice.links, shift)
    and every position: u32 {
      choice.chosen.has(position)
        == (is_chosen(chosen.in_tiles, position) or is_chosen(chosen.others, position))
    }
}

spec fn span_of(tile: Int, shift: Shift, node_count: Int) -> Span {
  Span { first: u32.wrap(tile << shift), size: min(1 << shift, node_count - (tile << shift)) }
}

spec fn starts_in(touches: [Touch], position: u32) -> Bool {
  any touch in touches { touch.is_from and touch.position == position }
}

spec fn has_border(touches: [Touch], node: u32) -> Bool {
  any touch in touches { touch.is_border and touch.node == node }
}

// They say which of the batch's links start in the tile, and where any crosses its border.
spec fn are_touches(
  touches: [Touch],
  links: [Link],
  batch: [u32],
  shift: Shift,
  tile: Int,
) -> Bool {
  (every touch in touches {
    not touch.is_from
      or (batch.has(touch.position) and link_at(links, touch.position).from >> shift == tile)
  })
    and every position in batch {
      (from, to) = (link_at(links, position).from, link_at(links, position).to)
      (from >> shift != tile or starts_in(touches, position))
        and (from >> shift != tile or to >> shift == tile or has_border(touches, from))
        and (to >> shift != tile or from >> shift == tile or has_border(touches, to))
    }
}

spec fn has_all_from(merges: [Merge], choice: Choice, shift: Shift, tile: Int) -> Bool {
  every position in choice.chosen {
    link_at(choice.links, position).from >> shift != tile or runs.has_link(merges, position)
  }
}

spec fn is_tile_run(
  choice: Choice,
  splitters: Splitters,
  shift: Shift,
  tile: Int,
  run: Run,
) -> Bool {
  0 <= tile << shift <= choice.node_count
    and run.is_divided(choice.links, splitters)
    and has_all_from(run.merges, choice, shift, tile)
    and span_of(tile, shift, choice.node_count).is_replayed(run.merges, choice)
}

// The merges are the parts from `first` on, at place `start`, and these are their pending merges.
spec fn is_sorted(
  plan: Plan,
  merges: [Merge],
  start: Int,
  first: Int,
  pending: [List<Pending>],
) -> Bool {
  plan.is_stretch(merges, first, first + pending.size)
    and plan.choice.are_noted(merges, start, pending)
    and every at, part in pending { plan.are_pending(part, first + at) }
}

// These parts end before part `end`, and the union-find has replayed all those before them.
spec fn are_next(plan: Plan, parts: [List<Pending>], end: Int, entries: [u32]) -> Bool {
  plan.model_at(end - parts.size).holds(entries)
    and every at, part in parts { plan.are_pending(part, end - parts.size + at) }
}

spec fn are_replays_of(choice: Choice, parts: [List<Pending>], before: [List<Pending>]) -> Bool {
  parts.size == before.size and every at, part in parts {
    choice.are_replayed(part) and timeline.are_alike(part, before[at])
  }
}

// The merges are the parts before `end`. Any that isn't true yet is `sorted` or `replayed`.
spec fn is_between_waves(
  plan: Plan,
  merges: [Merge],
  end: Int,
  sorted: [List<Pending>],
  replayed: [List<Pending>],
  entries: [u32],
) -> Bool {
  plan.is_stretch(merges, 0, end)
    and plan.choice.are_noted(merges, 0, replayed + sorted)
    and are_next(plan, sorted, end, entries)
    and every part in replayed { plan.choice.are_replayed(part) }
}

// These are the indexes of the merges before `end` that have no size, in order.
spec fn are_unsized(found: [u32], merges: [Merge], end: Int) -> Bool {
  end <= merges.size
    and (every later, index in found {
      index < end and merges[index].size == 0 and every at in 0..later { found[at] < index }
    })
    and every at in 0..end {
      merges[at].size > 0 or any index in found { index == at }
    }
}

spec fn are_pending_in(pending: [Pending], merges: [Merge], start: Int) -> Bool {
  (every later, one in pending {
    merges.get(one.at - start) is some(merge)
      and merge.size == 0
      and one.link == merge.link
      and one.kept == merge.kept
      and one.absorbed == merge.absorbed
      and every at in 0..later { pending[at].at < one.at }
  })
    and every at, merge in merges {
      merge.size > 0 or any one in pending { one.at == start + at }
    }
}

spec fn has_answer(merge: Merge, place: Int, part: [Pending]) -> Bool {
  any done in part {
    done.at == place
      and merge.kept == done.kept
      and merge.absorbed == done.absorbed
      and merge.size == done.size
  }
}

spec fn is_recorded_from(merge: Merge, before: Merge, place: Int, part: [Pending]) -> Bool {
  merge.link == before.link
    and identical(merge.weight, before.weight)
    and (has_answer(merge, place, part)
      or (identical(merge, before) and every done in part { done.at != place }))
}

// The merge has the answer of one that was replayed for its place, or there was none.
spec fn is_recorded(merge: Merge, before: Merge, place: Int, replayed: [List<Pending>]) -> Bool {
  merge.link == before.link
    and identical(merge.weight, before.weight)
    and ((any part in replayed { has_answer(merge, place, part) })
      or (identical(merge, before) and not timeline.is_listed(replayed, place)))
}

proof fn nothing_is_settled(
  choice: Choice,
  splitters: Splitters,
  sorted_runs: [Run],
  entries: [u32],
) {
  spec plan = plan_for(choice, splitters, sorted_runs)

  require choice.is_sound(), are_fresh_runs(choice, splitters, sorted_runs)
  require entries.size == choice.node_count, every node, entry in entries { entry == node }

  claim is_start(plan, sorted_runs, entries)

  timeline.nothing_done_holds(choice, plan.model_at(0).done)
}

proof fn tile_run_is_whole(
  choice: Choice,
  chosen: Chosen,
  filed: [Buckets<Touch>],
  shift: Shift,
  tile: Int,
  positions: [u32],
  border: [u32],
  merges: [Merge],
) {
  spec span = span_of(tile, shift, choice.node_count)

  require is_tiled(choice, chosen, shift),
    0 <= tile < chosen.in_tiles.size,
    span.size >= 0,
    filed.size == chosen.others.size
  require every at, own in filed {
    are_touches(own.contents(tile), choice.links, chosen.others[at], shift, tile)
  }

  require every position: u32 {
    positions.has(position)
      == (chosen.in_tiles[tile].has(position)
        or any own in filed { starts_in(own.contents(tile), position) })
  }

  require every own in filed {
    every touch in own.contents(tile) { border.has(touch.node) or not touch.is_border }
  }

  require runs.are_fresh(merges, choice.links, positions)

  claim span.is_run(merges, border, choice) and has_all_from(merges, choice, shift, tile)

  prove every position in positions {
    choice.chosen.has(position) and link_at(choice.links, position).from >> shift == tile
  }

  prove every position in choice.chosen {
    link_at(choice.links, position).from >> shift != tile or positions.has(position)
  }

  prove every position in choice.chosen {
    (from, to) = (link_at(choice.links, position).from, link_at(choice.links, position).to)
    from >> shift == to >> shift
      or ((from >> shift != tile or border.has(from)) and (to >> shift != tile or border.has(to)))
  }
}

proof fn tiles_make_a_start(
  choice: Choice,
  splitters: Splitters,
  shift: Shift,
  tile_runs: [Run],
  entries: [u32],
) {
  spec plan = plan_for(choice, splitters, tile_runs)

  require choice.is_sound(), entries.size == choice.node_count <= tile_runs.size << shift
  require every tile, run in tile_runs { is_tile_run(choice, splitters, shift, tile, run) }
  require every node: u32 {
    if node < entries.size and node >> shift < tile_runs.size {
      choice.is_entry(replay.settled_in(tile_runs[node >> shift].merges), node, entries[node])
    }
  }

  claim is_start(plan, tile_runs, entries)

  prove every run in tile_runs {
    (every merge in run.merges { choice.is_ready(merge, plan.settled) })
      and every position in replay.settled_in(run.merges) {
        choice.chosen.has(position) and choice.rests_on(position, plan.settled)
      }
  } by {
    replay.more_may_be_settled(choice, replay.settled_in(run.merges), plan.settled)
  }

  prove every position in choice.chosen {
    runs.has_link(tile_runs[link_at(choice.links, position).from >> shift].merges, position)
  }

  prove every tile, run in tile_runs {
    stays_in_tile(replay.settled_in(run.merges), choice, shift, tile)
  }

  prove every node: u32 {
    if node < entries.size { choice.is_entry(plan.model_at(0).done, node, entries[node]) }
  } by {
    other_tiles_change_no_entry(
      choice,
      shift,
      plan.model_at(0).done,
      replay.settled_in(tile_runs[node >> shift].merges),
      node,
      entries[node],
    )
  }
}

spec fn stays_in_tile(positions: [u32], choice: Choice, shift: Shift, tile: Int) -> Bool {
  every position in positions {
    link_at(choice.links, position).from >> shift == tile
      and link_at(choice.links, position).to >> shift == tile
  }
}

proof fn other_tiles_change_no_entry(
  choice: Choice,
  shift: Shift,
  all: [u32],
  own: [u32],
  node: u32,
  entry: u32,
) {
  require choice.is_entry(own, node, entry),
    stays_in_tile(own, choice, shift, node >> shift),
    every position in own { all.has(position) }
  require every position in all {
    own.has(position)
      or (link_at(choice.links, position).from >> shift != node >> shift
        and link_at(choice.links, position).to >> shift != node >> shift)
  }

  claim choice.is_entry(all, node, entry)

  joining.clusters_have_one_color(links_at(choice.links, own), other => Int(other >> shift))
  joining.far_links_change_no_cluster(choice.links, all, own, choice.node_count, node)
}

proof fn pending_merges_are_noted(
  plan: Plan,
  merges: [Merge],
  start: Int,
  part: Int,
  pending: [Pending],
) {
  require plan.is_stretch(merges, part, part + 1),
    every merge in merges { plan.choice.is_ready(merge, plan.settled) }
  require are_pending_in(pending, merges, start)
  claim plan.are_pending(pending, part) and plan.choice.are_noted(merges, start, [pending])
}

proof fn parts_add_up(
  plan: Plan,
  merges: [Merge],
  offsets: [Int],
  start: Int,
  first: Int,
  pending: [List<Pending>],
  count: Int,
) {
  require plan.is_sound(),
    offsets.size == pending.size + 1,
    offsets[0] == 0,
    0 <= count <= pending.size
  require every at, part in pending {
    0 <= offsets[at] <= offsets[at + 1] <= merges.size
      and is_sorted(plan, merges[offsets[at]..offsets[at + 1]], start + offsets[at], first + at, [
        part,
      ])
  }

  claim 0 <= offsets[count] <= merges.size
    and is_sorted(plan, merges[..offsets[count]], start, first, pending[..count])

  if count == 0 { return }

  parts_add_up(plan, merges, offsets, start, first, pending, count - 1)
  spec earlier = merges[..offsets[count - 1]]
  spec last = merges[offsets[count - 1]..offsets[count]]
  timeline.stretches_add_up(plan, earlier, last, first, first + count - 1, first + count)
  timeline.notes_add_up(plan.choice, earlier, last, start, pending[..count - 1], [
    pending[count - 1],
  ])
}

proof fn recording_keeps_notes(
  choice: Choice,
  before: [Merge],
  merges: [Merge],
  waiting: [List<Pending>],
  sorted: [List<Pending>],
  replayed: [List<Pending>],
) {
  require choice.are_noted(before, 0, replayed + waiting),
    every part in replayed { choice.are_replayed(part) }
  require merges.size == before.size,
    every at, merge in merges { is_recorded(merge, before[at], at, replayed) }
  require are_replays_of(choice, sorted, waiting)
  claim choice.are_noted(merges, 0, sorted)
}

proof fn wave_moves_on(
  plan: Plan,
  before: [Merge],
  recorded: [Merge],
  added: [Merge],
  first: Int,
  waiting: [List<Pending>],
  sorted: [List<Pending>],
  replayed: [List<Pending>],
  next: [List<Pending>],
  entries_before: [u32],
  entries: [u32],
) {
  require plan.is_sound(),
    0 <= first,
    is_between_waves(plan, before, first, waiting, replayed, entries_before)
  require plan.model_at(first).holds(entries), are_replays_of(plan.choice, sorted, waiting)
  require recorded.size == before.size,
    every at, merge in recorded { is_recorded(merge, before[at], at, replayed) }
  require is_sorted(plan, added, before.size, first, next)
  claim is_between_waves(plan, recorded + added, first + next.size, next, sorted, entries)

  recording_keeps_notes(plan.choice, before, recorded, waiting, sorted, replayed)
  timeline.stretches_add_up(plan, recorded, added, 0, first, first + next.size)
}

proof fn whole_stretch_is_history(plan: Plan, merges: [Merge]) {
  spec choice = plan.choice

  require choice.is_sound(),
    plan.is_stretch(merges, 0, plan.splitters.part_count()),
    every merge in merges { choice.is_told(merge) }

  claim is_history(choice.node_count, choice.links, merges)
  claim every position: u32 {
    positions_of(merges).has(position) == choice.chosen.has(position)
  }

  prove every at, merge in merges {
    joining.is_joining(
      links_at(choice.links, positions_of(merges[..at])),
      choice.node_count,
      link_at(choice.links, merge.link),
      merge.kept,
      merge.absorbed,
      merge.size,
    )
  } by {
    joining.same_positions_join_alike(
      choice.links,
      positions_of(merges[..at]),
      choice.before(merge.link),
      choice.node_count,
    )
  }
}
