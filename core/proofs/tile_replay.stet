// Why a tile may replay the merges of clusters that no other tile can affect, and why the tiles
// between them leave a start for the waves.

part of tile_replay

// The `size` nodes from `first` on.
spec data Span { first: u32, size: Int }

spec fn Span.has(self, node: u32) -> Bool { @first <= node < @first + @size }

spec fn Span.has_ends(self, choice: Choice, position: u32) -> Bool {
  @has(link_at(choice.links, position).from) and @has(link_at(choice.links, position).to)
}

spec fn is_end(choice: Choice, position: u32, node: u32) -> Bool {
  link_at(choice.links, position).from == node or link_at(choice.links, position).to == node
}

// The merges are fresh and in order, and start in the tile. Any chosen link that touches the tile
// is among them and stays inside it, or else its end is on the border.
spec fn Span.is_run(self, merges: [Merge], border: [u32], choice: Choice) -> Bool {
  opaque
  choice.is_sound()
    and @first + @size <= choice.node_count
    and (every merge in merges {
      choice.chosen.has(merge.link)
        and @has(merge.kept)
        and identical(merge, Merge.pending(link_at(choice.links, merge.link), merge.link))
    })
    and (every later, merge in merges {
      every at in 0..later { not comes_before(choice.links, merge.link, merges[at].link) }
    })
    and every position in choice.chosen {
      every node: u32 {
        if is_end(choice, position, node) and @has(node) {
          border.has(node) or (@has_ends(choice, position) and runs.has_link(merges, position))
        }
      }
    }
}

// Each merge is ready for the history, and those that were replayed only rest on each other.
spec fn Span.is_replayed(self, merges: [Merge], choice: Choice) -> Bool {
  (every merge in merges { choice.is_ready(merge, early_in(merges)) })
    and every position in early_in(merges) {
      @has_ends(choice, position) and choice.rests_on(position, early_in(merges))
    }
}

spec fn with_outcome(model: Model, merge: Merge) -> Model {
  if merge.size > 0 { Model { ..model, done: model.done + [merge.link] } } else { model }
}

spec fn holds_cluster(is_held: [Bool], model: Model, node: u32) -> Bool {
  is_held.get(name_of(links_at(model.choice.links, model.done), node) - model.first) else false
}

// The merge was replayed, as its clusters are inside the tile and free, or else they're now held.
spec fn is_outcome(
  span: Span,
  merge: Merge,
  before: Merge,
  model: Model,
  is_held: [Bool],
  was_held: [Bool],
) -> Bool {
  (choice, link) = (model.choice, link_at(model.choice.links, merge.link))
  merge.link == before.link
    and identical(merge.weight, before.weight)
    and if merge.size > 0 {
      span.has_ends(choice, merge.link)
        and is_held == was_held
        and not holds_cluster(is_held, model, link.from)
        and not holds_cluster(is_held, model, link.to)
        and joining.is_joining(
          links_at(choice.links, model.done),
          choice.node_count,
          link,
          merge.kept,
          merge.absorbed,
          merge.size,
        )
    } else {
      choice.are_ends(model.done, merge.link, merge.kept, merge.absorbed)
        and is_held.size == was_held.size
        and (every at, held in was_held { is_held[at] or not held })
        and (not span.has_ends(choice, merge.link)
          or (holds_cluster(is_held, model, link.from) and holds_cluster(is_held, model, link.to)))
    }
}

// Each chosen link that touches the tile is done or is still to come, or else its cluster is held.
spec fn are_accounted_for(
  span: Span,
  fresh: [Merge],
  at: Int,
  model: Model,
  is_held: [Bool],
) -> Bool {
  every position in model.choice.chosen {
    every node: u32 {
      if is_end(model.choice, position, node) and span.has(node) {
        holds_cluster(is_held, model, node)
          or model.done.has(position)
          or (span.has_ends(model.choice, position)
            and any index in max(at, 0)..fresh.size { fresh[index].link == position })
      }
    }
  }
}

// The first `at` of the `fresh` merges have been tried, and the model has those that were replayed.
spec fn is_partway(
  span: Span,
  fresh: [Merge],
  merges: [Merge],
  at: Int,
  model: Model,
  is_held: [Bool],
) -> Bool {
  opaque
  choice = model.choice
  merges.size == fresh.size
    and 0 <= at <= merges.size
    and is_held.size == span.size
    and (every index, merge in merges {
      merge.link == fresh[index].link
        and if index < at {
          choice.is_ready(merge, model.done)
        } else {
          identical(merge, fresh[index])
        }
    })
    and (every position in model.done {
      span.has_ends(choice, position)
        and choice.rests_on(position, model.done)
        and any index in 0..at { merges[index].size > 0 and merges[index].link == position }
    })
    and are_accounted_for(span, fresh, at, model, is_held)
}

proof fn names_stay_inside(span: Span, choice: Choice, done: [u32]) {
  require every position in done { span.has_ends(choice, position) }
  claim every node: u32 {
    span.has(name_of(links_at(choice.links, done), node)) == span.has(node)
  }
}

proof fn tile_starts_well(
  span: Span,
  merges: [Merge],
  border: [u32],
  model: Model,
  own: [u32],
  is_held: [Bool],
) {
  require span.is_run(merges, border, model.choice),
    model.first == span.first,
    model.done.is_empty()
  require own.size == is_held.size == span.size, every node, entry in own { entry == node }
  require every node in border { span.has(node) and is_held[node - span.first] }
  claim model.holds(own) and is_partway(span, merges, merges, 0, model, is_held)

  timeline.nothing_done_holds(model.choice, model.done)
}

// A cluster that isn't held is just what it would be if every earlier link had been replayed.
proof fn free_merge_is_true(
  span: Span,
  fresh: [Merge],
  at: Int,
  model: Model,
  is_held: [Bool],
  merge: Merge,
) {
  spec choice = model.choice
  spec link = link_at(choice.links, merge.link)
  spec joined = links_at(choice.links, model.done)

  require choice.is_sound(),
    choice.chosen.has(merge.link),
    span.has_ends(choice, merge.link),
    are_accounted_for(span, fresh, at, model, is_held)
  require every index in max(at, 0)..fresh.size {
    not comes_before(choice.links, fresh[index].link, merge.link)
  }

  require every position in model.done {
    span.has_ends(choice, position)
      and choice.chosen.has(position)
      and not comes_before(choice.links, merge.link, position)
  }

  require not holds_cluster(is_held, model, link.from), not holds_cluster(is_held, model, link.to)
  require joining.is_joining(
    joined, choice.node_count, link, merge.kept, merge.absorbed, merge.size,
  )

  claim choice.is_told(merge) and choice.rests_on(merge.link, model.done)

  spec before = choice.before(merge.link)
  joining.positions_join_their_ends(choice.links, model.done)
  names_stay_inside(span, choice, model.done)

  joining.far_links_change_no_cluster(
    choice.links, before, model.done, choice.node_count, link.from,
  )
  joining.far_links_change_no_cluster(choice.links, before, model.done, choice.node_count, link.to)
}

proof fn tile_goes_on(
  span: Span,
  fresh: [Merge],
  border: [u32],
  before: [Merge],
  merges: [Merge],
  at: Int,
  model: Model,
  was_held: [Bool],
  is_held: [Bool],
) {
  spec choice = model.choice

  require span.is_run(fresh, border, choice),
    is_partway(span, fresh, before, at, model, was_held),
    0 <= at < before.size
  require merges.size == before.size,
    every index, merge in merges { index == at or identical(merge, before[index]) }
  require is_outcome(span, merges[at], before[at], model, is_held, was_held)

  claim is_partway(span, fresh, merges, at + 1, with_outcome(model, merges[at]), is_held)

  spec merge = merges[at]
  spec next = with_outcome(model, merge)
  if merge.size > 0 { free_merge_is_true(span, fresh, at, model, was_held, merge) }

  more_may_be_early(choice, model.done, next.done)
  prove every node: u32 {
    if holds_cluster(was_held, model, node) { holds_cluster(is_held, next, node) }
  }
}

proof fn tile_ends_well(
  span: Span,
  fresh: [Merge],
  merges: [Merge],
  model: Model,
  own: [u32],
  is_held: [Bool],
) {
  require is_partway(span, fresh, merges, merges.size, model, is_held), model.holds(own)
  claim span.is_replayed(merges, model.choice)
    and merges.size == fresh.size
    and every at, merge in merges { merge.link == fresh[at].link }
  claim Model { ..model, done: early_in(merges) }.holds(own)

  more_may_be_early(model.choice, model.done, early_in(merges))
  timeline.same_links_hold(model, Model { ..model, done: early_in(merges) }, own)
}

spec fn is_tiled(choice: Choice, chosen: Chosen, shift: Shift) -> Bool {
  choice.is_sound()
    and choice.node_count <= chosen.in_tiles.size << shift
    and tiling.are_in_tiles(chosen.in_tiles, choice.links, shift)
    and every position: u32 {
      choice.chosen.has(position)
        == (is_chosen(chosen.in_tiles, position) or is_chosen(chosen.others, position))
    }
}

spec fn span_of(tile: Int, shift: Shift, node_count: Int) -> Span {
  Span { first: u32.wrap(tile << shift), size: min(1 << shift, node_count - (tile << shift)) }
}

spec fn starts_in(touches: [Touch], position: u32) -> Bool {
  any touch in touches { touch.is_from and touch.position == position }
}

spec fn has_border(touches: [Touch], node: u32) -> Bool {
  any touch in touches { touch.is_border and touch.node == node }
}

// They say which of the batch's links start in the tile, and where any crosses its border.
spec fn are_touches(
  touches: [Touch],
  links: [Link],
  batch: [u32],
  shift: Shift,
  tile: Int,
) -> Bool {
  (every touch in touches {
    not touch.is_from
      or (batch.has(touch.position) and link_at(links, touch.position).from >> shift == tile)
  })
    and every position in batch {
      (from, to) = (link_at(links, position).from, link_at(links, position).to)
      (from >> shift != tile or starts_in(touches, position))
        and (from >> shift != tile or to >> shift == tile or has_border(touches, from))
        and (to >> shift != tile or from >> shift == tile or has_border(touches, to))
    }
}

spec fn has_all_from(merges: [Merge], choice: Choice, shift: Shift, tile: Int) -> Bool {
  every position in choice.chosen {
    link_at(choice.links, position).from >> shift != tile or runs.has_link(merges, position)
  }
}

spec fn is_tile_run(
  choice: Choice,
  splitters: Splitters,
  shift: Shift,
  tile: Int,
  run: Run,
) -> Bool {
  0 <= tile << shift <= choice.node_count
    and run.is_divided(choice.links, splitters)
    and has_all_from(run.merges, choice, shift, tile)
    and span_of(tile, shift, choice.node_count).is_replayed(run.merges, choice)
}

proof fn tile_run_is_whole(
  choice: Choice,
  chosen: Chosen,
  filed: [Buckets<Touch>],
  shift: Shift,
  tile: Int,
  positions: [u32],
  border: [u32],
  merges: [Merge],
) {
  spec span = span_of(tile, shift, choice.node_count)

  require is_tiled(choice, chosen, shift),
    0 <= tile < chosen.in_tiles.size,
    span.size >= 0,
    filed.size == chosen.others.size
  require every at, own in filed {
    are_touches(own.contents(tile), choice.links, chosen.others[at], shift, tile)
  }

  require every position: u32 {
    positions.has(position)
      == (chosen.in_tiles[tile].has(position)
        or any own in filed { starts_in(own.contents(tile), position) })
  }

  require every own in filed {
    every touch in own.contents(tile) { border.has(touch.node) or not touch.is_border }
  }

  require runs.are_fresh(merges, choice.links, positions)

  claim span.is_run(merges, border, choice) and has_all_from(merges, choice, shift, tile)

  prove every position in positions {
    choice.chosen.has(position) and link_at(choice.links, position).from >> shift == tile
  }

  prove every position in choice.chosen {
    link_at(choice.links, position).from >> shift != tile or positions.has(position)
  }

  prove every position in choice.chosen {
    (from, to) = (link_at(choice.links, position).from, link_at(choice.links, position).to)
    from >> shift == to >> shift
      or ((from >> shift != tile or border.has(from)) and (to >> shift != tile or border.has(to)))
  }
}

proof fn tiles_make_a_start(
  choice: Choice,
  splitters: Splitters,
  shift: Shift,
  tile_runs: [Run],
  entries: [u32],
) {
  spec plan = plan_for(choice, splitters, tile_runs)

  require choice.is_sound(), entries.size == choice.node_count <= tile_runs.size << shift
  require every tile, run in tile_runs { is_tile_run(choice, splitters, shift, tile, run) }
  require every node: u32 {
    if node < entries.size and node >> shift < tile_runs.size {
      choice.is_entry(early_in(tile_runs[node >> shift].merges), node, entries[node])
    }
  }

  claim is_start(plan, tile_runs, entries)

  prove every run in tile_runs {
    (every merge in run.merges { choice.is_ready(merge, plan.early) })
      and every position in early_in(run.merges) {
        choice.chosen.has(position) and choice.rests_on(position, plan.early)
      }
  } by {
    more_may_be_early(choice, early_in(run.merges), plan.early)
  }

  prove every position in choice.chosen {
    runs.has_link(tile_runs[link_at(choice.links, position).from >> shift].merges, position)
  }

  prove every tile, run in tile_runs { stays_in_tile(early_in(run.merges), choice, shift, tile) }

  prove every node: u32 {
    if node < entries.size { choice.is_entry(plan.model_at(0).done, node, entries[node]) }
  } by {
    other_tiles_change_no_entry(
      choice,
      shift,
      plan.model_at(0).done,
      early_in(tile_runs[node >> shift].merges),
      node,
      entries[node],
    )
  }
}

spec fn stays_in_tile(positions: [u32], choice: Choice, shift: Shift, tile: Int) -> Bool {
  every position in positions {
    link_at(choice.links, position).from >> shift == tile
      and link_at(choice.links, position).to >> shift == tile
  }
}

proof fn other_tiles_change_no_entry(
  choice: Choice,
  shift: Shift,
  all: [u32],
  own: [u32],
  node: u32,
  entry: u32,
) {
  require choice.is_entry(own, node, entry),
    stays_in_tile(own, choice, shift, node >> shift),
    every position in own { all.has(position) }
  require every position in all {
    own.has(position)
      or (link_at(choice.links, position).from >> shift != node >> shift
        and link_at(choice.links, position).to >> shift != node >> shift)
  }

  claim choice.is_entry(all, node, entry)

  joining.clusters_have_one_color(links_at(choice.links, own), other => Int(other >> shift))
  joining.far_links_change_no_cluster(choice.links, all, own, choice.node_count, node)
}
