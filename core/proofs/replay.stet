// Why a tile may replay the merges of clusters that no other tile can affect.

part of replay

// The merges before `at` are true, and the rest still name their links' clusters.
spec fn is_under_way(merges: [Pending], at: Int, choice: Choice, done: [u32]) -> Bool {
  every index, one in merges {
    if index < at {
      choice.is_true(one.link, one.kept, one.absorbed, one.size)
    } else {
      choice.are_ends(done, one.link, one.kept, one.absorbed)
    }
  }
}

spec fn with_outcome(model: Model, merge: Merge) -> Model {
  if merge.size > 0 { Model { ..model, done: model.done + [merge.link] } } else { model }
}

spec fn holds_cluster(is_held: [Bool], model: Model, node: u32) -> Bool {
  is_held.get(name_of(links_at(model.choice.links, model.done), node) - model.first) else false
}

// The merge was replayed, as its clusters are inside the tile and free, or else they're now held.
spec fn is_outcome(
  span: Span,
  merge: Merge,
  before: Merge,
  model: Model,
  is_held: [Bool],
  was_held: [Bool],
) -> Bool {
  (choice, link) = (model.choice, link_at(model.choice.links, merge.link))
  merge.link == before.link
    and identical(merge.weight, before.weight)
    and if merge.size > 0 {
      span.has_ends(choice, merge.link)
        and is_held == was_held
        and not holds_cluster(is_held, model, link.from)
        and not holds_cluster(is_held, model, link.to)
        and joining.is_joining(
          links_at(choice.links, model.done),
          choice.node_count,
          link,
          merge.kept,
          merge.absorbed,
          merge.size,
        )
    } else {
      choice.are_ends(model.done, merge.link, merge.kept, merge.absorbed)
        and is_held.size == was_held.size
        and (every at, held in was_held { is_held[at] or not held })
        and (not span.has_ends(choice, merge.link)
          or (holds_cluster(is_held, model, link.from) and holds_cluster(is_held, model, link.to)))
    }
}

// Each chosen link that touches the tile is done or is still to come, or else its cluster is held.
spec fn are_accounted_for(
  span: Span,
  fresh: [Merge],
  at: Int,
  model: Model,
  is_held: [Bool],
) -> Bool {
  every position in model.choice.chosen {
    every node: u32 {
      if is_end(model.choice, position, node) and span.has(node) {
        holds_cluster(is_held, model, node)
          or model.done.has(position)
          or (span.has_ends(model.choice, position)
            and any index in max(at, 0)..fresh.size { fresh[index].link == position })
      }
    }
  }
}

// The first `at` of the `fresh` merges have been tried, and the model has those that were replayed.
spec fn is_partway(
  span: Span,
  fresh: [Merge],
  merges: [Merge],
  at: Int,
  model: Model,
  is_held: [Bool],
) -> Bool {
  opaque
  choice = model.choice
  merges.size == fresh.size
    and 0 <= at <= merges.size
    and is_held.size == span.size
    and (every index, merge in merges {
      merge.link == fresh[index].link
        and if index < at {
          choice.is_ready(merge, model.done)
        } else {
          identical(merge, fresh[index])
        }
    })
    and (every position in model.done {
      span.has_ends(choice, position)
        and choice.rests_on(position, model.done)
        and any index in 0..at { merges[index].size > 0 and merges[index].link == position }
    })
    and are_accounted_for(span, fresh, at, model, is_held)
}

pub proof fn names_stay_inside(span: Span, choice: Choice, done: [u32]) {
  require every position in done { span.has_ends(choice, position) }
  claim every node: u32 {
    span.has(name_of(links_at(choice.links, done), node)) == span.has(node)
  }
}

// Whatever holds with some links settled still does with more.
pub proof fn more_may_be_settled(choice: Choice, settled: [u32], more: [u32]) {
  require every position in settled { more.has(position) }
  claim every merge: Merge {
    if choice.is_ready(merge, settled) { choice.is_ready(merge, more) }
  }

  claim every position: u32 {
    if choice.rests_on(position, settled) { choice.rests_on(position, more) }
  }

  timeline.ends_stay_ends(choice, settled, more)
}

proof fn tile_starts_well(
  span: Span,
  merges: [Merge],
  border: [u32],
  model: Model,
  own: [u32],
  is_held: [Bool],
) {
  require span.is_run(merges, border, model.choice),
    model.first == span.first,
    model.done.is_empty()
  require own.size == is_held.size == span.size, every node, entry in own { entry == node }
  require every node in border { span.has(node) and is_held[node - span.first] }
  claim model.holds(own) and is_partway(span, merges, merges, 0, model, is_held)

  timeline.nothing_done_holds(model.choice, model.done)
}

// A cluster that isn't held is just what it would be if every earlier link had been replayed.
proof fn free_merge_is_true(
  span: Span,
  fresh: [Merge],
  at: Int,
  model: Model,
  is_held: [Bool],
  merge: Merge,
) {
  spec choice = model.choice
  spec link = link_at(choice.links, merge.link)
  spec joined = links_at(choice.links, model.done)

  require choice.is_sound(),
    choice.chosen.has(merge.link),
    span.has_ends(choice, merge.link),
    are_accounted_for(span, fresh, at, model, is_held)
  require every index in max(at, 0)..fresh.size {
    not comes_before(choice.links, fresh[index].link, merge.link)
  }

  require every position in model.done {
    span.has_ends(choice, position)
      and choice.chosen.has(position)
      and not comes_before(choice.links, merge.link, position)
  }

  require not holds_cluster(is_held, model, link.from), not holds_cluster(is_held, model, link.to)
  require joining.is_joining(
    joined, choice.node_count, link, merge.kept, merge.absorbed, merge.size,
  )

  claim choice.is_told(merge) and choice.rests_on(merge.link, model.done)

  spec before = choice.before(merge.link)
  joining.positions_join_their_ends(choice.links, model.done)
  names_stay_inside(span, choice, model.done)

  joining.far_links_change_no_cluster(
    choice.links, before, model.done, choice.node_count, link.from,
  )
  joining.far_links_change_no_cluster(choice.links, before, model.done, choice.node_count, link.to)
}

proof fn tile_goes_on(
  span: Span,
  fresh: [Merge],
  border: [u32],
  before: [Merge],
  merges: [Merge],
  at: Int,
  model: Model,
  was_held: [Bool],
  is_held: [Bool],
) {
  spec choice = model.choice

  require span.is_run(fresh, border, choice),
    is_partway(span, fresh, before, at, model, was_held),
    0 <= at < before.size
  require merges.size == before.size,
    every index, merge in merges { index == at or identical(merge, before[index]) }
  require is_outcome(span, merges[at], before[at], model, is_held, was_held)

  claim is_partway(span, fresh, merges, at + 1, with_outcome(model, merges[at]), is_held)

  spec merge = merges[at]
  spec next = with_outcome(model, merge)
  if merge.size > 0 { free_merge_is_true(span, fresh, at, model, was_held, merge) }

  more_may_be_settled(choice, model.done, next.done)
  prove every node: u32 {
    if holds_cluster(was_held, model, node) { holds_cluster(is_held, next, node) }
  }
}

proof fn tile_ends_well(
  span: Span,
  fresh: [Merge],
  merges: [Merge],
  model: Model,
  own: [u32],
  is_held: [Bool],
) {
  require is_partway(span, fresh, merges, merges.size, model, is_held), model.holds(own)
  claim span.is_replayed(merges, model.choice)
    and merges.size == fresh.size
    and every at, merge in merges { merge.link == fresh[at].link }
  claim Model { ..model, done: settled_in(merges) }.holds(own)

  more_may_be_settled(model.choice, model.done, settled_in(merges))
  timeline.same_links_hold(model, Model { ..model, done: settled_in(merges) }, own)
}
