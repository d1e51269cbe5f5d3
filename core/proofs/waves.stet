// Why the waves leave every merge in its place, and true.

part of waves

// The merges are the parts from `first` on, at place `start`, and these are their pending merges.
spec fn is_sorted(
  plan: Plan,
  merges: [Merge],
  start: Int,
  first: Int,
  pending: [List<Pending>],
) -> Bool {
  plan.is_stretch(merges, first, first + pending.size)
    and plan.choice.are_noted(merges, start, pending)
    and every at, part in pending { plan.are_pending(part, first + at) }
}

// These parts end before part `end`, and the union-find has replayed all those before them.
spec fn are_next(plan: Plan, parts: [List<Pending>], end: Int, entries: [u32]) -> Bool {
  plan.model_at(end - parts.size).holds(entries)
    and every at, part in parts { plan.are_pending(part, end - parts.size + at) }
}

spec fn are_replays_of(choice: Choice, parts: [List<Pending>], before: [List<Pending>]) -> Bool {
  parts.size == before.size and every at, part in parts {
    choice.are_replayed(part) and timeline.are_alike(part, before[at])
  }
}

// The merges are the parts before `end`. Any that isn't true yet is `sorted` or `replayed`.
spec fn is_between_waves(
  plan: Plan,
  merges: [Merge],
  end: Int,
  sorted: [List<Pending>],
  replayed: [List<Pending>],
  entries: [u32],
) -> Bool {
  plan.is_stretch(merges, 0, end)
    and plan.choice.are_noted(merges, 0, replayed + sorted)
    and are_next(plan, sorted, end, entries)
    and every part in replayed { plan.choice.are_replayed(part) }
}

// These are the indexes of the merges before `end` that have no size, in order.
spec fn are_unsized(found: [u32], merges: [Merge], end: Int) -> Bool {
  end <= merges.size
    and (every later, index in found {
      index < end and merges[index].size == 0 and every at in 0..later { found[at] < index }
    })
    and every at in 0..end {
      merges[at].size > 0 or any index in found { index == at }
    }
}

spec fn are_pending_in(pending: [Pending], merges: [Merge], start: Int) -> Bool {
  (every later, one in pending {
    merges.get(one.at - start) is some(merge)
      and merge.size == 0
      and one.link == merge.link
      and one.kept == merge.kept
      and one.absorbed == merge.absorbed
      and every at in 0..later { pending[at].at < one.at }
  })
    and every at, merge in merges {
      merge.size > 0 or any one in pending { one.at == start + at }
    }
}

spec fn has_answer(merge: Merge, place: Int, part: [Pending]) -> Bool {
  any done in part {
    done.at == place
      and merge.kept == done.kept
      and merge.absorbed == done.absorbed
      and merge.size == done.size
  }
}

spec fn is_recorded_from(merge: Merge, before: Merge, place: Int, part: [Pending]) -> Bool {
  merge.link == before.link
    and identical(merge.weight, before.weight)
    and (has_answer(merge, place, part)
      or (identical(merge, before) and every done in part { done.at != place }))
}

// The merge has the answer of one that was replayed for its place, or there was none.
spec fn is_recorded(merge: Merge, before: Merge, place: Int, replayed: [List<Pending>]) -> Bool {
  merge.link == before.link
    and identical(merge.weight, before.weight)
    and ((any part in replayed { has_answer(merge, place, part) })
      or (identical(merge, before) and not timeline.is_listed(replayed, place)))
}

proof fn pending_merges_are_noted(
  plan: Plan,
  merges: [Merge],
  start: Int,
  part: Int,
  pending: [Pending],
) {
  require plan.is_stretch(merges, part, part + 1),
    every merge in merges { plan.choice.is_ready(merge, plan.early) }
  require are_pending_in(pending, merges, start)
  claim plan.are_pending(pending, part) and plan.choice.are_noted(merges, start, [pending])
}

proof fn parts_add_up(
  plan: Plan,
  merges: [Merge],
  offsets: [Int],
  start: Int,
  first: Int,
  pending: [List<Pending>],
  count: Int,
) {
  require plan.is_sound(),
    offsets.size == pending.size + 1,
    offsets[0] == 0,
    0 <= count <= pending.size
  require every at, part in pending {
    0 <= offsets[at] <= offsets[at + 1] <= merges.size
      and is_sorted(plan, merges[offsets[at]..offsets[at + 1]], start + offsets[at], first + at, [
        part,
      ])
  }

  claim 0 <= offsets[count] <= merges.size
    and is_sorted(plan, merges[..offsets[count]], start, first, pending[..count])

  if count == 0 { return }

  parts_add_up(plan, merges, offsets, start, first, pending, count - 1)
  spec earlier = merges[..offsets[count - 1]]
  spec last = merges[offsets[count - 1]..offsets[count]]
  timeline.stretches_add_up(plan, earlier, last, first, first + count - 1, first + count)
  timeline.notes_add_up(plan.choice, earlier, last, start, pending[..count - 1], [
    pending[count - 1],
  ])
}

proof fn recording_keeps_notes(
  choice: Choice,
  before: [Merge],
  merges: [Merge],
  waiting: [List<Pending>],
  sorted: [List<Pending>],
  replayed: [List<Pending>],
) {
  require choice.are_noted(before, 0, replayed + waiting),
    every part in replayed { choice.are_replayed(part) }
  require merges.size == before.size,
    every at, merge in merges { is_recorded(merge, before[at], at, replayed) }
  require are_replays_of(choice, sorted, waiting)
  claim choice.are_noted(merges, 0, sorted)
}

proof fn wave_moves_on(
  plan: Plan,
  before: [Merge],
  recorded: [Merge],
  added: [Merge],
  first: Int,
  waiting: [List<Pending>],
  sorted: [List<Pending>],
  replayed: [List<Pending>],
  next: [List<Pending>],
  entries_before: [u32],
  entries: [u32],
) {
  require plan.is_sound(),
    0 <= first,
    is_between_waves(plan, before, first, waiting, replayed, entries_before)
  require plan.model_at(first).holds(entries), are_replays_of(plan.choice, sorted, waiting)
  require recorded.size == before.size,
    every at, merge in recorded { is_recorded(merge, before[at], at, replayed) }
  require is_sorted(plan, added, before.size, first, next)
  claim is_between_waves(plan, recorded + added, first + next.size, next, sorted, entries)

  recording_keeps_notes(plan.choice, before, recorded, waiting, sorted, replayed)
  timeline.stretches_add_up(plan, recorded, added, 0, first, first + next.size)
}
