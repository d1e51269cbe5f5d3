// Makes one history out of sorted runs, in waves that each have several of its parts.
//
// Replaying a wave takes one thread, so meanwhile another records the wave before it, and the rest
// sort the wave after it.

part proofs/waves

import parallel
import ./history { Merge }
import ./replay { DisjointSets, Pending }
import ./runs { Run }
import ./timeline { Choice, Plan }

const blank = Merge { weight: 0.0, link: 0, kept: 0, absorbed: 0, size: 0 }
const parts_in_wave = 16

// Sorts the runs' parts into one history, and replays them. `part_starts` are their places in it.
internal fn sort_and_replay(
  sorted_runs: [Run],
  part_starts: [Int],
  edit sets: DisjointSets,
  plan: ProofOnly<Plan>,
) -> List<Merge> {
  require part_starts.size > 1, part_starts[0] == 0
  proved require plan.is_sound()
    and plan.are_runs(sorted_runs)
    and plan.model_at(0).holds(sets.entries)
  claim plan.is_stretch(result, 0, part_starts.size - 1)
    and every merge in result { plan.choice.is_told(merge) }

  part_count = part_starts.size - 1
  var merges = List.filled(part_starts[part_count], blank)
  var sorted = List<List<Pending>>(), replayed = List<List<Pending>>()
  for wave in 0..part_count.ceil_div(parts_in_wave) + 2 {
    spec done = min(wave * parts_in_wave, part_count)

    // The parts so far are in order, and all but the last two waves of them are recorded.
    invariant is_between_waves(
      plan,
      merges[..part_starts[done]],
      done,
      sorted,
      replayed,
      sets.entries,
    )

    // A wave takes two more to be replayed and recorded, so by the end none is waiting.
    invariant ((wave - 1) * parts_in_wave < part_count or sorted.is_empty())
      and ((wave - 2) * parts_in_wave < part_count or replayed.is_empty())

    first = min(wave * parts_in_wave, part_count)
    bounds = part_starts[first..].first_items(parts_in_wave + 1)
    next = run_wave(sorted_runs, first, bounds, edit merges, edit sorted, replayed, edit sets, plan)
    replayed = replace(edit sorted, next)
  }

  merges
}

// Replays the parts that are `sorted` and records those that are `replayed`, while it sorts the
// parts from `first` on. Returns their pending merges. `bounds` are their places in the history.
inline fn run_wave(
  sorted_runs: [Run],
  first: Size,
  bounds: [Int],
  edit merges: [Merge],
  edit sorted: [List<Pending>],
  replayed: [List<Pending>],
  edit sets: DisjointSets,
  plan: ProofOnly<Plan>,
) -> List<List<Pending>> {
  require bounds.size > 0, 0 <= bounds[0] <= merges.size
  proved require plan.is_sound()
    and plan.are_runs(sorted_runs)
    and is_between_waves(plan, merges[..bounds[0]], first, sorted, replayed, sets.entries)
  claim result.size == bounds.size - 1 and bounds[0] <= bounds[bounds.size - 1] <= merges.size
  claim is_between_waves(
    plan,
    merges[..bounds[bounds.size - 1]],
    first + result.size,
    result,
    sorted,
    sets.entries,
  )

  spec before = merges[..bounds[0]]
  next = merges.edit_split(bounds[0], (edit earlier, edit later) => {
    (_, (_, pending)) = parallel.both_complete(
      () => replay_wave(edit sorted, first, edit sets, plan),
      () => parallel.both_complete(
        () => record(replayed, edit earlier),
        () => sort_wave(sorted_runs, first, bounds, edit later, plan),
      ),
    )

    pending
  })

  spec (recorded, added) =
    (merges[..bounds[0]], merges[bounds[0]..][..bounds[bounds.size - 1] - bounds[0]])
  proof wave_moves_on(
    plan,
    before,
    recorded,
    added,
    first,
    old sorted,
    sorted,
    replayed,
    next,
    old sets.entries,
    sets.entries,
  )
  next
}

// Sorts the parts from `first` on, and returns each one's pending merges. `bounds` are places in
// the history, and `merges` begins at the first of them.
fn sort_wave(
  sorted_runs: [Run],
  first: Size,
  bounds: [Int],
  edit merges: [Merge],
  plan: ProofOnly<Plan>,
) -> List<List<Pending>> {
  spec size = bounds[bounds.size - 1] - bounds[0]

  require bounds.size > 0
  proved require plan.is_sound() and plan.are_runs(sorted_runs)
  claim result.size == bounds.size - 1
    and 0 <= size <= merges.size
    and is_sorted(plan, merges[..size], bounds[0], first, result)

  offsets = bounds.map(bound => bound - bounds[0])
  pending = parallel.map_parts(edit merges, offsets, (at, edit part) => {
    sort_one(sorted_runs, first + at, bounds[at], edit part, plan)
  })

  proof parts_add_up(plan, merges, offsets, bounds[0], first, pending, pending.size)
  pending
}

// Sorts one part, which is at place `start` of the history, and returns its pending merges.
fn sort_one(
  sorted_runs: [Run],
  part: Size,
  start: Size,
  edit merges: [Merge],
  plan: ProofOnly<Plan>,
) -> List<Pending> {
  proved require plan.is_sound() and plan.are_runs(sorted_runs)
  claim is_sorted(plan, merges, start, part, [result])

  runs.sort_part(sorted_runs, part, edit merges)
  pending = pending_in(merges, start)
  proof pending_merges_are_noted(plan, merges, start, part, pending)
  pending
}

simd fn pending_in(merges: [Merge], start: Size) -> List<Pending> {
  claim are_pending_in(result, merges, start)

  var found = List<u32>.filled(merges.size, 0), count = 0
  for at, merge in merges {
    invariant count <= at and found.size == merges.size and are_unsized(found[..count], merges, at)

    found[count] = u32(at)
    count += Int(merge.size == 0)
  }

  found[..count].map(at => pending_at(u32(start + at), merges[at]))
}

inline fn pending_at(at: u32, merge: Merge) -> Pending {
  Pending { at, kept: merge.kept, absorbed: merge.absorbed, link: proof_only(merge.link) }
}

// Replays the parts that end before part `end`.
fn replay_wave(
  edit parts: [List<Pending>],
  end: Size,
  edit sets: DisjointSets,
  plan: ProofOnly<Plan>,
) {
  require parts.size <= end
  proved require plan.is_sound() and are_next(plan, parts, end, sets.entries)
  claim plan.model_at(end).holds(sets.entries) and are_replays_of(plan.choice, parts, old parts)

  first = end - parts.size
  for at in 0..parts.size { sets.replay(edit parts[at], first + at, plan) }
}

fn record(replayed: [List<Pending>], edit merges: [Merge]) {
  claim every at, merge in merges { is_recorded(merge, (old merges)[at], at, replayed) }

  for part in replayed {
    spec before = merges
    for count, done in part {
      invariant every at, merge in merges { is_recorded_from(merge, before[at], at, part[..count]) }

      edit merge = merges[done.at]
      (merge.kept, merge.absorbed, merge.size) = (done.kept, done.absorbed, done.size)
    }
  }
}
