// Works out which clusters each merge joined, by making the merges in order in a union-find.

import parallel
import ./joining { link_at, links_at }
import ./timeline { Choice, Model, Plan }

// A merge whose clusters aren't known yet. `at` is its place in the history. Till it's replayed,
// `kept` and `absorbed` are any two nodes of those clusters. Proofs know its `link` too.
pub data Pending { at: u32, kept: u32, absorbed: u32, size: u32 = 0, link: ProofOnly<u32> }

// A union-find in four bytes a node, whose roots are their sets' lowest nodes. An entry below its
// own index is a parent. Any other marks a root, and exceeds the index by the count of its set's
// other nodes. That always fits, since those nodes all come after it.
pub data DisjointSets { entries: List<u32> }

pub fn DisjointSets.new(node_count: Size) -> DisjointSets {
  claim result.entries.size == node_count and every node, entry in result.entries { entry == node }

  DisjointSets { entries: parallel.filled_by(node_count, node => u32(node)) }
}

// How many merges apart the steps of a search are.
const lead = 16

// Replays one part's pending merges, after those of all the parts before it.
internal fn DisjointSets.replay(
  edit self,
  edit merges: [Pending],
  part: Size,
  plan: ProofOnly<Plan>,
) {
  proved require plan.is_sound()
    and plan.model_at(part).holds(@entries)
    and plan.are_pending(merges, part)
  claim plan.model_at(part + 1).holds(@entries)
    and plan.choice.are_replayed(merges)
    and timeline.are_alike(merges, old merges)

  edit entries = @entries[..]
  spec var done = plan.model_at(part).done
  proof timeline.ends_stay_ends(plan.choice, plan.early, done)
  for at in 0..merges.size {
    invariant Model { choice: plan.choice, done }.holds(entries)
      and timeline.are_alike(merges, old merges)

    model: ProofOnly<Model> = proof_only(Model { choice: plan.choice, done })

    // This loop can't be shared among threads, and would spend its time waiting for memory. So
    // later merges climb toward their roots a step at a time, and ask early for each entry.
    if at + 3 * lead < merges.size {
      entries.prefetch(merges[at + 3 * lead].kept)
      entries.prefetch(merges[at + 3 * lead].absorbed)
      climb(entries, edit merges[at + 2 * lead], model)
      climb(entries, edit merges[at + lead], model)
    }

    prove is_under_way(merges, at, plan.choice, done) and timeline.are_alike(merges, old merges)
    replay_one(edit entries, edit merges[at], model)
    proof {
      timeline.turn_comes_in_order(plan, old merges, part, at, done)
      timeline.replayed_merge_is_true(
        plan,
        done,
        merges[at].link,
        merges[at].kept,
        merges[at].absorbed,
        merges[at].size,
      )
      timeline.ends_stay_ends(plan.choice, done, done + [merges[at].link])
    }

    spec done = done + [merges[at].link]
  }

  proof timeline.part_is_done(plan, old merges, part, done, entries)
}

// The merges before `at` are true, and the rest still name their links' clusters.
spec fn is_under_way(merges: [Pending], at: Int, choice: Choice, done: [u32]) -> Bool {
  every index, one in merges {
    if index < at {
      choice.is_true(one.link, one.kept, one.absorbed, one.size)
    } else {
      choice.are_ends(done, one.link, one.kept, one.absorbed)
    }
  }
}

inline fn replay_one(edit entries: [u32], edit merge: Pending, model: ProofOnly<Model>) {
  spec choice = model.choice

  proved require model.first == 0
    and model.holds(entries)
    and choice.are_ends(model.done, merge.link, merge.kept, merge.absorbed)
  claim merge.at == old merge.at and merge.link == old merge.link
  claim Model { choice, done: model.done + [merge.link] }.holds(entries)
  claim joining.is_joining(
    links_at(choice.links, model.done),
    choice.node_count,
    link_at(choice.links, merge.link),
    merge.kept,
    merge.absorbed,
    merge.size,
  )

  one = find(edit entries, merge.kept, model)
  other = find(edit entries, merge.absorbed, model)
  (merge.kept, merge.absorbed) = (min(one, other), max(one, other))
  spec before = entries
  merge.size = join(edit entries, merge.kept, merge.absorbed)
  proof timeline.joining_holds(
    model, merge.link, before, entries, merge.kept, merge.absorbed, merge.size,
  )
}

internal fn parent(entries: [u32], node: u32, model: ProofOnly<Model>) -> u32 {
  claim result <= node < entries.size
    and if model.holds(entries) { model.root_of(result) == model.root_of(node) }

  min(entries[node], node)
}

inline fn climb(entries: [u32], edit merge: Pending, model: ProofOnly<Model>) {
  claim merge.at == old merge.at and merge.link == old merge.link
  claim if model.holds(entries) {
    model.root_of(merge.kept) == model.root_of(old merge.kept)
      and model.root_of(merge.absorbed) == model.root_of(old merge.absorbed)
  }

  (merge.kept, merge.absorbed) =
    (parent(entries, merge.kept, model), parent(entries, merge.absorbed, model))
  entries.prefetch(merge.kept)
  entries.prefetch(merge.absorbed)
}

// Halves the path as it goes, which keeps a find to O(log n) on average for any input.
internal inline fn find(edit entries: [u32], start: u32, model: ProofOnly<Model>) -> u32 {
  proved require model.holds(entries)
  claim model.holds(entries) and result == model.root_of(start) and result < entries.size

  var node = start
  while entries[node] < node {
    grandparent = parent(entries, entries[node], model)
    entries[node] = grandparent
    node = grandparent
  }

  node
}

// Joins two roots, and returns the size of the new set.
internal inline fn join(edit entries: [u32], low: u32, high: u32) -> u32 {
  require low < high
  claim timeline.is_join(entries, old entries, low, high) and result == entries[low] - low + 1

  entries[low] += entries[high] - high + 1
  entries[high] = low
  entries[low] - low + 1
}
