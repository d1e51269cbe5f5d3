// Works out which clusters each merge joined, by making the merges in order in a union-find.

part proofs/replay

import parallel
import ./history { Merge }
import ./joining { comes_before, link_at, links_at, name_of }
import ./runs
import ./timeline { Choice, Model, Plan }

// A merge whose clusters aren't known yet. `at` is its place in the history. Till it's replayed,
// `kept` and `absorbed` are any two nodes of those clusters. Proofs know its `link` too.
pub data Pending { at: u32, kept: u32, absorbed: u32, size: u32 = 0, link: ProofOnly<u32> }

// A union-find in four bytes a node, whose roots are their sets' lowest nodes. An entry below its
// own index is a parent. Any other marks a root, and exceeds the index by the count of its set's
// other nodes. That always fits, since those nodes all come after it.
pub data DisjointSets { entries: List<u32> }

pub fn DisjointSets.new(node_count: Size) -> DisjointSets {
  claim result.entries.size == node_count and every node, entry in result.entries { entry == node }

  DisjointSets { entries: parallel.filled_by(node_count, node => u32(node)) }
}

// How many merges apart the steps of a search are.
const lead = 16

// Replays one part's pending merges, after those of all the parts before it.
internal fn DisjointSets.replay(
  edit self,
  edit merges: [Pending],
  part: Size,
  plan: ProofOnly<Plan>,
) {
  proved require plan.is_sound()
    and plan.model_at(part).holds(@entries)
    and plan.are_pending(merges, part)
  claim plan.model_at(part + 1).holds(@entries)
    and plan.choice.are_replayed(merges)
    and timeline.are_alike(merges, old merges)

  edit entries = @entries[..]
  spec var done = plan.model_at(part).done
  proof timeline.ends_stay_ends(plan.choice, plan.settled, done)
  for at in 0..merges.size {
    invariant Model { choice: plan.choice, done }.holds(entries)
      and timeline.are_alike(merges, old merges)

    model: ProofOnly<Model> = proof_only(Model { choice: plan.choice, done })

    // This loop can't be shared among threads, and would spend its time waiting for memory. So
    // later merges climb toward their roots a step at a time, and ask early for each entry.
    if at + 3 * lead < merges.size {
      entries.prefetch(merges[at + 3 * lead].kept)
      entries.prefetch(merges[at + 3 * lead].absorbed)
      climb(entries, edit merges[at + 2 * lead], model)
      climb(entries, edit merges[at + lead], model)
    }

    prove is_under_way(merges, at, plan.choice, done) and timeline.are_alike(merges, old merges)
    replay_one(edit entries, edit merges[at], model)
    proof {
      timeline.turn_comes_in_order(plan, old merges, part, at, done)
      timeline.replayed_merge_is_true(
        plan,
        done,
        merges[at].link,
        merges[at].kept,
        merges[at].absorbed,
        merges[at].size,
      )
      timeline.ends_stay_ends(plan.choice, done, done + [merges[at].link])
    }

    spec done = done + [merges[at].link]
  }

  proof timeline.part_is_done(plan, old merges, part, done, entries)
}

inline fn replay_one(edit entries: [u32], edit merge: Pending, model: ProofOnly<Model>) {
  spec choice = model.choice

  proved require model.first == 0
    and model.holds(entries)
    and choice.are_ends(model.done, merge.link, merge.kept, merge.absorbed)
  claim merge.at == old merge.at and merge.link == old merge.link
  claim Model { choice, done: model.done + [merge.link] }.holds(entries)
  claim joining.is_joining(
    links_at(choice.links, model.done),
    choice.node_count,
    link_at(choice.links, merge.link),
    merge.kept,
    merge.absorbed,
    merge.size,
  )

  one = find(edit entries, merge.kept, model)
  other = find(edit entries, merge.absorbed, model)
  (merge.kept, merge.absorbed) = (min(one, other), max(one, other))
  spec before = entries
  merge.size = join(edit entries, merge.kept, merge.absorbed)
  proof timeline.joining_holds(
    model, merge.link, before, entries, merge.kept, merge.absorbed, merge.size,
  )
}

// The links of the merges that have been replayed.
pub spec fn settled_in(merges: [Merge]) -> [u32] {
  opaque

  claim every position: u32 {
    result.has(position) == any merge in merges { merge.size > 0 and merge.link == position }
  }

  merges.filter(merge => merge.size > 0).map(merge => merge.link)
}

// The `size` nodes from `first` on.
pub spec data Span { first: u32, size: Int }

pub spec fn Span.has(self, node: u32) -> Bool { @first <= node < @first + @size }

pub spec fn Span.has_ends(self, choice: Choice, position: u32) -> Bool {
  @has(link_at(choice.links, position).from) and @has(link_at(choice.links, position).to)
}

pub spec fn is_end(choice: Choice, position: u32, node: u32) -> Bool {
  link_at(choice.links, position).from == node or link_at(choice.links, position).to == node
}

// The merges are fresh and in order, and start in the tile. Any chosen link that touches the tile
// is among them and stays inside it, or else its end is on the border.
pub spec fn Span.is_run(self, merges: [Merge], border: [u32], choice: Choice) -> Bool {
  opaque
  choice.is_sound()
    and @first + @size <= choice.node_count
    and (every merge in merges {
      choice.chosen.has(merge.link)
        and @has(merge.kept)
        and identical(merge, Merge.pending(link_at(choice.links, merge.link), merge.link))
    })
    and (every later, merge in merges {
      every at in 0..later { not comes_before(choice.links, merge.link, merges[at].link) }
    })
    and every position in choice.chosen {
      every node: u32 {
        if is_end(choice, position, node) and @has(node) {
          border.has(node) or (@has_ends(choice, position) and runs.has_link(merges, position))
        }
      }
    }
}

// Each merge is ready for the history, and those that were replayed only rest on each other.
pub spec fn Span.is_replayed(self, merges: [Merge], choice: Choice) -> Bool {
  (every merge in merges { choice.is_ready(merge, settled_in(merges)) })
    and every position in settled_in(merges) {
      @has_ends(choice, position) and choice.rests_on(position, settled_in(merges))
    }
}

// Replays what it can of one tile's pending merges, which are in order. `entries` are the tile's
// part of a new DisjointSets, from node `first` on.
//
// A cluster with a node on the `border` may have merged with another tile's, so its merges have to
// stay pending. Then so do all the later merges of a cluster that was to join it. Those clusters
// are left as they stand, and replaying the pending merges later will find them so.
internal simd fn within_tile(
  edit merges: [Merge],
  border: [u32],
  first: u32,
  edit entries: [u32],
  choice: ProofOnly<Choice>,
) {
  spec span = Span { first, size: old entries.size }

  proved require span.is_run(merges, border, choice)
  claim span.is_replayed(merges, choice)
    and every at, merge in merges { merge.link == (old merges)[at].link }
  claim every at, entry in entries { choice.is_entry(settled_in(merges), u32(first + at), entry) }

  var own = List.filled_by(entries.size, node => u32(node))
  var is_held = List.filled(entries.size, false)
  for node in border { is_held[node - first] = true }

  spec var model = Model { choice, first, done: [] }
  proof tile_starts_well(span, merges, border, model, own, is_held)
  for at in 0..merges.size {
    invariant identical(model.choice, choice)
      and model.first == first
      and own.size == span.size
      and model.holds(own)

    spec (before, was_held) = (merges, is_held)
    try_merge(edit merges[at], edit own, edit is_held, first, proof_only(model))
    proof tile_goes_on(span, old merges, border, before, merges, at, model, was_held, is_held)
    spec model = with_outcome(model, merges[at])
  }

  proof tile_ends_well(span, old merges, merges, model, own, is_held)
  for node, entry in own { entries[node] = first + entry }
}

// Replays a merge if both of its clusters are in the tile and neither is held, and else holds them.
inline fn try_merge(
  edit merge: Merge,
  edit own: [u32],
  edit is_held: [Bool],
  first: u32,
  model: ProofOnly<Model>,
) {
  spec span = Span { first, size: old own.size }

  proved require model.first == first
    and model.holds(own)
    and is_held.size == own.size
    and span.has(merge.kept)
  proved require identical(
    merge,
    Merge.pending(link_at(model.choice.links, merge.link), merge.link),
  )
  claim with_outcome(model, merge).holds(own)
    and is_outcome(span, merge, old merge, model, is_held, old is_held)

  if not first <= merge.absorbed < first + own.size { return }

  // Two steps without a branch reach most roots.
  one = find(edit own, parent(own, parent(own, merge.kept - first, model), model), model)
  other = find(edit own, parent(own, parent(own, merge.absorbed - first, model), model), model)
  (low, high) = (min(one, other), max(one, other))
  (merge.kept, merge.absorbed) = (first + low, first + high)
  proof joining.names_name_themselves(links_at(model.choice.links, model.done))
  if is_held[low] | is_held[high] {
    (is_held[low], is_held[high]) = (true, true)
  } else {
    spec before = own
    merge.size = join(edit own, low, high)
    proof timeline.joining_holds(model, merge.link, before, own, low, high, merge.size)
  }
}

fn parent(entries: [u32], node: u32, model: ProofOnly<Model>) -> u32 {
  claim result <= node < entries.size
    and if model.holds(entries) { model.root_of(result) == model.root_of(node) }

  min(entries[node], node)
}

inline fn climb(entries: [u32], edit merge: Pending, model: ProofOnly<Model>) {
  claim merge.at == old merge.at and merge.link == old merge.link
  claim if model.holds(entries) {
    model.root_of(merge.kept) == model.root_of(old merge.kept)
      and model.root_of(merge.absorbed) == model.root_of(old merge.absorbed)
  }

  (merge.kept, merge.absorbed) =
    (parent(entries, merge.kept, model), parent(entries, merge.absorbed, model))
  entries.prefetch(merge.kept)
  entries.prefetch(merge.absorbed)
}

// Halves the path as it goes, which keeps a find to O(log n) on average for any input.
inline fn find(edit entries: [u32], start: u32, model: ProofOnly<Model>) -> u32 {
  proved require model.holds(entries)
  claim model.holds(entries) and result == model.root_of(start) and result < entries.size

  var node = start
  while entries[node] < node {
    grandparent = parent(entries, entries[node], model)
    entries[node] = grandparent
    node = grandparent
  }

  node
}

// Joins two roots, and returns the size of the new set.
inline fn join(edit entries: [u32], low: u32, high: u32) -> u32 {
  require low < high
  claim timeline.is_join(entries, old entries, low, high) and result == entries[low] - low + 1

  entries[low] += entries[high] - high + 1
  entries[high] = low
  entries[low] - low + 1
}
