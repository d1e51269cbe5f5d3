// Why merges that are replayed out of order, some in tiles and the rest in waves, still tell the
// truth. This file has no code, and only claims use it.

import ./history { Merge }
import ./joining { are_joined, comes_before, is_joining, link_at, links_at, name_of, size_of }
import ./network { Link }
import ./replay { Pending }
import ./runs { Run, Splitters }

// A network, and the positions of the links that its history is made of.
pub spec data Choice { node_count: Int, links: List<Link>, chosen: List<u32> }

pub spec fn Choice.is_sound(self) -> Bool {
  0 <= @node_count
    and network.is_acceptable(@node_count, @links)
    and every position in @chosen { position < @links.size }
}

pub spec fn Choice.before(self, position: u32) -> [u32] {
  opaque

  claim every other: u32 {
    result.has(other) == (@chosen.has(other) and comes_before(@links, other, position))
  }

  @chosen.filter(other => comes_before(@links, other, position))
}

// After all the chosen links that come before it, the link joins these two clusters.
pub spec fn Choice.is_true(self, position: u32, kept: u32, absorbed: u32, size: u32) -> Bool {
  opaque
  is_joining(
    links_at(@links, @before(position)),
    @node_count,
    link_at(@links, position),
    kept,
    absorbed,
    size,
  )
}

pub spec fn Choice.is_told(self, merge: Merge) -> Bool {
  @is_true(merge.link, merge.kept, merge.absorbed, merge.size)
}

// After the links that are `done`, the two nodes are in the clusters at the link's ends.
pub spec fn Choice.are_ends(self, done: [u32], position: u32, one: u32, other: u32) -> Bool {
  (joined, link) = (links_at(@links, done), link_at(@links, position))
  (are_joined(joined, one, link.from) and are_joined(joined, other, link.to))
    or (are_joined(joined, one, link.to) and are_joined(joined, other, link.from))
}

// The clusters that the link joins were made by these links alone, so it can be replayed early.
pub spec fn Choice.rests_on(self, position: u32, early: [u32]) -> Bool {
  opaque
  every other in @before(position) {
    early.has(other)
      or not joining.are_touching(
        links_at(@links, @before(position)),
        link_at(@links, other),
        link_at(@links, position),
      )
  }
}

// What a union-find has for a node, once the links that are `done` have been replayed.
pub spec fn Choice.is_entry(self, done: [u32], node: u32, entry: Int) -> Bool {
  joined = links_at(@links, done)
  if entry < node {
    0 <= entry and are_joined(joined, u32(entry), node)
  } else {
    name_of(joined, node) == node and entry - node + 1 == size_of(joined, @node_count, node)
  }
}

// What a union-find of the nodes from `first` on stands for. It counts them from 0.
pub spec data Model { choice: Choice, first: u32 = 0, done: List<u32> }

pub spec fn Model.holds(self, entries: [u32]) -> Bool {
  @first + entries.size < 1 << 32
    and every at, entry in entries { @choice.is_entry(@done, u32(@first + at), @first + entry) }
}

// The root of a node's set, with both counted from `first`.
pub spec fn Model.root_of(self, node: u32) -> Int {
  name_of(links_at(@choice.links, @done), u32.wrap(@first + node)) - @first
}

// `early` are the links that tiles have replayed, and `splitters` divide the history into parts.
pub spec data Plan { choice: Choice, early: List<u32>, splitters: Splitters }

pub spec fn Plan.is_sound(self) -> Bool {
  @choice.is_sound() and every position in @early {
    @choice.chosen.has(position) and @choice.rests_on(position, @early)
  }
}

// The link is chosen, and is in one of the parts from `low` up to `high`.
pub spec fn Plan.is_within(self, position: u32, low: Int, high: Int) -> Bool {
  @choice.chosen.has(position)
    and @splitters.is_before(@choice.links, position, high)
    and not @splitters.is_before(@choice.links, position, low)
}

// The model of a union-find that has replayed the parts before this one.
pub spec fn Plan.model_at(self, part: Int) -> Model {
  opaque

  claim identical(result.choice, @choice) and result.first == 0
  claim every position: u32 {
    result.done.has(position) == (@early.has(position) or @is_within(position, 0, part))
  }

  Model {
    choice: @choice,
    done: @early + @choice.chosen.filter(position => @is_within(position, 0, part)),
  }
}

// The merge was replayed in its tile, or else has no size and names its link's clusters.
pub spec fn Choice.is_ready(self, merge: Merge, early: [u32]) -> Bool {
  @chosen.has(merge.link)
    and runs.is_of_link(merge, @links)
    and if merge.size == 0 {
      @are_ends(early, merge.link, merge.kept, merge.absorbed)
    } else {
      early.has(merge.link) and @is_told(merge)
    }
}

pub spec fn Plan.are_runs(self, sorted_runs: [Run]) -> Bool {
  opaque
  (every run in sorted_runs {
    run.is_divided(@choice.links, @splitters)
      and every merge in run.merges { @choice.is_ready(merge, @early) }
  })
    and every position in @choice.chosen {
      any run in sorted_runs { runs.has_link(run.merges, position) }
    }
}

// The links of a run's merges that were replayed early, by its tile.
pub spec fn early_in(merges: [Merge]) -> [u32] {
  opaque

  claim every position: u32 {
    result.has(position) == any merge in merges { merge.size > 0 and merge.link == position }
  }

  merges.filter(merge => merge.size > 0).map(merge => merge.link)
}

pub spec fn early_among(sorted_runs: [Run]) -> [u32] {
  opaque

  claim every position: u32 {
    result.has(position) == any run in sorted_runs { early_in(run.merges).has(position) }
  }

  sorted_runs.flat_map(run => early_in(run.merges))
}

pub spec fn plan_for(choice: Choice, splitters: Splitters, sorted_runs: [Run]) -> Plan {
  Plan { choice, early: early_among(sorted_runs), splitters }
}

// The runs and the union-find are ready for the first wave.
pub spec fn is_start(plan: Plan, sorted_runs: [Run], entries: [u32]) -> Bool {
  plan.is_sound() and plan.are_runs(sorted_runs) and plan.model_at(0).holds(entries)
}

// The merges have just the links of the parts from `low` up to `high`, in order.
pub spec fn Plan.is_stretch(self, merges: [Merge], low: Int, high: Int) -> Bool {
  opaque
  (every merge in merges {
    @is_within(merge.link, low, high) and runs.is_of_link(merge, @choice.links)
  })
    and (every position: u32 {
      if @is_within(position, low, high) { runs.has_link(merges, position) }
    })
    and every later, merge in merges {
      every at in 0..later { comes_before(@choice.links, merges[at].link, merge.link) }
    }
}

// They have each link of the part that no tile has replayed, in order.
pub spec fn Plan.are_pending(self, pending: [Pending], part: Int) -> Bool {
  opaque
  (every one in pending {
    @is_within(one.link, part, part + 1)
      and @choice.are_ends(@early, one.link, one.kept, one.absorbed)
  })
    and (every position: u32 {
      if @is_within(position, part, part + 1) {
        @early.has(position) or any one in pending { one.link == position }
      }
    })
    and every later, one in pending {
      every at in 0..later { comes_before(@choice.links, pending[at].link, one.link) }
    }
}

pub spec fn Choice.are_replayed(self, pending: [Pending]) -> Bool {
  every one in pending { @is_true(one.link, one.kept, one.absorbed, one.size) }
}

// They're for the same merges of the history.
pub spec fn are_alike(pending: [Pending], before: [Pending]) -> Bool {
  pending.size == before.size
    and every at, one in pending { one.at == before[at].at and one.link == before[at].link }
}

pub spec fn is_listed(lists: [List<Pending>], place: Int) -> Bool {
  any list in lists {
    any one in list { one.at == place }
  }
}

// The merges start at place `start` of the history, and each is true or is in one of the lists.
pub spec fn Choice.are_noted(self, merges: [Merge], start: Int, lists: [List<Pending>]) -> Bool {
  opaque
  (every at, merge in merges { @is_told(merge) or is_listed(lists, start + at) })
    and every list in lists {
      every one in list {
        start <= one.at < start + merges.size and merges[one.at - start].link == one.link
      }
    }
}

pub proof fn nothing_done_holds(choice: Choice, done: [u32]) {
  require choice.is_sound(), every position: u32 { not done.has(position) }
  claim every node: u32 {
    if node < choice.node_count { choice.is_entry(done, node, node) }
  }

  prove every node: u32 {
    if node < choice.node_count { choice.is_entry(done, node, node) }
  } by {
    joining.lone_node_has_size_one(links_at(choice.links, done), choice.node_count, node)
  }
}

// Only the set of links that are done matters, and not their order.
pub proof fn same_links_hold(model: Model, other: Model, entries: [u32]) {
  require model.holds(entries), identical(model.choice, other.choice), model.first == other.first
  require every position: u32 { model.done.has(position) == other.done.has(position) }
  claim other.holds(entries)

  joining.same_positions_join_alike(
    model.choice.links, model.done, other.done, model.choice.node_count,
  )
}

pub proof fn ends_stay_ends(choice: Choice, done: [u32], more: [u32]) {
  require every position in done { more.has(position) }
  claim every position: u32 {
    every one: u32 {
      every other: u32 {
        if choice.are_ends(done, position, one, other) {
          choice.are_ends(more, position, one, other)
        }
      }
    }
  }

  joining.more_positions_join_as_much(choice.links, more, done)
}

// Whatever holds with some links replayed early still does with more.
pub proof fn more_may_be_early(choice: Choice, early: [u32], more: [u32]) {
  require every position in early { more.has(position) }
  claim every merge: Merge {
    if choice.is_ready(merge, early) { choice.is_ready(merge, more) }
  }

  claim every position: u32 {
    if choice.rests_on(position, early) { choice.rests_on(position, more) }
  }

  ends_stay_ends(choice, early, more)
}

// The entries are those `before`, with two roots joined.
pub spec fn is_join(entries: [u32], before: [u32], low: u32, high: u32) -> Bool {
  low < high < before.size and entries.size == before.size and every at, entry in entries {
    entry
      == if at == low {
        before[low] + before[high] - high + 1
      } else if at == high {
        Int(low)
      } else {
        Int(before[at])
      }
  }
}

pub proof fn joining_holds(
  model: Model,
  position: u32,
  before: [u32],
  entries: [u32],
  low: u32,
  high: u32,
  size: u32,
) {
  spec link = link_at(model.choice.links, position)
  spec joined = links_at(model.choice.links, model.done)

  require model.holds(before), is_join(entries, before, low, high), size == entries[low] - low + 1
  require model.first + low == min(name_of(joined, link.from), name_of(joined, link.to))
  require model.first + high == max(name_of(joined, link.from), name_of(joined, link.to))

  claim Model { ..model, done: model.done + [position] }.holds(entries) and size > 0
  claim is_joining(
    joined,
    model.choice.node_count,
    link,
    u32(model.first + low),
    u32(model.first + high),
    size,
  )

  joining.names_name_themselves(joined)
  joining.one_more_position(model.choice.links, model.done, position, model.choice.node_count)
}

// A pending merge's clusters are what they'd be in order, though tiles have replayed later ones.
pub proof fn replayed_merge_is_true(
  plan: Plan,
  done: [u32],
  position: u32,
  kept: u32,
  absorbed: u32,
  size: u32,
) {
  spec choice = plan.choice
  spec links = plan.choice.links

  require plan.is_sound(), choice.chosen.has(position)
  require every other: u32 {
    done.has(other) == (plan.early.has(other) or choice.before(position).has(other))
  }

  require is_joining(
    links_at(links, done),
    choice.node_count,
    link_at(links, position),
    kept,
    absorbed,
    size,
  )

  claim choice.is_true(position, kept, absorbed, size)

  joining.positions_join_their_ends(links, done)
  prove every later in done {
    choice.before(position).has(later)
      or not joining.are_touching(
        links_at(links, choice.before(position)),
        link_at(links, later),
        link_at(links, position),
      )
  } by {
    prove choice.before(later).has(position) and choice.rests_on(later, plan.early)
    joining.more_positions_join_as_much(links, choice.before(later), choice.before(position))
  }

  joining.far_links_change_no_join(
    links,
    done,
    choice.before(position),
    choice.node_count,
    link_at(links, position),
    kept,
    absorbed,
    size,
  )
}

// When a pending merge's turn comes, all the links before it are done.
pub proof fn turn_comes_in_order(plan: Plan, pending: [Pending], part: Int, at: Int, done: [u32]) {
  require plan.is_sound(), plan.are_pending(pending, part), 0 <= at < pending.size
  require every position: u32 {
    done.has(position)
      == (plan.model_at(part).done.has(position)
        or any index in 0..at { pending[index].link == position })
  }

  claim plan.choice.chosen.has(pending[at].link)
  claim every other: u32 {
    done.has(other) == (plan.early.has(other) or plan.choice.before(pending[at].link).has(other))
  }
}

pub proof fn part_is_done(plan: Plan, pending: [Pending], part: Int, done: [u32], entries: [u32]) {
  require plan.is_sound(),
    plan.are_pending(pending, part),
    Model { choice: plan.choice, done }.holds(entries)
  require every position: u32 {
    done.has(position)
      == (plan.model_at(part).done.has(position) or any one in pending { one.link == position })
  }

  claim plan.model_at(part + 1).holds(entries)

  same_links_hold(Model { choice: plan.choice, done }, plan.model_at(part + 1), entries)
}

pub proof fn stretches_add_up(
  plan: Plan,
  earlier: [Merge],
  later: [Merge],
  low: Int,
  middle: Int,
  high: Int,
) {
  require plan.is_sound(),
    low <= middle <= high,
    plan.is_stretch(earlier, low, middle),
    plan.is_stretch(later, middle, high)
  claim plan.is_stretch(earlier + later, low, high)

  runs.parts_follow_order(plan.splitters, plan.choice.links, low, middle)
}

pub proof fn notes_add_up(
  choice: Choice,
  earlier: [Merge],
  later: [Merge],
  start: Int,
  lists: [List<Pending>],
  more: [List<Pending>],
) {
  require choice.are_noted(earlier, start, lists),
    choice.are_noted(later, start + earlier.size, more)
  claim choice.are_noted(earlier + later, start, lists + more)
}
