// Why a tile's rounds, which compare packed codes, only choose links that the whole network needs.

part of tile

// Each of the tile's nodes starts as a group of its own.
spec fn view_of_tile(links: [Link], first: u32, size: Int) -> View {
  opaque

  claim identical(result.links, links)
    and result.first == first
    and result.groups.size == max(size, 0)
  claim every offset, group in result.groups { group == u32.wrap(offset + 1) }

  View { links, first, groups: range_list(0, max(size, 0)).map(offset => u32.wrap(offset + 1)) }
}

spec fn key_at(links: [Link], position: u32) -> Int { key_of(link_at(links, position).weight) }

spec fn edge_of(links: [Link], link: Inner) -> Edge { edge_at(links, link.position) }

spec fn stub_in(view: View, stub: Stub) -> Inner {
  Inner { code: code_of(stub.key), position: stub.position, from: view.group_of(stub.node), to: 0 }
}

spec fn touches(link: Inner, group: Int) -> Bool { link.from == group or link.to == group }

spec fn is_true(link: Inner, view: View, is_exact: Bool) -> Bool {
  edge = view.edge_at(link.position)
  view.has_ends_of(link.position)
    and link.code == code_of(edge.key)
    and link.from == edge.from
    and link.to == edge.to
    and link.from != link.to
    and (not is_exact or u32.wrap(edge.key) == 0)
}

spec fn are_in_order(body: [Inner]) -> Bool {
  every later, link in body {
    every at in 0..later { body[at].position < link.position }
  }
}

spec fn are_true(body: [Inner], view: View, is_exact: Bool) -> Bool {
  are_in_order(body) and every link in body { is_true(link, view, is_exact) }
}

// The link is among these, if it's between two of the tile's groups.
spec fn is_present(position: u32, body: [Inner], view: View) -> Bool {
  not view.has_ends_of(position)
    or not view.is_between_groups(position)
    or any link in body { link.position == position }
}

// The links that aren't stubs.
spec fn Rounds.body(self) -> [Inner] { @inner[min(1 + @stub_count, @inner.size)..] }

spec fn Rounds.is_of(self, links: [Link], first: u32, size: Int) -> Bool {
  identical(@view.links, links)
    and @view.first == first
    and @view.groups.size == size
    and @has_groups()
}

spec fn Rounds.has_groups(self) -> Bool {
  every group in @view.groups { 1 <= group < @group_count }
}

spec fn Rounds.is_true(self, stubs: [Stub]) -> Bool {
  @stub_count == stubs.size < @inner.size
    and @inner[0] == no_link
    and (every at, stub in stubs { @inner[1 + at] == stub_in(@view, stub) })
    and are_true(@body(), @view, @is_exact)
}

spec fn Rounds.has_listed(self, piece_starts: [Int], piece_size: Int) -> Bool {
  every position: u32 {
    if is_listed(position, piece_starts, piece_size) { is_present(position, @body(), @view) }
  }
}

// What a round needs: each code is true, and each way out of a group is a stub or a true link.
spec fn Rounds.can_run(self) -> Bool {
  opaque
  @stub_count < @inner.size
    and @inner[0] == no_link
    and @has_groups()
    and (every link in @view.links { not link.weight.is_nan() })
    and (every at in 1..1 + @stub_count {
      @inner[at].to == 0
        and @inner[at].from < @group_count
        and @inner[at].code == code_of(key_at(@view.links, @inner[at].position))
    })
    and are_true(@body(), @view, @is_exact)
    and every position: u32 {
      every group: u32 {
        if group != 0
            and @view.is_between_groups(position)
            and (@view.edge_at(position).from == group or @view.edge_at(position).to == group) {
          any at in 1..@inner.size {
            @inner[at].position == position and touches(@inner[at], group)
          }
        }
      }
    }
}

spec fn relabeled(link: Inner, labels: [u32]) -> Inner {
  Inner { ..link, from: labels.get(link.from) else 0, to: labels.get(link.to) else 0 }
}

spec fn is_relabeling(body: [Inner], before: [Inner], labels: [u32]) -> Bool {
  (every link in body {
    link.from != link.to and any was in before { link == relabeled(was, labels) }
  })
    and (every was in before {
      relabeled(was, labels).from == relabeled(was, labels).to or body.has(relabeled(was, labels))
    })
    and (are_in_order(body) or not are_in_order(before))
}

// The rounds are those `before`, with their groups merged by this grouping.
spec fn Rounds.follows_by(self, before: Rounds, grouping: Grouping) -> Bool {
  identical(@view, before.view.after(grouping))
    and @has_groups()
    and grouping.labels.size == before.group_count
    and @is_exact == before.is_exact
    and @stub_count == before.stub_count < min(@inner.size, before.inner.size)
    and @inner[0] == before.inner[0]
    and (every at in 1..1 + @stub_count {
      @inner[at] == Inner { ..before.inner[at], from: grouping.apply(before.inner[at].from) }
    })
    and is_relabeling(@body(), before.body(), grouping.labels)
}

spec fn Rounds.follows(self, before: Rounds) -> Bool {
  any grouping: Grouping { @follows_by(before, grouping) }
}

// The pick is the priority of one of the group's links, or of `no_link`.
spec fn is_pick(pick: u64, group: Int, inner: [Inner]) -> Bool {
  at = index_in(pick)
  at < inner.size and pick == priority(inner[at], at) and (at == 0 or touches(inner[at], group))
}

proof fn close_priorities_share_codes(pick: u64, link: Inner, at: Size) {
  spec own = priority(link, at)

  require at < 1 << 32

  claim ((pick ^ own) < 1 << 32) == (pick >> 32 == link.code) by bits
  claim ((pick ^ own) == 0) == (pick == own) by bits
}

spec fn is_lowest(pick: u64, group: Int, inner: [Inner], count: Int) -> Bool {
  is_pick(pick, group, inner) and count <= inner.size <= 1 << 32 and every at in 0..count {
    not touches(inner[at], group) or pick <= priority(inner[at], at)
  }
}

// The pick has the code that it had `before`, and none of the group's first `count` links with that
// code comes before it.
spec fn is_refined(
  pick: u64,
  before: u64,
  group: Int,
  inner: [Inner],
  links: [Link],
  count: Int,
) -> Bool {
  is_pick(pick, group, inner)
    and is_pick(before, group, inner)
    and count <= inner.size
    and inner[index_in(pick)].code == inner[index_in(before)].code
    and every at in 0..count {
      if touches(inner[at], group) and inner[at].code == inner[index_in(pick)].code {
        not edge_of(links, inner[at]).is_before(edge_of(links, inner[index_in(pick)]))
      }
    }
}

// Unless the group picked a stub or nothing, none of its links comes before its pick.
spec fn Rounds.is_cheapest(self, pick: u64, group: Int) -> Bool {
  is_pick(pick, group, @inner)
    and (index_in(pick) <= @stub_count or every at in 1..@inner.size {
      not touches(@inner[at], group)
        or not edge_of(@view.links, @inner[at])
          .is_before(edge_of(@view.links, @inner[index_in(pick)]))
    })
}

spec fn picked(inner: [Inner], picks: [u64], group: Int) -> Inner {
  inner.get(index_in(picks.get(group) else 0)) else no_link
}

// Each group that has a parent is led to it by its pick, and just those picks were added to
// `chosen`.
spec fn are_hooked(
  parents: [u32],
  inner: [Inner],
  picks: [u64],
  before: [u32],
  chosen: [u32],
) -> Bool {
  (every position in before { chosen.has(position) })
    and (every group in 1..parents.size {
      link = picked(inner, picks, group)
      parents[group] == group
        or (parents[group] != 0
          and parents[group] == link.from ^ link.to ^ u32.wrap(group)
          and chosen.has(link.position))
    })
    and every position in chosen {
      before.has(position) or any group in 1..parents.size {
        parents[group] != group and picked(inner, picks, group).position == position
      }
    }
}

spec fn are_in_trees(parents: [u32], start: [u32]) -> Bool {
  parents.size == start.size <= 1 << 32
    and every group, parent in parents { tree_of(start, parent) == tree_of(start, u32(group)) }
}

// A label is the number of a root in the group's own tree.
spec fn is_label(label: u32, group: u32, roots: [u32], start: [u32]) -> Bool {
  label == unnumbered
    or (label < roots.size and tree_of(start, roots[label]) == tree_of(start, group))
}

// The first is between the same groups, and its code and position show that it's no dearer.
spec fn replaces(kept: Inner, link: Inner, is_exact: Bool) -> Bool {
  ((kept.from == link.from and kept.to == link.to)
      or (kept.from == link.to and kept.to == link.from))
    and (kept == link
      or kept.code < link.code
      or (is_exact and kept.code == link.code and kept.position < link.position))
}

spec fn are_cheapest(cheapest: [u64], inner: [Inner], count: Int, bits: SlotBits) -> Bool {
  count <= inner.size < 1 << 32
    and (every slot in cheapest {
      slot == u64.max_value()
        or (index_in(slot) < count and slot == priority(inner[index_in(slot)], index_in(slot)))
    })
    and every at in 0..count {
      slot_of(inner[at], bits) < cheapest.size
        and cheapest[slot_of(inner[at], bits)] <= priority(inner[at], at) < u64.max_value()
    }
}

spec fn is_repeat(
  at: Int,
  cheapest: [u64],
  inner: [Inner],
  bits: SlotBits,
  is_exact: Bool,
) -> Bool {
  link = inner.get(at) else return false
  index = index_in(cheapest.get(Int(slot_of(link, bits) % 65_536)) else 0)
  other = inner.get(index) else return false
  index != at and (is_exact or other.code != link.code) and pair_of(other) == pair_of(link)
}

// A lower code means a lower key. If the low halves are zero, the same code means the same key.
proof fn codes_keep_order(links: [Link], one: u32, other: u32) {
  spec a = key_at(links, one)
  spec b = key_at(links, other)

  claim if code_of(a) < code_of(b) { a < b } by bits
  claim if code_of(a) == code_of(b) and u32.wrap(a) == 0 and u32.wrap(b) == 0 { a == b } by bits
}

proof fn priorities_keep_order(link: Inner, at: u32, other: Inner, other_at: u32) {
  claim (priority(link, at) <= priority(other, other_at))
    == (link.code < other.code or (link.code == other.code and at <= other_at))
}

proof fn picks_are_cheapest(rounds: Rounds, rough: [u64], picks: [u64]) {
  require rounds.can_run(), rough.size == picks.size
  require every group, pick in rough { is_lowest(pick, group, rounds.inner, rounds.inner.size) }
  require every group in 1..picks.size {
    if rounds.is_exact {
      picks[group] == rough[group]
    } else {
      is_refined(
        picks[group],
        rough[group],
        group,
        rounds.inner,
        rounds.view.links,
        rounds.inner.size,
      )
    }
  }

  claim every group in 1..picks.size { rounds.is_cheapest(picks[group], group) } by {
    pick_is_cheapest(rounds, group, rough[group], picks[group])
  }
}

proof fn pick_is_cheapest(rounds: Rounds, group: Int, rough: u64, pick: u64) {
  spec inner = rounds.inner
  spec links = rounds.view.links

  require rounds.can_run(), is_lowest(rough, group, inner, inner.size)
  require if rounds.is_exact {
    pick == rough
  } else {
    is_refined(pick, rough, group, inner, links, inner.size)
  }

  claim rounds.is_cheapest(pick, group)

  spec own = index_in(pick)

  prove every at in 1..inner.size {
    if own > rounds.stub_count and touches(inner[at], group) {
      not edge_of(links, inner[at]).is_before(edge_of(links, inner[own]))
    }
  } by {
    priorities_keep_order(inner[index_in(rough)], index_in(rough), inner[at], u32(at))
    codes_keep_order(links, inner[own].position, inner[at].position)
  }
}

proof fn hook_is_needed(rounds: Rounds, group: u32, pick: u64, parent: u32) {
  spec link = rounds.inner[index_in(pick)]

  require rounds.can_run(), group != 0, rounds.is_cheapest(pick, group)
  require parent != 0, parent != group, parent == link.from ^ link.to ^ group

  claim joining.is_needed(rounds.view.links, link.position)
  claim rounds.view.has_ends_of(link.position) and rounds.view.leads(link.position, group, parent)

  prove link == rounds.body()[index_in(pick) - 1 - rounds.stub_count]
    and is_true(link, rounds.view, rounds.is_exact)
  progress.cheapest_way_out_is_needed(rounds.view, group, link.position)
}

proof fn tile_round_is_right(
  rounds: Rounds,
  picks: [u64],
  parents: [u32],
  grouping: Grouping,
  before: [u32],
  chosen: [u32],
) {
  spec next = rounds.view.after(grouping)

  require rounds.can_run(),
    rounds.view.is_right(before),
    0 < parents.size,
    parents.size == picks.size == rounds.group_count,
    parents[0] == 0
  require every group in 1..picks.size { rounds.is_cheapest(picks[group], group) }
  require are_hooked(parents, rounds.inner, picks, before, chosen)
  require grouping.is_valid(),
    joining.stay_in_trees(grouping.labels, parents),
    grouping.labels[0] == 0

  claim next.is_right(chosen) and every group in next.groups { 1 <= group < grouping.count }
  claim every position in chosen { before.has(position) or next.has_ends_of(position) }

  prove every group in 1..parents.size {
    position = picked(rounds.inner, picks, group).position
    if parents[group] != group {
      joining.is_needed(rounds.view.links, position)
        and rounds.view.has_ends_of(position)
        and rounds.view.leads(position, group, parents[group])
    }
  } by {
    hook_is_needed(rounds, u32(group), picks[group], parents[group])
  }

  progress.merging_is_right(rounds.view, parents, grouping, before, chosen)

  // No group joins the rest of the network.
  joining.trees_have_one_color(parents, group => if group == 0 { 1 } else { 0 })
}

proof fn relabeled_rounds_are_true(
  before: Rounds,
  rounds: Rounds,
  stubs: [Stub],
  piece_starts: [Int],
  piece_size: Int,
) {
  require rounds.follows(before),
    before.has_groups(),
    before.is_true(stubs),
    before.has_listed(piece_starts, piece_size)
  require every stub in stubs { before.view.has(stub.node) }
  claim rounds.is_of(before.view.links, before.view.first, before.view.groups.size)
  claim rounds.is_true(stubs) and rounds.has_listed(piece_starts, piece_size)
}

proof fn repeats_are_replaced(
  inner: [Inner],
  cheapest: [u64],
  bits: SlotBits,
  is_exact: Bool,
  kept: [Inner],
) {
  require are_cheapest(cheapest, inner, inner.size, bits), cheapest.size <= 65_536
  require every at in 0..inner.size {
    is_repeat(at, cheapest, inner, bits, is_exact) or kept.has(inner[at])
  }

  claim if are_in_order(inner) {
    every link in inner {
      any other in kept { replaces(other, link, is_exact) }
    }
  }

  prove every at, link in inner {
    index = index_in(cheapest[slot_of(link, bits)])
    if are_in_order(inner) and is_repeat(at, cheapest, inner, bits, is_exact) {
      kept.has(inner[index]) and replaces(inner[index], link, is_exact)
    }
  } by {
    spec index = index_in(cheapest[slot_of(link, bits)])
    priorities_keep_order(inner[index], index, link, u32(at))
    prove slot_of(inner[index], bits) == slot_of(link, bits)
  }
}

proof fn kept_links_cover_all(
  rounds: Rounds,
  stubs: [Stub],
  piece_starts: [Int],
  piece_size: Int,
  kept: [Inner],
  left: [Edge],
) {
  spec view = rounds.view

  require rounds.is_true(stubs),
    rounds.has_listed(piece_starts, piece_size),
    every link in view.links { not link.weight.is_nan() }
  require every link in kept { rounds.body().has(link) }
  require every link in rounds.body() {
    any other in kept { replaces(other, link, rounds.is_exact) }
  }

  require left.size == kept.size
  require every at, edge in left {
    edge.position == kept[at].position
      and edge.key == key_at(view.links, edge.position)
      and edge.from + 1 == kept[at].from
      and edge.to + 1 == kept[at].to
  }

  claim every edge in left { is_lowered(edge, view) }
  claim every position: u32 {
    if is_listed(position, piece_starts, piece_size)
        and view.has_ends_of(position)
        and view.is_between_groups(position) {
      any edge in left { view.is_stand_in(view.edge_at(edge.position), position) }
    }
  }

  prove every link in rounds.body() {
    every at, other in kept {
      if replaces(other, link, rounds.is_exact) {
        view.is_stand_in(view.edge_at(left[at].position), link.position)
      }
    }
  } by {
    codes_keep_order(view.links, other.position, link.position)
  }
}
