// Why the tiles and the remote links have every link between them, and add up to one network.

part of tiling

spec fn is_rising(pieces: [u32]) -> Bool {
  every later, piece in pieces {
    every at in 0..later { pieces[at] < piece }
  }
}

spec fn tile_size(home: Int, shift: Shift, node_count: Int) -> Int {
  min(1 << shift, node_count - (home << shift))
}

spec fn Tiling.is_at_home(self, position: u32, links: [Link], home: Int) -> Bool {
  position < links.size
    and @homes.get(position >> @piece_bits) == home
    and links[position].from >> @shift == home
    and links[position].to >> @shift == home
}

spec fn are_links(remotes: Edges, links: [Link]) -> Bool {
  every edge: Edge {
    if remotes.has(edge) {
      edge.position < links.size and edge == edge_at(links, edge.position)
    }
  }
}

// Each link is remote, or is in its piece's home, or leads nowhere.
spec fn Tiling.has_remotes(self, remotes: Edges, node_count: Int, links: [Link]) -> Bool {
  opaque
  @is_for(node_count, links.size)
    and network.is_acceptable(node_count, links)
    and are_links(remotes, links)
    and every position: u32 {
      edge = edge_at(links, position)
      edge.from == edge.to or remotes.has(edge) or @is_at_home(position, links, edge.from >> @shift)
    }
}

// These are just the ends of the remote links that are in one tile.
spec fn are_stubs(stubs: [Stub], remotes: [Edge], shift: Shift, home: Int) -> Bool {
  (every stub in stubs {
    stub.node >> shift == home and any edge in remotes {
      edge.position == stub.position
        and edge.key == stub.key
        and (stub.node == edge.from or stub.node == edge.to)
    }
  })
    and every edge in remotes {
      (edge.from >> shift != home or tile.has_stub(stubs, edge.position, edge.from))
        and (edge.to >> shift != home or tile.has_stub(stubs, edge.position, edge.to))
    }
}

spec fn are_all_stubs(stubs: [Stub], remotes: Edges, shift: Shift, home: Int) -> Bool {
  (every stub in stubs {
    stub.node >> shift == home and any edge: Edge {
      remotes.has(edge)
        and edge.position == stub.position
        and edge.key == stub.key
        and (stub.node == edge.from or stub.node == edge.to)
    }
  })
    and every edge: Edge {
      if remotes.has(edge) {
        (edge.from >> shift != home or tile.has_stub(stubs, edge.position, edge.from))
          and (edge.to >> shift != home or tile.has_stub(stubs, edge.position, edge.to))
      }
    }
}

spec fn knows_remotes(done: Contracted, remotes: Edges, shift: Shift, home: Int) -> Bool {
  every edge: Edge {
    if remotes.has(edge) {
      (edge.from >> shift != home or done.knows(edge.from))
        and (edge.to >> shift != home or done.knows(edge.to))
    }
  }
}

spec fn Tiling.is_contracted(
  self,
  done: Contracted,
  home: Int,
  remotes: Edges,
  node_count: Int,
  links: [Link],
) -> Bool {
  done.is_sound(links, home << @shift, tile_size(home, @shift, node_count))
    and knows_remotes(done, remotes, @shift, home)
    and every position: u32 {
      if @is_at_home(position, links, home) { done.covers(position) }
    }
}

// Each tile is sound, and each link is remote, or is covered by its tile, or leads nowhere.
spec fn are_contracted(
  tiles: [Contracted],
  remotes: Edges,
  shift: Shift,
  node_count: Int,
  links: [Link],
) -> Bool {
  opaque
  node_count <= tiles.size << shift
    and network.is_acceptable(node_count, links)
    and are_links(remotes, links)
    and (every home, done in tiles {
      done.is_sound(links, home << shift, tile_size(home, shift, node_count))
        and knows_remotes(done, remotes, shift, home)
    })
    and every position: u32 {
      edge = edge_at(links, position)
      edge.from == edge.to
        or remotes.has(edge)
        or (edge.from >> shift == edge.to >> shift < tiles.size
          and tiles[edge.from >> shift].covers(position))
    }
}

// Each tile's groups have their own stretch of the numbers below `count`.
spec fn are_starts(starts: [u32], tiles: [Contracted], count: Int) -> Bool {
  starts.size <= tiles.size and 0 <= count and every later, start in starts {
    start + tiles[later].group_count <= count
      and every at in 0..later { starts[at] + tiles[at].group_count <= start }
  }
}

spec fn group_among(tiles: [Contracted], starts: [u32], shift: Shift, node: u32) -> Int {
  done = tiles.get(node >> shift) else return 0
  Int(starts.get(node >> shift) else 0) + done.view.group_of(node) - 1
}

spec fn view_of_all(
  links: [Link],
  node_count: Int,
  tiles: [Contracted],
  starts: [u32],
  shift: Shift,
) -> View {
  opaque

  claim identical(result.links, links)
    and result.first == 0
    and result.groups.size == max(node_count, 0)
  claim every node, group in result.groups {
    group == u32.wrap(group_among(tiles, starts, shift, u32.wrap(node)))
  }

  View {
    links,
    groups: range_list(0, max(node_count, 0))
      .map(node => u32.wrap(group_among(tiles, starts, shift, u32.wrap(node)))),
  }
}

// Each node is in just its own tile, and no two tiles share a group.
spec fn agrees_with_tiles(view: View, tiles: [Contracted], starts: [u32], shift: Shift) -> Bool {
  view.is_whole()
    and starts.size == tiles.size
    and (every node: u32 {
      if view.has(node) {
        node >> shift < tiles.size
          and view.group_of(node) == group_among(tiles, starts, shift, node)
      }
    })
    and (every home, done in tiles {
      every node: u32 {
        done.view.has(node) == (view.has(node) and node >> shift == home)
      }
    })
    and every one: u32 {
      every other: u32 {
        if view.has(one) and view.has(other) and view.group_of(one) == view.group_of(other) {
          one >> shift == other >> shift
        }
      }
    }
}

spec fn are_regrouped(regrouped: Edges, remotes: Edges, view: View) -> Bool {
  (every edge: Edge {
    if regrouped.has(edge) { view.is_true(edge) }
  })
    and every edge: Edge {
      if remotes.has(edge) and view.is_between_groups(edge.position) {
        regrouped.has(view.edge_at(edge.position))
      }
    }
}

// These are the edges that are left in a tile, with its groups numbered from `start`.
spec fn are_left(left: Edges, done: Contracted, start: u32) -> Bool {
  (every edge: Edge {
    if left.has(edge) {
      start <= edge.from
        and start <= edge.to
        and done.has_left(Edge { ..edge, from: edge.from - start, to: edge.to - start })
    }
  })
    and every was: Edge {
      if done.has_left(was) {
        any edge: Edge { left.has(edge) and edge.position == was.position }
      }
    }
}

// A number's high bits say which stretch it's in.
pub proof fn high_bits_give_range(home: Int, shift: Shift) {
  claim every number: u32 {
    (number >> shift == home) == (home << shift <= number < (home << shift) + (1 << shift))
  }
}

proof fn remote_link_has_left_home(tiling: Tiling, node_count: Int, links: [Link], position: u32) {
  require tiling.is_for(node_count, links.size), node_count < 1 << 32, position < links.size
  claim position >> tiling.piece_bits < tiling.homes.size
  claim tiling.is_remote(position, links[position])
    or tiling.is_at_home(position, links, links[position].from >> tiling.shift)

  spec home = tiling.homes[position >> tiling.piece_bits]
  same_high_bits(links[position].from, links[position].to, home, tiling.shift)
}

proof fn same_high_bits(from: u32, to: u32, home: u32, shift: Shift) {
  require home << shift < 1 << 32
  claim if ((from ^ (home <<% shift)) | (to ^ (home <<% shift))) >> shift == 0 {
    from >> shift == home and to >> shift == home
  } by {
    cases shift
  }
}

proof fn remotes_leave_home(tiling: Tiling, node_count: Int, links: [Link], remotes: Edges) {
  require tiling.is_for(node_count, links.size), network.is_acceptable(node_count, links)
  require every edge: Edge {
    if remotes.has(edge) { scanning.is_among(edge, links, 0) }
  }

  require every edge: Edge {
    if scanning.is_among(edge, links, 0) and tiling.is_remote(edge.position, links[edge.position]) {
      remotes.has(edge)
    }
  }

  claim tiling.has_remotes(remotes, node_count, links)

  prove every position: u32 {
    edge = edge_at(links, position)
    edge.from == edge.to
      or remotes.has(edge)
      or tiling.is_at_home(position, links, edge.from >> tiling.shift)
  } by {
    remote_link_has_left_home(tiling, node_count, links, position)
  }
}

proof fn stubs_of_all_blocks(
  filed: [Buckets<Stub>],
  remotes: Edges,
  shift: Shift,
  home: Int,
  stubs: [Stub],
) {
  require filed.size == remotes.blocks.size,
    every at, own in filed {
      are_stubs(own.contents(home), remotes.blocks[at].edges, shift, home)
    }

  require every stub: Stub {
    stubs.has(stub) == any own in filed { own.contents(home).has(stub) }
  }

  claim are_all_stubs(stubs, remotes, shift, home)

  prove every own in filed {
    every stub in own.contents(home) { stubs.has(stub) }
  }

  prove every block in remotes.blocks {
    every edge in block.edges { remotes.has(edge) }
  }
}

proof fn tile_has_its_links(
  tiling: Tiling,
  home: Int,
  node_count: Int,
  links: [Link],
  remotes: Edges,
  stubs: [Stub],
  piece_starts: [Int],
) {
  spec first = home << tiling.shift
  spec piece_size = 1 << tiling.piece_bits

  require 0 <= home < tiling.count,
    tiling.has_remotes(remotes, node_count, links),
    are_all_stubs(stubs, remotes, tiling.shift, home)
  require piece_starts == tiling.pieces.contents(home).map(piece => Int(piece) << tiling.piece_bits)

  claim first < node_count
    and tile.is_tile(
      links,
      u32(first),
      tile_size(home, tiling.shift, node_count),
      stubs,
      piece_starts,
      piece_size,
    )
  claim every position: u32 {
    if tiling.is_at_home(position, links, home) {
      tile.is_listed(position, piece_starts, piece_size)
    }
  }

  prove every later, start in piece_starts {
    every at in 0..later { piece_starts[at] + piece_size <= start }
  }

  prove every position: u32 {
    if tiling.is_at_home(position, links, home) {
      tile.is_listed(position, piece_starts, piece_size)
    }
  }
}

proof fn tiles_cover_links(
  tiling: Tiling,
  node_count: Int,
  links: [Link],
  remotes: Edges,
  tiles: [Contracted],
) {
  require tiling.has_remotes(remotes, node_count, links), tiles.size == tiling.count
  require every home, done in tiles { tiling.is_contracted(done, home, remotes, node_count, links) }
  claim are_contracted(tiles, remotes, tiling.shift, node_count, links)
}

proof fn view_agrees_with_tiles(
  view: View,
  node_count: Int,
  links: [Link],
  tiles: [Contracted],
  remotes: Edges,
  starts: [u32],
  group_count: Int,
  shift: Shift,
) {
  require are_contracted(tiles, remotes, shift, node_count, links),
    0 <= node_count,
    identical(view, view_of_all(links, node_count, tiles, starts, shift))
  require starts.size == tiles.size, are_starts(starts, tiles, group_count), group_count < 1 << 32
  claim agrees_with_tiles(view, tiles, starts, shift)

  prove every node: u32 {
    if view.has(node) { node >> shift < tiles.size }
  }
}

proof fn gathered_edges_are_all(
  view: View,
  tiles: [Contracted],
  remotes: Edges,
  starts: [u32],
  shift: Shift,
  regrouped: Edges,
  lefts: [Edges],
  all: Edges,
) {
  require are_contracted(tiles, remotes, shift, view.groups.size, view.links),
    agrees_with_tiles(view, tiles, starts, shift)
  require are_regrouped(regrouped, remotes, view),
    lefts.size == tiles.size,
    every home, left in lefts { are_left(left, tiles[home], starts[home]) }
  require every edge: Edge {
    all.has(edge) == (regrouped.has(edge) or any left in lefts { left.has(edge) })
  }

  claim view.is_all_in(all)

  prove every home, left in lefts {
    (every edge: Edge {
      if left.has(edge) { view.is_true(edge) }
    })
      and every position: u32 {
        if tiles[home].view.has_ends_of(position)
            and tiles[home].covers(position)
            and view.is_between_groups(position) {
          view.is_covered(position, left)
        }
      }
  } by {
    left_edges_are_true(view, tiles[home], starts[home], left)
  }

  prove every position: u32 {
    if view.is_between_groups(position) { view.is_covered(position, all) }
  } by {
    spec edge = edge_at(view.links, position)
    if remotes.has(edge) {} else {
      prove tiles[edge.from >> shift].view.has_ends_of(position)
        and view.is_covered(position, lefts[edge.from >> shift])
    }
  }
}

proof fn left_edges_are_true(view: View, done: Contracted, start: u32, left: Edges) {
  require identical(view.links, done.view.links), are_left(left, done, start)
  require every edge: Edge {
    if done.has_left(edge) { tile.is_lowered(edge, done.view) }
  }

  require every node: u32 {
    if done.view.has(node) { view.group_of(node) == start + done.view.group_of(node) - 1 }
  }

  claim every edge: Edge {
    if left.has(edge) { view.is_true(edge) }
  }

  claim every position: u32 {
    if done.view.has_ends_of(position)
        and done.covers(position)
        and view.is_between_groups(position) {
      view.is_covered(position, left)
    }
  }
}

proof fn gathered_links_are_right(
  view: View,
  tiles: [Contracted],
  remotes: Edges,
  starts: [u32],
  shift: Shift,
  chosen: [List<u32>],
) {
  require are_contracted(tiles, remotes, shift, view.groups.size, view.links),
    agrees_with_tiles(view, tiles, starts, shift)
  require chosen.size == tiles.size, every home, batch in chosen { batch == tiles[home].chosen }
  claim view.is_right(positions_in(chosen)) and are_in_tiles(chosen, view.links, shift)

  prove every one: u32 {
    every other: u32 {
      if view.has(one) and view.has(other) and view.group_of(one) == view.group_of(other) {
        joining.are_joined(joining.links_at(view.links, positions_in(chosen)), one, other)
      }
    }
  } by {
    spec done = tiles[one >> shift]
    joining.more_positions_join_as_much(view.links, positions_in(chosen), done.chosen)
  }
}
