// Replays most of a local network's merges early, with each tile on one thread.
//
// A tile sorts its own chosen links into a run, and replays the merges that no other tile can
// affect. The rest stay pending, for the waves.

part proofs/tile_replay

import parallel
import ./boruvka { Chosen }
import ./buckets { Buckets, Entry }
import ./edges { Shift }
import ./history { Merge }
import ./joining { comes_before, link_at, links_at, name_of }
import ./merging { is_chosen }
import ./network { Link }
import ./replay { find, join, parent }
import ./runs { Run, Splitters }
import ./tiling
import ./timeline { Choice, Model, is_start, more_may_be_early, plan_for, early_in }

// Returns a run for each tile, and makes in `entries` those of its merges that no other tile can
// affect. A link between two tiles goes in the run of its `from`.
internal fn replay_tiles(
  links: [Link],
  take chosen: Chosen,
  splitters: Splitters,
  shift: Shift,
  edit entries: [u32],
  choice: ProofOnly<Choice>,
) -> List<Run> {
  proved require identical(choice.links, links)
    and is_tiled(choice, chosen, shift)
    and entries.size == choice.node_count
  claim is_start(plan_for(choice, splitters, result), result, entries)

  tile_count = chosen.in_tiles.size
  filed = parallel.map(chosen.others, batch => file_touches(links, batch, shift, tile_count))
  all: ProofOnly<Chosen> = proof_only(chosen)
  var in_tiles = take chosen.in_tiles
  var tile_runs = List.filled(tile_count, Run { merges: [], starts: [] })
  parallel.each_index(tile_count, tile => {
    edit own = entries.chunk_up_to(tile, 1 << shift)
    tile_runs[tile] = replay_tile(
      links,
      in_tiles[tile].take(),
      filed,
      tile,
      shift,
      splitters,
      edit own,
      choice,
      all,
    )
  })

  proof tiles_make_a_start(choice, splitters, shift, tile_runs, entries)
  tile_runs
}

// One end of a chosen link. `is_border` says that the other end is in another tile.
data Touch { position: u32, node: u32, is_from: Bool, is_border: Bool }

// Files both ends of each link by tile, but leaves out a `to` that's in the tile of its `from`.
fn file_touches(links: [Link], batch: [u32], shift: Shift, tile_count: Size) -> Buckets<Touch> {
  claim every tile in 0..tile_count {
    are_touches(result.contents(tile), links, batch, shift, tile)
  }

  ends = batch.map(at => (at, links[at].from, links[at].to))
  prove every at, position in batch {
    ends[at] == (position, link_at(links, position).from, link_at(links, position).to)
  }

  filler = Touch { position: 0, node: 0, is_from: false, is_border: false }
  Buckets.of(tile_count + 1, filler, ends, 2, (_, (position, from, to), side) => {
    (node, is_from) = (if side == 0 { from } else { to }, side == 0)
    is_border = from >> shift != to >> shift
    Entry {
      bucket: if is_from or is_border { Int(node >> shift) } else { tile_count },
      item: Touch { position, node, is_from, is_border },
    }
  })
}

// `positions` are the links that were chosen inside the tile, and `filed` has the ends of the rest.
fn replay_tile(
  links: [Link],
  take positions: List<u32>,
  filed: [Buckets<Touch>],
  tile: Size,
  shift: Shift,
  splitters: Splitters,
  edit entries: [u32],
  choice: ProofOnly<Choice>,
  chosen: ProofOnly<Chosen>,
) -> Run {
  proved require identical(choice.links, links)
    and is_tiled(choice, chosen, shift)
    and tile < chosen.in_tiles.size
  proved require positions == chosen.in_tiles[tile] and filed.size == chosen.others.size
  proved require every at, own in filed {
    are_touches(own.contents(tile), links, chosen.others[at], shift, tile)
  }

  proved require entries.size == span_of(tile, shift, choice.node_count).size
  claim is_tile_run(choice, splitters, shift, tile, result)
  claim every at, entry in entries {
    choice.is_entry(early_in(result.merges), u32((tile << shift) + at), entry)
  }

  border = add_touches(filed, tile, edit positions)
  var run = Run.of(links, positions, splitters)
  proof tile_run_is_whole(choice, chosen, filed, shift, tile, positions, border, run.merges)
  replay_inner_merges(edit run.merges, border, u32(tile << shift), edit entries, choice)

  run
}

// Adds the links that start in a tile to `positions`, and returns the tile's border.
inline fn add_touches(filed: [Buckets<Touch>], tile: Size, edit positions: List<u32>) -> List<u32> {
  claim every position: u32 {
    positions.has(position)
      == ((old positions).has(position)
        or any own in filed { starts_in(own.contents(tile), position) })
  }

  claim every own in filed {
    every touch in own.contents(tile) { result.has(touch.node) or not touch.is_border }
  }

  var border = List<u32>()
  for own in filed {
    spec positions_before = positions
    touches = own.get(tile)
    for at, touch in touches {
      invariant every position: u32 {
        positions.has(position)
          == (positions_before.has(position) or starts_in(touches[..at], position))
      }

      if touch.is_from { positions.push(touch.position) }
      if touch.is_border { border.push(touch.node) }
    }
  }

  border
}

// Replays what it can of one tile's pending merges, which are in order. `entries` are the tile's
// part of a new DisjointSets, from node `first` on.
//
// A cluster with a node on the `border` may have merged with another tile's, so its merges have to
// stay pending. Then so do all the later merges of a cluster that was to join it. Those clusters
// are left as they stand, and replaying the pending merges later will find them so.
simd fn replay_inner_merges(
  edit merges: [Merge],
  border: [u32],
  first: u32,
  edit entries: [u32],
  choice: ProofOnly<Choice>,
) {
  spec span = Span { first, size: old entries.size }

  proved require span.is_run(merges, border, choice)
  claim span.is_replayed(merges, choice)
    and every at, merge in merges { merge.link == (old merges)[at].link }
  claim every at, entry in entries { choice.is_entry(early_in(merges), u32(first + at), entry) }

  var own = List.filled_by(entries.size, node => u32(node))
  var is_held = List.filled(entries.size, false)
  for node in border { is_held[node - first] = true }

  spec var model = Model { choice, first, done: [] }
  proof tile_starts_well(span, merges, border, model, own, is_held)
  for at in 0..merges.size {
    invariant identical(model.choice, choice)
      and model.first == first
      and own.size == span.size
      and model.holds(own)

    spec (before, was_held) = (merges, is_held)
    try_merge(edit merges[at], edit own, edit is_held, first, proof_only(model))
    proof tile_goes_on(span, old merges, border, before, merges, at, model, was_held, is_held)
    spec model = with_outcome(model, merges[at])
  }

  proof tile_ends_well(span, old merges, merges, model, own, is_held)
  for node, entry in own { entries[node] = first + entry }
}

// Replays a merge if both of its clusters are in the tile and neither is held, and else holds them.
inline fn try_merge(
  edit merge: Merge,
  edit own: [u32],
  edit is_held: [Bool],
  first: u32,
  model: ProofOnly<Model>,
) {
  spec span = Span { first, size: old own.size }

  proved require model.first == first
    and model.holds(own)
    and is_held.size == own.size
    and span.has(merge.kept)
  proved require identical(
    merge,
    Merge.pending(link_at(model.choice.links, merge.link), merge.link),
  )
  claim with_outcome(model, merge).holds(own)
    and is_outcome(span, merge, old merge, model, is_held, old is_held)

  if not first <= merge.absorbed < first + own.size { return }

  // Two steps without a branch reach most roots.
  one = find(edit own, parent(own, parent(own, merge.kept - first, model), model), model)
  other = find(edit own, parent(own, parent(own, merge.absorbed - first, model), model), model)
  (low, high) = (min(one, other), max(one, other))
  (merge.kept, merge.absorbed) = (first + low, first + high)
  proof joining.names_name_themselves(links_at(model.choice.links, model.done))
  if is_held[low] | is_held[high] {
    (is_held[low], is_held[high]) = (true, true)
  } else {
    spec before = own
    merge.size = join(edit own, low, high)
    proof timeline.joining_holds(model, merge.link, before, own, low, high, merge.size)
  }
}
