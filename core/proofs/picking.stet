// Why offers that are filed by range give each group its cheapest edge.

part of picking

// The pick is the lowest of what it was `before`, and the group's edges among these.
spec fn takes_lowest(pick: Pick, before: Pick, group: Int, edges: [Edge]) -> Bool {
  pick.is_at_most(before)
    and pick.beats(group, edges)
    and (pick == before or any edge in edges { pick.is_of(group, edge) })
}

spec fn improves(pick: Pick, before: Pick, group: Int, edges: Edges, indexes: [Int]) -> Bool {
  pick.is_at_most(before) and pick.is_possible(group, edges) and every at in indexes {
    0 <= at < edges.blocks.size and pick.beats(group, edges.blocks[at].edges)
  }
}

spec fn has_offer(offers: [Pick], high_bits: u16, place: Int, pick: Pick) -> Bool {
  any offered in offers {
    place_of(offered) == place and unpacked(offered, high_bits) == pick
  }
}

// These are just what the block's edges offer to the groups of one range.
spec fn are_offers(offers: [Pick], block: Block, shift: RangeBits, range: Int) -> Bool {
  first = range << shift
  (every offered in offers {
    any edge in block.edges {
      unpacked(offered, block.high_bits).is_of(first + place_of(offered), edge)
    }
  })
    and every edge in block.edges {
      (edge.from >> shift != range
          or has_offer(
            offers,
            block.high_bits,
            edge.from - first,
            Pick.of(edge.key, edge.position, edge.to),
          ))
        and (edge.to >> shift != range
          or has_offer(
            offers,
            block.high_bits,
            edge.to - first,
            Pick.of(edge.key, edge.position, edge.from),
          ))
    }
}

spec fn unpacks(edge: Edge, group: u32, target: u32, shift: RangeBits, high_bits: u16) -> Bool {
  entry = offer(edge, group, target, shift)
  entry.bucket == group >> shift
    and (entry.bucket << shift) + place_of(entry.item) == group
    and unpacked(entry.item, high_bits) == Pick.of(edge.key, edge.position, target)
}

spec fn offers_unpack(block: Block, edge: Edge, shift: RangeBits) -> Bool {
  unpacks(edge, edge.from, edge.to, shift, block.high_bits)
    and unpacks(edge, edge.to, edge.from, shift, block.high_bits)
}

// This is the step that needs a block's edges to share their high bits.
proof fn offer_unpacks(edge: Edge, group: u32, target: u32, shift: RangeBits, high_bits: u16) {
  require edge.position >> 16 == high_bits
  claim unpacks(edge, group, target, shift, high_bits)
}

spec fn accepts_some(pick: Pick, before: Pick, place: Int, offers: [Pick], high_bits: u16) -> Bool {
  before.key == Int.max_value()
    or (pick.is_at_most(before)
      and (pick == before or has_offer(offers, high_bits, place, pick))
      and every offered in offers {
        place_of(offered) != place or pick.is_at_most(unpacked(offered, high_bits))
      })
}

// The pick is the lowest of what it was `before`, and what the first `count` blocks offered it.
spec fn accepts(
  pick: Pick,
  before: Pick,
  place: Int,
  filed: [Buckets<Pick>],
  high_bits: [u16],
  range: Int,
  count: Int,
) -> Bool {
  count <= filed.size == high_bits.size
    and (before.key == Int.max_value()
      or (pick.is_at_most(before)
        and (pick == before or any block in 0..count {
          has_offer(filed[block].contents(range), high_bits[block], place, pick)
        })
        and every block in 0..count {
          every offered in filed[block].contents(range) {
            place_of(offered) != place or pick.is_at_most(unpacked(offered, high_bits[block]))
          }
        }))
}

proof fn accepted_offers_improve(
  edges: Edges,
  indexes: [Int],
  filed: [Buckets<Pick>],
  high_bits: [u16],
  shift: RangeBits,
  range_count: Int,
  first: Int,
  before: [Pick],
  picks: [Pick],
) {
  spec range = first >> shift

  require 0 <= first < 1 << 56,
    first == range << shift,
    range < range_count,
    before.size == picks.size <= 1 << shift
  require filed.size == high_bits.size == indexes.size
  require every block, at in indexes {
    0 <= at < edges.blocks.size
      and high_bits[block] == edges.blocks[at].high_bits
      and are_offers(filed[block].contents(range), edges.blocks[at], shift, range)
  }

  require every place, pick in picks {
    accepts(pick, before[place], place, filed, high_bits, range, filed.size)
  }

  claim every place, pick in picks {
    if before[place].is_possible(first + place, edges) {
      improves(pick, before[place], first + place, edges, indexes)
    }
  }
}
