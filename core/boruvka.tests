import ../tests/comparing { expect_plain_links }
import ../tests/plain
import ../tests/samples { Shape, SmallLink, Weights, small_count }

fn chosen_links(node_count: Size, links: [Link], grain: Grain) -> List<u32> {
  chosen = choose_links(node_count, links, grain)
  (chosen.in_tiles + chosen.others).flatten()
}

type Bits = Int where 0 <= it <= 6

test "small networks get Kruskal's links, however the work is divided" (
  drawn: List<SmallLink>,
  block_bits: Bits,
  table_bits: Bits,
) {
  links = samples.small(drawn)
  chosen = chosen_links(small_count, links, Grain { block_bits, table_bits })
  expect_plain_links(chosen, small_count, links)
}

test "networks of every shape and density get Kruskal's links" {
  links = samples.shaped(each(Shape.all), each(Weights.all), 150, each(100, 400, 3000), 1)
  chosen = chosen_links(150, links, Grain { block_bits: 6, table_bits: 3 })
  expect_plain_links(chosen, 150, links)
}

// Each clump takes in all of the light links, so the heavy ones are left for later stages.
test "every pair of some points in clumps gets Kruskal's links" {
  clump_count = each(2, 9, 30)
  xs = List.filled_by(90, at => F64(at % clump_count * 1000 + at * at % 97))
  var links = List<Link>()
  for to in 0..xs.size {
    for from in 0..to {
      links.push(Link { from: u32(from), to: u32(to), weight: (xs[to] - xs[from]).abs() })
    }
  }

  chosen = chosen_links(90, links, Grain { block_bits: 7 })
  expect_plain_links(chosen, 90, links)
}

type TinyNode = u32 where it < 5
type TinyWeight = Int where -2 <= it <= 3
type TinyLinks = List<(TinyNode, TinyNode, TinyWeight)> where it.size <= 8

// This tries every set of links, so it doesn't rely on Kruskal's algorithm being right.
test "no other forest that joins the same nodes is lighter" (drawn: TinyLinks) {
  links = drawn.map(((from, to, weight)) => Link { from, to, weight: F64(weight) })
  chosen = chosen_links(5, links, Grain {}).map(at => links[at])
  trees = plain.lowest_joined(5, links)
  expect plain.lowest_joined(5, chosen) == trees and not plain.has_cycle(5, chosen)

  for mask in 0..1 << links.size {
    other =
      List.filled_by(links.size, at => at).filter(at => (mask >> at) % 2 == 1).map(at => links[at])
    if plain.lowest_joined(5, other) == trees and not plain.has_cycle(5, other) {
      expect chosen.sum(link => link.weight) <= other.sum(link => link.weight)
    }
  }
}

test "light links that all repeat each other don't hide the heavy ones" {
  repeats = List.filled_by(20_000, at => Link { from: 0, to: 1, weight: -F64(at) })
  links = repeats + samples.shaped(:scattered, :rising, 40, 100, 1)
  chosen = chosen_links(40, links, Grain { block_bits: 9 })
  expect_plain_links(chosen, 40, links)
}

test "links from nodes to themselves may be all of the light ones" {
  loops = List.filled(100, Link { from: 1, to: 1, weight: 0.0 })
  expect chosen_links(2, loops, Grain {}) == []
  expect chosen_links(2, loops + [Link { from: 0, to: 1, weight: 1.0 }], Grain {}) == [100]
}

test "the answer is right when each batch of light links joins just one pair" {
  links = List.filled_by(20_000, at => Link {
    from: u32(at / 500),
    to: u32(at / 500 + 1),
    weight: F64(at),
  })

  expect chosen_links(41, links, Grain { block_bits: 9 }).sorted()
    == List.filled_by(40, pair => u32(500 * pair))
}
