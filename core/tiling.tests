import ./boruvka
import ../tests/comparing { expect_plain_links }
import ../tests/samples { SmallLink, Weights }

const fine = Grain { block_bits: 6, table_bits: 3, tile_bits: 6 }

fn expect_tiles_choose_rightly(node_count: Size, links: [Link], grain: Grain) {
  expect Tiling.of(node_count, links, grain) is not none
  chosen = boruvka.choose_links(node_count, links, grain)
  expect_plain_links((chosen.in_tiles + chosen.others).flatten(), node_count, links)
}

test "a local network gets Kruskal's links" {
  links = samples.shaped(each(:chain, :grid), each(Weights.all), 300, each(200, 700, 1500), 8)
  expect_tiles_choose_rightly(300, links, fine)
}

test "weights that differ only in their low bits are told apart" {
  var links = samples.shaped(:grid, :few, 300, 900, 9)
  for at, edit link in links { link.weight += 1.0 + F64(at * 7 % 5) * 1e-12 }
  expect_tiles_choose_rightly(300, links, fine)
}

// A self-loop only pads the network, so that the drawn links are few enough to be remote.
test "any links may be inside a tile or remote from it" (drawn: List<SmallLink>, stride: Stride) {
  var links = samples.small(drawn.first_items(40))
  for edit link in links {
    (link.from, link.to) = (link.from * stride, link.to * stride)
  }

  for node in 0..128 {
    links.push(Link { from: u32(node / 4), to: u32(node / 4), weight: 0.0 })
  }

  expect_tiles_choose_rightly(32, links, Grain { block_bits: 3, table_bits: 2, tile_bits: 3 })
}

type Stride = u32 where 1 <= it <= 4

test "a network isn't tiled if its links are scattered, or crowd into one tile" {
  expect Tiling.of(300, samples.shaped(:scattered, :few, 300, 600, 1), fine) is none
  expect Tiling.of(300, samples.shaped(:grid, :few, 60, 900, 1), fine) is none
}

test "a local network's first bad link is reported" {
  var links = samples.shaped(:grid, :few, 300, 600, 1)
  (links[100].from, links[400].weight) = (u32.max_value(), F64.nan())
  expect boruvka.choose_links(300, links, fine) fails :unknown_node(100)
  links[100].from = 0
  expect boruvka.choose_links(300, links, fine) fails :nan_weight(400)
}
