import ../tests/comparing { expect_plain_history }
import ../tests/plain
import ../tests/samples { Shape, Weights }

test "the history is the plain one, in one part or in many waves" {
  links = samples.shaped(each(Shape.all), each(Weights.all), 200, 400, 6)
  chosen = plain.chosen_links(200, links).reversed().chunks(7).map(batch => copy batch)
  merges =
    history_of_chosen(200, links, Chosen { others: chosen }, Grain { block_bits: each(2, 5, 12) })
  expect_plain_history(merges, 200, links)
}

test "the history is the plain one when tiles replay what they can" {
  links = samples.shaped(each(:chain, :grid), each(Weights.all), 300, each(200, 700), 6)
  grain = Grain { block_bits: 4, tile_bits: each(5, 6) }
  chosen = boruvka.choose_links(300, links, grain)
  expect not chosen.in_tiles.is_empty()
  merges = history_of_chosen(300, links, chosen, grain)
  expect_plain_history(merges, 300, links)
}
