import ../tests/plain
import ../tests/samples { Shape, Weights }

test "the history is the plain one, in one part or in many waves" {
  links = samples.shaped(each(Shape.all), each(Weights.all), 200, 400, 6)
  chosen = plain.chosen_links(200, links).reversed().chunks(7).map(batch => copy batch)
  merges = merges_of(200, links, chosen, Grain { block_bits: each(2, 5, 12) })
  expect merges.map(merge => (merge.link, merge.kept, merge.absorbed, merge.size))
    == plain.history(200, links)
}
