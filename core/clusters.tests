import ./boruvka { Chosen }
import ./connecting
import ./network { Link }
import ../tests/comparing { expect_plain_cut }
import ../tests/plain
import ../tests/samples { Shape, Weights }

type Label = u32 where it < 11
type FewBits = Int where 0 <= it <= 4

test "each cluster lists its nodes in order, however the work is divided" (
  drawn: List<Label>,
  bits: FewBits,
) {
  labels = drawn.map(label => u32(label))
  var expected = List.filled(11, List<u32>())
  for node, label in labels { expected[label].push(u32(node)) }
  expect members_of(labels, 11, bits) == expected
}

fn expect_exact_cuts(node_count: Size, links: [Link]) {
  grain = Grain { block_bits: 7, tile_bits: 6 }
  chosen = plain.chosen_links(node_count, links)
  merges = connecting.history_of_chosen(node_count, links, Chosen { others: [chosen] }, grain)
  for used in [0, 1, chosen.size / 2, chosen.size - 1, chosen.size] {
    cut = after(node_count, merges[..used], grain)
    expect_plain_cut(cut, node_count, chosen[..used].map(at => links[at]))
  }
}

test "cuts are exact when the nodes make several spans" {
  expect_exact_cuts(600, samples.shaped(each(Shape.all), each(Weights.few, :falling), 600, 700, 7))
}

test "a cut is exact when many nodes hang from the end of a long chain" {
  expect_exact_cuts(600, List.filled_by(599, at => Link {
    from: u32(min(at, 200)),
    to: u32(at + 1),
    weight: F64(-at),
  }))
}
