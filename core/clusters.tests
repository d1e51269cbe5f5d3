type Label = u32 where it < 11
type Bits = Int where 0 <= it <= 4

test "each cluster lists its nodes in order, however the work is divided" (
  drawn: List<Label>,
  bits: Bits,
) {
  labels = drawn.map(label => u32(label))
  var expected = List.filled(11, List<u32>())
  for node, label in labels { expected[label].push(u32(node)) }
  expect members_of(labels, 11, bits) == expected
}
