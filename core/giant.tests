test "just the nodes of the largest group are marked" {
  labels = List.filled_by(each(1, 64, 65, 1000), node => u32(if node % 3 == 1 { node } else { 0 }))
  giant = largest_group(labels) else panic("two thirds of the nodes are in one group")
  for node, label in labels { expect giant.has(u32(node)) == (label == 0) }
}
