test "the pivot is near the one that's wanted, even if the weights repeat as the samples do" {
  period = each(1, 7, 100, 102_400)
  edges =
    List.filled_by(102_400, at => Edge { key: at % period, position: u32(at), from: 0, to: 1 })
  found = pivot(edges.size, 20_000, at => edges[at])
  expect 16_000 < edges.count(edge => edge.is_before(found)) < 24_000
}
