test "a subset has just the numbers that pass, and ranks them" {
  items = List.filled_by(each(0, 1, 64, 65, 64 * chunk_size + 70), at => u8(at % 7))
  subset = Subset.of(items, item => item < 2).ranked()
  var count = 0
  for at, item in items {
    expect subset.members.has(u32(at)) == (item < 2) and subset.rank(u32(at)) == count
    count += Int(subset.members.has(u32(at)))
  }

  expect subset.count == count
}
