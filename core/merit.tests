test "a sum keeps parts that are too small for one float to notice" {
  tiny = 2.0.powi(-70)
  var sum = Merit { high: 1.0 }, exact = math.ExactSum.new()
  for _ in 0..3 { sum = sum.plus(Merit { high: tiny }) }
  exact.add_all([1.0, tiny, tiny, tiny])
  expect sum == Merit { high: 1.0, low: 3.0 * tiny } and Merit.of(exact) == sum
  expect sum.moved_up(3.0, 9.0) == Merit { high: 4.0, low: 12.0 * tiny }
}

test "a merit that overflows is infinite, and stays so" {
  (most, endless) = (F64.max_value(), Merit { high: F64.infinity() })
  expect Merit { high: 1.0 }.moved_up(F64.from_bits(1), most) == endless
  expect Merit { high: most }.plus(Merit { high: most }) == endless
  expect endless.plus(Merit { high: 1.0 }) == endless and endless.moved_up(1.0, 2.0) == endless
  expect not Merit { high: most }.is_at_least(endless)

  var exact = math.ExactSum.new()
  exact.add_all([most, most])
  expect Merit.of(exact) == endless
}
