// Times work for the benchmarks, and for the tests that are built.

// Does the work, and adds the time that it took to `spent`.
pub fn timed<T, E>(edit spent: Duration, work: fn() -> T fails E) -> T fails E {
  start = Clock.monotonic()
  answer = work()
  spent += Clock.monotonic() - start
  answer
}

// Does the work, and logs the time that it took.
pub fn logged<T, E>(name: Str, work: fn() -> T fails E) -> T fails E {
  var spent = 0s
  answer = timed(edit spent, work)
  Log.line("{name} took {spent.ms()} ms")
  answer
}
