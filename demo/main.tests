import system { FakeLog, FakeStdout }

test "the demo prints the cable, the groups and the hierarchy" {
  var stdout = FakeStdout.new()
  code = with Console = edit stdout, Log = FakeLog.new() { main() }
  expect code == 0
  expect stdout.out.utf8_lossy() == """
    Lay 43 km of cable:
      Birch to Cedar, 2 km
      Dale to Elm, 3 km
      Ash to Birch, 5 km
      Cedar to Dale, 13 km
      Elm to Fern, 20 km

    With no link longer than 5 km, the groups are:
      Ash, Birch, Cedar
      Dale, Elm
      Fern

    The whole hierarchy:
      20 km
      ├─ 13 km
      │  ├─ 5 km
      │  │  ├─ Ash
      │  │  └─ 2 km
      │  │     ├─ Birch
      │  │     └─ Cedar
      │  └─ 3 km
      │     ├─ Dale
      │     └─ Elm
      └─ Fern

    """
}
