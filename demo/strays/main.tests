import system { FakeLog, FakeStdout }

test "the demo finds the five clumps that a cut misses" {
  var stdout = FakeStdout.new()
  code = with Console = edit stdout, Log = FakeLog.new() { main() }
  expect code == 0
  expect stdout.out.utf8_lossy() == """
    A cut into 5 has clusters of [228, 323, 3, 3, 3]

    There are 5 lasting clusters, and 30 points are noise:
      101 points, from 0.29 to 9.37
      111 points, from 0.45 to 9.37
      103 points, from 0.64 to 9.85
      101 points, from 0.96 to 9.00
      114 points, from 0.83 to 9.00

    With other settings:
      least size 2 and resolution 0.01 give 160
      least size 10 and resolution 0.01 give 6
      least size 80 and resolution 0.01 give 5
      least size 150 and resolution 0.01 give 2
      least size 20 and resolution 1 give 5
      least size 20 and resolution 10 give 2

    With a trim:
      0 percent makes noise of 30 strays and 0 others
      5 percent makes noise of 37 strays and 9 others
      10 percent makes noise of 55 strays and 24 others
      20 percent makes noise of 58 strays and 72 others

    """
}
