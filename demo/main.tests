import system { FakeLog, FakeStdout }

test "the demo explains a rise that's all from the mix" {
  var stdout = FakeStdout.new()
  code = with Console = edit stdout, Log = FakeLog.new() { main() }
  expect code == 0
  expect stdout.out.utf8_lossy() == """
    Returns    May   June  Within     Mix
    books     5.0%   4.0%   -0.60   -1.80
    shoes    30.0%  25.0%   -2.00  +11.00
    all      10.0%  16.6%   -2.60   +9.20

    The rate moved by +6.60 points.
    Careful: every product moved the other way.
    With May's mix, June would have been 8.2%.
    Without online orders, June was 5.8%.

    """
}
