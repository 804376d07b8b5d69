import system { FakeLog, FakeStdout }

test "the scanner and the typist disagree about what was meant" {
  var stdout = FakeStdout.new()
  with Console = edit stdout, Log = FakeLog.new() { main() }
  expect stdout.out.utf8_lossy() == """
    == The scanner
    intended  observed  where       rate  count  examples
    "rn"      "m"       anywhere  71.43%    5.0         5
    "cl"      "d"       anywhere  80.00%    4.0         4
    "l"       "1"       anywhere  25.00%    3.0         3

    What was meant by tom?
     99.3%  torn   "rn" → "m" at 2
      0.4%  top    "p" → "m" at 2
      0.2%  atom   "a" → "" at 0

    == The typist
    intended  observed  where       rate  count  examples
    "ei"      "ie"      anywhere  80.00%    4.0         4
    "ing"     "in"      word end  79.95%    4.0         4
    "n"       "m"       anywhere  15.79%    3.0         3

    What was meant by tom?
     98.6%  ton    "n" → "m" at 2
      0.8%  atom   "a" → "" at 0
      0.4%  top    "p" → "m" at 2


    """
}
