import sim
import system { FakeStdout }

fn slow_job() -> Int {
  sim.sleep(2s)
  7
}

test "a job's time is printed, and it fails only if that's past a limit"
    with Console = FakeStdout.new() {
  expect timed("free", none, slow_job) == Timed { result: 7, took: 2s }
  expect timed("in time", 3s, slow_job) succeeds
  expect timed("late", 1s, slow_job) fails Failed { why: "late took longer than 1s" }
  expect Console.out.utf8_lossy() == "free: 2s\nin time: 2s\nlate: 2s\n"
}
