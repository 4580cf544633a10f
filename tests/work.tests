// Counts the steps that an `add` takes, which unlike its time are the same on every run.
import runtime
import sustained { Tracker }

fn steps_so_far() -> Int {
  runtime.read(:test_steps) else panic("a test counts its steps")
}

// Fills a tracker's history, skips some ticks, and returns the steps that the next `add` takes.
fn steps_to_add(duration: Int, skipped: Int) -> Int {
  var tracker = Tracker.new([duration], [3])
  for tick in 0..duration { tracker.add(tick, 1) }

  before = steps_so_far()
  tracker.add(duration + skipped, 9)
  steps_so_far() - before
}

test "a long duration makes an add no slower" {
  expect 0 < steps_to_add(2000, skipped: 0) <= steps_to_add(2, skipped: 0)
}

test "a long gap makes an add no slower, however much history it drops" {
  expect 0
    < steps_to_add(each(2, 2000), skipped: each(1000, 1 << 60))
    <= steps_to_add(2, skipped: 1)
}
