// Counts the steps that a call takes, which unlike its time are the same on every run.
import runtime
import sustained { Tracker }

fn steps_so_far() -> Int {
  runtime.read(:test_steps) else panic("a test counts its steps")
}

// Adds some ticks, skips some more, and returns the steps that the next amount or estimate takes.
fn steps_to_add(
  ticks: Int,
  durations: [Int],
  rates: [Int],
  skipped: Int = 0,
  is_estimate: Bool = false,
) -> Int {
  var tracker = Tracker.new(durations, rates)
  for tick in 0..ticks { tracker.add(tick, 1) }

  next = ticks + skipped
  before = steps_so_far()
  if is_estimate { tracker.add_estimate(next, 9) } else { tracker.add(next, 9) }
  steps_so_far() - before
}

fn one_to(last: Int) -> List<Int> { List.filled_by(last, at => at + 1) }

test "a long duration makes an add no slower" {
  expect 0 < steps_to_add(2000, [2000], [3]) <= steps_to_add(2, [2], [3])
}

test "a long gap makes an add no slower, however much history it drops" {
  held = each(2, 2000)
  expect 0
    < steps_to_add(held, [held], [3], skipped: each(1000, 1 << 60))
    <= steps_to_add(2, [2], [3], skipped: 1)
}

test "an estimate is no slower, however much history it drops" {
  expect 0
    < steps_to_add(2000, [2000], [3], is_estimate: true)
    <= steps_to_add(2, [2], [3], is_estimate: true)
}

test "an add is no slower when history is nearly full than when it's nearly empty" {
  expect 0 < steps_to_add(2000, [2002], [3]) <= steps_to_add(3, [2002], [3])
}

test "ten times the durations take at most ten times the work" {
  expect 0 < steps_to_add(200, one_to(100), []) <= 10 * steps_to_add(200, one_to(10), [])
}

test "ten times the rates take at most ten times the work" {
  expect 0 < steps_to_add(200, [], one_to(100)) <= 10 * steps_to_add(200, [], one_to(10))
}

// Returns the steps that it takes to save a tracker of these ticks, restore it and join it on.
fn steps_to_put_together(ticks: Int, durations: [Int], rates: [Int]) -> Int {
  var earlier = Tracker.new(durations, rates), later = copy earlier
  earlier.add(Int.min_value(), 9)
  for tick in 0..ticks { later.add(tick, 1) }

  before = steps_so_far()
  earlier.join(Tracker.restore(later.save()))
  steps_so_far() - before
}

test "a hundred times the stream takes about the same work to save, restore and join" {
  expect 0
    < steps_to_put_together(5000, [20], [0])
    <= steps_to_put_together(50, [20], [0]) * 11 / 10
}

test "ten times the history or the lists take about ten times that work at most" {
  expect steps_to_put_together(2000, [2000], []) <= 11 * steps_to_put_together(200, [200], [])
  expect steps_to_put_together(3, one_to(500), []) <= 11 * steps_to_put_together(3, one_to(50), [])
  expect steps_to_put_together(3, [], one_to(500)) <= 11 * steps_to_put_together(3, [], one_to(50))
}
