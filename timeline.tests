import runtime
import sim
import tasks

const minutes = Timeline { start: Moment.from_seconds(1000), tick_length: 1m }

test "a tick includes its start, and not its end" {
  expect minutes.tick_at(Moment.from_seconds(1000)) == 0
  expect minutes.tick_at(Moment.from_seconds(1059)) == 0
  expect minutes.tick_at(Moment.from_seconds(1060)) == 1
  expect minutes.start_of(1) == Moment.from_seconds(1060)
}

test "the moments before the start are in negative ticks" {
  expect minutes.tick_at(Moment.from_seconds(999)) == -1
  expect minutes.start_of(-1) == Moment.from_seconds(940)
}

test "a tick beyond the calendar has no date" {
  expect minutes.start_of(each(1 << 34, Int.max_value(), Int.min_value())) is none
}

test "the farthest ticks with a date begin 2^59 microseconds from 1970" {
  timeline = Timeline { start: Moment.epoch(), tick_length: 1us }
  sign = each(1, -1)
  expect timeline.start_of(sign * 576460752303423488)?.micros() == sign * 576460752303423488
  expect timeline.start_of(sign * 576460752303423489) is none
}

test "a tick can be as short or as long as a Duration can" {
  start = Moment.from_seconds(1000)
  shortest = Timeline { start, tick_length: 1us }
  expect shortest.tick_at(start + 1s) == 1_000_000
  expect shortest.start_of(-1) == start - 1us

  longest = Timeline { start, tick_length: Duration.from_seconds(Int.max_value()) }
  expect longest.tick_at(start - 1us) == -1
  expect longest.start_of(0) == start and longest.start_of(1) is none
}

// Returns the kind of guard that stopped the call, or none if it returned.
fn panic_of(call: concurrent fn() -> Timeline) -> Text? {
  sim.allow_panics(1)
  _ = tasks.isolated(() => call()) catch tasks.StopReport(_) { return runtime.last_stop()?.kind }
  none
}

test "building a timeline panics if its tick length is zero or negative" {
  tick_length = each(0s, -1us, -1m)
  expect panic_of(() => Timeline { start: minutes.start, tick_length }) == "Where"
}

test "changing a tick length to zero or less panics too" {
  tick_length = each(0s, -1us, -1m)
  kind = panic_of(() => {
    var changed = minutes
    changed.tick_length = tick_length
    changed
  })

  expect kind == "Where"
}
