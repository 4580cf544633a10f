import sustained { OutOfOrder, Record, Stretch, Tracker, UnlistedDuration }
import ./streams { PlainSteps, Reading, ShortDuration, readings_of }
import ./trackers { tracker_of }

test "each duration has its own record, in the order listed" {
  tracker = tracker_of([3, 1, 9, 3], [], "0:9 1:0 2:5 3:6 4:5 5:1")
  three = Stretch { first_tick: 2, last_tick: 4, total: 16 }
  expect tracker.records() == [
    Record { duration: 3, best: three },
    Record { duration: 1, best: Stretch { first_tick: 0, last_tick: 0, total: 9 } },
    Record { duration: 9, best: none },
    Record { duration: 3, best: three },
  ]
}

test "a tie goes to the earliest stretch, even across a gap" {
  tracker = tracker_of([2], [], "0:1 1:3 2:4 3:3 5:7 6:0")
  expect tracker.best(2) == Stretch { first_tick: 1, last_tick: 2, total: 7 }
}

test "a window with a missing tick sets no record" {
  tracker = tracker_of([2, 3], [], "0:1 1:100 3:100 4:2")
  expect tracker.best(2) == Stretch { first_tick: 3, last_tick: 4, total: 102 }
  expect tracker.best(3) is none
}

test "a record can be zero or negative" {
  tracker = tracker_of([1, 2], [], "0:-5 1:-3 2:0 3:-4")
  expect tracker.best(1) == Stretch { first_tick: 2, last_tick: 2, total: 0 }
  expect tracker.best(2) == Stretch { first_tick: 1, last_tick: 2, total: -3 }
}

test "the largest amounts, ticks and durations are exact" {
  low = Int.min_value()
  high = Int.max_value()
  var tracker = Tracker.new([2, high])
  tracker.add(low, low)
  tracker.add(low + 1, low)
  expect tracker.best(2) == Stretch { first_tick: low, last_tick: low + 1, total: i128(low) * 2 }

  tracker.add(high - 1, high)
  tracker.add(high, high)
  expect tracker.best(2) == Stretch { first_tick: high - 1, last_tick: high, total: i128(high) * 2 }
  expect tracker.best(high) is none
  expect tracker.add(high, 0) fails OutOfOrder { tick: high, last_tick: high }
}

test "a repeated or earlier tick is refused, and doesn't break the run" {
  var tracker = Tracker.new([2])
  tracker.add(10, 1)
  expect tracker.add(10, 50) fails OutOfOrder { tick: 10, last_tick: 10 }
  expect tracker.add(3, 50) fails OutOfOrder { tick: 3, last_tick: 10 }
  tracker.add(11, 2)
  expect tracker.best(2) == Stretch { first_tick: 10, last_tick: 11, total: 3 }
  expect tracker.last_tick == 11
}

test "a duration has to be listed, and at least one tick" {
  expect Tracker.new([5, 0]) fails :duration_below_one(0)
  expect Tracker.new([-1]) fails :duration_below_one(-1)
  expect Tracker.new([5]).best(4) fails UnlistedDuration { duration: 4 }
}

// Adds up the window that begins at a tick, or returns none if any of its ticks is missing.
fn plain_total(readings: [Reading], first_tick: Int, duration: Int) -> i128? {
  var total: i128 = 0
  for tick in first_tick..first_tick + duration {
    reading = try readings.first_where(other => other.tick == tick)
    total += reading.amount
  }

  total
}

// The spec's rule, worked out from the whole stream.
fn plain_best(readings: [Reading], duration: Int) -> Stretch? {
  stretches = readings.filter_map(first => {
    total = try plain_total(readings, first.tick, duration)
    some(Stretch { first_tick: first.tick, last_tick: first.tick + duration - 1, total })
  })

  stretches.sorted_by(stretch => (-stretch.total, stretch.first_tick)).first()
}

test "records match a search of the whole stream" (
  listed: [ShortDuration; 3],
  start: i8,
  steps: PlainSteps,
) {
  durations: List<Int> = listed.map(duration => Int(duration))
  readings = readings_of(start, steps)
  var tracker = Tracker.new(durations)
  for at, reading in readings {
    tracker.add(reading.tick, reading.amount)
    expected = durations.map(duration => {
      Record { duration, best: plain_best(readings[..at + 1], duration) }
    })

    expect tracker.records() == expected
  }
}
