import sustained { Backlog, OutOfOrder, Stretch, Tracker }
import ./streams { PlainSteps, readings_of }
import ./trackers { answers_of, counts, tracker_of }

expect counts(Tracker.new([2], [3])) == (0, 0)

test "estimates can set a peak, and change the recommendation" {
  tracker = tracker_of([1], [5, 8, 10], "0:10 1:10 2~9 3~9 4:10")
  expect tracker.backlogs.map(backlog => backlog.peak) == [23, 8, 0]
  expect tracker.backlogs.map(backlog => backlog.peak_tick) == [4, 4, none]
  expect tracker.recommend(7) == 10
  expect tracker_of([1], [5, 8, 10], "0:10 1:10 4:10").recommend(7) == 8
  expect tracker.best(1) == Stretch { first_tick: 0, last_tick: 0, total: 10 }
  expect counts(tracker) == (2, 2)
}

test "estimates can drain a queue" {
  tracker = tracker_of([], [4], "0:12 1~0 2~0 3:9")
  expect tracker.backlogs == [Backlog { rate: 4, current: 5, peak: 8, peak_tick: 0 }]
  expect counts(tracker) == (2, 2)
}

test "an estimate can be the first tick and the last, and is still missing" {
  var tracker = Tracker.new([], [2])
  tracker.add_estimate(5, 7)
  expect tracker.first_tick == 5 and tracker.last_tick == 5
  expect tracker.backlogs == [Backlog { rate: 2, current: 5, peak: 5, peak_tick: 5 }]
  expect counts(tracker) == (1, 1)

  tracker.add(8, 1)
  expect tracker.backlogs == [Backlog { rate: 2, current: 4, peak: 5, peak_tick: 5 }]
  expect counts(tracker) == (3, 1)
}

test "nothing replaces an estimate, or goes before it" {
  var tracker = tracker_of([], [2], "0:3 1~6")
  expect tracker.add(1, 6) fails OutOfOrder { tick: 1, last_tick: 1 }
  expect tracker.add_estimate(1, 6) fails OutOfOrder { tick: 1, last_tick: 1 }
  expect tracker.add_estimate(0, 1) fails OutOfOrder { tick: 0, last_tick: 1 }
  expect tracker.backlogs[0].current == 5 and counts(tracker) == (1, 1)
}

test "an estimate can't fill in a tick that was skipped, but can follow the last" {
  var tracker = tracker_of([2], [3], "0:10 3:5")
  expect tracker.add_estimate(1, 4) fails OutOfOrder { tick: 1, last_tick: 3 }
  tracker.add_estimate(4, -20)
  tracker.add(5, 4)
  expect tracker.backlogs == [Backlog { rate: 3, current: 1, peak: 9, peak_tick: 3 }]
  expect tracker.best(2) is none
  expect counts(tracker) == (3, 1)
}

test "a refused estimate doesn't break the run" {
  var tracker = tracker_of([2], [], "0:3")
  expect tracker.add_estimate(0, 1) fails OutOfOrder { tick: 0, last_tick: 0 }
  tracker.add(1, 4)
  expect answers_of(tracker) == answers_of(tracker_of([2], [], "0:3 1:4"))
}

test "no stretch that includes an estimate or reaches across one sets a record" {
  tracker = tracker_of([1, 2, 3], [], "0:1 1:8 2~100 3:7 4:3")
  expect tracker.best(1) == Stretch { first_tick: 1, last_tick: 1, total: 8 }
  expect tracker.best(2) == Stretch { first_tick: 3, last_tick: 4, total: 10 }
  expect tracker.best(3) is none
}

// The other tests compare trackers that have no estimates with plain searches.
test "backlogs take an estimate as an amount, and records and counts as a missing tick" (
  start: i8,
  steps: PlainSteps,
  is_estimated: [Bool; 16],
) {
  var tracker = Tracker.new([1, 2, 5], [0, 2, 5])
  var with_all = copy tracker, with_measured = copy tracker
  var measured = Set<Int>(), estimates = 0
  for at, reading in readings_of(start, steps) {
    with_all.add(reading.tick, reading.amount)
    if is_estimated[at % 16] {
      tracker.add_estimate(reading.tick, reading.amount)
      estimates += 1
    } else {
      tracker.add(reading.tick, reading.amount)
      with_measured.add(reading.tick, reading.amount)
      measured.add(reading.tick)
    }

    expect tracker.backlogs == with_all.backlogs
    expect tracker.recommend(4) == with_all.recommend(4)
    expect tracker.first_tick == with_all.first_tick and tracker.last_tick == reading.tick
    expect tracker.records() == with_measured.records()

    var missing = 0
    for tick in (with_all.first_tick else panic("there's been an amount"))..=reading.tick {
      if not measured.has(tick) { missing += 1 }
    }

    expect counts(tracker) == (missing, estimates)
  }
}
