import sustained { Backlog, JoinError, Stretch, Tracker }
import ./trackers { answers_of, restarted, tracker_of }

fn two_nines() -> Tracker { tracker_of([2], [5, 8], "0:9 1:9") }

test "a backlog carries into the later tracker, and can raise its peak and move it" {
  var tracker = two_nines()
  later = tracker_of([2], [5, 8], "10:7 11:7 12:0 13:10")
  expect tracker.recommend(8) == 5 and later.recommend(8) == 5

  tracker.join(later)
  expect later.backlogs[0] == Backlog { rate: 5, current: 5, peak: 5, peak_tick: 13 }
  expect tracker.recommend(8) == 8
  expect tracker.backlogs == [
    Backlog { rate: 5, current: 12, peak: 12, peak_tick: 11 },
    Backlog { rate: 8, current: 2, peak: 2, peak_tick: 1 },
  ]

  expect tracker.best(2) == Stretch { first_tick: 0, last_tick: 1, total: 18 }
  expect tracker.missing_ticks() == 8

  tracker.add(14, 9)
  expect tracker.best(2) == Stretch { first_tick: 13, last_tick: 14, total: 19 }
}

test "a carried backlog that ties with the later tracker's own peak keeps the earlier tick" {
  var tracker = tracker_of([], [5], "0:7")
  tracker.join(tracker_of([], [5], "10:6 11:-9 12:8"))
  expect tracker.backlogs == [Backlog { rate: 5, current: 3, peak: 3, peak_tick: 10 }]
}

test "a join is refused for the first reason that applies, and changes nothing" {
  (later, reason) = each(
    (tracker_of([2], [5, 8], "1:1"), JoinError.not_later),
    (tracker_of([2], [5, 8], "-5:1 9:1"), JoinError.not_later),
    (tracker_of([2], [5, 8], "2:1"), JoinError.no_gap),
    (tracker_of([2], [8, 5], "1:1"), JoinError.lists_differ),
    (tracker_of([2], [5], "2:1"), JoinError.lists_differ),
    (tracker_of([2, 2], [5, 8], "9:1"), JoinError.lists_differ),
    (tracker_of([3], [5, 8], ""), JoinError.lists_differ),
  )

  var tracker = two_nines(), refusal: JoinError? = none
  tracker.join(later) catch e { refusal = e }
  expect refusal == reason
  expect answers_of(tracker) == answers_of(two_nines())

  tracker.add(2, 10)
  expect tracker.best(2) == Stretch { first_tick: 1, last_tick: 2, total: 19 }
}

test "one missing tick is enough for a join, and no stretch spans it" {
  var tracker = two_nines()
  tracker.join(tracker_of([2], [5, 8], "3:{each(1, 50)}"))
  expect tracker.missing_ticks() == 1
  expect tracker.best(2) == Stretch { first_tick: 0, last_tick: 1, total: 18 }
}

test "an empty tracker joins on either side, and the run goes on" {
  empty = Tracker.new([2], [5, 8])
  (earlier, later) = each((two_nines(), empty), (empty, two_nines()))
  var tracker = copy earlier
  tracker.join(later)
  expect answers_of(tracker) == answers_of(two_nines())

  tracker.add(2, 10)
  expect tracker.best(2) == Stretch { first_tick: 1, last_tick: 2, total: 19 }
}

test "an empty tracker's lists have to match too" {
  var tracker = Tracker.new([1, 2])
  expect tracker.join(Tracker.new([2, 1])) fails :lists_differ
}

test "nothing joins after the last tick that there is" {
  var tracker = tracker_of([1], [0], "{Int.max_value()}:1")
  expect tracker.join(tracker_of([1], [0], "{Int.min_value()}:1")) fails :not_later
  expect tracker.join(tracker) fails :not_later
}

test "a duration or a rate that's listed twice is reported twice after a restore and a join" {
  var tracker = restarted(tracker_of([2, 2], [4, 0, 4], "0:7 1:2"))
  tracker.join(tracker_of([2, 2], [4, 0, 4], "5:6 6:4"))
  best = Stretch { first_tick: 5, last_tick: 6, total: 10 }
  expect tracker.records().map(record => record.best) == [best, best]

  served = Backlog { rate: 4, current: 3, peak: 3, peak_tick: 0 }
  unserved = Backlog { rate: 0, current: 19, peak: 19, peak_tick: 6 }
  expect tracker.backlogs == [served, unserved, served]
  expect tracker.missing_ticks() == 3
}

test "after a join, adding to either tracker leaves the other alone" {
  var a = tracker_of([2], [5], "0:9"), b = tracker_of([2], [5], "4:6")
  a.join(b)
  b.add(5, 20)
  a.add(5, 1)
  expect a.best(2) == Stretch { first_tick: 4, last_tick: 5, total: 7 }
  expect a.backlogs == [Backlog { rate: 5, current: 1, peak: 5, peak_tick: 4 }]
  expect b.best(2) == Stretch { first_tick: 4, last_tick: 5, total: 26 }
  expect b.backlogs == [Backlog { rate: 5, current: 16, peak: 16, peak_tick: 5 }]
}

test "two empty trackers join into one that's still empty, even after a restore" {
  var joined = Tracker.new([1], [100, 0])
  joined.join(Tracker.new([1], [100, 0]))
  var tracker = restarted(joined)
  expect tracker.first_tick is none and tracker.last_tick is none
  expect tracker.missing_ticks() == 0 and tracker.recommend(0) == 0

  low = Int.min_value()
  tracker.add(low, 3)
  expect tracker.best(1) == Stretch { first_tick: low, last_tick: low, total: 3 }
  expect tracker.recommend(0) == 100
}
