import sustained { Backlog, JoinError, Stretch, Tracker }
import ./old_saves
import ./streams { Reading }
import ./trackers { answers_of, counts, feed, restarted, tracker_of }

fn two_nines() -> Tracker { tracker_of([2], [5, 8], "0:9 1:9") }

test "a backlog carries into the later tracker, and can raise its peak and move it" {
  var tracker = two_nines()
  later = tracker_of([2], [5, 8], "10:7 11:7 12:0 13:10")
  expect tracker.recommend(8) == 5 and later.recommend(8) == 5

  tracker.join(later)
  expect later.backlogs[0] == Backlog { rate: 5, current: 5, peak: 5, peak_tick: 13 }
  expect tracker.recommend(8) == 8
  expect tracker.backlogs == [
    Backlog { rate: 5, current: 12, peak: 12, peak_tick: 11 },
    Backlog { rate: 8, current: 2, peak: 2, peak_tick: 1 },
  ]

  expect tracker.best(2) == Stretch { first_tick: 0, last_tick: 1, total: 18 }
  expect tracker.missing_ticks() == 8

  tracker.add(14, 9)
  expect tracker.best(2) == Stretch { first_tick: 13, last_tick: 14, total: 19 }
}

test "a carried backlog that ties with the later tracker's own peak keeps the earlier tick" {
  var tracker = tracker_of([], [5], "0:7")
  tracker.join(tracker_of([], [5], "10:6 11:-9 12:8"))
  expect tracker.backlogs == [Backlog { rate: 5, current: 3, peak: 3, peak_tick: 10 }]
}

test "a join is refused for the first reason that applies, and changes nothing" {
  (later, reason) = each(
    (tracker_of([2], [5, 8], "1:1"), JoinError.not_later),
    (tracker_of([2], [5, 8], "-5:1 9:1"), JoinError.not_later),
    (tracker_of([2], [5, 8], "2:1"), JoinError.no_gap),
    (tracker_of([2], [8, 5], "1:1"), JoinError.lists_differ),
    (tracker_of([2], [5], "2:1"), JoinError.lists_differ),
    (tracker_of([2, 2], [5, 8], "9:1"), JoinError.lists_differ),
    (tracker_of([3], [5, 8], ""), JoinError.lists_differ),
  )

  var tracker = two_nines(), refusal: JoinError? = none
  tracker.join(later) catch e { refusal = e }
  expect refusal == reason
  expect answers_of(tracker) == answers_of(two_nines())

  tracker.add(2, 10)
  expect tracker.best(2) == Stretch { first_tick: 1, last_tick: 2, total: 19 }
}

test "one missing tick is enough for a join, and no stretch spans it" {
  var tracker = two_nines()
  tracker.join(tracker_of([2], [5, 8], "3:{each(1, 50)}"))
  expect tracker.missing_ticks() == 1
  expect tracker.best(2) == Stretch { first_tick: 0, last_tick: 1, total: 18 }
}

test "an empty tracker joins on either side, and the run goes on" {
  empty = Tracker.new([2], [5, 8])
  (earlier, later) = each((two_nines(), empty), (empty, two_nines()))
  var tracker = copy earlier
  tracker.join(later)
  expect answers_of(tracker) == answers_of(two_nines())

  tracker.add(2, 10)
  expect tracker.best(2) == Stretch { first_tick: 1, last_tick: 2, total: 19 }
}

test "an empty tracker's lists have to match too" {
  var tracker = Tracker.new([1, 2])
  expect tracker.join(Tracker.new([2, 1])) fails :lists_differ
}

test "nothing joins after the last tick that there is" {
  var tracker = tracker_of([1], [0], "{Int.max_value()}:1")
  expect tracker.join(tracker_of([1], [0], "{Int.min_value()}:1")) fails :not_later
  expect tracker.join(tracker) fails :not_later
}

test "after a join, adding to either tracker leaves the other alone" {
  var a = tracker_of([2], [5], "0:9"), b = tracker_of([2], [5], "4:6")
  a.join(b)
  b.add(5, 20)
  a.add(5, 1)
  expect a.best(2) == Stretch { first_tick: 4, last_tick: 5, total: 7 }
  expect a.backlogs == [Backlog { rate: 5, current: 1, peak: 5, peak_tick: 4 }]
  expect b.best(2) == Stretch { first_tick: 4, last_tick: 5, total: 26 }
  expect b.backlogs == [Backlog { rate: 5, current: 16, peak: 16, peak_tick: 5 }]
}

// In these, the later tracker's first tick is the very next after the earlier's last.

test "the two sides of an outage join once it's been estimated" {
  var tracker = tracker_of([1, 2], [5, 8, 10], "0:10 1:10 2~9 3~9")
  tracker.join(tracker_of([1, 2], [5, 8, 10], "4:10"))
  expect tracker.backlogs.map(backlog => backlog.peak) == [23, 8, 0]
  expect tracker.backlogs.map(backlog => backlog.peak_tick) == [4, 4, none]
  expect tracker.recommend(7) == 10
  expect tracker.best(1) == Stretch { first_tick: 0, last_tick: 0, total: 10 }
  expect tracker.best(2) == Stretch { first_tick: 0, last_tick: 1, total: 20 }
  expect counts(tracker) == (2, 2)
}

test "a restored tracker joins after its estimate, and the later one's run goes on" {
  earlier = tracker_of([2, 3], [5], "0:9 1:9 2~50")
  var tracker = restarted(earlier)
  tracker.join(restarted(tracker_of([2, 3], [5], "3:8 4:11")))
  expect tracker.best(2) == Stretch { first_tick: 3, last_tick: 4, total: 19 }
  expect tracker.best(3) is none
  expect tracker.backlogs == [Backlog { rate: 5, current: 62, peak: 62, peak_tick: 4 }]

  tracker.add(5, 1)
  expect tracker.best(3) == Stretch { first_tick: 3, last_tick: 5, total: 20 }
  expect tracker.backlogs[0].current == 58 and counts(tracker) == (1, 1)
}

test "a join can't overlap an estimate, but can follow it with another" {
  var tracker = tracker_of([2], [5], "0:9 1:9 2~7")
  expect tracker.join(tracker_of([2], [5], "2:1")) fails :not_later
  expect counts(tracker) == (1, 1)

  tracker.join(tracker_of([2], [5], "3~1"))
  expect tracker.backlogs == [Backlog { rate: 5, current: 6, peak: 10, peak_tick: 2 }]
  expect tracker.best(2) == Stretch { first_tick: 0, last_tick: 1, total: 18 }
  expect counts(tracker) == (2, 2)
}

test "whole days join if no duration is listed" {
  var tracker = Tracker.new([], [5, 6]), later = copy tracker
  feed(edit tracker, List.filled_by(1440, at => Reading { tick: at, amount: 6 }))
  feed(edit later, List.filled_by(1440, at => Reading { tick: 1440 + at, amount: 6 }))
  expect tracker.recommend(2000) == 5 and later.recommend(2000) == 5

  tracker.join(later)
  expect tracker.backlogs[0] == Backlog { rate: 5, current: 2880, peak: 2880, peak_tick: 2879 }
  expect tracker.recommend(2000) == 6 and tracker.missing_ticks() == 0
}

test "trackers that meet join if every duration is one tick, and the earlier wins a tie" {
  var tracker = tracker_of([1, 1], [3], "0:7")
  tracker.join(tracker_of([1, 1], [3], "1:7 2:2"))
  first = Stretch { first_tick: 0, last_tick: 0, total: 7 }
  expect tracker.records().map(record => record.best) == [first, first]
  expect tracker.backlogs == [Backlog { rate: 3, current: 7, peak: 8, peak_tick: 1 }]

  tracker.add(3, 9)
  newest = Stretch { first_tick: 3, last_tick: 3, total: 9 }
  expect tracker.records().map(record => record.best) == [newest, newest]
}

test "a join right after a measured tick is refused if any duration is longer than one tick" {
  durations: List<Int> = each([1, 2], [1000])
  var tracker = tracker_of(durations, [5], "0~4 1:9")
  later = tracker_of(durations, [5], each("2:1", "2~1"))

  before = (answers_of(tracker), answers_of(later))
  expect tracker.join(later) fails :no_gap
  expect (answers_of(tracker), answers_of(later)) == before
}

test "the largest amounts at the last two ticks join exactly" {
  high = Int.max_value()
  var tracker = tracker_of([], [0], "{high - 1}:{high}")
  tracker.join(tracker_of([], [0], "{high}:{high}"))
  twice: i128 = 18446744073709551614
  expect tracker.backlogs == [Backlog { rate: 0, current: twice, peak: twice, peak_tick: high }]
  expect tracker.missing_ticks() == 0
}

// In these, a tracker is saved and restored as well.

test "restored trackers join the same in either grouping" {
  var a = restarted(tracker_of([2], [3], "0:6 1:6"))
  var b = restarted(tracker_of([2], [3], "5:1 6:1"))
  c = restarted(tracker_of([2], [3], "9:6 10:6"))
  if each(true, false) {
    a.join(b)
    a.join(c)
  } else {
    b.join(c)
    a.join(b)
  }

  expect a.best(2) == Stretch { first_tick: 0, last_tick: 1, total: 12 }
  expect a.backlogs == [Backlog { rate: 3, current: 8, peak: 8, peak_tick: 10 }]
  expect a.missing_ticks() == 5
}

test "a duration or a rate that's listed twice is reported twice after a restore and a join" {
  var tracker = restarted(tracker_of([2, 2], [4, 0, 4], "0:7 1:2"))
  tracker.join(tracker_of([2, 2], [4, 0, 4], "5:6 6:4"))
  best = Stretch { first_tick: 5, last_tick: 6, total: 10 }
  expect tracker.records().map(record => record.best) == [best, best]

  served = Backlog { rate: 4, current: 3, peak: 3, peak_tick: 0 }
  unserved = Backlog { rate: 0, current: 19, peak: 19, peak_tick: 6 }
  expect tracker.backlogs == [served, unserved, served]
  expect tracker.missing_ticks() == 3
}

test "two empty trackers join into one that's still empty, even after a restore" {
  var joined = Tracker.new([1], [100, 0])
  joined.join(Tracker.new([1], [100, 0]))
  var tracker = restarted(joined)
  expect tracker.first_tick is none and tracker.last_tick is none
  expect tracker.missing_ticks() == 0 and tracker.recommend(0) == 0

  low = Int.min_value()
  tracker.add(low, 3)
  expect tracker.best(1) == Stretch { first_tick: low, last_tick: low, total: 3 }
  expect tracker.recommend(0) == 100
}

test "a join carries a backlog through estimates, and counts them, even after a restore" {
  var tracker = tracker_of([2], [5], "0:9 1:9 2~7"), later = tracker_of([2], [5], "10~8 12:6")
  if each(true, false) {
    tracker = restarted(tracker)
    later = restarted(later)
  }

  tracker.join(later)
  expect tracker.backlogs == [Backlog { rate: 5, current: 14, peak: 14, peak_tick: 12 }]
  expect tracker.best(2) == Stretch { first_tick: 0, last_tick: 1, total: 18 }
  expect counts(tracker) == (10, 2)
}

test "the largest amounts at the farthest ticks are joined and saved exactly" {
  low = Int.min_value()
  high = Int.max_value()
  var joined = tracker_of([1], [0], "{low}:{high}")
  joined.join(tracker_of([1], [0], "{high}:{high}"))

  tracker = restarted(joined)
  twice: i128 = 18446744073709551614
  expect tracker.best(1) == Stretch { first_tick: low, last_tick: low, total: high }
  expect tracker.backlogs == [Backlog { rate: 0, current: twice, peak: twice, peak_tick: high }]
  expect tracker.missing_ticks() == twice
}

test "an old save that ends with a measured amount takes no join on the very next tick" {
  (save, later) = each(
    (old_saves.before_estimates, tracker_of([2], [3], "5:1")),
    (old_saves.format_2, tracker_of([3, 1], [5, 0], "9:1")),
  )

  var opened = Tracker.restore(save)
  expect opened.join(later) fails :no_gap
}

test "an old save that ends with an estimate joins on the very next tick, in either grouping" {
  var a = Tracker.restore(old_saves.ends_with_estimate)
  var b = tracker_of([2], [3], "2:6 3:6 4~0")
  c = tracker_of([2], [3], "5:7 6:5")
  if each(true, false) {
    a.join(b)
    a.join(c)
  } else {
    b.join(c)
    a.join(b)
  }

  expect a.best(2) == Stretch { first_tick: 2, last_tick: 3, total: 12 }
  expect a.backlogs == [Backlog { rate: 3, current: 15, peak: 15, peak_tick: 6 }]
  expect counts(a) == (2, 2)
}
