// Joins in which the later tracker's first tick is the very next after the earlier's last.
import sustained { Backlog, Stretch, Tracker }
import ./streams { Reading }
import ./trackers { answers_of, counts, feed, restarted, tracker_of }

test "the two sides of an outage join once it's been estimated" {
  var tracker = tracker_of([1, 2], [5, 8, 10], "0:10 1:10 2~9 3~9")
  tracker.join(tracker_of([1, 2], [5, 8, 10], "4:10"))
  expect tracker.backlogs.map(backlog => backlog.peak) == [23, 8, 0]
  expect tracker.backlogs.map(backlog => backlog.peak_tick) == [4, 4, none]
  expect tracker.recommend(7) == 10
  expect tracker.best(1) == Stretch { first_tick: 0, last_tick: 0, total: 10 }
  expect tracker.best(2) == Stretch { first_tick: 0, last_tick: 1, total: 20 }
  expect counts(tracker) == (2, 2)
}

test "a restored tracker joins after its estimate, and the later one's run goes on" {
  earlier = tracker_of([2, 3], [5], "0:9 1:9 2~50")
  var tracker = restarted(earlier)
  tracker.join(restarted(tracker_of([2, 3], [5], "3:8 4:11")))
  expect tracker.best(2) == Stretch { first_tick: 3, last_tick: 4, total: 19 }
  expect tracker.best(3) is none
  expect tracker.backlogs == [Backlog { rate: 5, current: 62, peak: 62, peak_tick: 4 }]

  tracker.add(5, 1)
  expect tracker.best(3) == Stretch { first_tick: 3, last_tick: 5, total: 20 }
  expect tracker.backlogs[0].current == 58 and counts(tracker) == (1, 1)
}

test "a join can't overlap an estimate, but can follow it with another" {
  var tracker = tracker_of([2], [5], "0:9 1:9 2~7")
  expect tracker.join(tracker_of([2], [5], "2:1")) fails :not_later
  expect counts(tracker) == (1, 1)

  tracker.join(tracker_of([2], [5], "3~1"))
  expect tracker.backlogs == [Backlog { rate: 5, current: 6, peak: 10, peak_tick: 2 }]
  expect tracker.best(2) == Stretch { first_tick: 0, last_tick: 1, total: 18 }
  expect counts(tracker) == (2, 2)
}

test "whole days join if no duration is listed" {
  var tracker = Tracker.new([], [5, 6]), later = copy tracker
  feed(edit tracker, List.filled_by(1440, at => Reading { tick: at, amount: 6 }))
  feed(edit later, List.filled_by(1440, at => Reading { tick: 1440 + at, amount: 6 }))
  expect tracker.recommend(2000) == 5 and later.recommend(2000) == 5

  tracker.join(later)
  expect tracker.backlogs[0] == Backlog { rate: 5, current: 2880, peak: 2880, peak_tick: 2879 }
  expect tracker.recommend(2000) == 6 and tracker.missing_ticks() == 0
}

test "trackers that meet join if every duration is one tick, and the earlier wins a tie" {
  var tracker = tracker_of([1, 1], [3], "0:7")
  tracker.join(tracker_of([1, 1], [3], "1:7 2:2"))
  first = Stretch { first_tick: 0, last_tick: 0, total: 7 }
  expect tracker.records().map(record => record.best) == [first, first]
  expect tracker.backlogs == [Backlog { rate: 3, current: 7, peak: 8, peak_tick: 1 }]

  tracker.add(3, 9)
  newest = Stretch { first_tick: 3, last_tick: 3, total: 9 }
  expect tracker.records().map(record => record.best) == [newest, newest]
}

test "a join right after a measured tick is refused if any duration is longer than one tick" {
  durations: List<Int> = each([1, 2], [1000])
  var tracker = tracker_of(durations, [5], "0~4 1:9")
  later = tracker_of(durations, [5], each("2:1", "2~1"))

  before = (answers_of(tracker), answers_of(later))
  expect tracker.join(later) fails :no_gap
  expect (answers_of(tracker), answers_of(later)) == before
}

test "the largest amounts at the last two ticks join exactly" {
  high = Int.max_value()
  var tracker = tracker_of([], [0], "{high - 1}:{high}")
  tracker.join(tracker_of([], [0], "{high}:{high}"))
  twice: i128 = 18446744073709551614
  expect tracker.backlogs == [Backlog { rate: 0, current: twice, peak: twice, peak_tick: high }]
  expect tracker.missing_ticks() == 0
}
