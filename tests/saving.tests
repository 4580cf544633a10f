import sustained { Backlog, OutOfOrder, Stretch, Tracker }
import ./streams { parse_readings }
import ./trackers { answers_of, feed, restarted, tracker_of }

fn two_amounts() -> Tracker { tracker_of([1, 3], [4, 6, 9], "0:2 1:9") }

test "a stretch can span a save, and backlogs go on" {
  var tracker = restarted(two_amounts())
  feed(edit tracker, parse_readings("2:7 3:1 4:3 6:8"))
  expect tracker.best(3) == Stretch { first_tick: 0, last_tick: 2, total: 18 }
  expect tracker.best(1) == Stretch { first_tick: 1, last_tick: 1, total: 9 }
  expect tracker.backlogs[0] == Backlog { rate: 4, current: 8, peak: 8, peak_tick: 2 }
  expect tracker.recommend(5) == 6
  expect tracker.first_tick == 0 and tracker.missing_ticks() == 1
}

test "after a restore, ticks still have to rise, and an old record wins a tie" {
  var tracker = restarted(tracker_of([2], [], "0:5 1:5"))
  expect tracker.add(1, 9) fails OutOfOrder { tick: 1, last_tick: 1 }
  tracker.add(2, 5)
  tracker = restarted(tracker)
  tracker.add(4, 100)
  expect tracker.best(2) == Stretch { first_tick: 0, last_tick: 1, total: 10 }
}

test "a tick far in the future shuts out the true ones, until an earlier save is restored" {
  var tracker = tracker_of([2], [5], "1800000000:8")
  save = tracker.save()
  tracker.add(1800000001000, 1)
  expect tracker.missing_ticks() == 1798200000999
  expect tracker.add(1800000001, 9) fails OutOfOrder { tick: 1800000001, last_tick: 1800000001000 }

  tracker = Tracker.restore(save)
  tracker.add(1800000001, 9)
  expect tracker.best(2) == Stretch { first_tick: 1800000000, last_tick: 1800000001, total: 17 }
  expect tracker.backlogs[0].current == 7 and tracker.missing_ticks() == 0
}

test "the lists come back in their order, with or without any amounts" {
  low = Int.min_value()
  tracker = each(
    Tracker.new([]),
    Tracker.new([3, 1, Int.max_value(), 3], [9, 0, Int.max_value(), 9]),
    tracker_of([], [], "{low}:1 7:1"),
    tracker_of([2, 1], [9, 0], "{low}:{low} {low + 1}:1"),
  )

  expect answers_of(restarted(tracker)) == answers_of(tracker)
}

test "a save that's cut short, lengthened or has any one byte changed is refused" {
  set_time_limit(120s)
  save = two_amounts().save()
  expect Tracker.restore(each("", "hello")) fails :not_a_save
  for size in 1..save.size { expect Tracker.restore(save[..size]) fails :damaged }
  expect Tracker.restore(save + [0]) fails :damaged

  var changed = copy save
  for at, byte in save {
    for flipped in 1..=255 {
      changed[at] = byte ^ u8(flipped)
      expect Tracker.restore(changed) fails :damaged
    }

    changed[at] = byte
  }
}

test "the largest estimates at the farthest ticks are saved exactly" {
  var tracker = Tracker.new([], [0])
  tracker.add_estimate(Int.min_value(), Int.max_value())
  tracker.add_estimate(Int.max_value(), Int.max_value())
  tracker = restarted(tracker)
  expect tracker.backlogs[0].current == 18446744073709551614
  expect tracker.missing_ticks() == 18446744073709551616 and tracker.estimated_ticks() == 2
}

test "a save that ends with an estimate lets no stretch reach across it" {
  var tracker = tracker_of([2], [], "0:1 1:8 2~50")
  tracker = restarted(tracker)
  tracker.add(3, 9)
  expect tracker.best(2) == Stretch { first_tick: 0, last_tick: 1, total: 9 }
}
