import sustained { OutOfOrder, Tracker }
import ./streams { PlainSteps, readings_of }
import ./trackers { feed, tracker_of }

test "an empty tracker has no first tick, and none missing" {
  tracker = Tracker.new([2], [3])
  expect tracker.first_tick is none and tracker.missing_ticks() == 0
}

test "only the ticks between the first and the last are missing" {
  tracker = tracker_of([], [], "2:4 4:0 5:0 8:1")
  expect tracker.first_tick == 2 and tracker.missing_ticks() == 3
}

test "a refused amount fills no missing tick" {
  var tracker = tracker_of([2], [], "1:1 3:1")
  expect tracker.add(each(0, 2, 3), 1) fails OutOfOrder { .. }
  expect tracker.first_tick == 1 and tracker.missing_ticks() == 1
}

test "more missing ticks than an Int holds are counted exactly" {
  var tracker = Tracker.new([])
  tracker.add(Int.min_value(), 0)
  tracker.add(Int.max_value(), 0)
  expect tracker.missing_ticks() == 18446744073709551614
}

test "the missing count matches a look at every tick" (start: i8, steps: PlainSteps) {
  readings = readings_of(start, steps)
  var tracker = Tracker.new([2], [3])
  feed(edit tracker, readings)

  var missing = 0
  for tick in -200..300 {
    is_inside =
      readings.any(other => other.tick < tick) and readings.any(other => other.tick > tick)
    if is_inside and not readings.any(other => other.tick == tick) { missing += 1 }
  }

  expect tracker.first_tick == readings.first()?.tick and tracker.missing_ticks() == missing
}
