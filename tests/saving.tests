import codec
import sustained { Backlog, OutOfOrder, Stretch, Tracker }
import ./streams { parse_readings }
import ./trackers { answers_of, counts, feed, restarted, tracker_of }

fn two_amounts() -> Tracker { tracker_of([1, 3], [4, 6, 9], "0:2 1:9") }

test "a stretch can span a save, and backlogs go on" {
  var tracker = restarted(two_amounts())
  feed(edit tracker, parse_readings("2:7 3:1 4:3 6:8"))
  expect tracker.best(3) == Stretch { first_tick: 0, last_tick: 2, total: 18 }
  expect tracker.best(1) == Stretch { first_tick: 1, last_tick: 1, total: 9 }
  expect tracker.backlogs[0] == Backlog { rate: 4, current: 8, peak: 8, peak_tick: 2 }
  expect tracker.recommend(5) == 6
  expect tracker.first_tick == 0 and tracker.missing_ticks() == 1
}

test "after a restore, ticks still have to rise, and an old record wins a tie" {
  var tracker = restarted(tracker_of([2], [], "0:5 1:5"))
  expect tracker.add(1, 9) fails OutOfOrder { tick: 1, last_tick: 1 }
  tracker.add(2, 5)
  tracker = restarted(tracker)
  tracker.add(4, 100)
  expect tracker.best(2) == Stretch { first_tick: 0, last_tick: 1, total: 10 }
}

test "a tick far in the future shuts out the true ones, until an earlier save is restored" {
  var tracker = tracker_of([2], [5], "1800000000:8")
  save = tracker.save()
  tracker.add(1800000001000, 1)
  expect tracker.missing_ticks() == 1798200000999
  expect tracker.add(1800000001, 9) fails OutOfOrder { tick: 1800000001, last_tick: 1800000001000 }

  tracker = Tracker.restore(save)
  tracker.add(1800000001, 9)
  expect tracker.best(2) == Stretch { first_tick: 1800000000, last_tick: 1800000001, total: 17 }
  expect tracker.backlogs[0].current == 7 and tracker.missing_ticks() == 0
}

test "the lists come back in their order, with or without any amounts" {
  low = Int.min_value()
  tracker = each(
    Tracker.new([]),
    Tracker.new([3, 1, Int.max_value(), 3], [9, 0, Int.max_value(), 9]),
    tracker_of([], [], "{low}:1 7:1"),
    tracker_of([2, 1], [9, 0], "{low}:{low} {low + 1}:1"),
  )

  expect answers_of(restarted(tracker)) == answers_of(tracker)
}

test "a save that's cut short, lengthened or has any one byte changed is refused" {
  set_time_limit(120s)
  save = two_amounts().save()
  expect Tracker.restore(each("", "hello")) fails :not_a_save
  for size in 1..save.size { expect Tracker.restore(save[..size]) fails :damaged }
  expect Tracker.restore(save + [0]) fails :damaged

  var changed = copy save
  for at, byte in save {
    for flipped in 1..=255 {
      changed[at] = byte ^ u8(flipped)
      expect Tracker.restore(changed) fails :damaged
    }

    changed[at] = byte
  }
}

test "restored trackers join the same in either grouping" {
  var a = restarted(tracker_of([2], [3], "0:6 1:6"))
  var b = restarted(tracker_of([2], [3], "5:1 6:1"))
  c = restarted(tracker_of([2], [3], "9:6 10:6"))
  if each(true, false) {
    a.join(b)
    a.join(c)
  } else {
    b.join(c)
    a.join(b)
  }

  expect a.best(2) == Stretch { first_tick: 0, last_tick: 1, total: 12 }
  expect a.backlogs == [Backlog { rate: 3, current: 8, peak: 8, peak_tick: 10 }]
  expect a.missing_ticks() == 5
}

test "the largest amounts at the farthest ticks are joined and saved exactly" {
  low = Int.min_value()
  high = Int.max_value()
  var joined = tracker_of([1], [0], "{low}:{high}")
  joined.join(tracker_of([1], [0], "{high}:{high}"))

  tracker = restarted(joined)
  twice: i128 = 18446744073709551614
  expect tracker.best(1) == Stretch { first_tick: low, last_tick: low, total: high }
  expect tracker.backlogs == [Backlog { rate: 0, current: twice, peak: twice, peak_tick: high }]
  expect tracker.missing_ticks() == twice
}

test "the largest estimates at the farthest ticks are saved exactly" {
  var tracker = Tracker.new([], [0])
  tracker.add_estimate(Int.min_value(), Int.max_value())
  tracker.add_estimate(Int.max_value(), Int.max_value())
  tracker = restarted(tracker)
  expect tracker.backlogs[0].current == 18446744073709551614
  expect tracker.missing_ticks() == 18446744073709551616 and tracker.estimated_ticks() == 2
}

test "a save that ends with an estimate lets no stretch reach across it" {
  var tracker = tracker_of([2], [], "0:1 1:8 2~50")
  tracker = restarted(tracker)
  tracker.add(3, 9)
  expect tracker.best(2) == Stretch { first_tick: 0, last_tick: 1, total: 9 }
}

// Users have saves like these. Never change them, and add another for each new format.
const format_1: List<Text> = [
  "5355535441494e440000000100000000000000d786ed44997ddf8fb692bea0d5a1ed022c01feff822d9645e462",
  "001f28010000000000800508a3023814add283df8f2d96d5a1211ffeffffffffffff7f230383df8f2d96d5a123",
  "1fffffffffffffff7f2301e01864a202eaa2a9c882f26bff6e2262001ff4ffffffffffffff844c2a0d2ce432bf",
  "622262001ff4ffffffffffffff0562001f0f0100000000008082f26bff6e2262001ffeffffffffffffff844c2a",
  "0d2ce432bf622262001ffeffffffffffffff0062001f280100000000008023a0535387",
]

test "a save in the first format opens, and carries on" {
  high = Int.max_value()
  var opened = Tracker.restore(codec.from_hex(format_1.join("")) else panic("it's hex"))
  var fed = tracker_of([3, 1, 100], [5, 0], "-4:{high} -3:{high} -2:{Int.min_value()} 7:300 8:-2")
  expect answers_of(opened) == answers_of(fed)

  // Joining it on reads its surges, and adding to it reads its history.
  var earlier = tracker_of([3, 1, 100], [5, 0], "-9:50")
  earlier.join(opened)
  expect earlier.backlogs[0].peak == i128(high) * 2 + 35 and earlier.backlogs[0].peak_tick == -3

  opened.add(9, high)
  fed.add(9, high)
  expect answers_of(opened) == answers_of(fed)
  expect opened.best(3) == Stretch { first_tick: 7, last_tick: 9, total: i128(high) + 298 }
}

// The last release without estimates made this, of duration 2, rate 3, and 0:6, 1:6 and 4:1.
const before_estimates: List<Text> = [
  "5355535441494e4400000001000000000000005b86ed44997ddf8fb692bea0d5a14101822d9645e40d0304a102",
  "3814add283df8f2d96d5a1010c0002a102eaa2a9c882f26bff6e0106844c2a0d2ce432bf6201060304001419cf",
  "58",
]

test "a save in the first format has no estimates, and can be given some" {
  var opened = Tracker.restore(codec.from_hex(before_estimates.join("")) else panic("it's hex"))
  expect opened.missing_ticks() == 2 and opened.estimated_ticks() == 0

  opened.add_estimate(6, 9)
  expect opened.backlogs == [Backlog { rate: 3, current: 10, peak: 10, peak_tick: 6 }]
  expect opened.missing_ticks() == 4 and opened.estimated_ticks() == 1
}

// This is `before_estimates` in format 2.
const saved_again: List<Text> = [
  "5355535441494e4400000002000000000000005e87ed44805f997ddf8fb692bea0d5a1410100822d9645e40d03",
  "04a1023814add283df8f2d96d5a1010c0002a102eaa2a9c882f26bff6e0106844c2a0d2ce432bf620106030400",
  "76afe615",
]

test "a save in format 1 is saved again just as a new tracker of its amounts is" {
  opened = Tracker.restore(codec.from_hex(before_estimates.join("")) else panic("it's hex"))
  expect opened.save() == tracker_of([2], [3], "0:6 1:6 4:1").save()
  expect codec.hex(opened.save()) == saved_again.join("")
}

const format_2: List<Text> = [
  "5355535441494e4400000002000000000000009687ed44805f997ddf8fb692bea0d5a1ed022c01feff02822d96",
  "45e462011928010408a2023814add2e00383df8f2d96d5a107192c010701a202eaa2a9c882f26bff6e07620119",
  "1b01844c2a0d2ce432bf62076201191b0105620119140182f26bff6e076201192a01844c2a0d2ce432bf620762",
  "01192a0100620119280123a608accf",
]

test "a save in the second format opens, and carries on" {
  var opened = Tracker.restore(codec.from_hex(format_2.join("")) else panic("it's hex"))
  fed = tracker_of([3, 1], [5, 0], "-4~{Int.max_value()} -3~{Int.max_value()} 7:300 8:-2")
  expect answers_of(opened) == answers_of(fed)

  opened.add(9, 1)
  expect opened.best(3) == Stretch { first_tick: 7, last_tick: 9, total: 299 }
  expect opened.missing_ticks() == 11 and opened.estimated_ticks() == 2
}

test "an old save that ends with a measured amount takes no join on the very next tick" {
  (hex, later) = each(
    (before_estimates.join(""), tracker_of([2], [3], "5:1")),
    (format_2.join(""), tracker_of([3, 1], [5, 0], "9:1")),
  )

  var opened = Tracker.restore(codec.from_hex(hex) else panic("it's hex"))
  expect opened.join(later) fails :no_gap
}

// This is in the second format, of duration 2, rate 3, 6 at tick 0 and an estimate of 6 at tick 1.
const ends_with_estimate: List<Text> = [
  "5355535441494e4400000002000000000000005487ed44805f997ddf8fb692bea0d5a14001822d9645e40c0201",
  "a1023814add2e002a102eaa2a9c882f26bff6e0106844c2a0d2ce432bf6201060306007b934f71",
]

test "a save's bytes are as they were, so the release before can read them" {
  tracker = tracker_of([2], [3], "0:6 1~6")
  expect codec.hex(tracker.save()) == ends_with_estimate.join("")
}

test "an old save that ends with an estimate joins on the very next tick, in either grouping" {
  var a = Tracker.restore(codec.from_hex(ends_with_estimate.join("")) else panic("it's hex"))
  var b = tracker_of([2], [3], "2:6 3:6 4~0")
  c = tracker_of([2], [3], "5:7 6:5")
  if each(true, false) {
    a.join(b)
    a.join(c)
  } else {
    b.join(c)
    a.join(b)
  }

  expect a.best(2) == Stretch { first_tick: 2, last_tick: 3, total: 12 }
  expect a.backlogs == [Backlog { rate: 3, current: 15, peak: 15, peak_tick: 6 }]
  expect counts(a) == (2, 2)
}
