// Saves in every format open, and new ones are written as format 2 has always been.
import sustained { Backlog, Stretch, Tracker }
import ./old_saves
import ./trackers { answers_of, tracker_of }

test "a save in format 1 opens, and carries on" {
  high = Int.max_value()
  var opened = Tracker.restore(old_saves.format_1)
  var fed = tracker_of([3, 1, 100], [5, 0], "-4:{high} -3:{high} -2:{Int.min_value()} 7:300 8:-2")
  expect answers_of(opened) == answers_of(fed)

  // Joining it on reads its surges, and adding to it reads its history.
  var earlier = tracker_of([3, 1, 100], [5, 0], "-9:50")
  earlier.join(opened)
  expect earlier.backlogs[0].peak == i128(high) * 2 + 35 and earlier.backlogs[0].peak_tick == -3

  opened.add(9, high)
  fed.add(9, high)
  expect answers_of(opened) == answers_of(fed)
  expect opened.best(3) == Stretch { first_tick: 7, last_tick: 9, total: i128(high) + 298 }
}

test "a save in format 1 has no estimates, and can be given some" {
  var opened = Tracker.restore(old_saves.before_estimates)
  expect opened.missing_ticks() == 2 and opened.estimated_ticks() == 0

  opened.add_estimate(6, 9)
  expect opened.backlogs == [Backlog { rate: 3, current: 10, peak: 10, peak_tick: 6 }]
  expect opened.missing_ticks() == 4 and opened.estimated_ticks() == 1
}

test "a save in format 1 is saved again just as a new tracker of its amounts is" {
  opened = Tracker.restore(old_saves.before_estimates)
  expect opened.save() == tracker_of([2], [3], "0:6 1:6 4:1").save()
  expect opened.save() == old_saves.saved_again
}

test "a save in format 2 opens, and carries on" {
  var opened = Tracker.restore(old_saves.format_2)
  fed = tracker_of([3, 1], [5, 0], "-4~{Int.max_value()} -3~{Int.max_value()} 7:300 8:-2")
  expect answers_of(opened) == answers_of(fed)

  opened.add(9, 1)
  expect opened.best(3) == Stretch { first_tick: 7, last_tick: 9, total: 299 }
  expect opened.missing_ticks() == 11 and opened.estimated_ticks() == 2
}

test "a save's bytes are as they were, so every release that reads format 2 can read them" {
  tracker = tracker_of([2], [3], "0:6 1~6")
  expect tracker.save() == old_saves.ends_with_estimate
}
