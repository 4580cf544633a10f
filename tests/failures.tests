// A program that doesn't catch a failure shows its text to the user, so the words are checked too.
import sustained { RestoreError, Tracker }
import ./trackers { tracker_of }

fn text_of_failure<E: Shown>(call: fn() fails E) -> Text? {
  call() catch e { return "{e}" }
  none
}

test "a bad duration's text names it" {
  expect text_of_failure(() => { _ = Tracker.new([5, -3]) })
    == "a duration must be at least 1 tick, not -3"
}

test "a bad rate's text names it" {
  expect text_of_failure(() => { _ = Tracker.new([5], [4, -2]) })
    == "a rate must be at least 0, not -2"
}

test "a refused tick's text names it, and then the last one added" {
  var tracker = Tracker.new([5])
  tracker.add(10, 1)
  expect text_of_failure(() => tracker.add(3, 50))
    == "tick 3 isn't after the last one added, which is 10"
}

test "an unlisted duration's text names it" {
  tracker = Tracker.new([5])
  expect text_of_failure(() => { _ = tracker.best(4) })
    == "the duration 4 isn't one of those being tracked"
}

test "the first bad duration is reported, or else the first bad rate" {
  expect Tracker.new([5, -3, 0, -7], [-2]) fails :duration_below_one(-3)
  expect Tracker.new([5], [0, -2, -1, -9]) fails :negative_rate(-2)
}

test "a refused join's text gives the reason" {
  var tracker = tracker_of([5], [], "10:1")
  expect text_of_failure(() => tracker.join(Tracker.new([4])))
    == "the trackers don't list the same durations and rates in the same order"
  expect text_of_failure(() => tracker.join(tracker_of([5], [], "10:1")))
    == "the later tracker's first tick isn't after the earlier one's last"
  expect text_of_failure(() => tracker.join(tracker_of([5], [], "11:1")))
    == "no tick is missing between the trackers, so stretches across them can't be known"
}

test "a refused save's text says what's wrong with it" {
  expect "{RestoreError.not_a_save}" == "these bytes aren't a saved tracker"
  expect "{RestoreError.later_format}"
    == "this save is in a later format than this release can read"
  expect "{RestoreError.damaged}" == "this save is damaged"
}
