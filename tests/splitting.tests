// Splits a stream among trackers, and compares the result with one tracker that was fed all of it.
import sustained { Tracker }
import ./streams { ShorterDuration, SlowerRate, Step, Steps, take_step }
import ./trackers { answers_of, feed, restarted }

type Few = Int where 0 <= it <= 2

// `whole` is given every amount from `tracker`'s first on, and is never saved or joined.
type Piece { tracker: Tracker, whole: Tracker }

// Whether a stretch of a listed duration could hold both the earlier's last tick and the next.
fn could_cross(earlier: Tracker, later: Tracker, measured: Set<Int>) -> Bool {
  last = earlier.last_tick else return false
  later.first_tick == last + 1
    and measured.has(last)
    and earlier.records().any(record => record.duration > 1)
}

fn join_last_two(edit pieces: List<Piece>, measured: Set<Int>) {
  later = pieces.pop() else panic("there are two pieces")
  edit piece = pieces[pieces.size - 1]
  if could_cross(piece.tracker, later.tracker, measured) {
    before = piece.tracker.save()
    expect piece.tracker.join(later.tracker) fails :no_gap
    expect piece.tracker.save() == before

    // The stream goes on as if it hadn't been split here.
    piece.tracker = piece.whole
  } else {
    piece.tracker.join(later.tracker)
    expect answers_of(piece.tracker) == answers_of(piece.whole)
  }
}

// The trackers are kept in a stack, so joins are grouped in every way.
fn split_and_join(durations: [Int], rates: [SlowerRate], steps: [Step]) {
  empty = Tracker.new(durations, rates.map(rate => Int(rate)))
  var pieces: List<Piece> = [Piece { tracker: empty, whole: empty }], tick = -20
  var measured = Set<Int>()
  for step in steps {
    match step {
      :restart => for edit piece in pieces { piece.tracker = restarted(piece.tracker) }
      :begin_another | :begin_on_next_tick => pieces.push(Piece { tracker: empty, whole: empty })
      :join => if pieces.size > 1 { join_last_two(edit pieces, measured) }
      else => {}
    }

    for reading in take_step(edit tick, step) {
      for edit piece in pieces { feed(edit piece.whole, [reading]) }
      edit newest = pieces[pieces.size - 1]
      feed(edit newest.tracker, [reading])
      expect answers_of(newest.tracker) == answers_of(newest.whole)
      if not reading.is_estimate { measured.add(reading.tick) }
    }
  }

  while pieces.size > 1 { join_last_two(edit pieces, measured) }
}

test "however a stream is split, the answers are one tracker's" (
  durations: [ShorterDuration; 2],
  rates: [SlowerRate; 3],
  steps: Steps,
) {
  split_and_join(durations.map(duration => Int(duration)), rates, steps)
}

test "with no duration over one tick, a stream can be split anywhere" (
  listed: Few,
  rates: [SlowerRate; 3],
  steps: Steps,
) {
  split_and_join(List.filled(listed, 1), rates, steps)
}
