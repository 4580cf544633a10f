// Splits a stream among trackers, and compares the result with one tracker that was fed all of it.
import sustained { Tracker }
import ./streams { Small, answers_of }

type Short = Int where 1 <= it <= 5
type Slow = Int where 0 <= it <= 5

// The trackers are kept in a stack, so joins are grouped in every way.
type Step =
  | burst(Small, Small, Small)
  | small(Small)
  | large(Int)
  | small_estimate(Small)
  | large_estimate(Int)
  | skip
  | restart
  | begin_another
  | join

type Steps = List<Step> where it.size <= 40

// `whole` is given every amount from `tracker`'s first on, and is never saved or joined.
type Piece { tracker: Tracker, whole: Tracker }

fn give(edit tracker: Tracker, tick: Int, amount: Int, is_estimate: Bool) {
  if is_estimate { tracker.add_estimate(tick, amount) } else { tracker.add(tick, amount) }
}

fn join_last_two(edit pieces: List<Piece>) {
  later = pieces.pop() else panic("there are two pieces")
  edit piece = pieces[pieces.size - 1]
  piece.tracker.join(later.tracker)
  expect answers_of(piece.tracker) == answers_of(piece.whole)
}

test "however a stream is split, the answers are one tracker's" (
  durations: [Short; 2],
  rates: [Slow; 3],
  steps: Steps,
) {
  empty = Tracker.new(durations.map(duration => Int(duration)), rates.map(rate => Int(rate)))
  var pieces: List<Piece> = [Piece { tracker: empty, whole: empty }], tick = -20
  for step in steps {
    var amounts = List<Int>()
    match step {
      :burst(a, b, c) => amounts = [a, b, c]
      :small(amount) => amounts = [amount]
      :large(amount) => amounts = [amount]
      :small_estimate(amount) => amounts = [amount]
      :large_estimate(amount) => amounts = [amount]
      :skip => tick += 1
      :restart => for edit piece in pieces { piece.tracker = Tracker.restore(piece.tracker.save()) }
      :begin_another => {
        pieces.push(Piece { tracker: empty, whole: empty })
        tick += 1
      }
      :join => if pieces.size > 1 { join_last_two(edit pieces) }
    }

    is_estimate = step is :small_estimate(_) | :large_estimate(_)
    for amount in amounts {
      for edit piece in pieces { give(edit piece.whole, tick, amount, is_estimate) }
      edit newest = pieces[pieces.size - 1]
      give(edit newest.tracker, tick, amount, is_estimate)
      expect answers_of(newest.tracker) == answers_of(newest.whole)
      tick += 1
    }
  }

  while pieces.size > 1 { join_last_two(edit pieces) }
}
