// Feeds trackers three million ticks, with efforts planted in them whose totals are known.
import sustained { Stretch, Tracker }

const ticks = 3_000_000
const longest = 1_000_000
const missing_tick = 1_200_000

fn amount_at(tick: Int) -> Int {
  match tick {
    // The hardest effort has the missing tick in its middle.
    1_199_800..=1_200_200 => 50
    // These two tie.
    2_000_000..=2_000_299 | 2_500_000..=2_500_299 => 40
    else => 1
  }
}

fn tracker_of(from: Int, to: Int) -> Tracker {
  var tracker = Tracker.new([200, 300, longest, ticks], [50, 1, 40])
  for tick in from..to {
    if tick != missing_tick { tracker.add(tick, amount_at(tick)) }
  }

  tracker
}

fn has_same_answers(a: Tracker, b: Tracker) -> Bool {
  a.records() == b.records() and a.backlogs == b.backlogs and a.missing_ticks() == b.missing_ticks()
}

fn check_answers(tracker: Tracker) {
  both_efforts = longest + 600 * 39
  bests: List<Stretch?> = [
    Stretch { first_tick: 1_199_800, last_tick: 1_199_999, total: 200 * 50 },
    Stretch { first_tick: 2_000_000, last_tick: 2_000_299, total: 300 * 40 },
    Stretch { first_tick: 1_500_300, last_tick: 2_500_299, total: both_efforts },
    none,
  ]

  if tracker.records().map(record => record.best) != bests { panic("the records are wrong") }

  peaks: List<i128> = [0, 400 * 49 + 600 * 39, 400 * 10]
  if tracker.backlogs.map(backlog => backlog.peak) != peaks { panic("the peaks are wrong") }
  if tracker.recommend(4000) != 40 or tracker.recommend(3999) != 50 { panic("the rate is wrong") }
  if tracker.first_tick != 0 or tracker.missing_ticks() != 1 { panic("the ticks are wrong") }
}

fn check_one_tracker() { check_answers(tracker_of(0, ticks)) }

// The second piece is saved in the middle of an effort, and carries on after the join.
fn check_join_of_restored_pieces() {
  saved_at = 2_000_100
  var joined = Tracker.restore(tracker_of(0, missing_tick).save())
  joined.join(Tracker.restore(tracker_of(missing_tick, saved_at).save()))
  for tick in saved_at..ticks { joined.add(tick, amount_at(tick)) }
  check_answers(joined)
}

// Half of the ticks are estimates.
fn check_estimates() {
  var fed = Tracker.new([1, 2], [50, 1, 40])
  for tick in 0..ticks {
    if tick == missing_tick { continue }
    amount = amount_at(tick)
    if tick % 2 == 0 { fed.add_estimate(tick, amount) } else { fed.add(tick, amount) }
  }

  tracker = Tracker.restore(fed.save())
  if tracker.backlogs != tracker_of(0, ticks).backlogs { panic("estimates changed a backlog") }
  best = Stretch { first_tick: 1_199_801, last_tick: 1_199_801, total: 50 }
  if tracker.best(1) != best or tracker.best(2) is not none { panic("an estimate set a record") }
  if tracker.missing_ticks() != ticks / 2 or tracker.estimated_ticks() != ticks / 2 - 1 {
    panic("the estimates are miscounted")
  }
}

// The later piece's history is full, and follows an estimate.
fn check_join_after_estimate() {
  var estimated = tracker_of(0, missing_tick)
  estimated.add_estimate(missing_tick, 50)
  var fed = copy estimated
  for tick in missing_tick + 1..ticks { fed.add(tick, amount_at(tick)) }

  var joined = Tracker.restore(estimated.save())
  joined.join(tracker_of(missing_tick, ticks))
  if not has_same_answers(joined, fed) { panic("a join after an estimate is wrong") }
}

// Every tick is a tracker of its own.
fn check_joins_of_single_ticks() {
  empty = Tracker.new([1], [50, 1, 40])
  var pieces = copy empty, whole = copy empty
  for tick in 0..ticks {
    var piece = copy empty
    piece.add(tick, amount_at(tick))
    pieces.join(piece)
    whole.add(tick, amount_at(tick))
  }

  if not has_same_answers(pieces, whole) { panic("a join of single ticks is wrong") }
}

fn check_save_stays_small() {
  var steady = Tracker.new([60], [5])
  for tick in 0..1_000_000 { steady.add(tick, 7) }
  if steady.save().size >= 2000 { panic("the save grew with the stream") }
}

fn main() {
  check_one_tracker()
  check_join_of_restored_pieces()
  check_estimates()
  check_join_after_estimate()
  check_joins_of_single_ticks()
  check_save_stays_small()
}
