// Streams for the other tests to feed to a tracker.
import sustained { Backlog, Record, Tracker }

pub data Reading { tick: Int, amount: Int }

// Adds the amounts at ticks 0, 1, 2 and so on. A none is a missing tick.
pub fn feed(edit tracker: Tracker, amounts: [Int?]) {
  for tick, known in amounts {
    if known is some(amount) { tracker.add(tick, amount) }
  }
}

// Returns a tracker that's been given each `(tick, amount)`.
pub fn tracker_of(durations: [Int], rates: [Int], amounts: [(Int, Int)]) -> Tracker {
  var tracker = Tracker.new(durations, rates)
  for (tick, amount) in amounts { tracker.add(tick, amount) }
  tracker
}

// All that a tracker tells its caller. `best` and `recommend` only read these.
pub data Answers {
  records: List<Record>,
  backlogs: List<Backlog>,
  first_tick: Int?,
  last_tick: Int?,
  missing_ticks: i128,
  estimated_ticks: i128,
}

pub fn answers_of(tracker: Tracker) -> Answers {
  Answers {
    records: tracker.records(),
    backlogs: tracker.backlogs,
    first_tick: tracker.first_tick,
    last_tick: tracker.last_tick,
    missing_ticks: tracker.missing_ticks(),
    estimated_ticks: tracker.estimated_ticks(),
  }
}

pub fn counts(tracker: Tracker) -> (i128, i128) {
  (tracker.missing_ticks(), tracker.estimated_ticks())
}

// Small amounts make ties common, and the others try the whole range.
pub type Small = Int where -2 <= it <= 6
pub type Step = burst(Small, Small, Small) | small(Small) | large(Int) | skip
pub type Steps = List<Step> where it.size <= 24

pub fn readings_of(first_tick: Int, steps: [Step]) -> List<Reading> {
  var readings = List<Reading>(), tick = first_tick
  for step in steps {
    amounts: List<Int> = match step {
      :burst(a, b, c) => [a, b, c]
      :small(amount) => [amount]
      :large(amount) => [amount]
      :skip => []
    }

    for at, amount in amounts { readings.push(Reading { tick: tick + at, amount }) }
    tick += max(amounts.size, 1)
  }

  readings
}
