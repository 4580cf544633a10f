// Helpers for the other tests to feed a tracker and read it.
import sustained { Backlog, Record, Tracker }
import ./streams { Reading, parse_readings }

pub fn feed(edit tracker: Tracker, readings: [Reading]) {
  for reading in readings {
    Reading { tick, amount, is_estimate } = reading
    if is_estimate { tracker.add_estimate(tick, amount) } else { tracker.add(tick, amount) }
  }
}

// Returns a new tracker that's been fed a stream such as "0:9 1:9 2~7", where ~ marks an estimate.
pub fn tracker_of(durations: [Int], rates: [Int], stream: Str) -> Tracker {
  var tracker = Tracker.new(durations, rates)
  feed(edit tracker, parse_readings(stream))
  tracker
}

pub fn restarted(tracker: Tracker) -> Tracker { Tracker.restore(tracker.save()) }

// All that a tracker tells its caller. `best` and `recommend` only read these.
pub data Answers {
  records: List<Record>,
  backlogs: List<Backlog>,
  first_tick: Int?,
  last_tick: Int?,
  missing_ticks: i128,
  estimated_ticks: i128,
}

pub fn answers_of(tracker: Tracker) -> Answers {
  Answers {
    records: tracker.records(),
    backlogs: tracker.backlogs,
    first_tick: tracker.first_tick,
    last_tick: tracker.last_tick,
    missing_ticks: tracker.missing_ticks(),
    estimated_ticks: tracker.estimated_ticks(),
  }
}

pub fn counts(tracker: Tracker) -> (i128, i128) {
  (tracker.missing_ticks(), tracker.estimated_ticks())
}
