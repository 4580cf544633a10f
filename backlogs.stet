// Follows the backlog that would build if the stream were served at a steady rate.

must not panic

import ./stream { Reading, total_of }

// `current` is what's waiting after the last tick's service, and `peak` is the most that ever was.
// The peak is the burst allowance that the stream needs at this rate. `peak_tick` is when it was
// first reached, or none if nothing has ever had to wait.
pub data Backlog { rate: Int, current: i128 = 0, peak: i128 = 0, peak_tick: Int? = none }
  where rate >= 0

// Adds one tick's amount, and serves as much as the rate allows.
pub fn advance(edit backlog: Backlog, reading: Reading, earlier: ProofOnly<List<Reading>>) {
  // This is a plain `require` so that an importer's proof can rule out an overflow too.
  require 0 <= backlog.current <= i128.max_value() - Int.max_value()
  proved require is_backlog_of(backlog, earlier)
  claim is_backlog_of(backlog, earlier + [reading]) and backlog.rate == old backlog.rate

  // Service that isn't used can't be saved for later.
  backlog.current = max(backlog.current + reading.amount - backlog.rate, 0)
  if backlog.current > backlog.peak {
    backlog.peak = backlog.current
    backlog.peak_tick = reading.tick
  }
}

pub fn smallest_rate_that_fits(backlogs: [Backlog], buffer: i128) -> Int? {
  backlogs.filter(backlog => backlog.peak <= buffer).min_by(backlog => backlog.rate)?.rate
}

// The rest of this file is only for the proofs, and is never compiled.

// What's left waiting after these readings. Missing ticks bring nothing and serve nothing.
pub spec fn waiting(readings: [Reading], rate: Int) -> Int {
  claim result >= 0
  claim if rate >= 0 { result <= readings.size * Int.max_value() }

  last = readings.last() else return 0
  max(waiting(readings[..readings.size - 1], rate) + last.amount - rate, 0)
}

// Whether the backlog at this rate was within the buffer at every point in the stream.
pub spec fn fits(readings: [Reading], rate: Int, buffer: Int) -> Bool {
  every count in 0..=readings.size { waiting(readings[..count], rate) <= buffer }
}

pub spec fn is_backlog_of(backlog: Backlog, readings: [Reading]) -> Bool {
  backlog.current == waiting(readings, backlog.rate)
    and fits(readings, backlog.rate, backlog.peak)
    and match backlog.peak_tick {
      none => backlog.peak == 0
      some(tick) => any at in 0..readings.size {
        readings[at].tick == tick and first_reaches(readings, at, backlog.rate, backlog.peak)
      }
    }
}

spec fn first_reaches(readings: [Reading], at: Int, rate: Int, level: Int) -> Bool {
  0 <= at < readings.size
    and waiting(readings[..at + 1], rate) == level
    and every count in 0..=at { waiting(readings[..count], rate) < level }
}

// Says what fitting means without a queue: no span brings more than is served in it, plus the
// buffer.
pub spec fn absorbs_every_burst(readings: [Reading], rate: Int, buffer: Int) -> Bool {
  every to in 0..=readings.size {
    every from in 0..=to { total_of(readings[from..to]) <= rate * (to - from) + buffer }
  }
}

// How many readings had come when the queue was last empty. All that's waiting has built up since.
spec fn last_empty(readings: [Reading], rate: Int) -> Int {
  claim 0 <= result <= readings.size
  claim waiting(readings, rate) == total_of(readings[result..]) - rate * (readings.size - result)

  if waiting(readings, rate) == 0 { return readings.size }
  last_empty(readings[..readings.size - 1], rate)
}

proof fn excess_is_waiting(readings: [Reading], rate: Int, from: Int, to: Int) {
  require 0 <= from <= to <= readings.size
  claim total_of(readings[from..to]) - rate * (to - from) <= waiting(readings[..to], rate)
  decreases to

  if from < to { excess_is_waiting(readings, rate, from, to - 1) }
}

pub proof fn fitting_is_absorbing(readings: [Reading], rate: Int, buffer: Int) {
  claim fits(readings, rate, buffer) == absorbs_every_burst(readings, rate, buffer)

  prove every to in 0..=readings.size {
    if absorbs_every_burst(readings, rate, buffer) { waiting(readings[..to], rate) <= buffer }
  } by {
    spec from = last_empty(readings[..to], rate)
    prove readings[..to][from..] == readings[from..to]
  }

  prove every to in 0..=readings.size {
    every from in 0..=to {
      total_of(readings[from..to]) - rate * (to - from) <= waiting(readings[..to], rate)
    }
  } by {
    excess_is_waiting(readings, rate, from, to)
  }
}
