// Says what a backlog is, and chooses a rate by it. queues.stet has the rest of a rate's state.

must not panic

import ./stream { Reading, has_same_amounts, total_of }

part proofs/backlogs

// What would build up if the stream were served at a steady rate.
//
// `current` is what's waiting after the last tick's service, and `peak` is the most that ever was.
// The peak is the burst allowance that the stream needs at this rate. `peak_tick` is when it was
// first reached, or none if nothing has ever had to wait.
pub data Backlog { rate: Int, current: i128 = 0, peak: i128 = 0, peak_tick: Int? = none }
  where rate >= 0

pub fn smallest_rate_that_fits(backlogs: [Backlog], buffer: i128) -> Int? {
  backlogs.filter(backlog => backlog.peak <= buffer).min_by(backlog => backlog.rate)?.rate
}

pub fn have_same_rates(backlogs: [Backlog], others: [Backlog]) -> Bool {
  claim result == (rates_of(backlogs) == rates_of(others))

  if backlogs.size != others.size { return false }
  for at, backlog in backlogs {
    if backlog.rate != others[at].rate { return false }
  }

  true
}

// The rest of this file is only for the proofs, and is never compiled.

pub spec fn rates_of(backlogs: [Backlog]) -> [Int] { backlogs.map(backlog => backlog.rate) }

// What's left waiting after these readings. Skipped ticks bring nothing and serve nothing.
pub spec fn waiting(readings: [Reading], rate: Int) -> Int {
  claim result >= 0
  claim if rate >= 0 { result <= readings.size * Int.max_value() }

  last = readings.last() else return 0
  max(waiting(readings[..readings.size - 1], rate) + last.amount - rate, 0)
}

// Whether the backlog at this rate was within the buffer at every point in the stream.
pub spec fn fits(readings: [Reading], rate: Int, buffer: Int) -> Bool {
  every count in 0..=readings.size { waiting(readings[..count], rate) <= buffer }
}

pub spec fn is_backlog_of(backlog: Backlog, readings: [Reading]) -> Bool {
  backlog.current == waiting(readings, backlog.rate)
    and fits(readings, backlog.rate, backlog.peak)
    and match backlog.peak_tick {
      none => backlog.peak == 0
      some(tick) => any at in 0..readings.size {
        readings[at].tick == tick and first_reaches(readings, at, backlog.rate, backlog.peak)
      }
    }
}

pub spec fn first_reaches(readings: [Reading], at: Int, rate: Int, level: Int) -> Bool {
  0 <= at < readings.size
    and waiting(readings[..at + 1], rate) == level
    and every count in 0..=at { waiting(readings[..count], rate) < level }
}

// Says what fitting means without a queue: no span brings more than is served in it, plus the
// buffer.
pub spec fn absorbs_every_burst(readings: [Reading], rate: Int, buffer: Int) -> Bool {
  every to in 0..=readings.size {
    every from in 0..=to { total_of(readings[from..to]) <= rate * (to - from) + buffer }
  }
}

pub spec fn is_smallest_that_fits(
  choice: Int?,
  rates: [Int],
  readings: [Reading],
  buffer: Int,
) -> Bool {
  (if choice is some(rate) { rates.has(rate) and fits(readings, rate, buffer) })
    and every rate in rates {
      if fits(readings, rate, buffer) { choice is some(chosen) and chosen <= rate }
    }
}

// No burst in the stream would have overflowed the buffer at the chosen rate. And nobody is sold
// more than they need, or turned away when a listed rate would have done.
pub spec fn is_smallest_that_absorbs(
  choice: Int?,
  rates: [Int],
  readings: [Reading],
  buffer: Int,
) -> Bool {
  (if choice is some(rate) { absorbs_every_burst(readings, rate, buffer) })
    and every rate in rates {
      if absorbs_every_burst(readings, rate, buffer) { choice is some(chosen) and chosen <= rate }
    }
}
