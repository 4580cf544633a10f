// Follows the backlog that would build if the stream were served at a steady rate.

must not panic

import ./stream { Reading, total_of }

// `current` is what's waiting after the last tick's service, and `peak` is the most that ever was.
// The peak is the burst allowance that the stream needs at this rate. `peak_tick` is when it was
// first reached, or none if nothing has ever had to wait.
pub data Backlog { rate: Int, current: i128 = 0, peak: i128 = 0, peak_tick: Int? = none }
  where rate >= 0

// No two amounts share a tick.
pub type Count = i128 where 0 <= it <= 1 << 64

// How many amounts a stream has had, and what they add up to.
pub data Tally { count: Count = 0, total: i128 = 0 }

// Whether there could be this many amounts, with this total, from `first_tick` to `last_tick`.
pub fn Tally.is_in_range(self, first_tick: Int?, last_tick: Int?) -> Bool {
  has_room = match (first_tick, last_tick) {
    (none, none) => @count == 0
    (some(first), some(last)) => 1 <= @count <= i128(last) - first + 1
    else => false
  }

  has_room and @count * Int.min_value() <= @total <= @greatest_total()
}

fn Tally.greatest_total(self) -> i128 { @count * Int.max_value() }

// The most by which a beginning of the stream has outrun a rate, and the tick when it first did. A
// backlog that's carried in by a join is raised by this much, at that tick.
pub data Surge { height: i128 = 0, tick: Int? = none }

// Keeps a surge, without the cost of working it out at every tick. Every new surge is a new peak
// too, and can be worked out from that peak until the queue next runs dry. `is_stale` says that
// there's been a peak since `noted` was brought up to date.
pub data Gauge { noted: Surge = Surge {}, is_stale: Bool = false }

pub fn Gauge.surge(self, backlog: Backlog, tally: Tally) -> Surge {
  if not @is_stale { return @noted }
  drained = backlog.peak - backlog.current
  @noted.raised_to(unserved(tally.total + drained, tally.count, backlog.rate), backlog.peak_tick)
}

// Whether this many amounts could have built up a backlog and a surge that are this large.
pub fn is_in_range(backlog: Backlog, surge: Surge, tally: Tally) -> Bool {
  0 <= backlog.current <= backlog.peak <= tally.greatest_total()
    and 0 <= surge.height <= tally.greatest_total()
}

// Adds one tick's amount, and serves as much as each rate allows. `tally` is of the earlier
// amounts.
pub fn advance(edit backlogs: [Backlog], edit gauges: [Gauge], reading: Reading, tally: Tally) {
  require gauges.size == backlogs.size

  for at, edit backlog in backlogs {
    level = backlog.current + reading.amount - backlog.rate
    if gauges[at].is_stale and level < 0 {
      gauges[at] = Gauge { noted: gauges[at].surge(backlog, tally) }
    }

    // Service that isn't used can't be saved for later.
    backlog.current = at_least_zero(level)
    if backlog.current > backlog.peak {
      backlog.peak = backlog.current
      backlog.peak_tick = reading.tick
      gauges[at].is_stale = true
    }
  }
}

// `max` takes several times the instructions on an i128, and this runs for every rate at every
// tick.
fn at_least_zero(level: i128) -> i128 {
  claim result == max(level, 0)

  level & ~(level >> 127)
}

// Returns the backlog of one stream followed by another, given what the later one did alone.
pub fn joined(earlier: Backlog, later: Backlog, surge: Surge, tally: Tally) -> Backlog {
  // Until the queue first empties, what's carried in moves with the later stream's amounts. From
  // then on, the backlog is the later stream's own. So it's always the greater of those two.
  carried = unserved(earlier.current + tally.total, tally.count, earlier.rate)
  var backlog = Backlog { ..earlier, current: max(carried, later.current) }

  // These are in the order of their ticks, so the earliest of equal peaks is kept.
  backlog.raise_peak(earlier.current + surge.height, surge.tick)
  backlog.raise_peak(later.peak, later.peak_tick)
  backlog
}

// Returns the surge of one stream followed by another. `tally` is the earlier stream's.
pub fn Surge.followed_by(self, later: Surge, tally: Tally, rate: Int) -> Surge {
  @raised_to(unserved(tally.total + later.height, tally.count, rate), later.tick)
}

fn Backlog.raise_peak(edit self, level: i128, tick: Int?) {
  if level > @peak {
    @peak = level
    @peak_tick = tick
  }
}

fn Surge.raised_to(self, height: i128, tick: Int?) -> Surge {
  if height > @height { Surge { height, tick } } else { self }
}

// Returns what's left of `total` after `count` ticks of service. It compares first, since a
// difference that's below zero might not fit in an i128.
fn unserved(total: i128, count: Count, rate: Int) -> i128 {
  require rate >= 0

  service = count * rate
  if total > service { total - service } else { 0 }
}

pub fn smallest_rate_that_fits(backlogs: [Backlog], buffer: i128) -> Int? {
  backlogs.filter(backlog => backlog.peak <= buffer).min_by(backlog => backlog.rate)?.rate
}

// The rest of this file is only for the proofs, and is never compiled.

// What's left waiting after these readings. Missing ticks bring nothing and serve nothing.
pub spec fn waiting(readings: [Reading], rate: Int) -> Int {
  claim result >= 0
  claim if rate >= 0 { result <= readings.size * Int.max_value() }

  last = readings.last() else return 0
  max(waiting(readings[..readings.size - 1], rate) + last.amount - rate, 0)
}

// Whether the backlog at this rate was within the buffer at every point in the stream.
pub spec fn fits(readings: [Reading], rate: Int, buffer: Int) -> Bool {
  every count in 0..=readings.size { waiting(readings[..count], rate) <= buffer }
}

pub spec fn is_backlog_of(backlog: Backlog, readings: [Reading]) -> Bool {
  backlog.current == waiting(readings, backlog.rate)
    and fits(readings, backlog.rate, backlog.peak)
    and match backlog.peak_tick {
      none => backlog.peak == 0
      some(tick) => any at in 0..readings.size {
        readings[at].tick == tick and first_reaches(readings, at, backlog.rate, backlog.peak)
      }
    }
}

spec fn first_reaches(readings: [Reading], at: Int, rate: Int, level: Int) -> Bool {
  0 <= at < readings.size
    and waiting(readings[..at + 1], rate) == level
    and every count in 0..=at { waiting(readings[..count], rate) < level }
}

// Says what fitting means without a queue: no span brings more than is served in it, plus the
// buffer.
pub spec fn absorbs_every_burst(readings: [Reading], rate: Int, buffer: Int) -> Bool {
  every to in 0..=readings.size {
    every from in 0..=to { total_of(readings[from..to]) <= rate * (to - from) + buffer }
  }
}

// How many readings had come when the queue was last empty. All that's waiting has built up since.
spec fn last_empty(readings: [Reading], rate: Int) -> Int {
  claim 0 <= result <= readings.size
  claim waiting(readings, rate) == total_of(readings[result..]) - rate * (readings.size - result)

  if waiting(readings, rate) == 0 { return readings.size }
  last_empty(readings[..readings.size - 1], rate)
}

proof fn excess_is_waiting(readings: [Reading], rate: Int, from: Int, to: Int) {
  require 0 <= from <= to <= readings.size
  claim total_of(readings[from..to]) - rate * (to - from) <= waiting(readings[..to], rate)
  decreases to

  if from < to { excess_is_waiting(readings, rate, from, to - 1) }
}

pub proof fn fitting_is_absorbing(readings: [Reading], rate: Int, buffer: Int) {
  claim fits(readings, rate, buffer) == absorbs_every_burst(readings, rate, buffer)

  prove every to in 0..=readings.size {
    if absorbs_every_burst(readings, rate, buffer) { waiting(readings[..to], rate) <= buffer }
  } by {
    spec from = last_empty(readings[..to], rate)
    prove readings[..to][from..] == readings[from..to]
  }

  prove every to in 0..=readings.size {
    every from in 0..=to {
      total_of(readings[from..to]) - rate * (to - from) <= waiting(readings[..to], rate)
    }
  } by {
    excess_is_waiting(readings, rate, from, to)
  }
}
