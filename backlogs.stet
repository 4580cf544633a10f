// Follows the backlog that would build if the stream were served at a steady rate.

must not panic

import ./stream { Reading, has_same_amounts, total_of }
import ./tally { Count, Tally }

// `current` is what's waiting after the last tick's service, and `peak` is the most that ever was.
// The peak is the burst allowance that the stream needs at this rate. `peak_tick` is when it was
// first reached, or none if nothing has ever had to wait.
pub data Backlog { rate: Int, current: i128 = 0, peak: i128 = 0, peak_tick: Int? = none }
  where rate >= 0

// The most by which a beginning of the stream has outrun a rate, and the tick when it first did. A
// backlog that's carried in by a join is raised by this much, at that tick.
pub data Surge { height: i128 = 0, tick: Int? = none }

// Keeps a surge, without the cost of working it out at every tick. Every new surge is a new peak
// too, and can be worked out from that peak until the queue next runs dry. `is_stale` says that
// there's been a peak since `noted` was brought up to date.
pub data Gauge { noted: Surge = Surge {}, is_stale: Bool = false }

pub fn Gauge.surge(self, backlog: Backlog, tally: Tally) -> Surge {
  // These are plain `require`s, here and below, so that an importer's proof can use them too.
  require 0 <= backlog.current <= backlog.peak
  require not @is_stale or tally.total <= i128.max_value() - (backlog.peak - backlog.current)
  claim result.height == @height(backlog, tally) and result.tick == @tick(backlog, tally)

  if not @is_stale { return @noted }
  drained = backlog.peak - backlog.current
  @noted.raised_to(unserved(tally.total + drained, tally.count, backlog.rate), backlog.peak_tick)
}

// Whether these amounts could have built up a backlog and a surge of this size.
pub fn is_in_range(backlog: Backlog, surge: Surge, tally: Tally) -> Bool {
  claim result == Gauge { noted: surge }.is_in_range(backlog, tally)

  most = tally.greatest_total()
  if not (0 <= backlog.current <= backlog.peak <= most and 0 <= surge.height <= most) {
    return false
  }

  // A surge that's too low for its total would let a join take a backlog above its peak.
  excess = tally.total.checked_sub(tally.count * backlog.rate) else return true
  excess <= surge.height - (backlog.peak - backlog.current)
}

// Moves a backlog to what a tick's amount and service left of it, which is negative if the queue
// ran dry. Returns whether that set a peak.
pub fn advance(edit backlog: Backlog, level: i128, tick: Int) -> Bool {
  // Service that isn't used can't be saved for later.
  backlog.current = at_least_zero(level)
  if backlog.current <= backlog.peak { return false }
  backlog.peak = backlog.current
  backlog.peak_tick = tick
  true
}

// `max` takes several times the instructions on an i128, and this runs for every rate at every
// tick.
fn at_least_zero(level: i128) -> i128 {
  claim result == max(level, 0)

  level & ~(level >> 127)
}

// Returns the backlog of one stream followed by another, given what the later one did alone.
pub fn joined(earlier: Backlog, later: Backlog, surge: Surge, tally: Tally) -> Backlog {
  require earlier.current >= 0
  require max(tally.total, surge.height) <= i128.max_value() - earlier.current

  // Until the queue first empties, what's carried in moves with the later stream's amounts. From
  // then on, the backlog is the later stream's own. So it's always the greater of those two.
  carried = unserved(earlier.current + tally.total, tally.count, earlier.rate)
  var backlog = Backlog { ..earlier, current: max(carried, later.current) }

  // These are in the order of their ticks, so the earliest of equal peaks is kept.
  backlog.raise_peak(earlier.current + surge.height, surge.tick)
  backlog.raise_peak(later.peak, later.peak_tick)
  backlog
}

// Returns the surge of one stream followed by another. `tally` is the earlier stream's.
pub fn Surge.followed_by(self, later: Surge, tally: Tally, rate: Int) -> Surge {
  require rate >= 0 and later.height >= 0 and tally.total <= i128.max_value() - later.height

  @raised_to(unserved(tally.total + later.height, tally.count, rate), later.tick)
}

fn Backlog.raise_peak(edit self, level: i128, tick: Int?) {
  if level > @peak {
    @peak = level
    @peak_tick = tick
  }
}

fn Surge.raised_to(self, height: i128, tick: Int?) -> Surge {
  if height > @height { Surge { height, tick } } else { self }
}

// Returns what's left of `total` after `count` ticks of service. It compares first, since a
// difference that's below zero might not fit in an i128.
fn unserved(total: i128, count: Count, rate: Int) -> i128 {
  require rate >= 0
  claim result == max(total - count * rate, 0)

  service = count * rate
  if total > service { total - service } else { 0 }
}

pub fn smallest_rate_that_fits(backlogs: [Backlog], buffer: i128) -> Int? {
  backlogs.filter(backlog => backlog.peak <= buffer).min_by(backlog => backlog.rate)?.rate
}

// The rest of this file is only for the proofs, and is never compiled.

// What's left waiting after these readings. Skipped ticks bring nothing and serve nothing.
pub spec fn waiting(readings: [Reading], rate: Int) -> Int {
  claim result >= 0
  claim if rate >= 0 { result <= readings.size * Int.max_value() }

  last = readings.last() else return 0
  max(waiting(readings[..readings.size - 1], rate) + last.amount - rate, 0)
}

// Whether the backlog at this rate was within the buffer at every point in the stream.
pub spec fn fits(readings: [Reading], rate: Int, buffer: Int) -> Bool {
  every count in 0..=readings.size { waiting(readings[..count], rate) <= buffer }
}

pub spec fn is_backlog_of(backlog: Backlog, readings: [Reading]) -> Bool {
  backlog.current == waiting(readings, backlog.rate)
    and fits(readings, backlog.rate, backlog.peak)
    and match backlog.peak_tick {
      none => backlog.peak == 0
      some(tick) => any at in 0..readings.size {
        readings[at].tick == tick and first_reaches(readings, at, backlog.rate, backlog.peak)
      }
    }
}

spec fn first_reaches(readings: [Reading], at: Int, rate: Int, level: Int) -> Bool {
  0 <= at < readings.size
    and waiting(readings[..at + 1], rate) == level
    and every count in 0..=at { waiting(readings[..count], rate) < level }
}

// A stream has only one backlog at each rate, whichever of its readings are estimates.
pub proof fn backlog_is_the_same(a: Backlog, b: Backlog, of_a: [Reading], of_b: [Reading]) {
  require is_backlog_of(a, of_a) and is_backlog_of(b, of_b)
  require a.rate == b.rate and has_same_amounts(of_a, of_b)
  claim a == b

  // The queues match at every point, so their peaks do too, and are first reached together.
  prove every count in 0..=of_a.size {
    waiting(of_a[..count], a.rate) == waiting(of_b[..count], a.rate)
  }
}

// Says what fitting means without a queue: no span brings more than is served in it, plus the
// buffer.
pub spec fn absorbs_every_burst(readings: [Reading], rate: Int, buffer: Int) -> Bool {
  every to in 0..=readings.size {
    every from in 0..=to { total_of(readings[from..to]) <= rate * (to - from) + buffer }
  }
}

// How many readings had come when the queue was last empty. All that's waiting has built up since.
spec fn last_empty(readings: [Reading], rate: Int) -> Int {
  claim 0 <= result <= readings.size
  claim waiting(readings, rate) == total_of(readings[result..]) - rate * (readings.size - result)

  if waiting(readings, rate) == 0 { return readings.size }
  last_empty(readings[..readings.size - 1], rate)
}

proof fn excess_is_waiting(readings: [Reading], rate: Int, from: Int, to: Int) {
  require 0 <= from <= to <= readings.size
  claim total_of(readings[from..to]) - rate * (to - from) <= waiting(readings[..to], rate)
  decreases to

  if from < to { excess_is_waiting(readings, rate, from, to - 1) }
}

pub proof fn fitting_is_absorbing(readings: [Reading], rate: Int, buffer: Int) {
  claim fits(readings, rate, buffer) == absorbs_every_burst(readings, rate, buffer)

  prove every to in 0..=readings.size {
    if absorbs_every_burst(readings, rate, buffer) { waiting(readings[..to], rate) <= buffer }
  } by {
    spec from = last_empty(readings[..to], rate)
    prove readings[..to][from..] == readings[from..to]
  }

  prove every to in 0..=readings.size {
    every from in 0..=to {
      total_of(readings[from..to]) - rate * (to - from) <= waiting(readings[..to], rate)
    }
  } by {
    excess_is_waiting(readings, rate, from, to)
  }
}

// How far the amounts were ahead of the service at the peak, if the queue hasn't run dry since.
spec fn excess_at_peak(backlog: Backlog, tally: Tally) -> Int {
  tally.total - tally.count * backlog.rate + (backlog.peak - backlog.current)
}

pub spec fn Gauge.height(self, backlog: Backlog, tally: Tally) -> Int {
  if @is_stale { max(@noted.height, max(excess_at_peak(backlog, tally), 0)) } else { @noted.height }
}

pub spec fn Gauge.tick(self, backlog: Backlog, tally: Tally) -> Int? {
  if @height(backlog, tally) > @noted.height { backlog.peak_tick } else { @noted.tick }
}

// What keeps a rate's arithmetic from overflowing. It holds even after a forged save.
pub spec fn Gauge.is_in_range(self, backlog: Backlog, tally: Tally) -> Bool {
  most = tally.count * Int.max_value()
  0 <= backlog.current <= backlog.peak <= most
    and 0 <= @noted.height <= most
    and if @is_stale {
      tally.total + (backlog.peak - backlog.current) <= most
    } else {
      excess_at_peak(backlog, tally) <= @noted.height
    }
}

pub spec fn Gauge.summarizes(self, backlog: Backlog, tally: Tally, readings: [Reading]) -> Bool {
  is_backlog_of(backlog, readings)
    and is_surge_of(@height(backlog, tally), @tick(backlog, tally), readings, backlog.rate)
}

// How far the amounts are ahead of the service, which is negative if they're behind.
spec fn excess(readings: [Reading], rate: Int) -> Int {
  claim result == total_of(readings) - readings.size * rate

  last = readings.last() else return 0
  excess(readings[..readings.size - 1], rate) + last.amount - rate
}

spec fn is_surge_of(height: Int, tick: Int?, readings: [Reading], rate: Int) -> Bool {
  every count in 0..=readings.size { excess(readings[..count], rate) <= height } and match tick {
    none => height == 0
    some(reached) => any at in 0..readings.size {
      readings[at].tick == reached and first_surges_to(readings, at, rate, height)
    }
  }
}

spec fn first_surges_to(readings: [Reading], at: Int, rate: Int, height: Int) -> Bool {
  0 <= at < readings.size
    and excess(readings[..at + 1], rate) == height
    and every count in 0..=at { excess(readings[..count], rate) < height }
}

// A backlog gains at least as much as the excess does.
proof fn waiting_keeps_up(readings: [Reading], rate: Int, from: Int, to: Int) {
  require 0 <= from <= to <= readings.size
  claim waiting(readings[..to], rate) - waiting(readings[..from], rate)
    >= excess(readings[..to], rate) - excess(readings[..from], rate)
  decreases to

  if from < to { waiting_keeps_up(readings, rate, from, to - 1) }
}

pub spec fn is_next_backlog(before: Backlog, after: Backlog, reading: Reading) -> Bool {
  after.rate == before.rate
    and after.current == max(before.current + reading.amount - before.rate, 0)
    and after.peak == max(before.peak, after.current)
    and after.peak_tick
      == if after.peak > before.peak { some(reading.tick) } else { before.peak_tick }
}

pub spec fn is_next_gauge(before: Lane, gauge: Gauge, reading: Reading) -> Bool {
  level = before.backlog.current + reading.amount - before.backlog.rate
  if level < 0 {
    return not gauge.is_stale
      and gauge.noted.height == before.height()
      and gauge.noted.tick == before.tick()
  }

  gauge.noted == before.gauge.noted
    and gauge.is_stale == (before.gauge.is_stale or level > before.backlog.peak)
}

pub proof fn backlog_carries_on(
  before: Backlog,
  after: Backlog,
  earlier: [Reading],
  reading: Reading,
) {
  require is_backlog_of(before, earlier) and is_next_backlog(before, after, reading)
  claim is_backlog_of(after, earlier + [reading])
}

proof fn surge_carries_on(
  height: Int,
  tick: Int?,
  rate: Int,
  earlier: [Reading],
  reading: Reading,
) {
  spec readings = earlier + [reading]
  spec newest = excess(earlier, rate) + reading.amount - rate

  require is_surge_of(height, tick, earlier, rate)

  claim if newest > height {
    is_surge_of(newest, reading.tick, readings, rate)
  } else {
    is_surge_of(height, tick, readings, rate)
  }

  prove every count in 0..=earlier.size { readings[..count] == earlier[..count] }
  prove if newest > height { first_surges_to(readings, earlier.size, rate, newest) }
}

// One rate's part of a tracker.
pub spec data Lane { backlog: Backlog, gauge: Gauge, tally: Tally }

pub spec fn Lane.summarizes(self, readings: [Reading]) -> Bool {
  @gauge.is_in_range(@backlog, @tally)
    and @tally.summarizes(readings)
    and @gauge.summarizes(@backlog, @tally, readings)
}

pub spec fn Lane.is_next_after(self, before: Lane, reading: Reading) -> Bool {
  is_next_backlog(before.backlog, @backlog, reading)
    and is_next_gauge(before, @gauge, reading)
    and @tally.count == before.tally.count + 1
    and @tally.total == before.tally.total + reading.amount
}

pub proof fn lane_carries_on(before: Lane, after: Lane, earlier: [Reading], reading: Reading) {
  require before.summarizes(earlier) and after.is_next_after(before, reading)

  claim after.gauge.summarizes(after.backlog, after.tally, earlier + [reading])

  backlog_carries_on(before.backlog, after.backlog, earlier, reading)
  surge_carries_on(before.height(), before.tick(), before.backlog.rate, earlier, reading)
}

proof fn waiting_after_both(first: [Reading], second: [Reading], rate: Int) {
  claim excess(first + second, rate) == excess(first, rate) + excess(second, rate)
  claim waiting(first + second, rate)
    == max(waiting(first, rate) + excess(second, rate), waiting(second, rate))
  decreases second.size

  if second.size > 0 { waiting_after_both(first, second[..second.size - 1], rate) }
}

// Says what each beginning of two joined streams leaves.
proof fn beginnings_of_both(first: [Reading], second: [Reading], rate: Int) {
  spec both = first + second

  claim every count in 0..=first.size { both[..count] == first[..count] }
  claim every count in first.size..=both.size {
    part = second[..count - first.size]
    excess(both[..count], rate) == excess(first, rate) + excess(part, rate)
      and waiting(both[..count], rate)
        == max(waiting(first, rate) + excess(part, rate), waiting(part, rate))
  }
}

pub spec fn Lane.height(self) -> Int { @gauge.height(@backlog, @tally) }

pub spec fn Lane.tick(self) -> Int? { @gauge.tick(@backlog, @tally) }

spec fn Lane.excess(self) -> Int { @tally.total - @tally.count * @backlog.rate }

pub spec fn is_joined_backlog(backlog: Backlog, earlier: Backlog, later: Lane) -> Bool {
  carried = earlier.current + later.height()
  backlog.rate == earlier.rate == later.backlog.rate
    and backlog.current == max(earlier.current + later.excess(), later.backlog.current)
    and backlog.peak == max(earlier.peak, max(carried, later.backlog.peak))
    and backlog.peak_tick
      == if backlog.peak == earlier.peak {
        earlier.peak_tick
      } else if backlog.peak == carried {
        later.tick()
      } else {
        later.backlog.peak_tick
      }
}

pub spec fn is_joined_gauge(gauge: Gauge, earlier: Lane, later: Lane) -> Bool {
  not gauge.is_stale
    and gauge.noted.height == max(earlier.height(), earlier.excess() + later.height())
    and gauge.noted.tick
      == if gauge.noted.height > earlier.height() { later.tick() } else { earlier.tick() }
}

proof fn surge_survives_join(
  gauge: Gauge,
  earlier: Lane,
  later: Lane,
  first: [Reading],
  second: [Reading],
) {
  spec rate = earlier.backlog.rate
  spec both = first + second
  spec height = gauge.noted.height

  require earlier.summarizes(first) and later.summarizes(second) and later.backlog.rate == rate
  require is_joined_gauge(gauge, earlier, later)

  claim is_surge_of(height, gauge.noted.tick, both, rate)

  beginnings_of_both(first, second, rate)
  prove earlier.excess() == excess(first, rate) <= earlier.height()

  prove every at in 0..second.size {
    if height > earlier.height() and first_surges_to(second, at, rate, later.height()) {
      first_surges_to(both, first.size + at, rate, height)
    }
  }
}

proof fn backlog_survives_join(
  backlog: Backlog,
  earlier: Backlog,
  later: Lane,
  first: [Reading],
  second: [Reading],
) {
  spec rate = earlier.rate
  spec both = first + second
  spec peak = backlog.peak
  spec carried = earlier.current + later.height()

  require is_backlog_of(earlier, first) and later.summarizes(second)
  require is_joined_backlog(backlog, earlier, later)

  claim is_backlog_of(backlog, both)

  beginnings_of_both(first, second, rate)
  waiting_after_both(first, second, rate)
  prove 0 <= earlier.current <= earlier.peak
  prove fits(both, rate, peak)

  prove every at in 0..second.size {
    if earlier.peak < peak == carried and first_surges_to(second, at, rate, later.height()) {
      first_reaches(both, first.size + at, rate, peak)
    }
  } by {
    prove every count in 0..=at {
      waiting(second[..count], rate) < waiting(second[..at + 1], rate)
    } by {
      waiting_keeps_up(second, rate, count, at + 1)
    }
  }

  prove every at in 0..second.size {
    if max(earlier.peak, carried) < peak and first_reaches(second, at, rate, peak) {
      first_reaches(both, first.size + at, rate, peak)
    }
  }
}

pub spec fn Lane.is_join_of(self, earlier: Lane, later: Lane) -> Bool {
  is_joined_backlog(@backlog, earlier.backlog, later)
    and is_joined_gauge(@gauge, earlier, later)
    and @tally.count == earlier.tally.count + later.tally.count
    and @tally.total == earlier.tally.total + later.tally.total
}

pub proof fn lane_survives_join(
  earlier: Lane,
  later: Lane,
  lane: Lane,
  first: [Reading],
  second: [Reading],
) {
  require earlier.summarizes(first) and later.summarizes(second) and lane.is_join_of(earlier, later)
  claim lane.gauge.summarizes(lane.backlog, lane.tally, first + second)

  backlog_survives_join(lane.backlog, earlier.backlog, later, first, second)
  surge_survives_join(lane.gauge, earlier, later, first, second)
}
