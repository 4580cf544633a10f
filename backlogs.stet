// Follows the backlog that would build if the stream were served at a steady rate.

must not panic

import ./stream { Reading, has_same_amounts, total_of }
import ./tally { Count, Tally }

// `current` is what's waiting after the last tick's service, and `peak` is the most that ever was.
// The peak is the burst allowance that the stream needs at this rate. `peak_tick` is when it was
// first reached, or none if nothing has ever had to wait.
pub data Backlog { rate: Int, current: i128 = 0, peak: i128 = 0, peak_tick: Int? = none }
  where rate >= 0

// The most by which a beginning of the stream has outrun a rate, and the tick when it first did. A
// backlog that's carried in by a join is raised by this much, at that tick.
pub data Surge { height: i128 = 0, tick: Int? = none }

// All that's known of a stream at one rate.
pub data Queue { backlog: Backlog, surge: Surge }

// Whether these amounts could have built up a backlog and a surge of this size.
pub fn Queue.could_come_from(self, tally: Tally) -> Bool {
  claim result == @is_within_tally(tally)

  most = tally.greatest_total()
  if not (0 <= @backlog.current <= @backlog.peak <= most and 0 <= @surge.height <= most) {
    return false
  }

  // A surge that's too low for its total would let a join take a backlog above its peak.
  excess = tally.total.checked_sub(tally.count * @backlog.rate) else return true
  excess <= @surge.height - (@backlog.peak - @backlog.current)
}

// Returns the queue of one stream followed by another, given what each did alone.
// It's `inline` so that a join doesn't copy three queues for each rate.
pub inline fn Queue.followed_by(self, later: Queue, tally: Tally, later_tally: Tally) -> Queue {
  // These are plain `require`s, so that an importer's proof can use them too.
  require @backlog.current >= 0 and later.surge.height >= 0
  require max(later_tally.total, later.surge.height) <= i128.max_value() - @backlog.current
  require tally.total <= i128.max_value() - later.surge.height
  claim if later.backlog.rate == @backlog.rate
      and later.backlog.current >= 0
      and @surge.height >= 0 {
    result.is_join_of(self, later, tally, later_tally)
  }

  height = unserved(tally.total + later.surge.height, tally.count, @backlog.rate)
  surge = @surge.raised_to(height, later.surge.tick)

  // Until the queue first empties, what's carried in moves with the later stream's amounts. From
  // then on, the backlog is the later stream's own. So it's always the greater of those two.
  carried = unserved(@backlog.current + later_tally.total, later_tally.count, @backlog.rate)
  var backlog = Backlog { ..@backlog, current: max(carried, later.backlog.current) }

  // These are in the order of their ticks, so the earliest of equal peaks is kept.
  backlog.raise_peak(@backlog.current + later.surge.height, later.surge.tick)
  backlog.raise_peak(later.backlog.peak, later.backlog.peak_tick)
  Queue { backlog, surge }
}

fn Backlog.raise_peak(edit self, level: i128, tick: Int?) {
  if level > @peak {
    @peak = level
    @peak_tick = tick
  }
}

pub fn Surge.raised_to(self, height: i128, tick: Int?) -> Surge {
  if height > @height { Surge { height, tick } } else { self }
}

// Returns what's left of `total` after `count` ticks of service. It compares first, since a
// difference that's below zero might not fit in an i128.
pub fn unserved(total: i128, count: Count, rate: Int) -> i128 {
  require rate >= 0
  claim result == max(total - count * rate, 0)

  service = count * rate
  if total > service { total - service } else { 0 }
}

pub fn smallest_rate_that_fits(backlogs: [Backlog], buffer: i128) -> Int? {
  backlogs.filter(backlog => backlog.peak <= buffer).min_by(backlog => backlog.rate)?.rate
}

pub fn have_same_rates(backlogs: [Backlog], others: [Backlog]) -> Bool {
  claim result == (rates_of(backlogs) == rates_of(others))

  if backlogs.size != others.size { return false }
  for at, backlog in backlogs {
    prove rates_of(backlogs)[at] == backlog.rate and rates_of(others)[at] == others[at].rate
    if backlog.rate != others[at].rate { return false }
  }

  true
}

// The rest of this file is only for the proofs, and is never compiled.

pub spec fn rates_of(backlogs: [Backlog]) -> [Int] { backlogs.map(backlog => backlog.rate) }

// What's left waiting after these readings. Skipped ticks bring nothing and serve nothing.
pub spec fn waiting(readings: [Reading], rate: Int) -> Int {
  claim result >= 0
  claim if rate >= 0 { result <= readings.size * Int.max_value() }

  last = readings.last() else return 0
  max(waiting(readings[..readings.size - 1], rate) + last.amount - rate, 0)
}

// Whether the backlog at this rate was within the buffer at every point in the stream.
pub spec fn fits(readings: [Reading], rate: Int, buffer: Int) -> Bool {
  every count in 0..=readings.size { waiting(readings[..count], rate) <= buffer }
}

pub spec fn is_backlog_of(backlog: Backlog, readings: [Reading]) -> Bool {
  backlog.current == waiting(readings, backlog.rate)
    and fits(readings, backlog.rate, backlog.peak)
    and match backlog.peak_tick {
      none => backlog.peak == 0
      some(tick) => any at in 0..readings.size {
        readings[at].tick == tick and first_reaches(readings, at, backlog.rate, backlog.peak)
      }
    }
}

spec fn first_reaches(readings: [Reading], at: Int, rate: Int, level: Int) -> Bool {
  0 <= at < readings.size
    and waiting(readings[..at + 1], rate) == level
    and every count in 0..=at { waiting(readings[..count], rate) < level }
}

// A stream has only one backlog at each rate, whichever of its readings are estimates.
pub proof fn backlog_is_the_same(a: Backlog, b: Backlog, of_a: [Reading], of_b: [Reading]) {
  require is_backlog_of(a, of_a) and is_backlog_of(b, of_b)
  require a.rate == b.rate and has_same_amounts(of_a, of_b)
  claim a == b

  // The queues match at every point, so their peaks do too, and are first reached together.
  prove every count in 0..=of_a.size {
    waiting(of_a[..count], a.rate) == waiting(of_b[..count], a.rate)
  }
}

// Says what fitting means without a queue: no span brings more than is served in it, plus the
// buffer.
pub spec fn absorbs_every_burst(readings: [Reading], rate: Int, buffer: Int) -> Bool {
  every to in 0..=readings.size {
    every from in 0..=to { total_of(readings[from..to]) <= rate * (to - from) + buffer }
  }
}

// How many readings had come when the queue was last empty. All that's waiting has built up since.
spec fn last_empty(readings: [Reading], rate: Int) -> Int {
  claim 0 <= result <= readings.size
  claim waiting(readings, rate) == total_of(readings[result..]) - rate * (readings.size - result)

  if waiting(readings, rate) == 0 { return readings.size }
  last_empty(readings[..readings.size - 1], rate)
}

proof fn excess_is_waiting(readings: [Reading], rate: Int, from: Int, to: Int) {
  require 0 <= from <= to <= readings.size
  claim total_of(readings[from..to]) - rate * (to - from) <= waiting(readings[..to], rate)
  decreases to

  if from < to { excess_is_waiting(readings, rate, from, to - 1) }
}

pub proof fn fitting_is_absorbing(readings: [Reading], rate: Int, buffer: Int) {
  claim fits(readings, rate, buffer) == absorbs_every_burst(readings, rate, buffer)

  prove every to in 0..=readings.size {
    if absorbs_every_burst(readings, rate, buffer) { waiting(readings[..to], rate) <= buffer }
  } by {
    spec from = last_empty(readings[..to], rate)
    prove readings[..to][from..] == readings[from..to]
  }

  prove every to in 0..=readings.size {
    every from in 0..=to {
      total_of(readings[from..to]) - rate * (to - from) <= waiting(readings[..to], rate)
    }
  } by {
    excess_is_waiting(readings, rate, from, to)
  }
}

pub spec fn Queue.is_within_tally(self, tally: Tally) -> Bool {
  most = tally.count * Int.max_value()
  0 <= @backlog.current <= @backlog.peak <= most
    and 0 <= @surge.height <= most
    and tally.excess(@backlog.rate) + (@backlog.peak - @backlog.current) <= @surge.height
}

// Whether this is the queue that these readings would have made.
pub spec fn Queue.summarizes(self, readings: [Reading]) -> Bool {
  is_backlog_of(@backlog, readings) and is_surge_of(@surge, readings, @backlog.rate)
}

// How far the amounts are ahead of the service, which is negative if they're behind.
spec fn excess(readings: [Reading], rate: Int) -> Int {
  claim result == total_of(readings) - readings.size * rate

  last = readings.last() else return 0
  excess(readings[..readings.size - 1], rate) + last.amount - rate
}

spec fn is_surge_of(surge: Surge, readings: [Reading], rate: Int) -> Bool {
  every count in 0..=readings.size { excess(readings[..count], rate) <= surge.height }
    and match surge.tick {
      none => surge.height == 0
      some(reached) => any at in 0..readings.size {
        readings[at].tick == reached and first_surges_to(readings, at, rate, surge.height)
      }
    }
}

spec fn first_surges_to(readings: [Reading], at: Int, rate: Int, height: Int) -> Bool {
  0 <= at < readings.size
    and excess(readings[..at + 1], rate) == height
    and every count in 0..=at { excess(readings[..count], rate) < height }
}

// A backlog gains at least as much as the excess does.
proof fn waiting_keeps_up(readings: [Reading], rate: Int, from: Int, to: Int) {
  require 0 <= from <= to <= readings.size
  claim waiting(readings[..to], rate) - waiting(readings[..from], rate)
    >= excess(readings[..to], rate) - excess(readings[..from], rate)
  decreases to

  if from < to { waiting_keeps_up(readings, rate, from, to - 1) }
}

spec fn is_next_backlog(before: Backlog, after: Backlog, reading: Reading) -> Bool {
  after.rate == before.rate
    and after.current == max(before.current + reading.amount - before.rate, 0)
    and after.peak == max(before.peak, after.current)
    and after.peak_tick
      == if after.peak > before.peak { some(reading.tick) } else { before.peak_tick }
}

// Whether this is what one more reading makes of `before`. `tally` doesn't count that reading.
pub spec fn Queue.is_next_after(self, before: Queue, tally: Tally, reading: Reading) -> Bool {
  rate = before.backlog.rate
  is_next_backlog(before.backlog, @backlog, reading)
    and is_raised_surge(
      before.surge,
      @surge,
      tally.excess(rate) + reading.amount - rate,
      reading.tick,
    )
}

spec fn is_raised_surge(before: Surge, after: Surge, height: Int, tick: Int?) -> Bool {
  after.height == max(before.height, height)
    and after.tick == if height > before.height { tick } else { before.tick }
}

proof fn backlog_carries_on(before: Backlog, after: Backlog, earlier: [Reading], reading: Reading) {
  require is_backlog_of(before, earlier) and is_next_backlog(before, after, reading)
  claim is_backlog_of(after, earlier + [reading])
}

proof fn surge_carries_on(
  before: Surge,
  after: Surge,
  rate: Int,
  earlier: [Reading],
  reading: Reading,
) {
  spec readings = earlier + [reading]
  spec newest = excess(earlier, rate) + reading.amount - rate

  require is_surge_of(before, earlier, rate)
    and is_raised_surge(before, after, newest, reading.tick)

  claim is_surge_of(after, readings, rate)

  prove every count in 0..=earlier.size { readings[..count] == earlier[..count] }
  prove if newest > before.height { first_surges_to(readings, earlier.size, rate, newest) }
}

pub proof fn queue_carries_on(
  before: Queue,
  after: Queue,
  tally: Tally,
  earlier: [Reading],
  reading: Reading,
) {
  require before.summarizes(earlier) and tally.summarizes(earlier)
  require after.is_next_after(before, tally, reading)
  claim after.summarizes(earlier + [reading])

  backlog_carries_on(before.backlog, after.backlog, earlier, reading)
  surge_carries_on(before.surge, after.surge, before.backlog.rate, earlier, reading)
}

proof fn waiting_after_both(first: [Reading], second: [Reading], rate: Int) {
  claim excess(first + second, rate) == excess(first, rate) + excess(second, rate)
  claim waiting(first + second, rate)
    == max(waiting(first, rate) + excess(second, rate), waiting(second, rate))
  decreases second.size

  if second.size > 0 { waiting_after_both(first, second[..second.size - 1], rate) }
}

// Says what each beginning of two joined streams leaves.
proof fn beginnings_of_both(first: [Reading], second: [Reading], rate: Int) {
  spec both = first + second

  claim every count in 0..=first.size { both[..count] == first[..count] }
  claim every count in first.size..=both.size {
    part = second[..count - first.size]
    excess(both[..count], rate) == excess(first, rate) + excess(part, rate)
      and waiting(both[..count], rate)
        == max(waiting(first, rate) + excess(part, rate), waiting(part, rate))
  }
}

spec fn is_joined_backlog(
  backlog: Backlog,
  earlier: Backlog,
  later: Queue,
  later_tally: Tally,
) -> Bool {
  carried = earlier.current + later.surge.height
  backlog.rate == earlier.rate == later.backlog.rate
    and backlog.current
      == max(earlier.current + later_tally.excess(earlier.rate), later.backlog.current)
    and backlog.peak == max(earlier.peak, max(carried, later.backlog.peak))
    and backlog.peak_tick
      == if backlog.peak == earlier.peak {
        earlier.peak_tick
      } else if backlog.peak == carried {
        later.surge.tick
      } else {
        later.backlog.peak_tick
      }
}

proof fn surge_survives_join(
  surge: Surge,
  earlier: Surge,
  later: Surge,
  rate: Int,
  first: [Reading],
  second: [Reading],
) {
  spec both = first + second

  require is_surge_of(earlier, first, rate) and is_surge_of(later, second, rate)
  require is_raised_surge(earlier, surge, excess(first, rate) + later.height, later.tick)

  claim is_surge_of(surge, both, rate)

  beginnings_of_both(first, second, rate)
  prove excess(first, rate) <= earlier.height

  prove every at in 0..second.size {
    if surge.height > earlier.height and first_surges_to(second, at, rate, later.height) {
      first_surges_to(both, first.size + at, rate, surge.height)
    }
  }
}

proof fn backlog_survives_join(
  backlog: Backlog,
  earlier: Backlog,
  later: Queue,
  later_tally: Tally,
  first: [Reading],
  second: [Reading],
) {
  spec rate = earlier.rate
  spec both = first + second
  spec peak = backlog.peak
  spec carried = earlier.current + later.surge.height

  require is_backlog_of(earlier, first) and later.summarizes(second)
  require later_tally.summarizes(second) and is_joined_backlog(backlog, earlier, later, later_tally)

  claim is_backlog_of(backlog, both)

  beginnings_of_both(first, second, rate)
  waiting_after_both(first, second, rate)
  prove 0 <= earlier.current <= earlier.peak
  prove fits(both, rate, peak)

  prove every at in 0..second.size {
    if earlier.peak < peak == carried and first_surges_to(second, at, rate, later.surge.height) {
      first_reaches(both, first.size + at, rate, peak)
    }
  } by {
    prove every count in 0..=at {
      waiting(second[..count], rate) < waiting(second[..at + 1], rate)
    } by {
      waiting_keeps_up(second, rate, count, at + 1)
    }
  }

  prove every at in 0..second.size {
    if max(earlier.peak, carried) < peak and first_reaches(second, at, rate, peak) {
      first_reaches(both, first.size + at, rate, peak)
    }
  }
}

// Whether this is what a join makes of two queues. `tally` is the earlier one's.
pub spec fn Queue.is_join_of(
  self,
  earlier: Queue,
  later: Queue,
  tally: Tally,
  later_tally: Tally,
) -> Bool {
  height = tally.excess(earlier.backlog.rate) + later.surge.height
  is_joined_backlog(@backlog, earlier.backlog, later, later_tally)
    and is_raised_surge(earlier.surge, @surge, height, later.surge.tick)
}

pub proof fn queue_survives_join(
  earlier: Queue,
  later: Queue,
  joined: Queue,
  tally: Tally,
  later_tally: Tally,
  first: [Reading],
  second: [Reading],
) {
  require earlier.summarizes(first) and tally.summarizes(first)
  require later.summarizes(second) and later_tally.summarizes(second)
  require joined.is_join_of(earlier, later, tally, later_tally)
  claim joined.summarizes(first + second)

  backlog_survives_join(joined.backlog, earlier.backlog, later, later_tally, first, second)
  surge_survives_join(joined.surge, earlier.surge, later.surge, earlier.backlog.rate, first, second)
}
