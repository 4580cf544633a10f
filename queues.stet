// A Queue is all that's known of a stream at one rate. It's what is saved, what is joined, and what
// the proofs speak of. The other types relate to it like this:
// - A Backlog is the half of a queue that callers see (backlogs.stet).
// - A Surge is the other half, which only a join needs.
// - A Tally has the stream's count and total, which all of its queues share (tally.stet).
// - A Gauge is how a tracker holds a surge, to keep `add` fast (tracker/gauges.stet).
//
// A tracker has no list of queues, since its list of backlogs is a public field. It keeps the
// gauges in a second list, and `Tracker.read_queue` puts a queue together from the two.

must not panic

import ./backlogs { Backlog, first_reaches, fits, is_backlog_of, waiting }
import ./stream { Reading, total_of }
import ./tally { Count, Tally }

part proofs/queues

pub data Queue { backlog: Backlog, surge: Surge }

// The most by which a beginning of the stream has outrun a rate, and the tick when it first did. A
// backlog that's carried in by a join is raised by this much, at that tick.
pub data Surge { height: i128 = 0, tick: Int? = none }

// Whether these amounts could have built up a backlog and a surge of this size.
pub fn Queue.could_come_from(self, tally: Tally) -> Bool {
  claim result == @is_within_tally(tally)

  most = tally.greatest_total()
  if not (0 <= @backlog.current <= @backlog.peak <= most and 0 <= @surge.height <= most) {
    return false
  }

  // A surge that's too low for its total would let a join take a backlog above its peak.
  excess = tally.total.checked_sub(tally.count * @backlog.rate) else return true
  excess <= @surge.height - (@backlog.peak - @backlog.current)
}

// Returns the queue of one stream followed by another, given what each did alone.
// It's `inline` so that a join doesn't copy three queues for each rate.
pub inline fn Queue.followed_by(self, later: Queue, tally: Tally, later_tally: Tally) -> Queue {
  // These are plain `require`s, so that an importer's proof can use them too.
  require @backlog.current >= 0 and later.surge.height >= 0
  require max(later_tally.total, later.surge.height) <= i128.max_value() - @backlog.current
  require tally.total <= i128.max_value() - later.surge.height
  claim if later.backlog.rate == @backlog.rate
      and later.backlog.current >= 0
      and @surge.height >= 0 {
    result.is_join_of(self, later, tally, later_tally)
  }

  height = unserved(tally.total + later.surge.height, tally.count, @backlog.rate)
  surge = @surge.raised_to(height, later.surge.tick)

  // Until the queue first empties, what's carried in moves with the later stream's amounts. From
  // then on, the backlog is the later stream's own. So it's always the greater of those two.
  carried = unserved(@backlog.current + later_tally.total, later_tally.count, @backlog.rate)
  var backlog = Backlog { ..@backlog, current: max(carried, later.backlog.current) }

  // These are in the order of their ticks, so the earliest of equal peaks is kept.
  raise_peak(edit backlog, @backlog.current + later.surge.height, later.surge.tick)
  raise_peak(edit backlog, later.backlog.peak, later.backlog.peak_tick)
  Queue { backlog, surge }
}

fn raise_peak(edit backlog: Backlog, level: i128, tick: Int?) {
  if level > backlog.peak {
    backlog.peak = level
    backlog.peak_tick = tick
  }
}

pub fn Surge.raised_to(self, height: i128, tick: Int?) -> Surge {
  if height > @height { Surge { height, tick } } else { self }
}

// Returns what's left of `total` after `count` ticks of service. It compares first, since a
// difference that's below zero might not fit in an i128.
pub fn unserved(total: i128, count: Count, rate: Int) -> i128 {
  require rate >= 0
  claim result == max(total - count * rate, 0)

  service = count * rate
  if total > service { total - service } else { 0 }
}

// The rest of this file is only for the proofs, and is never compiled.

// Whether this is the queue that these readings would have made.
pub spec fn Queue.summarizes(self, readings: [Reading]) -> Bool {
  is_backlog_of(@backlog, readings) and is_surge_of(@surge, readings, @backlog.rate)
}

spec fn is_surge_of(surge: Surge, readings: [Reading], rate: Int) -> Bool {
  every count in 0..=readings.size { excess(readings[..count], rate) <= surge.height }
    and match surge.tick {
      none => surge.height == 0
      some(reached) => any at in 0..readings.size {
        readings[at].tick == reached and first_surges_to(readings, at, rate, surge.height)
      }
    }
}

spec fn first_surges_to(readings: [Reading], at: Int, rate: Int, height: Int) -> Bool {
  0 <= at < readings.size
    and excess(readings[..at + 1], rate) == height
    and every count in 0..=at { excess(readings[..count], rate) < height }
}

// How far the amounts are ahead of the service, which is negative if they're behind.
spec fn excess(readings: [Reading], rate: Int) -> Int {
  claim result == total_of(readings) - readings.size * rate

  last = readings.last() else return 0
  excess(readings[..readings.size - 1], rate) + last.amount - rate
}

// What `could_come_from` tests.
spec fn Queue.is_within_tally(self, tally: Tally) -> Bool {
  most = tally.count * Int.max_value()
  0 <= @backlog.current <= @backlog.peak <= most
    and 0 <= @surge.height <= most
    and tally.excess(@backlog.rate) + (@backlog.peak - @backlog.current) <= @surge.height
}

// Whether this is what one more reading makes of `before`. `tally` doesn't count that reading.
pub spec fn Queue.is_next_after(self, before: Queue, tally: Tally, reading: Reading) -> Bool {
  rate = before.backlog.rate
  is_next_backlog(before.backlog, @backlog, reading)
    and is_raised_surge(
      before.surge,
      @surge,
      tally.excess(rate) + reading.amount - rate,
      reading.tick,
    )
}

spec fn is_next_backlog(before: Backlog, after: Backlog, reading: Reading) -> Bool {
  after.rate == before.rate
    and after.current == max(before.current + reading.amount - before.rate, 0)
    and after.peak == max(before.peak, after.current)
    and after.peak_tick
      == if after.peak > before.peak { some(reading.tick) } else { before.peak_tick }
}

spec fn is_raised_surge(before: Surge, after: Surge, height: Int, tick: Int?) -> Bool {
  after.height == max(before.height, height)
    and after.tick == if height > before.height { tick } else { before.tick }
}

// Whether this is what a join makes of two queues. `tally` is the earlier one's.
pub spec fn Queue.is_join_of(
  self,
  earlier: Queue,
  later: Queue,
  tally: Tally,
  later_tally: Tally,
) -> Bool {
  height = tally.excess(earlier.backlog.rate) + later.surge.height
  is_joined_backlog(@backlog, earlier.backlog, later, later_tally)
    and is_raised_surge(earlier.surge, @surge, height, later.surge.tick)
}

spec fn is_joined_backlog(
  backlog: Backlog,
  earlier: Backlog,
  later: Queue,
  later_tally: Tally,
) -> Bool {
  carried = earlier.current + later.surge.height
  backlog.rate == earlier.rate == later.backlog.rate
    and backlog.current
      == max(earlier.current + later_tally.excess(earlier.rate), later.backlog.current)
    and backlog.peak == max(earlier.peak, max(carried, later.backlog.peak))
    and backlog.peak_tick
      == if backlog.peak == earlier.peak {
        earlier.peak_tick
      } else if backlog.peak == carried {
        later.surge.tick
      } else {
        later.backlog.peak_tick
      }
}
