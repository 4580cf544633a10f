// Counts a stream's amounts and adds them up. That's the same at every rate, so it's kept once.

must not panic

import ./stream { Reading, total_of }

// No two amounts share a tick.
pub type Count = i128 where 0 <= it <= 1 << 64

// How many amounts a stream has had, and what they add up to.
pub data Tally { count: Count = 0, total: i128 = 0 }

// Whether there could be this many amounts, with this total, from `first_tick` to `last_tick`.
pub fn Tally.could_span(self, first_tick: Int?, last_tick: Int?) -> Bool {
  claim result == @is_within_span(first_tick, last_tick)

  has_room = match (first_tick, last_tick) {
    (none, none) => @count == 0
    (some(first), some(last)) => 1 <= @count <= i128(last) - first + 1
    else => false
  }

  has_room and @count * Int.min_value() <= @total <= @greatest_total()
}

pub fn Tally.greatest_total(self) -> i128 { @count * Int.max_value() }

// The rest of this file is only for the proofs, and is never compiled.

// What `could_span` tests.
pub spec fn Tally.is_within_span(self, first_tick: Int?, last_tick: Int?) -> Bool {
  @count * Int.min_value() <= @total <= @count * Int.max_value() and match (first_tick, last_tick) {
    (none, none) => @count == 0
    (some(first), some(last)) => 1 <= @count <= last - first + 1
    else => false
  }
}

pub spec fn Tally.summarizes(self, readings: [Reading]) -> Bool {
  @count == readings.size and @total == total_of(readings)
}

// How far the amounts are ahead of the service, which is negative if they're behind.
pub spec fn Tally.excess(self, rate: Int) -> Int { @total - @count * rate }
