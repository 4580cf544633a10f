// A stream is a series of readings. The code handles one Reading at a time, and only the claims
// speak of a whole stream.

// An estimate is the caller's guess for a tick that wasn't measured.
pub data Reading { tick: Int, amount: Int, is_estimate: Bool = false }

// The rest of this file is only for the proofs, and is never compiled.

// Lets a claim range over every stream. A plain list would stop at the size that memory can hold.
pub spec data Stream { readings: List<Reading> }

pub spec fn total_of(readings: [Reading]) -> Int { readings.sum(reading => reading.amount) }

pub spec fn estimates_in(readings: [Reading]) -> Int {
  readings.count(reading => reading.is_estimate)
}

pub spec fn is_in_order(readings: [Reading]) -> Bool {
  every later in 0..readings.size {
    every earlier in 0..later { readings[earlier].tick < readings[later].tick }
  }
}

// Whether `duration` readings begin at position `from`, all measured and with no tick skipped.
pub spec fn is_complete(readings: [Reading], from: Int, duration: Int) -> Bool {
  0 <= from < from + duration <= readings.size
    and every at in from..from + duration { readings[at].tick == readings[from].tick + (at - from) }
    and every at in from..from + duration { not readings[at].is_estimate }
}

pub spec fn ends_measured(readings: [Reading]) -> Bool {
  readings.last() is some(last) and not last.is_estimate
}

// Whether the seam between two streams keeps every complete window of up to `longest` ticks on one
// side. That can be so even if no tick is skipped between them.
pub spec fn no_window_crosses(earlier: [Reading], later: [Reading], longest: Int) -> Bool {
  longest <= 1
    or not ends_measured(earlier)
    or later.size == 0
    or earlier[earlier.size - 1].tick + 1 < later[0].tick
}

// How many ticks have no measured amount, from the first to the last with both included.
pub spec fn unmeasured_ticks(readings: [Reading]) -> Int {
  (some(first), some(last)) = (readings.first(), readings.last()) else return 0
  last.tick - first.tick + 1 - readings.count(reading => not reading.is_estimate)
}

pub spec fn as_ordinary(readings: [Reading]) -> [Reading] {
  readings.map(reading => Reading { ..reading, is_estimate: false })
}

// Whether two streams differ only in which of their readings are estimates.
pub spec fn has_same_amounts(a: [Reading], b: [Reading]) -> Bool {
  a.size == b.size
    and every at in 0..a.size { a[at].tick == b[at].tick and a[at].amount == b[at].amount }
}

// No two readings share a tick, so there are too few for their 64-bit amounts to overflow an i128.
pub proof fn size_is_limited(readings: [Reading]) {
  require is_in_order(readings)
  claim if readings.last() is some(last) { readings.size <= last.tick - Int.min_value() + 1 }
  claim readings.size <= 1 << 64
  decreases readings.size

  if readings.size > 0 { size_is_limited(readings[..readings.size - 1]) }
}

pub proof fn total_is_limited(readings: [Reading]) {
  claim readings.size * Int.min_value() <= total_of(readings) <= readings.size * Int.max_value()
}
