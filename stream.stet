// The terms in which the claims describe a whole stream. The code never stores one.

pub data Reading { tick: Int, amount: Int }

pub spec fn total_of(readings: [Reading]) -> Int { readings.sum(reading => reading.amount) }

pub spec fn is_in_order(readings: [Reading]) -> Bool {
  every later in 0..readings.size {
    every earlier in 0..later { readings[earlier].tick < readings[later].tick }
  }
}

// Whether `duration` readings begin at position `from`, with no tick missing between them.
pub spec fn is_complete(readings: [Reading], from: Int, duration: Int) -> Bool {
  0 <= from < from + duration <= readings.size
    and every at in from..from + duration { readings[at].tick == readings[from].tick + (at - from) }
}

// No two readings share a tick, so there are too few for their 64-bit amounts to overflow an i128.
pub proof fn size_is_limited(readings: [Reading]) {
  require is_in_order(readings)
  claim if readings.last() is some(last) { readings.size <= last.tick - Int.min_value() + 1 }
  claim readings.size <= 1 << 64
  decreases readings.size

  if readings.size > 0 { size_is_limited(readings[..readings.size - 1]) }
}

pub proof fn total_is_limited(readings: [Reading]) {
  claim readings.size * Int.min_value() <= total_of(readings) <= readings.size * Int.max_value()
}
