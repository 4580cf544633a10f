// Lemmas about what a backlog means. None depends on how one is worked out.

part of backlogs

// A stream has only one backlog at each rate, whichever of its readings are estimates.
pub proof fn backlog_is_the_same(a: Backlog, b: Backlog, of_a: [Reading], of_b: [Reading]) {
  require is_backlog_of(a, of_a) and is_backlog_of(b, of_b)
  require a.rate == b.rate and has_same_amounts(of_a, of_b)
  claim a == b

  // The queues match at every point, so their peaks do too, and are first reached together.
  prove every count in 0..=of_a.size {
    waiting(of_a[..count], a.rate) == waiting(of_b[..count], a.rate)
  }
}

pub proof fn fitting_is_absorbing(readings: [Reading], rate: Int, buffer: Int) {
  claim fits(readings, rate, buffer) == absorbs_every_burst(readings, rate, buffer)

  prove every to in 0..=readings.size {
    if absorbs_every_burst(readings, rate, buffer) { waiting(readings[..to], rate) <= buffer }
  } by {
    spec from = last_empty(readings[..to], rate)
    prove readings[..to][from..] == readings[from..to]
  }

  prove every to in 0..=readings.size {
    every from in 0..=to {
      total_of(readings[from..to]) - rate * (to - from) <= waiting(readings[..to], rate)
    }
  } by {
    excess_is_waiting(readings, rate, from, to)
  }
}

// How many readings had come when the queue was last empty. All that's waiting has built up since.
spec fn last_empty(readings: [Reading], rate: Int) -> Int {
  claim 0 <= result <= readings.size
  claim waiting(readings, rate) == total_of(readings[result..]) - rate * (readings.size - result)

  if waiting(readings, rate) == 0 { return readings.size }
  last_empty(readings[..readings.size - 1], rate)
}

proof fn excess_is_waiting(readings: [Reading], rate: Int, from: Int, to: Int) {
  require 0 <= from <= to <= readings.size
  claim total_of(readings[from..to]) - rate * (to - from) <= waiting(readings[..to], rate)
  decreases to

  if from < to { excess_is_waiting(readings, rate, from, to - 1) }
}
