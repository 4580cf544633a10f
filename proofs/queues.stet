// Proves that a queue still summarizes its stream after one more reading, or a join.

part of queues

pub proof fn queue_carries_on(
  before: Queue,
  after: Queue,
  tally: Tally,
  earlier: [Reading],
  reading: Reading,
) {
  require before.summarizes(earlier) and tally.summarizes(earlier)
  require after.is_next_after(before, tally, reading)
  claim after.summarizes(earlier + [reading])

  backlog_carries_on(before.backlog, after.backlog, earlier, reading)
  surge_carries_on(before.surge, after.surge, before.backlog.rate, earlier, reading)
}

proof fn backlog_carries_on(before: Backlog, after: Backlog, earlier: [Reading], reading: Reading) {
  require is_backlog_of(before, earlier) and is_next_backlog(before, after, reading)
  claim is_backlog_of(after, earlier + [reading])
}

proof fn surge_carries_on(
  before: Surge,
  after: Surge,
  rate: Int,
  earlier: [Reading],
  reading: Reading,
) {
  spec readings = earlier + [reading]
  spec newest = excess(earlier, rate) + reading.amount - rate

  require is_surge_of(before, earlier, rate)
    and is_raised_surge(before, after, newest, reading.tick)

  claim is_surge_of(after, readings, rate)

  prove if newest > before.height { first_surges_to(readings, earlier.size, rate, newest) }
}

pub proof fn queue_survives_join(
  earlier: Queue,
  later: Queue,
  joined: Queue,
  tally: Tally,
  later_tally: Tally,
  first: [Reading],
  second: [Reading],
) {
  require earlier.summarizes(first) and tally.summarizes(first)
  require later.summarizes(second) and later_tally.summarizes(second)
  require joined.is_join_of(earlier, later, tally, later_tally)
  claim joined.summarizes(first + second)

  backlog_survives_join(joined.backlog, earlier.backlog, later, later_tally, first, second)
  surge_survives_join(joined.surge, earlier.surge, later.surge, earlier.backlog.rate, first, second)
}

proof fn backlog_survives_join(
  backlog: Backlog,
  earlier: Backlog,
  later: Queue,
  later_tally: Tally,
  first: [Reading],
  second: [Reading],
) {
  spec rate = earlier.rate
  spec both = first + second
  spec peak = backlog.peak
  spec carried = earlier.current + later.surge.height

  require is_backlog_of(earlier, first) and later.summarizes(second)
  require later_tally.summarizes(second) and is_joined_backlog(backlog, earlier, later, later_tally)

  claim is_backlog_of(backlog, both)

  beginnings_of_both(first, second, rate)
  waiting_after_both(first, second, rate)
  prove 0 <= earlier.current <= earlier.peak
  prove fits(both, rate, peak)

  prove every at in 0..second.size {
    if earlier.peak < peak == carried and first_surges_to(second, at, rate, later.surge.height) {
      first_reaches(both, first.size + at, rate, peak)
    }
  } by {
    prove every count in 0..=at {
      waiting(second[..count], rate) < waiting(second[..at + 1], rate)
    } by {
      waiting_keeps_up(second, rate, count, at + 1)
    }
  }

  prove every at in 0..second.size {
    if max(earlier.peak, carried) < peak and first_reaches(second, at, rate, peak) {
      first_reaches(both, first.size + at, rate, peak)
    }
  }
}

proof fn surge_survives_join(
  surge: Surge,
  earlier: Surge,
  later: Surge,
  rate: Int,
  first: [Reading],
  second: [Reading],
) {
  spec both = first + second

  require is_surge_of(earlier, first, rate) and is_surge_of(later, second, rate)
  require is_raised_surge(earlier, surge, excess(first, rate) + later.height, later.tick)

  claim is_surge_of(surge, both, rate)

  beginnings_of_both(first, second, rate)
  prove excess(first, rate) <= earlier.height

  prove every at in 0..second.size {
    if surge.height > earlier.height and first_surges_to(second, at, rate, later.height) {
      first_surges_to(both, first.size + at, rate, surge.height)
    }
  }
}

// Says what each beginning of two joined streams leaves.
proof fn beginnings_of_both(first: [Reading], second: [Reading], rate: Int) {
  spec both = first + second

  claim every count in 0..=first.size { both[..count] == first[..count] }
  claim every count in first.size..=both.size {
    part = second[..count - first.size]
    excess(both[..count], rate) == excess(first, rate) + excess(part, rate)
      and waiting(both[..count], rate)
        == max(waiting(first, rate) + excess(part, rate), waiting(part, rate))
  }
}

proof fn waiting_after_both(first: [Reading], second: [Reading], rate: Int) {
  claim excess(first + second, rate) == excess(first, rate) + excess(second, rate)
  claim waiting(first + second, rate)
    == max(waiting(first, rate) + excess(second, rate), waiting(second, rate))
  decreases second.size

  if second.size > 0 { waiting_after_both(first, second[..second.size - 1], rate) }
}

// A backlog gains at least as much as the excess does.
proof fn waiting_keeps_up(readings: [Reading], rate: Int, from: Int, to: Int) {
  require 0 <= from <= to <= readings.size
  claim waiting(readings[..to], rate) - waiting(readings[..from], rate)
    >= excess(readings[..to], rate) - excess(readings[..from], rate)
  decreases to

  if from < to { waiting_keeps_up(readings, rate, from, to - 1) }
}
