// Proves a tracker's claims from those of its records and its queues.

part of sustained

proof fn tracker_carries_on(before: Tracker, after: Tracker, earlier: [Reading], reading: Reading) {
  spec readings = earlier + [reading]

  require before.summarizes(earlier)
    and not (before.last_tick is some(last) and reading.tick <= last)
  require after.first_tick == (before.first_tick else reading.tick)
    and after.last_tick == reading.tick
  require after.tally.summarizes(readings)
    and records.is_next_book(before.book, after.book, reading)
  require after.estimates == estimates_in(readings)
  require after.backlogs.size == before.backlogs.size
  require every at in 0..after.backlogs.size {
    after.queue(at).is_next_after(before.queue(at), before.tally, reading)
  }

  claim after.summarizes(readings)

  records.book_carries_on(before.book, after.book, earlier, reading)
  prove every at in 0..after.backlogs.size { after.queue(at).summarizes(readings) } by {
    queues.queue_carries_on(before.queue(at), after.queue(at), before.tally, earlier, reading)
  }
}

proof fn tracker_survives_join(
  earlier: Tracker,
  later: Tracker,
  joined: Tracker,
  first: [Reading],
  second: [Reading],
) {
  spec readings = first + second

  require earlier.summarizes(first) and later.summarizes(second)
  require second.size > 0 and is_in_order(readings)
  require no_window_crosses(first, second, earlier.book.history.capacity())
  require joined.first_tick == (earlier.first_tick else later.first_tick)
    and joined.last_tick == later.last_tick
  require joined.tally.summarizes(readings)
    and records.is_joined_book(earlier.book, later.book, joined.book)
  require joined.estimates == earlier.estimates + later.estimates
  require joined.backlogs.size == earlier.backlogs.size == later.backlogs.size
  require every at in 0..joined.backlogs.size {
    joined.queue(at).is_join_of(earlier.queue(at), later.queue(at), earlier.tally, later.tally)
  }

  claim joined.summarizes(readings)

  records.book_survives_join(earlier.book, later.book, joined.book, first, second)
  prove every at in 0..joined.backlogs.size { joined.queue(at).summarizes(readings) } by {
    queues.queue_survives_join(
      earlier.queue(at),
      later.queue(at),
      joined.queue(at),
      earlier.tally,
      later.tally,
      first,
      second,
    )
  }
}

proof fn estimates_queue_as_amounts(a: Tracker, b: Tracker, readings: [Reading]) {
  require a.summarizes(readings) and b.summarizes(as_ordinary(readings)) and a.rates() == b.rates()
  claim a.backlogs == b.backlogs

  prove every at in 0..a.backlogs.size { a.backlogs[at] == b.backlogs[at] } by {
    backlogs.backlog_is_the_same(a.backlogs[at], b.backlogs[at], readings, as_ordinary(readings))
  }
}
