// Carries out the two changes that a tracker can have, which are one more reading and a join.

part of sustained

// It's `inline` so that `add` and `add_estimate` each get a copy with no test of `is_estimate`.
inline fn Tracker.take_in_reading(edit self, reading: Reading) fails OutOfOrder {
  spec before = old self

  Reading { tick, amount, is_estimate } = reading
  if @last_tick is some(last_tick) and tick <= last_tick { fail OutOfOrder { tick, last_tick } }

  @book.add(reading)
  spec new_tally = Tally { count: @tally.count + 1, total: @tally.total + amount }

  // The backlogs are held over a gap. Draining them would assume that nothing arrived in it.
  for at, edit backlog in @backlogs {
    invariant @gauges.size == @backlogs.size
    invariant every left in at..@backlogs.size {
      @backlogs[left] == before.backlogs[left] and @gauges[left] == before.gauges[left]
    }

    invariant every done in 0..at {
      @gauges[done].cannot_overflow(@backlogs[done], new_tally)
        and @gauges[done].queue(@backlogs[done], new_tally)
          .is_next_after(before.queue(done), @tally, reading)
    }

    advance_queue(edit backlog, edit @gauges, at, @tally, reading)
  }

  @tally = Tally { count: @tally.count + 1, total: @tally.total + amount }
  if is_estimate { @estimates += 1 }
  if @first_tick is none { @first_tick = tick }
  @last_tick = tick

  prove every stream: Stream {
    if before.summarizes(stream.readings) { @summarizes(stream.readings + [reading]) }
  } by {
    tracker_carries_on(before, self, stream.readings, reading)
  }
}

fn Tracker.take_in_tracker(edit self, later: Tracker) fails JoinError {
  spec before = old self

  if not @book.has_durations_of(later.book) { fail :lists_differ }
  if not backlogs.have_same_rates(@backlogs, later.backlogs) { fail :lists_differ }
  next = later.first_tick else return
  if @last_tick is some(last) {
    if next <= last { fail :not_later }
    if next == last + 1 and @book.has_open_stretch() { fail :no_gap }
  }

  @book.join(later.book)
  new_tally = Tally {
    count: @tally.count + later.tally.count,
    total: @tally.total + later.tally.total,
  }

  for at, edit backlog in @backlogs {
    invariant @gauges.size == @backlogs.size
    invariant every left in at..@backlogs.size {
      @backlogs[left] == before.backlogs[left] and @gauges[left] == before.gauges[left]
    }

    invariant every done in 0..at {
      @gauges[done].cannot_overflow(@backlogs[done], new_tally)
        and @gauges[done].queue(@backlogs[done], new_tally)
          .is_join_of(before.queue(done), later.queue(done), @tally, later.tally)
    }

    prove later.backlogs[at].rate == later.rates()[at] == before.rates()[at] == backlog.rate
    join_queue(edit backlog, edit @gauges[at], @tally, later.read_queue(at), later.tally)
  }

  @tally = new_tally
  @estimates += later.estimates
  if @first_tick is none { @first_tick = next }
  @last_tick = later.last_tick

  prove every first: Stream {
    every second: Stream {
      if before.summarizes(first.readings) and later.summarizes(second.readings) {
        @summarizes(first.readings + second.readings)
      }
    }
  } by {
    tracker_survives_join(before, later, self, first.readings, second.readings)
  }
}
