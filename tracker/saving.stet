// Converts between a tracker and what a save holds.

part of sustained

fn Tracker.contents(self) -> Contents {
  claim @holds(result) and result.is_safe_to_restore()

  Contents {
    records: @book.records,
    queues: List.filled_by(@backlogs.size, at => @read_queue(at)),
    first_tick: @first_tick,
    last_tick: @last_tick,
    tally: @tally,
    amounts: @book.history.amounts(),
    estimates: @estimates,
  }
}

fn Tracker.of_contents(take saved: Contents) -> Tracker {
  require saved.is_safe_to_restore()
  claim result.holds(old saved)

  Tracker {
    // A tracker with no last tick has no amounts to date by it.
    book: RecordBook.resume(saved.records, saved.amounts, saved.last_tick else 0),
    backlogs: saved.queues.map(queue => queue.backlog),
    gauges: saved.queues.map(queue => Gauge { noted: queue.surge }),
    first_tick: saved.first_tick,
    last_tick: saved.last_tick,
    tally: saved.tally,
    estimates: saved.estimates,
  }
}

spec fn Tracker.holds(self, saved: Contents) -> Bool {
  saved.records == @book.records
    and saved.first_tick == @first_tick
    and saved.last_tick == @last_tick
    and saved.tally == @tally
    and saved.estimates == @estimates
    and @book.history.holds(saved.amounts)
    and saved.queues.size == @backlogs.size
    and every at, queue in saved.queues { queue == @queue(at) }
}
