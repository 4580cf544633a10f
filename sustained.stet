// Keeps the greatest total ever sustained over each of many durations, and works out the burst
// allowance that the stream would need at each candidate rate.

pub module

import ./backlogs
import ./records { RecordBook }
import ./timeline

pub type Stretch = records.Stretch
pub type Record = records.Record
pub type Backlog = backlogs.Backlog
pub type Timeline = timeline.Timeline

pub type SetupError = duration_below_one(Int) | negative_rate(Int)

SetupError is Shown {
  fn text(self) -> Text {
    match self {
      :duration_below_one(duration) => "a duration must be at least 1 tick, not {duration}"
      :negative_rate(rate) => "a rate must be at least 0, not {rate}"
    }
  }
}

pub data OutOfOrder { tick: Int, last_tick: Int }

OutOfOrder is Shown {
  fn text(self) -> Text {
    "tick {@tick} isn't after the last one added, which is {@last_tick}"
  }
}

pub data UnlistedDuration { duration: Int }

UnlistedDuration is Shown {
  fn text(self) -> Text { "the duration {@duration} isn't one of those being tracked" }
}

// `backlogs` has an entry for each rate, in the order that they were listed.
pub type Tracker {
  book: RecordBook,
  pub readonly backlogs: List<Backlog>,
  pub readonly last_tick: Int?,
}

// Durations are counted in ticks, and rates are amounts per tick. Each list may be in any order.
pub fn Tracker.new(durations: [Int], rates: [Int] = []) -> Tracker fails SetupError {
  if durations.first_where(duration => duration < 1) is some(bad) { fail :duration_below_one(bad) }
  if rates.first_where(rate => rate < 0) is some(bad) { fail :negative_rate(bad) }

  Tracker {
    book: RecordBook.new(durations),
    backlogs: rates.map(rate => Backlog { rate }),
    last_tick: none,
  }
}

// Adds one tick's amount. Ticks can be numbered from anywhere, but have to rise, and any that are
// skipped count as missing. A call that fails changes nothing.
pub fn Tracker.add(edit self, tick: Int, amount: Int) fails OutOfOrder {
  if @last_tick is some(last_tick) {
    if tick <= last_tick { fail OutOfOrder { tick, last_tick } }

    // The backlogs are held over a gap. Draining them would assume that nothing arrived in it.
    if tick > last_tick + 1 { @book.break_run() }
  }

  @book.add(tick, amount)
  for edit backlog in @backlogs { backlogs.advance(edit backlog, tick, amount) }
  @last_tick = tick
}

// Returns the record for each duration, in the order that they were listed.
pub fn Tracker.records(self) -> List<Record> { @book.records }

// Returns the record stretch for one duration, or none if there's been no complete one yet.
pub fn Tracker.best(self, duration: Int) -> Stretch? fails UnlistedDuration {
  record = @book.records.first_where(listed => listed.duration == duration)
    else fail UnlistedDuration { duration }
  record.best
}

// Returns the smallest listed rate whose backlog has never been over `buffer`, if there is one.
pub fn Tracker.recommend(self, buffer: i128) -> Int? {
  backlogs.smallest_rate_that_fits(@backlogs, buffer)
}
