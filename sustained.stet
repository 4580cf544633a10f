// Keeps the greatest total ever sustained over each of many durations, and works out the burst
// allowance that the stream would need at each candidate rate.

pub module

// This covers the inner modules too. Those with guards repeat it, or `stet add` would warn of them.
must not panic
must terminate

import bytes
import ./backlogs { Gauge, Surge, Tally, absorbs_every_burst, fits, is_backlog_of }
import ./contents { Contents, Queue }
import ./envelope
import ./records { RecordBook, is_best }
import ./stream { Reading, is_in_order }
import ./timeline

pub type Stretch = records.Stretch
pub type Record = records.Record
pub type Backlog = backlogs.Backlog
pub type Timeline = timeline.Timeline
pub type RestoreError = envelope.RestoreError

pub type SetupError = duration_below_one(Int) | negative_rate(Int)

SetupError is Shown {
  fn text(self) -> Text {
    match self {
      :duration_below_one(duration) => "a duration must be at least 1 tick, not {duration}"
      :negative_rate(rate) => "a rate must be at least 0, not {rate}"
    }
  }
}

pub data OutOfOrder { tick: Int, last_tick: Int }

OutOfOrder is Shown {
  fn text(self) -> Text {
    "tick {@tick} isn't after the last one added, which is {@last_tick}"
  }
}

pub data UnlistedDuration { duration: Int }

UnlistedDuration is Shown {
  fn text(self) -> Text { "the duration {@duration} isn't one of those being tracked" }
}

// `not_later` is for a first tick that isn't after the earlier tracker's last, and `no_gap` for one
// that's the very next.
pub type JoinError = lists_differ | not_later | no_gap

JoinError is Shown {
  fn text(self) -> Text {
    match self {
      :lists_differ => "the trackers don't list the same durations and rates in the same order"
      :not_later => "the later tracker's first tick isn't after the earlier one's last"
      :no_gap => "no tick is missing between the trackers, so stretches across them can't be known"
    }
  }
}

// `backlogs` and `gauges` have an entry for each rate, in the order that they were listed.
// `readings` is everything that's been added, which only the proofs see, so it takes no memory.
pub type Tracker {
  book: RecordBook,
  pub readonly backlogs: List<Backlog>,
  gauges: List<Gauge>,
  pub readonly first_tick: Int?,
  pub readonly last_tick: Int?,
  tally: Tally,
  readings: ProofOnly<List<Reading>>,
}
  claim is_in_order(@readings) and @last_tick == @readings.last()?.tick
  claim @first_tick == @readings.first()?.tick and @tally.count == @readings.size
  claim @book.history.readings == @readings
  claim every backlog in @backlogs { is_backlog_of(backlog, @readings) }

// Durations are counted in ticks, and rates are amounts per tick. Each list may be in any order.
pub fn Tracker.new(durations: [Int], rates: [Int] = []) -> Tracker fails SetupError {
  claim fails == (durations.any(duration => duration < 1) or rates.any(rate => rate < 0))
  claim if fails :duration_below_one(bad) { durations.has(bad) and bad < 1 }
  claim if fails :negative_rate(bad) { rates.has(bad) and bad < 0 }
  claim if succeeds { result.readings.size == 0 and result.rates() == rates }
  claim if succeeds { result.book.durations() == durations }

  if durations.first_where(duration => duration < 1) is some(bad) { fail :duration_below_one(bad) }
  if rates.first_where(rate => rate < 0) is some(bad) { fail :negative_rate(bad) }

  Tracker {
    book: RecordBook.new(durations),
    backlogs: rates.map(rate => Backlog { rate }),
    gauges: List.filled(rates.size, Gauge {}),
    first_tick: none,
    last_tick: none,
    tally: Tally {},
    readings: proof_only([]),
  }
}

// Adds one tick's amount. Ticks can be numbered from anywhere, but have to rise, and any that are
// skipped count as missing. A call that fails changes nothing.
pub fn Tracker.add(edit self, tick: Int, amount: Int) fails OutOfOrder {
  claim fails == (old @last_tick is some(last) and tick <= last)
  claim if fails OutOfOrder(refused) {
    refused.tick == tick and refused.last_tick == old @last_tick
  }

  claim if fails { identical(self, old self) }
  claim if succeeds { @readings == old @readings + [Reading { tick, amount }] }
  claim @rates() == (old self).rates() and @book.durations() == (old @book).durations()
  claim @book.history.size() <= (@book.durations().max() else 0)

  if @last_tick is some(last_tick) and tick <= last_tick { fail OutOfOrder { tick, last_tick } }

  reading = Reading { tick, amount }
  proof stream.size_is_limited(@readings + [reading])
  @book.add(reading)

  // The backlogs are held over a gap. Draining them would assume that nothing arrived in it.
  backlogs.advance(edit @backlogs, edit @gauges, reading, @tally)
  @tally = Tally { count: @tally.count + 1, total: @tally.total + amount }
  if @first_tick is none { @first_tick = tick }
  @last_tick = tick
  @readings = proof_only(@readings + [reading])
}

// Takes in a later tracker, as if its amounts had been added to this one. At least one tick has to
// be missing between the two. A call that fails changes nothing.
pub fn Tracker.join(edit self, later: Tracker) fails JoinError {
  if @book.durations() != later.book.durations() or @rates() != later.rates() { fail :lists_differ }
  first = later.first_tick else return
  if @last_tick is some(last) {
    if first <= last { fail :not_later }
    if first == last + 1 { fail :no_gap }
  }

  @book.join(later.book)
  for at, edit backlog in @backlogs {
    surge = @gauges[at].surge(backlog, @tally)
    later_surge = later.surge(at)
    @gauges[at] = Gauge { noted: surge.followed_by(later_surge, @tally, backlog.rate) }
    backlog = backlogs.joined(backlog, later.backlogs[at], later_surge, later.tally)
  }

  @tally = Tally {
    count: @tally.count + later.tally.count,
    total: @tally.total + later.tally.total,
  }

  if @first_tick is none { @first_tick = first }
  @last_tick = later.last_tick
  @readings = proof_only(@readings + later.readings)
}

// Returns the tracker's state as bytes, for the caller to store.
pub fn Tracker.save(self) -> List<u8> { envelope.wrap(bytes.encode(@contents())) }

// Returns the tracker that was saved as these bytes, ready to carry on.
pub fn Tracker.restore(save: [u8]) -> Tracker fails RestoreError {
  saved = bytes.try_decode<Contents>(envelope.unwrap(save)) else fail :damaged
  if not saved.is_in_range() { fail :damaged }
  Tracker.of_contents(saved)
}

fn Tracker.contents(self) -> Contents {
  Contents {
    records: @book.records,
    queues: List.filled_by(@backlogs.size, at => Queue {
      backlog: @backlogs[at],
      surge: @surge(at),
    }),
    first_tick: @first_tick,
    last_tick: @last_tick,
    tally: @tally,
    amounts: @book.history.amounts(),
  }
}

fn Tracker.of_contents(take saved: Contents) -> Tracker {
  Tracker {
    // A tracker with no last tick has no amounts to date by it.
    book: RecordBook.resume(saved.records, saved.amounts, saved.last_tick else 0),
    backlogs: saved.queues.map(queue => queue.backlog),
    gauges: saved.queues.map(queue => Gauge { noted: queue.surge }),
    first_tick: saved.first_tick,
    last_tick: saved.last_tick,
    tally: saved.tally,
    readings: proof_only([]),
  }
}

// Returns the record for each duration, in the order that they were listed.
pub fn Tracker.records(self) -> List<Record> {
  claim result.map(record => record.duration) == @book.durations()
  claim every record in result { is_best(record.best, record.duration, @readings) }

  @book.records
}

// Returns the record stretch for one duration, or none if there's been no complete one yet.
pub fn Tracker.best(self, duration: Int) -> Stretch? fails UnlistedDuration {
  claim fails == not @book.durations().has(duration)
  claim if fails UnlistedDuration(unlisted) { unlisted.duration == duration }
  claim if succeeds { is_best(result, duration, @readings) }

  record = @book.records.first_where(listed => listed.duration == duration)
    else fail UnlistedDuration { duration }
  record.best
}

// Returns the smallest listed rate whose backlog has never been over `buffer`, if there is one.
pub fn Tracker.recommend(self, buffer: i128) -> Int? {
  claim if result is some(rate) { @rates().has(rate) and fits(@readings, rate, buffer) }
  claim every rate in @rates() {
    if fits(@readings, rate, buffer) { result is some(chosen) and chosen <= rate }
  }

  // No burst in the stream would have overflowed the buffer at the recommended rate.
  claim if result is some(rate) { absorbs_every_burst(@readings, rate, buffer) }

  // Nobody is sold more than they need, or turned away when a listed rate would have done.
  claim every rate in @rates() {
    if absorbs_every_burst(@readings, rate, buffer) { result is some(chosen) and chosen <= rate }
  }

  prove every rate in @rates() {
    fits(@readings, rate, buffer) == absorbs_every_burst(@readings, rate, buffer)
  } by {
    backlogs.fitting_is_absorbing(@readings, rate, buffer)
  }

  backlogs.smallest_rate_that_fits(@backlogs, buffer)
}

// Returns how many of the ticks between the first and the last have no amount.
pub fn Tracker.missing_ticks(self) -> i128 {
  (some(first), some(last)) = (@first_tick, @last_tick) else return 0
  i128(last) - first + 1 - @tally.count
}

fn Tracker.rates(self) -> List<Int> { @backlogs.map(backlog => backlog.rate) }

fn Tracker.surge(self, at: Int) -> Surge {
  require 0 <= at < @backlogs.size

  @gauges[at].surge(@backlogs[at], @tally)
}
