// Keeps the greatest total ever sustained over each of many durations, and works out the burst
// allowance that the stream would need at each candidate rate.
//
// This file has the public calls and what they promise. Their inner workings are in tracker/.

pub module

// This covers the inner modules too. Those with guards repeat it, or `stet add` would warn of them.
must not panic
must terminate

import bytes
import ./backlogs { absorbs_every_burst, fits, is_smallest_that_absorbs, is_smallest_that_fits }
import ./contents { Contents }
import ./envelope
import ./queues { Queue, Surge, unserved }
import ./records { RecordBook, is_best }
import ./stream {
  Reading, Stream, as_ordinary, ends_measured, estimates_in, is_in_order, no_window_crosses,
  unmeasured_ticks,
}
import ./tally { Count, Tally }
import ./timeline

part tracker/gauges, tracker/saving, tracker/updates, proofs/tracker

pub type Stretch = records.Stretch
pub type Record = records.Record
pub type Backlog = backlogs.Backlog
pub type Timeline = timeline.Timeline
pub type RestoreError = envelope.RestoreError

pub type SetupError = duration_below_one(Int) | negative_rate(Int)

SetupError is Shown {
  fn text(self) -> Text {
    match self {
      :duration_below_one(duration) => "a duration must be at least 1 tick, not {duration}"
      :negative_rate(rate) => "a rate must be at least 0, not {rate}"
    }
  }
}

pub data OutOfOrder { tick: Int, last_tick: Int }

OutOfOrder is Shown {
  fn text(self) -> Text {
    "tick {@tick} isn't after the last one added, which is {@last_tick}"
  }
}

pub data UnlistedDuration { duration: Int }

UnlistedDuration is Shown {
  fn text(self) -> Text { "the duration {@duration} isn't one of those being tracked" }
}

// `not_later` is for a first tick that isn't after the earlier tracker's last, and `no_gap` for one
// that's the very next, if that last was measured and some duration is longer than one tick.
pub type JoinError = lists_differ | not_later | no_gap

JoinError is Shown {
  fn text(self) -> Text {
    match self {
      :lists_differ => "the trackers don't list the same durations and rates in the same order"
      :not_later => "the later tracker's first tick isn't after the earlier one's last"
      :no_gap => "no tick is missing between the trackers, so stretches across them can't be known"
    }
  }
}

// `backlogs` and `gauges` have an entry for each rate, in the order that they were listed.
// `tally` counts an estimate as it does any amount, and `estimates` says how many there were.
//
// The first three claims are what rules out an overflow, and hold even after a forged save. That
// the answers are right is claimed by each call, of every stream that the tracker `summarizes`.
pub type Tracker {
  book: RecordBook,
  pub readonly backlogs: List<Backlog>,
  gauges: List<Gauge>,
  pub readonly first_tick: Int?,
  pub readonly last_tick: Int?,
  tally: Tally,
  estimates: Count,
}
  claim @tally.is_within_span(@first_tick, @last_tick) and @estimates <= @tally.count
  claim @book.history.goes_up_to(@last_tick) and @book.history.size() <= @tally.count
  claim @gauges.size == @backlogs.size
    and every at in 0..@backlogs.size { @gauges[at].cannot_overflow(@backlogs[at], @tally) }

  // History never outgrows the longest duration. This follows from RecordBook's and History's
  // claims.
  claim @book.history.size() <= @book.longest_listed()

  // These go for `add`, `add_estimate` and `join`. A call that's refused changes nothing, and no
  // call changes the lists.
  claim every pub method {
    if fails { identical(self, old self) }
  }
  claim every pub method {
    @rates() == (old self).rates() and @book.durations() == (old @book).durations()
  }

// Durations are counted in ticks, and rates are amounts per tick. Each list may be in any order.
pub fn Tracker.new(durations: [Int], rates: [Int] = []) -> Tracker fails SetupError {
  claim fails == (durations.any(duration => duration < 1) or rates.any(rate => rate < 0))
  claim if fails :duration_below_one(bad) { durations.has(bad) and bad < 1 }
  claim if fails :negative_rate(bad) { rates.has(bad) and bad < 0 }
  claim if succeeds { result.summarizes([]) and result.rates() == rates }
  claim if succeeds { result.book.durations() == durations }

  if durations.first_where(duration => duration < 1) is some(bad) { fail :duration_below_one(bad) }
  if rates.first_where(rate => rate < 0) is some(bad) { fail :negative_rate(bad) }

  Tracker {
    book: RecordBook.new(durations),
    backlogs: rates.map(rate => Backlog { rate }),
    gauges: List.filled(rates.size, Gauge {}),
    first_tick: none,
    last_tick: none,
    tally: Tally {},
    estimates: 0,
  }
}

// Adds one tick's amount. Ticks can be numbered from anywhere, but have to rise, and any that are
// skipped count as missing. A call that fails changes nothing.
pub fn Tracker.add(edit self, tick: Int, amount: Int) fails OutOfOrder {
  claim fails == ((old self).refusal_of(tick) is not none)
  claim if fails OutOfOrder(refused) { refused == (old self).refusal_of(tick) }
  claim if succeeds { @has_taken_in(Reading { tick, amount }, old self) }

  @take_in_reading(Reading { tick, amount })
}

// Adds a guess for a tick whose reading was lost. The backlogs take it as they would any amount.
// But its tick is still missing, so no stretch that includes it sets a record.
pub fn Tracker.add_estimate(edit self, tick: Int, amount: Int) fails OutOfOrder {
  claim fails == ((old self).refusal_of(tick) is not none)
  claim if fails OutOfOrder(refused) { refused == (old self).refusal_of(tick) }
  claim if succeeds {
    @has_taken_in(Reading { tick, amount, is_estimate: true }, old self)
  }

  // A guess never makes a record.
  claim @book.records == old @book.records

  @take_in_reading(Reading { tick, amount, is_estimate: true })
}

// Takes in a later tracker, as if its amounts had been added to this one. It can only begin on the
// very next tick if this one ends with an estimate, or no duration is longer than one tick. A call
// that fails changes nothing.
pub fn Tracker.join(edit self, later: Tracker) fails JoinError {
  spec before = old self
  spec lists_match =
    before.book.durations() == later.book.durations() and before.rates() == later.rates()
  spec ticks = (before.last_tick, later.first_tick)
  spec may_be_crossed = ticks is (some(last), some(next))
    and next == last + 1
    and before.book.durations().any(duration => duration > 1)

  claim (fails :lists_differ) == not lists_match
  claim (fails :not_later) == (lists_match and ticks is (some(last), some(next)) and next <= last)
  claim if fails :no_gap { lists_match and may_be_crossed }
  claim every first: Stream {
    if before.summarizes(first.readings) {
      (fails :no_gap) == (lists_match and may_be_crossed and ends_measured(first.readings))
    }
  }

  claim every first: Stream {
    every second: Stream {
      if succeeds and before.summarizes(first.readings) and later.summarizes(second.readings) {
        @summarizes(first.readings + second.readings)
      }
    }
  }

  @take_in_tracker(later)
}

// Returns the tracker's state as bytes, for the caller to store.
pub fn Tracker.save(self) -> List<u8> {
  // Every save opens, and gives back a tracker of the same lists and the same stream.
  claim Tracker.restore(result).book.durations() == @book.durations()
  claim Tracker.restore(result).rates() == @rates()
  claim every stream: Stream {
    if @summarizes(stream.readings) { Tracker.restore(result).summarizes(stream.readings) }
  }

  claim every other: List<u8> {
    if envelope.is_damaged_copy(other, result) { Tracker.restore(other) fails }
  }

  saved = @contents()
  save = envelope.wrap(bytes.encode(saved))

  prove Tracker.restore(save).holds(saved)

  prove every other: List<u8> {
    if envelope.is_damaged_copy(other, save) { not envelope.is_well_formed(other) }
  } by {
    envelope.damage_shows(other, save)
  }

  save
}

// Returns the tracker that was saved as these bytes, ready to carry on.
pub fn Tracker.restore(save: [u8]) -> Tracker fails RestoreError {
  claim if succeeds { envelope.is_well_formed(save) }
  claim every written: Contents {
    if envelope.is_well_formed(save)
        and bytes.spells(envelope.contents_of(save), written)
        and written.is_safe_to_restore() {
      succeeds and result.holds(written)
    }
  }

  saved = bytes.try_decode<Contents>(envelope.unwrap(save)) else fail :damaged
  if not saved.is_safe_to_restore() { fail :damaged }
  Tracker.of_contents(saved)
}

// Returns the record for each duration, in the order that they were listed.
pub fn Tracker.records(self) -> List<Record> {
  claim result.map(record => record.duration) == @book.durations()
  claim every stream: Stream {
    if @summarizes(stream.readings) {
      every record in result { is_best(record.best, record.duration, stream.readings) }
    }
  }

  @book.records
}

// Returns the record stretch for one duration, or none if there's been no complete one yet.
pub fn Tracker.best(self, duration: Int) -> Stretch? fails UnlistedDuration {
  claim fails == not @book.durations().has(duration)
  claim if fails UnlistedDuration(unlisted) { unlisted.duration == duration }
  claim every stream: Stream {
    if succeeds and @summarizes(stream.readings) { is_best(result, duration, stream.readings) }
  }

  record = @book.records.first_where(listed => listed.duration == duration)
    else fail UnlistedDuration { duration }
  record.best
}

// Returns the smallest listed rate whose backlog has never been over `buffer`, if there is one.
pub fn Tracker.recommend(self, buffer: i128) -> Int? {
  claim every stream: Stream {
    if @summarizes(stream.readings) {
      is_smallest_that_fits(result, @rates(), stream.readings, buffer)
        and is_smallest_that_absorbs(result, @rates(), stream.readings, buffer)
    }
  }

  prove every stream: Stream {
    every rate in @rates() {
      fits(stream.readings, rate, buffer) == absorbs_every_burst(stream.readings, rate, buffer)
    }
  } by {
    backlogs.fitting_is_absorbing(stream.readings, rate, buffer)
  }

  backlogs.smallest_rate_that_fits(@backlogs, buffer)
}

// Returns how many of the ticks from the first to the last, with both included, have no measured
// amount. So it counts those that have an estimate.
pub fn Tracker.missing_ticks(self) -> i128 {
  claim every stream: Stream {
    if @summarizes(stream.readings) { result == unmeasured_ticks(stream.readings) }
  }

  (some(first), some(last)) = (@first_tick, @last_tick) else return 0
  i128(last) - first + 1 - (@tally.count - @estimates)
}

// Returns how many of the missing ticks have an estimate.
pub fn Tracker.estimated_ticks(self) -> i128 {
  claim every stream: Stream {
    if @summarizes(stream.readings) { result == estimates_in(stream.readings) }
  }

  claim 0 <= result <= @missing_ticks()

  @estimates
}

// The rest of this file is only for the proofs, and is never compiled.

spec fn Tracker.rates(self) -> [Int] { backlogs.rates_of(@backlogs) }

// Whether this is the tracker that these readings would have made, if they'd been added in turn.
spec fn Tracker.summarizes(self, readings: [Reading]) -> Bool {
  is_in_order(readings)
    and @first_tick == readings.first()?.tick
    and @last_tick == readings.last()?.tick
    and @tally.summarizes(readings)
    and @estimates == estimates_in(readings)
    and @book.summarizes(readings)
    and every at in 0..@backlogs.size { @queue(at).summarizes(readings) }
}

// The failure that an amount or an estimate at this tick gets, if any. It's `pub` so that callers
// can read that promise, and use it in their proofs.
pub spec fn Tracker.refusal_of(self, tick: Int) -> OutOfOrder? {
  last_tick = try @last_tick
  if tick <= last_tick { OutOfOrder { tick, last_tick } } else { none }
}

// Whether this summarizes the stream that `before` did, with one more reading on its end.
spec fn Tracker.has_taken_in(self, reading: Reading, before: Tracker) -> Bool {
  every stream: Stream {
    if before.summarizes(stream.readings) { @summarizes(stream.readings + [reading]) }
  }
}

// The backlogs and recommendations are what they'd be if each estimate had been an ordinary amount.
claim every stream: Stream {
  every a: Tracker {
    every b: Tracker {
      if a.summarizes(stream.readings)
          and b.summarizes(as_ordinary(stream.readings))
          and a.rates() == b.rates() {
        a.backlogs == b.backlogs
          and every buffer: i128 { a.recommend(buffer) == b.recommend(buffer) }
      }
    }
  }
} by {
  estimates_queue_as_amounts(a, b, stream.readings)
}
