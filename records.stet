// Finds the record stretch for each duration, from only as much history as the longest one needs.

must not panic

import ./history { History }
import ./stream { Reading, is_complete, is_in_order, no_window_crosses, total_of }

// A run of ticks with none missing. It includes both its first tick and its last.
pub data Stretch { first_tick: Int, last_tick: Int, total: i128 }

// `best` is none until `duration` ticks in a row have been added.
pub data Record { duration: Int, best: Stretch? = none } where duration >= 1

pub type RecordBook { pub readonly records: List<Record>, pub readonly history: History }
  claim @history.capacity() == @longest_listed()
  claim every record in @records { record.duration <= @history.capacity() }

pub fn RecordBook.new(durations: [Int]) -> RecordBook {
  require durations.all(duration => duration >= 1)
  claim result.history.readings.size == 0 and result.durations() == durations
  claim result.summarizes([])

  RecordBook {
    records: durations.map(duration => Record { duration }),
    history: History.new(longest_duration(durations)),
  }
}

// Returns a book that goes on from these records, and from the amounts that led up to `last_tick`.
pub fn RecordBook.resume(take records: List<Record>, amounts: [Int], last_tick: Int) -> RecordBook {
  require i128(last_tick) - amounts.size + 1 >= Int.min_value()
  claim result.records == old records and result.history.goes_up_to(last_tick)
  claim if amounts.size <= result.history.capacity() { result.history.holds(amounts) }

  longest = longest_duration(durations_of(records))
  RecordBook { history: History.of_run(longest, amounts, last_tick), records }
}

pub fn durations_of(records: [Record]) -> List<Int> { records.map(record => record.duration) }

pub fn longest_duration(durations: [Int]) -> Int { durations.max() else 0 }

pub fn RecordBook.add(edit self, reading: Reading) {
  require @history.is_before(reading.tick)
  claim @history.readings == (old @history).readings + [reading]
  claim @history.size() <= (old @history).size() + 1 and @durations() == (old self).durations()
  claim is_next_book(old self, self, reading)

  @history.add(reading)
  for edit record in @records {
    if @history.has_window(record.duration) {
      total = @history.window_total(record.duration)
      if record.is_beaten_by(total) {
        first_tick = reading.tick - (record.duration - 1)
        record.best = Stretch { first_tick, last_tick: reading.tick, total }
      }
    }
  }
}

// Whether a stretch that includes the last tick could go on to the next. An estimate empties the
// history, so this needs nothing that a save doesn't hold.
pub fn RecordBook.has_open_stretch(self) -> Bool {
  @history.size() > 0 and @records.any(record => record.duration > 1)
}

// Takes in a book with the same durations, whose stream began after a gap or with no stretch open.
// So no window spans the two, and only the later one's history can be part of another.
pub fn RecordBook.join(edit self, later: RecordBook) {
  require later.records.size == @records.size
  require @has_durations_of(later)
  claim @durations() == (old self).durations() and is_joined_book(old self, later, self)

  for at, edit record in @records {
    if later.records[at].best is some(stretch) and record.is_beaten_by(stretch.total) {
      record.best = stretch
    }
  }

  @history = later.history
}

// A tie isn't enough, so the earliest of equal stretches keeps the record.
fn Record.is_beaten_by(self, total: i128) -> Bool {
  not (@best is some(best) and total <= best.total)
}

pub fn RecordBook.has_durations_of(self, other: RecordBook) -> Bool {
  claim result == (@durations() == other.durations())

  durations_of(@records) == durations_of(other.records)
}

// The rest of this file is only for the proofs, and is never compiled.

// Whether this is the book that these readings would have made.
pub spec fn RecordBook.summarizes(self, readings: [Reading]) -> Bool {
  @history.is_end_of(readings)
    and every record in @records { is_best(record.best, record.duration, readings) }
}

// Whether `best` is the record that a search of every complete window would find.
pub spec fn is_best(best: Stretch?, duration: Int, readings: [Reading]) -> Bool {
  match best {
    none => every from in 0..readings.size { not is_complete(readings, from, duration) }
    some(stretch) =>
      happened(stretch, duration, readings) and is_unbeaten(stretch, duration, readings)
  }
}

spec fn happened(stretch: Stretch, duration: Int, readings: [Reading]) -> Bool {
  any from in 0..readings.size { is_window_at(stretch, duration, readings, from) }
}

spec fn is_window_at(stretch: Stretch, duration: Int, readings: [Reading], from: Int) -> Bool {
  is_complete(readings, from, duration)
    and stretch.first_tick == readings[from].tick
    and stretch.last_tick == stretch.first_tick + duration - 1
    and stretch.total == total_of(readings[from..from + duration])
}

spec fn is_unbeaten(stretch: Stretch, duration: Int, readings: [Reading]) -> Bool {
  every from in 0..readings.size {
    if is_complete(readings, from, duration) {
      total = total_of(readings[from..from + duration])
      total < stretch.total
        or (total == stretch.total and stretch.first_tick <= readings[from].tick)
    }
  }
}

pub spec fn RecordBook.durations(self) -> [Int] { @records.map(record => record.duration) }

// This is kept apart from `longest_duration`, which the claims check against it.
pub spec fn RecordBook.longest_listed(self) -> Int { @durations().max() else 0 }

pub spec fn is_next_book(before: RecordBook, after: RecordBook, reading: Reading) -> Bool {
  after.history.readings == before.history.readings + [reading]
    and after.history.capacity() == before.history.capacity()
    and after.records.size == before.records.size
    and every at, record in before.records {
      is_next_record(record, after.records[at], after.history, reading.tick)
    }
}

spec fn is_next_record(before: Record, after: Record, history: History, tick: Int) -> Bool {
  if after.duration != before.duration { return false }
  if before.duration > history.size() { return after.best == before.best }

  total = total_of(history.readings[history.readings.size - before.duration..])
  if before.best is some(best) and best.total >= total { return after.best == before.best }
  after.best is some(stretch)
    and stretch.first_tick == tick - before.duration + 1
    and stretch.last_tick == tick
    and stretch.total == total
}

pub proof fn book_carries_on(
  before: RecordBook,
  after: RecordBook,
  earlier: [Reading],
  reading: Reading,
) {
  spec readings = earlier + [reading]

  require is_in_order(readings) and before.summarizes(earlier)
  require is_next_book(before, after, reading)

  claim after.summarizes(readings)

  prove every at, record in after.records { is_best(record.best, record.duration, readings) } by {
    history.window_is_kept(after.history, readings, record.duration)
    record_carries_on(before.records[at], record, earlier, reading)
  }
}

// A new reading adds at most one window, so the record only has to be compared with that.
proof fn record_carries_on(before: Record, after: Record, earlier: [Reading], reading: Reading) {
  spec readings = earlier + [reading]
  spec duration = before.duration
  spec newest = readings.size - duration

  require is_in_order(readings) and is_best(before.best, duration, earlier)
  require if is_complete(readings, newest, duration)
      and not (before.best is some(best) and best.total >= total_of(readings[newest..])) {
    after.best is some(stretch) and is_window_at(stretch, duration, readings, newest)
  } else {
    after.best == before.best
  }

  claim is_best(after.best, duration, readings)
}

pub spec fn is_joined_book(earlier: RecordBook, later: RecordBook, joined: RecordBook) -> Bool {
  identical(joined.history, later.history)
    and joined.records.size == earlier.records.size == later.records.size
    and every at, record in joined.records {
      record.duration == earlier.records[at].duration == later.records[at].duration
        and record.best == better_of(earlier.records[at].best, later.records[at].best)
    }
}

spec fn better_of(earlier: Stretch?, later: Stretch?) -> Stretch? {
  first = earlier else return later
  if later is some(second) and second.total > first.total { later } else { earlier }
}

pub proof fn book_survives_join(
  earlier: RecordBook,
  later: RecordBook,
  joined: RecordBook,
  first: [Reading],
  second: [Reading],
) {
  require earlier.summarizes(first) and later.summarizes(second)
  require is_in_order(first + second) and second.size > 0
  require no_window_crosses(first, second, later.history.capacity())
  require is_joined_book(earlier, later, joined)
  claim joined.summarizes(first + second)

  history.end_survives_join(later.history, first, second)
  prove every at, record in joined.records {
    is_best(record.best, record.duration, first + second)
  } by {
    best_of_two(earlier.records[at].best, later.records[at].best, record.duration, first, second)
  }
}

// No window spans the seam, so each one lies in just one of the two streams.
proof fn window_is_on_one_side(first: [Reading], second: [Reading], from: Int, duration: Int) {
  spec both = first + second
  spec later_from = from - first.size

  require no_window_crosses(first, second, duration)

  claim is_complete(both, from, duration)
    == (is_complete(first, from, duration) or is_complete(second, later_from, duration))
  claim if is_complete(first, from, duration) {
    both[from..from + duration] == first[from..from + duration]
  }

  claim if is_complete(second, later_from, duration) {
    both[from..from + duration] == second[later_from..later_from + duration]
  }
}

proof fn best_of_two(a: Stretch?, b: Stretch?, duration: Int, first: [Reading], second: [Reading]) {
  spec both = first + second

  require is_best(a, duration, first) and is_best(b, duration, second)
  require is_in_order(both) and no_window_crosses(first, second, duration)

  claim is_best(better_of(a, b), duration, both)

  prove every from in 0..both.size {
    if is_complete(both, from, duration) {
      total = total_of(both[from..from + duration])
      better_of(a, b) is some(best)
        and (total < best.total or (total == best.total and best.first_tick <= both[from].tick))
    }
  } by {
    // So whichever record beat the window in its own stream still does.
    window_is_on_one_side(first, second, from, duration)
  }
}
