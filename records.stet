// Finds the record stretch for each duration, from only as much history as the longest one needs.

import ./ring { Ring }
import ./stream { Reading, is_complete, is_in_order, total_of }

// A run of ticks with none missing. It includes both its first tick and its last.
pub data Stretch { first_tick: Int, last_tick: Int, total: i128 }

// `best` is none until `duration` ticks in a row have been added.
pub data Record { duration: Int, best: Stretch? = none } where duration >= 1

// `sum` is the total of every amount so far. `earlier_sums` has what it was just before each of the
// newest ticks since the last gap, so a window's total takes one subtraction.
pub type RecordBook { pub readonly records: List<Record>, sum: i128, earlier_sums: Ring }

pub fn RecordBook.new(durations: [Int]) -> RecordBook {
  require durations.all(duration => duration >= 1)
  claim result.is_book_of([]) and result.durations() == durations

  RecordBook {
    records: durations.map(duration => Record { duration }),
    sum: 0,
    earlier_sums: Ring.new(durations.max() else 0),
  }
}

// `follows_gap` says whether any ticks are missing just before this reading. `earlier` is the
// stream so far, which only the proofs see.
pub fn RecordBook.add(
  edit self,
  reading: Reading,
  follows_gap: Bool,
  earlier: ProofOnly<List<Reading>>,
) {
  spec readings = earlier + [reading]

  proved require @is_book_of(earlier) and is_in_order(readings) and readings.size <= 1 << 64
  proved require follows_gap == (earlier.last() is some(last) and reading.tick > last.tick + 1)
  claim @is_book_of(readings) and @durations() == (old self).durations()

  @remember(reading, follows_gap, earlier)
  for at, edit record in @records {
    invariant @records.size == (old @records).size
    invariant every other in 0..@records.size {
      if other < at {
        @records[other].duration == (old @records)[other].duration
          and is_best(@records[other].best, @records[other].duration, readings)
      } else {
        @records[other] == (old @records)[other]
      }
    }

    proof run_is_complete(readings, record.duration)
    spec before = record
    if record.duration <= @earlier_sums.size() {
      proof stream.total_is_limited(readings[readings.size - record.duration..])
      total = @sum - @earlier_sums.back(record.duration)
      prove total == total_of(readings) - total_of(readings[..readings.size - record.duration])
      prove total == total_of(readings[readings.size - record.duration..])
      offer(edit record, reading.tick, total)
    }

    proof record_carries_on(before, record, earlier, reading)
  }
}

// Adds a reading to the history, and leaves the records alone.
fn RecordBook.remember(
  edit self,
  reading: Reading,
  follows_gap: Bool,
  earlier: ProofOnly<List<Reading>>,
) {
  spec readings = earlier + [reading]

  proved require @remembers(earlier) and readings.size <= 1 << 64
  proved require run_length(readings) == if follows_gap { 1 } else { run_length(earlier) + 1 }
  claim @remembers(readings)
  claim @records == old @records and @earlier_sums.capacity == old @earlier_sums.capacity

  // Forgetting the history keeps any window from reaching across the gap.
  if follows_gap { @earlier_sums.clear() }
  @earlier_sums.push(@sum)
  proof stream.total_is_limited(readings)
  @sum += reading.amount

  prove every count in 0..=earlier.size { readings[..count] == earlier[..count] }
}

// Offers the complete window that ends at `last_tick` as a new record.
fn offer(edit record: Record, last_tick: Int, total: i128) {
  proved require last_tick - (record.duration - 1) >= Int.min_value()

  // A tie isn't enough, so the earliest of equal stretches keeps the record.
  if record.best is some(best) and total <= best.total { return }

  record.best = Stretch { first_tick: last_tick - (record.duration - 1), last_tick, total }
}

// The rest of this file is only for the proofs, and is never compiled.

// Whether `best` is the record that a search of every complete window would find.
pub spec fn is_best(best: Stretch?, duration: Int, readings: [Reading]) -> Bool {
  match best {
    none => every from in 0..readings.size { not is_complete(readings, from, duration) }
    some(stretch) =>
      happened(stretch, duration, readings) and is_unbeaten(stretch, duration, readings)
  }
}

spec fn happened(stretch: Stretch, duration: Int, readings: [Reading]) -> Bool {
  any from in 0..readings.size { is_window_at(stretch, duration, readings, from) }
}

spec fn is_window_at(stretch: Stretch, duration: Int, readings: [Reading], from: Int) -> Bool {
  is_complete(readings, from, duration)
    and stretch.first_tick == readings[from].tick
    and stretch.last_tick == stretch.first_tick + duration - 1
    and stretch.total == total_of(readings[from..from + duration])
}

spec fn is_unbeaten(stretch: Stretch, duration: Int, readings: [Reading]) -> Bool {
  every from in 0..readings.size {
    if is_complete(readings, from, duration) {
      total = total_of(readings[from..from + duration])
      total < stretch.total
        or (total == stretch.total and stretch.first_tick <= readings[from].tick)
    }
  }
}

pub spec fn RecordBook.durations(self) -> [Int] { @records.map(record => record.duration) }

pub spec fn RecordBook.history_size(self) -> Int { @earlier_sums.size() }

pub spec fn RecordBook.is_book_of(self, readings: [Reading]) -> Bool {
  @remembers(readings)
    and @earlier_sums.capacity == (@durations().max() else 0)
    and every record in @records {
      record.duration <= @earlier_sums.capacity and is_best(record.best, record.duration, readings)
    }
}

spec fn RecordBook.remembers(self, readings: [Reading]) -> Bool {
  @sum == total_of(readings)
    and @earlier_sums.size() == min(run_length(readings), @earlier_sums.capacity)
    and every age in 0..@earlier_sums.size() {
      @earlier_sums.newest_first()[age] == total_of(readings[..readings.size - 1 - age])
    }
}

// How many readings there have been since the last gap.
spec fn run_length(readings: [Reading]) -> Int {
  claim min(readings.size, 1) <= result <= readings.size

  size = readings.size
  if size < 2 { return size }
  if readings[size - 1].tick != readings[size - 2].tick + 1 { return 1 }
  run_length(readings[..size - 1]) + 1
}

// The newest window is complete just when it fits in the run since the last gap.
proof fn run_is_complete(readings: [Reading], duration: Int) {
  require duration >= 1
  claim is_complete(readings, readings.size - duration, duration)
    == (duration <= run_length(readings))
  decreases duration

  if duration > 1 and readings.size > 0 {
    run_is_complete(readings[..readings.size - 1], duration - 1)
  }
}

// A new reading adds at most one window, so the record only has to be compared with that.
proof fn record_carries_on(before: Record, after: Record, earlier: [Reading], reading: Reading) {
  spec readings = earlier + [reading]
  spec duration = before.duration
  spec newest = readings.size - duration

  require is_in_order(readings) and is_best(before.best, duration, earlier)
  require if is_complete(readings, newest, duration)
      and not (before.best is some(best) and best.total >= total_of(readings[newest..])) {
    after.best is some(stretch) and is_window_at(stretch, duration, readings, newest)
  } else {
    after.best == before.best
  }

  claim is_best(after.best, duration, readings)
}
