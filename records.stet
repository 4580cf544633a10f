// Finds the record stretch for each duration, from only as much history as the longest one needs.

must not panic

import ./history { History }
import ./stream { Reading, is_complete, is_in_order, total_of }

// A run of ticks with none missing. It includes both its first tick and its last.
pub data Stretch { first_tick: Int, last_tick: Int, total: i128 }

// `best` is none until `duration` ticks in a row have been added.
pub data Record { duration: Int, best: Stretch? = none } where duration >= 1

pub type RecordBook { pub readonly records: List<Record>, pub readonly history: History }
  claim @history.capacity() == (@durations().max() else 0)
  claim every record in @records {
    record.duration <= @history.capacity()
      and is_best(record.best, record.duration, @history.readings)
  }

pub fn RecordBook.new(durations: [Int]) -> RecordBook {
  require durations.all(duration => duration >= 1)
  claim result.history.readings.size == 0 and result.durations() == durations

  RecordBook {
    records: durations.map(duration => Record { duration }),
    history: History.new(durations.max() else 0),
  }
}

// Returns a book that goes on from these records, and from the amounts that led up to `last_tick`.
pub fn RecordBook.resume(take records: List<Record>, amounts: [Int], last_tick: Int) -> RecordBook {
  RecordBook { history: History.of_run(longest_duration(records), amounts, last_tick), records }
}

pub fn longest_duration(records: [Record]) -> Int {
  records.map(record => record.duration).max() else 0
}

pub fn RecordBook.add(edit self, reading: Reading) {
  spec earlier = (old @history).readings
  spec readings = earlier + [reading]

  require @history.is_before(reading.tick)
  claim @history.readings == readings and @durations() == (old self).durations()

  @history.add(reading)
  for edit record in @records {
    spec before = record
    if @history.has_window(record.duration) {
      total = @history.window_total(record.duration)
      if record.is_beaten_by(total) {
        first_tick = reading.tick - (record.duration - 1)
        record.best = Stretch { first_tick, last_tick: reading.tick, total }
      }
    }

    proof record_carries_on(before, record, earlier, reading)
  }
}

// Takes in a book with the same durations, whose stream began after a gap. So no window spans the
// two, and only the later one's history can be part of another.
pub fn RecordBook.join(edit self, later: RecordBook) {
  for at, edit record in @records {
    if later.records[at].best is some(stretch) and record.is_beaten_by(stretch.total) {
      record.best = stretch
    }
  }

  @history = later.history
}

// A tie isn't enough, so the earliest of equal stretches keeps the record.
fn Record.is_beaten_by(self, total: i128) -> Bool {
  not (@best is some(best) and total <= best.total)
}

pub fn RecordBook.durations(self) -> List<Int> { @records.map(record => record.duration) }

// The rest of this file is only for the proofs, and is never compiled.

// Whether `best` is the record that a search of every complete window would find.
pub spec fn is_best(best: Stretch?, duration: Int, readings: [Reading]) -> Bool {
  match best {
    none => every from in 0..readings.size { not is_complete(readings, from, duration) }
    some(stretch) =>
      happened(stretch, duration, readings) and is_unbeaten(stretch, duration, readings)
  }
}

spec fn happened(stretch: Stretch, duration: Int, readings: [Reading]) -> Bool {
  any from in 0..readings.size { is_window_at(stretch, duration, readings, from) }
}

spec fn is_window_at(stretch: Stretch, duration: Int, readings: [Reading], from: Int) -> Bool {
  is_complete(readings, from, duration)
    and stretch.first_tick == readings[from].tick
    and stretch.last_tick == stretch.first_tick + duration - 1
    and stretch.total == total_of(readings[from..from + duration])
}

spec fn is_unbeaten(stretch: Stretch, duration: Int, readings: [Reading]) -> Bool {
  every from in 0..readings.size {
    if is_complete(readings, from, duration) {
      total = total_of(readings[from..from + duration])
      total < stretch.total
        or (total == stretch.total and stretch.first_tick <= readings[from].tick)
    }
  }
}

// A new reading adds at most one window, so the record only has to be compared with that.
proof fn record_carries_on(before: Record, after: Record, earlier: [Reading], reading: Reading) {
  spec readings = earlier + [reading]
  spec duration = before.duration
  spec newest = readings.size - duration

  require is_in_order(readings) and is_best(before.best, duration, earlier)
  require if is_complete(readings, newest, duration)
      and not (before.best is some(best) and best.total >= total_of(readings[newest..])) {
    after.best is some(stretch) and is_window_at(stretch, duration, readings, newest)
  } else {
    after.best == before.best
  }

  claim is_best(after.best, duration, readings)
}
