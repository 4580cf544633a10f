// Finds the record stretch for each duration, from only as much history as the longest one needs.

import ./ring { Ring }

// A run of ticks with none missing. It includes both its first tick and its last.
pub data Stretch { first_tick: Int, last_tick: Int, total: i128 }

// `best` is none until `duration` ticks in a row have been added.
pub data Record { duration: Int, best: Stretch? = none } where duration >= 1

// `sum` is the total of every amount so far. `earlier_sums` has what it was just before each of the
// newest ticks since the last gap, so a window's total takes one subtraction.
pub type RecordBook { pub readonly records: List<Record>, sum: i128, earlier_sums: Ring }

pub fn RecordBook.new(durations: [Int]) -> RecordBook {
  require durations.all(duration => duration >= 1)

  RecordBook {
    records: durations.map(duration => Record { duration }),
    sum: 0,
    earlier_sums: Ring.new(durations.max() else 0),
  }
}

// Forgets the history, so that no window can reach across a gap.
pub fn RecordBook.break_run(edit self) { @earlier_sums.clear() }

// Adds the amount of the next tick in the current run.
pub fn RecordBook.add(edit self, tick: Int, amount: Int) {
  @earlier_sums.push(@sum)
  @sum += amount
  for edit record in @records {
    if record.duration <= @earlier_sums.size() {
      offer(edit record, tick, @sum - @earlier_sums.back(record.duration))
    }
  }
}

// Offers the complete window that ends at `last_tick` as a new record.
fn offer(edit record: Record, last_tick: Int, total: i128) {
  // A tie isn't enough, so the earliest of equal stretches keeps the record.
  if record.best is some(best) and total <= best.total { return }

  record.best = Stretch { first_tick: last_tick - (record.duration - 1), last_tick, total }
}
