// Finds the record stretch for each duration, from only as much history as the longest one needs.

// A run of ticks with none missing. It includes both its first tick and its last.
pub data Stretch { first_tick: Int, last_tick: Int, total: i128 }

// `best` is none until `duration` ticks in a row have been added.
pub data Record { duration: Int, best: Stretch? }

// `total` is the sum of the newest `duration` amounts since the last gap, or of all those amounts
// if there are fewer.
type Window { duration: Int, total: i128 = 0, best: Stretch? = none }

// `recent` holds the newest amounts since the last gap, up to `longest` of them.
pub type RecordBook { windows: List<Window>, longest: Int, recent: Deque<Int> }

pub fn RecordBook.new(durations: [Int]) -> RecordBook {
  require durations.all(duration => duration >= 1)

  RecordBook {
    windows: durations.map(duration => Window { duration }),
    longest: durations.max() else 0,
    recent: Deque(),
  }
}

// Starts every window afresh, so that none of them can reach across a gap.
pub fn RecordBook.break_run(edit self) {
  @recent.clear()
  for edit window in @windows { window.total = 0 }
}

// Adds the amount of the next tick in the current run.
pub fn RecordBook.add(edit self, tick: Int, amount: Int) {
  for edit window in @windows { window.slide(@recent, tick, amount) }
  @recent.push_back(amount)
  if @recent.size > @longest { @recent.pop_front() }
}

// Moves the window on to end at `tick`. `earlier` holds the amounts that came just before it.
fn Window.slide(edit self, earlier: Deque<Int>, tick: Int, amount: Int) {
  if earlier.size >= @duration { @total -= earlier[earlier.size - @duration] }
  @total += amount

  is_complete = earlier.size + 1 >= @duration
  if is_complete and beats(@total, @best) {
    @best = Stretch { first_tick: tick - (@duration - 1), last_tick: tick, total: @total }
  }
}

// A tie isn't enough, so the earliest of equal stretches keeps the record.
fn beats(total: i128, best: Stretch?) -> Bool {
  holder = best else return true
  total > holder.total
}

pub fn RecordBook.records(self) -> List<Record> {
  @windows.map(window => Record { duration: window.duration, best: window.best })
}

// Returns none if the duration wasn't listed.
pub fn RecordBook.record(self, duration: Int) -> Record? {
  window = try @windows.first_where(listed => listed.duration == duration)
  Record { duration, best: window.best }
}
