// Keeps just enough of a stream to total its newest windows.

must not panic

import ./ring { Ring }
import ./stream { Reading, is_complete, is_in_order, no_window_crosses, total_of }

// `sum` is the total of every amount so far. `earlier_sums` has what it was just before each of the
// newest ticks since the last gap or estimate, so a window's total takes one subtraction.
// `readings` is all that this history was given, which only the proofs see. After a restore or a
// join, that's just the end of the stream.
//
// These rules are claims on the type, and not a `proved require` on each method, because an
// importer can't rule out an overflow by one of those.
pub type History {
  last_tick: Int?,
  sum: i128,
  earlier_sums: Ring,
  pub readonly readings: ProofOnly<List<Reading>>,
}
  claim is_in_order(@readings) and @last_tick == @readings.last()?.tick
  claim @sum == total_of(@readings)
  claim @size() == min(run_length(@readings), @capacity())
  claim every age in 0..@size() {
    @earlier_sums.newest_first()[age] == total_of(@readings[..@readings.size - 1 - age])
  }

// `capacity` is the longest window that will be asked for.
pub fn History.new(capacity: Int) -> History {
  require capacity >= 0
  claim result.capacity() == capacity and result.readings.size == 0

  History { last_tick: none, sum: 0, earlier_sums: Ring.new(capacity), readings: proof_only([]) }
}

// Returns a history of one unbroken run of amounts, which ends at `last_tick`.
pub fn History.of_run(capacity: Int, amounts: [Int], last_tick: Int) -> History {
  require capacity >= 0 and i128(last_tick) - amounts.size + 1 >= Int.min_value()
  claim result.capacity() == capacity and result.goes_up_to(last_tick)
  claim if amounts.size <= capacity { result.holds(amounts) }

  var history = History.new(capacity)
  for at, amount in amounts {
    invariant history.capacity() == capacity and history.readings.size == at
    invariant history.size() == min(at, capacity)
    invariant if at > 0 { history.last_tick == last_tick - (amounts.size - at) }
    invariant every done in 0..at { history.readings[done].amount == amounts[done] }

    history.add(Reading { tick: last_tick - (amounts.size - 1 - at), amount })
  }

  history
}

pub fn History.size(self) -> Size { @earlier_sums.size() }

// Whether every tick so far is before this one.
pub fn History.is_before(self, tick: Int) -> Bool {
  not (@last_tick is some(last_tick) and tick <= last_tick)
}

pub fn History.add(edit self, reading: Reading) {
  spec earlier = old @readings
  spec readings = earlier + [reading]

  require @is_before(reading.tick)
  claim @readings == readings and @capacity() == (old self).capacity()
  claim @size() <= (old self).size() + 1

  // Forgetting the history keeps any window from reaching across the gap.
  if @last_tick is some(previous) and reading.tick > previous + 1 { @earlier_sums.clear() }

  // An estimate's tick is missing too, so no window may include it.
  if reading.is_estimate { @earlier_sums.clear() } else { @earlier_sums.push(@sum) }
  proof stream.size_is_limited(readings)
  proof stream.total_is_limited(readings)
  @sum += reading.amount
  @last_tick = reading.tick
  @readings = proof_only(readings)

  prove every count in 0..=earlier.size { readings[..count] == earlier[..count] }
}

// Whether the newest `duration` ticks are all here, with none missing.
pub fn History.has_window(self, duration: Int) -> Bool {
  require duration >= 1
  claim if duration <= @capacity() {
    result == is_complete(@readings, @readings.size - duration, duration)
  }

  proof run_is_complete(@readings, duration)
  duration <= @size()
}

// Returns the total of the newest `duration` ticks.
pub fn History.window_total(self, duration: Int) -> i128 {
  spec from = @readings.size - duration

  require 1 <= duration <= @size()
  claim from >= 0 and result == total_of(@readings[from..])

  proof stream.size_is_limited(@readings)
  proof stream.total_is_limited(@readings[from..])
  prove total_of(@readings[from..]) == total_of(@readings) - total_of(@readings[..from])
  @sum - @earlier_sums.back(duration)
}

// Returns the amounts that are held, oldest first.
pub fn History.amounts(self) -> List<Int> {
  claim @holds(result)

  List.filled_by(@size(), at => @amount_back(@size() - at))
}

// Counts back from the end, where 1 is the newest amount.
fn History.amount_back(self, steps: Int) -> Int {
  require 1 <= steps <= @size()
  claim result == @readings[@readings.size - steps].amount

  Int(@window_total(steps) - if steps == 1 { 0 } else { @window_total(steps - 1) })
}

// The rest of this file is only for the proofs, and is never compiled.

pub spec fn History.capacity(self) -> Int { @earlier_sums.capacity }

pub spec fn History.goes_up_to(self, tick: Int?) -> Bool {
  @last_tick is none or @last_tick == tick
}

pub spec fn History.holds(self, amounts: [Int]) -> Bool {
  amounts.size == @size() and every at in 0..@size() {
    amounts[at] == @readings[@readings.size - @size() + at].amount
  }
}

// Whether this holds just what a history that was given all of these readings would.
pub spec fn History.is_end_of(self, readings: [Reading]) -> Bool {
  @goes_up_to(readings.last()?.tick)
    and @size() == min(run_length(readings), @capacity())
    and every age in 0..@size() {
      @readings[@readings.size - 1 - age].amount == readings[readings.size - 1 - age].amount
    }
}

// How many readings there have been since the last gap or estimate.
spec fn run_length(readings: [Reading]) -> Int {
  claim 0 <= result <= readings.size
  claim if readings.last() is some(last) { (result == 0) == last.is_estimate }

  size = readings.size
  if size > 0 and readings[size - 1].is_estimate { return 0 }
  if size < 2 { return size }
  if readings[size - 1].tick != readings[size - 2].tick + 1 { return 1 }
  run_length(readings[..size - 1]) + 1
}

// The newest window is complete just when it fits in the run since the last gap or estimate.
proof fn run_is_complete(readings: [Reading], duration: Int) {
  require duration >= 1
  claim is_complete(readings, readings.size - duration, duration)
    == (duration <= run_length(readings))
  decreases duration

  if duration > 1 and readings.size > 0 {
    run_is_complete(readings[..readings.size - 1], duration - 1)
  }
}

// The end of a stream has the same newest window as all of it.
pub proof fn window_is_kept(history: History, readings: [Reading], duration: Int) {
  spec kept = history.readings

  require history.is_end_of(readings) and 1 <= duration <= history.capacity()

  claim is_complete(readings, readings.size - duration, duration) == (duration <= history.size())
  claim if duration <= history.size() {
    total_of(kept[kept.size - duration..]) == total_of(readings[readings.size - duration..])
  }

  run_is_complete(readings, duration)
}

pub proof fn end_survives_join(history: History, earlier: [Reading], later: [Reading]) {
  require history.is_end_of(later) and later.size > 0
  require no_window_crosses(earlier, later, history.capacity())
  claim history.is_end_of(earlier + later)

  run_stops_at_seam(earlier, later, history.capacity())
}

proof fn run_stops_at_seam(earlier: [Reading], later: [Reading], longest: Int) {
  require later.size > 0 and no_window_crosses(earlier, later, longest)
  claim min(run_length(earlier + later), longest) == min(run_length(later), longest)
  decreases later.size

  if later.size > 1 { run_stops_at_seam(earlier, later[..later.size - 1], longest) }
}
