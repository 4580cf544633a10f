// Times the tracker on two large streams of one amount a second.
import random
import sustained { Tracker }

fn run(name: Str, ticks: Int, durations: [Int], rates: [Int]) {
  var tracker = Tracker.new(durations, rates), rng = random.new(1)
  start = Clock.monotonic()
  for tick in 0..ticks { tracker.add(tick, rng.below(1000)) }
  elapsed = Clock.monotonic() - start

  // The answers are printed so that the work can't be optimized away.
  held = tracker.records().count(record => record.best is not none)
  fitting = tracker.recommend(10_000) else panic("the fastest rate is over every amount")
  Console.print("{name}: {held} records and a rate of {fitting}, in {elapsed}")
}

fn main() {
  day = 86_400
  rates = List.filled_by(10, at => 100 * (at + 1))
  run("a year", 365 * day, [1, 5, 15, 60, 300, 900, 3600, day, 7 * day, 30 * day], rates)
  run("a day, at every duration up to an hour", day, List.filled_by(3600, at => at + 1), rates)
}
