// Streams for the other tests to feed to a tracker.
import sustained { Tracker }

pub data Reading { tick: Int, amount: Int }

// Adds the amounts at ticks 0, 1, 2 and so on. A none is a missing tick.
pub fn feed(edit tracker: Tracker, amounts: [Int?]) {
  for tick, known in amounts {
    if known is some(amount) { tracker.add(tick, amount) }
  }
}

// Small amounts make ties common, and the others try the whole range.
pub type Small = Int where -2 <= it <= 6
pub type Step = burst(Small, Small, Small) | small(Small) | large(Int) | skip
pub type Steps = List<Step> where it.size <= 24

pub fn readings_of(first_tick: Int, steps: [Step]) -> List<Reading> {
  var readings = List<Reading>(), tick = first_tick
  for step in steps {
    amounts: List<Int> = match step {
      :burst(a, b, c) => [a, b, c]
      :small(amount) => [amount]
      :large(amount) => [amount]
      :skip => []
    }

    for at, amount in amounts { readings.push(Reading { tick: tick + at, amount }) }
    tick += max(amounts.size, 1)
  }

  readings
}
