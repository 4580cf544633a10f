// Streams for the other tests to feed to a tracker.

pub data Reading { tick: Int, amount: Int, is_estimate: Bool = false }

// An ordinary amount is written as tick:amount, and an estimate as tick~amount.
pub fn parse_readings(stream: Str) -> List<Reading> {
  stream.words().map(word => {
    is_estimate = word.has('~')
    (tick, amount) = word.cut(if is_estimate { '~' } else { ':' })
    Reading {
      tick: tick.to_int() else panic("a reading begins with its tick"),
      amount: amount?.to_int() else panic("a reading ends with its amount"),
      is_estimate,
    }
  })
}

expect parse_readings("-1:9 4~-20")
  == [Reading { tick: -1, amount: 9 }, Reading { tick: 4, amount: -20, is_estimate: true }]

// Small amounts make ties common, and the others try the whole range.
pub type Small = Int where -2 <= it <= 6
pub type Step = burst(Small, Small, Small) | small(Small) | large(Int) | skip
pub type Steps = List<Step> where it.size <= 24

pub fn readings_of(first_tick: Int, steps: [Step]) -> List<Reading> {
  var readings = List<Reading>(), tick = first_tick
  for step in steps {
    amounts: List<Int> = match step {
      :burst(a, b, c) => [a, b, c]
      :small(amount) => [amount]
      :large(amount) => [amount]
      :skip => []
    }

    for at, amount in amounts { readings.push(Reading { tick: tick + at, amount }) }
    tick += max(amounts.size, 1)
  }

  readings
}
