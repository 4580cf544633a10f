// Streams for the other tests to feed to a tracker.

pub data Reading { tick: Int, amount: Int, is_estimate: Bool = false }

// An ordinary amount is written as tick:amount, and an estimate as tick~amount.
pub fn parse_readings(stream: Str) -> List<Reading> {
  stream.words().map(word => {
    is_estimate = word.has('~')
    (tick, amount) = word.cut(if is_estimate { '~' } else { ':' })
    Reading {
      tick: tick.to_int() else panic("a reading begins with its tick"),
      amount: amount?.to_int() else panic("a reading ends with its amount"),
      is_estimate,
    }
  })
}

expect parse_readings("-1:9 4~-20")
  == [Reading { tick: -1, amount: 9 }, Reading { tick: 4, amount: -20, is_estimate: true }]

pub type ShortDuration = Int where 1 <= it <= 8
pub type SlowRate = Int where 0 <= it <= 7

// A stream that's split has shorter runs, which need these to set records and build backlogs.
pub type ShorterDuration = Int where 1 <= it <= 5
pub type SlowerRate = Int where 0 <= it <= 5

// Small amounts make ties common, and the others try the whole range.
pub type Small = Int where -2 <= it <= 6

// The last four say how the stream is split among trackers, which splitting.tests carries out.
pub type Step =
  | burst(Small, Small, Small)
  | small(Small)
  | large(Int)
  | small_estimate(Small)
  | large_estimate(Int)
  | skip
  | restart
  | begin_another
  | begin_on_next_tick
  | join

pub type Steps = List<Step> where it.size <= 40

// A plain stream has no estimates, and goes to one tracker.
pub type PlainStep = Step where it is :burst(_, _, _) | :small(_) | :large(_) | :skip
pub type PlainSteps = List<PlainStep> where it.size <= 24

// Returns the readings that a step brings from `tick` on, and moves `tick` past the step.
pub fn take_step(edit tick: Int, step: Step) -> List<Reading> {
  amounts: List<Int> = match step {
    :burst(a, b, c) => [a, b, c]
    :small(amount) | :small_estimate(amount) => [amount]
    :large(amount) | :large_estimate(amount) => [amount]
    :skip | :restart | :begin_another | :begin_on_next_tick | :join => []
  }

  is_estimate = step is :small_estimate(_) | :large_estimate(_)
  first_tick = tick
  tick += if step is :skip | :begin_another { 1 } else { amounts.size }
  List.filled_by(amounts.size, at => Reading {
    tick: first_tick + at,
    amount: amounts[at],
    is_estimate,
  })
}

pub fn readings_of(first_tick: Int, steps: [PlainStep]) -> List<Reading> {
  var readings = List<Reading>(), tick = first_tick
  for step in steps { readings.append(take_step(edit tick, step)) }
  readings
}
