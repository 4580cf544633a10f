// Converts between tick numbers and dates, for streams whose ticks follow the clock.

// Tick 0 begins at `start`, and the ticks before it are negative.
pub data Timeline { start: Moment, tick_length: Duration } where tick_length > 0s

// Returns the tick that a moment falls in.
pub fn Timeline.tick_at(self, moment: Moment) -> Int {
  claim @start_micros(result) <= moment.micros() < @start_micros(result + 1)

  (moment.micros() - @start.micros()).floor_div(@tick_length.micros())
}

// Returns the moment when a tick begins, or none if that's outside a Moment's range.
pub fn Timeline.start_of(self, tick: Int) -> Moment? {
  claim if result is some(moment) { moment.micros() == @start_micros(tick) }
  claim (result is none) == (@start_micros(tick).abs() > 1 << 59)

  micros = i128(@start.micros()) + i128(tick) * @tick_length.micros()
  Moment.checked_from_micros(try Int.of(micros))
}

pub spec fn Timeline.start_micros(self, tick: Int) -> Int {
  @start.micros() + tick * @tick_length.micros()
}
