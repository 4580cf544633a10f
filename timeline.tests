const minutes = Timeline { start: Moment.from_seconds(1000), tick_length: 1m }

test "a tick includes its start, and not its end" {
  expect minutes.tick_at(Moment.from_seconds(1000)) == 0
  expect minutes.tick_at(Moment.from_seconds(1059)) == 0
  expect minutes.tick_at(Moment.from_seconds(1060)) == 1
  expect minutes.start_of(1) == Moment.from_seconds(1060)
}

test "the moments before the start are in negative ticks" {
  expect minutes.tick_at(Moment.from_seconds(999)) == -1
  expect minutes.start_of(-1) == Moment.from_seconds(940)
}

test "a tick beyond the calendar has no date" {
  expect minutes.start_of(each(1 << 34, Int.max_value(), Int.min_value())) is none
}
