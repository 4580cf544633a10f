test "history never outgrows the longest duration, and is dropped at a gap" {
  var book = RecordBook.new([3, 50, 7])
  for tick in 0..1000 {
    book.add(Reading { tick, amount: 1 })
    expect book.history.size() == min(tick + 1, 50)
  }

  book.add(Reading { tick: 2000, amount: 1 })
  expect book.history.size() == 1
}

test "no history is kept if there are no durations" {
  var book = RecordBook.new([])
  book.add(Reading { tick: 0, amount: 1 })
  expect book.history.size() == 0
}
