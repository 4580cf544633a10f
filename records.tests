test "history never outgrows the longest duration" {
  var book = RecordBook.new([3, 50, 7])
  for tick in 0..1000 {
    book.add(tick, 1)
    expect book.earlier_sums.size() == min(tick + 1, 50)
  }

  book.break_run()
  expect book.earlier_sums.size() == 0
}

test "no history is kept if there are no durations" {
  var book = RecordBook.new([])
  book.add(0, 1)
  expect book.earlier_sums.size() == 0
}
