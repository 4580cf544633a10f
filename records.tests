test "history never outgrows the longest duration, and is dropped at a gap" {
  var book = RecordBook.new([3, 50, 7]), earlier: ProofOnly<List<Reading>> = proof_only([])
  for tick in 0..1000 {
    reading = Reading { tick, amount: 1 }
    book.add(reading, false, earlier)
    earlier = proof_only(earlier + [reading])
    expect book.earlier_sums.size() == min(tick + 1, 50)
  }

  book.add(Reading { tick: 2000, amount: 1 }, true, earlier)
  expect book.earlier_sums.size() == 1
}

test "no history is kept if there are no durations" {
  var book = RecordBook.new([])
  book.add(Reading { tick: 0, amount: 1 }, false, proof_only([]))
  expect book.earlier_sums.size() == 0
}
