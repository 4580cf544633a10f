import sustained { Backlog, OutOfOrder, Tracker }
import ./streams { PlainSteps, Reading, SlowRate, readings_of }
import ./trackers { feed, tracker_of }

test "each rate has its own backlog, whose peak is dated by when it was first reached" {
  tracker = tracker_of([], [5, 0, 9], "0:9 1:7 2:0 3:0 4:9 5:7 6:4")
  expect tracker.backlogs == [
    Backlog { rate: 5, current: 5, peak: 6, peak_tick: 1 },
    Backlog { rate: 0, current: 36, peak: 36, peak_tick: 6 },
    Backlog { rate: 9, current: 0, peak: 0, peak_tick: none },
  ]
}

test "the smallest rate that fits is recommended, whatever the order of the list" {
  tracker = tracker_of([], [8, 2, 5, 8], "0:9 1:7")
  expect tracker.recommend(12) == 2
  expect tracker.recommend(11) == 5
  expect tracker.recommend(6) == 5
  expect tracker.recommend(5) == 8
  expect tracker.recommend(0) is none
}

test "a rate that overflowed long ago is still ruled out" {
  var tracker = Tracker.new([1], [1, 50])
  tracker.add(0, 60)
  for tick in 1..1000 { tracker.add(tick, 0) }
  expect tracker.backlogs[0].current == 0
  expect tracker.recommend(10) == 50
}

test "a backlog is held over missing ticks, and drained by zeros" {
  held = tracker_of([], [5], "0:9 3:9")
  drained = tracker_of([], [5], "0:9 1:0 2:0 3:9")
  expect held.backlogs[0].peak == 8 and drained.backlogs[0].peak == 4
}

test "a negative amount earns no credit against a later burst" {
  tracker = tracker_of([], [5], "0:-100 1:9")
  expect tracker.backlogs[0].peak == 4
}

test "an empty stream fits any rate, but nothing fits a negative buffer or an empty list" {
  expect Tracker.new([], [4, 3]).recommend(0) == 3
  expect Tracker.new([], [4, 3]).recommend(-1) is none
  expect Tracker.new([1]).recommend(100) is none
}

test "a backlog too large for an Int is exact" {
  high = Int.max_value()
  tracker = tracker_of([], [0, high], "0:{high} 1:{high} 2:{high} 3:{Int.min_value()}")
  expect tracker.backlogs[0].peak == i128(high) * 3
  expect tracker.recommend(high) == high
  expect tracker.recommend(i128(high) * 3) == 0
}

test "a refused amount joins no backlog" {
  var tracker = Tracker.new([], [0])
  tracker.add(1, 2)
  expect tracker.add(1, 50) fails OutOfOrder { .. }
  expect tracker.backlogs == [Backlog { rate: 0, current: 2, peak: 2, peak_tick: 1 }]
}

expect Tracker.new([], [3, -2]) fails :negative_rate(-2)

// Uses no queue: the allowance is the most by which any span of readings outran the rate.
fn plain_allowance(readings: [Reading], rate: Int) -> i128 {
  var most: i128 = 0
  for first in 0..readings.size {
    var excess: i128 = 0
    for reading in readings[first..] {
      excess += i128(reading.amount) - rate
      most = max(most, excess)
    }
  }

  most
}

test "allowances and advice match a search of every span" (
  listed: [SlowRate; 4],
  steps: PlainSteps,
) {
  rates: List<Int> = listed.map(rate => Int(rate))
  readings = readings_of(0, steps)
  var tracker = Tracker.new([], rates)
  feed(edit tracker, readings)

  allowances = rates.map(rate => plain_allowance(readings, rate))
  expect tracker.backlogs.map(backlog => backlog.peak) == allowances
  for allowance in allowances {
    for buffer in [allowance - 1, allowance] {
      fitting = rates.filter(rate => plain_allowance(readings, rate) <= buffer)
      expect tracker.recommend(buffer) == fitting.min()
    }
  }
}
