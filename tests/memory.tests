// Counts the bytes that a tracker asks for, since the claims only count history's entries.
import sim
import sustained { Tracker }

const entry_bytes = 16

// Returns the bytes that were asked for while adding these ticks.
fn bytes_to_add(edit tracker: Tracker, first_tick: Int, count: Int) -> Int {
  sim.bytes_allocated(() => {
    for tick in first_tick..first_tick + count { tracker.add(tick, tick % 7) }
  })
}

fn bytes_to_make(duration: Int) -> Int {
  sim.bytes_allocated(() => { _ = Tracker.new([duration], [3]) })
}

test "a new tracker takes no more memory for a long duration than for a short one" {
  expect 0 < bytes_to_make(1) < 1000
  expect bytes_to_make(each(1000, 50_000_000, Int.max_value())) == bytes_to_make(1)
}

test "history grows with the ticks that have arrived, however long the duration" {
  var tracker = Tracker.new([each(50_000_000, Int.max_value())], [3])
  count = each(4, 1024, 1025)
  expect count * entry_bytes <= bytes_to_add(edit tracker, 0, count) < 2 * count * entry_bytes
}

test "full history takes just the room that the longest duration needs" {
  longest = each(3, 4, 1000, 1024, 1025, 1200)
  var tracker = Tracker.new([2, longest, 3], [3, 0])
  expect bytes_to_add(edit tracker, 0, 5000) == longest * entry_bytes
}

// Growing can move every entry, so it has to be rare.
test "history grows by doubling, until it has the room that it needs" {
  var tracker = Tracker.new([100], [3]), grew_at = List<Int>()
  for tick in 0..300 {
    if bytes_to_add(edit tracker, tick, 1) > 0 { grew_at.push(tick) }
  }

  expect grew_at == [0, 1, 2, 4, 8, 16, 32, 64]
}

type Ticks = Int where 1 <= it <= 200
type Step = run(Ticks) | gap | carry_on_in_a_copy
type Steps = List<Step> where it.size <= 12

// Returns a copy of a tracker, and the bytes that the copy asked for.
fn copy_of(tracker: Tracker) -> (Tracker, Int) {
  var copied = Tracker.new([])
  bytes = sim.bytes_allocated(() => { copied = copy tracker })
  (copied, bytes)
}

// A copy's list has no spare room, so it grows from a size that the original's never would.
test "no stream takes more room than its longest duration needs" (longest: Ticks, steps: Steps) {
  var tracker = Tracker.new([longest], [3]), tick = 0, history_bytes = 0
  (_, bytes_when_empty) = copy_of(tracker)
  for step in steps {
    match step {
      :run(count) => {
        history_bytes += bytes_to_add(edit tracker, tick, count)
        tick += count
      }
      :gap => tick += 1
      :carry_on_in_a_copy => {
        (copied, bytes) = copy_of(tracker)
        tracker = copied
        history_bytes = bytes - bytes_when_empty
      }
    }

    expect history_bytes <= longest * entry_bytes
  }
}

test "once history has been full, no later tick or gap takes any memory" {
  var tracker = Tracker.new([100, 5], [3, 0])
  _ = bytes_to_add(edit tracker, 0, 100)
  expect bytes_to_add(edit tracker, 100, 1000) == 0
  for run, count in [1, 99, 100, 101, 1000] {
    expect bytes_to_add(edit tracker, (run + 1) << 40, count) == 0
  }
}

test "history uses the same room again after an estimate" {
  var tracker = Tracker.new([100, 5], [3, 0])
  _ = bytes_to_add(edit tracker, 0, 100)
  expect sim.bytes_allocated(() => tracker.add_estimate(100, 9)) == 0
  expect bytes_to_add(edit tracker, 101, 1000) == 0
}

test "a stream whose runs are all short takes only the room for one run" {
  var tracker = Tracker.new([1_000_000], [3])
  _ = bytes_to_add(edit tracker, 0, 10)
  for run in 1..300 { expect bytes_to_add(edit tracker, run * 11, 10) == 0 }
}

test "a tracker with no durations takes no memory for its ticks" {
  var tracker = Tracker.new([], [3])
  expect bytes_to_add(edit tracker, 0, 1000) == 0
}

// This allows for the lists of one duration and one rate.
const fixed_bytes = 500

test "a restored history takes just the room that the longest duration needs" {
  longest = each(1025, 1200)
  held = each(1, 700, 5000)
  var tracker = Tracker.new([longest], [3])
  _ = bytes_to_add(edit tracker, 0, held)
  save = tracker.save()

  // The amounts are read into a list of Ints first, which is then freed.
  read_bytes = min(held, longest) * 8
  taken = sim.bytes_allocated(() => { tracker = Tracker.restore(save) }) - read_bytes
  expect taken + bytes_to_add(edit tracker, held, 5000) <= longest * entry_bytes + fixed_bytes
}

test "restoring takes no more memory for a long duration than for a short one" {
  var tracker = Tracker.new([each(3, 1_000_000_000, Int.max_value())], [3])
  _ = bytes_to_add(edit tracker, 0, 3)
  save = tracker.save()
  expect sim.bytes_allocated(() => { _ = Tracker.restore(save) }) <= fixed_bytes
}

test "a joined history takes just the room that the longest duration needs" {
  longest = each(1025, 1200)
  held = each(1, 700, 5000)
  var tracker = Tracker.new([longest], [3]), later = copy tracker
  _ = bytes_to_add(edit later, 10, held)
  tracker.add(0, 1)

  taken = sim.bytes_allocated(() => tracker.join(later))
  expect taken + bytes_to_add(edit tracker, 10 + held, 5000) <= longest * entry_bytes + fixed_bytes
}

test "a save takes 8 bytes a tick of history at most, and a little for each duration and rate" {
  listed = each(0, 1, 50)
  held = each(0, 1, 300)
  durations = List.filled_by(listed, at => if at == 0 { 300 } else { at })
  var tracker = Tracker.new(durations, List.filled_by(listed, at => at))
  tracker.add(Int.min_value(), Int.max_value())
  for at in 0..held {
    tracker.add(Int.max_value() - held + at, Int.max_value() - at)
  }

  expect tracker.save().size <= 8 * max(held, 1) + 150 + listed * (60 + 120)
}

test "a save holds no history from before an estimate" {
  var tracker = Tracker.new([300], [5])
  for tick in 0..300 { tracker.add(tick, Int.max_value()) }
  tracker.add_estimate(300, 7)
  expect tracker.save().size <= 150 + 60 + 120
}

test "a save of three amounts is small, however long the duration" {
  var tracker = Tracker.new([1_000_000_000], [5])
  for tick in 0..3 { tracker.add(tick, 7) }
  expect tracker.save().size < 2000
}
