// Forged saves, which have the right checksum. They're made here, where the format can be seen.
import sim

fn genuine() -> Contents {
  var tracker = Tracker.new([3, 1], [4, 0])
  for (tick, amount) in [(0, 2), (1, 9), (5, 7), (6, 1)] { tracker.add(tick, amount) }
  tracker.contents()
}

fn forged(saved: Contents) -> List<u8> { envelope.wrap(bytes.encode(saved)) }

// Makes every call on a tracker, none of which may panic. What it then saves has to open.
fn use_all(tracker: Tracker) {
  durations = tracker.records().map(record => record.duration)
  var before = Tracker.new(durations, tracker.backlogs.map(backlog => backlog.rate))
  var after = copy before
  amount = each(Int.min_value(), Int.max_value())
  before.add(Int.min_value(), amount)
  if each(true, false) {
    after.add(Int.max_value(), amount)
  } else {
    after.add_estimate(Int.max_value(), amount)
  }

  before.join(tracker) catch _ { before = tracker }
  if before.last_tick is some(last) and last < Int.max_value() { before.add(last + 1, amount) }
  before.join(after) catch _ {}
  _ = before.recommend(0)
  expect before.missing_ticks() >= before.estimated_ticks() >= 0
  expect Tracker.restore(before.save()).contents() == before.contents()
}

test "a forgery whose numbers are out of range is refused" {
  var saved = genuine()
  too_much = i128(Int.max_value()) * 4 + 1
  match each(0..15) {
    0 => saved.first_tick = none
    1 => saved.last_tick = none
    2 => saved.first_tick = 4
    3 => saved.tally = Tally {}
    4 => saved.tally.total = too_much
    5 => saved.tally.total = i128(Int.min_value()) * 4 - 1
    6 => saved.amounts = [1, 1, 1, 1]
    7 => saved.tally.count = 1
    8 => saved.queues[1].backlog.current = -1
    9 => saved.queues[1].backlog.current = saved.queues[1].backlog.peak + 1
    10 => saved.queues[1].backlog.peak = too_much
    11 => saved.queues[1].surge.height = -1
    12 => saved.queues[1].surge.height -= 1
    13 => saved.estimates = saved.tally.count + 1
    else => saved.queues[1].surge.height = too_much
  }

  expect Tracker.restore(forged(saved)) fails :damaged
}

test "a forgery with every number at a limit overflows no later call" {
  margin = each(0, 3)
  count = (i128(1) << 64) - 2 * margin
  most = count * Int.max_value()
  rate = each(0, Int.max_value())
  total = each(count * Int.min_value(), most)
  backlog = Backlog { rate, current: each(0, most), peak: most }
  height = each(0, most)
  saved = Contents {
    ..genuine(),
    queues: [Queue { backlog, surge: Surge { height } }],
    first_tick: Int.min_value() + margin,
    last_tick: Int.max_value() - margin,
    tally: Tally { count, total },
    amounts: [Int.min_value(), Int.min_value(), Int.max_value()],
    estimates: each(0, count),
  }

  // The greatest total needs a full surge if it's never served, and so does draining the peak.
  surges_needed = if total < 0 {
    0
  } else {
    [rate == 0, backlog.current == 0].count(needs => needs)
  }

  if surges_needed > height / most {
    expect Tracker.restore(forged(saved)) fails :damaged
  } else {
    use_all(Tracker.restore(forged(saved)))
  }
}

test "a join onto the very next tick can fill every tick that there is" {
  count = (i128(1) << 64) - 1
  most = count * Int.max_value()
  backlog = Backlog { rate: 0, current: most, peak: most }
  saved = Contents {
    records: [],
    queues: [Queue { backlog, surge: Surge { height: most } }],
    first_tick: Int.min_value(),
    last_tick: Int.max_value() - 1,
    tally: Tally { count, total: most },
    amounts: [],
  }

  var tracker = Tracker.restore(forged(saved)), last = Tracker.new([], [0])
  last.add(Int.max_value(), Int.max_value())
  tracker.join(last)
  expect tracker.backlogs[0].peak == most + Int.max_value() and tracker.missing_ticks() == 0
  use_all(tracker)
}

test "contents with any bytes changed are refused, or are safe to use" (changes: [(u8, u8); 2]) {
  var changed = bytes.encode(genuine())
  for (at, byte) in changes { changed[Int(at) % changed.size] = byte }
  tracker = Tracker.restore(envelope.wrap(changed)) catch :damaged { return }
  use_all(tracker)
}

// These bytes begin a list, a list of records and a list of numbers, each of 2^24 items.
const huge_lists: List<List<u8>> = [[123, 0, 0, 0, 1], [187, 0, 0, 0, 1], [239, 27, 0, 0, 0, 1]]

test "a forged length takes no more memory than the bytes could fill" {
  encoded = bytes.encode(genuine())
  for at in 0..encoded.size {
    for list in huge_lists {
      save = envelope.wrap(concat([encoded[..at], list, encoded[at + 1..]]))
      taken = sim.bytes_allocated(() => {
        _ = Tracker.restore(save) catch :damaged { return }
      })

      expect taken <= 20 * save.size
    }
  }
}
