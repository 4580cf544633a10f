// Forged saves, which have the right checksum. They're made here, where the format can be seen.
import sim

fn genuine() -> Contents {
  var tracker = Tracker.new([3, 1], [4, 0])
  for (tick, amount) in [(0, 2), (1, 9), (5, 7), (6, 1)] { tracker.add(tick, amount) }
  tracker.contents()
}

fn forged(saved: Contents) -> List<u8> { envelope.wrap(bytes.encode(saved)) }

// Makes every call on a tracker, none of which may panic. What it then saves has to open.
fn use_all(tracker: Tracker) {
  durations = tracker.records().map(record => record.duration)
  var before = Tracker.new(durations, tracker.backlogs.map(backlog => backlog.rate))
  var after = copy before
  amount = each(Int.min_value(), Int.max_value())
  before.add(Int.min_value(), amount)
  if each(true, false) {
    after.add(Int.max_value(), amount)
  } else {
    after.add_estimate(Int.max_value(), amount)
  }

  before.join(tracker) catch _ { before = tracker }
  if before.last_tick is some(last) and last < Int.max_value() { before.add(last + 1, amount) }
  before.join(after) catch _ {}
  _ = before.recommend(0)
  expect before.missing_ticks() >= before.estimated_ticks() >= 0
  expect Tracker.restore(before.save()).contents() == before.contents()
}

type Forgery =
  | no_first_tick
  | no_last_tick
  | fewer_ticks_than_amounts
  | ticks_but_no_amounts
  | total_too_high
  | total_too_low
  | history_over_longest_duration
  | history_over_count
  | negative_backlog
  | backlog_over_peak
  | peak_too_high
  | negative_surge
  | surge_too_low_for_total
  | estimates_over_count
  | surge_too_high

test "a forgery whose numbers are out of range is refused" {
  var saved = genuine()
  too_much = i128(Int.max_value()) * 4 + 1
  match each(Forgery.all) {
    :no_first_tick => saved.first_tick = none
    :no_last_tick => saved.last_tick = none
    :fewer_ticks_than_amounts => saved.first_tick = 4
    :ticks_but_no_amounts => saved.tally = Tally {}
    :total_too_high => saved.tally.total = too_much
    :total_too_low => saved.tally.total = i128(Int.min_value()) * 4 - 1
    :history_over_longest_duration => saved.amounts = [1, 1, 1, 1]
    :history_over_count => saved.tally.count = 1
    :negative_backlog => saved.queues[1].backlog.current = -1
    :backlog_over_peak => saved.queues[1].backlog.current = saved.queues[1].backlog.peak + 1
    :peak_too_high => saved.queues[1].backlog.peak = too_much
    :negative_surge => saved.queues[1].surge.height = -1
    :surge_too_low_for_total => saved.queues[1].surge.height -= 1
    :estimates_over_count => saved.estimates = saved.tally.count + 1
    :surge_too_high => saved.queues[1].surge.height = too_much
  }

  expect Tracker.restore(forged(saved)) fails :damaged
}

test "a forgery with every number at a limit overflows no later call" {
  margin = each(0, 3)
  count = (i128(1) << 64) - 2 * margin
  most = count * Int.max_value()
  rate = each(0, Int.max_value())
  total = each(count * Int.min_value(), most)
  backlog = Backlog { rate, current: each(0, most), peak: most }
  height = each(0, most)
  saved = Contents {
    ..genuine(),
    queues: [Queue { backlog, surge: Surge { height } }],
    first_tick: Int.min_value() + margin,
    last_tick: Int.max_value() - margin,
    tally: Tally { count, total },
    amounts: [Int.min_value(), Int.min_value(), Int.max_value()],
    estimates: each(0, count),
  }

  // A surge has to cover what was never served, plus what has drained since the peak. The least
  // total is so far below zero that any surge does.
  never_served = if rate == 0 { most } else { 0 }
  drained = backlog.peak - backlog.current
  is_surge_too_low = total == most and height - drained < never_served
  if is_surge_too_low {
    expect Tracker.restore(forged(saved)) fails :damaged
  } else {
    use_all(Tracker.restore(forged(saved)))
  }
}

test "a join onto the very next tick can fill every tick that there is" {
  count = (i128(1) << 64) - 1
  most = count * Int.max_value()
  backlog = Backlog { rate: 0, current: most, peak: most }
  saved = Contents {
    records: [],
    queues: [Queue { backlog, surge: Surge { height: most } }],
    first_tick: Int.min_value(),
    last_tick: Int.max_value() - 1,
    tally: Tally { count, total: most },
    amounts: [],
  }

  var tracker = Tracker.restore(forged(saved)), last = Tracker.new([], [0])
  last.add(Int.max_value(), Int.max_value())
  tracker.join(last)
  expect tracker.backlogs[0].peak == most + Int.max_value() and tracker.missing_ticks() == 0
  use_all(tracker)
}

test "contents with any bytes changed are refused, or are safe to use" (changes: [(u8, u8); 2]) {
  var changed = bytes.encode(genuine())
  for (at, byte) in changes { changed[Int(at) % changed.size] = byte }
  tracker = Tracker.restore(envelope.wrap(changed)) catch :damaged { return }
  use_all(tracker)
}

// These bytes begin a list, a list of records and a list of numbers, each of 2^24 items.
const huge_lists: List<List<u8>> = [[123, 0, 0, 0, 1], [187, 0, 0, 0, 1], [239, 27, 0, 0, 0, 1]]

test "a forged length takes no more memory than the bytes could fill" {
  encoded = bytes.encode(genuine())
  for at in 0..encoded.size {
    for list in huge_lists {
      save = envelope.wrap(concat([encoded[..at], list, encoded[at + 1..]]))
      taken = sim.bytes_allocated(() => {
        _ = Tracker.restore(save) catch :damaged { return }
      })

      expect taken <= 20 * save.size
    }
  }
}
