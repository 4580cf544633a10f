#!/bin/sh
# Adds the package to a program that may never panic or hang, which has to prove. The package's
# own proof doesn't show that, since an importer proves what it relies on again.
set -eu

package=$(pwd)
project=$(mktemp -d)
trap 'rm -rf "$project"' EXIT
cd "$project"

head -n 1 "$package/package.stet" > package.stet
stet add "$package" metrics/sustained > added.txt 2>&1 || { cat added.txt; exit 1; }
if grep 'unproved' added.txt; then
  echo "stet add warns users that the package could panic" >&2
  exit 1
fi

mkdir src
cat > src/main.stet <<'END'
must not panic
must terminate

import metrics/sustained { OutOfOrder, Timeline, Tracker }

// Makes every public call, on values that the prover knows nothing about.
fn use_all(edit tracker: Tracker, timeline: Timeline, moment: Moment, number: Int, buffer: i128) {
  tracker.add(timeline.tick_at(moment), number) catch e { _ = "{e}" }
  tracker.add_estimate(number, number) catch e { _ = "{e}" }
  _ = tracker.best(number) catch e { _ = "{e}" }
  _ = tracker.records()
  _ = tracker.recommend(buffer)
  _ = tracker.missing_ticks()
  _ = tracker.estimated_ticks()
  _ = timeline.start_of(number)
}

fn put_together(edit tracker: Tracker, unknown: [u8]) {
  later = Tracker.restore(unknown) catch e {
    _ = "{e}"
    return
  }

  tracker.join(later) catch e { _ = "{e}" }
  _ = tracker.save()
}

// These two rely on what the calls promise of a refusal.
pub fn add(edit tracker: Tracker, tick: Int, amount: Int, is_estimate: Bool) {
  claim fails == (old tracker.last_tick is some(last) and tick <= last)
  claim if fails OutOfOrder(e) { e.tick == tick and e.last_tick == old tracker.last_tick }
  claim if fails { identical(tracker, old tracker) }

  if is_estimate { tracker.add_estimate(tick, amount) } else { tracker.add(tick, amount) }
}

pub fn join(edit tracker: Tracker, later: Tracker) {
  claim if fails { identical(tracker, old tracker) }

  tracker.join(later)
}

fn main() {
  numbers = Env.args().filter_map(arg => arg.to_int())
  [first, second, ..] = numbers else return
  var tracker = Tracker.new(numbers, numbers[1..]) catch e {
    _ = "{e}"
    return
  }

  put_together(edit tracker, numbers.map(number => u8.wrap(number)))
  tick_length = Duration.from_ms(first)
  if tick_length <= 0s { return }
  use_all(edit tracker, Timeline { start: Clock.now(), tick_length }, Clock.now(), first, second)
}
END

stet prove
