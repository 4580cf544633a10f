// What a save holds. Later releases have to read it, so saved/ records these types' layout, and
// tests/old_saves.tests has a save that was written by each format.

must not panic

import bytes { Bytes }
import ./queues { Queue }
import ./records { Record, durations_of, longest_duration }
import ./tally { Count, Tally }

// `amounts` is the history, oldest first. Its last amount is `last_tick`'s. Format 1 has no
// `estimates`.
pub data Contents {
  records: List<Record>,
  queues: List<Queue>,
  first_tick: Int?,
  last_tick: Int?,
  tally: Tally,
  amounts: List<Int>,
  estimates: Count = 0,
}

pub Contents is Bytes

// Whether every number is one that the ticks could have brought about. This is what keeps a forgery
// from overflowing a later call. It doesn't show that the numbers agree with one another.
pub fn Contents.is_safe_to_restore(self) -> Bool {
  @tally.could_span(@first_tick, @last_tick)
    and @estimates <= @tally.count
    and @amounts.size <= min(@tally.count, longest_duration(durations_of(@records)))
    and @queues.all(queue => queue.could_come_from(@tally))
}
