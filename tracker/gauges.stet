// How a tracker holds each rate's queue, as a backlog and a gauge, and keeps it up to date.

part of sustained

// Keeps a surge, without the cost of working it out at every tick. Every new surge is a new peak
// too, and can be worked out from that peak until the queue next runs dry. `is_stale` says that
// there's been a peak since `noted` was brought up to date.
type Gauge { noted: Surge = Surge {}, is_stale: Bool = false }

// Returns the surge that goes with a backlog.
fn Gauge.surge(self, backlog: Backlog, tally: Tally) -> Surge {
  // These are plain `require`s, so that an importer's proof can use them too.
  require 0 <= backlog.current <= backlog.peak
  require not @is_stale or tally.total <= i128.max_value() - (backlog.peak - backlog.current)
  claim result.height == @height(backlog, tally) and result.tick == @tick(backlog, tally)

  if not @is_stale { return @noted }
  drained = backlog.peak - backlog.current
  @noted.raised_to(unserved(tally.total + drained, tally.count, backlog.rate), backlog.peak_tick)
}

fn Tracker.read_queue(self, at: Int) -> Queue {
  require 0 <= at < @backlogs.size
  claim result == @queue(at)

  Queue { backlog: @backlogs[at], surge: @gauges[at].surge(@backlogs[at], @tally) }
}

// Moves one rate's queue on by a tick. `tally` doesn't count the reading yet.
//
// This runs for every rate at every tick. So it's `inline`, and it takes the gauge's position,
// since an `edit` gauge would be copied out of its list and back. It has to stay private, or it
// would need `require`s, which would be tested each time.
inline fn advance_queue(
  edit backlog: Backlog,
  edit gauges: [Gauge],
  at: Int,
  tally: Tally,
  reading: Reading,
) {
  level = backlog.current + reading.amount - backlog.rate

  // If the queue is about to run dry, this is the last chance to work out the surge.
  if gauges[at].is_stale and level < 0 {
    gauges[at] = Gauge { noted: gauges[at].surge(backlog, tally) }
  }

  // Service that isn't used can't be saved for later.
  backlog.current = at_least_zero(level)
  if backlog.current > backlog.peak {
    backlog.peak = backlog.current
    backlog.peak_tick = reading.tick
    gauges[at].is_stale = true
  }
}

// `max` takes several times the instructions on an i128, and this runs for every rate at every
// tick.
fn at_least_zero(level: i128) -> i128 {
  claim result == max(level, 0)

  level & ~(level >> 127)
}

// Follows one rate's queue with a later stream's. It's `inline` so that its guards are proved from
// the trackers' claims.
inline fn join_queue(
  edit backlog: Backlog,
  edit gauge: Gauge,
  tally: Tally,
  later: Queue,
  later_tally: Tally,
) {
  earlier = Queue { backlog, surge: gauge.surge(backlog, tally) }
  joined = earlier.followed_by(later, tally, later_tally)
  backlog = joined.backlog
  gauge = Gauge { noted: joined.surge }
}

// The rest of this file is only for the proofs, and is never compiled.

// What keeps a rate's arithmetic from overflowing. It holds even after a forged save.
spec fn Gauge.cannot_overflow(self, backlog: Backlog, tally: Tally) -> Bool {
  most = tally.count * Int.max_value()
  0 <= backlog.current <= backlog.peak <= most
    and 0 <= @noted.height <= most
    and if @is_stale {
      tally.total + (backlog.peak - backlog.current) <= most
    } else {
      excess_at_peak(backlog, tally) <= @noted.height
    }
}

// How far the amounts were ahead of the service at the peak, if the queue hasn't run dry since.
spec fn excess_at_peak(backlog: Backlog, tally: Tally) -> Int {
  tally.excess(backlog.rate) + (backlog.peak - backlog.current)
}

spec fn Gauge.height(self, backlog: Backlog, tally: Tally) -> Int {
  if @is_stale { max(@noted.height, max(excess_at_peak(backlog, tally), 0)) } else { @noted.height }
}

spec fn Gauge.tick(self, backlog: Backlog, tally: Tally) -> Int? {
  if @height(backlog, tally) > @noted.height { backlog.peak_tick } else { @noted.tick }
}

// The queue that a gauge and its backlog stand for.
spec fn Gauge.queue(self, backlog: Backlog, tally: Tally) -> Queue {
  require @cannot_overflow(backlog, tally)

  Queue { backlog, surge: Surge { height: @height(backlog, tally), tick: @tick(backlog, tally) } }
}

spec fn Tracker.queue(self, at: Int) -> Queue {
  require 0 <= at < @backlogs.size

  @gauges[at].queue(@backlogs[at], @tally)
}
