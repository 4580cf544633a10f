// Follows the backlog that would build if the stream were served at a steady rate.

// `current` is what's waiting after the last tick's service, and `peak` is the most that ever was.
// The peak is the burst allowance that the stream needs at this rate. `peak_tick` is when it was
// first reached, or none if nothing has ever had to wait.
pub data Backlog { rate: Int, current: i128 = 0, peak: i128 = 0, peak_tick: Int? = none }

// Adds one tick's amount, and serves as much as the rate allows.
pub fn advance(edit backlog: Backlog, tick: Int, amount: Int) {
  // Service that isn't used can't be saved for later.
  backlog.current = max(backlog.current + amount - backlog.rate, 0)
  if backlog.current > backlog.peak {
    backlog.peak = backlog.current
    backlog.peak_tick = tick
  }
}

pub fn smallest_rate_that_fits(backlogs: [Backlog], buffer: i128) -> Int? {
  backlogs.filter(backlog => backlog.peak <= buffer).min_by(backlog => backlog.rate)?.rate
}
