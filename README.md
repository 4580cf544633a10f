# sustained
A Stet package that keeps the greatest total ever sustained over each of many durations, and works
out the burst allowance that the stream would need at each candidate rate. A cyclist can ask it for
their best five minutes, and a capacity planner for their worst.

Add it to a program with `stet add PATH/TO/THIS/FOLDER metrics/sustained`, and then:

```stet
import metrics/sustained { Tracker }

fn main() {
  var tracker = Tracker.new(durations: [1, 3], rates: [4, 6, 9])
  for tick, amount in [2, 9, 7, 1, 3] { tracker.add(tick, amount) }
  tracker.add(6, 8)  // Tick 5 is missing.

  if tracker.best(3) is some(best) {
    Console.print("{best.total} from {best.first_tick} to {best.last_tick}")  // 18 from 0 to 2
  }

  if tracker.recommend(buffer: 5) is some(rate) { Console.print("serve {rate}") }  // serve 6

  // Store these bytes anywhere. A later run can bring the tracker back, and join another onto it.
  save = tracker.save()
  var season = Tracker.restore(save)
  var ride = Tracker.new(durations: [1, 3], rates: [4, 6, 9])
  ride.add(100, 12)
  season.join(ride)
  Console.print("{season.missing_ticks()} ticks missing")  // 94 ticks missing

  // Tick 101's reading was lost. A guess for it counts toward the backlogs, but it's still missing.
  season.add_estimate(101, 11)
  Console.print("{season.estimated_ticks()} of {season.missing_ticks()} guessed")  // 1 of 95 guessed
}
```

demo/main.stet prints a fuller report, with dates. Run it with `stet run demo/main.stet`.

## Calls
| Call | What it does |
|-|-|
| `Tracker.new(durations, rates)` | Takes durations in ticks and rates in amounts per tick, in any order. It fails on a duration below 1 or a negative rate. |
| `add(tick, amount)` | Adds one tick's amount. Ticks that were skipped are missing. It fails unless the tick is after `last_tick`. |
| `add_estimate(tick, amount)` | Adds your guess for a tick whose reading was lost, as below. It fails just as `add` does. |
| `best(duration)` | Returns the record stretch (`first_tick`, `last_tick` and `total`), or none if there's been no complete one. It fails if the duration wasn't listed. |
| `records()` | Returns every `duration` with its `best`, in the order listed. |
| `backlogs` | Has each `rate` in the order listed, with its `current` backlog, its `peak`, and the `peak_tick` when that was first reached. The peak is the burst allowance that the rate needs. |
| `recommend(buffer)` | Returns the smallest listed rate whose backlog was never over the buffer, or none. |
| `first_tick`, `last_tick` | Are the ticks of the first and the last amount or estimate, or none before any. |
| `missing_ticks()` | Returns how many ticks have no measured amount, from the first to the last with both included, as an i128. It's 0 at the start. |
| `estimated_ticks()` | Returns how many estimates the tracker has taken, as an i128. They're among the missing ticks. |
| `save()` | Returns the tracker's state as bytes, for you to store. |
| `Tracker.restore(bytes)` | Returns the tracker that was saved, which carries on as if it had never stopped. It fails with a `RestoreError`: `:not_a_save`, `:later_format` or `:damaged`. |
| `join(later)` | Takes in a later tracker, as if its amounts and estimates had been added to this one, and leaves `later` as it was. It fails with a `JoinError`, as below. |
| `Timeline { start, tick_length }` | Converts a date to a tick with `tick_at(moment)`, and back with `start_of(tick)`. |

Ticks and amounts can be any Int. Totals and backlogs are i128s, so they're always exact.

Each tick, a backlog gains the amount and loses the rate, and never goes below zero. **During ticks
that you skip it stays as it was,** since nobody knows what arrived. If you know that nothing did, add
zeros. A recommended rate only covers what was added, so it can be too small for a missed burst.
`missing_ticks() - estimated_ticks()` is how many ticks it knew nothing about.

**One wrong date shuts out the true ones.** A tick may be any distance ahead, so after one that's far
in the future, such as milliseconds given for seconds, every true tick fails as out of order. The way
back is your last save from before it.

## Estimates
Collectors tend to lose readings when the load is highest, so skipping those ticks can get you too low
a rate. `add_estimate` lets you put in a guess, which can be any Int, without passing it off as measured.
- **The backlogs and the recommendation take it as an ordinary amount.** It can set a peak or drain a
  queue.
- **Its tick is still missing,** even if it's the first or the last. So it's in `missing_ticks()`, and
  **no stretch that includes it sets a record.**
- Its tick has to be after `last_tick`, and then becomes `last_tick`. So a real amount can't replace it
  later, and a join is checked against it as it would be against any other.
- Estimates and both counts carry through saves, restores and joins.
- If an outage falls between two trackers, **its estimates go at the end of the earlier tracker, before
  the join.** They can't be added once the two are joined.

## Joining
A backlog that the earlier tracker left carries into the later one, so it can raise a peak or move its
tick. The result can be added to, saved, and joined again on either side. To combine many trackers,
sort them by `first_tick` and join each onto the first. One with no amounts joins on either side, if
the lists match.

A join that's refused changes nothing, and gives the first of these reasons that applies.
1. `:lists_differ`: the durations or the rates aren't the same, in the same order.
2. `:not_later`: the later's first tick isn't after the earlier's last.
3. `:no_gap`: it's the very next tick, the earlier's last tick was measured, and some listed duration
   is longer than one tick. The stretches across that seam can't be known. For an unbroken stream,
   restore and go on adding.

So a join onto the very next tick goes ahead if the earlier's last tick is an estimate, or if no listed
duration is longer than one tick, as when none is listed. **Otherwise it's refused, even if the later
begins with an estimate, or the two have too few ticks to fill a listed duration.** The rule is the same
for trackers that were restored or joined, whichever release saved them.

## Saves
Later releases will open today's saves. A save from before there were estimates opens with none. The
releases of that time refuse today's saves as `:later_format`, even those with no estimates, so upgrade
the programs that read saves first. A save holds ticks and not dates, so keep your Timeline beside it,
and only join trackers that number their ticks the same way.

A save has its length and a CRC-32, which catch accidents. **They don't stop a forgery,** so sign a
save if someone you don't trust could change it. Restoring checks that the lists are ones that `new`
would take, that the history is no longer than they need, and that the counts of amounts and estimates,
their total and the backlogs are within what the first and last ticks allow. That's enough to keep
every call safe. Everything else is taken on trust: the lists, each record's total and ticks, the
amounts in the history, the first and last ticks, how many are missing or estimated, whether the last
was measured, and each backlog, its peak, that peak's tick and its effect on a join. So a forged save
can give any answers, even impossible ones, and passes them on to a tracker that it's joined with.

## Cost
An `add` takes time in proportion to the number of durations and rates, however long the durations or
the gaps are, apart from the few that make history's list grow. History has a 16-byte entry for each
tick of the longest duration, in a list that grows as ticks arrive. The list doubles its room when
it's full, but never past what that duration needs. Allow up to as much again while it moves, or
while a join replaces it. An estimate takes time as an `add` does, and ends the history as a gap does.

Saving, restoring and joining take time in proportion to the lists and the history. A save takes at
most 8 bytes for each tick of history, 60 for each duration, 120 for each rate and 150 more. Restoring
takes memory in proportion to the bytes. The most that a forged save was seen to take is about 60
times its size.

bench/main.stet feeds in a year of seconds, with ten rates and ten durations of up to 30 days. That
took about 3 seconds and 41 MB. A day of seconds, at every duration up to an hour, took about 1 second.
With 30 days of seconds in its history, a tracker was saved, restored and joined in under 0.2 seconds.

## What's proved
These hold for every stream of amounts and estimates, however it was split by saves, restores and
joins. They cover the saves that this release makes. An earlier release's saves also open with the
right answers, but that's only tested.
- Each record is a stretch that really happened, with no tick skipped or estimated, and the right
  total and ticks. No complete stretch of that length has a greater total, or an equal one that began
  earlier. A duration has no record only if it has had no complete stretch.
- Each backlog, its peak and the tick when that was first reached are right, with nothing arriving or
  being served in a skipped tick.
- The recommended rate is the smallest listed one whose backlog was never over the buffer, and there's
  none only if no rate fits. So no burst that you added outran that rate by more than the buffer, and
  some burst did outrun each smaller listed rate by more.
- The backlogs and recommendations are the same as if each estimate had been an ordinary amount.
- The first tick, the last tick and the numbers of missing ticks and of estimates are right.
- Every save opens, with its lists in their order. One that's cut short, has bytes put on its end or
  has any one byte changed never does.
- History never has more entries than the longest duration has ticks. That counts entries, and
  not bytes.
- `new`, `add`, `add_estimate` and `best` fail just when the table says, and an amount or an estimate
  that's refused changes nothing. A failure names a duration, rate or tick that was at fault. For a
  tick, it also gives `last_tick`.
- A join fails just for the reasons above, with the first that applies, and then changes nothing.
- A Timeline gives the tick that a moment falls in, and the moment when a tick starts.
- No call overflows, panics or loops forever, short of running out of memory, even on a forged save
  or a tracker that came from one. So a program that says `must not panic` or `must terminate` can
  make every call.

## What's checked at run time
A Timeline's `tick_length` has to be positive. Building one with zero or less, or changing it to that,
panics in your code, so test a length that comes from outside first. The tests show both panics.

## What's only tested
- The text of each failure, and which value `new` reports if several are bad.
- The bytes of memory. History takes none until ticks arrive, never has more room than the longest
  duration needs, and uses the same room again after a gap or an estimate.
- That an `add` does no more work for a long duration or a long gap than for a short one, and that
  its work grows no faster than the number of durations and rates. That an estimate does no more
  work for dropping a long history than a short one.
- That a save from an earlier release opens with the right answers, and joins by the same rule. That
  one from before there were estimates opens with none.
- Which of its three reasons a failed restore gives.
- The size of a save, the memory that restoring and joining take, and that their work and saving's
  depend only on the lists and the history.
- That the example above runs in a new project, and prints what its comments say.

The tests also compare the tracker with a plain search of generated streams, and run it on three
million ticks. The times, the 41 MB and the 60 times above are only measured.
