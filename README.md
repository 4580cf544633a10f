# sustained
This Stet package follows a stream of amounts, such as a cyclist's power each second or the jobs that
reach a server each minute. It answers two questions about that stream.
- What's the greatest total that was ever sustained over each of several lengths of time? A cyclist
  can ask for their best five minutes, and a capacity planner for their worst.
- How fast would the stream have to be served, so that no more than a given amount is ever waiting?

It keeps only enough history for the longest of those lengths, however long the stream runs.

## Records and a recommended rate
Time is counted in **ticks**, which are equal steps of any length that you choose. You give a `Tracker`
one whole-number amount for each tick, in order. A tick that you skip is **missing**.

You list the **durations** that interest you, in ticks. The **record** for a duration is the stretch of
that many ticks in a row, with none missing, that has the greatest total. A tie goes to the earliest.

You also list some **rates**, each of which is an amount that could be served every tick. A rate's
**backlog** is what would still be waiting after a tick's service. The highest that it has been is its
**peak**, which is also called the **burst allowance** that the rate needs. If you say how much may
wait, which is your **buffer**, the tracker recommends the smallest listed rate whose peak fits in it.

Add the package to a program with `stet add PATH/TO/THIS/FOLDER metrics/sustained`. Put this in
src/main.stet, and run it with `stet run src/main.stet`. The comments show what it prints.

```stet
import metrics/sustained { Tracker }

fn main() {
  var tracker = Tracker.new(durations: [1, 3], rates: [4, 6, 9])
  for tick, amount in [2, 9, 7, 1, 3] { tracker.add(tick, amount) }

  if tracker.best(3) is some(best) {
    Console.print("{best.total} from {best.first_tick} to {best.last_tick}")  // 18 from 0 to 2
  }

  if tracker.recommend(buffer: 5) is some(rate) { Console.print("serve {rate}") }  // serve 6
}
```

At a rate of 4, the backlog would reach 8, which is over the buffer. At 6, it only reaches 4. For a
fuller report, with dates, run `stet run demo/main.stet` in this folder.

## Before you rely on an answer
Ticks and amounts can be any Int. Totals and backlogs are i128s, so they're always exact.

Each tick, a backlog gains the amount and loses the rate, and never goes below zero. **During ticks
that you skip it stays as it was,** since nobody knows what arrived. If you know that nothing did, add
zeros.

**A recommended rate only covers what was added.** You get one however many ticks are missing, so it
can be too small for a missed burst. `missing_ticks()` says how many there are.

**An empty tracker recommends its smallest rate, with no ticks missing.** To notice a stream that never
began, or that stopped early, look at `first_tick` and `last_tick`.

Ticks have to rise, so you can't fill in one that you skipped, or correct an amount. That means that
**one wrong date shuts out the true ones.** A tick may be any distance ahead, so after one that's far
in the future, such as milliseconds given for seconds, every true tick fails as out of order. The way
back is to restore a save from before it.

## Saves
`save` turns a tracker into bytes, which you can store anywhere. `Tracker.restore` brings it back, and
it carries on as if it had never stopped.

```stet
import metrics/sustained { Tracker }

fn main() {
  var tracker = Tracker.new(durations: [2], rates: [5])
  tracker.add(0, 8)
  save = tracker.save()

  var restored = Tracker.restore(save)
  restored.add(1, 9)
  if restored.best(2) is some(best) { Console.print("{best.total} in two ticks") }  // 17 in two ticks
}
```

Saves are written in format 2, and every later release will open them. Saves in format 1 open too, and
have no estimates (see below). A release that writes format 1 refuses any save in format 2 as
`:later_format`, even one with no estimates, so upgrade the programs that read saves first.

A save holds ticks and not dates. If you use a `Timeline` to convert between them, keep it beside the
save.

A save has its length and a CRC-32, which catch accidents. **They don't stop a forgery,** so sign a
save if someone you don't trust could change it. Restoring checks that the lists are ones that `new`
would take, that the history is no longer than they need, and that the counts of amounts and estimates,
their total and the backlogs are within what the first and last ticks allow. That's enough to keep
every call safe. Everything else is taken on trust: the lists, each record's total and ticks, the
amounts in the history, the first and last ticks, how many are missing or estimated, whether the last
was measured, and each backlog, its peak, that peak's tick and its effect on a join. So a forged save
can give any answers, even impossible ones, and passes them on to a tracker that it's joined with.

## Estimates
Collectors tend to lose readings when the load is highest, so skipping those ticks can get you too low
a rate. `add_estimate` lets you put in a guess, which can be any Int, without passing it off as measured.

```stet
import metrics/sustained { Tracker }

fn main() {
  var tracker = Tracker.new(durations: [2], rates: [5])
  tracker.add(0, 9)
  tracker.add_estimate(1, 11)
  tracker.add(3, 8)

  Console.print("a peak of {tracker.backlogs[0].peak}")  // a peak of 13
  Console.print("{tracker.estimated_ticks()} of {tracker.missing_ticks()} guessed")  // 1 of 2 guessed
}
```

- **The backlogs and the recommendation take it as an ordinary amount.** It can set a peak or drain a
  queue.
- **Its tick is still missing,** even if it's the first or the last. So it's in `missing_ticks()`, and
  **no stretch that includes it sets a record.** `missing_ticks() - estimated_ticks()` is how many
  ticks a recommendation knew nothing about.
- Its tick has to be after `last_tick`, and then becomes `last_tick`. So a real amount can't replace it
  later, and a join is checked against it as it would be against any other.
- Estimates and both counts carry through saves, restores and joins.

## Joining
`join` takes a later tracker into an earlier one, which then answers as if it had been fed both streams.
Only join trackers that number their ticks the same way.

```stet
import metrics/sustained { Tracker }

fn main() {
  var season = Tracker.new(durations: [1], rates: [5])
  season.add(0, 9)
  var ride = Tracker.new(durations: [1], rates: [5])
  ride.add(100, 12)

  season.join(ride)
  Console.print("a peak of {season.backlogs[0].peak}")  // a peak of 11
  Console.print("{season.missing_ticks()} ticks missing")  // 99 ticks missing
}
```

A backlog that the earlier tracker left carries into the later one, so it can raise a peak or move its
tick. The result can be added to, saved, and joined again on either side. To combine many trackers,
sort them by `first_tick` and join each onto the first. One with no amounts joins on either side, if
the lists match.

A join that's refused changes nothing, and gives the first of these reasons that applies.
1. `:lists_differ`: the durations or the rates aren't the same, in the same order.
2. `:not_later`: the later's first tick isn't after the earlier's last.
3. `:no_gap`: it's the very next tick, the earlier's last tick was measured, and some listed duration
   is longer than one tick. The stretches across that seam can't be known. **This applies even if the
   later begins with an estimate, or the two have too few ticks to fill a listed duration.** For an
   unbroken stream, restore and go on adding.

The reasons are the same for trackers that were joined, or restored from either format.

If an outage falls between two trackers, **its estimates go at the end of the earlier tracker, before
the join.** They can't be added once the two are joined.

## Calls
| Call | What it does |
|-|-|
| `Tracker.new(durations, rates)` | Takes durations in ticks and rates in amounts per tick, in any order. It fails on a duration below 1 or a negative rate. |
| `add(tick, amount)` | Adds one tick's amount. Ticks that were skipped are missing. It fails unless the tick is after `last_tick`. |
| `add_estimate(tick, amount)` | Adds your guess for a tick whose reading was lost. It fails just as `add` does. |
| `best(duration)` | Returns the record stretch (`first_tick`, `last_tick` and `total`), or none if there's been no complete one. It fails if the duration wasn't listed. |
| `records()` | Returns every `duration` with its `best`, in the order listed. |
| `backlogs` | Has each `rate` in the order listed, with its `current` backlog, its `peak`, and the `peak_tick` when that was first reached. |
| `recommend(buffer)` | Returns the smallest listed rate whose backlog was never over the buffer, or none. |
| `first_tick`, `last_tick` | Are the ticks of the first and the last amount or estimate, or none before any. |
| `missing_ticks()` | Returns how many ticks have no measured amount, from the first to the last with both included, as an i128. It's 0 at the start. |
| `estimated_ticks()` | Returns how many estimates the tracker has taken, as an i128. They're among the missing ticks. |
| `save()` | Returns the tracker's state as bytes, for you to store. |
| `Tracker.restore(bytes)` | Returns the tracker that was saved, which carries on as if it had never stopped. It fails with a `RestoreError`: `:not_a_save`, `:later_format` or `:damaged`. |
| `join(later)` | Takes in a later tracker, as if its amounts and estimates had been added to this one, and leaves `later` as it was. It fails with a `JoinError`. |
| `Timeline { start, tick_length }` | Converts a date to a tick with `tick_at(moment)`, and back with `start_of(tick)`. |

## Cost
An `add` takes time in proportion to the number of durations and rates, however long the durations or
the gaps are, apart from the few that make history's list grow. History has a 16-byte entry for each
tick of the longest duration, in a list that grows as ticks arrive. The list doubles its room when
it's full, but never past what that duration needs. Allow up to as much again while it moves, or
while a join replaces it. An estimate takes time as an `add` does, and ends the history as a gap does.

Saving, restoring and joining take time in proportion to the lists and the history. A save takes at
most 8 bytes for each tick of history, 60 for each duration, 120 for each rate and 150 more. Restoring
takes memory in proportion to the bytes. The most that a forged save was seen to take is about 60
times its size.

bench/main.stet feeds in a year of seconds, with ten rates and ten durations of up to 30 days. That
took about 3 seconds and 41 MB. A day of seconds, at every duration up to an hour, took about 1 second.
With 30 days of seconds in its history, a tracker was saved, restored and joined in under 0.2 seconds.

## What's proved
These hold for every stream of amounts and estimates, however it was split by saves, restores and
joins. They cover a save that's restored by the release that made it.
- Each record is a stretch that really happened, with no tick skipped or estimated, and the right
  total and ticks. No complete stretch of that length has a greater total, or an equal one that began
  earlier. A duration has no record only if it has had no complete stretch.
- Each backlog, its peak and the tick when that was first reached are right, with nothing arriving or
  being served in a skipped tick.
- The recommended rate is the smallest listed one whose backlog was never over the buffer, and there's
  none only if no rate fits. So no burst that you added outran that rate by more than the buffer, and
  some burst did outrun each smaller listed rate by more.
- The backlogs and recommendations are the same as if each estimate had been an ordinary amount.
- The first tick, the last tick and the numbers of missing ticks and of estimates are right.
- Every save opens, with its lists in their order. One that's cut short, has bytes put on its end or
  has any one byte changed never does.
- History never has more entries than the longest duration has ticks. That counts entries, and
  not bytes.
- `new`, `add`, `add_estimate` and `best` fail just when the table says, and an amount or an estimate
  that's refused changes nothing. A failure names a duration, rate or tick that was at fault. For a
  tick, it also gives `last_tick`.
- A join fails just for the reasons above, with the first that applies, and then changes nothing.
- A Timeline gives the tick that a moment falls in, and the moment when a tick starts.
- No call overflows, panics or loops forever, short of running out of memory, even on a forged save
  or a tracker that came from one. So a program that says `must not panic` or `must terminate` can
  make every call.

## What's checked at run time
A Timeline's `tick_length` has to be positive. Building one with zero or less, or changing it to that,
panics in your code, so test a length that comes from outside first. The tests show both panics.

## What's only tested
- Each failure has the right text, and `new` reports the first bad value if there are several.
- History takes no bytes of memory until ticks arrive, never has more room than the longest duration
  needs, and uses the same room again after a gap or an estimate.
- An `add` does no more work for a long duration or a long gap than for a short one, and its work
  grows no faster than the number of durations and rates. An estimate does no more work for dropping
  a long history than a short one.
- A save from an earlier release, in format 1 or 2, opens with the right answers and joins by the same
  rule. One in format 1 opens with no estimates.
- A restore that fails gives the right one of its three reasons.
- The size of a save, and the memory that restoring and joining take, are limited as Cost says. Their
  work and saving's depend only on the lists and the history.
- Each example above runs in a new project, and prints what its comments say.

The tests also compare the tracker with a plain search of generated streams, and run it on three
million ticks. The times, the 41 MB and the 60 times above are only measured.
