# Reviews
The owner has since settled three of the points below. A stretch with an estimate in it never sets a
record (3), and a join onto the very next tick follows README.md's rule under Joining (8 and 9).

## 2027-01-07, at 33d38ed (after estimates)
**No bug found.**

### What was tried
Each of these ran in a built program that had added the package, as a user's would.
- 30,000 streams against a separate model, with ties, gaps, estimates, repeated and empty lists, and
  the largest and smallest ticks, amounts and rates. They were split by saves and nested joins, with
  refused adds and joins among them, including a tracker joined to itself. Every answer matched.
- 10,000 saves made by the release before estimates (c4cfde5). All opened with the right answers, and
  those with ticks to spare were then joined, added to, given an estimate and saved again.
- 300,000 altered saves with a correct checksum, of which 26,218 opened and were then used. Also saves
  with two million levels of nesting or huge false lengths, a save twice over, and one inside another.
  None crashed or hung. The worst took about 59 times its size in memory, within README's 60.
- 20,000 Timeline conversions, out to both ends of a Moment's range. All were right.
- Saving, restoring and joining took 1.8 s for 50 million ticks of history, and 0.13 s for a million
  durations and a million rates. The benchmark took 41 MB, and less time than README says.
- `add` against the release before estimates. It was 1% to 9% slower in six pairs of one-second runs,
  which is too little to call a bug.

### For the owner to decide
README.md or NOTES.md names each of these, and the package does what they say. Each could hurt a user.
1. **Should a rate be recommended when ticks are unknown?** With rates 5, 8 and 10, and 10 added at
   ticks 0, 1 and 4, a buffer of 7 gets 8. Had the two lost ticks been 10 too, it would need 10. The
   answer doesn't warn of that, so a caller has to check the missing count. A gap can also raise the
   rate, since nothing drains in it: 10 at tick 0 and 10 at tick 1,000,000 peak at 10 for a rate of 5,
   where each alone peaks at 5.
2. **Should there be a longest gap?** After tick 1800000000, an estimate at 1800000001000 (milliseconds
   for seconds) is taken, and the true tick 1800000002 is refused. Only an earlier save undoes it.
3. **Should an estimate count toward a record?** This is NOTES.md's open question. With 10 at tick 0, an
   estimate of 50 at tick 1 and 10 at tick 2, duration 1's record is 10 and duration 3 has none. That
   agrees with SPEC.md's rule on missing ticks, and I'd keep it.
4. **Should a save with no estimates open in the release before?** That release refuses even an empty
   tracker's save as `:later_format`. So someone who saves over their only copy can't roll back.
5. **Should negative amounts be taken?** If a collector sends -1 for "lost", it counts as measured. With
   10 and then -1, no tick is missing, and duration 2 gets a record of 9.
6. **Should a bad tick length fail, and not panic?** A Timeline with a length of 0 read from input ended
   the calling program.
7. **Should restoring refuse an impossible record?** A forged save with no ticks opened with a record of
   999 from tick 9 to tick 1. This matters only if saves come from someone who isn't trusted.

### What README calls proved
"Every save opens" said more than its claim, which is about saves that this release makes. In a scratch
copy, I made `restore` refuse any contents that it wouldn't write the same way. The package still
proved, though it refused the earlier release's saves, and only the two tests of those saves failed.
So that they open, with the right answers, is only tested. The rest of the list matches its claims.

## 2027-01-07, at 11bc2a9 (a second look, where the first didn't go)
**No bug found.**

### What was tried
- Other builds. A million calls, on trackers that were copied, joined, restored and then sent different
  ways, with numbers on either side of 2^7, 2^32, 2^53 and other powers of two. The optimized,
  development and JavaScript builds all matched a separate model, and wrote the same bytes. All 14,841
  of those saves were within README's size, and opened in JavaScript with the right answers.
- Saves of 2.2 GB and 4.3 GB, whose sizes don't fit in 31 and 32 bits. Both opened and carried on rightly.
- Shipping. `stet release` passes on the package. A program was released with the package from before
  estimates (c4cfde5), and then upgraded and released again. It carried on from its own file, which
  held a save and a Timeline. A Timeline that's stored as bytes with a length of 0 or less is refused.
- Eight tasks that raced to add the same 2,000 ticks to one shared tracker, saving as they went. Each
  tick was taken once, and every save opened.
- Changing a tracker from outside, through its public fields, `..`, `take` or an inner module. None of
  those compiles, and editing what `records()` returned leaves the tracker alone.
- Time. A million trackers were made, shuffled, sorted and joined in 1.1 s. Ten million ticks took 0.4 s
  to 0.7 s, whether they were tied, rising, swinging, random, all estimates or all apart. Refused adds and
  joins were cheap with a long history. Calling `best` for each of 86,400 durations took 2 s, since each
  call searches the list, so use `records()` for that.
- The 1% to 9% that the first review saw. A million adds now take the same number of instructions as
  before estimates, to within one, for each of four pairs of lists. So `add` does no more work.

### For the owner to decide
These are in addition to the seven above. README.md or NOTES.md names the rule behind each, and the
package does what they say.

8. **Should a join be refused once its gap has been filled with estimates?** Take the ticket's case 1
   (duration 1, rates 5, 8 and 10), and suppose that the collector crashed and began a new tracker. The
   earlier has 0:10 and 1:10, and the later has 4:10. Add 2~9 and 3~9 to the earlier, and the join is
   refused as `:no_gap`, though no stretch can cross an estimate. Join first, and the estimates are
   refused as out of order. With only 2~9 it joins, but a buffer of 7 gets rate 8, where the ticket's
   answer is 10. So the ticks lost between two trackers can never all be estimated, and estimates that
   fill the gap can't be taken back. The ticket's case 5 asks for this refusal, but I'd allow the join.
9. **Should trackers that meet exactly be joined?** One for ticks 0 to 1439 and one for 1440 to 2879 are
   refused as `:no_gap`, even with no durations, when there's no stretch to lose. Someone who keeps a
   tracker for each whole day can't combine them without the original amounts.
10. **Should a late reading replace its estimate?** With rates 5, 8 and 10, add 0:5 and 1~5. The true
    1:50 then arrives, and is refused. A buffer of 0 still gets rate 5, though no listed rate would do.
11. **Should an empty tracker recommend a rate?** With rates 0 and 100 and nothing added, a buffer of 0
    gets rate 0, and no ticks are missing. So README's check, missing less estimated, doesn't show a
    collector that never ran, or one that stopped early. Only `first_tick` and `last_tick` do.
12. **Should a save say how its ticks are numbered?** Two Timelines start at midnight on January 1, one
    in minutes and one in seconds. Their trackers have 1 at 01:00 and 9 at 02:00. They join without
    complaint, and the first Timeline then dates the record January 6, with 7,139 ticks missing.
