# Reviews

## 2027-01-07, at 33d38ed (after estimates)
**No bug found.**

### What was tried
Each of these ran in a built program that had added the package, as a user's would.
- 30,000 streams against a separate model, with ties, gaps, estimates, repeated and empty lists, and
  the largest and smallest ticks, amounts and rates. They were split by saves and nested joins, with
  refused adds and joins among them, including a tracker joined to itself. Every answer matched.
- 10,000 saves made by the release before estimates (c4cfde5). All opened with the right answers, and
  those with ticks to spare were then joined, added to, given an estimate and saved again.
- 300,000 altered saves with a correct checksum, of which 26,218 opened and were then used. Also saves
  with two million levels of nesting or huge false lengths, a save twice over, and one inside another.
  None crashed or hung. The worst took about 59 times its size in memory, within README's 60.
- 20,000 Timeline conversions, out to both ends of a Moment's range. All were right.
- Saving, restoring and joining took 1.8 s for 50 million ticks of history, and 0.13 s for a million
  durations and a million rates. The benchmark took 41 MB, and less time than README says.
- `add` against the release before estimates. It was 1% to 9% slower in six pairs of one-second runs,
  which is too little to call a bug.

### For the owner to decide
README.md or NOTES.md names each of these, and the package does what they say. Each could hurt a user.
1. **Should a rate be recommended when ticks are unknown?** With rates 5, 8 and 10, and 10 added at
   ticks 0, 1 and 4, a buffer of 7 gets 8. Had the two lost ticks been 10 too, it would need 10. The
   answer doesn't warn of that, so a caller has to check the missing count. A gap can also raise the
   rate, since nothing drains in it: 10 at tick 0 and 10 at tick 1,000,000 peak at 10 for a rate of 5,
   where each alone peaks at 5.
2. **Should there be a longest gap?** After tick 1800000000, an estimate at 1800000001000 (milliseconds
   for seconds) is taken, and the true tick 1800000002 is refused. Only an earlier save undoes it.
3. **Should an estimate count toward a record?** This is NOTES.md's open question. With 10 at tick 0, an
   estimate of 50 at tick 1 and 10 at tick 2, duration 1's record is 10 and duration 3 has none. That
   agrees with SPEC.md's rule on missing ticks, and I'd keep it.
4. **Should a save with no estimates open in the release before?** That release refuses even an empty
   tracker's save as `:later_format`. So someone who saves over their only copy can't roll back.
5. **Should negative amounts be taken?** If a collector sends -1 for "lost", it counts as measured. With
   10 and then -1, no tick is missing, and duration 2 gets a record of 9.
6. **Should a bad tick length fail, and not panic?** A Timeline with a length of 0 read from input ended
   the calling program.
7. **Should restoring refuse an impossible record?** A forged save with no ticks opened with a record of
   999 from tick 9 to tick 1. This matters only if saves come from someone who isn't trusted.

### What README calls proved
"Every save opens" said more than its claim, which is about saves that this release makes. In a scratch
copy, I made `restore` refuse any contents that it wouldn't write the same way. The package still
proved, though it refused the earlier release's saves, and only the two tests of those saves failed.
So that they open, with the right answers, is only tested. The rest of the list matches its claims.
