# Notes

## Open questions about the spec
None.

## Rules that must always hold
1. My record for a duration is a stretch that really happened, and no complete stretch of that
   length has a greater total.
2. If I only equal a record, the earlier stretch keeps it.
3. A stretch with a missing tick in it never sets a record, even if I gave that tick an estimate.
4. I'm never recommended a rate whose backlog went over my buffer, and I'm always given the smallest
   listed rate whose backlog didn't.
5. However long the stream runs, and however it's restored or joined, history takes no more memory
   than my longest duration needs.
6. An amount, an estimate or a join that's refused changes nothing.
7. Totals, backlogs and the counts of missing ticks and of estimates are exact, however large they are.
8. However my stream was split by saves, restores and joins, every answer, then and later, is that
   of one tracker that was fed all of it.
9. A save that I make today opens in every later release.
10. A save that's cut short, lengthened or has any one byte changed is never restored.
11. No bytes, even forged ones, make restoring or a later call crash or hang, or make restoring take
    memory out of proportion to them.
12. A save takes at most 16 bytes for each tick of history now held, plus a small fixed amount overall
    and for each duration and rate.
13. My backlogs and recommendations are just what they'd be if each estimate had been an ordinary
    amount.
14. The missing count is always the number of ticks, from my first to my last with both included, that
    have no measured amount.
15. A join onto the very next tick is refused for that reason just when the earlier's last tick was
    measured and some listed duration is longer than one tick.

## Other rules
- A duration or a rate that's listed twice is reported twice. Either list may be empty, and the rates
  may be left out.
- A rate is a whole number, and may be 0. For a fractional one, scale the amounts, rates and buffer.
- A backlog that equals the buffer fits it. No rate fits a negative buffer.
- Before any amount is added, every rate fits, so the smallest is recommended.
- An amount may be negative, so a sentinel such as -1 doesn't mean "missing". A record can be zero or
  negative too.
- A backlog is measured after each tick's service, so a steady 10 a tick needs no buffer at a rate of 10.
- A rate is recommended however many ticks are missing.
- A tick that was skipped can't be filled in later, even by an estimate, and an amount can't be
  corrected.
- A backlog that has never been above zero has no `peak_tick`.
- `start_of` returns none for a tick that begins more than about 18,000 years from 1970.
- If several of `new`'s values are bad, it reports the first bad duration, or else the first bad rate.
- A save with one byte changed is reported as damaged, even if that byte says what it is or which
  format it's in. So is one that's cut short, unless nothing is left, which isn't a save.
