# Notes

## Open questions about the spec
None.

## Rules that must always hold
1. My record for a duration is the earliest of the complete stretches of that length with the greatest
   total. A complete stretch really happened, and has no missing tick, even one that I gave an estimate.
2. I'm never recommended a rate whose backlog went over my buffer, and I'm always given the smallest
   listed rate whose backlog didn't.
3. My backlogs and recommendations are just what they'd be if each estimate had been an ordinary
   amount.
4. The missing count is the number of ticks, from my first to my last with both included, that have no
   measured amount. It's exact however large it is, as are totals, backlogs and the count of estimates.
5. An amount, an estimate or a join that's refused changes nothing.
6. However my stream was split by saves, restores and joins, every answer, then and later, is that
   of one tracker that was fed all of it.
7. A join onto the very next tick is refused for that reason just when the earlier's last tick was
   measured and some listed duration is longer than one tick.
8. However long the stream runs, and however it's restored or joined, history takes no more memory
   than my longest duration needs.
9. A save takes at most 16 bytes for each tick of history now held, plus a small fixed amount overall
   and for each duration and rate.
10. A save opens in the release that made it and in every later one. But if it's cut short, lengthened
    or has any one byte changed, it's never restored.
11. No bytes, even forged ones, make restoring or a later call crash or hang, or make restoring take
    memory out of proportion to them.

## Other rules
- A duration or a rate that's listed twice is reported twice. Either list may be empty, and the rates
  may be left out.
- A rate is a whole number. For a fractional one, scale the amounts, rates and buffer.
- No rate fits a negative buffer, even before any amount is added.
- A sentinel such as -1 is an ordinary amount, and doesn't mean "missing". A record can be zero or
  negative.
- A backlog that has never been above zero has no `peak_tick`.
- `start_of` returns none for a tick that begins more than about 18,000 years from 1970.
- If several of `new`'s values are bad, it reports the first bad duration, or else the first bad rate.
- A save with one byte changed is reported as damaged, even if that byte says what it is or which
  format it's in. So is one that's cut short, unless nothing is left, which isn't a save.
