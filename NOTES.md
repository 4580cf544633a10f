# Notes

## Open questions about the spec
- **What happens to a backlog during missing ticks?** The spec only says what they do to records.
  Nobody knows what arrived then, so the backlog is held as it was. Draining it would take an outage
  of the meter for a quiet spell, and could recommend too small a rate. A caller who knows that
  nothing arrived adds zeros. Holding can err either way: two bursts a million ticks apart count as
  one, and a burst during the gap isn't seen. `recommend` answers however much was missing, even
  everything. It could refuse instead, or the tracker could report how many ticks were missing.
- **May an amount be negative?** "Whole-number" can be read either way, so it may, as for a change in
  height. It lowers totals and backlogs, but never takes a backlog below zero. So a sentinel such as
  -1 is an amount, and doesn't mean "missing".
- **When is a backlog measured?** At the end of each tick, after that tick's service. A steady 10 a
  tick needs no buffer at a rate of 10.
- **Should records outlast the program?** A tracker can't be saved, so after a restart the only way
  to get them back is to add the whole stream again. Saving would need a format that's kept for good.
- **Should a tick far in the future be refused?** Any later tick is taken, since a gap can be any
  length. So after one wrong date, such as milliseconds given for seconds, every true tick fails as
  out of order, and there's no way back. `new` could take a longest allowed gap.
- **Should a Timeline refuse a bad tick length without panicking?** Zero or less is treated as the
  caller's bug. If lengths come from settings, a `Timeline.new` that fails would be kinder.

## Rules that must always hold
1. My record for a duration is a stretch that really happened, and no complete stretch of that
   length has a greater total.
2. If I only equal a record, the earlier stretch keeps it.
3. A stretch with a missing tick in it never sets a record.
4. I'm never recommended a rate whose backlog went over my buffer, and I'm always given the smallest
   listed rate whose backlog didn't.
5. However long the stream runs, history takes no more memory than my longest duration needs.
6. An amount that's refused changes nothing.
7. Totals and backlogs are exact, however large the amounts are.

## Other rules
- A duration or a rate that's listed twice is reported twice. Either list may be empty, and the rates
  may be left out.
- A rate is a whole number, and may be 0. For a fractional one, scale the amounts, rates and buffer.
- A backlog that equals the buffer fits it. No rate fits a negative buffer.
- Before any amount is added, every rate fits, so the smallest is recommended.
- A record can be zero or negative.
- A missing tick can't be filled in later, and an amount can't be corrected.
- A backlog that has never been above zero has no `peak_tick`.
- `start_of` returns none for a tick that begins more than about 18,000 years from 1970.
- If several of `new`'s values are bad, it reports the first bad duration, or else the first bad rate.
