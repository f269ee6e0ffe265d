# Reviews

## 2027-01-08, after `rate_step` was added
**No bug found.**

### What was tried
- 6,000 random schedules and studios, against a separate model in exact fractions (not kept). It
  compared the refusals, merges, rounded rates, warnings, lengths, starts and times to be there, with
  tight limits, tolerances from 0 to 100, every kind of attended part, and clock changes in five
  zones. All agreed: 3,583 got starts, 108 got none, and 2,309 were refused.
- Odd spellings of `rate_step`, holds, parts, free hours, `--from`, `--tolerance` and `TZ`.
- Files that were swapped, doubled, cut short, linked, piped or not UTF-8, the program's own output
  as its input, and a full or closed standard output.
- 9,999 steps, firings of centuries, and a line of 30 MB. None panicked. The slowest was fitting
  9,999 alike steps into 32, at 29 seconds.

### For the owner to decide
Each of these follows README.md or NOTES.md, but could hurt. The first three have `rate_step=10`.

1. **A slow rate can be rounded to several times its speed.** An annealing step, `rate=3,target=427`
   from 516, is keyed in as 10, even with `--tolerance 0`. It cools in about 9 hours, not 30, and the
   only sign is "rounded from 3". The ticket asks for this, and `protected` gets the step refused.
   Should rounding by more than the tolerance get a warning, or be refused?
2. **Steps that would be keyed in at the same rate may not merge.** `rate=14,target=50` and
   `rate=13,target=90` both become 10 with `steps=2`. With `steps=1` they're refused, and
   `--tolerance 29` is advised, though one step at 10 is the same firing. Rates of 14 and 14 do merge
   to 10. Should these?
3. **A protected hold is refused for a rate that it never uses.** With `max_rate=308` and the kiln
   already at 500, `rate=max,target=500,hold=30,protected` exits with 1. Should it be rounded?
4. **A warm kiln can reach a stage before you're home.** Take `rate=10,target=100` and then
   `rate=100,target=600,attended=end`, with a delay timer, and you free from 18:00. It suggests 05:30,
   to be there at 18:30. From 35°C the firing is 90 minutes shorter, so it ends at 17:00. Only changing
   `room` allows for that. Should the output say what temperature it starts from?
5. **With no record behind it, a ramp is taken to keep up.** With `max_rate=308`, no `max_cooling` and
   no cooling record, `rate=max,target=900,attended=end` from 1220 is timed at 308°C/h, and you're
   told to be there for one minute. A kiln may take hours longer. It does warn "no record, and may be
   slower". Is that enough where a stage that you attend depends on it?
6. **A delay timer is taken to allow any delay.** Free only on Saturdays and asking on a Monday, you're
   told to start on Friday at 19:30, with no free hour before then in which to set it.

You asked for 5 and 6 in an earlier ticket, so they need no answer unless you've changed your mind.
