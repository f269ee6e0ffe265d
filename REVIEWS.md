# Reviews
The owner has answered all of these. Points 1, 8 and 9 and the nuisance at the end became a ticket,
and the others need no change.

## 2027-01-08, after `rate_step` was added
**No bug found.**

### What was tried
- 6,000 random schedules and studios, against a separate model in exact fractions (not kept). It
  compared the refusals, merges, rounded rates, warnings, lengths, starts and times to be there, with
  tight limits, tolerances from 0 to 100, every kind of attended part, and clock changes in five
  zones. All agreed: 3,583 got starts, 108 got none, and 2,309 were refused.
- Odd spellings of `rate_step`, holds, parts, free hours, `--from`, `--tolerance` and `TZ`.
- Files that were swapped, doubled, cut short, linked, piped or not UTF-8, the program's own output
  as its input, and a full or closed standard output.
- 9,999 steps, firings of centuries, and a line of 30 MB. None panicked. The slowest was fitting
  9,999 alike steps into 32, at 29 seconds.

### For the owner to decide
Each of these follows README.md or NOTES.md, but could hurt. The first three have `rate_step=10`.

1. **A slow rate can be rounded to several times its speed.** An annealing step, `rate=3,target=427`
   from 516, is keyed in as 10, even with `--tolerance 0`. It cools in about 9 hours, not 30, and the
   only sign is "rounded from 3". The ticket asks for this, and `protected` gets the step refused.
   Should rounding by more than the tolerance get a warning, or be refused?
2. **Steps that would be keyed in at the same rate may not merge.** `rate=14,target=50` and
   `rate=13,target=90` both become 10 with `steps=2`. With `steps=1` they're refused, and
   `--tolerance 29` is advised, though one step at 10 is the same firing. Rates of 14 and 14 do merge
   to 10. Should these?
3. **A protected hold is refused for a rate that it never uses.** With `max_rate=308` and the kiln
   already at 500, `rate=max,target=500,hold=30,protected` exits with 1. Should it be rounded?
4. **A warm kiln can reach a stage before you're home.** Take `rate=10,target=100` and then
   `rate=100,target=600,attended=end`, with a delay timer, and you free from 18:00. It suggests 05:30,
   to be there at 18:30. From 35°C the firing is 90 minutes shorter, so it ends at 17:00. Only changing
   `room` allows for that. Should the output say what temperature it starts from?
5. **With no record behind it, a ramp is taken to keep up.** With `max_rate=308`, no `max_cooling` and
   no cooling record, `rate=max,target=900,attended=end` from 1220 is timed at 308°C/h, and you're
   told to be there for one minute. A kiln may take hours longer. It does warn "no record, and may be
   slower". Is that enough where a stage that you attend depends on it?
6. **A delay timer is taken to allow any delay.** Free only on Saturdays and asking on a Monday, you're
   told to start on Friday at 19:30, with no free hour before then in which to set it.

You asked for 5 and 6 in an earlier ticket, so they need no answer unless you've changed your mind.

## 2027-01-08, a second review of the same code
**No bug found.**

### What was tried
- 2,013 runs in 598 named time zones, around each clock change of 2027 and 2040, with `--from` in or
  near the skipped or repeated hour. The printed ranges, suggested start, time to be there and end
  all matched a separate model (not kept), letter for letter.
- 2,000 Fahrenheit schedules of 9 to 60 steps, where the tests try every way only up to eight. An
  exact search agreed on each refusal, and that the merges were the most alike. Each of the 403
  advised tolerances worked, and was the least.
- Each of the 1,829 tables from those, written back as a schedule of protected steps. It gave the
  same numbers, warnings and times. So did shuffling the studio's lines and repeating its records and
  free hours.
- 20,000 copies of the examples with a typo or two, some of them invisible characters. None panicked,
  and none that was refused printed numbers.
- Starting the program and its C code through a link, from the PATH, from a folder with blanks and
  accents in its name, with no environment, with standard input or error closed, on one core, 60 at
  once, and with input that stalls for 35 seconds. All gave the same answer. Without main.foreign, or
  renamed without it, the program says what's missing and exits with 2.

### For the owner to decide
The six above are still open. These four break no rule either, but could hurt.

7. **"Most alike" can change the climb to the peak first.** With `steps=3`, take `rate=150,target=600`,
   `rate=155,target=1100`, `rate=120,target=1160` and `rate=100,target=1222`. It keeps 150 and 155
   apart, and merges 120 and 100 into 109, so the last ramp is 9% faster. Merging the first two would
   change no rate by more than 2%. NOTES.md measures likeness in time, which favors short ramps, and
   `protected` prevents it. Should the closest rates go first?
8. **Free hours on a 12-hour clock are taken to run all night.** `free days=sat,from=9:00,to=5:00`,
   meant as nine to five, is 20 hours. For `rate=60,target=1100,attended=end` it suggests Saturday
   09:30, to be there on Sunday at 03:30. Should the output show the free hours as it read them?
9. **A record that's beyond the kiln's limits is believed.** A kiln has `scale=C`, `max_temp=1260` and
   `max_rate=300`, and records copied in Fahrenheit with no unit: `from=68,to=2012,rate=400` and
   `from=2012,to=2232,rate=90`. `rate=200,target=1222,attended=end` gets no warning about its peak, and
   you may leave at 06:31. With those records in Celsius it's 08:21. Should a record above `max_temp`
   be refused?
10. **A `--from` in the wrong year goes unremarked.** No date shows its year. Today, README.md's
    example with `--from 2026-01-08T12:00` offers "Sun 11 Jan 07:00 to 12:15". This year the 11th is
    a Monday, when you're out. Should a start that's in the past get a warning?

One nuisance: `target=1222 , protected , attended` is refused with `unknown key "protected "`. A blank
before a comma is allowed after a value, but not after a flag.
