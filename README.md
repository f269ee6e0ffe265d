# kilnfit
Fits a written firing schedule into a small kiln controller's few steps. It prints the numbers to
key in, and the start times that keep you home for the stages that you want to watch.

Build it with `stet build`, on Linux with a C compiler: lines are split by glibc's `getsubopt`,
which runs in a sandbox. Keep the folder main.foreign beside the program.

```
$ tmp/main examples/glaze.txt --studio examples/studio.txt --from 2027-01-07T12:00
Key in 6 steps:
Step  Rate °C/h  Target °C  Hold h:mm  Written on
   1         60        100       0:30  line 2
   2        151       1000       0:00  lines 3-5, merged from rates 140, 150, 160
   3        120       1100       0:00  line 6
   4         60       1222       0:10  line 7, protected
   5        147        900       0:20  lines 8-9, merged from rates 150, 140
   6         60        760       0:00  line 10

Compared with past firings:
  Step 4 asks for 60°C/h. From 1100 to 1222°C the kiln has been as slow as 50°C/h.
  Step 6 asks for 60°C/h. From 900 to 760°C the kiln has no record, and may be slower.
The program runs for 15:42, or up to 16:06 if the kiln falls behind.

Start times that suit your free hours:
  Fri 8 Jan 22:23 to 22:59
  Sat 9 Jan 07:00 to 12:15
  Sat 9 Jan 22:23 to 23:29
  Sun 10 Jan 07:00 to 12:15

Suggested start: Fri 8 Jan 22:41
  Be there for line 7: Sat 9 Jan 07:18 to 09:56
  The program ends by Sat 9 Jan 14:47.
```

Starts are looked for in the three weeks from `--from`, or from now, in your machine's time zone.
A week of them is listed, beginning with the first that suits.

It exits with 1 if the schedule is refused, 2 for a mistake in the input, 3 if no start time will
do (the numbers are still printed), and 4 if the output couldn't be written. A closed pipe ends it
quietly with 141.

## The schedule
Each line is a step, such as `rate=60,target=1222,hold=10m,protected,attended`. `#` starts a comment.

| Key | Meaning |
|-|-|
| `rate` | Degrees an hour, up or down: `60`, `60C/h`, or `max` for the kiln's limit |
| `target` | The temperature to reach: `1222` or `1222C` |
| `hold` | Optional. Minutes, as `90` or `90m`, or hours, as `2h`, `1h30m` or `1:30` |
| `protected` | Never merge or change this step |
| `attended` | You want to be there for all of its ramp and its hold, or just for the parts that you name |

Numbers are whole, and have up to four digits. Any other key or unit is refused. Spaces and tabs
around a key are ignored, here and in the studio file.

## Attending parts of a step
Give `attended` one or more parts, joined by `+`, as in `attended=600+1180-end`.

| Part | When you're there |
|-|-|
| `600` | The moment that this step reaches 600 |
| `end` | The moment that it ends, after any hold |
| `540-600` | From reaching 540 until reaching 600, without any hold. A cooling step has `700-600` |
| `1180-end` | From reaching 1180 until it ends |
| `hold` | All of its hold, which it has to have |
| `last 40m` | Its last 40 minutes, counting the hold, or all of the step if it's shorter |

Write temperatures as for `target`, and the time after `last` as for `hold`, but above zero. The step
has to pass each temperature, and the one that it starts from and its target both count. Blanks are
allowed around `+` and `-`, and parts may overlap or repeat.

Each part is a stage with its own line, in the order that you wrote them, and you needn't be home
between them. A slow kiln makes even a moment's time uncertain. You then have to be free up to and
including its latest time, so the minute at which your free hours end is too late for it.

## The studio file
See [examples/studio.txt](examples/studio.txt). The keys in brackets are optional.

| Line | Keys |
|-|-|
| `kiln`, once | `scale` (`C` or `F`), `max_temp`, `max_rate`, [`max_cooling`, or else `max_rate`], [`room`, or else 20°C or 68°F] |
| `controller`, once | `steps`, [`max_hold`], [`delay_timer`, if it can start while you're out], [`rate_step`, or else 1] |
| `managed`, for each record | `from`, `to` and `rate`: what the kiln has done before, heating or cooling |
| `free`, for each free time | `days` (`sat` or `mon-fri`), and `from` and `to` (`18:00`), which may pass midnight |

Free hours are on the 24-hour clock, so 6:00 to 11:00 always means the morning. A `free` line is
refused if `to` is earlier than `from` and both are from 1:00 to 12:59, with or without a leading
zero. For nine to five, write `from=9:00,to=17:00`. If you do mean overnight, write two lines: one up
to 24:00, and one from 0:00 on the next day. Other hours may pass midnight, such as 13:00 to 1:00 or
9:00 to 0:30.

A record whose `from` or `to` is above `max_temp` is refused, though its rate may be above
`max_rate`. A record in the wrong scale isn't noticed if it's within the limit, unless you write its
unit, as in `to=1100F`.

Without a delay timer, only starts at which you're home are offered. A timer is taken to allow any
delay, and setting it is up to you: nothing checks that you're home beforehand.

## When the kiln is slow
Where records overlap, the slowest counts. A rate above it gets a warning, and the start times allow
for anything between the two. So record only what the kiln did when it was working flat out: a
firing that was slow on purpose would cost you starts.

A degree with no record takes the rate that counts at the nearest recorded degree behind it, however
far away: below it for heating, and above it for cooling. If that's slower than the keyed rate, the
times allow for it. If it isn't, or there's none, they assume that the kiln keeps up. You're warned
either way. This is only a guess, and the kiln can still be slower than this.

## Merging
Steps are merged only if there are too many, and those most alike go first. Neighbors can merge if
none is protected, they go the same way, no hold would be lost, and one rate is within 10% of each
of theirs. `--tolerance 15` makes that 15%. Holds at one temperature are added together.

The search is instant for a real controller, but its time grows with the cube of the size: fitting
2,000 alike steps into 1,000 takes about ten seconds.

## Rounding the rates
If your controller's rate goes up by 10 at each press, write `controller steps=6,rate_step=10`, or
`rate_step=10C/h`. Each rate in the table, after any merging, is then rounded to the nearest multiple
of 10. Halfway goes to the slower, and none becomes zero. A row that this changes ends with the rate
that it would have had, as in `line 6, rounded from 108`. The warnings and all of the times go by the
rates in the table. Targets, holds and records aren't rounded.

Rounding gives way to three things:
- **Protection.** A protected step whose rate isn't a multiple is refused.
- **The kiln's limit.** A rate that would be rounded past it is rounded down. A step whose limit is
  below `rate_step` is refused.
- **The tolerance.** No ramp, heating or cooling, is made faster than you wrote it by more than the
  tolerance. If its nearest multiple is too fast, it gets the one below: at 10%, 16 becomes 10, and
  37 becomes 40. If that would be zero, as for 3, the schedule is refused. Ramps with different rates
  are merged only if some multiple is within the tolerance of each and within the kiln's limit, and
  they get the nearest such one. The tolerance doesn't limit how far any other ramp is rounded down,
  or the rounding of a step that only holds.

## What's proved
For any schedule and studio, once they're read, if a program is made:
- It reaches exactly the written peak temperature, and no target is above that.
- Each protected step is in it unchanged, and starts from the same temperature.
- It has no more steps than the controller, and no rate, target or hold beyond the stated limits.
- Every written step is in it once, in order. Each hold keeps its length and its temperature, and
  each ramp keeps its direction.
- No ramp is keyed in faster than you wrote it by more than the tolerance, whether it's merged,
  rounded or both.
- If ramps with different rates are merged, the rate that you key in is within the tolerance of each.
  Any other ramp is only rounded, which may slow it by more: with `rate_step=10`, 14 becomes 10.
- Every rate is a multiple of `rate_step`, and above zero. It's the nearest to the written or merged
  rate that the rules above allow, and a tie goes to the slower. Rounding moves a rate by less than
  `rate_step`, so `rate_step=1` moves none.
- Steps are merged only if there are too many, and only until they fit.
- The table has a row for each step to key in, with its number, rate, target and hold. Lining them
  up in columns is only tested.

For refusals:
- A schedule is refused for a limit exactly when a step breaks one.
- Otherwise, it's refused for a step's rate exactly when the step is protected and its rate isn't a
  multiple of `rate_step`, or the kiln's limit for that step is below `rate_step`, or it's a ramp and
  `rate_step` is faster than its rate by more than the tolerance.
- A refusal prints no numbers.

For the start times, if the kiln begins at room temperature:
- No record that they go by is above `max_temp`.
- Each degree of a ramp is compared with the slowest of the records that cover it in that direction.
  If none does, it's compared with the rate that counts at the nearest recorded degree behind it.
- Every attended step or part gets a stage, in the order written. The stage begins when the keyed
  rates would get there, and ends when a kiln as slow as those records would finish it, to the
  microsecond. So it covers what you attend if the kiln's pace at each degree is between the two.
- The firing's shortest and longest lengths are those at the same two paces, rounded up to the
  minute. The program is said to end at the suggested start plus the longest length.
- If you start at any whole minute in an offered range, the clock shows one of your free hours at
  every moment of every stage, even across a clock change. A stage may end just as your free hours
  do, unless it takes no time in the program. Without a delay timer, you're also free for the
  firing's first minute.
- Within the three weeks that are searched, the first whole minute that suits you is offered. So is
  every one that suits in the next 168 hours. The exception is a firing that could reach the last
  day of the year 9999.

These proofs cover the starts and stages that are worked out. It's only tested that the printed
ranges, "Suggested start" and "Be there" times match them, that the warnings go by the rates in the
table, and that the search uses `--from` and your time zone. The zone's rules are trusted.

## What's checked on every run
Each merge that the search picks is checked against the rules for merging before it's used.

## What's only tested
- Reading the files and `--from`, including the C code and the `free` lines. Keys are compared with
  a plain split, short spellings of numbers and units with the table above, and the ends of comments
  with Unicode's line breaks. Reading the parts after `attended=` is tested by examples.
- That blanks around a key never change the answer. Drawn ones are put around every key of both files.
- Which free hours are refused as being on a 12-hour clock. The first and last minute of every hour
  are tried, as `from` and as `to`.
- That a record above `max_temp` is refused with its place, and one within it is kept.
- That the records never change the numbers to key in. The fitting isn't given them, and generated
  schedules are run with and without them.
- That what you attend never changes the numbers, the warnings or the length. Generated schedules are
  run with and without attended parts.
- That three weeks are enough to find a start despite a clock change, for firings of up to a week.
- That a schedule is refused as too long only if no merging would fit it, that the tolerance which
  is advised is the least, that the most alike steps are the ones merged, and which of the allowed
  rates they get before rounding. These are compared with trying every way, on up to eight steps,
  with and without a `rate_step`.
- The text that's printed. The table, with each "rounded from", is read back and checked against
  generated schedule files, and the times are read back around both clock changes. So are the
  lengths, against exact ones for a single ramp. The warnings, the names of parts and the reasons for
  a refusal are tested by examples.
- That the rules for stages describe a firing. The start times are compared with a model that fires
  the program a degree at a time, in exact fractions. No test has seen a real kiln.
