# kilnfit
kilnfit is a command for someone whose firing schedule has more steps than the kiln's controller can
hold. It merges similar steps until they fit, and prints the numbers to key in. It also warns of rates
that your kiln hasn't managed before, and lists the start times that keep you home for the stages
that you want to watch. If the schedule can't be fitted, it tells you why and prints no numbers.

## Running it
You need Linux and a C compiler, since lines are split by glibc's `getsubopt`, which runs in a
sandbox. Run `stet build` in this folder to make the program, tmp/main. If you move it, keep the
folder main.foreign beside it.

The program reads two files. The schedule, here examples/glaze.txt, has a step on each line.

```
# A cone 6 glaze, with a slow cool.
rate=60,target=100,hold=30
rate=140,target=400
rate=150,target=600
rate=160,target=1000
rate=120,target=1100
rate=60,target=1222,hold=10m,protected,attended
rate=150,target=1000
rate=140,target=900,hold=20
rate=60,target=760
```

The studio file, here examples/studio.txt, describes your kiln and its controller. Its `managed`
lines are records of what the kiln has done before, and its `free` lines say when you're home.

```
kiln scale=C,max_temp=1260,max_rate=300,max_cooling=200
controller steps=6,max_hold=99:59

managed from=20,to=700,rate=240
managed from=700,to=1100,rate=160
managed from=1100,to=1230,rate=50
managed from=1230,to=900,rate=180

free days=mon-fri,from=18:00,to=23:00
free days=sat-sun,from=7:00,to=23:30
```

This command fits those nine steps into the controller's six. "Written on" gives the lines of the
schedule that each step comes from, where the comment is line 1.

```
$ tmp/main examples/glaze.txt --studio examples/studio.txt --from 2027-01-07T12:00
Key in 6 steps:
Step  Rate °C/h  Target °C  Hold h:mm  Written on
   1         60        100       0:30  line 2
   2        151       1000       0:00  lines 3-5, merged from rates 140, 150, 160
   3        120       1100       0:00  line 6
   4         60       1222       0:10  line 7, protected
   5        147        900       0:20  lines 8-9, merged from rates 150, 140
   6         60        760       0:00  line 10

Compared with past firings:
  Step 4 asks for 60°C/h. From 1100 to 1222°C the kiln has been as slow as 50°C/h.
  Step 6 asks for 60°C/h. From 900 to 760°C the kiln has no record, and may be slower.
The program runs for 15:42, or up to 16:06 if the kiln falls behind.

Start times that suit your free hours:
  Fri 8 Jan 22:23 to 22:59
  Sat 9 Jan 07:00 to 12:15
  Sat 9 Jan 22:23 to 23:29
  Sun 10 Jan 07:00 to 12:15

Suggested start: Fri 8 Jan 22:41
  Be there for line 7: Sat 9 Jan 07:18 to 09:56
  The program ends by Sat 9 Jan 14:47.
```

Leave out `--from` to look for starts from now on. Times are in your machine's time zone.

The program exits with 1 if the schedule is refused, 2 for a mistake in the input, 3 if no start time
will do (the numbers are still printed), and 4 if the output couldn't be written. A closed pipe ends
it quietly with 141.

## Limits that could surprise you
- **Rounding can slow a ramp by more than the tolerance.** At 10% with `rate_step=10`, a rate of 18
  becomes 10, since 20 would be too fast. That ramp takes 80% longer.
- **Free hours are on the 24-hour clock.** So 6:00 to 11:00 always means the morning, and
  `from=18:00,to=11:00` runs until the next morning. For 11 at night, write `to=23:00`.
- **Every firing is timed from `room`.** A kiln that starts warmer reaches a stage early, perhaps
  before you're home.
- **Where there's no record, the kiln's pace is only a guess.** It can be slower than the times allow.
- **A record in the wrong scale isn't noticed** if it's within `max_temp`, unless you write its unit,
  as in `to=1100F`.
- **A delay timer is taken to allow any delay.** Setting it is up to you, and nothing checks that
  you're home beforehand.
- **Starts are looked for in three weeks,** from `--from` or from now. A week of them is listed,
  beginning with the first that suits.
- **The search for merges grows with the cube of the size.** It's instant for a real controller, but
  fitting 2,000 alike steps into 1,000 takes about ten seconds.

## The schedule
Each line is a step, such as `rate=60,target=1222,hold=10m,protected,attended`. `#` starts a comment.

| Key | Meaning |
|-|-|
| `rate` | Degrees an hour, up or down: `60`, `60C/h`, or `max` for the kiln's limit |
| `target` | The temperature to reach: `1222` or `1222C` |
| `hold` | Optional. Minutes, as `90` or `90m`, or hours, as `2h`, `1h30m` or `1:30` |
| `protected` | Never merge or change this step |
| `attended` | You want to be there for all of its ramp and its hold, or just for the parts that you name |

Numbers are whole, and have up to four digits. Any other key or unit is refused. Spaces and tabs
around a key are ignored, here and in the studio file.

## Attending parts of a step
Give `attended` one or more parts, joined by `+`, as in `attended=600+1180-end`.

| Part | When you're there |
|-|-|
| `600` | The moment that this step reaches 600 |
| `end` | The moment that it ends, after any hold |
| `540-600` | From reaching 540 until reaching 600, without any hold. A cooling step has `700-600` |
| `1180-end` | From reaching 1180 until it ends |
| `hold` | All of its hold, which it has to have |
| `last 40m` | Its last 40 minutes, counting the hold, or all of the step if it's shorter |

Write temperatures as for `target`, and the time after `last` as for `hold`, but above zero. The step
has to pass each temperature, and the one that it starts from and its target both count. Blanks are
allowed around `+` and `-`, and parts may overlap or repeat.

Each part is a stage with its own line, in the order that you wrote them, and you needn't be home
between them. A slow kiln makes even a moment's time uncertain. You then have to be free up to and
including its latest time, so the minute at which your free hours end is too late for it.

## The studio file
Each line begins with a word that says what it describes. The keys in brackets are optional.

| Line | Keys |
|-|-|
| `kiln`, once | `scale` (`C` or `F`), `max_temp`, `max_rate`, [`max_cooling`, or else `max_rate`], [`room`, or else 20°C or 68°F] |
| `controller`, once | `steps`, [`max_hold`], [`delay_timer`, if it can start while you're out], [`rate_step`, or else 1] |
| `managed`, for each record | `from`, `to` and `rate`: what the kiln has done before, heating or cooling |
| `free`, for each free time | `days` (`sat` or `mon-fri`), and `from` and `to` (`18:00`), which may pass midnight |

A `free` line is refused if `to` is earlier than `from` and both are from 1:00 to 12:59, with or
without a leading zero. For nine to five, write `from=9:00,to=17:00`. If you do mean overnight, write
two lines: one up to 24:00, and one from 0:00 on the next day. Other hours may pass midnight, such as
13:00 to 1:00 or 9:00 to 0:30.

A record whose `from` or `to` is above `max_temp` is refused, though its rate may be above `max_rate`.

Without a delay timer, only starts at which you're home are offered.

## When the kiln is slow
Where records overlap, the slowest counts. A rate above it gets a warning, and the start times allow
for anything between the two. So record only what the kiln did when it was working flat out: a
firing that was slow on purpose would cost you starts.

A degree with no record takes the rate that counts at the nearest recorded degree behind it, however
far away: below it for heating, and above it for cooling. If that's slower than the keyed rate, the
times allow for it. If it isn't, or there's none, they assume that the kiln keeps up. You're warned
either way.

## Merging
Steps are merged only if there are too many, and those most alike go first. Neighbors can merge if
none is protected, they go the same way, no hold would be lost, and one rate is within 10% of each
of theirs. That's the tolerance, and `--tolerance 15` makes it 15%. Holds at one temperature are
added together.

## Rounding the rates
If your controller's rate goes up by 10 at each press, write `controller steps=6,rate_step=10`, or
`rate_step=10C/h`. Each rate in the table, after any merging, is then rounded to the nearest multiple
of 10. Halfway goes to the slower, and none becomes zero. A row that this changes ends with the rate
that it would have had, as in `line 6, rounded from 108`. The warnings and all of the times go by the
rates in the table. Targets, holds and records aren't rounded.

Rounding gives way to three things:
- **Protection.** A protected step whose rate isn't a multiple is refused.
- **The kiln's limit.** A rate that would be rounded past it is rounded down. A step whose limit is
  below `rate_step` is refused.
- **The tolerance.** No ramp, heating or cooling, is made faster than you wrote it by more than the
  tolerance. If its nearest multiple is too fast, it gets the one below: at 10%, 16 becomes 10, and
  37 becomes 40. If that would be zero, as for 3, the schedule is refused. Ramps with different rates
  are merged only if some multiple is within the tolerance of each and within the kiln's limit, and
  they get the nearest such one. The tolerance doesn't limit how far any other ramp is rounded down,
  or the rounding of a step that only holds.

## What's proved
The proofs hold for any schedule and studio file, once they've been read. If a program is made, these
are the main promises:

1. **The peak and the protected steps are kept.** It reaches exactly the written peak temperature,
   and no target is above that. Each protected step is unchanged, and starts from the same temperature.
2. **It fits.** It has no more steps than the controller, and no rate, target or hold beyond the
   stated limits.
3. **Nothing is lost.** Every written step is in it once, in order. Each hold keeps its length and
   its temperature, and each ramp keeps its direction.
4. **No ramp is rushed.** None is keyed in faster than you wrote it by more than the tolerance. If
   ramps with different rates are merged, the rate that you key in is within the tolerance of each.
5. **You're home for what you attend.** If you start at any whole minute in an offered range, you're
   free for every stage, even across a clock change. The kiln has to begin at room temperature, and
   its pace at each degree has to be between the keyed rate and the one that the records point to.

The proofs also cover these details.

**Merging and rounding.** Steps are merged only if there are too many, and only until they fit. Every
rate is a multiple of `rate_step`, and above zero. It's the nearest to the written or merged rate
that the rules above allow, and a tie goes to the slower. Rounding moves a rate by less than
`rate_step`. The table has a row for each step, with its number, rate, target and hold.

**Refusals.** A schedule is refused for a limit exactly when a step breaks one. Otherwise, it's
refused for a step's rate in exactly the three cases under "Rounding the rates". A refusal prints no
numbers.

**Stages and lengths.** Each degree goes by the record that "When the kiln is slow" describes, and no
record is above `max_temp`. Every attended step or part gets a stage, in the order written. It begins
when the keyed rates would get there, and ends when a kiln as slow as the records would finish it.
The shortest and longest lengths are those at the same two paces, rounded up to the minute. The
program is said to end at the suggested start plus the longest length.

**Start times.** A stage may end just as your free hours do, unless it takes no time in the program.
Without a delay timer, you're also free for the firing's first minute. Within the three weeks, the
first whole minute that suits you is offered, and so is every one that suits in the next 168 hours.
The exception is a firing that could reach the last day of the year 9999.

## What's only tested
No test has seen a real kiln, and your time zone's rules are trusted.

**What's printed.** The proofs cover the starts and stages that are worked out. It's only tested that
the printed ranges, "Suggested start" and "Be there" times match them, and that the search uses
`--from` and your time zone. The tests read back the table, the lengths, and the times around both
clock changes. Examples test that the warnings go by the rates in the table, along with the table's
columns and the wording of warnings, parts and refusals.

**Reading the files and `--from`.** That includes the C code, the refusal of unknown keys and stray
units, comments, attended parts, free hours, and the message for a record above `max_temp`. Generated
blanks are put around every key, to test that they never change the answer.

**The choice of merges.** Each merge that the search picks is checked against the rules on every run.
It's only tested that a schedule is refused as too long only if no merging would fit it, that the
advised tolerance is the least, that the most alike steps are merged, and which rate they get before
rounding. These are compared with trying every way, on up to eight steps.

**That the rules for stages describe a firing.** The start times are compared with a model that fires
the program a degree at a time. It's also tested that three weeks are enough to find a start despite
a clock change, for firings of up to a week.

**What can't change the numbers.** Generated schedules are run with and without records, and with and
without attended parts. Neither changes the numbers to key in, and what you attend doesn't change the
warnings or the length.

## Working on it
src/main.stet is the command, and its `run` calls the other modules in order. Each module's tests are
beside it, src/end_to_end/ tests the whole command by topic, and the scripts in test/ try the built
program. [NOTES.md](NOTES.md) has the rules that must always hold. To check a change, run
`stet prove --thorough`, and then `stet test --thorough --scripts`.
