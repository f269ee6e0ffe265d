# Notes

## Open questions
None.

## Rules that must always hold
1. The kiln is taken to exactly the peak temperature that I wrote, and never above it.
2. A protected step is keyed in exactly as I wrote it, from the same starting temperature.
3. The program fits my controller, and asks nothing beyond my kiln's stated limits.
4. Merging loses no step and no hold, and changes no rate by more than the tolerance. No ramp is
   keyed in faster than I wrote it by more than that, whether it's merged, rounded or both. If that
   can't be done, I'm told why and get no numbers.
5. Whichever of the offered times I start at, I'm free for all of every step and every part of one
   that I attend, even if the kiln is as slow as its records say. Its pace at each degree may be
   anywhere between the keyed rate and the slowest record there, or if there's none, at the nearest
   recorded degree behind.
6. A mistyped key or a stray unit is refused, and never guessed at. Blanks around a key never change
   the answer.
7. The suggested start plus the longest length shown is the moment by which the program is said to
   end.
8. Neither the records nor what I attend ever changes the numbers that I key in. What I attend
   doesn't change the warnings or the firing's length either.
9. Every rate that I'm told to key in is a multiple of `rate_step`, and is never zero. The warnings
   and all of the times go by those rates.
10. No times are worked out from a record above `max_temp`, or from a `free` line whose `to` is
    earlier than its `from` with both from 1:00 to 12:59.

## Other rules
### Reading the files
- A line may end with LF, CR LF or CR. Unicode's other line breaks are refused, even in a comment,
  except for a form feed at either end of a line.
- A key that's given twice is refused. So are a blank inside a key, and a value on a flag, as in
  `protected=no`.
- A unit of the other temperature scale is refused, and never converted.

### Refusals
- A step that's written beyond a stated limit is never slowed or lowered to fit, even if rounding
  would bring it within. A target below room temperature is refused too.
- A protected step's rate has to be a multiple of `rate_step` even if it only holds or has `rate=max`.
- If a ramp is too slow for the controller, and is also protected or has a limit below `rate_step`,
  that's the reason that's given, since no tolerance would help.

### Merging
- A merged ramp takes about as long as the written ones did: of the whole rates that the tolerance
  allows, it gets the one nearest their average. That's the rate that is then rounded.
- "Most alike" means the least time, over all merges, between firing each merged ramp at its slowest
  written rate and at its fastest. The records and the free hours play no part in that choice, and
  `rate_step` only rules merges out.
- A step whose target is where the kiln already is has only its hold, if any. Its rate plays no part
  in a merge, but has to be within `max_rate`, since it may be keyed in. If it isn't, the step is
  said to "have a rate of" that much, and not to heat.

### Times
- An attended step may be merged. Its stages are then timed at the merged rate, but its
  temperatures, its hold and its end are still those of the written step.
- A step reaches the temperature that it starts from as it begins, after any hold of the step before.
  It reaches its target before its own hold.
- Any stage that takes no time in the program is a moment, as `600` and `end` are. That includes a
  range from the target to `end` on a step with no hold, and plain `attended` or `last` on a step
  with no ramp and no hold. Like any stage it's shown rounded outward, so a moment between two
  minutes shows them both.
- A firing ends with its last step, and not when the kiln is cool.
- Only one length is shown if the shortest and the longest round up to the same minute.
- The suggested start is 30 minutes into the earliest range, or in its middle if that's sooner.
- A `--from` that the clocks show twice means the first, and one that they skip is moved forward.
- A firing that could run past the year 9999 gets no start time.
