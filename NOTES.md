# Notes

## Open questions
None.

## Rules that must always hold
1. **Rounding never builds up.** However many stages come before it, a change happens within half a
   tick of the time that I asked for.
2. **Every command is sent early by its delay,** so that a slow shutter moves when I said it should.
3. **Two instructions never have a channel at once.** If they would, the build stops and names both.
   A parked channel's return counts as one, and overrides nothing.
4. **A ramp's real output never strays further from its curve than the tolerance that I stated.**
   With no calibration and no percentage, a millionth of a code is close enough.
5. **A table always fits its device,** and its ticks only go forward.
6. **I never run a mix of old and new tables.** A build writes every value of the scan or changes
   nothing, and it never deletes a file of mine.
7. **Every device gets its own table,** and the chart shows what those tables do.
8. **A calibrated channel is never driven outside what I measured.**
9. **An experiment that builds today keeps its tables, its lists of commands and shots, and its
   summary,** within the limits on a scan's values and a fraction's digits.
10. **A parked channel ends every table on its idle code.**
11. **A pulse with the same length, clock and delays never gains or loses a tick from one shot to the
    next unannounced.**
12. **A scan that's too long is refused before anything is written.**

## Other rules
- A time halfway between two ticks goes to the later one, and a value halfway between two codes to
  the higher code, even if that has the lower output.
- Without a calibration, values are first rounded to a millionth of a code, and so are a ramp's curve
  and tolerance unless that has a percentage. Other ramps, and a calibrated channel's values, are
  worked out exactly, except that an exponential is good to about 15 digits.
- A ramp with no `from` starts at the value that was last asked for, and not at its code's output.
- A percentage alone is refused for a ramp that stays at zero too, even if a code outputs just that.
  A ramp of no length may go to zero, but its tolerance still has to be a valid one.
- `or` comes straight after the percentage. On a channel whose values are in %, `within 1 % or 2 %`
  is a percentage and then a fixed amount. A calibrated channel's values are its outputs.
- `or`, `calibrate` and `park` can be names and units. After a number, `or` is a unit unless a number,
  a name or `(` comes next.
- Every label of a chart is whole, inside the picture, and clear of the traces and of other labels.
- A chart's lane spans the values that were asked for, and the codes nearest to those are drawn at
  its edges.
- Where a calibration's outputs turn back, the three points around the first turn are named.
- For a warning, a pulse's delays are those of its two commands, with the device's included. A shot
  that leaves a pulse out has nothing to compare, so the shots on either side of it aren't compared.
- The lead-in is the longest delay of any channel, rounded up to a whole tick on every clock. If the
  clocks agree less than once a second, it's rounded to the slowest clock alone.
- A set has its channel for one tick, and a pulse through the tick of its closing edge. Two
  instructions conflict even if they ask for the same value.
- A ramp hands its channel over on its last tick. An instruction that starts there wins, though
  commands.csv lists both.
- A ramp of no length goes straight to its `to` value, and hands over to an instruction that starts
  at a later moment, or at the same moment on a later line. That one finds the channel at the `to`
  value, and may be another ramp of no length.
- A ramp of no length conflicts inside a pulse or a longer ramp, and with a set, or anything that has
  length, that starts at the same moment on an earlier line.
- Instructions also conflict if different on and off delays would send them on one tick or in the
  wrong order, or if rounding to ticks would then make them act at once or in the wrong order.
- A delay only shifts a command. A shutter may be told to close before it has begun to open.
- A pulse or a ramp that has length but is shorter than a tick is refused, and so is a digital pulse
  to the state that the channel is already in.
- A ramp's curve runs between the ticks of its two ends. Its tolerance includes the size of a code,
  and holds between ticks too. Steps are centered on the curve, so the output moves on the first tick,
  even where waiting would save a row.
- A tolerance is measured from that curve, and not from the times that I wrote. A very fast ramp
  that's off the clock's grid can be up to twice its tolerance from those.
- Ramps on one device step together. They also step whenever a ramp on it starts or ends, or another
  of its outputs changes, even where that costs a row. A set, a pulse or a ramp of no length makes
  no step if it asks for the code that its channel already has. A ramp of no length to another code
  makes one, even if the instruction that takes over puts the old code back.
- When a table is full, a step that has to end for one of those reasons counts for no ramp.
- Stages may overlap, and an instruction may lie outside its stage, but nothing starts before time
  zero. A shot ends with its last stage or instruction, and channels that aren't parked keep their
  last values.
- A parked channel's return is a set at the shot's end, which comes after all of its instructions,
  wherever `park` is written. So a ramp of no length at the end hands over to it too.
- A return that's sent early by a delay can take a row of its own, and makes the device's ramps step.
- Lines end with LF or CR LF. Any other line break inside a line is refused, even in a comment.
- The limit of 10,000 digits is for each operator's result, even midway through an expression, in its
  unit with no prefix. It isn't for a number as it's written, with or without a sign, or for what the
  program works out itself, such as a stage's end or a step of the scan.
- A second scan is refused. A stepped scan stops at the last value that doesn't pass its end.
- A build stops at its first mistake, and names the value of the scan that it was on.
- The output folder is new, empty or an earlier build's, which `.coldtime-files` in it lists. The
  folder can't be `.` or a link, and its parent has to exist.
- The summary is printed after the folder is replaced. If it can't be, the exit code is 2, though
  the new tables are in place. Warnings come after the summary, so that run gives none.
- Device names that differ only in case are refused, since their files could collide.
