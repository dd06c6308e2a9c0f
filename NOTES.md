# Notes

## Open questions
None.

## Rules that must always hold
1. **Rounding never builds up.** However many stages come before it, a change happens within half a
   tick of the time that I asked for.
2. **Every command is sent early by its delay,** so that a slow shutter moves when I said it should.
3. **Two instructions never have a channel at once.** If they would, the build stops and names both.
4. **A ramp's real output never strays further from its curve than the tolerance that I stated.**
   With no calibration and no percentage, a millionth of a code is close enough.
5. **A table always fits its device,** and its ticks only go forward.
6. **I never run a mix of old and new tables.** A build writes every value of the scan or changes
   nothing, and it never deletes a file of mine. A scan that's too long is refused before anything is
   written.
7. **Every device gets its own table,** and the chart shows what those tables do.
8. **A calibrated channel is never driven outside what I measured.**
9. **A parked channel ends every table on its idle code.** Its return overrides nothing: it's a set at
   the shot's end, which comes after all of the channel's instructions, wherever `park` is written.
   Like any set, it can conflict, take over from a ramp, take a row and make other ramps step.
10. **A pulse with the same length, clock and delays never gains or loses a tick from one shot to the
    next unannounced.**

## Other rules

### Reading an experiment
- Lines end with LF or CR LF. Any other line break inside a line is refused, even in a comment.
- `or`, `calibrate` and `park` can be names and units. After a number, `or` is a unit unless a number,
  a name or `(` comes next. In a tolerance, it comes straight after the percentage.
- Device names that differ only in case are refused, since their files could collide.
- A second scan is refused. A stepped scan stops at the last value that doesn't pass its end.
- The limit of 10,000 digits is for each operator's result, even midway through an expression, in its
  unit with no prefix. It isn't for a number as it's written, with or without a sign, or for what the
  program works out itself, such as a stage's end or a step of the scan.
- A build stops at its first mistake, and names the value of the scan that it was on. Where a
  calibration's outputs turn back, the three points around the first turn are named.

### Times and values
- Stages may overlap, and an instruction may lie outside its stage, but nothing starts before time
  zero. A shot ends with its last stage or instruction.
- A moment or a setting that depends on itself is refused, even where that would cancel out, as in
  `stage a for b.end - b.start` just above `stage b`.
- The lead-in is the longest delay of any channel, rounded up to a whole tick on every clock. If the
  clocks agree less than once a second, it's rounded to the slowest clock alone.
- A time halfway between two ticks goes to the later one, and a value halfway between two codes to
  the higher code.
- A pulse or a ramp that has length but is shorter than a tick is refused, and so is a digital pulse
  to the state that the channel is already in.
- For a warning, a pulse's delays are those of its two commands, with the device's included. A shot
  that leaves a pulse out has nothing to compare, so the shots on either side of it aren't compared.

### Conflicts
- A set has its channel for one tick, and a pulse through the tick of its closing edge. A ramp hands
  its channel over on its last tick, so an instruction that starts there wins, though commands.csv
  lists both. Two instructions conflict even if they ask for the same value.
- A delay only shifts a command, so a shutter may be told to close before it has begun to open. But
  instructions conflict if different on and off delays would send them on one tick or in the wrong
  order, or if rounding to ticks would then make them act at once or in the wrong order.

### Ramps
- A ramp with no `from` starts at the value that was last asked for, and not at its code's output.
- A tolerance includes the size of a code, and holds between ticks too. It's measured from the curve
  between the ticks of the ramp's two ends, so a very fast ramp that's off the clock's grid can be up
  to twice its tolerance from the times that I wrote.
- With no calibration and no percentage, a ramp's curve is rounded to a millionth of a code. Any other
  exponential is good to about 15 digits.
- A percentage alone is refused for a ramp that stays at zero too, even if a code outputs just that.
  On a channel whose values are in %, `within 1 % or 2 %` is a percentage and then a fixed amount.
- Ramps on one device step together. Steps are centered on the curve, so the output moves on the first
  tick, even where waiting would save a row.
- An instruction makes no ramp step if it only asks for the code that its channel already has. When a
  table is full, a step that another command or the shot's end cuts short counts for no ramp.
- A ramp of no length:
  - hands over to an instruction that starts at a later moment, or at the same moment on a later line.
    That one finds the channel at the `to` value, and may be another ramp of no length.
  - conflicts inside a pulse or a longer ramp, and with a set, or anything that has length, that
    starts at the same moment on an earlier line.
  - makes other ramps step if it asks for another code, even if what takes over puts the old one back.
  - may go to zero with a percentage alone, but its tolerance still has to be a valid one.

### What's written
- The output folder is new, empty or an earlier build's, which `.coldtime-files` in it lists. The
  folder can't be `.` or a link, and its parent has to exist.
- The summary is printed after the folder is replaced. If it can't be, the exit code is 2, though
  the new tables are in place. Warnings come after the summary, so that run gives none.
- Every label of a chart is whole, inside the picture, and clear of the traces and of other labels.
- A chart's lane spans the values that were asked for, and the codes nearest to those are drawn at
  its edges. With no calibration, each is labeled with the roundest number that rounds to the same
  millionth of a code, so `10 V / 3` may be shown as `3.333333 V`.
