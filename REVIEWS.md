# Reviews

## 2027-01-08, after `park` (df14122)

**No bug was found.**

### For the owner to decide
README.md or NOTES.md gives each of these as a rule, and the program follows it.

1. **`park` can stop a build that works without it.** The ticket says that a channel goes back
   "whatever its instructions asked for", and "however I rearrange the stages". This is the open
   question in NOTES.md, and an ordinary experiment runs into it:

       device d clock 1 kHz rows 20
       analog c on d range 0 A to 15 A bits 4
       park c
       stage a for 5 ms
         set c to 5 A
         pulse c to 9 A at 2 ms until end

   It exits with 1: "two instructions need `c` at once". By the ticket's words, its rows would be
   `0,5`, `2,9`, `5,0`. These are refused in the same way:
   - `set c to 5 A at end`;
   - a last stage that sets `c`, if its length is scanned from 0 ms, which stops the whole scan;
   - a parked shutter with `on_delay 1 ms off_delay 3 ms` that's set on 1 ms before the end.

   Each refusal names both lines, and no wrong table is written.
2. **A parked laser may not be dark.** Give a channel `range 0 V to 10 V bits 8` and the points
   `0.5 V = 0 W, 10 V = 5 W`. No code is at 0.5 V, and none below it may be used. So the channel is
   parked on code 13, which outputs 5 mW between shots. Nothing warns of it, and the chart says 0 W.
3. **A pulse of no length is left out, but it still makes the shot longer.** In a stage of 5 ms,
   `pulse lamp for 0 ms at 1 s` gives no command and a shot of 1 s. Parked coils stay on until then.

I saw two more that were put to the owner before, and are closed. A rebuild replaces a file that was
edited by hand. And `ramp c to 12 A at 0.5 ms for 3 ms within 2 A`, on the channel above, is 4 A from
the line that was written just before 2 ms.

### What was tried
- The 22 given cases pass.
- About 112,000 random experiments went through `build`, and about 57,000 of them built. They mixed
  parking, calibrations, percentages, all three shapes, uneven delays, up to three clocks and up to
  32 bits. A separate model agreed with every table and command list, and with which ones to refuse.
  It didn't judge the 13,000 "can't follow" refusals, or whether ramps took the fewest steps.
- About 64,000 garbled experiments, with numbers from 1e-320 to 1e300, gave no panic. Nor did files
  that were cut short, odd spaces and bytes, `park` as a name, or the program's own output.
  Four garbled ones with stepped scans were stopped after 4 s, and I didn't look into them.
- Output folders with hidden files, links, a pipe, odd names or another build inside, and a file
  saved there during a build: nothing of a user's was lost. Builds that were killed or that ran at
  once never mixed tables. A killed one leaves a hidden folder, which the next build removes.
- 100,000 pulses took 1 s, and 3,001 shots of the example took 3 s. The slowest were 32 calibrated
  ramps that overflow one device (22 s to say so), and 2,000 stages that each last 0.997 of the one
  before (18 s).
- The chart was read back from its SVG. I haven't seen it drawn.

## 2027-01-08, a second look at the same program (204aba0)

**No bug was found.** This review looked where the one above didn't.

### For the owner to decide
1. **A scan can change a pulse's length without a word.** NOTES.md says that each edge is rounded by
   itself. Here the probe is on for 20 us in the first two shots and 10 us in the third, though only
   the time of flight is scanned:

       device d clock 100 kHz rows 9
       digital probe on d
       scan tof from 1 ms to 1.005 ms step 2.5 us
       stage fall for tof
       stage image for 1 ms
         pulse probe for 15 us

   The step is also finer than a tick, so the first two shots have the same table, while shots.csv
   gives them different values. Nothing warns of either.
2. **A slip in a scan's step can fill the disk.** With `step 5 ns` for `step 5 ms`, the example has
   three million shots. `build` printed nothing and had written 300 MB when I stopped it after 20 s.
   At that rate it needs hours and about 100 GB. The old tables are safe, but Ctrl-C leaves what was
   written in a hidden folder until the next build. Should it say how many shots there are first?
3. **Of two ramps that cost the same, a full table names only one.** README.md says that it names
   "the ramps that cost the most". Take two channels with `range 0 A to 255 A bits 8` on a 1 kHz
   device of 20 rows, and ramp both to 255 A over 1 s `within 5 A`. The build needs 30 rows, and
   blames the first ramp for 28. Loosen that one, and it still needs 30, and only then names the other.
4. **A stage can't be made as long as a later one by its moments.** `stage a for b.end - b.start`,
   and then `stage b for 5 ms`, is refused as circular, though it can only mean 5 ms. A `let` that
   both use does the job.
5. **Two clocks can make a short delay cost a second in every shot.** With 1 MHz and 999.999 kHz, a
   delay of 1 us gives a lead-in of 1 s. That's the rule in NOTES.md, and the summary shows it.

### What was tried
- About 18,000 random experiments, against a new model that tries every code on every tick. They had
  up to three channels ramping on one device, all three shapes, calibrations, percentages, parking,
  and instructions timed from one another's moments. The model agreed with all 5,500 "can't follow"
  refusals, and with the line and value that 4,700 of them gave (the rest were percentages at zero).
  It takes the longest steps, and matched every row of 12,800 tables but two. Each of those was an
  exact tie between two codes on a plain ramp, and took the lower, as a millionth of a code allows.
- 2,500 stepped scans, up and down, each of one number in the example with parking and a calibration
  added. Every shot had the same files as a build with `let` at that value, or the same refusal.
- Nothing limits the size of a scan, which may be why four inputs timed out in the last review.
  Two million small shots were checked in 36 s and 700 MB. 1,000 shots with a calibration of 801
  points built in 22 s, and a percent ramp of 390,000 rows in 24 s.
- Scans of states, moments and clock rates, 301 ramps of no length on three moments, 50,000 pulses
  each timed from the next, a ramp of 4e18 ticks, and a 1 Hz tolerance at 384 THz.
- A build that was interrupted, or that met a limit on file size or open files, left the old tables
  as they were. `..` after a link in `--out` touched nothing of a user's.
- I drew two charts with a rough script, and their traces, stages and parked returns looked right.
  By estimated widths no text overlaps, but a label as long as `384.2304844685 THz` runs off the
  right edge. There's no browser here, so the real fonts are still unseen.
