# Reviews

## 2027-01-08, after `park` (df14122)

**No bug was found.**

### For the owner to decide
README.md or NOTES.md gives each of these as a rule, and the program follows it.

1. **`park` can stop a build that works without it.** The ticket says that a channel goes back
   "whatever its instructions asked for", and "however I rearrange the stages". This is the open
   question in NOTES.md, and an ordinary experiment runs into it:

       device d clock 1 kHz rows 20
       analog c on d range 0 A to 15 A bits 4
       park c
       stage a for 5 ms
         set c to 5 A
         pulse c to 9 A at 2 ms until end

   It exits with 1: "two instructions need `c` at once". By the ticket's words, its rows would be
   `0,5`, `2,9`, `5,0`. These are refused in the same way:
   - `set c to 5 A at end`;
   - a last stage that sets `c`, if its length is scanned from 0 ms, which stops the whole scan;
   - a parked shutter with `on_delay 1 ms off_delay 3 ms` that's set on 1 ms before the end.

   Each refusal names both lines, and no wrong table is written.
2. **A parked laser may not be dark.** Give a channel `range 0 V to 10 V bits 8` and the points
   `0.5 V = 0 W, 10 V = 5 W`. No code is at 0.5 V, and none below it may be used. So the channel is
   parked on code 13, which outputs 5 mW between shots. Nothing warns of it, and the chart says 0 W.
3. **A pulse of no length is left out, but it still makes the shot longer.** In a stage of 5 ms,
   `pulse lamp for 0 ms at 1 s` gives no command and a shot of 1 s. Parked coils stay on until then.

I saw two more that were put to the owner before, and are closed. A rebuild replaces a file that was
edited by hand. And `ramp c to 12 A at 0.5 ms for 3 ms within 2 A`, on the channel above, is 4 A from
the line that was written just before 2 ms.

### What was tried
- The 22 given cases pass.
- About 112,000 random experiments went through `build`, and about 57,000 of them built. They mixed
  parking, calibrations, percentages, all three shapes, uneven delays, up to three clocks and up to
  32 bits. A separate model agreed with every table and command list, and with which ones to refuse.
  It didn't judge the 13,000 "can't follow" refusals, or whether ramps took the fewest steps.
- About 64,000 garbled experiments, with numbers from 1e-320 to 1e300, gave no panic. Nor did files
  that were cut short, odd spaces and bytes, `park` as a name, or the program's own output.
  Four garbled ones with stepped scans were stopped after 4 s, and I didn't look into them.
- Output folders with hidden files, links, a pipe, odd names or another build inside, and a file
  saved there during a build: nothing of a user's was lost. Builds that were killed or that ran at
  once never mixed tables. A killed one leaves a hidden folder, which the next build removes.
- 100,000 pulses took 1 s, and 3,001 shots of the example took 3 s. The slowest were 32 calibrated
  ramps that overflow one device (22 s to say so), and 2,000 stages that each last 0.997 of the one
  before (18 s).
- The chart was read back from its SVG. I haven't seen it drawn.
