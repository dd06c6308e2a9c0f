# coldtime

coldtime is a command that turns a description of a cold atom experiment into the tables that its
output devices play. You describe the experiment as named stages, with sets, pulses and ramps that are
timed from one another, and you give each device's clock, delay and memory. The program works out the
tick on which each command has to be sent, so that a slow shutter is told early, and it divides each
ramp into steps that stay within your tolerance. It writes the tables and a timing chart for every
value of a scanned setting. If two instructions need one channel at once, it stops and names both.

The rules that turn times and values into a table's rows are proved. Reading your file, working out
its times and writing the results are only tested.
[The last section](#whats-proved-and-whats-only-tested) says just which is which.

## A first experiment

Run `stet build` in this folder. It takes about half a minute, and writes the program to tmp/main.
Then save these lines as drop.seq. They ramp up a magnetic trap, switch it off, and open a shutter
after each of two times of flight.

    device ttl clock 1 MHz rows 100
    device dac clock 10 kHz rows 100
    digital shutter on ttl delay 3 ms
    analog coils on dac range 0 A to 255 A bits 8
    scan tof = 5 ms, 10 ms

    stage load for 100 ms
      ramp coils to 40 A until end within 5 A
    stage fall for tof
      set coils to 0 A
    stage image for 2 ms
      pulse shutter for 1 ms

Build its tables with this command:

    tmp/main build drop.seq --out tables

It prints a line for each *shot*, which is one value of the scan. The last columns say how many of
its rows each device uses.

    shot      scan         lead-in  length  ttl rows  dac rows
    shot-001  tof = 5 ms   3 ms     107 ms  4/100     7/100
    shot-002  tof = 10 ms  3 ms     112 ms  4/100     7/100

Each device gets a table for each shot. This is tables/shot-001/ttl.table.csv:

    tick,shutter
    0,0
    105000,1
    106000,0
    110000,0

A row gives a tick of the device's clock, and what each channel outputs from then on. Tick 0 is the
trigger, which comes 3 ms before the experiment starts, so that even the slow shutter could open at
the very start. Here the shutter has to open 105 ms into the experiment, which is tick 108000, so
it's told 3 ms earlier, on tick 105000. To see the whole shot, open tables/shot-001/chart.svg in a
browser.

`tmp/main check drop.seq` prints the same summary, but writes nothing. Either command exits with 1
for a mistake in the experiment, and with 2 for trouble with the arguments or files.
examples/rubidium.seq is a full experiment to try next.

To make a copy for use in the lab, run `stet release -o out/coldtime`. **That takes four minutes or
more,** because it checks all of the proofs and runs all of the tests first.

## Describing an experiment

This one shows more of what you can write.

    device pulser clock 10 MHz rows 4096
    device dac clock 100 kHz rows 512 delay 20 us

    digital shutter on pulser on_delay 2.5 ms off_delay 1.8 ms
    digital camera on pulser
    analog coils on dac range 0 A to 200 A bits 16

    let exposure = 100 us
    scan tof from 5 ms to 15 ms step 5 ms

    stage load for 2 s
      set shutter to on
      set coils to 20 A
    stage compress for 30 ms
      ramp coils to 50 A until end within 0.5 A smooth
      set shutter to off at end - 1 ms  # really sent 1.8 ms before that
    stage fall for tof
      set coils to 0 A
    stage image until picture.end + 1 ms
      pulse camera for exposure as picture

Each line is one statement. Its clauses may come in any order, and those in brackets are optional.

| Statement | Meaning |
|-|-|
| `device NAME clock RATE rows N [delay T]` | The clock is a frequency or a period. The table holds N rows. |
| `digital NAME on DEVICE [delay T] [on_delay T] [off_delay T] [idle on]` | A channel's delay is added to its device's. `on_delay` and `off_delay` replace `delay` for one direction. |
| `analog NAME on DEVICE range LOW to HIGH bits N [delay T] [idle V]` | Code 0 outputs LOW, and code 2^N - 1 outputs HIGH. N is up to 32. A channel idles at zero, or off, unless you say otherwise. |
| `calibrate CHANNEL DRIVE = OUTPUT, …` | Measured points for an analog channel. See below. |
| `park CHANNEL, …` | These channels go back to idle when the shot ends. See below. |
| `let NAME = V` | A setting. |
| `scan NAME from V to V step V`, or `scan NAME = V, V, …` | The setting that changes from shot to shot. A scan of more than 100,000 values is refused. |
| `stage NAME LENGTH [at WHEN]` | It starts when the stage above it ends, unless it has an `at`. |
| `set CHANNEL to V [at WHEN]` | An instruction starts with the stage above it, unless it has an `at`. |
| `pulse CHANNEL LENGTH [to V] [at WHEN]` | Goes to V, or on, and then back to the value before. |
| `ramp CHANNEL [from V] to V LENGTH within TOLERANCE [SHAPE] [at WHEN]` | Goes from the channel's present value, in steps that stay `within` this much of the curve. |

- LENGTH is `for DURATION` or `until MOMENT`.
- A moment is `load.start` or `load.end`, plus or minus a duration. A bare `start` or `end` is the
  current stage's. Add `as NAME` to an instruction to give it moments of its own.
- WHEN is a moment or a duration. A duration counts from the stage's start for an instruction, and
  from time zero for a stage.
- TOLERANCE is an amount, a percentage, or both. `1 %` allows that share of the curve's absolute
  value at each instant, so it can't follow a ramp to, from or through zero. `1 % or 2 mW` allows
  whichever is greater. A percentage is above 0 and below 100. Where a channel's own values are in %,
  a lone `1 %` is a fixed amount.
- SHAPE is `linear` (the default), `smooth` (3x² - 2x³) or `exponential T`. The ramp slows down
  with time constant T, or speeds up if T is negative.
- A length can be scanned from zero. A pulse of no length is left out, and a ramp of no length goes
  straight to its `to` value and hands its channel over, as any ramp does at its end. A pulse
  that's left out still counts toward its shot's length, so a scan from zero keeps its timing.
- Any value can use `+ - * /`, parentheses, and names from above or below it. Units have to agree.
  s, Hz, V, A, W, G, T and K take the prefixes p to T, and any other word is a unit of its own.
- Arithmetic is in exact fractions. A `+`, `-`, `*` or `/` is refused if its result, in lowest terms,
  has more than 10,000 digits above or below the bar.

### Calibrating a channel

If a channel's output isn't proportional to its drive, give it the points that you measured, and then
ask for outputs. This experiment lowers a laser's power a hundredfold.

    device dac clock 100 kHz rows 512
    analog trap on dac range 0 V to 10 V bits 16
    calibrate trap 0 V = 0 W, 2 V = 477 mW, 6 V = 3.273 W, 10 V = 5 W
    stage evaporate for 6 s
      ramp trap from 5 W to 50 mW until end within 1 % exponential 1.5 s

- A channel's points may be on several lines, anywhere in the file and in any order, and may use the
  scan. There are at least two, each with its own drive within the range. Their outputs share a
  unit, and strictly rise or strictly fall.
- The output is a straight line between neighboring points. Only the codes from the lowest point's
  drive to the highest's are used, and a value beyond the measured outputs is refused.
- The channel's `to`, `from`, `idle` and `within` are outputs, and so are a ramp's shape, the chart
  and the messages. The channel idles at zero output unless you say otherwise. Tables and
  commands.csv still hold codes.
- A value takes the code whose output is nearest, or the higher code in a tie.

### Parking a channel

A device holds its last row until the next trigger, so coils that are left on stay on between shots.
To prevent that, add a line such as this to an experiment.

    park coils, shutter

- A parked channel, digital or analog, goes back to its idle value at the moment each shot ends. The
  shot gets no longer. `park` lines may be anywhere in the file, and name each channel once.
- The return is sent early by the channel's delay, like any command. commands.csv lists it with the
  `park` line and the shot's end. A channel that's already left on its idle code gets no command.
- A ramp that runs to the end keeps its curve, and hands its channel over.
- `park` overrides nothing. A set at the very end, or a pulse that closes there, conflicts with the
  return unless it leaves the idle code. So does a command that a slower return would have to be sent
  ahead of. The build names both lines, and a short stage after that instruction makes room.
- **A parked laser may not be quite dark.** A calibrated channel takes the nearest code within what
  you measured. With `range 0 V to 10 V bits 8` and the points `0.5 V = 0 W, 10 V = 5 W`, no code is
  at 0.5 V, so it's parked on code 13, which outputs 5 mW.

### Pulses that change during a scan

Each edge of a pulse goes to its own nearest tick, so a scan that only moves a pulse can make it a
tick longer or shorter. If a shot and the next ask for a pulse with the same length, clock and
delays, but its two commands are a different number of ticks apart, `check` and `build` say so:

    warning: this pulse's commands are 2 ticks apart with tof = 1.0025 ms, but 1 tick apart with tof = 1.005 ms
      e.seq:6: pulse probe for 15 us

Each such pulse gets one warning, for its first change, on standard error and in the order of the
lines. The exit code stays 0, and a run that fails gives only its error. To keep a pulse steady, have
the scan move it by whole ticks.

## What a build writes

| File | Contents |
|-|-|
| `shots.csv` | Each shot's value of the scan, lead-in and length. |
| `shot-001/DEVICE.table.csv` | A row for each change: the tick, and the code of every channel from then on. |
| `shot-001/commands.csv` | For each command, the line that asked for it, its time, its delay and its tick. |
| `shot-001/chart.svg` | Every channel as it's sent and as it takes effect. |

The chart grows to fit its labels, and allows each character as much width as its font's size. Your
viewer chooses the font, so a label can still overrun if its characters average wider than that, as a
long row of bold Ws does in some fonts.

**Don't edit a build's files where they are.** A file that a build wrote stays the build's, so the
next one replaces or removes it even if you've edited it. The folder is made anew too, and so it
loses any permission that your umask doesn't allow, such as a group's right to write to it.

Tick 0 of every table is one shared trigger. It comes a *lead-in* before the experiment's time zero,
so that the slowest channel can be ready in time. A command for time t is sent on the tick nearest
to (lead-in + t - delay) × clock rate. The first row is on tick 0 and the last marks the end of the
shot, and both count toward the table's size.

A ramp's start, its end and any other change on its device each begin a new step. In between, ramps
take as few steps as their tolerances allow, and a step takes at most one row. If a table still
doesn't fit, the build stops and names up to three ramps, the costliest first and the earlier line in
a tie. A step counts for every ramp whose tolerance keeps it from lasting a tick longer, so the
counts can add up to more than the rows. The build never loosens a tolerance for you.

Of the codes that would do for a step, it holds the one whose output is nearest the mean of the curve
at the step's two ends. If no code lasts a tick, the build says at what value, and how far apart the
codes' outputs are there.

## What's proved, and what's only tested

A proof is checked by the compiler and covers every possible experiment, while a test only tries some.

In short, it's proved that each command goes out on the tick nearest to its time less its delay, and
that no arithmetic on times loses anything. Two instructions never have a channel at once, and every
table fits its device and plays the commands that it was given. A linear ramp is within your tolerance
of its line on every tick. A calibrated channel is never driven outside its calibration, and a parked
one ends at idle.

What comes before and after that is only tested: reading your file, working out when each stage and
instruction starts and ends, and writing the CSV files and the chart. So is part of the work on smooth
and exponential ramps. Nothing here can tell whether the delays and calibrations that you gave match
your hardware.

### In detail

The proofs about a shot begin once the file has been read and its times and values worked out, and
they stop at a table's rows. They take each channel's range, bits, idle value and calibration as
given. All of the proofs hold for every input, but don't rule out a panic or a run that never ends.

These are proved:
- **Arithmetic.** Adding, subtracting, multiplying and dividing times loses nothing. (That a fraction
  reduces evenly is checked on every call.)
- **Devices.** Each has the clock and the number of rows that were written.
- **Delays.** Every channel is on the device that it names. Its delay in each direction is the
  device's plus its own, and the lead-in is at least as long as all of them.
- **Ticks.** A command is sent on the tick nearest to lead-in + time - delay, with the delay for its
  direction. That tick is refused only if it's past 2^62 or before the trigger, and a time of zero or
  later never falls before the trigger.
- **Instructions.** Each one becomes commands on its own channel, with the times, values, shape and
  tolerance that were written. Only a pulse of no length is left out. A pulse goes back to the value
  before it. The only other commands come from `park`.
- **Parking.** A parked channel has its idle code in its table's last row. Unless its instructions
  leave it on that code, it gets one command to go back, timed at the shot's end and listed with the
  `park` line. No other channel gets one. The rules for ticks, conflicts and tables cover it too.
- **Conflicts.** No two of a channel's instructions share a tick, either as asked for or as sent,
  except where a ramp hands over on its last tick. They're sent in order, and a command that's sent
  later than the one before it also acts later. The conflict check refuses nothing else, and the two
  lines that it names do conflict.
- **Values.** A value is refused as out of range only if it is. With a calibration, it takes the
  code whose output is nearest, or the higher in a tie. Without one, it's rounded to the nearest
  millionth of a code, and that to the nearest code.
- **Tolerances.** Each has the percentage and the amount that were written, and is refused only if
  those aren't valid. With no percentage and no calibration, it's rounded down to a millionth of a
  code, and capped at the channel's whole range. Any other is exact.
- **Calibrations.** A code's output is on the line between its two neighboring points. No tick of a
  table has a code below the lowest point or above the highest.
- **Tables.** On every tick of a table, each channel has the code of its latest command, or its idle
  code before the first, or else is on a step of its ramp. The table has no more rows than its device
  holds, and its ticks only go forward. (That it lasts until its last command is checked on every
  call.)
- **Ramps.** Each step is within the tolerance at both of its ends, and for a linear ramp on every
  tick between. That compares the code's real output with a curve that runs between the ticks of the
  ramp's two ends, which can be half a tick from the times that you wrote. With a calibration or a
  percentage, a linear or smooth curve is exact. With neither, a linear one is good to about a
  millionth of a code. The search for a step gives up, or stops short, only if some ramp has no code
  that would last a tick longer.
- **Scans.** No check or build starts on more than 100,000 shots.
- **Warnings.** Given the pulses that were found in two shots, a change is recorded for just those
  with the same length, clock and delays and a different count of ticks. A pulse's first change is
  kept.

These are only tested:
- Finding each shot's pulses, comparing every shot with the next, and printing the warnings.
- That a scan of up to 100,000 values is accepted, and the limit of 10,000 digits.
- Which ramps a full table names, and for how many rows.
- Reading the file, working out expressions, stepping the scan, and finding the moments at which
  stages and instructions start and end.
- That a channel gets the range, bits, idle value and calibration that you wrote, and that a faulty
  calibration is refused.
- That a channel's instructions are taken in order of their moments and then of their lines, which
  decides whether a ramp of no length hands over or conflicts.
- Where a ramp with no `from` starts, and that a percentage alone is refused at zero.
- Which code a step holds, when several are within the tolerance. With no calibration and no
  percentage, that includes keeping the code within the channel's bits.
- Exponential curves and their time constants, smooth curves with no calibration or percentage, and
  the tolerance of both shapes inside a step.
- When a shot ends, and that each table's last row is at that time.
- That a lead-in is found and is no longer than it needs to be, and that ramps take the fewest steps.
- That a whole experiment is refused only for a real mistake, such as a pulse that's too short or a
  table that's too large.
- The size of each prefix.
- The summary, the CSV files and the chart, that every device is in them, and that the chart's labels
  have room.
- That a build replaces its folder whole or not at all, even if it's killed, loses power or meets
  another build, and that it refuses a folder with a file of yours in it. (It's proved that files
  change only when a build replaces its folder, and that `check` changes none.)

Five sets of tests generate experiments, and compare the results with a separate model:
- src/model.tests checks each refusal, every tick of the CSV tables and the commands from `park`. It
  has no calibrations or percentages.
- src/output_model.tests checks linear and smooth ramps with calibrations and percentages.
- src/rack.tests builds experiments with up to five devices, and checks their tables, row counts,
  commands and charts.
- src/pulse_scan.tests checks the warnings for scans that move pulses.
- src/shot.tests checks which linear ramps are named when a table is too large.

Exponential ramps with calibrations or percentages, and mistakes in calibrations, tolerances and
`park` lines, are tested by examples. The tests in src/end_to_end/ run the whole command, and they
include the experiments on this page.
