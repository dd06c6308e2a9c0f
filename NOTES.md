# Notes

## Open questions
- **What do the real devices load?** The spec names no hardware. A table is a CSV file with a row
  for each change: the tick, and the code of every channel of that device. A table's size counts
  those rows.
- **Can more than one setting be scanned?** The spec speaks of "a scanned setting", so a second
  scan is refused.

## Rules that must always hold
1. **Rounding never builds up.** However many stages come before it, a change happens within half a
   tick of the time that I asked for.
2. **Every command is sent early by its delay,** so that a slow shutter moves when I said it should.
3. **Two instructions never have a channel at once.** If they would, the build stops and names both.
4. **A ramp never strays further from its curve than the tolerance that I stated.**
5. **A table always fits its device,** and its ticks only go forward.
6. **I never run a mix of old and new tables.** A build writes every value of the scan or changes
   nothing, and it never deletes a file of mine.
