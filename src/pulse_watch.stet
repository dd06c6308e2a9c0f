// Each edge of a pulse is rounded by itself, so a scan that only moves a pulse can change how many
// ticks it lasts. This follows the pulses from shot to shot, to warn of that.
import ./clock { DeviceClock }
import ./fraction { Fraction }
import ./problem { Problem }
import ./shot { Shot }
import ./timeline { ScanPoint }

// What a shot asks of a pulse. The delays are those of its first command and its second.
data Request { length: Fraction, clock: DeviceClock, delays: (Fraction, Fraction) }

// Its two commands are sent `ticks` apart.
data Pulse { request: Request, ticks: Int }

// A shot's value of the scan, and its pulses by their lines.
data Sighting { point: ScanPoint, pulses: Map<Int, Pulse> }

// A pulse's ticks in one shot and in the next.
data Change { points: (ScanPoint, ScanPoint), ticks: (Int, Int) }

// `changes` has the first change of each pulse, by its line.
pub type PulseWatch { previous: Sighting?, changes: Map<Int, Change> }

pub fn PulseWatch.new() -> PulseWatch { PulseWatch { previous: none, changes: Map() } }

// Takes each shot of the scan in turn.
pub fn PulseWatch.observe(edit self, shot: Shot) {
  point = shot.scan_point else return
  latest = Sighting { point, pulses: pulses_of(shot) }
  if @previous is some(previous) { add_changes(edit @changes, previous, latest) }
  @previous = latest
}

// In the order of the lines.
pub fn PulseWatch.warnings(self) -> List<Problem> {
  @changes.entry_list()
    .sorted_by(entry => entry.key)
    .map(entry => { problem.at(entry.key, entry.value.describe()) })
}

fn pulses_of(shot: Shot) -> Map<Int, Pulse> {
  var pulses = Map<Int, Pulse>()
  for program in shot.programs {
    for column, channel in program.device.channels {
      events = program.events[column]
      for at, first in events {
        if first.course is not :pulse { continue }
        last = events[at + 1]
        request = Request {
          length: last.time.sub(first.time),
          clock: program.device.clock,
          delays: (channel.delay_to(first.target.level), channel.delay_to(last.target.level)),
        }

        pulses[first.line] = Pulse { request, ticks: last.tick - first.tick }
      }
    }
  }

  pulses
}

// Whether both shots ask the same of the pulse on this line, and it gains or loses a tick.
spec fn is_uneven(line: Int, earlier: Sighting, later: Sighting) -> Bool {
  earlier.pulses.get(line) is some(before)
    and later.pulses.get(line) is some(after)
    and before.request == after.request
    and before.ticks != after.ticks
}

fn add_changes(edit changes: Map<Int, Change>, earlier: Sighting, later: Sighting) {
  // No uneven pulse is missed, no other is added, and a pulse keeps its first change.
  claim every line: Int {
    changes.has(line) == ((old changes).has(line) or is_uneven(line, earlier, later))
  }

  claim every line, first in old changes {
    changes.get(line) is some(kept) and identical(kept, first)
  }

  for line, pulse in later.pulses {
    before = earlier.pulses.get(line) else continue
    if before.ticks != pulse.ticks and before.request == pulse.request and not changes.has(line) {
      changes[line] = Change {
        points: (earlier.point, later.point),
        ticks: (before.ticks, pulse.ticks),
      }
    }
  }
}

fn Change.describe(self) -> Text {
  "this pulse's commands are {apart(@ticks.0, @points.0)}, but {apart(@ticks.1, @points.1)}"
}

fn apart(ticks: Int, point: ScanPoint) -> Text {
  "{ticks} {if ticks == 1 { "tick" } else { "ticks" }} apart with {point}"
}
