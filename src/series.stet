// All the shots of an experiment. They're compiled one at a time, so that a long scan doesn't have
// to fit in memory.
import unicode
import ./experiment { Experiment }
import ./parser
import ./problem { Problem }
import ./pulse_watch { PulseWatch }
import ./quantity
import ./shot { Shot }
import ./timeline { Timeline }

pub type Series { written: Experiment, timeline: Timeline }
  // A build needs one of these before it writes anything, so it never starts on a runaway scan.
  claim @timeline.shot_count() <= 100_000

pub fn Series.new(source: Str) -> Series {
  written = parser.parse(source)
  Series { timeline: Timeline(written), written }
}

// The summary has a line for each shot.
pub data Report { summary: Text, warnings: List<Problem> }

// Passes each shot to `visit` with its name.
pub fn Series.compile<E>(self, visit: fn(Str, Shot) fails E) -> Report {
  count = @timeline.shot_count()
  digits = max("{count}".size, 3)
  heading: List<Text> = ["shot", "scan", "lead-in", "length"]
  var summary: List<List<Text>> = [heading + @written.devices.keys().map(name => "{name} rows")]
  var pulses = PulseWatch()
  for index in 0..count {
    name: Text = "shot-{(index + 1).zero_pad(digits)}"
    compiled = shot.compile(@written, @timeline, index)
    visit(name, compiled)
    pulses.observe(compiled)
    summary.push(summarize(name, compiled))
  }

  Report { summary: unicode.format_table(summary, []), warnings: pulses.warnings() }
}

fn summarize(name: Str, compiled: Shot) -> List<Text> {
  cells: List<Text> = [
    name,
    if compiled.scan_point is some(point) { "{point}" } else { "-" },
    "{quantity.duration(compiled.lead_in)}",
    "{quantity.duration(compiled.end)}",
  ]
  cells + compiled.programs.map(program => "{program.table.rows.size}/{program.device.capacity}")
}
