import ./device_table { Table }
import ./fraction
import ./parser
import ./problem { Problem }
import ./setpoint { Code, Setpoint }
import ./sheets
import ./shot { Shot }
import ./timeline { Timeline }

pub fn shot_of(source: Str, index: Int = 0) -> Shot {
  written = parser.parse(source)
  shot.compile(written, Timeline(written), index)
}

// What `attempt` fails with, as in "2, 5: message".
pub fn refusal<T>(attempt: fn() -> T fails Problem) -> Text {
  _ = attempt() catch e {
    return "{e.citations.map(citation => "{citation.line}").join(", ")}: {e.message}"
  }

  "it succeeded"
}

// The same, for one shot of a whole experiment.
pub fn mistake(source: Str, index: Int = 0) -> Text { refusal(() => shot_of(source, index)) }

// On a channel whose outputs are its codes.
pub fn at_code(code: Code) -> Setpoint { setpoint.new(fraction.whole(code), code * 1_000_000) }

// Each row as a CSV file has it, with spaces between them, as in "0,0 1,4".
pub fn rows_in(compiled: Table) -> Text {
  compiled.rows.map(row => "{row.tick}{row.codes.map(code => ",{code}").join("")}").join(" ")
}

// The same for an experiment's first device, read from the file that a build would write.
pub fn rows_of(source: Str, index: Int = 0) -> Text {
  sheet = sheets.device_table(shot_of(source, index).programs[0])
  sheet.lines()[1..].join(" ")
}

// All that's said of a mistake in e.seq.
pub fn report_on(source: Str) -> Text {
  _ = shot_of(source) catch e { return e.explain("e.seq", source) }
  "it succeeded"
}
