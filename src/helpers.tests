import ./fraction
import ./parser
import ./problem { Problem }
import ./ramp { Code, Setpoint }
import ./shot { Shot }
import ./timeline { Timeline }

pub fn shot_of(source: Str, index: Int = 0) -> Shot {
  written = parser.parse(source)
  shot.compile(written, Timeline(written), index)
}

// What `attempt` fails with, as in "2, 5: message".
pub fn refusal(attempt: fn() fails Problem) -> Text {
  attempt() catch e {
    return "{e.citations.map(citation => "{citation.line}").join(", ")}: {e.message}"
  }

  "it succeeded"
}

// On a channel whose outputs are its codes.
pub fn at_code(code: Code) -> Setpoint {
  Setpoint { output: fraction.whole(code), level: code * 1_000_000 }
}
