import ./parser
import ./problem { Problem }
import ./shot { Shot }
import ./timeline { Timeline }

pub fn shot_of(source: Str, index: Int = 0) -> Shot {
  written = parser.parse(source)
  shot.compile(written, Timeline(written), index)
}

// What `attempt` fails with, as in "2, 5: message".
pub fn refusal(attempt: fn() fails Problem) -> Text {
  attempt() catch e {
    return "{e.citations.map(citation => "{citation.line}").join(", ")}: {e.message}"
  }

  "it succeeded"
}
