import ./problem { Problem }

// What `attempt` fails with, as in "2, 5: message".
pub fn refusal(attempt: fn() fails Problem) -> Text {
  attempt() catch e {
    return "{e.citations.map(citation => "{citation.line}").join(", ")}: {e.message}"
  }

  "it succeeded"
}
