// The experiments in README.md run as they're shown.
import server/scenarios { read_file, run_command }
import ../main { with_build, with_experiment }

const readme: [u8] = embed "../../README.md"

// Each indented block, without its indent. A blank line doesn't end one.
fn blocks() -> List<Text> {
  text = readme.utf8() else panic("it's text")
  var found = List<Text>(), is_in_block = false
  for paragraph in text.split_text("\n\n") {
    if not paragraph.starts_with("    ") {
      is_in_block = false
      continue
    }

    lines = paragraph.lines().map(line => "{line.trim_prefix("    ")}\n").join("")
    if is_in_block { found[found.size - 1].add("\n{lines}") } else { found.push(lines) }
    is_in_block = true
  }

  found
}

test "the first experiment prints the summary and writes the table that are shown" with scenarios {
  [source, _command, summary, rows, ..] = blocks() else panic("the page begins with those")
  with_build(source, summary, () => { expect read_file("o/shot-001/ttl.table.csv") == rows })
}

test "every experiment on the page builds" with scenarios {
  sources = blocks().filter(block => block.contains("stage "))
  expect sources.size == 3
  with_experiment(sources[each(0..3)], () => {
    outcome = run_command("build e.seq --out o")
    expect outcome.exit_code == 0 and outcome.stderr == ""
  })
}
