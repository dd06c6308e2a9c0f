// A mistake in an experiment, or a reason for a warning, with the lines that it's about.

// Lines are numbered from 1.
pub data Citation { line: Int, remark: Text = "" }

pub data Problem { message: Text, citations: List<Citation> = [] }

pub fn at(line: Int, message: Str) -> Problem {
  Problem { message, citations: [Citation { line }] }
}

// Quotes each cited line of `source`, which is the text of the file called `file_name`.
pub fn Problem.explain(self, file_name: Str, source: Str) -> Text {
  "error: {@with_quotes(file_name, source.lines())}"
}

// The same, for problems that don't stop a build.
pub fn as_warnings(problems: [Problem], file_name: Str, source: Str) -> List<Text> {
  lines = source.lines()
  problems.map(each => "warning: {each.with_quotes(file_name, lines)}")
}

fn Problem.with_quotes(self, file_name: Str, lines: [Str]) -> Text {
  var text = @message
  for citation in @citations {
    text.add("\n  {file_name}:{citation.line}: {lines[citation.line - 1].trim()}")
    if not citation.remark.is_empty() { text.add("\n    {citation.remark}") }
  }

  text
}

test "a problem quotes its lines" {
  citations: List<Citation> = [Citation { line: 3, remark: "here" }, Citation { line: 1 }]
  expect Problem { message: "oops", citations }.explain("a.seq", "one\r\ntwo\r\n  three")
    == "error: oops\n  a.seq:3: three\n    here\n  a.seq:1: one"
}
