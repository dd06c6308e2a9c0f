// Reads an experiment, which has one statement on each line. README.md describes them.
import ./experiment { Definition, Experiment, Rule, Scan }
import ./expression { Edge, Expression }
import ./fraction
import ./problem { Citation, Problem }
import ./quantity
import ./tokens { Tokens }

pub fn parse(source: Str) -> Experiment {
  var parsed = Experiment {}
  for index, text in source.trim_prefix("\u{feff}").lines() {
    var tokens = Tokens(text, index + 1)
    if tokens.is_at_end() { continue }
    parse_statement(edit tokens, edit parsed)
    if not tokens.is_at_end() { fail tokens.unexpected("the end of the line") }
  }

  if parsed.stages.is_empty() { fail Problem { message: "the experiment has no stages" } }
  parsed
}

fn parse_statement(edit tokens: Tokens, edit parsed: Experiment) {
  if tokens.eat("let") { return parse_setting(edit tokens, edit parsed) }
  if tokens.eat("scan") { return parse_scan(edit tokens, edit parsed) }
  if tokens.eat("stage") { return parse_stage(edit tokens, edit parsed) }
  fail tokens.unexpected("let, scan or stage")
}

fn parse_setting(edit tokens: Tokens, edit parsed: Experiment) {
  name = tokens.need_name()
  tokens.need_symbol("=")
  value = expression.parse(edit tokens)
  define(edit parsed, name, tokens.line, :setting(value))
}

fn parse_scan(edit tokens: Tokens, edit parsed: Experiment) {
  for _, earlier in parsed.definitions {
    if earlier.rule is :scan(_) {
      fail on_both(earlier.line, tokens.line, "only one setting can be scanned")
    }
  }

  name = tokens.need_name()
  scan = parse_scan_values(edit tokens)
  define(edit parsed, name, tokens.line, :scan(scan))
}

fn parse_scan_values(edit tokens: Tokens) -> Scan {
  if tokens.eat_symbol("=") {
    var values: List<Expression> = [expression.parse(edit tokens)]
    while tokens.eat_symbol(",") { values.push(expression.parse(edit tokens)) }
    return :listed(values)
  }

  first = optional_clause(edit tokens, "from") else fail tokens.unexpected("`=` or `from`")
  last = clause(edit tokens, "to")
  :stepped(first, last, clause(edit tokens, "step"))
}

fn parse_stage(edit tokens: Tokens, edit parsed: Experiment) {
  name = tokens.need_name()
  end = parse_end(edit tokens, name, stage: name)
  at = optional_clause(edit tokens, "at", name) else match parsed.stages.last() {
    some(previous) => expression.reference(Edge.end.of(previous), tokens.line)
    none => no_time(tokens.line)
  }

  define(edit parsed, Edge.start.of(name), tokens.line, :start(at, none))
  define(edit parsed, Edge.end.of(name), tokens.line, end)
  parsed.stages.push(name)
}

fn parse_end(edit tokens: Tokens, owner: Str, stage: Str) -> Rule {
  start = Edge.start.of(owner)
  if tokens.eat("for") {
    return :end_after(start, expression.parse(edit tokens, stage))
  }

  if tokens.eat("until") { return :end_at(start, expression.parse(edit tokens, stage)) }
  fail tokens.unexpected("`for` or `until`")
}

// A keyword, and the expression after it.
fn clause(edit tokens: Tokens, keyword: Str, stage: Str? = none) -> Expression {
  tokens.need(keyword)
  expression.parse(edit tokens, stage)
}

fn optional_clause(edit tokens: Tokens, keyword: Str, stage: Str? = none) -> Expression? {
  if tokens.eat(keyword) { expression.parse(edit tokens, stage) } else { none }
}

fn no_time(line: Int) -> Expression {
  expression.constant(quantity.duration(fraction.whole(0)), line)
}

fn define(edit parsed: Experiment, name: Str, line: Int, take rule: Rule) {
  if parsed.definitions.get(name) is some(earlier) {
    fail defined_twice(name.cut('.').0, earlier.line, line)
  }

  parsed.definitions[name] = Definition { line, rule }
}

fn defined_twice(name: Str, first_line: Int, second_line: Int) -> Problem {
  on_both(first_line, second_line, "`{name}` is defined twice")
}

fn on_both(first_line: Int, second_line: Int, message: Str) -> Problem {
  Problem { message, citations: [Citation { line: first_line }, Citation { line: second_line }] }
}
