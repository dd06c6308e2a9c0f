// Reads an experiment, which has one statement on each line. README.md describes them.
import ./clauses { Clauses }
import ./experiment { Action, Definition, Experiment, Rule, Scan, Shape, Signal, Tolerance }
import ./expression { Edge, Expression }
import ./fraction
import ./problem { Citation, Problem }
import ./quantity
import ./tokens { Tokens }

// An editor may show these as the end of a line, so a comment mustn't hide what comes after one.
const other_line_breaks: List<Text> = ["\r", "\u{b}", "\u{c}", "\u{85}", "\u{2028}", "\u{2029}"]

pub fn parse(source: Str) -> Experiment {
  var parsed = Experiment {}
  for index, text in source.trim_prefix("\u{feff}").lines() {
    if other_line_breaks.any(ending => text.trim().contains(ending)) {
      fail problem.at(index + 1, "this line has a break in it that isn't LF or CR LF")
    }

    var tokens = Tokens(text, index + 1)
    if tokens.is_at_end() { continue }
    parse_statement(edit tokens, edit parsed)
    if not tokens.is_at_end() { fail tokens.unexpected("the end of the line") }
  }

  if parsed.stages.is_empty() { fail Problem { message: "the experiment has no stages" } }
  for instruction in parsed.instructions {
    need_channel(parsed, instruction.channel, instruction.line)
  }

  for channel, points in parsed.calibrations { need_channel(parsed, channel, points[0].drive.line) }
  for channel, line in parsed.parked { need_channel(parsed, channel, line) }

  parsed
}

fn need_channel(parsed: Experiment, name: Str, line: Int) {
  if not parsed.channels.has(name) { fail problem.at(line, "there's no channel called `{name}`") }
}

fn parse_statement(edit tokens: Tokens, edit parsed: Experiment) {
  if tokens.eat("device") { return parse_device(edit tokens, edit parsed) }
  if tokens.eat("digital") {
    return parse_channel(edit tokens, edit parsed, is_analog: false)
  }

  if tokens.eat("analog") {
    return parse_channel(edit tokens, edit parsed, is_analog: true)
  }

  if tokens.eat("calibrate") { return parse_calibration(edit tokens, edit parsed) }
  if tokens.eat("park") { return parse_parking(edit tokens, edit parsed) }
  if tokens.eat("let") { return parse_setting(edit tokens, edit parsed) }
  if tokens.eat("scan") { return parse_scan(edit tokens, edit parsed) }
  if tokens.eat("stage") { return parse_stage(edit tokens, edit parsed) }

  verb = Verb.all.first_where(verb => tokens.eat(verb.name)) else fail tokens.unexpected(
    "device, digital, analog, calibrate, park, let, scan, stage, set, pulse or ramp"
  )
  parse_instruction(edit tokens, edit parsed, verb)
}

fn parse_device(edit tokens: Tokens, edit parsed: Experiment) {
  name = tokens.need_name()

  // Each device gets a file, and some disks ignore the case of a file's name.
  for other, earlier in parsed.devices {
    if other.equals_no_case_ascii(name) { fail defined_twice(name, earlier.line, tokens.line) }
  }

  given = clauses.read(edit tokens, ["clock", "rows", "delay"])
  parsed.devices[name] = experiment.Device {
    line: tokens.line,
    clock: given.need("clock", tokens),
    rows: given.need("rows", tokens),
    delay: given.get("delay") else no_time(tokens.line),
  }
}

fn parse_channel(edit tokens: Tokens, edit parsed: Experiment, is_analog: Bool) {
  name = tokens.need_name()
  if parsed.channels.get(name) is some(earlier) {
    fail defined_twice(name, earlier.line, tokens.line)
  }

  own: List<Str> = if is_analog { ["range", "to", "bits"] } else { ["on_delay", "off_delay"] }
  keywords = own + ["delay", "idle"]
  var given = clauses.read(edit tokens, keywords)
  tokens.need("on")
  device = tokens.need_name()
  given.read_more(edit tokens, keywords, none)

  signal: Signal = if is_analog {
    :analog(given.need("range", tokens), given.need("to", tokens), given.need("bits", tokens))
  } else {
    :digital
  }

  delay = given.get("delay") else no_time(tokens.line)
  parsed.channels[name] = experiment.Channel {
    line: tokens.line,
    device,
    signal,
    idle: given.get("idle"),
    on_delay: given.get("on_delay") else delay,
    off_delay: given.get("off_delay") else delay,
  }
}

fn parse_calibration(edit tokens: Tokens, edit parsed: Experiment) {
  edit points = parsed.calibrations.get_or_insert(tokens.need_name(), [])
  loop {
    drive = expression.parse(edit tokens)
    tokens.need_symbol("=")
    points.push(experiment.Measurement { drive, output: expression.parse(edit tokens) })
    if not tokens.eat_symbol(",") { return }
  }
}

fn parse_parking(edit tokens: Tokens, edit parsed: Experiment) {
  loop {
    name = tokens.need_name()
    if parsed.parked.get(name) is some(earlier) {
      fail on_both(earlier, tokens.line, "`{name}` is parked twice")
    }

    parsed.parked[name] = tokens.line
    if not tokens.eat_symbol(",") { return }
  }
}

fn parse_setting(edit tokens: Tokens, edit parsed: Experiment) {
  name = tokens.need_name()
  tokens.need_symbol("=")
  value = expression.parse(edit tokens)
  define(edit parsed, name, tokens.line, :setting(value))
}

fn parse_scan(edit tokens: Tokens, edit parsed: Experiment) {
  for _, earlier in parsed.definitions {
    if earlier.rule is :scan(_) {
      fail on_both(earlier.line, tokens.line, "only one setting can be scanned")
    }
  }

  name = tokens.need_name()
  scan = parse_scan_values(edit tokens)
  define(edit parsed, name, tokens.line, :scan(scan))
}

fn parse_scan_values(edit tokens: Tokens) -> Scan {
  if tokens.eat_symbol("=") {
    var values: List<Expression> = [expression.parse(edit tokens)]
    while tokens.eat_symbol(",") { values.push(expression.parse(edit tokens)) }
    return :listed(values)
  }

  given = clauses.read(edit tokens, ["from", "to", "step"])
  :stepped(given.need("from", tokens), given.need("to", tokens), given.need("step", tokens))
}

fn parse_stage(edit tokens: Tokens, edit parsed: Experiment) {
  name = tokens.need_name()
  given = clauses.read(edit tokens, ["for", "until", "at"], name)
  at = given.get("at") else match parsed.stages.last() {
    some(previous) => expression.reference(Edge.end.of(previous), tokens.line)
    none => no_time(tokens.line)
  }

  define(edit parsed, Edge.start.of(name), tokens.line, :start(at, none))
  define(edit parsed, Edge.end.of(name), tokens.line, end_rule(name, given, tokens))
  parsed.stages.push(name)
}

type Verb = set | pulse | ramp

fn Verb.keywords(self) -> List<Str> {
  match self {
    :set => ["to", "at"]
    :pulse => ["to", "at", "for", "until"]
    :ramp => ["to", "at", "for", "until", "from"]
  }
}

fn parse_instruction(edit tokens: Tokens, edit parsed: Experiment, verb: Verb) {
  line = tokens.line
  stage: Text =
    parsed.stages.last() else fail problem.at(line, "an instruction needs a stage above it")
  channel = tokens.need_name()

  // A name, a shape and a tolerance aren't one expression each, but may come between any clauses.
  var given = clauses.read(edit tokens, verb.keywords(), stage)
  var label: Text? = none, shape: Shape? = none, within: Tolerance? = none
  loop {
    if label is none and tokens.eat("as") {
      label = tokens.need_name()
    } else if verb is :ramp and shape is none and eat_shape(edit tokens, stage) is some(found) {
      shape = found
    } else if verb is :ramp and tokens.eat("within") {
      if within is not none { fail clauses.given_twice("within", tokens) }
      within = parse_tolerance(edit tokens, stage)
    } else {
      break
    }

    given.read_more(edit tokens, verb.keywords(), stage)
  }

  name: Text = label else "(line {line})"
  action: Action = match verb {
    :set => :set(given.need("to", tokens))
    :pulse => :pulse(given.get("to") else expression.constant(quantity.state(true), line))
    :ramp => :ramp(experiment.Ramp {
      from: given.get("from"),
      to: given.need("to", tokens),
      tolerance: within else fail tokens.unexpected("`within`"),
      shape: shape else :linear,
    })
  }

  start = Edge.start.of(name)
  end: Rule = if verb is :set {
    :end_after(start, no_time(line))
  } else {
    end_rule(name, given, tokens)
  }

  define(edit parsed, start, line, :start(given.get("at") else no_time(line), Edge.start.of(stage)))
  define(edit parsed, Edge.end.of(name), line, end)
  parsed.instructions.push(experiment.Instruction { line, name, channel, action })
}

fn parse_tolerance(edit tokens: Tokens, stage: Str) -> Tolerance {
  first = expression.parse(edit tokens, stage)
  if not tokens.eat("or") { return :lone(first) }
  :greater_of(first, expression.parse(edit tokens, stage))
}

fn eat_shape(edit tokens: Tokens, stage: Str) -> Shape? {
  if tokens.eat("smooth") { return :smooth }
  if tokens.eat("exponential") { return :exponential(expression.parse(edit tokens, stage)) }
  if tokens.eat("linear") { :linear } else { none }
}

fn end_rule(owner: Str, given: Clauses, tokens: Tokens) -> Rule {
  match (given.get("for"), given.get("until")) {
    (some(length), none) => :end_after(Edge.start.of(owner), length)
    (none, some(moment)) => :end_at(moment)
    (none, none) => fail tokens.unexpected("`for` or `until`")
    (some(_), some(_)) => fail problem.at(tokens.line, "give `for` or `until`, but not both")
  }
}

fn no_time(line: Int) -> Expression {
  expression.constant(quantity.duration(fraction.whole(0)), line)
}

fn define(edit parsed: Experiment, name: Str, line: Int, take rule: Rule) {
  if parsed.definitions.get(name) is some(earlier) {
    fail defined_twice(name.cut('.').0, earlier.line, line)
  }

  parsed.definitions[name] = Definition { line, rule }
}

fn defined_twice(name: Str, first_line: Int, second_line: Int) -> Problem {
  on_both(first_line, second_line, "`{name}` is defined twice")
}

fn on_both(first_line: Int, second_line: Int, message: Str) -> Problem {
  if first_line == second_line { return problem.at(first_line, message) }
  Problem { message, citations: [Citation { line: first_line }, Citation { line: second_line }] }
}
