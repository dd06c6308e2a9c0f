// Works out every setting and moment exactly, for each value of the scan.
import graph
import ./experiment { Definition, Experiment, Scan }
import ./expression { Edge, Kinds, Values }
import ./fraction { Fraction }
import ./problem { Citation, Problem }
import ./quantity { Quantity }

// The definitions are in an order in which each comes after those that it needs.
pub type Timeline { definitions: List<(Text, Definition)>, scanned: Scanned? }

type Scanned { name: Text, points: Points }
type Points = listed(List<Quantity>) | stepped(first: Quantity, step: Fraction, count: Size)

const max_scan_values = 100_000

pub data ScanPoint { name: Text, value: Quantity }

pub ScanPoint is Shown {
  fn text(self) -> Text { "{@name} = {@value}" }
}

pub fn Timeline.new(experiment: Experiment) -> Timeline {
  claim if succeeds { result.shot_count() <= max_scan_values }

  definitions = in_dependency_order(experiment.definitions)
  Timeline { scanned: find_scan(definitions), definitions }
}

// A shot is one run of the experiment. There's one for each value of the scan.
pub fn Timeline.shot_count(self) -> Int {
  if @scanned is some(scanned) { scanned.points.count() } else { 1 }
}

fn Points.count(self) -> Size {
  match self {
    :listed(values) => values.size
    :stepped(_, _, count) => count
  }
}

pub fn Timeline.scan_point(self, shot: Int) -> ScanPoint? {
  require 0 <= shot < @shot_count()

  scanned = try @scanned
  value: Quantity = match scanned.points {
    :listed(values) => values[shot]
    :stepped(first, step, _) => Quantity {
      amount: first.amount.add(step.mul(fraction.whole(shot))),
      unit: first.unit,
    }
  }

  ScanPoint { name: scanned.name, value }
}

pub fn Timeline.values(self, shot: Int) -> Values {
  var values: Values = Map()
  if @scan_point(shot) is some(point) { values[point.name] = point.value }
  for (name, definition) in @definitions { define(edit values, name, definition) }
  values
}

fn in_dependency_order(definitions: Map<Text, Definition>) -> List<(Text, Definition)> {
  var edges = List<(Text, Text)>()
  for name, definition in definitions {
    for needed in definition.rule.needs() {
      if not definitions.has(needed) {
        fail problem.at(definition.line, "`{needed}` isn't defined")
      }

      edges.push((name, needed))
    }
  }

  // Whether a start needs its origin depends on the names that it uses, so those are sorted first.
  var kinds: Kinds = Map()
  for (name, definition) in sorted_along(definitions, edges) {
    if definition.rule.is_moment(kinds) is some(is_moment) { kinds[name] = is_moment }
    if definition.rule.needed_origin(kinds) is some(origin) { edges.push((name, origin)) }
  }

  sorted_along(definitions, edges)
}

// Each edge leads from a name to one that it needs.
fn sorted_along(
  definitions: Map<Text, Definition>,
  edges: [(Text, Text)],
) -> List<(Text, Definition)> {
  match graph.dependency_order(definitions.keys(), edges) {
    :sorted(names) => names.map(name => (name, look_up(definitions, name)))
    :cycle(names) => {
      lines = Set.of(names.map(name => look_up(definitions, name).line)).keys()
      fail Problem {
        message: "{names[0]} depends on itself: {names.join(" needs ")} needs {names[0]}",
        citations: lines.map(line => Citation { line }),
      }
    }
  }
}

fn look_up(definitions: Map<Text, Definition>, name: Str) -> Definition {
  definitions.get(name) else panic("the graph has only names that are defined")
}

// All that the scan's own values need comes before it, so it can't depend on the scan.
fn find_scan(definitions: [(Text, Definition)]) -> Scanned? {
  claim if succeeds and result is some(scanned) { scanned.points.count() <= max_scan_values }

  var values: Values = Map()
  for (name, definition) in definitions {
    if definition.rule is :scan(scan) {
      points = points_of(scan, values)
      if points.count() > max_scan_values {
        message = "the scan has {points.count()} values, but the limit is {max_scan_values}"
        fail problem.at(definition.line, message)
      }

      return Scanned { name, points }
    }

    define(edit values, name, definition)
  }

  none
}

fn points_of(scan: Scan, values: Values) -> Points {
  match scan {
    :listed(expressions) => :listed(expressions.map(each => each.evaluate(values)))
    :stepped(from, to, increment) => {
      first = from.evaluate(values)
      if first.unit is :moment | :state { fail from.mismatch("a value that can be stepped", first) }
      span = to.amount(values, first.unit).sub(first.amount)
      step = increment.amount(values, first.unit)
      if step.sign() == 0 or step.sign() == -span.sign() {
        fail problem.at(from.line, "the scan's step doesn't lead from its first value to its last")
      }

      count = span.div(step).add(fraction.whole(1)).floor()
      if count is some(number) and Size.of(number) is some(size) {
        return :stepped(first, step, size)
      }

      fail problem.at(from.line, "the scan has too many values to count")
    }
  }
}

fn define(edit values: Values, name: Str, definition: Definition) {
  value: Quantity = match definition.rule {
    :scan(_) => return  // The shot chooses this one.
    :setting(written) => written.evaluate(values)
    :start(at, origin) => {
      given = at.evaluate(values)
      start = match (given.unit, origin) {
        (:duration, some(moment)) => seconds_at(values, moment).add(given.amount)
        (:duration | :moment, _) => given.amount
        else => fail at.mismatch("a moment or a duration", given)
      }

      if start.sign() < 0 {
        early = quantity.duration(start.neg())
        fail problem.at(definition.line, "this starts {early} before the experiment does")
      }

      quantity.moment(start)
    }
    :end_after(start, length) =>
      quantity.moment(seconds_at(values, start).add(length.amount(values, :duration)))
    :end_at(moment) => quantity.moment(moment.amount(values, :moment))
  }

  values[name] = value
  if name.cut('.') is (owner, some(_)) { check_length(values, owner, definition.line) }
}

// Either end of a stage or an instruction may be worked out first, so this waits for both.
fn check_length(values: Values, owner: Str, line: Int) {
  start = values.get(Edge.start.of(owner)) else return
  end = values.get(Edge.end.of(owner)) else return
  if end.amount.is_below(start.amount) {
    early = quantity.duration(start.amount.sub(end.amount))
    fail problem.at(line, "this ends {early} before it starts")
  }
}

// For a moment that the parser named, such as the start of a stage.
pub fn seconds_at(values: Values, moment: Str) -> Fraction {
  value = values.get(moment) else panic("the parser defines every moment that it names")
  value.amount
}
