// Compiles generated ramps that have calibrations or percentages, and compares their tables row for
// row with a model that tries every code on every tick. It shares no code with the compiler, and
// rounds nothing. Its drives are in quarters of a code, and its values in milliwatts.
import ./helpers

const top_code = 31

// Every run divides this, so a code's output is a whole number of these parts of a milliwatt.
const parts = 27_720

type Run = Int where 1 <= it <= 12
type Rise = Int where 1 <= it <= 12
type Bottom = Int where -20 <= it <= 40
type Ticks = Int where 1 <= it <= 30
type Twentieths = Int where 1 <= it <= 19
type Milliwatts = Int where 1 <= it <= 8

type Slack = either(Twentieths, Milliwatts) | share(Twentieths) | fixed(Milliwatts)

// A channel that idles at one value, and ramps to another from time zero. `from` and `to` pick
// those.
data Laser {
  is_calibrated: Bool,
  is_falling: Bool,
  first_drive: Run,
  bottom: Bottom,
  moves: [(Run, Rise); 6],
  from: u8,
  to: u8,
  ticks: Ticks,
  is_smooth: Bool,
  slack: Slack,
}

// With neither a calibration nor a percentage, it would be a case for src/model.tests.
fn Laser.has_points(self) -> Bool { @is_calibrated or @slack is :fixed(_) }

fn Laser.points(self) -> List<(Int, Int)> {
  var points: List<(Int, Int)> = [(@first_drive - 1, if @is_falling { @top() } else { @bottom })]
  for at, (run, rise) in @moves {
    points.push((points[at].0 + run, points[at].1 + if @is_falling { -rise } else { rise }))
  }

  points
}

fn Laser.top(self) -> Int {
  @bottom + if @has_points() { @moves.sum(move => Int(move.1)) } else { top_code }
}

fn Laser.value(self, pick: u8) -> Int { @bottom + Int(pick) % (@top() - @bottom + 1) }

fn Laser.lines(self, name: Str) -> List<Text> {
  within: Text = match @slack {
    :either(share, amount) => "{5 * share} % or {amount} mW"
    :share(share) => "{5 * share} %"
    :fixed(amount) => "{amount} mW"
  }

  range: Text = if @has_points() { "-4 V to 120 V" } else { "{@bottom} mW to {@top()} mW" }
  shape = if @is_smooth { "smooth" } else { "linear" }
  var lines: List<Text> = [
    "analog {name} on dac range {range} bits 5 idle {@value(@from)} mW",
    "ramp {name} to {@value(@to)} mW for {@ticks} ms within {within} {shape}",
  ]
  if not @has_points() { return lines }

  for (drive, output) in @points().sorted_by(point => point.0 % 5) {
    lines.push("calibrate {name} {drive - 4} V = {output} mW")
  }

  lines
}

// Each code that may be used, with its output. These and the curve are scaled to whole numbers.
fn Laser.outputs(self) -> List<(Int, Int)> {
  if not @has_points() {
    return List.filled_by(top_code + 1, code => (code, (@bottom + code) * @milliwatt()))
  }

  points = @points()
  var outputs = List<(Int, Int)>()
  for at in 1..points.size {
    ((left, from), (right, to)) = (points[at - 1], points[at])
    for code in left.ceil_div(4)..=right / 4 {
      weighted = from * (right - 4 * code) + to * (4 * code - left)
      outputs.push((code, weighted * @milliwatt() / (right - left)))
    }
  }

  outputs
}

fn Laser.milliwatt(self) -> Int { parts * Int(@ticks).pow(3) }

fn Laser.curve_at(self, tick: Int) -> Int {
  progress = if @is_smooth { tick * tick * (3 * @ticks - 2 * tick) } else { tick * @ticks * @ticks }
  @value(@from) * @milliwatt() + (@value(@to) - @value(@from)) * progress * parts
}

fn Laser.allows(self, output: Int, tick: Int) -> Bool {
  miss = (output - @curve_at(tick)).abs()
  (@slack is :either(share, _) | :share(share) and 20 * miss <= share * @curve_at(tick).abs())
    or (@slack is :either(_, amount) | :fixed(amount) and miss <= amount * @milliwatt())
}

// The code to hold from `start` until `end`, if any would do.
fn Laser.code_for(self, start: Int, end: Int) -> Int? {
  var outputs = @outputs()
  if start < @ticks {
    for tick in start..=end { outputs.retain(each => @allows(each.1, tick)) }
  }

  twice_mean = @curve_at(min(start, @ticks)) + @curve_at(min(end, @ticks))
  best = try outputs.min_by(((code, output)) => ((2 * output - twice_mean).abs(), -code))
  best.0
}

fn Laser.is_hopeless(self) -> Bool {
  (@slack is :share(_) and @value(@from) * @value(@to) <= 0)
    or List.filled_by(@ticks, tick => @code_for(tick, tick + 1)).has(none)
}

fn rows_for(lasers: [Laser]) -> Text {
  var rows = List<Text>(), previous = "", start = 0
  loop {
    limit = lasers.map(each => Int(each.ticks)).filter(end => end > start).min()
    var end = limit else start
    while lasers.any(each => each.code_for(start, end) is none) { end -= 1 }

    codes = lasers.filter_map(each => each.code_for(start, end)).map(code => ",{code}").join("")
    if codes != previous or limit is none { rows.push("{start}{codes}") }
    if limit is none { return rows.join(" ") }
    previous = codes
    start = end
  }
}

fn source_for(lasers: [Laser]) -> Text {
  var lines: List<Text> = ["device dac clock 1 kHz rows 99", "stage all for 0 s"]
  for at, laser in lasers { lines.append(laser.lines("c{at}")) }
  lines.join("\n")
}

test "ramps have the model's rows, alone and together, or else no code would do" (
  lasers: [Laser; 4],
) {
  for laser in lasers {
    if laser.is_hopeless() {
      expect helpers.mistake(source_for([laser]))
        == "4: `c0` can't follow this ramp within its tolerance"
    } else {
      expect helpers.rows_of(source_for([laser])) == rows_for([laser])
    }
  }

  possible = lasers.filter(each => not each.is_hopeless())
  expect helpers.rows_of(source_for(possible)) == rows_for(possible)
}
