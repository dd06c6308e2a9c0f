// Compiles generated experiments, and compares every tick of their CSV tables with a slow model
// that shares no code with the compiler. The model's times are in grains, which are thirds of a
// microsecond. Its values are in tenths of an ampere above the bottom of a 15 A range, and a
// digital channel is off at 0 and on at 150.
import ./helpers
import ./sheets
import ./shot { Program }

const full = 150

type Period = Int where 1 <= it <= 7
type Delay = Int where 0 <= it <= 25
type Length = Int where 0 <= it <= 300
type Offset = Int where 0 <= it <= 40
type Value = Int where 0 <= it <= full
type Slack = Int where 1 <= it <= 50
type Bits = Int where 1 <= it <= 32
type Bottom = Int where -15 <= it <= 0

// In the order of the columns of each device's table.
table Wire | device: Int | is_digital: Bool {
  shutter  | 0           | true
  left     | 0           | false
  right    | 0           | false
  bias     | 1           | false
  camera   | 1           | true
}

table Switch | wire: Wire {
  shutter    | :shutter
  camera     | :camera
}

table Coil | wire: Wire {
  left     | :left
  right    | :right
  bias     | :bias
}

table Curve  | clause: Str {
  linear     | "linear"
  smooth     | "smooth"
  slowing    | "exponential 100 * grain"
  quickening | "exponential -100 * grain"
}

data Card { period: Period, delay: Delay }

// An analog channel has no `closing`, and a digital one has no `bottom` or `bits`.
data Wiring {
  delay: Delay,
  closing: Delay?,
  idle: Value?,
  bottom: Bottom,
  bits: Bits,
  is_parked: Bool,
}

data Rig { cards: [Card; 2], wirings: [Wiring; 5], scan: [Length; 2], is_stepped: Bool }

type Lasting = fixed(Length) | scanned | until(Length)

type Act =
  | switch(Switch, Bool)
  | flash(Switch, Bool, Lasting)
  | set(Coil, Value)
  | pulse(Coil, Value, Lasting)
  | ramp(Coil, from: Value?, to: Value, Lasting, Slack, Curve)

type StageStart = next | from_zero(Length) | beside_previous(Offset)
type ActStart = with_stage | after_start(Offset) | after_end(Offset)

data Instruction { at: ActStart, act: Act }
data Stage { at: StageStart, lasting: Lasting, instructions: [Instruction; 2] }

fn Act.wire(self) -> Wire {
  match self {
    :switch(switch, _) | :flash(switch, _, _) => switch.wire
    :set(coil, _) | :pulse(coil, _, _) | :ramp(coil, _, _, _, _, _) => coil.wire
  }
}

fn Act.target(self) -> Int {
  match self {
    :switch(_, is_on) | :flash(_, is_on, _) => if is_on { full } else { 0 }
    :set(_, to) | :pulse(_, to, _) | :ramp(_, _, to, _, _, _) => to
  }
}

fn Act.lasting(self) -> Lasting? {
  if self is :flash(_, _, lasting) | :pulse(_, _, lasting) | :ramp(_, _, _, lasting, _, _) {
    lasting
  } else {
    none
  }
}

fn Rig.idle(self, wire: Wire) -> Int {
  wiring = @wirings[Int(wire)]
  if wire.is_digital {
    (wiring.idle else 0) % 2 * full
  } else {
    wiring.idle else (-10 * wiring.bottom)
  }
}

fn Rig.delay(self, wire: Wire, value: Int) -> Int {
  wiring = @wirings[Int(wire)]
  own = if wire.is_digital and value == 0 { wiring.closing else wiring.delay } else { wiring.delay }
  own + @cards[wire.device].delay
}

fn Rig.top_code(self, wire: Wire) -> Int {
  if wire.is_digital { 1 } else { (1 << @wirings[Int(wire)].bits) - 1 }
}

fn Rig.tick_nearest(self, device: Int, time: Int) -> Int {
  var lead_in = 0
  for wire in Wire.all {
    lead_in = max(lead_in, max(@delay(wire, 0), @delay(wire, full)))
  }

  while @cards.any(card => lead_in % card.period != 0) { lead_in += 1 }

  period = @cards[device].period
  (2 * (lead_in + time) + period) / (2 * period)
}

fn Rig.value_text(self, wire: Wire, value: Int) -> Text {
  if wire.is_digital {
    return if value == 0 { "off" } else { "on" }
  }

  "{1000 * @wirings[Int(wire)].bottom + 100 * value} mA"
}

const park_line = 1

fn Rig.parked(self) -> List<Wire> { Wire.all.filter(wire => @wirings[Int(wire)].is_parked) }

fn Rig.lines(self) -> List<Text> {
  [first, second] = @scan
  parked = @parked().map(wire => wire.name)
  var lines: List<Text> = [
    if parked.is_empty() { "" } else { "park {parked.join(", ")}" },
    "let grain = 1 us / 3",
    if @is_stepped and first != second {
      "scan n from {first} to {second} step {second - first}"
    } else {
      "scan n = {first}, {second}"
    },
    "device d0 clock {@cards[0].period} * grain rows 100000 delay {@cards[0].delay} * grain",
    "device d1 clock 3 MHz / {@cards[1].period} rows 100000 delay {@cards[1].delay} * grain",
  ]
  for wire in Wire.all {
    wiring = @wirings[Int(wire)]
    var line: Text = if wire.is_digital {
      "digital {wire.name} on d{wire.device}"
    } else {
      range = "{wiring.bottom} A to {wiring.bottom + 15} A"
      "analog {wire.name} on d{wire.device} range {range} bits {wiring.bits}"
    }

    if wire.is_digital and wiring.closing is some(closing) {
      line.add(" on_delay {wiring.delay} * grain off_delay {closing} * grain")
    } else {
      line.add(" delay {wiring.delay} * grain")
    }

    if wiring.idle is not none { line.add(" idle {@value_text(wire, @idle(wire))}") }
    lines.push(line)
  }

  lines
}

// An `until` counts from the start of `owner`.
fn Lasting.clause(self, owner: Str) -> Text {
  match self {
    :fixed(length) => "for {length} us / 3"
    :scanned => "for n * grain"
    :until(length) => "until {owner}.start + {length} * grain"
  }
}

fn Lasting.grains(self, scanned: Int) -> Int {
  if self is :fixed(length) | :until(length) { length } else { scanned }
}

fn Rig.instruction_text(self, instruction: Instruction, name: Str) -> Text {
  act = instruction.act
  wire = act.wire()
  var text: Text = match act {
    :switch(_, _) | :set(_, _) => "set {wire.name}"
    :flash(_, _, _) | :pulse(_, _, _) => "pulse {wire.name}"
    :ramp(_, _, _, _, slack, curve) => "ramp {wire.name} within {100 * slack} mA {curve.clause}"
  }

  if act is :ramp(_, some(from), _, _, _, _) { text.add(" from {@value_text(wire, from)}") }
  if act is not :flash(_, true, _) { text.add(" to {@value_text(wire, act.target())}") }
  if act.lasting() is some(lasting) { text.add(" {lasting.clause(name)}") }
  at: Text = match instruction.at {
    :with_stage => ""
    :after_start(offset) => "at {offset} * grain"
    :after_end(offset) => "at end + {offset} * grain"
  }

  "{text} {at} as {name}"
}

// An instruction, with its times in one shot.
data Timed { line: Int, act: Act, start: Int, end: Int }

// An experiment's text, and what it means for one value of the scan.
data Script { lines: List<Text>, timed: List<Timed> = [], stages_end: Int = 0 }

fn Script.end(self) -> Int {
  max(@stages_end, @timed.map(timed => timed.end).max() else 0)
}

fn script_of(rig: Rig, stages: [Stage], scanned: Int) -> Script {
  var script = Script { lines: rig.lines() + ["stage s0 for 0 s"] }, start = 0, end = 0
  for previous, stage in stages {
    (at, new_start): (Text, Int) = match stage.at {
      :next => ("", end)
      :from_zero(time) => ("at {time} * grain", time)
      :beside_previous(offset) => ("at s{previous}.start + {offset} * grain", start + offset)
    }

    start = new_start
    end = start + stage.lasting.grains(scanned)
    script.stages_end = max(script.stages_end, end)
    script.lines.push("stage s{previous + 1} {stage.lasting.clause("s{previous + 1}")} {at}")

    for instruction in stage.instructions {
      line = script.lines.size + 1
      script.lines.push(rig.instruction_text(instruction, "i{line}"))
      begins = match instruction.at {
        :with_stage => start
        :after_start(offset) => start + offset
        :after_end(offset) => end + offset
      }

      length = instruction.act.lasting()?.grains(scanned) else 0
      script.timed.push(Timed { line, act: instruction.act, start: begins, end: begins + length })
    }
  }

  script
}

type Kind = set | instant_ramp | pulse | ramp(Slack, Curve)

// The channel goes to `value` at `time`, by a command that's sent on `tick`.
data Edge { time: Int, tick: Int, value: Int }
data Use { line: Int, kind: Kind, first: Edge, last: Edge }

// One channel in one shot. Its uses are in the order in which they start, and then of their lines.
data Lane { wire: Wire, idle: Int, top_code: Int, uses: List<Use> = [] }

fn Rig.edge(self, wire: Wire, time: Int, value: Int) -> Edge {
  Edge { time, tick: @tick_nearest(wire.device, time - @delay(wire, value)), value }
}

// In grains since the trigger.
fn Rig.obeyed_at(self, wire: Wire, edge: Edge) -> Int {
  edge.tick * @cards[wire.device].period + @delay(wire, edge.value)
}

fn Rig.lane(self, wire: Wire, script: Script) -> Lane {
  var lane = Lane { wire, idle: @idle(wire), top_code: @top_code(wire) }
  for timed in script.timed
      .filter(each => each.act.wire() == wire)
      .sorted_by(each => (each.start, each.line)) {
    before = lane.uses.last()?.last.value else lane.idle
    target = timed.act.target()
    is_instant = timed.start == timed.end
    (kind, from, to): (Kind, Int, Int) = match timed.act {
      :flash(_, _, _) | :pulse(_, _, _) => if is_instant {
        continue
      } else {
        (:pulse, target, before)
      }
      :ramp(_, stated, _, _, slack, curve) if not is_instant =>
        (:ramp(slack, curve), stated else before, target)
      :ramp(_, _, _, _, _, _) => (:instant_ramp, target, target)
      else => (:set, target, target)
    }

    lane.uses.push(Use {
      line: timed.line,
      kind,
      first: @edge(wire, timed.start, from),
      last: @edge(wire, timed.end, to),
    })
  }

  left_at = lane.uses.last()?.last.value else lane.idle
  if @parked().has(wire) and lane.code_of(left_at) != lane.code_of(lane.idle) {
    back = @edge(wire, script.end(), lane.idle)
    lane.uses.push(Use { line: park_line, kind: :set, first: back, last: back })
  }

  lane
}

// The compiler works out a curve to a millionth of a code, and first rounds its ends to the nearest
// millionth. Near 32 bits, the error of a float counts too, both here and in the compiler.
fn Lane.precision(self) -> F64 {
  has_exact_ends = @top_code * 1_000_000 % full == 0
  (if has_exact_ends { 1e-6 } else { 1.5e-6 }) + 4.0 * F64.epsilon() * F64(@top_code)
}

fn Lane.in_codes(self, value: F64) -> F64 { value * F64(@top_code) / F64(full) }

// Where the curve of a ramp is at the start of `tick`, in codes.
fn Lane.curve_at(self, use: Use, tick: Int) -> F64 {
  :ramp(_, curve) = use.kind else panic("only a ramp has a curve")
  x = F64(tick - use.first.tick) / F64(use.last.tick - use.first.tick)
  rate = F64(use.last.time - use.first.time) / 100.0
  progress = match curve {
    :linear => x
    :smooth => 3.0 * x.powi(2) - 2.0 * x.powi(3)
    :slowing => (-rate * x).expm1() / (-rate).expm1()
    :quickening => (rate * x).expm1() / rate.expm1()
  }

  @in_codes(F64(use.first.value) + F64(use.last.value - use.first.value) * progress)
}

// Whether a ramp has no code that's clearly within its tolerance from one tick until another.
fn Lane.strains(self, use: Use, start: Int, end: Int) -> Bool {
  :ramp(slack, _) = use.kind else return false
  ends = [@curve_at(use, start), @curve_at(use, end)]
  best = ((ends[0] + ends[1]) / 2.0).round()
  ends.any(ideal => (best - ideal).abs() > @in_codes(F64(slack)) - 1e-6 - @precision())
}

fn Lane.ramp_at(self, tick: Int) -> Use? {
  @uses.first_where(use => use.kind is :ramp(_, _) and use.first.tick <= tick < use.last.tick)
}

// The code on a tick on which no ramp is under way.
fn Lane.held_at(self, tick: Int) -> Int {
  var value = @idle
  for use in @uses {
    if use.first.tick <= tick { value = use.first.value }
    if use.last.tick <= tick { value = use.last.value }
  }

  @code_of(value)
}

fn Lane.code_of(self, value: Int) -> Int { (2 * value * @top_code + full) / (2 * full) }

// A message with which the build could rightly stop, and a line to take out to get past it.
data Objection { message: Text, line: Int, is_certain: Bool = true }

fn Lane.objections(self, rig: Rig) -> List<Objection> {
  name = "`{@wire.name}`"
  var found = List<Objection>()
  for at, use in @uses {
    line = use.line
    is_brief = use.last.time - use.first.time < rig.cards[@wire.device].period
    if use.kind is :pulse | :ramp(_, _) and (is_brief or use.last.tick <= use.first.tick) {
      found.push(Objection { message: "{line}: too short", line })
    }

    if @wire.is_digital and use.kind is :pulse and use.first.value == use.last.value {
      state = rig.value_text(@wire, use.first.value)
      found.push(Objection {
        message: "{line}: {name} is already {state}, so this pulse would do nothing",
        line,
      })
    }

    for tick in use.first.tick..use.last.tick {
      if not @strains(use, tick, tick + 1) { continue }
      message = "{line}: {name} can't follow this ramp within its tolerance"
      found.push(Objection { message, line, is_certain: false })
      break
    }

    for earlier in @uses[..at] {
      gap = if earlier.kind is :instant_ramp | :ramp(_, _) { 0 } else { 1 }
      message = "{earlier.line}, {line}: two instructions need {name} at once"
      culprit = if line == park_line { earlier.line } else { line }
      if rig.tick_nearest(@wire.device, use.first.time)
            - rig.tick_nearest(@wire.device, earlier.last.time)
          < gap {
        found.push(Objection { message, line: culprit })
      } else if use.first.tick - earlier.last.tick < gap
          or rig.obeyed_at(@wire, use.first) - rig.obeyed_at(@wire, earlier.last) < gap {
        found.push(Objection { message: "{message}, allowing for its delay", line: culprit })
      }
    }
  }

  found
}

// Leaves out the value of the scan, and the lengths that a message quotes.
fn gist(refusal: Str, scanned: Int) -> Text {
  (lines, some(message)) = refusal.cut_text(": with n = {scanned}, ") else return refusal
  "{lines}: {if message.contains(" is too short for ") { "too short" } else { message }}"
}

fn check_table(program: Program, lanes: [Lane], end: Int) {
  sheet = sheets.device_table(program)
  lines = sheet.lines()
  expect lines[0] == "tick,{lanes.map(lane => lane.wire.name).join(",")}"
  rows =
    lines[1..].map(line => line.split(',').map(cell => cell.to_int() else panic("it's a number")))
  expect rows[0][0] == 0 and rows[rows.size - 1][0] == end

  for at, row in rows {
    next = if at + 1 < rows.size { rows[at + 1][0] } else { end + 1 }
    expect row[0] < next
    for column, lane in lanes {
      for tick in row[0]..next { lane.check_code(row[column + 1], tick) }
    }

    if next < end {
      expect lanes.any(lane => lane.needs_row(next, previous: row[0]))
    }
  }
}

fn Lane.check_code(self, code: Int, tick: Int) {
  if @ramp_at(tick) is some(use) and use.kind is :ramp(slack, _) {
    for instant in [tick, tick + 1] {
      expect (F64(code) - @curve_at(use, instant)).abs() <= @in_codes(F64(slack)) + @precision()
    }
  } else {
    expect code == @held_at(tick)
  }
}

// No row may come sooner than it has to, which is what makes the steps as few as they can be.
fn Lane.needs_row(self, tick: Int, previous: Int) -> Bool {
  ramp = @ramp_at(tick)
  if ramp != @ramp_at(tick - 1) { return true }
  before = @held_at(tick - 1)
  instant_ramps = @uses.filter(use => use.kind is :instant_ramp and use.last.tick == tick)
  if instant_ramps.any(use => @code_of(use.last.value) != before) { return true }
  use = ramp else return @held_at(tick) != before
  @strains(use, max(previous, use.first.tick), tick + 1)
}

test "every tick of a table is what the model says" (
  rig: Rig,
  stages: [Stage; 6],
  is_second_shot: Bool,
) {
  check_shot(rig, stages, if is_second_shot { 1 } else { 0 })
}

// The stages above seldom meet on a tick. Here each has one move of the same coil, and lasts about
// as long as that does.
test "every tick is what the model says when a scan starts at zero" (
  rig: Rig,
  moves: [(Move, Value, Offset); 10],
  background: Instruction,
) {
  stages = moves.map(((move, to, offset)) => {
    act: Act = match move {
      :set => :set(:left, to)
      :pulse => :pulse(:left, to, :fixed(8))
      :ramp => :ramp(:left, none, to, :fixed(8), 50, :linear)
      :scanned_ramp => :ramp(:left, none, to, :scanned, 50, :linear)
    }

    at: ActStart = if offset % 4 == 3 { :after_start(offset / 4) } else { :with_stage }
    Stage {
      at: :next,
      lasting: act.lasting() else :fixed(offset / 4),
      instructions: [Instruction { at, act }, background],
    }
  })

  check_shot(Rig { ..rig, scan: [0, rig.scan[1]] }, stages, 0)
}

type Move = scanned_ramp | set | pulse | ramp

// An instruction that's rightly refused is taken out, so that every experiment ends in tables.
fn check_shot(rig: Rig, stages: [Stage], index: Int) {
  var script = script_of(rig, stages, rig.scan[index])
  loop {
    objections = Wire.all.flat_map(wire => rig.lane(wire, script).objections(rig))
    outcome = helpers.mistake(script.lines.join("\n"), index)
    if outcome == "it succeeded" {
      expect objections.filter(each => each.is_certain) == []
      break
    }

    message = gist(outcome, rig.scan[index])
    upheld = objections.first_where(each => each.message == message)
      else fail WronglyRefused { outcome }
    script.lines[upheld.line - 1] = ""
    script.timed.retain(each => each.line != upheld.line)
  }

  shot = helpers.shot_of(script.lines.join("\n"), index)
  for device in 0..2 {
    lanes = Wire.all.filter(wire => wire.device == device).map(wire => rig.lane(wire, script))
    check_table(shot.programs[device], lanes, rig.tick_nearest(device, script.end()))
  }

  check_returns(sheets.commands(shot), rig, script)
}

// The command list has each return that's needed, and no other.
fn check_returns(sheet: Str, rig: Rig, script: Script) {
  var listed = List<Text>(), needed = List<Text>()
  for row in sheet.lines() {
    [_, channel, line, code, time, _, tick] = row.split(',').list() else panic("it has seven cells")
    if line.to_int() != park_line { continue }
    seconds = time.to_float() else panic("it's a number")
    listed.push("{channel} {code} {(seconds * 3e6).round()} {tick}")
  }

  for wire in Wire.all {
    lane = rig.lane(wire, script)
    if lane.uses.last() is some(use) and use.line == park_line {
      needed.push("{wire.name} {lane.code_of(lane.idle)} {script.end()} {use.first.tick}")
    }
  }

  expect listed == needed
}

data WronglyRefused { outcome: Text }
