// Compiles generated experiments, and compares every tick of their tables with a slow model that
// shares no code with the compiler. All of the model's times are in microseconds.
import ./helpers

type Period = Int where 1 <= it <= 7
type Delay = Int where 0 <= it <= 25
type Length = Int where 60 <= it <= 300
type Offset = Int where 0 <= it <= 40
type Amperes = Int where 0 <= it <= 15
type Slack = Int where 3 <= it <= 5

type Curve = linear | smooth | exponential
type Coil = left | right

type Act =
  | open
  | close
  | set(Coil, Amperes)
  | pulse(Coil, Amperes, Length)
  | ramp(Coil, Amperes, Length, Slack, Curve)

data Stage { length: Length, at: Offset, act: Act }
data Rig { period: Period, delay: Delay, opening: Delay, closing: Delay, right_coil: Delay }

// An instruction, with the column of its channel and the ticks on which it's sent.
data Use { line: Int, column: Int, act: Act, start: Int, end: Int, first_tick: Int, last_tick: Int }

fn source_of(rig: Rig, stages: [Stage]) -> Text {
  var text = """
    device d clock {rig.period} us rows 100000 delay {rig.delay} us
    digital shutter on d on_delay {rig.opening} us off_delay {rig.closing} us
    analog left on d range 0 A to 15 A bits 4
    analog right on d range 0 A to 15 A bits 4 delay {rig.right_coil} us
    """
  for number, stage in stages {
    instruction: Text = match stage.act {
      :open => "set shutter to on"
      :close => "set shutter to off"
      :set(coil, to) => "set {coil.name} to {to} A"
      :pulse(coil, to, length) => "pulse {coil.name} to {to} A for {length} us"
      :ramp(coil, to, length, slack, curve) => {
        time_constant = if curve is :exponential { "100 us" } else { "" }
        "ramp {coil.name} to {to} A for {length} us within {slack} A {curve.name} {time_constant}"
      }
    }

    text.add("\nstage s{number} for {stage.length} us\n{instruction} at {stage.at} us")
  }

  text
}

fn Rig.tick_nearest(self, time: Int) -> Int {
  lead_in = (@delay + max(max(@opening, @closing), @right_coil)).round_up(@period)
  (2 * (lead_in + time) + @period) / (2 * @period)
}

// In the order of their times, since no offset is as long as a stage.
fn uses_of(rig: Rig, stages: [Stage]) -> List<Use> {
  List.filled_by(stages.size, number => {
    act = stages[number].act
    start = stages[..number].sum(stage => Int(stage.length)) + stages[number].at
    end = if act is :pulse(_, _, length) | :ramp(_, _, length, _, _) {
      start + length
    } else {
      start
    }

    (column, delay) = match act {
      :open => (0, Int(rig.opening))
      :close => (0, Int(rig.closing))
      :set(coil, _) | :pulse(coil, _, _) | :ramp(coil, _, _, _, _) => if coil is :left {
        (1, 0)
      } else {
        (2, Int(rig.right_coil))
      }
    }

    first_tick = rig.tick_nearest(start - delay - rig.delay)
    last_tick = rig.tick_nearest(end - delay - rig.delay)
    Use { line: 6 + 2 * number, column, act, start, end, first_tick, last_tick }
  })
}

// Every message with which the build could rightly stop.
fn conflicts(rig: Rig, uses: [Use]) -> List<Text> {
  names = ["shutter", "left", "right"]
  var found = List<Text>()
  for at, later in uses {
    for earlier in uses[..at].filter(each => each.column == later.column) {
      gap = if earlier.act is :ramp(_, _, _, _, _) { 0 } else { 1 }
      message =
        "{earlier.line}, {later.line}: two instructions need `{names[later.column]}` at once"
      if rig.tick_nearest(later.start) - rig.tick_nearest(earlier.end) < gap {
        found.push(message)
      } else if later.first_tick - earlier.last_tick < gap {
        found.push("{message}, allowing for its delay")
      }
    }
  }

  found
}

// The ideal output at a moment within `tick`, and how far from it the real one may be.
fn ideal(uses: [Use], tick: Int, within_tick: F64) -> (F64, F64) {
  var value = 0.0
  for use in uses {
    if tick < use.first_tick { break }
    match use.act {
      :open => value = 1.0
      :close => value = 0.0
      :set(_, to) => value = F64(to)
      :pulse(_, to, _) => if tick < use.last_tick { return (F64(to), 0.0) }
      :ramp(_, to, _, _, _) if tick >= use.last_tick => value = F64(to)
      :ramp(_, to, length, slack, curve) => {
        x = (F64(tick - use.first_tick) + within_tick) / F64(use.last_tick - use.first_tick)
        rate = F64(length) / 100.0
        progress = match curve {
          :linear => x
          :smooth => 3.0 * x.powi(2) - 2.0 * x.powi(3)
          :exponential => (1.0 - (-rate * x).exp()) / (1.0 - (-rate).exp())
        }

        // The compiler works out a curve to a millionth of a code.
        return (value + (F64(to) - value) * progress, F64(slack) + 1e-6)
      }
    }
  }

  (value, 0.0)
}

test "every tick of a table is what the model says" (rig: Rig, stages: [Stage; 6]) {
  source = source_of(rig, stages)
  uses = uses_of(rig, stages)
  messages = conflicts(rig, uses)
  if not messages.is_empty() {
    expect messages.has(helpers.refusal(() => { _ = helpers.shot_of(source) }))
    return
  }

  shot = helpers.shot_of(source)
  rows = shot.programs[0].table.rows
  var end = stages.sum(stage => Int(stage.length))
  for use in uses { end = max(end, use.end) }
  expect rows[0].tick == 0 and rows[rows.size - 1].tick == rig.tick_nearest(end)

  for column in 0..3 {
    own = uses.filter(use => use.column == column)
    for at, row in rows {
      next = if at + 1 < rows.size { rows[at + 1].tick } else { row.tick + 1 }
      for tick in row.tick..next {
        for within_tick in [0.0, 1.0] {
          (value, slack) = ideal(own, tick, within_tick)
          expect (F64(row.codes[column]) - value).abs() <= slack
        }
      }
    }
  }
}
