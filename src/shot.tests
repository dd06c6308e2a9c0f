import ./helpers { mistake }

test "devices share a trigger, which comes early enough for the slowest channel" {
  shot = helpers.shot_of("""
    device ttl clock 1 MHz rows 9
    device dac clock 100 kHz rows 9 delay 20 us
    device spare clock 1 kHz rows 9
    digital shutter on ttl delay 2.5 ms
    analog coil on dac range 0 A to 255 A bits 8
    stage load for 10 ms
      set shutter to on
      set coil to 40 A
    """)
  expect shot.lead_in == fraction.ratio(3, 1000)
  expect helpers.rows_in(shot.programs[0].table) == "0,0 500,1 13000,1"
  expect helpers.rows_in(shot.programs[1].table) == "0,0 298,40 1300,40"
  expect helpers.rows_in(shot.programs[2].table) == "0 13"
}

test "a thousand stages of 1.4 ticks end on tick 1400" {
  stages = List.filled_by(1000, number => "stage s{number} for 1.4 ms\n").join("")
  source = "device d clock 1 kHz rows 9\ndigital c on d\n{stages}pulse c for 2 ms at end"
  expect helpers.rows_of(source) == "0,0 1400,1 1402,0"
}

const scanned_ramp = """
  device d clock 1 kHz rows 4
  analog c on d range 0 A to 255 A bits 8
  scan slack = 10 A, 9 A, 0.4 A
  stage a for 30 ms
    ramp c to 60 A until end within slack
  """

test "a ramp fits its table, or the value of the scan that doesn't is named" {
  expect helpers.rows_of(scanned_ramp) == "0,10 10,30 20,50 30,60"
  expect mistake(scanned_ramp, 1) == "1, 5: with slack = 9 A, `d` needs 5 rows, but holds 4"
  expect mistake(scanned_ramp, 2)
    == "5: with slack = 400 mA, `c` can't follow this ramp within its tolerance"
}

type Height = Int where 1 <= it <= 20
type Slack = Int where 1 <= it <= 3
type Start = Int where 0 <= it <= 4

// A linear ramp up from zero, which lasts 20 ticks.
data Sweep { height: Height, slack: Slack, start: Start }
type Sweeps = List<Sweep> where 1 <= it.size <= 5

fn Sweep.forbids(self, from: Int, until: Int) -> Bool {
  @start <= from < @start + 20 and not List.filled_by(32, code => code).any(code => {
    [from, until].all(tick => (code * 20 - @height * (tick - @start)).abs() <= @slack * 20)
  })
}

// How many steps each ramp keeps from lasting a tick longer, found a tick at a time.
fn costs_of(sweeps: [Sweep]) -> List<Int> {
  var costs = List.filled(sweeps.size, 0), from = 0
  for tick in 1..24 {
    if sweeps.any(sweep => tick == sweep.start or tick == sweep.start + 20) {
      from = tick
    } else if sweeps.any(sweep => sweep.forbids(from, tick + 1)) {
      for at, sweep in sweeps {
        if sweep.forbids(from, tick + 1) { costs[at] += 1 }
      }

      from = tick
    }
  }

  costs
}

fn check_blame(sweeps: [Sweep]) {
  var source = "device d clock 1 kHz rows 1\nstage a for 24 ms\n"
  for at, sweep in sweeps {
    source.add(
      "ramp c{at} to {sweep.height} A at {sweep.start} ms for 20 ms within {sweep.slack} A\n"
    )
  }

  // The columns aren't in the order of the ramps' lines.
  for at in reverse 0..sweeps.size { source.add("analog c{at} on d range 0 A to 31 A bits 5\n") }

  var blamed = List<Citation>()
  costs = costs_of(sweeps)
  for wanted in reverse 1..24 {
    for at, cost in costs {
      remark = "this ramp's tolerance calls for {cost} of them"
      if cost == wanted and blamed.size < 3 { blamed.push(Citation { line: 3 + at, remark }) }
    }
  }

  _ = helpers.shot_of(source) catch e {
    expect e.citations == [Citation { line: 1 }] + blamed
    return
  }

  expect false
}

test "a full table blames each ramp for every step that it cuts short" (sweeps: Sweeps) {
  check_blame(sweeps)
}

test "a full table blames the earliest three of five ramps that cost the same" {
  check_blame(List.filled(5, Sweep { height: 20, slack: 1, start: 0 }))
}

test "a full table blames the earlier line in a tie, though the later ramp starts first" {
  expect mistake("""
    device d clock 1 kHz rows 1
    analog c on d range 0 A to 255 A bits 8
    stage a for 60 ms
      ramp c from 0 A to 60 A at 30 ms for 30 ms within 10 A
      ramp c from 0 A to 60 A for 30 ms within 10 A
    """)
    == "1, 4, 5: `d` needs 7 rows, but holds 1"
}

test "a ramp that can't be followed says at what value" {
  expect helpers.report_on(
    scanned_ramp.replace("slack =", "slack = 0.9 A,").replace("ramp c", "ramp c from 120 A")
  ).ends_with("at 120 A, the channel's codes are 1 A apart, and the ramp moves 2 A in one tick")
}

test "a command that changes no output costs a ramp no rows" {
  source = """
    device d clock 1 kHz rows 4
    analog v on d range 0 V to 15 V bits 4
    digital s on d
    stage a for 12 ms
      ramp v to 12 V until end within 2 V
    """
  needless = each("", "set s to off at {each(0..=12)} ms")
  expect helpers.rows_of("{source}\n{needless}") == "0,2,0 4,6,0 8,10,0 12,12,0"
  expect mistake("{source}\nset s to on at 1 ms") == "1, 5: `d` needs 5 rows, but holds 4"
}

test "a ramp of no length makes other ramps step if it asks for a new code, even in passing" {
  source = """
    device d clock 1 kHz rows 9
    analog v on d range 0 V to 15 V bits 4
    analog w on d range 0 V to 15 V bits 4
    stage a for 8 ms
      ramp v to 8 V until end within 2 V
      ramp w to passing at 2 ms for 0 s within 1 V
      set w to 0 V at 2 ms
    """
  expect helpers.rows_of("{source}\nlet passing = 0 V") == "0,2,0 4,6,0 8,8,0"
  expect helpers.rows_of("{source}\nlet passing = 9 V") == "0,1,0 2,4,0 6,7,0 8,8,0"
}

test "a ramp moves on its first tick, even if waiting would save a row" {
  source = """
    device d clock 1 kHz rows 9
    analog v on d range 0 V to 15 V bits 4
    stage a for 7 ms
      ramp v to 6 V at 1 ms until end within 2 V
    """
  expect helpers.rows_of(source) == "0,0 1,2 5,5 7,6"
}

test "experiments that can't be counted in ticks are refused" {
  expect mistake("stage a for 1 s") == ": the experiment has no devices"
  expect mistake("device d clock 1 GHz rows 9\nstage a for 1e10 s")
    == "1: the experiment is too long to count in this clock's ticks"
  expect mistake("device d clock 1 GHz rows 9 delay 1e20 s\ndigital c on d\nstage a for 1 s")
    == ": the longest delay is too long to count in ticks"
}

// The shot ends on tick 14. What's added to this starts on line 6.
const parked = """
  device d clock 1 kHz rows 9
  digital shutter on d on_delay 1 ms off_delay 4 ms
  analog coil on d range 0 A to 15 A bits 4 delay 2 ms
  park shutter, coil
  stage a for 10 ms

  """

test "a return is sent early by the delay for its direction, and the shot is no longer" {
  expect helpers.rows_of(parked + "set shutter to on\nset coil to 9 A")
    == "0,0,0 2,0,9 3,1,9 10,0,9 12,0,0 14,0,0"
  expect helpers.rows_of(parked.replace("4 ms", "4 ms idle on") + "set shutter to off")
    == "0,0,0 13,1,0 14,1,0"
}

test "a return that needs a row too many is refused" {
  expect mistake(parked.replace("rows 9", "rows 3") + "set shutter to on")
    == "1: `d` needs 4 rows, but holds 3"
}

test "a ramp of any length hands over to a return, though `park` is on an earlier line" {
  expect helpers.rows_of(parked + "ramp coil to 10 A until end within 3 A")
    == "0,0,0 2,0,3 8,0,8 12,0,0 14,0,0"
  expect helpers.rows_of(parked + "ramp coil to 10 A at end for 0 s within 3 A") == "0,0,0 14,0,0"
}

test "a set or a pulse that has the channel when the shot ends conflicts with its return" {
  last = each(
    "set coil to 5 A at end",
    "set coil to 5 A at 9.6 ms",
    "pulse coil to 0 A at 5 ms until end",
  )
  expect mistake("{parked}set coil to 9 A\n{last}") == "7, 4: two instructions need `coil` at once"
}

test "a set or a pulse may leave a parked channel idle just as the shot ends" {
  expect helpers.rows_of(parked + "set coil to 9 A\nset coil to 0.4 A at end")
    == helpers.rows_of(parked + "pulse coil to 9 A until end")
}

test "a slow return can't be sent ahead of the command that it follows" {
  expect helpers.report_on(parked + "set shutter to on at 8 ms") == """
    error: two instructions need `shutter` at once, allowing for its delay
      e.seq:6: set shutter to on at 8 ms
        at 8 ms, sent on tick 11
      e.seq:4: park shutter, coil
        at 10 ms, sent on tick 10
    """
  expect helpers.rows_of(parked + "set shutter to on at 6 ms") == "0,0,0 9,1,0 10,0,0 14,0,0"
}
