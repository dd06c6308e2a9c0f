import ./helpers

fn listing(shot: Shot, device: Int) -> Text {
  shot.programs[device].table.rows.map(row => "{row.tick}:{row.codes}").join(" ")
}

fn mistake(source: Str, index: Int = 0) -> Text {
  helpers.refusal(() => { _ = helpers.shot_of(source, index) })
}

test "devices share a trigger, which comes early enough for the slowest channel" {
  shot = helpers.shot_of("""
    device ttl clock 1 MHz rows 9
    device dac clock 100 kHz rows 9 delay 20 us
    device spare clock 1 kHz rows 9
    digital shutter on ttl delay 2.5 ms
    analog coil on dac range 0 A to 255 A bits 8
    stage load for 10 ms
      set shutter to on
      set coil to 40 A
    """)
  expect shot.lead_in == fraction.ratio(3, 1000)
  expect listing(shot, 0) == "0:[0] 500:[1] 13000:[1]"
  expect listing(shot, 1) == "0:[0] 298:[40] 1300:[40]"
  expect listing(shot, 2) == "0:[] 13:[]"
}

test "a thousand stages of 1.4 ticks end on tick 1400" {
  stages = List.filled_by(1000, number => "stage s{number} for 1.4 ms\n").join("")
  shot =
    helpers.shot_of("device d clock 1 kHz rows 9\ndigital c on d\n{stages}pulse c for 2 ms at end")
  expect listing(shot, 0) == "0:[0] 1400:[1] 1402:[0]"
}

const scanned_ramp = """
  device d clock 1 kHz rows 4
  analog c on d range 0 A to 255 A bits 8
  scan slack = 10 A, 9 A, 0.4 A
  stage a for 30 ms
    ramp c to 60 A until end within slack
  """

test "a ramp fits its table, or the value of the scan that doesn't is named" {
  expect listing(helpers.shot_of(scanned_ramp), 0) == "0:[10] 10:[30] 20:[50] 30:[60]"
  expect mistake(scanned_ramp, 1) == "1, 5: with slack = 9 A, `d` needs 5 rows, but holds 4"
  expect mistake(scanned_ramp, 2)
    == "5: with slack = 400 mA, `c` can't follow this ramp within its tolerance"
}

test "a ramp that can't be followed says at what value" {
  expect helpers.report_on(
    scanned_ramp.replace("slack =", "slack = 0.9 A,").replace("ramp c", "ramp c from 120 A")
  ).ends_with("at 120 A, the channel's codes are 1 A apart, and the ramp moves 2 A in one tick")
}

test "a command that changes no output costs a ramp no rows" {
  source = """
    device d clock 1 kHz rows 4
    analog v on d range 0 V to 15 V bits 4
    digital s on d
    stage a for 12 ms
      ramp v to 12 V until end within 2 V
    """
  needless = each("", "set s to off at {each(0..=12)} ms")
  expect listing(helpers.shot_of("{source}\n{needless}"), 0)
    == "0:[2, 0] 4:[6, 0] 8:[10, 0] 12:[12, 0]"
  expect mistake("{source}\nset s to on at 1 ms") == "1, 5: `d` needs 5 rows, but holds 4"
}

test "a ramp of no length makes other ramps step if it asks for a new code, even in passing" {
  source = """
    device d clock 1 kHz rows 9
    analog v on d range 0 V to 15 V bits 4
    analog w on d range 0 V to 15 V bits 4
    stage a for 8 ms
      ramp v to 8 V until end within 2 V
      ramp w to passing at 2 ms for 0 s within 1 V
      set w to 0 V at 2 ms
    """
  expect listing(helpers.shot_of("{source}\nlet passing = 0 V"), 0) == "0:[2, 0] 4:[6, 0] 8:[8, 0]"
  expect listing(helpers.shot_of("{source}\nlet passing = 9 V"), 0)
    == "0:[1, 0] 2:[4, 0] 6:[7, 0] 8:[8, 0]"
}

test "a ramp moves on its first tick, even if waiting would save a row" {
  shot = helpers.shot_of("""
    device d clock 1 kHz rows 9
    analog v on d range 0 V to 15 V bits 4
    stage a for 7 ms
      ramp v to 6 V at 1 ms until end within 2 V
    """)
  expect listing(shot, 0) == "0:[0] 1:[2] 5:[5] 7:[6]"
}

test "experiments that can't be counted in ticks are refused" {
  expect mistake("stage a for 1 s") == ": the experiment has no devices"
  expect mistake("device d clock 1 GHz rows 9\nstage a for 1e10 s")
    == "1: the experiment is too long to count in this clock's ticks"
  expect mistake("device d clock 1 GHz rows 9 delay 1e20 s\ndigital c on d\nstage a for 1 s")
    == ": the longest delay is too long to count in ticks"
}
