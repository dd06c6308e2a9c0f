import ./helpers { mistake }

// The ramp is on line 4. A code is one unit, and code 128 outputs zero.
fn ramping(clauses: Str, unit: Str = "A") -> Text {
  """
    device dac clock 1 kHz rows 2000
    analog coil on dac range -128 {unit} to 127 {unit} bits 8
    stage relax for 100 ms
      ramp coil {clauses}
    let slack = 20 %
    """
}

fn rows(clauses: Str, unit: Str = "A") -> Text { helpers.rows_of(ramping(clauses, unit)) }

test "a lone percentage is a share of the curve, unless the channel's values are in %" {
  shot = helpers.shot_of("""
    device dac clock 1 kHz rows 20
    device aux clock 1 kHz rows 20
    analog coil on dac range 0 A to 255 A bits 8
    analog level on aux range 0 % to 100 % bits 8
    let slack = 21 %
    stage relax for 90 ms
      ramp coil from 200 A to 20 A until end within slack
      ramp level from 100 % to 10 % until end within slack
    """)
  expect shot.programs.map(each => each.table.rows.size) == [7, 4]
}

test "a percentage is of the curve's absolute value" {
  expect rows("from 120 A to 20 A until end within 20 %")
    == "0,224 40,192 66,172 83,158 95,151 100,148"
  expect rows("from -120 A to -20 A until end within 20 %")
    == "0,32 40,64 66,84 83,98 95,106 100,108"
}

test "`or` allows whichever is greater, even where the channel's values are in %" {
  unit = each("A", "%")
  expect rows("from 100 {unit} to 0 {unit} until end within 20 % or 10 {unit}", unit)
    == "0,208 33,182 56,162 76,142 96,130 100,128"
}

test "both sides of `or` are expressions" {
  ramp = "to 100 A until end within"
  percentage = each("slack", "40 % / 2", "(slack)")
  amount = each("10 A", ".01 kA", "(10 A)", "slack / 2 % * 1 A")
  expect rows("{ramp} {percentage} or {amount}") == rows("{ramp} 20 % or 10 A")
}

test "`or` can still be a name or a unit" {
  expected = rows("to 100 A until end within 10 A")
  expect rows("to 100 A until end within or as or\nlet or = 10 A") == expected
  expect rows("to 100 or until end within 11 or - 1 or", "or") == expected
}

test "a percentage alone can't follow a ramp to, from or through zero" {
  (from, to) = each((100, 0), (0, -100), (-50, 50), (0, 0))
  clauses = "from {from} A to {to} A until end within 21 %"
  expect mistake(ramping("{clauses} or 2 A")) == "it succeeded"
  expect helpers.report_on(ramping(clauses)) == """
    error: `coil` can't follow this ramp within its tolerance
      e.seq:4: ramp coil {clauses}
        a percentage allows nothing at zero, so add `or` and a fixed amount after it
    """
}

test "a slow ramp to zero with rows to spare is refused too" {
  report = helpers.report_on("""
    device dac clock 1 kHz rows 2000
    analog coil on dac range 0 A to 255 A bits 8
    stage relax for 1 s
      ramp coil from 200 A to 0 A until end within 21 %
    """)
  expect report.contains("can't follow") and report.contains("`or`")
}

test "a ramp of no length jumps to zero with a percentage alone" {
  expect rows("from 9 A to 0 A for 0 s within 1 %") == "0,128 100,128"
}

test "impossible tolerances are explained" {
  ramp = "from 9 A to 99 A for {each(0, 100)} ms within"
  wanted = "4: expected a percentage above 0 and below 100, but found"
  for wrong in ["0 %", "-1 %", "100 %"] {
    expect mistake(ramping("{ramp} {wrong}")) == "{wanted} {wrong}"
    expect mistake(ramping("{ramp} {wrong} or 1 A")) == "{wanted} {wrong}"
  }

  expect mistake(ramping("{ramp} 2 A or 1 %")) == "{wanted} 2 A"
  expect mistake(ramping("{ramp} 1 % or {each(0, -1)} A")) == "4: a tolerance has to be above zero"
  expect mistake(ramping("{ramp} 1 % or 2 %")) == "4: expected a value in A, but found 2 %"
  expect mistake(ramping("{ramp} 1 % or")) == "4: expected a value, but found the end of the line"
  expect mistake(ramping("{ramp} 1 % {each("smooth", "or 1 A")} or 2 A"))
    == "4: expected the end of the line, but found `or`"
}
