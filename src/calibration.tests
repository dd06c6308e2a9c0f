import ./helpers { mistake }
import ./sheets

// A code is a volt. What follows starts on line 3.
const dac = "device dac clock 1 kHz rows 20\nanalog power on dac range 0 V to 15 V bits 4"

// Codes 0 to 12 output 0, 2, 4, 6, 8, 19, 39, 59, 79, 83, 87, 91 and 95 mW.
const laser = dac + "\ncalibrate power 0 V = 0 mW, 4.5 V = 9 mW, 8 V = 79 mW, 12.75 V = 98 mW"

const last_stage = "stage last for 1 s"

test "a set or a pulse takes the code whose output is nearest" {
  source = """
    {laser}
    stage probe for 7 ms
      set power to 8 mW at 1 ms
      set power to 12 mW at 2 ms
      set power to 29 mW at 3 ms
      pulse power to 98 mW for 1 ms at 4 ms
      set power to 41 mW at 6 ms
    """
  expect helpers.rows_of(source) == "0,0 1,4 3,6 4,12 5,6 7,6"

  commands = sheets.commands(helpers.shot_of(source))
  expect commands.lines().map(line => line.split(',').list()[3]).join(" ") == "code 4 4 6 12 6 6"
}

test "a ramp's shape and tolerance are those of the output" {
  source = "{laser}\nstage rise for 20 ms\nramp power to 95 mW for 19 ms within 13.2 mW"
  expect helpers.rows_of(source) == "0,4 4,5 6,6 10,7 14,9 19,12 20,12"
}

test "points may stand anywhere, in any order, and may fall and use the scan" {
  source = """
    device dac clock 1 kHz rows 20
    calibrate vco 6 V = 10 MHz, -6 V = top
    analog vco on dac range -8 V to 7 V bits 4 idle 65 MHz
    scan top = 80 MHz, 110 MHz
    stage sweep for 24 ms
      ramp vco to 15 MHz for 20 ms at 2 ms within 10.2 MHz
    calibrate vco 0 V = 20 MHz
    """
  expect helpers.rows_of(source, 0) == "0,4 8,6 16,8 22,11 24,11"
  expect helpers.rows_of(source, 1) == "0,5 6,6 12,7 18,8 22,11 24,11"
}

test "a laser is lowered a hundredfold within 1 % in a few hundred rows" {
  shot = helpers.shot_of("""
    device dac clock 100 kHz rows 512
    analog trap on dac range 0 V to 10 V bits 16
    calibrate trap 0 V = 0 W, 1 V = 122 mW, 2 V = 477 mW, 4 V = 1.727 W
    calibrate trap 6 V = 3.273 W, 8 V = 4.523 W, 9 V = 4.878 W, 10 V = 5 W
    stage load for 100 ms
      ramp trap to 5 W until end within 1 % or 20 mW smooth
    stage evaporate for 6 s
      ramp trap to 50 mW until end within 1 % exponential 1.5 s
    """)
  expect shot.programs[0].table.rows.size == 330
}

test "a ramp from end to end of what was measured uses no code outside it" {
  source = """
    {dac}
    calibrate power 2.1 V = 0 W, 5.9 V = 38 W
    stage rise for 38 ms
      ramp power to 38 W until end within 9 W
    """
  expect helpers.rows_of(source) == "0,3 18,4 28,5 38,5"
  expect mistake(source.replace("9 W", "8 W"))
    == "5: `power` can't follow this ramp within its tolerance"
}

test "a ramp that can't be followed says where, and how far apart the outputs are there" {
  ramp = "ramp power to 95 mW until end within 3 mW"
  expect helpers.report_on("{laser}\nstage rise for 95 ms\n{ramp}") == """
    error: `power` can't follow this ramp within its tolerance
      e.seq:5: {ramp}
        at 11 mW, the channel's codes are 11 mW apart, and the ramp moves 1 mW in one tick
    """

  narrow = "{dac}\ncalibrate power 0 V = 0 W, 0.5 V = 1 W\nstage rise for 95 ms\n{ramp}"
  expect helpers.report_on(narrow).contains("at 3 mW, the calibration spans only one code, and")
}

test "a value beyond the measured outputs is outside the range" {
  instruction = each(
    "set power to 99 mW",
    "pulse power to 99 mW for 1 ms",
    "ramp power to 99 mW for 5 ms within 1 W",
    "ramp power from 99 mW to 0 W for 5 ms within 1 W",
  )
  expect mistake("{laser}\nstage probe for 5 ms\n{instruction}")
    == "5: 99 mW is outside the channel's range, 0 W to 98 mW"
}

test "values and tolerances are in the output's unit" {
  instruction = each("set power to 1 V", "ramp power to 9 mW for 1 s within 1 V")
  expect mistake("{laser}\nstage a for 1 s\n{instruction}")
    == "5: expected a value in W, but found 1 V"
}

test "the output's unit decides whether a lone percentage is a fixed amount" {
  ramp = "stage a for 9 ms\nramp power until end within 20 % to"
  expect helpers.rows_of("{dac}\ncalibrate power 0 V = 0 %, 9 V = 90 %\n{ramp} 90 %")
    == "0,2 4,6 8,9 9,9"
  expect mistake("{dac.replace("V", "%")}\ncalibrate power 0 % = 0 W, 9 % = 90 W\n{ramp} 90 W")
    == "5: `power` can't follow this ramp within its tolerance"
}

test "a channel idles at zero output, and needs an `idle` if that wasn't measured" {
  unit = each("W", "s", "dBm", "")
  expect helpers.rows_of("{dac}\ncalibrate power 1 V = 6 {unit}, 9 V = -2 {unit}\nstage a for 1 ms")
    == "0,7 1,7"

  dim = "calibrate power 0 V = 1 W, 9 V = 2 W\n{last_stage}"
  expect mistake("{dac}\n{dim}")
    == "2: the calibrated range leaves out zero, so the channel needs an `idle` value"
  expect mistake("{dac} idle 0 W\n{dim}") == "2: 0 W is outside the channel's range, 1 W to 2 W"
}

test "outputs that turn back are refused, with the points around the turn" {
  source = "{laser}\ncalibrate power 15 V = 94 mW\nstage probe for 5 ms\nset power to 8 mW"
  expect helpers.report_on(source) == """
    error: a calibration's outputs have to strictly rise or strictly fall
      e.seq:3: calibrate power 0 V = 0 mW, 4.5 V = 9 mW, 8 V = 79 mW, 12.75 V = 98 mW
        8 V = 79 mW, 12.75 V = 98 mW
      e.seq:4: calibrate power 15 V = 94 mW
        15 V = 94 mW
    """
}

// Each of these has a line of its own, from line 3 on.
fn measured_at(points: [Str]) -> Text {
  "{dac}\n{points.map(point => "calibrate power {point}").join("\n")}\n{last_stage}"
}

test "impossible calibrations name just the lines at fault" {
  zero = "0 V = 0 W"
  turns = "a calibration's outputs have to strictly rise or strictly fall"
  expect mistake(measured_at([zero])) == "3: a calibration needs at least two points"
  expect mistake(measured_at([zero, "16 V = 1 W"]))
    == "4: 16 V is outside the channel's range, 0 V to 15 V"
  expect mistake(measured_at([zero, "1 A = 1 W"])) == "4: expected a value in V, but found 1 A"
  expect mistake(measured_at([zero, "1 V = 1 W", "2 V = 2 A"]))
    == "3, 5: a calibration's outputs have to share one unit"
  expect mistake(measured_at(["0 V = off, 1 V = on"]))
    == "3: expected a measured output, but found off"
  expect mistake(measured_at(["0 V = last.end"]))
    == "3: expected a measured output, but found a moment"
  expect mistake(measured_at(["1 V = 1 W", zero, "1000 mV = {each(1, 2)} W"]))
    == "3, 5: two points of a calibration have the same drive"
  expect mistake(measured_at([zero, "1 V = 0 W"])) == "3, 4: {turns}"
  expect mistake(measured_at(["2 V = 1 W", zero, "1 V = 1 W"])) == "3, 5: {turns}"
  expect mistake(measured_at(["3 V = -1 W", zero, "1 V = -2 W", "2 V = -3 W", "4 V = -9 W"]))
    == "3, 5, 6: {turns}"
  expect mistake(measured_at(["1.1 V = 0 W", "1.5 V = 1 W", "1.9 V = 2 W"]))
    == "3, 5: none of the channel's codes lies within its calibration"
}

test "a calibration needs an analog channel, and points that can be read" {
  expect mistake("{dac}\ncalibrate pwr 0 V = 0 W\n{last_stage}")
    == "3: there's no channel called `pwr`"
  expect mistake("{dac}\ndigital s on dac\ncalibrate s off = 0 W, on = 1 W\n{last_stage}")
    == "4: a digital channel can't be calibrated"
  expect mistake(measured_at(["0 V 0 W"])) == "3: expected `=`, but found `0`"
  expect mistake(measured_at([each("", "0 V =", "0 V = 0 W,")]))
    == "3: expected a value, but found the end of the line"
}

test "`calibrate` can still be a name" {
  expect mistake("{dac}\nlet calibrate = 1 ms\nstage calibrate for calibrate") == "it succeeded"
}
