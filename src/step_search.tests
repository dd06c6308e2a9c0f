import ./helpers
import ./ramp { Shape, in_codes, in_percent }

test "a step is centered on the curve, and as long as the tolerance allows" {
  expect longest_step([in_codes(0, 100, 1000, 5)], 0, 1000) == Step { end: 100, codes: [5] }
  expect longest_step([in_codes(100, 0, 1000, 5)], 100, 1000) == Step { end: 200, codes: [85] }
  expect longest_step([in_codes(0, 100, 1000, 5)], 0, 40) == Step { end: 40, codes: [2] }
}

test "ramps step together, at the pace of the strictest" {
  ramps = [in_codes(0, 100, 1000, 20), in_codes(1000, 0, 1000, 10)]
  expect longest_step(ramps, 0, 1000) == Step { end: 20, codes: [1, 990] }
  expect find_first_forbidding(ramps, 0, 21) == 1
}

test "there's no step if the curve moves too far in one tick" {
  expect longest_step([in_codes(0, 100, 10, 4)], 0, 10) is none
  expect longest_step([in_codes(0, 100, 10, 5)], 0, 10) == Step { end: 1, codes: [5] }
}

test "a percentage is taken of the curve at each end of a step" {
  // 120 is just a fifth above 100 and a fifth below 150, so their mean won't do.
  expect longest_step([in_percent(100, 200, 100, 20)], 0, 100) == Step { end: 50, codes: [120] }
  expect longest_step([in_percent(150, 50, 100, 20)], 0, 100) == Step { end: 50, codes: [120] }
}

test "a fixed amount counts where it's greater than the percentage" {
  expect longest_step([in_percent(0, 100, 100, 20)], 0, 100) is none
  expect longest_step([in_percent(0, 100, 100, 20, 3)], 0, 100) == Step { end: 6, codes: [3] }
  expect longest_step([in_percent(0, 100, 100, 20, 3)], 13, 100) == Step { end: 20, codes: [16] }
}

test "a step's end is guessed to within a tick, even beside a ramp that's measured in levels" {
  shape = each(Shape.linear, Shape.smooth, Shape.exponential(4.0), Shape.exponential(-4.0))
  fading = Ramp { ..in_percent(1000, 100, 100_000, 2), shape }
  ramps = [fading, in_codes(0, 1000, 100_000, each(1, 1000))]
  start = each(0, 50_000, 99_990)
  step = longest_step(ramps, start, 100_000) else panic("both can be followed")
  expect 0 <= step.end - guess_end(ramps, start, 100_000) <= 1
}

test "a step is just as long where floats can't tell the outputs apart, or can't hold them" {
  source = """
    device d clock 1 kHz rows 9
    analog v on d range 0 V to 15 V bits 4 idle base
    let base = {each("0", "1e17", "1e30", "1e400")} W
    calibrate v 0 V = base, 15 V = base + 15 W
    stage a for 120 ms
      ramp v to base + 12 W until end within 2 W
    """
  expect helpers.rows_of(source) == "0,2 40,6 80,10 120,12"
}
