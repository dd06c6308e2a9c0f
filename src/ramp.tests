import ./helpers
import ./segment { Point }
import ./setpoint { max_code }

fn in_codes(from: Code, to: Code, ticks: Tick, tolerance: Code, shape: Shape = :linear) -> Ramp {
  Ramp {
    start: 0,
    end: ticks,
    from: helpers.at_code(from),
    to: helpers.at_code(to),
    shape,
    accuracy: :in_levels(tolerance * 1_000_000),
  }
}

test "a step is centered on the curve, and as long as the tolerance allows" {
  expect longest_step([in_codes(0, 100, 1000, 5)], 0, 1000) == Step { end: 100, codes: [5] }
  expect longest_step([in_codes(100, 0, 1000, 5)], 100, 1000) == Step { end: 200, codes: [85] }
  expect longest_step([in_codes(0, 100, 1000, 5)], 0, 40) == Step { end: 40, codes: [2] }
}

test "ramps step together, at the pace of the strictest" {
  ramps = [in_codes(0, 100, 1000, 20), in_codes(1000, 0, 1000, 10)]
  expect longest_step(ramps, 0, 1000) == Step { end: 20, codes: [1, 990] }
  expect find_strictest(ramps, 0, 21) == 1
}

test "there's no step if the curve moves too far in one tick" {
  expect longest_step([in_codes(0, 100, 10, 4)], 0, 10) is none
  expect longest_step([in_codes(0, 100, 10, 5)], 0, 10) == Step { end: 1, codes: [5] }
}

test "each shape has its textbook value" {
  expect in_codes(0, 1, 100, 0).level_at(25) == 250_000
  expect in_codes(0, 1, 100, 0, :smooth).level_at(25) == 156_250

  // (1 - e^-0.5) / (1 - e^-2), and (e^0.5 - 1) / (e^2 - 1)
  expect in_codes(0, 1, 100, 0, :exponential(2.0)).level_at(25) == 455_054
  expect in_codes(0, 1, 100, 0, :exponential(-2.0)).level_at(25) == 101_536
}

test "every shape runs from end to end, however extreme" {
  rate = each(0.0, 1e-300, 3.0, 1e300) * each(1.0, -1.0)
  shape: Shape = each(Shape.linear, Shape.smooth, Shape.exponential(rate))
  ticks = each(1000, 1 << 30, 1 << 40, 1 << 62)
  ramp = in_codes(max_code, 0, ticks, 1, shape)
  expect ramp.level_at(0) == ramp.from.level and ramp.level_at(ticks) == 0
  for back in 0..1000 { expect ramp.level_at(ticks - back) <= ramp.from.level }
}

test "a long ramp that speeds up is still on its curve just before its end" {
  // The time constant is a thousand ticks, and 4,000,000,000 / e is 1,471,517,764.69.
  ticks = 1_000_000_000_000
  ramp = in_codes(0, 4_000_000_000, ticks, 1, :exponential(-1e9))
  expect setpoint.nearest_code(ramp.level_at(ticks - 1000)) == 1_471_517_765
}

test "a steep curve is within a few millionths of a code, however long its ramp" {
  ticks = Int(10).pow(each(4..=18))
  time_constant = each(1, 7, 100)
  time_constants = F64(ticks) / F64(time_constant)
  slowing = in_codes(max_code, 0, ticks, 1, :exponential(time_constants))
  quickening = in_codes(0, max_code, ticks, 1, :exponential(-time_constants))

  // They last at least 100 time constants, so the flat end has no say at the steep one.
  for distance in 0..500 {
    ideal = F64(slowing.from.level) * (-F64(distance) / F64(time_constant)).exp()
    for level in [slowing.level_at(distance), quickening.level_at(ticks - distance)] {
      expect (F64(level) - ideal).abs() <= 3.0
    }
  }
}

// On a channel whose outputs are its codes.
fn in_percent(from: Code, to: Code, ticks: Tick, percent: Int, amount: Int = 0) -> Ramp {
  ends = [0, 1000].map(code => Point { drive: fraction.whole(code), output: fraction.whole(code) })
  outputs = response.through(ends) else panic("it has codes")
  allowed = Tolerance { share: fraction.ratio(percent, 100), amount: fraction.whole(amount) }
  Ramp { ..in_codes(from, to, ticks, 0), accuracy: :in_outputs(allowed, Frozen.of(outputs)) }
}

test "a percentage is taken of the curve at each end of a step" {
  // 120 is just a fifth above 100 and a fifth below 150, so their mean won't do.
  expect longest_step([in_percent(100, 200, 100, 20)], 0, 100) == Step { end: 50, codes: [120] }
  expect longest_step([in_percent(150, 50, 100, 20)], 0, 100) == Step { end: 50, codes: [120] }
}

test "a fixed amount counts where it's greater than the percentage" {
  expect longest_step([in_percent(0, 100, 100, 20)], 0, 100) is none
  expect longest_step([in_percent(0, 100, 100, 20, 3)], 0, 100) == Step { end: 6, codes: [3] }
  expect longest_step([in_percent(0, 100, 100, 20, 3)], 13, 100) == Step { end: 20, codes: [16] }
}

test "a tie goes to the higher code, though the ends of the step are thirds" {
  expect in_percent(0, 10, 30, 1, 2).code_for(1, 2) == 1
}

test "each shape has its textbook output" {
  expect in_codes(1, 2, 3, 0).output_at(1) == fraction.ratio(4, 3)
  expect in_codes(1, 2, 3, 0, :smooth).output_at(1) == fraction.ratio(34, 27)

  (rate, tick) = (each(2.0, -2.0), each(0..=100))
  ideal = (-rate * F64(tick) / 100.0).expm1() / (-rate).expm1()
  output = in_codes(0, 1, 100, 0, :exponential(rate)).output_at(tick)
  expect output.to_float() is some(found) and (found - ideal).abs() < 1e-15
}

test "every shape's output runs from end to end, however extreme" {
  rate = each(0.0, 1e-300, 3.0, 1e300) * each(1.0, -1.0)
  ticks = each(1, 1000, 1 << 62)
  ramp = in_codes(max_code, 7, ticks, 1, each(Shape.linear, Shape.smooth, Shape.exponential(rate)))
  expect ramp.output_at(0) == ramp.from.output and ramp.output_at(ticks) == ramp.to.output
}

test "an exponential keeps its digits far down its tail" {
  ideal = (-50.0).exp()
  ramp =
    each(in_codes(1, 0, 100, 0, :exponential(100.0)), in_codes(0, 1, 100, 0, :exponential(-100.0)))
  expect ramp.output_at(50).to_float() is some(found) and (found / ideal - 1.0).abs() < 1e-14
}

test "a step's end is guessed to within a tick, even beside a ramp that's measured in levels" {
  shape = each(Shape.linear, Shape.smooth, Shape.exponential(4.0), Shape.exponential(-4.0))
  fading = Ramp { ..in_percent(1000, 100, 100_000, 2), shape }
  ramps = [fading, in_codes(0, 1000, 100_000, each(1, 1000))]
  start = each(0, 50_000, 99_990)
  step = longest_step(ramps, start, 100_000) else panic("both can be followed")
  expect 0 <= step.end - guess_end(ramps, start, 100_000) <= 1
}

test "a step is just as long where floats can't tell the outputs apart, or can't hold them" {
  source = """
    device d clock 1 kHz rows 9
    analog v on d range 0 V to 15 V bits 4 idle base
    let base = {each("0", "1e17", "1e30", "1e400")} W
    calibrate v 0 V = base, 15 V = base + 15 W
    stage a for 120 ms
      ramp v to base + 12 W until end within 2 W
    """
  expect helpers.rows_of(source) == "0,2 40,6 80,10 120,12"
}
