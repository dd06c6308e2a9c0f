import ./helpers
import ./segment { Point }
import ./setpoint { max_code }

pub fn in_codes(
  from: Code,
  to: Code,
  ticks: Tick,
  tolerance: Code,
  shape: Shape = :linear,
) -> Ramp {
  Ramp {
    start: 0,
    end: ticks,
    from: helpers.at_code(from),
    to: helpers.at_code(to),
    shape,
    accuracy: :in_levels(tolerance * 1_000_000),
  }
}

test "each shape has its textbook value" {
  expect in_codes(0, 1, 100, 0).level_at(25) == 250_000
  expect in_codes(0, 1, 100, 0, :smooth).level_at(25) == 156_250

  // (1 - e^-0.5) / (1 - e^-2), and (e^0.5 - 1) / (e^2 - 1)
  expect in_codes(0, 1, 100, 0, :exponential(2.0)).level_at(25) == 455_054
  expect in_codes(0, 1, 100, 0, :exponential(-2.0)).level_at(25) == 101_536
}

test "every shape runs from end to end, however extreme" {
  rate = each(0.0, 1e-300, 3.0, 1e300) * each(1.0, -1.0)
  shape: Shape = each(Shape.linear, Shape.smooth, Shape.exponential(rate))
  ticks = each(1000, 1 << 30, 1 << 40, 1 << 62)
  ramp = in_codes(max_code, 0, ticks, 1, shape)
  expect ramp.level_at(0) == ramp.from.level and ramp.level_at(ticks) == 0
  for back in 0..1000 { expect ramp.level_at(ticks - back) <= ramp.from.level }
}

test "a long ramp that speeds up is still on its curve just before its end" {
  // The time constant is a thousand ticks, and 4,000,000,000 / e is 1,471,517,764.69.
  ticks = 1_000_000_000_000
  ramp = in_codes(0, 4_000_000_000, ticks, 1, :exponential(-1e9))
  expect setpoint.nearest_code(ramp.level_at(ticks - 1000)) == 1_471_517_765
}

test "a steep curve is within a few millionths of a code, however long its ramp" {
  ticks = Int(10).pow(each(4..=18))
  time_constant = each(1, 7, 100)
  time_constants = F64(ticks) / F64(time_constant)
  slowing = in_codes(max_code, 0, ticks, 1, :exponential(time_constants))
  quickening = in_codes(0, max_code, ticks, 1, :exponential(-time_constants))

  // They last at least 100 time constants, so the flat end has no say at the steep one.
  for distance in 0..500 {
    ideal = F64(slowing.from.level) * (-F64(distance) / F64(time_constant)).exp()
    for level in [slowing.level_at(distance), quickening.level_at(ticks - distance)] {
      expect (F64(level) - ideal).abs() <= 3.0
    }
  }
}

// On a channel whose outputs are its codes.
pub fn in_percent(from: Code, to: Code, ticks: Tick, percent: Int, amount: Int = 0) -> Ramp {
  ends = [0, 1000].map(code => Point { drive: fraction.whole(code), output: fraction.whole(code) })
  outputs = response.through(ends) else panic("it has codes")
  allowed = Tolerance { share: fraction.ratio(percent, 100), amount: fraction.whole(amount) }
  Ramp { ..in_codes(from, to, ticks, 0), accuracy: :in_outputs(allowed, Frozen.of(outputs)) }
}

test "a tie goes to the higher code, though the ends of the step are thirds" {
  expect in_percent(0, 10, 30, 1, 2).code_for(1, 2) == 1
}

test "each shape has its textbook output" {
  expect in_codes(1, 2, 3, 0).output_at(1) == fraction.ratio(4, 3)
  expect in_codes(1, 2, 3, 0, :smooth).output_at(1) == fraction.ratio(34, 27)

  (rate, tick) = (each(2.0, -2.0), each(0..=100))
  ideal = (-rate * F64(tick) / 100.0).expm1() / (-rate).expm1()
  output = in_codes(0, 1, 100, 0, :exponential(rate)).output_at(tick)
  expect output.to_float() is some(found) and (found - ideal).abs() < 1e-15
}

test "every shape's output runs from end to end, however extreme" {
  rate = each(0.0, 1e-300, 3.0, 1e300) * each(1.0, -1.0)
  ticks = each(1, 1000, 1 << 62)
  ramp = in_codes(max_code, 7, ticks, 1, each(Shape.linear, Shape.smooth, Shape.exponential(rate)))
  expect ramp.output_at(0) == ramp.from.output and ramp.output_at(ticks) == ramp.to.output
}

test "an exponential keeps its digits far down its tail" {
  ideal = (-50.0).exp()
  ramp =
    each(in_codes(1, 0, 100, 0, :exponential(100.0)), in_codes(0, 1, 100, 0, :exponential(-100.0)))
  expect ramp.output_at(50).to_float() is some(found) and (found / ideal - 1.0).abs() < 1e-14
}
