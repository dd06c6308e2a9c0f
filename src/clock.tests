fn at_rate(hertz: Int) -> DeviceClock { DeviceClock { hertz: fraction.whole(hertz) } }
fn micros(count: Int) -> Fraction { fraction.ratio(count, 1_000_000) }

test "a command is sent early by its delay" {
  expect at_rate(1_000_000).send_tick(micros(10_000), micros(2500)) == 7500
  expect at_rate(1_000_000).send_tick(micros(2500), micros(2500)) == 0
}

test "the time and the delay are rounded together, and not one by one" {
  // 1.4 ticks less 0.6 is 0.8. Rounding each first would give 1 - 1.
  expect at_rate(100_000).send_tick(micros(14), micros(6)) == 1
}

test "there's no tick before the trigger, or beyond counting" {
  expect at_rate(1_000_000).send_tick(micros(1), micros(2)) is none
  expect at_rate(1_000_000).send_tick(fraction.power_of_ten(13), micros(0)) is none
}

test "the last tick can be used" {
  expect at_rate(1).send_tick(fraction.whole(1 << 62), micros(0)) == 1 << 62
  expect at_rate(1).send_tick(fraction.whole((1 << 62) + 1), micros(500_000)) is none
}

test "the lead-in is a whole number of ticks on every clock" {
  expect lead_in([at_rate(250_000), at_rate(100_000)], micros(2510)) == micros(2520)
  expect lead_in([at_rate(250_000), at_rate(100_000)], micros(2500)) == micros(2500)
  expect lead_in([at_rate(3)], micros(0)) == micros(0)
}

test "clocks that seldom agree don't make the lead-in long" {
  odd = DeviceClock { hertz: fraction.ratio(33_333_333_333, 1000) }
  expect lead_in([odd, at_rate(1000)], micros(2500)) == micros(3000)
}

type Period = Int where 1 <= it <= 12

test "the lead-in is the first tick of every clock that covers the delay" (
  periods: [Period; 3],
  delay: u16,
) {
  var first = Int(delay)
  while periods.any(period => first % period != 0) { first += 1 }

  clocks = periods.map(period => DeviceClock { hertz: fraction.ratio(1_000_000, period) })
  expect lead_in(clocks, micros(delay)) == micros(first)
}
