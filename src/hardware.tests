import ./helpers { refusal }
import ./parser
import ./timeline { Timeline }
import ./tolerance

const card = "device card clock 1 MHz rows 100 delay 1 ms\n"

fn devices(source: Str) -> List<Device> {
  written = parser.parse("{source}\nstage a for 1 s")
  resolve(written, Timeline(written).values(0))
}

test "a clock is a frequency or a period" {
  expect devices("device d rows 9 clock {each("10 MHz", "100 ns")}")[0].clock.hertz
    == fraction.whole(10_000_000)
}

test "a channel's delays are added to its device's" {
  shutter = devices(card + "digital s on card delay 2 ms off_delay 4 ms idle on")[0].channels[0]
  expect shutter.delay_to(shutter.idle.level) == fraction.ratio(3, 1000)
  expect shutter.delay_to(0) == fraction.ratio(5, 1000)
}

test "an analog channel's codes span its range" {
  coil = devices(card + "analog c on card range -10 V to 10 V bits 16")[0].channels[0]
  expect setpoint.nearest_code(coil.idle.level) == 32_768
  expect coil.scale.setpoint(fraction.whole(-10)).level == 0
  expect coil.scale.setpoint(fraction.whole(10)).level == 65_535_000_000
  expect coil.scale.label(coil.idle) == "0 V"
}

test "a tolerance is rounded down to a level, and is at most the whole range" {
  scale = devices(card + "analog c on card range -3 V to 6 V bits 2")[0].channels[0].scale
  (volts, levels) = each((2, 666_666), (3, 1_000_000), (9, 3_000_000), (1 << 62, 3_000_000))
  written = expression.constant(quantity.with_unit(fraction.whole(volts), "V"), 1)
  expect scale.accuracy(tolerance.resolve(:lone(written), scale.range().unit, Map()))
    == :in_levels(levels)
}

test "a value that's only just wrong is quoted in full" {
  expect refusal(
    () => devices(card + "analog c on card range 0 V to 10 V bits 8 idle 10.0000000001 V")
  ) == "2: 10.0000000001 V is outside the channel's range, 0 V to 10 V"
  expect refusal(() => devices("device d clock 1 Hz rows 2.0000000001"))
    == "1: expected a whole number of rows above zero, but found 2.0000000001"
}

test "impossible devices are explained" {
  expect refusal(() => devices("device d clock 0 Hz rows 9"))
    == "1: expected a frequency or a period above zero, but found 0 Hz"
  expect refusal(() => devices("device d clock 1 Hz rows 2.5"))
    == "1: expected a whole number of rows above zero, but found 2.5"
  expect refusal(() => devices("device d clock 1 Hz rows 9 delay -1 ms"))
    == "1: a delay can't be negative"
}

test "impossible channels are explained" {
  analog = card + "analog c on card "
  expect refusal(() => devices("digital c on crad")) == "1: there's no device called `crad`"
  expect refusal(() => devices(card + "digital c on card idle 1"))
    == "2: expected on or off, but found 1"
  expect refusal(() => devices(analog + "range 0 V to 1 V bits 33"))
    == "2: expected from 1 to 32 bits, but found 33"
  expect refusal(() => devices(analog + "range 0 V to 1 A bits 8"))
    == "2: expected a value in V, but found 1 A"
  expect refusal(() => devices(analog + "range 1 V to 1 V bits 8"))
    == "2: a range has to run from low to high"
  expect refusal(() => devices(analog + "range 1 V to 2 V bits 8"))
    == "2: the range leaves out zero, so the channel needs an `idle` value"
  expect refusal(() => devices(analog + "range 1 V to 2 V bits 8 idle 2.001 V"))
    == "2: 2.001 V is outside the channel's range, 1 V to 2 V"
}
