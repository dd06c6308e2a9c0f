// The devices and channels of one shot, with their expressions worked out and checked.
import ./clock { DeviceClock }
import ./experiment { Experiment }
import ./expression { Expression, Values }
import ./fraction { Fraction }
import ./problem
import ./quantity { Quantity, Unit }
import ./ramp { Code, Level }

pub data Device {
  name: Text,
  line: Int,
  clock: DeviceClock,
  capacity: Size,
  channels: List<Channel>,
}

// The delays are in seconds, and include the device's. An analog channel's two are the same.
pub data Channel { name: Text, scale: Scale, idle: Level, on_delay: Fraction, off_delay: Fraction }

// Code 0 outputs `low`, and `top_code` outputs `high`. A digital channel has just those two codes.
pub data Scale { unit: Unit, low: Fraction, high: Fraction, top_code: Code }
  where low.is_below(high) and top_code > 0

pub fn resolve(written: Experiment, values: Values) -> List<Device> {
  for _, channel in written.channels {
    if not written.devices.has(channel.device) {
      fail problem.at(channel.line, "there's no device called `{channel.device}`")
    }
  }

  written.devices.map((name, device) => {
    delay = resolve_delay(device.delay, values)
    var channels = List<Channel>()
    for channel_name, channel in written.channels {
      if channel.device == name {
        channels.push(resolve_channel(channel_name, channel, delay, values))
      }
    }

    Device {
      name,
      line: device.line,
      clock: resolve_clock(device.clock, values),
      capacity: count(device.rows, values, Size.largest(), "a whole number of rows above zero"),
      channels,
    }
  })
}

fn resolve_clock(written: Expression, values: Values) -> DeviceClock {
  value = written.evaluate(values)
  if value.amount.sign() > 0 {
    if value.unit == :named("Hz") { return DeviceClock { hertz: value.amount } }
    if value.unit is :duration {
      return DeviceClock { hertz: fraction.whole(1).div(value.amount) }
    }
  }

  fail written.mismatch("a frequency or a period above zero", value)
}

fn resolve_delay(written: Expression, values: Values) -> Fraction {
  seconds = written.amount(values, :duration)
  if seconds.sign() < 0 { fail problem.at(written.line, "a delay can't be negative") }
  seconds
}

fn count(written: Expression, values: Values, most: Size, wanted: Str) -> Size {
  value = written.evaluate(values)
  number = value.amount.floor() else fail written.mismatch(wanted, value)
  is_whole = value == Quantity { amount: fraction.whole(number), unit: :plain }
  if is_whole and 1 <= number <= most { number } else { fail written.mismatch(wanted, value) }
}

fn resolve_channel(
  name: Str,
  written: experiment.Channel,
  device_delay: Fraction,
  values: Values,
) -> Channel {
  scale = resolve_scale(written.signal, values)
  idle = match written.idle {
    some(value) => scale.evaluate(value, values)
    none => scale.level_of(fraction.whole(0)) else fail problem.at(
      written.line,
      "the range leaves out zero, so the channel needs an `idle` value",
    )
  }

  Channel {
    name,
    scale,
    idle,
    on_delay: device_delay.add(resolve_delay(written.on_delay, values)),
    off_delay: device_delay.add(resolve_delay(written.off_delay, values)),
  }
}

fn resolve_scale(signal: experiment.Signal, values: Values) -> Scale {
  :analog(from, to, bits) = signal
    else return Scale { unit: :state, low: fraction.whole(0), high: fraction.whole(1), top_code: 1 }

  low = from.evaluate(values)
  if low.unit is :state | :moment { fail from.mismatch("the bottom of a range", low) }
  high = to.amount(values, low.unit)
  if not low.amount.is_below(high) {
    fail problem.at(to.line, "a range has to run from low to high")
  }

  top_code = (1 << count(bits, values, 32, "from 1 to 32 bits")) - 1
  Scale { unit: low.unit, low: low.amount, high, top_code }
}

// How long the channel takes to obey a command to go to this level.
pub fn Channel.delay_to(self, level: Level) -> read Fraction {
  if level == 0 { @off_delay } else { @on_delay }
}

// Fails unless the channel can output the value.
pub fn Scale.evaluate(self, written: Expression, values: Values) -> Level {
  amount = written.amount(values, @unit)
  @level_of(amount) else {
    range = "{@with_unit(@low)} to {@with_unit(@high)}"
    fail problem.at(written.line, "{@with_unit(amount)} is outside the channel's range, {range}")
  }
}

fn Scale.level_of(self, amount: Fraction) -> Level? {
  if amount.is_below(@low) or @high.is_below(amount) { return none }
  level: Level = amount.sub(@low).div(@level_size()).nearest() else panic("it's within the range")
  level
}

// Rounds down, so that a ramp is never allowed more than was stated.
pub fn Scale.tolerance(self, written: Expression, values: Values) -> Level {
  amount = written.amount(values, @unit)
  if amount.sign() <= 0 {
    fail problem.at(written.line, "a tolerance has to be above zero")
  }

  // No output can be further from a curve than the whole range.
  if @high.sub(@low).is_below(amount) { return @top_code * ramp.levels_per_code }
  amount.div(@level_size()).floor() else panic("it's within the range")
}

// The roundest value that has this level, which is as a rule the one that was written.
pub fn Scale.label(self, level: Level) -> Text {
  exact = @low.add(@size_of(level).amount)
  for exponent in reverse -18..12 {
    grain = fraction.power_of_ten(exponent)
    rounded = grain.mul(fraction.whole(exact.div(grain).nearest() else break))
    if @level_of(rounded) == level { return "{@with_unit(rounded)}" }
  }

  "{@with_unit(exact)}"
}

// The size of a difference of this many levels.
pub fn Scale.size_of(self, levels: Int) -> Quantity {
  @with_unit(@level_size().mul(fraction.whole(levels)))
}

fn Scale.level_size(self) -> Fraction {
  @high.sub(@low).div(fraction.whole(@top_code * ramp.levels_per_code))
}

fn Scale.with_unit(self, amount: Fraction) -> Quantity { Quantity { amount, unit: @unit } }
