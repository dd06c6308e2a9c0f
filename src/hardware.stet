// The devices and channels of one shot, with their expressions worked out and checked.
import ./calibration
import ./clock { DeviceClock }
import ./even_scale { EvenScale }
import ./exact
import ./experiment { Experiment }
import ./expression { Expression, Values }
import ./fraction { Fraction }
import ./problem { Citation, Problem }
import ./quantity { Quantity }
import ./range { Range }
import ./scale { Scale }
import ./setpoint { Level, Setpoint }

pub data Device {
  name: Text,
  line: Int,
  clock: DeviceClock,
  capacity: Size,
  channels: List<Channel>,
}

// The delays are in seconds, and include the device's. An analog channel's two are the same.
pub type Channel {
  pub readonly name: Text,
  pub readonly scale: Scale,
  pub readonly idle: Setpoint,
  pub readonly on_delay: Fraction,
  pub readonly off_delay: Fraction,
}
  claim @scale.may_hold(@idle)

// Whether the device has all the channels that were put on it and no others, each with its delays.
pub spec fn Device.has_written_channels(self, written: Experiment, values: Values) -> Bool {
  (every channel in @channels { has_written_delays(channel, @name, written, values) })
    and every name, own in written.channels {
      if own.device == @name {
        any channel in @channels { channel.name == name }
      }
    }
}

// Whether the channel belongs to this device, and its delay in each direction is the device's plus
// its own for that direction.
spec fn has_written_delays(
  channel: Channel,
  device_name: Text,
  written: Experiment,
  values: Values,
) -> Bool {
  written.devices.get(device_name) is some(device)
    and written.channels.get(channel.name) is some(own)
    and own.device == device_name
    and device.delay.amount(values, :duration) returns device_delay
    and adds_delays(channel, device_delay, own, values)
}

spec fn adds_delays(
  channel: Channel,
  device_delay: Fraction,
  own: experiment.Channel,
  values: Values,
) -> Bool {
  is_total_delay(channel.on_delay, device_delay, own.on_delay, values)
    and is_total_delay(channel.off_delay, device_delay, own.off_delay, values)
}

spec fn is_total_delay(
  total: Fraction,
  device_delay: Fraction,
  own: Expression,
  values: Values,
) -> Bool {
  opaque
  own.amount(values, :duration) returns delay
    and total.value().equals(device_delay.value().plus(delay.value()))
}

pub spec fn Device.has_written_clock_and_rows(self, written: Experiment, values: Values) -> Bool {
  opaque
  written.devices.get(@name) is some(device)
    and is_written_clock(@clock, device.clock, values)
    and is_written_count(@capacity, device.rows, values)
}

spec fn is_written_clock(ticking: DeviceClock, written: Expression, values: Values) -> Bool {
  opaque
  written.evaluate(values) returns stated
    and if stated.unit is :duration {
      ticking.hertz.value().times(stated.amount.value()).equals(exact.whole(1))
    } else {
      stated.unit == :named("Hz") and identical(ticking.hertz, stated.amount)
    }
}

spec fn is_written_count(number: Int, written: Expression, values: Values) -> Bool {
  opaque
  written.evaluate(values) returns stated
    and stated.unit is :plain
    and stated.amount.is_ratio(number, 1)
}

pub fn resolve(written: Experiment, values: Values) -> List<Device> {
  claim if succeeds {
    every device in result { device.has_written_clock_and_rows(written, values) }
  }

  claim if succeeds {
    every device in result { device.has_written_channels(written, values) }
  }

  claim if succeeds {
    every _, channel in written.channels {
      any device in result { device.name == channel.device }
    }
  }

  for _, channel in written.channels {
    if not written.devices.has(channel.device) {
      fail problem.at(channel.line, "there's no device called `{channel.device}`")
    }
  }

  var devices = List<Device>()
  for name, device in written.devices {
    devices.push(resolve_device(name, device, written, values))
  }

  devices
}

fn resolve_device(
  name: Text,
  device: experiment.Device,
  written: Experiment,
  values: Values,
) -> Device {
  proved require written.devices.get(name) is some(named) and identical(named, device)
  claim if succeeds {
    result.name == name and result.has_written_channels(written, values)
  }

  claim if succeeds { result.has_written_clock_and_rows(written, values) }

  delay = resolve_delay(device.delay, values)
  var channels = List<Channel>()
  for channel_name, channel in written.channels {
    if channel.device == name {
      points: [experiment.Measurement] = written.calibrations.get(channel_name) else []
      channels.push(resolve_channel(channel_name, channel, points, delay, values))
    }
  }

  Device {
    name,
    line: device.line,
    clock: resolve_clock(device.clock, values),
    capacity: count(device.rows, values, Size.largest(), "a whole number of rows above zero"),
    channels,
  }
}

fn resolve_clock(written: Expression, values: Values) -> DeviceClock {
  claim if succeeds { is_written_clock(result, written, values) }

  value = written.evaluate(values)
  if value.amount.sign() > 0 {
    if value.unit == :named("Hz") { return DeviceClock { hertz: value.amount } }
    if value.unit is :duration {
      return DeviceClock { hertz: fraction.whole(1).div(value.amount) }
    }
  }

  fail written.mismatch("a frequency or a period above zero", value)
}

fn resolve_delay(written: Expression, values: Values) -> Fraction {
  claim if succeeds {
    written.amount(values, :duration) returns stated
      and identical(result, stated)
      and result.top() >= 0
  }

  seconds = written.amount(values, :duration)
  if seconds.sign() < 0 { fail problem.at(written.line, "a delay can't be negative") }
  seconds
}

fn count(written: Expression, values: Values, most: Size, wanted: Str) -> Size {
  claim if succeeds { is_written_count(result, written, values) }

  value = written.evaluate(values)
  number = value.amount.floor() else fail written.mismatch(wanted, value)
  is_whole = value == Quantity { amount: fraction.whole(number), unit: :plain }
  if is_whole and 1 <= number <= most { number } else { fail written.mismatch(wanted, value) }
}

fn resolve_channel(
  name: Str,
  written: experiment.Channel,
  points: [experiment.Measurement],
  device_delay: Fraction,
  values: Values,
) -> Channel {
  claim if succeeds {
    result.name == name and adds_delays(result, device_delay, written, values)
  }

  drives = resolve_scale(written.signal, values)
  (scale, range_name): (Scale, Str) = if points.is_empty() {
    (:even(drives), "range")
  } else {
    (calibration.apply(drives, points, values), "calibrated range")
  }

  Channel {
    name,
    scale,
    idle: resolve_idle(written, scale, range_name, values),
    on_delay: add_delay(device_delay, written.on_delay, values),
    off_delay: add_delay(device_delay, written.off_delay, values),
  }
}

fn resolve_idle(
  written: experiment.Channel,
  scale: Scale,
  range_name: Str,
  values: Values,
) -> Setpoint {
  claim if succeeds { scale.may_hold(result) }

  if written.idle is some(value) { return scale.evaluate(value, values) }
  zero = fraction.whole(0)
  if scale.range().has(zero) { return scale.setpoint(zero) }
  fail problem.at(
    written.line,
    "the {range_name} leaves out zero, so the channel needs an `idle` value",
  )
}

fn add_delay(device_delay: Fraction, own: Expression, values: Values) -> Fraction {
  claim if succeeds { is_total_delay(result, device_delay, own, values) }

  device_delay.add(resolve_delay(own, values))
}

fn resolve_scale(signal: experiment.Signal, values: Values) -> EvenScale {
  :analog(from, to, bits) = signal else return even_scale.digital()

  low = from.evaluate(values)
  if low.unit is :state | :moment { fail from.mismatch("the bottom of a range", low) }
  high = to.amount(values, low.unit)
  if not low.amount.is_below(high) {
    fail problem.at(to.line, "a range has to run from low to high")
  }

  top_code = (1 << count(bits, values, 32, "from 1 to 32 bits")) - 1
  EvenScale { range: Range { unit: low.unit, low: low.amount, high }, top_code }
}

// Whether the channel obeys any command within this time.
pub spec fn Channel.obeys_within(self, time: Fraction) -> Bool {
  @on_delay.is_at_most(time) and @off_delay.is_at_most(time)
}

// How long the channel takes to obey a command to go to this level.
pub fn Channel.delay_to(self, level: Level) -> read Fraction {
  if level == 0 { @off_delay } else { @on_delay }
}

pub fn Channel.cannot_follow(self, line: Int, reason: Str) -> Problem {
  Problem {
    message: "`{@name}` can't follow this ramp within its tolerance",
    citations: [Citation { line, remark: reason }],
  }
}
