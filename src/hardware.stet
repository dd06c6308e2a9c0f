// The devices and channels of one shot, with their expressions worked out and checked.
import ./calibration
import ./clock { DeviceClock }
import ./exact { Ratio }
import ./experiment { Experiment }
import ./expression { Expression, Values }
import ./fraction { Fraction }
import ./problem { Citation, Problem }
import ./quantity { Quantity, Unit }
import ./ramp { Accuracy }
import ./response { Response }
import ./setpoint { Code, Level, Setpoint }
import ./tolerance { Tolerance }

pub data Device {
  name: Text,
  line: Int,
  clock: DeviceClock,
  capacity: Size,
  channels: List<Channel>,
}

// The delays are in seconds, and include the device's. An analog channel's two are the same.
pub type Channel {
  pub readonly name: Text,
  pub readonly scale: Scale,
  pub readonly idle: Setpoint,
  pub readonly on_delay: Fraction,
  pub readonly off_delay: Fraction,
}
  claim @scale.may_hold(@idle)

// A channel can be asked for any output from `low` to `high`. Unless it's calibrated, code 0
// outputs `low`, and `top_code` outputs `high`. A digital channel has just those two codes.
pub data Scale {
  unit: Unit,
  low: Fraction,
  high: Fraction,
  top_code: Code,
  calibration: Frozen<Response>? = none,
} where low.is_below(high) and top_code > 0

// Whether the device has all the channels that were put on it and no others, each with its delays.
pub spec fn Device.has_written_channels(self, written: Experiment, values: Values) -> Bool {
  (every channel in @channels { has_written_delays(channel, @name, written, values) })
    and every name, own in written.channels {
      if own.device == @name {
        any channel in @channels { channel.name == name }
      }
    }
}

// Whether the channel belongs to this device, and its delay in each direction is the device's plus
// its own for that direction.
spec fn has_written_delays(
  channel: Channel,
  device_name: Text,
  written: Experiment,
  values: Values,
) -> Bool {
  written.devices.get(device_name) is some(device)
    and written.channels.get(channel.name) is some(own)
    and own.device == device_name
    and device.delay.amount(values, :duration) returns device_delay
    and adds_delays(channel, device_delay, own, values)
}

spec fn adds_delays(
  channel: Channel,
  device_delay: Fraction,
  own: experiment.Channel,
  values: Values,
) -> Bool {
  is_total_delay(channel.on_delay, device_delay, own.on_delay, values)
    and is_total_delay(channel.off_delay, device_delay, own.off_delay, values)
}

spec fn is_total_delay(
  total: Fraction,
  device_delay: Fraction,
  own: Expression,
  values: Values,
) -> Bool {
  opaque
  own.amount(values, :duration) returns delay
    and total.value().equals(device_delay.value().plus(delay.value()))
}

pub spec fn Device.has_written_clock_and_rows(self, written: Experiment, values: Values) -> Bool {
  opaque
  written.devices.get(@name) is some(device)
    and is_written_clock(@clock, device.clock, values)
    and is_written_count(@capacity, device.rows, values)
}

spec fn is_written_clock(ticking: DeviceClock, written: Expression, values: Values) -> Bool {
  opaque
  written.evaluate(values) returns stated
    and if stated.unit is :duration {
      ticking.hertz.value().times(stated.amount.value()).equals(exact.whole(1))
    } else {
      stated.unit == :named("Hz") and identical(ticking.hertz, stated.amount)
    }
}

spec fn is_written_count(number: Int, written: Expression, values: Values) -> Bool {
  opaque
  written.evaluate(values) returns stated
    and stated.unit is :plain
    and stated.amount.is_ratio(number, 1)
}

pub fn resolve(written: Experiment, values: Values) -> List<Device> {
  claim if succeeds {
    every device in result { device.has_written_clock_and_rows(written, values) }
  }

  claim if succeeds {
    every device in result { device.has_written_channels(written, values) }
  }

  claim if succeeds {
    every _, channel in written.channels {
      any device in result { device.name == channel.device }
    }
  }

  for _, channel in written.channels {
    if not written.devices.has(channel.device) {
      fail problem.at(channel.line, "there's no device called `{channel.device}`")
    }
  }

  var devices = List<Device>()
  for name, device in written.devices {
    devices.push(resolve_device(name, device, written, values))
  }

  devices
}

fn resolve_device(
  name: Text,
  device: experiment.Device,
  written: Experiment,
  values: Values,
) -> Device {
  proved require written.devices.get(name) is some(named) and identical(named, device)
  claim if succeeds {
    result.name == name and result.has_written_channels(written, values)
  }

  claim if succeeds { result.has_written_clock_and_rows(written, values) }

  delay = resolve_delay(device.delay, values)
  var channels = List<Channel>()
  for channel_name, channel in written.channels {
    if channel.device == name {
      points: [experiment.Measurement] = written.calibrations.get(channel_name) else []
      channels.push(resolve_channel(channel_name, channel, points, delay, values))
    }
  }

  Device {
    name,
    line: device.line,
    clock: resolve_clock(device.clock, values),
    capacity: count(device.rows, values, Size.largest(), "a whole number of rows above zero"),
    channels,
  }
}

fn resolve_clock(written: Expression, values: Values) -> DeviceClock {
  claim if succeeds { is_written_clock(result, written, values) }

  value = written.evaluate(values)
  if value.amount.sign() > 0 {
    if value.unit == :named("Hz") { return DeviceClock { hertz: value.amount } }
    if value.unit is :duration {
      return DeviceClock { hertz: fraction.whole(1).div(value.amount) }
    }
  }

  fail written.mismatch("a frequency or a period above zero", value)
}

fn resolve_delay(written: Expression, values: Values) -> Fraction {
  claim if succeeds {
    written.amount(values, :duration) returns stated
      and identical(result, stated)
      and result.top() >= 0
  }

  seconds = written.amount(values, :duration)
  if seconds.sign() < 0 { fail problem.at(written.line, "a delay can't be negative") }
  seconds
}

fn count(written: Expression, values: Values, most: Size, wanted: Str) -> Size {
  claim if succeeds { is_written_count(result, written, values) }

  value = written.evaluate(values)
  number = value.amount.floor() else fail written.mismatch(wanted, value)
  is_whole = value == Quantity { amount: fraction.whole(number), unit: :plain }
  if is_whole and 1 <= number <= most { number } else { fail written.mismatch(wanted, value) }
}

fn resolve_channel(
  name: Str,
  written: experiment.Channel,
  points: [experiment.Measurement],
  device_delay: Fraction,
  values: Values,
) -> Channel {
  claim if succeeds {
    result.name == name and adds_delays(result, device_delay, written, values)
  }

  drives = resolve_scale(written.signal, values)
  scale = if points.is_empty() { drives } else { calibration.apply(drives, points, values) }
  Channel {
    name,
    scale,
    idle: resolve_idle(written, scale, values),
    on_delay: add_delay(device_delay, written.on_delay, values),
    off_delay: add_delay(device_delay, written.off_delay, values),
  }
}

fn resolve_idle(written: experiment.Channel, scale: Scale, values: Values) -> Setpoint {
  claim if succeeds { scale.may_hold(result) }

  if written.idle is some(value) { return scale.evaluate(value, values) }
  range = if scale.calibration is none { "range" } else { "calibrated range" }
  scale.setpoint(fraction.whole(0)) else fail problem.at(
    written.line,
    "the {range} leaves out zero, so the channel needs an `idle` value",
  )
}

fn add_delay(device_delay: Fraction, own: Expression, values: Values) -> Fraction {
  claim if succeeds { is_total_delay(result, device_delay, own, values) }

  device_delay.add(resolve_delay(own, values))
}

fn resolve_scale(signal: experiment.Signal, values: Values) -> Scale {
  :analog(from, to, bits) = signal
    else return Scale { unit: :state, low: fraction.whole(0), high: fraction.whole(1), top_code: 1 }

  low = from.evaluate(values)
  if low.unit is :state | :moment { fail from.mismatch("the bottom of a range", low) }
  high = to.amount(values, low.unit)
  if not low.amount.is_below(high) {
    fail problem.at(to.line, "a range has to run from low to high")
  }

  top_code = (1 << count(bits, values, 32, "from 1 to 32 bits")) - 1
  Scale { unit: low.unit, low: low.amount, high, top_code }
}

// Whether the channel obeys any command within this time.
pub spec fn Channel.obeys_within(self, time: Fraction) -> Bool {
  @on_delay.is_at_most(time) and @off_delay.is_at_most(time)
}

// How long the channel takes to obey a command to go to this level.
pub fn Channel.delay_to(self, level: Level) -> read Fraction {
  if level == 0 { @off_delay } else { @on_delay }
}

pub fn Channel.cannot_follow(self, line: Int, reason: Str) -> Problem {
  Problem {
    message: "`{@name}` can't follow this ramp within its tolerance",
    citations: [Citation { line, remark: reason }],
  }
}

// How many levels a difference of `amount` spans, before any rounding.
pub spec fn Scale.in_levels(self, amount: Ratio) -> Ratio { amount.over(@exact_level_size()) }

spec fn Scale.exact_level_size(self) -> Ratio {
  @width().over(exact.whole(@top_code * setpoint.levels_per_code))
}

spec fn Scale.width(self) -> Ratio { @high.value().minus(@low.value()) }

spec fn Scale.includes(self, amount: Fraction) -> Bool {
  @low.value().is_at_most(amount.value()) and amount.value().is_at_most(@high.value())
}

pub spec fn Scale.is_level_of(self, level: Int, amount: Fraction) -> Bool {
  @includes(amount) and match @calibration {
    some(outputs) => level % setpoint.levels_per_code == 0
      and outputs.value.is_nearest(level / setpoint.levels_per_code, amount.value())
    none => @in_levels(amount.value().minus(@low.value())).rounds_to(level)
  }
}

// A calibrated channel may only be driven within what was measured.
pub spec fn Scale.may_use(self, code: Code) -> Bool {
  if @calibration is some(outputs) { outputs.value.uses(code) }
}

pub spec fn Scale.may_hold(self, target: Setpoint) -> Bool {
  opaque
  @may_use(setpoint.nearest_code(target.level))
}

// Whether the ramp's steps are chosen by the channel's own calibration, if it has one.
pub spec fn Scale.may_follow(self, accuracy: Accuracy) -> Bool {
  opaque
  if @calibration is some(own) {
    accuracy is :in_outputs(_, outputs) and identical(outputs, own)
  }
}

// Fails unless the channel can output the value.
pub fn Scale.evaluate(self, written: Expression, values: Values) -> Setpoint {
  claim if written.amount(values, @unit) returns stated {
    if @includes(stated) {
      succeeds and identical(result.output, stated) and @is_level_of(result.level, stated)
    } else {
      fails
    }
  }

  claim if succeeds { @may_hold(result) }

  amount = written.amount(values, @unit)
  @setpoint(amount) else {
    range = "{@with_unit(@low)} to {@with_unit(@high)}"
    fail problem.at(written.line, "{@with_unit(amount)} is outside the channel's range, {range}")
  }
}

fn Scale.setpoint(self, output: Fraction) -> Setpoint? {
  claim if result is some(target) { @may_hold(target) }

  setpoint.new(output, try @level_of(output))
}

fn Scale.level_of(self, amount: Fraction) -> Level? {
  claim match result {
    some(level) => @is_level_of(level, amount)
    none => not @includes(amount)
  }

  if amount.is_below(@low) or @high.is_below(amount) { return none }
  if @calibration is some(outputs) {
    return outputs.value.nearest(amount) * setpoint.levels_per_code
  }

  height = amount.sub(@low)
  levels = @count_levels(height)
  level: Level = levels.nearest() else panic("it's within the range")

  spec exact_height = amount.value().minus(@low.value())
  proof exact.equal_quotients(
    height.value(),
    exact_height,
    @exact_level_size(),
    @exact_level_size(),
  )
  proof exact.equals_round_alike(levels.value(), @in_levels(exact_height), level, level)
  level
}

pub spec fn Scale.is_accuracy_for(self, accuracy: Accuracy, stated: Tolerance) -> Bool {
  match accuracy {
    :in_levels(levels) =>
      @calibration is none and stated.share.top() == 0 and @is_rounded_down(levels, stated.amount)
    :in_outputs(allowed, outputs) => identical(allowed, stated) and match @calibration {
      some(measured) => identical(outputs, measured)
      none => outputs.value.is_straight(@low, @high, @top_code)
    }
  }
}

// It's never more than the amount. It's less by under a level, or else it's the whole range.
spec fn Scale.is_rounded_down(self, levels: Int, amount: Fraction) -> Bool {
  exact.whole(levels).is_at_most(@in_levels(amount.value()))
    and (@in_levels(amount.value()).rounds_down_to(levels)
      or levels == @top_code * setpoint.levels_per_code)
}

pub fn Scale.accuracy(self, stated: Tolerance) -> Accuracy {
  claim @is_accuracy_for(result, stated) and @may_follow(result)

  if @calibration is some(outputs) { return :in_outputs(stated, outputs) }
  if stated.share.sign() == 0 { return :in_levels(@levels_within(stated.amount)) }
  :in_outputs(stated, Frozen.of(response.straight(@low, @high, @top_code)))
}

// Rounds down, so that a ramp is never allowed more than was stated.
fn Scale.levels_within(self, amount: Fraction) -> Level {
  require amount.sign() > 0
  claim @is_rounded_down(result, amount)

  // No output can be further from a curve than the whole range.
  width = @high.sub(@low)
  if width.is_below(amount) {
    proof exact.equals_compare_alike(width.value(), @width(), amount.value())
    proof exact.parts_fit(@width(), @top_code * setpoint.levels_per_code, amount.value())
    return @top_code * setpoint.levels_per_code
  }

  levels = @count_levels(amount)
  allowed = levels.floor() else panic("it's within the range")
  proof exact.equals_round_alike(levels.value(), @in_levels(amount.value()), allowed, allowed)
  allowed
}

// Where a value lies among an uncalibrated channel's codes, with no rounding.
pub fn Scale.in_codes(self, amount: Fraction) -> Fraction {
  amount.sub(@low).div(@high.sub(@low)).mul(fraction.whole(@top_code))
}

fn Scale.count_levels(self, amount: Fraction) -> Fraction {
  claim result.value().equals(@in_levels(amount.value()))

  size = @level_size()
  levels = amount.div(size)
  proof exact.equal_quotients(amount.value(), amount.value(), size.value(), @exact_level_size())
  proof exact.equals_chain(
    levels.value(),
    amount.value().over(size.value()),
    @in_levels(amount.value()),
  )
  levels
}

pub fn Scale.label(self, target: Setpoint) -> Text {
  if @calibration is none {
    @roundest_value_at(target.level)
  } else {
    "{@with_unit(target.output)}"
  }
}

// As a rule, that's the one that was written.
fn Scale.roundest_value_at(self, level: Level) -> Text {
  exact = @low.add(@size_of(level).amount)
  for exponent in reverse -18..12 {
    grain = fraction.power_of_ten(exponent)
    rounded = grain.mul(fraction.whole(exact.div(grain).nearest() else break))
    if @level_of(rounded) == level { return "{@with_unit(rounded)}" }
  }

  @with_unit(exact).rounded()
}

// How far apart the codes' outputs are near this one, or none if there's only one code to use.
pub fn Scale.spacing_at(self, output: Fraction) -> Quantity? {
  outputs = @calibration else return @size_of(setpoint.levels_per_code)
  @with_unit(try outputs.value.spacing_at(output))
}

// The size of a difference of this many levels.
fn Scale.size_of(self, levels: Int) -> Quantity {
  @with_unit(@level_size().mul(fraction.whole(levels)))
}

fn Scale.level_size(self) -> Fraction {
  claim result.value().equals(@exact_level_size())

  width = @high.sub(@low)
  levels = fraction.whole(@top_code * setpoint.levels_per_code)
  size = width.div(levels)
  proof exact.equal_quotients(width.value(), @width(), levels.value(), levels.value())
  proof exact.equals_chain(size.value(), width.value().over(levels.value()), @exact_level_size())
  size
}

pub fn Scale.with_unit(self, amount: Fraction) -> Quantity { Quantity { amount, unit: @unit } }
