// How a channel's outputs become levels and codes.
import ./exact { Ratio }
import ./expression { Expression, Values }
import ./fraction { Fraction }
import ./problem
import ./quantity { Quantity, Unit }
import ./ramp { Accuracy }
import ./response { Response }
import ./setpoint { Code, Level, Setpoint }
import ./tolerance { Tolerance }

// A channel can be asked for any output from `low` to `high`. Unless it's calibrated, code 0
// outputs `low`, and `top_code` outputs `high`. A digital channel has just those two codes.
pub data Scale {
  unit: Unit,
  low: Fraction,
  high: Fraction,
  top_code: Code,
  calibration: Frozen<Response>? = none,
} where low.is_below(high) and top_code > 0

// How many levels a difference of `amount` spans, before any rounding.
pub spec fn Scale.in_levels(self, amount: Ratio) -> Ratio { amount.over(@exact_level_size()) }

spec fn Scale.exact_level_size(self) -> Ratio {
  @width().over(exact.whole(@top_code * setpoint.levels_per_code))
}

spec fn Scale.width(self) -> Ratio { @high.value().minus(@low.value()) }

spec fn Scale.includes(self, amount: Fraction) -> Bool {
  @low.value().is_at_most(amount.value()) and amount.value().is_at_most(@high.value())
}

pub spec fn Scale.is_level_of(self, level: Int, amount: Fraction) -> Bool {
  @includes(amount) and match @calibration {
    some(outputs) => level % setpoint.levels_per_code == 0
      and outputs.value.is_nearest(level / setpoint.levels_per_code, amount.value())
    none => @in_levels(amount.value().minus(@low.value())).rounds_to(level)
  }
}

// A calibrated channel may only be driven within what was measured.
pub spec fn Scale.may_use(self, code: Code) -> Bool {
  if @calibration is some(outputs) { outputs.value.uses(code) }
}

pub spec fn Scale.may_hold(self, target: Setpoint) -> Bool {
  opaque
  @may_use(setpoint.nearest_code(target.level))
}

// Whether the ramp's steps are chosen by the channel's own calibration, if it has one.
pub spec fn Scale.may_follow(self, accuracy: Accuracy) -> Bool {
  opaque
  if @calibration is some(own) {
    accuracy is :in_outputs(_, outputs) and identical(outputs, own)
  }
}

// Fails unless the channel can output the value.
pub fn Scale.evaluate(self, written: Expression, values: Values) -> Setpoint {
  claim if written.amount(values, @unit) returns stated {
    if @includes(stated) {
      succeeds and identical(result.output, stated) and @is_level_of(result.level, stated)
    } else {
      fails
    }
  }

  claim if succeeds { @may_hold(result) }

  amount = written.amount(values, @unit)
  @setpoint(amount) else {
    range = "{@with_unit(@low)} to {@with_unit(@high)}"
    fail problem.at(written.line, "{@with_unit(amount)} is outside the channel's range, {range}")
  }
}

pub fn Scale.setpoint(self, output: Fraction) -> Setpoint? {
  claim if result is some(target) { @may_hold(target) }

  setpoint.new(output, try @level_of(output))
}

fn Scale.level_of(self, amount: Fraction) -> Level? {
  claim match result {
    some(level) => @is_level_of(level, amount)
    none => not @includes(amount)
  }

  if amount.is_below(@low) or @high.is_below(amount) { return none }
  if @calibration is some(outputs) {
    return outputs.value.nearest(amount) * setpoint.levels_per_code
  }

  height = amount.sub(@low)
  levels = @count_levels(height)
  level: Level = levels.nearest() else panic("it's within the range")

  spec exact_height = amount.value().minus(@low.value())
  proof exact.equal_quotients(
    height.value(),
    exact_height,
    @exact_level_size(),
    @exact_level_size(),
  )
  proof exact.equals_round_alike(levels.value(), @in_levels(exact_height), level, level)
  level
}

pub spec fn Scale.is_accuracy_for(self, accuracy: Accuracy, stated: Tolerance) -> Bool {
  match accuracy {
    :in_levels(levels) =>
      @calibration is none and stated.share.top() == 0 and @is_rounded_down(levels, stated.amount)
    :in_outputs(allowed, outputs) => identical(allowed, stated) and match @calibration {
      some(measured) => identical(outputs, measured)
      none => outputs.value.is_straight(@low, @high, @top_code)
    }
  }
}

// It's never more than the amount. It's less by under a level, or else it's the whole range.
spec fn Scale.is_rounded_down(self, levels: Int, amount: Fraction) -> Bool {
  exact.whole(levels).is_at_most(@in_levels(amount.value()))
    and (@in_levels(amount.value()).rounds_down_to(levels)
      or levels == @top_code * setpoint.levels_per_code)
}

pub fn Scale.accuracy(self, stated: Tolerance) -> Accuracy {
  claim @is_accuracy_for(result, stated) and @may_follow(result)

  if @calibration is some(outputs) { return :in_outputs(stated, outputs) }
  if stated.share.sign() == 0 { return :in_levels(@levels_within(stated.amount)) }
  :in_outputs(stated, Frozen.of(response.straight(@low, @high, @top_code)))
}

// Rounds down, so that a ramp is never allowed more than was stated.
fn Scale.levels_within(self, amount: Fraction) -> Level {
  require amount.sign() > 0
  claim @is_rounded_down(result, amount)

  // No output can be further from a curve than the whole range.
  width = @high.sub(@low)
  if width.is_below(amount) {
    proof exact.equals_compare_alike(width.value(), @width(), amount.value())
    proof exact.parts_fit(@width(), @top_code * setpoint.levels_per_code, amount.value())
    return @top_code * setpoint.levels_per_code
  }

  levels = @count_levels(amount)
  allowed = levels.floor() else panic("it's within the range")
  proof exact.equals_round_alike(levels.value(), @in_levels(amount.value()), allowed, allowed)
  allowed
}

// Where a value lies among an uncalibrated channel's codes, with no rounding.
pub fn Scale.in_codes(self, amount: Fraction) -> Fraction {
  amount.sub(@low).div(@high.sub(@low)).mul(fraction.whole(@top_code))
}

fn Scale.count_levels(self, amount: Fraction) -> Fraction {
  claim result.value().equals(@in_levels(amount.value()))

  size = @level_size()
  levels = amount.div(size)
  proof exact.equal_quotients(amount.value(), amount.value(), size.value(), @exact_level_size())
  proof exact.equals_chain(
    levels.value(),
    amount.value().over(size.value()),
    @in_levels(amount.value()),
  )
  levels
}

pub fn Scale.label(self, target: Setpoint) -> Text {
  if @calibration is none {
    @roundest_value_at(target.level)
  } else {
    "{@with_unit(target.output)}"
  }
}

// As a rule, that's the one that was written.
fn Scale.roundest_value_at(self, level: Level) -> Text {
  exact = @low.add(@size_of(level).amount)
  for exponent in reverse -18..12 {
    grain = fraction.power_of_ten(exponent)
    rounded = grain.mul(fraction.whole(exact.div(grain).nearest() else break))
    if @level_of(rounded) == level { return "{@with_unit(rounded)}" }
  }

  @with_unit(exact).rounded()
}

// How far apart the codes' outputs are near this one, or none if there's only one code to use.
pub fn Scale.spacing_at(self, output: Fraction) -> Quantity? {
  outputs = @calibration else return @size_of(setpoint.levels_per_code)
  @with_unit(try outputs.value.spacing_at(output))
}

// The size of a difference of this many levels.
fn Scale.size_of(self, levels: Int) -> Quantity {
  @with_unit(@level_size().mul(fraction.whole(levels)))
}

fn Scale.level_size(self) -> Fraction {
  claim result.value().equals(@exact_level_size())

  width = @high.sub(@low)
  levels = fraction.whole(@top_code * setpoint.levels_per_code)
  size = width.div(levels)
  proof exact.equal_quotients(width.value(), @width(), levels.value(), levels.value())
  proof exact.equals_chain(size.value(), width.value().over(levels.value()), @exact_level_size())
  size
}

pub fn Scale.with_unit(self, amount: Fraction) -> Quantity { Quantity { amount, unit: @unit } }
