// The scale of a channel with no calibration, whose codes are evenly spaced.
import ./exact { Ratio }
import ./fraction { Fraction }
import ./ramp { Accuracy }
import ./range { Range }
import ./response
import ./setpoint { Code, Level, Setpoint, levels_per_code }
import ./tolerance { Tolerance }

// Code 0 outputs the bottom of the range, and `top_code` the top.
pub data EvenScale { range: Range, top_code: Code } where top_code > 0

pub fn digital() -> EvenScale {
  range = Range { unit: :state, low: fraction.whole(0), high: fraction.whole(1) }
  EvenScale { range, top_code: 1 }
}

// How many levels a difference of `amount` spans, before any rounding.
spec fn EvenScale.in_levels(self, amount: Ratio) -> Ratio { amount.over(@exact_level_size()) }

spec fn EvenScale.exact_level_size(self) -> Ratio {
  @width().over(exact.whole(@top_code * levels_per_code))
}

spec fn EvenScale.width(self) -> Ratio { @range.high.value().minus(@range.low.value()) }

pub spec fn EvenScale.is_level_of(self, level: Int, amount: Fraction) -> Bool {
  @in_levels(amount.value().minus(@range.low.value())).rounds_to(level)
}

pub fn EvenScale.level_of(self, amount: Fraction) -> Level {
  proved require @range.includes(amount)
  claim @is_level_of(result, amount)

  height = amount.sub(@range.low)
  levels = @count_levels(height)
  level: Level = levels.nearest() else panic("it's within the range")

  spec exact_height = amount.value().minus(@range.low.value())
  proof exact.equal_quotients(
    height.value(),
    exact_height,
    @exact_level_size(),
    @exact_level_size(),
  )
  proof exact.equals_round_alike(levels.value(), @in_levels(exact_height), level, level)
  level
}

pub spec fn EvenScale.is_accuracy_for(self, accuracy: Accuracy, stated: Tolerance) -> Bool {
  match accuracy {
    :in_levels(levels) => stated.share.top() == 0 and @is_rounded_down(levels, stated.amount)
    :in_outputs(allowed, outputs) =>
      identical(allowed, stated) and outputs.value.is_straight(@range.low, @range.high, @top_code)
  }
}

// It's never more than the amount. It's less by under a level, or else it's the whole range.
spec fn EvenScale.is_rounded_down(self, levels: Int, amount: Fraction) -> Bool {
  exact.whole(levels).is_at_most(@in_levels(amount.value()))
    and (@in_levels(amount.value()).rounds_down_to(levels) or levels == @top_code * levels_per_code)
}

pub fn EvenScale.accuracy(self, stated: Tolerance) -> Accuracy {
  claim @is_accuracy_for(result, stated)

  if stated.share.sign() == 0 { return :in_levels(@levels_within(stated.amount)) }
  :in_outputs(stated, Frozen.of(response.straight(@range.low, @range.high, @top_code)))
}

// Rounds down, so that a ramp is never allowed more than was stated.
fn EvenScale.levels_within(self, amount: Fraction) -> Level {
  require amount.sign() > 0
  claim @is_rounded_down(result, amount)

  // No output can be further from a curve than the whole range.
  width = @range.high.sub(@range.low)
  if width.is_below(amount) {
    proof exact.equals_compare_alike(width.value(), @width(), amount.value())
    proof exact.parts_fit(@width(), @top_code * levels_per_code, amount.value())
    return @top_code * levels_per_code
  }

  levels = @count_levels(amount)
  allowed = levels.floor() else panic("it's within the range")
  proof exact.equals_round_alike(levels.value(), @in_levels(amount.value()), allowed, allowed)
  allowed
}

// Where a value lies among the codes, with no rounding.
pub fn EvenScale.in_codes(self, amount: Fraction) -> Fraction {
  amount.sub(@range.low).div(@range.high.sub(@range.low)).mul(fraction.whole(@top_code))
}

// How far apart the codes' outputs are.
pub fn EvenScale.spacing(self) -> Fraction { @size_of(levels_per_code) }

// The roundest value that has the setpoint's level. A level is only a millionth of a code, so as a
// rule that's the value that was written, less any digits that make no difference to the channel.
pub fn EvenScale.label(self, target: Setpoint) -> Text {
  output = @range.low.add(@size_of(target.level))
  for exponent in reverse -18..12 {
    grain = fraction.power_of_ten(exponent)
    rounded = grain.mul(fraction.whole(output.div(grain).nearest() else break))
    if @range.has(rounded) and @level_of(rounded) == target.level {
      return "{@range.with_unit(rounded)}"
    }
  }

  @range.with_unit(output).rounded()
}

fn EvenScale.count_levels(self, amount: Fraction) -> Fraction {
  claim result.value().equals(@in_levels(amount.value()))

  size = @level_size()
  levels = amount.div(size)
  proof exact.equal_quotients(amount.value(), amount.value(), size.value(), @exact_level_size())
  proof exact.equals_chain(
    levels.value(),
    amount.value().over(size.value()),
    @in_levels(amount.value()),
  )
  levels
}

fn EvenScale.size_of(self, levels: Int) -> Fraction { @level_size().mul(fraction.whole(levels)) }

fn EvenScale.level_size(self) -> Fraction {
  claim result.value().equals(@exact_level_size())

  width = @range.high.sub(@range.low)
  levels = fraction.whole(@top_code * levels_per_code)
  size = width.div(levels)
  proof exact.equal_quotients(width.value(), @width(), levels.value(), levels.value())
  proof exact.equals_chain(size.value(), width.value().over(levels.value()), @exact_level_size())
  size
}
