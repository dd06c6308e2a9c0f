// How far a ramp's output may be from its curve.
import ./band { Band }
import ./experiment
import ./expression { Expression, Values }
import ./fraction { Fraction }
import ./problem
import ./quantity { Unit }

// It allows a share of the curve's size or a fixed amount, whichever is greater. The one that
// wasn't stated is zero.
pub data Tolerance { share: Fraction, amount: Fraction }

// `unit` is that of the channel's values.
pub fn resolve(written: experiment.Tolerance, unit: Unit, values: Values) -> Tolerance {
  match written {
    :greater_of(percentage, amount) => Tolerance {
      share: resolve_share(percentage, values),
      amount: resolve_amount(amount, unit, values),
    }
    :lone(value) if is_percent(value.evaluate(values).unit) and not is_percent(unit) => Tolerance {
      share: resolve_share(value, values),
      amount: fraction.whole(0),
    }
    :lone(value) => Tolerance {
      share: fraction.whole(0),
      amount: resolve_amount(value, unit, values),
    }
  }
}

fn is_percent(unit: Unit) -> Bool { unit is :named("%") }

fn resolve_share(written: Expression, values: Values) -> Fraction {
  stated = written.evaluate(values)
  hundred = fraction.whole(100)
  if not (is_percent(stated.unit)
      and stated.amount.sign() > 0
      and stated.amount.is_below(hundred)) {
    fail written.mismatch("a percentage above 0 and below 100", stated)
  }

  stated.amount.div(hundred)
}

fn resolve_amount(written: Expression, unit: Unit, values: Values) -> Fraction {
  amount = written.amount(values, unit)
  if amount.sign() <= 0 {
    fail problem.at(written.line, "a tolerance has to be above zero")
  }

  amount
}

// Whether it allows no error at all somewhere on a curve between these two outputs.
pub fn Tolerance.vanishes_between(self, from: Fraction, to: Fraction) -> Bool {
  @amount.sign() == 0 and from.sign() * to.sign() <= 0
}

// The outputs that are allowed while the curve is at `ideal`.
pub fn Tolerance.around(self, ideal: Fraction) -> Band {
  relative = @share.mul(ideal.abs())
  margin = if relative.is_below(@amount) { @amount } else { relative }
  Band { low: ideal.sub(margin), high: ideal.add(margin) }
}
