// How far a ramp's output may be from its curve.
part proofs/tolerance

import ./band { Band }
import ./exact { Ratio }
import ./experiment
import ./expression { Expression, Values }
import ./fraction { Fraction }
import ./problem
import ./quantity { Quantity, Unit }

// It allows a share of the curve's size or a fixed amount, whichever is greater. The one that
// wasn't stated is zero.
pub data Tolerance { share: Fraction, amount: Fraction }
  where share.sign() >= 0 and share.is_below(fraction.whole(1))

// Whether it allows `output` while the curve is at `ideal`.
pub spec fn Tolerance.allows(self, output: Ratio, ideal: Ratio) -> Bool {
  opaque
  miss = output.distance_to(ideal)
  output.bottom > 0
    and (miss.is_at_most(@amount.value()) or miss.is_at_most(@share.value().times(ideal.abs())))
}

spec fn is_percentage(stated: Quantity) -> Bool {
  stated.unit == :named("%") and 0 < stated.amount.top() < 100 * stated.amount.bottom()
}

spec fn is_share_for(share: Fraction, percentage: Quantity) -> Bool {
  share.is_ratio(percentage.amount.top(), 100 * percentage.amount.bottom())
}

// `unit` is that of the channel's values.
pub fn resolve(written: experiment.Tolerance, unit: Unit, values: Values) -> Tolerance {
  claim if written is :greater_of(percentage, amount)
      and percentage.evaluate(values) returns first
      and amount.amount(values, unit) returns second {
    succeeds == (is_percentage(first) and second.top() > 0)
      and if succeeds {
        is_share_for(result.share, first) and identical(result.amount, second)
      }
  }

  // A lone value in the channel's own unit is an amount, even if that unit is %.
  claim if written is :lone(value) and value.evaluate(values) returns stated {
    if stated.unit == unit {
      succeeds == (stated.amount.top() > 0)
        and if succeeds {
          result.share.top() == 0 and identical(result.amount, stated.amount)
        }
    } else {
      succeeds == is_percentage(stated)
        and if succeeds {
          is_share_for(result.share, stated) and result.amount.top() == 0
        }
    }
  }

  match written {
    :greater_of(percentage, amount) => Tolerance {
      share: resolve_share(percentage, values),
      amount: resolve_amount(amount, unit, values),
    }
    :lone(value) if is_percent(value.evaluate(values).unit) and not is_percent(unit) => Tolerance {
      share: resolve_share(value, values),
      amount: fraction.whole(0),
    }
    :lone(value) => Tolerance {
      share: fraction.whole(0),
      amount: resolve_amount(value, unit, values),
    }
  }
}

fn is_percent(unit: Unit) -> Bool { unit is :named("%") }

fn resolve_share(written: Expression, values: Values) -> Fraction {
  stated = written.evaluate(values)
  hundred = fraction.whole(100)
  if not (is_percent(stated.unit)
      and stated.amount.sign() > 0
      and stated.amount.is_below(hundred)) {
    fail written.mismatch("a percentage above 0 and below 100", stated)
  }

  stated.amount.div(hundred)
}

fn resolve_amount(written: Expression, unit: Unit, values: Values) -> Fraction {
  amount = written.amount(values, unit)
  if amount.sign() <= 0 {
    fail problem.at(written.line, "a tolerance has to be above zero")
  }

  amount
}

// Whether it allows no error at all somewhere on a curve between these two outputs.
pub fn Tolerance.vanishes_between(self, from: Fraction, to: Fraction) -> Bool {
  @amount.sign() == 0 and from.sign() * to.sign() <= 0
}

pub fn Tolerance.around(self, ideal: Fraction) -> Band {
  claim every output: Ratio { result.includes(output) == @allows(output, ideal.value()) }

  relative = @share.mul(ideal.abs())
  margin = if relative.is_below(@amount) { @amount } else { relative }
  allowed = band.centered(ideal, margin)
  prove every output: Ratio { allowed.includes(output) == @allows(output, ideal.value()) } by {
    if output.bottom > 0 {
      greater_margin_decides(self, ideal.value(), relative.value(), output)
    }
  }

  allowed
}
