import ./expression { Expression, Values }
import ./fraction { Fraction }
import ./problem
import ./quantity { Quantity, Unit }

// A channel can be asked for any output from `low` to `high`.
pub data Range { unit: Unit, low: Fraction, high: Fraction } where low.is_below(high)

pub spec fn Range.includes(self, amount: Fraction) -> Bool {
  @low.value().is_at_most(amount.value()) and amount.value().is_at_most(@high.value())
}

pub fn Range.has(self, amount: Fraction) -> Bool {
  claim result == @includes(amount)

  not (amount.is_below(@low) or @high.is_below(amount))
}

// Fails unless the value is in the range.
pub fn Range.evaluate(self, written: Expression, values: Values) -> Fraction {
  claim if written.amount(values, @unit) returns stated {
    if @includes(stated) { succeeds and identical(result, stated) } else { fails }
  }

  claim if succeeds { @includes(result) }

  amount = written.amount(values, @unit)
  if @has(amount) { return amount }
  ends = "{@with_unit(@low)} to {@with_unit(@high)}"
  fail problem.at(written.line, "{@with_unit(amount)} is outside the channel's range, {ends}")
}

pub fn Range.with_unit(self, amount: Fraction) -> Quantity { Quantity { amount, unit: @unit } }
