// Numbers with units, so that volts can't be added to milliseconds.
import ./fraction { Fraction }

pub type Unit =
  | plain
  | duration     // in seconds
  | moment       // in seconds since the experiment's time zero
  | state        // 1 for on, and 0 for off
  | named(Text)  // without its prefix, such as V or Hz

pub data Quantity { amount: Fraction, unit: Unit }

pub table Operator | symbol: Str {
  add              | "+"
  subtract         | "-"
  multiply         | "*"
  divide           | "/"
}

table Prefix | symbol: Str | exponent: Int {
  tera       | "T"         | 12
  giga       | "G"         | 9
  mega       | "M"         | 6
  kilo       | "k"         | 3
  one        | ""          | 0
  milli      | "m"         | -3
  micro      | "u"         | -6
  nano       | "n"         | -9
  pico       | "p"         | -12
}

// Any other word, such as dBm, is a unit of its own.
const prefixed_units: List<Text> = ["s", "Hz", "V", "A", "W", "G", "T", "K"]

// Such as 2.5 and "ms".
pub fn with_unit(number: Fraction, written: Str) -> Quantity {
  for base in prefixed_units {
    symbol = written.strip_suffix(base) else continue
    prefix = Prefix.all.first_where(prefix => prefix.symbol == symbol) else continue
    amount = number.mul(fraction.power_of_ten(prefix.exponent))
    return Quantity { amount, unit: if base == "s" { :duration } else { :named(base) } }
  }

  Quantity { amount: number, unit: :named(written) }
}

pub fn duration(seconds: Fraction) -> Quantity { Quantity { amount: seconds, unit: :duration } }

pub fn moment(seconds: Fraction) -> Quantity { Quantity { amount: seconds, unit: :moment } }

pub fn state(is_on: Bool) -> Quantity {
  Quantity { amount: fraction.whole(if is_on { 1 } else { 0 }), unit: :state }
}

pub fn Unit.symbol(self) -> Text {
  match self {
    :plain | :state => ""
    :duration | :moment => "s"
    :named(name) => name
  }
}

pub fn Unit.describe(self) -> Text {
  match self {
    :plain => "a plain number"
    :duration => "a duration"
    :moment => "a moment"
    :state => "on or off"
    :named(name) => "a value in {name}"
  }
}

// Returns none if the operation makes no sense.
fn result_unit(left: Unit, operator: Operator, right: Unit) -> Unit? {
  // Expression.is_moment relies on this.
  claim if result is some(unit) {
    (unit is :moment) == ((left is :moment) != (right is :moment))
  }

  match (left, operator, right) {
    (:moment, :add | :subtract, :duration) | (:duration, :add, :moment) => :moment
    (:moment, :subtract, :moment) => :duration
    (:moment | :state, _, _) | (_, _, :moment | :state) => none
    (_, :add | :subtract, _) if left == right => left
    (_, :multiply | :divide, :plain) => left
    (:plain, :multiply, _) => right
    (_, :divide, _) if left == right => :plain
    else => none
  }
}

pub data Meaningless { reason: Text }

pub fn Quantity.apply(self, operator: Operator, other: Quantity) -> Quantity {
  unit = result_unit(@unit, operator, other.unit) else {
    operands = "{@unit.describe()} and {other.unit.describe()}"
    fail Meaningless { reason: "`{operator.symbol}` can't join {operands}" }
  }

  amount = match operator {
    :add => @amount.add(other.amount)
    :subtract => @amount.sub(other.amount)
    :multiply => @amount.mul(other.amount)
    :divide if other.amount.sign() == 0 => fail Meaningless { reason: "division by zero" }
    :divide => @amount.div(other.amount)
  }

  Quantity { amount, unit }
}

const rounded_places = 9

// It has all of its digits, unless they repeat forever, so that a fine scan's values look
// different.
pub Quantity is Shown {
  fn text(self) -> Text {
    @spell(number => number.decimal(number.places_before_repeating() + rounded_places))
  }
}

// For a figure that only gives a sense of scale.
pub fn Quantity.rounded(self) -> Text { @spell(number => number.decimal(rounded_places)) }

fn Quantity.spell(self, digits: fn(Fraction) -> Text) -> Text {
  match @unit {
    :plain => digits(@amount)
    :duration | :moment => with_prefix(@amount, "s", :one, digits)
    :state => if @amount.sign() == 0 { "off" } else { "on" }
    :named(name) if prefixed_units.has(name) => with_prefix(@amount, name, :tera, digits)
    :named(name) => "{digits(@amount)} {name}"
  }
}

fn with_prefix(amount: Fraction, base: Str, largest: Prefix, digits: fn(Fraction) -> Text) -> Text {
  if amount.sign() == 0 { return "0 {base}" }

  prefix = Prefix.all[Int(largest)..].first_where(prefix => {
    not amount.abs().is_below(fraction.power_of_ten(prefix.exponent))
  }) else Prefix.pico

  "{digits(amount.mul(fraction.power_of_ten(-prefix.exponent)))} {prefix.symbol}{base}"
}
