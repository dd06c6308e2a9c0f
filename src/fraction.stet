// Exact fractions of any size. Every time and value is worked out in these, so nothing is rounded
// until it becomes a tick or a code.
part proofs/fraction

import big { Integer }
import ./exact { Ratio }

// Always in lowest terms, so `==` compares values.
pub type Fraction { numerator: Integer, denominator: Integer }
  claim @denominator.value() > 0

pub spec fn Fraction.top(self) -> Int { @numerator.value() }
pub spec fn Fraction.bottom(self) -> Int { @denominator.value() }
pub spec fn Fraction.value(self) -> Ratio { Ratio { top: @top(), bottom: @bottom() } }

// Whether this is exactly top / bottom.
pub spec fn Fraction.is_ratio(self, top: Int, bottom: Int) -> Bool {
  @top() * bottom == top * @bottom()
}

pub spec fn Fraction.is_at_most(self, other: Fraction) -> Bool {
  opaque
  @value().is_at_most(other.value())
}

pub fn whole(number: Int) -> Fraction {
  claim result.top() == number and result.bottom() == 1

  Fraction { numerator: Integer.from_int(number), denominator: Integer.from_int(1) }
}

pub fn ratio(top: Int, bottom: Int) -> Fraction {
  require bottom > 0
  claim result.is_ratio(top, bottom)

  reduced(Integer.from_int(top), Integer.from_int(bottom))
}

pub fn power_of_ten(exponent: Int) -> Fraction {
  one = Integer.from_int(1)
  power = Fraction { numerator: Integer.from_int(10).pow(exponent.abs()), denominator: one }
  if exponent >= 0 { power } else { whole(1).div(power) }
}

// The float's exact value.
pub fn from_float(number: F64) -> Fraction {
  (mantissa, exponent) = number.frexp()
  digits = Integer.from_float(mantissa.ldexp(float_digits)) else panic("the float is finite")
  shift = exponent - float_digits
  reduced(digits.shl(max(shift, 0)), Integer.from_int(1).shl(max(-shift, 0)))
}

const float_digits = 53

fn reduced(top: Integer, bottom: Integer) -> Fraction {
  proved require bottom.value() > 0
  claim result.is_ratio(top.value(), bottom.value())

  divisor = top.magnitude.gcd(bottom.magnitude).to_integer()
  Fraction { numerator: divide_exactly(top, divisor), denominator: divide_exactly(bottom, divisor) }
}

fn divide_exactly(number: Integer, divisor: Integer) -> Integer {
  claim result.value() * divisor.value() == number.value()

  division = number.div_rem_floor(divisor) else panic("a common divisor isn't zero")
  if not division.remainder.is_zero() { panic("a common divisor leaves no remainder") }
  division.quotient
}

pub fn Fraction.add(self, other: Fraction) -> Fraction {
  claim result.is_ratio(
    @top() * other.bottom() + other.top() * @bottom(),
    @bottom() * other.bottom(),
  )

  top = @numerator.mul(other.denominator).add(other.numerator.mul(@denominator))
  reduced(top, @denominator.mul(other.denominator))
}

pub fn Fraction.sub(self, other: Fraction) -> Fraction {
  claim result.is_ratio(
    @top() * other.bottom() - other.top() * @bottom(),
    @bottom() * other.bottom(),
  )

  @add(other.neg())
}

pub fn Fraction.mul(self, other: Fraction) -> Fraction {
  claim result.is_ratio(@top() * other.top(), @bottom() * other.bottom())

  reduced(@numerator.mul(other.numerator), @denominator.mul(other.denominator))
}

pub fn Fraction.div(self, other: Fraction) -> Fraction {
  require other.sign() != 0
  claim result.is_ratio(@top() * other.bottom(), @bottom() * other.top())

  top = @numerator.mul(other.denominator)
  bottom = @denominator.mul(other.numerator)
  if other.sign() < 0 { reduced(top.neg(), bottom.neg()) } else { reduced(top, bottom) }
}

pub fn Fraction.neg(self) -> Fraction {
  claim result.top() == -@top() and result.bottom() == @bottom()

  Fraction { numerator: @numerator.neg(), denominator: @denominator }
}

pub fn Fraction.abs(self) -> Fraction {
  claim result.value() == @value().abs()

  if @sign() < 0 { @neg() } else { self }
}

pub fn Fraction.distance_to(self, other: Fraction) -> Fraction {
  claim result.value().equals(@value().distance_to(other.value()))

  difference = @sub(other)
  proof exact.equal_sizes(difference.value(), @value().minus(other.value()))
  difference.abs()
}

pub fn Fraction.sign(self) -> Int {
  claim result == if @top() < 0 { -1 } else if @top() == 0 { 0 } else { 1 }

  if @numerator.is_zero() { 0 } else if @numerator.negative { -1 } else { 1 }
}

pub fn Fraction.is_below(self, other: Fraction) -> Bool {
  claim result == (@top() * other.bottom() < other.top() * @bottom())
  claim result == not other.is_at_most(self)
  claim if result { @is_at_most(other) }

  @numerator.mul(other.denominator).compare(other.numerator.mul(@denominator)) < 0
}

pub const max_digits = 10_000
const least_too_long: big.Nat = big.Nat.from_u64(10).pow(max_digits)

// Whether it has more than `max_digits` digits above or below the bar.
pub fn Fraction.is_too_long(self) -> Bool {
  @numerator.magnitude.compare(least_too_long) >= 0
    or @denominator.magnitude.compare(least_too_long) >= 0
}

// The largest fraction of which both are whole multiples.
pub fn Fraction.gcd(self, other: Fraction) -> Fraction {
  left = @numerator.mul(other.denominator)
  right = other.numerator.mul(@denominator)
  reduced(left.magnitude.gcd(right.magnitude).to_integer(), @denominator.mul(other.denominator))
}

// Returns none if the answer is too large for an Int.
pub fn Fraction.floor(self) -> Int? {
  claim match result {
    some(number) => @value().rounds_down_to(number)
    none => not (Int.min_value() * @bottom() <= @top() < (Int.max_value() + 1) * @bottom())
  }

  division = @numerator.div_rem_floor(@denominator) else panic("a denominator isn't zero")
  division.quotient.to_int()
}

// Returns none if the answer is too large for an Int.
pub fn Fraction.nearest(self) -> Int? {
  claim match result {
    some(number) => @value().rounds_to(number)
    none => not @value().rounds_within(Int.min_value(), Int.max_value())
  }

  division = @numerator.mul_int(2).add(@denominator).div_rem_floor(@denominator.mul_int(2))
    else panic("a denominator isn't zero")
  division.quotient.to_int()
}

// Returns none if the answer is too large for a float.
pub fn Fraction.to_float(self) -> F64? { @numerator.divide_to_float(@denominator) }

// Reads digits with an optional point and exponent, as in 12, 0.5 or 2.5e-3.
pub fn read(text: Str) -> Fraction? {
  lower = text.lower_ascii()
  (mantissa, exponent_text) = lower.cut('e')
  exponent = if exponent_text is some(written) { try i16.of(try written.to_int()) } else { i16(0) }
  (before_point, after_point) = mantissa.cut('.')
  places = after_point else ""
  digits = try big.Nat.parse_decimal("{before_point}{places}")
  number = Fraction { numerator: digits.to_integer(), denominator: Integer.from_int(1) }
  number.mul(power_of_ten(Int(exponent) - places.size))
}

// Rounds to at most this many decimal places.
pub fn Fraction.decimal(self, places: Size) -> Text {
  scaled = @numerator.mul(Integer.from_int(10).pow(places)).div_rounded(@denominator, :half_up)
    else panic("a denominator isn't zero")
  digits = scaled.magnitude.decimal().pad_start(places + 1, '0')
  point = digits.size - places
  var end = digits.size
  while end > point and digits[end - 1] == '0' { end -= 1 }

  sign = if scaled.negative { "-" } else { "" }
  if end == point {
    "{sign}{digits[..point]}"
  } else {
    "{sign}{digits[..point]}.{digits[point..end]}"
  }
}

// How many decimal places come before its digits end, or begin to repeat.
pub fn Fraction.places_before_repeating(self) -> Size {
  ten = big.Nat.from_u64(10)
  var rest = copy @denominator, places: Size = 0
  loop {
    factor = rest.magnitude.gcd(ten)
    if factor.to_u64() == 1 { return places }
    rest = divide_exactly(rest, factor.to_integer())
    places += 1
  }
}
