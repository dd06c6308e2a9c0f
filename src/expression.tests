import big

// The value of `text` inside the stage `load`, or else what's wrong with it.
fn answer(text: Str) -> Text {
  values: Values = Map.of_pairs([
    ("gap", quantity.with_unit(fraction.whole(3), "ms")),
    ("load.start", Quantity { amount: fraction.whole(1), unit: :moment }),
    ("load.end", Quantity { amount: fraction.whole(3), unit: :moment }),
  ])
  var line = Tokens(text, 1)
  value = parse(edit line, "load").evaluate(values) catch e { return e.message }
  expect line.is_at_end()
  "{value}"
}

test "arithmetic has the usual precedence" {
  expect answer("1 + 2 * 3 - 4 - 1") == "2"
  expect answer("-(1 + 2) * 8 / 2 / +2") == "-6"
  expect answer("1 s / 3 * 3") == "1 s"
  expect answer("2 * gap + 500us  # a comment") == "6.5 ms"
}

test "numbers are read as physicists write them" {
  expect answer(each("2.5e-6 s", "2.5 us", "2.5\u{b5}s", "2.5 \u{3bc}s", "25E+2ns")) == "2.5 us"
  expect answer("50%") == "50 %"
  expect answer("2eV") == "2 eV"
}

test "start and end belong to the stage" {
  expect answer("end - start") == "2 s"
  expect answer("load.end - gap") == "2.997 s"
}

test "mistakes are explained" {
  expect answer("gap +") == "expected a value, but found the end of the line"
  expect answer("(gap ]") == "expected `)`, but found `]`"
  expect answer("for") == "expected a value, but found the keyword `for`"
  expect answer("load.middle") == "expected `start` or `end`, but found `middle`"
  expect answer("1.2.3") == "can't read the number `1.2.3`"
  expect answer("gaps") == "`gaps` isn't defined"
  expect answer("gap + 1") == "`+` can't join a duration and a plain number"
  expect answer("-end") == "a moment can't be negated"
  expect answer("(".repeat(10_000)) == "the expression is nested too deeply"
}

// Whether `text` has a value. If not, its length has to be the reason.
fn is_worked_out(text: Str) -> Bool {
  var line = Tokens(text, 7)
  _ = parse(edit line).evaluate(Map()) catch e {
    expect e.message.contains("more than 10000 digits") and e.citations.map(at => at.line) == [7]
    return false
  }

  true
}

test is_worked_out {
  "1e9999 * 9"                  => true
  "1e9999 * 10"                 => false
  "9e9999 + (1e9999 - 1)"       => true
  "9e9999 + 1e9999"             => false
  "-9e9999 - (1e9999 - 1)"      => true
  "-9e9999 - 1e9999"            => false
  "1e-9999 / 9"                 => true
  "1e-9999 / 10"                => false
  "1e-9999 + 1 / 11"            => false
  "(1e9999 / 7) * (7 / 1e9999)" => true
  "1e9999 * 10 / 10"            => false
  "1e20000 / 1e19999"           => true
  "-1e20000"                    => true
  "1e-9996 ms * 1"              => true
  "1e-9997 ms * 1"              => false
}

// A fraction, as its top and its bottom. The two have about 5,000 digits, or else just a few.
data Operand { top: u8, bottom: u8, has_long_top: Bool, has_long_bottom: Bool }

fn whole_of(small: u8, is_long: Bool) -> (Text, big.Integer) {
  zeros = if is_long { 4998 } else { 0 }
  number = big.Integer.from_int(10).pow(zeros).mul_int(Int(small) + 1).add_int(1)
  ("({Int(small) + 1}e{zeros} + 1)", number)
}

test "an operator is refused just if its result in lowest terms has over 10,000 digits" (
  left: Operand,
  right: Operand,
) {
  parts = [left, right].flat_map(each => {
    [whole_of(each.top, each.has_long_top), whole_of(each.bottom, each.has_long_bottom)]
  })

  [a, b, c, d] = parts.map(part => part.1) else panic("there are four")
  for (symbol, top, bottom) in [
    ("+", a.mul(d).add(c.mul(b)), b.mul(d)),
    ("-", a.mul(d).sub(c.mul(b)), b.mul(d)),
    ("*", a.mul(c), b.mul(d)),
    ("/", a.mul(d), b.mul(c)),
  ] {
    common = top.magnitude.gcd(bottom.magnitude)
    fits = [top, bottom].all(number => {
      lowest = number.magnitude.div_rem(common) else panic("the bottom isn't zero")
      lowest.quotient.decimal().size <= 10_000
    })

    text = "({parts[0].0} / {parts[1].0}) {symbol} ({parts[2].0} / {parts[3].0})"
    expect is_worked_out(text) == fits
  }
}
