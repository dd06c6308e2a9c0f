// The value of `text` inside the stage `load`, or else what's wrong with it.
fn answer(text: Str) -> Text {
  values: Values = Map.of_pairs([
    ("gap", quantity.with_unit(fraction.whole(3), "ms")),
    ("load.start", Quantity { amount: fraction.whole(1), unit: :moment }),
    ("load.end", Quantity { amount: fraction.whole(3), unit: :moment }),
  ])
  var line = Tokens(text, 1)
  value = parse(edit line, "load").evaluate(values) catch e { return e.message }
  expect line.is_at_end()
  "{value}"
}

test "arithmetic has the usual precedence" {
  expect answer("1 + 2 * 3 - 4 - 1") == "2"
  expect answer("-(1 + 2) * 8 / 2 / +2") == "-6"
  expect answer("1 s / 3 * 3") == "1 s"
  expect answer("2 * gap + 500us  # a comment") == "6.5 ms"
}

test "numbers are read as physicists write them" {
  expect answer(each("2.5e-6 s", "2.5 us", "2.5\u{b5}s", "2.5 \u{3bc}s", "25E+2ns")) == "2.5 us"
  expect answer("50%") == "50 %"
  expect answer("2eV") == "2 eV"
}

test "start and end belong to the stage" {
  expect answer("end - start") == "2 s"
  expect answer("load.end - gap") == "2.997 s"
}

test "mistakes are explained" {
  expect answer("gap +") == "expected a value, but found the end of the line"
  expect answer("(gap ]") == "expected `)`, but found `]`"
  expect answer("for") == "expected a value, but found the keyword `for`"
  expect answer("load.middle") == "expected `start` or `end`, but found `middle`"
  expect answer("1.2.3") == "can't read the number `1.2.3`"
  expect answer("gaps") == "`gaps` isn't defined"
  expect answer("gap + 1") == "`+` can't join a duration and a plain number"
  expect answer("-end") == "a moment can't be negated"
  expect answer("(".repeat(10_000)) == "the expression is nested too deeply"
}
