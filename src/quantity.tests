fn of(number: Int, unit: Str) -> Quantity { with_unit(fraction.whole(number), unit) }

test "prefixes scale the units that take them" {
  expect of(2000, "us") == of(2, "ms")
  expect of(1, "GHz") == of(1000, "MHz")
  expect of(1000, "mG") == of(1, "G")
  expect of(1000, "mT") == of(1, "T")
  expect of(3, "dBm").unit == :named("dBm")
  expect of(3, "turns").unit == :named("turns")
}

// The sizes are written out, so that they share nothing with the code.
const usual_sizes: List<(Text, Int, Int)> = [
  ("p", 1, 1_000_000_000_000),
  ("n", 1, 1_000_000_000),
  ("u", 1, 1_000_000),
  ("m", 1, 1000),
  ("", 1, 1),
  ("k", 1000, 1),
  ("M", 1_000_000, 1),
  ("G", 1_000_000_000, 1),
  ("T", 1_000_000_000_000, 1),
]

test "each prefix has its usual size on each unit, when it's read and when it's shown" {
  base = each("s", "Hz", "V", "A", "W", "G", "T", "K")
  number = each(1, 999, -1)
  for (prefix, top, bottom) in usual_sizes {
    quantity = Quantity {
      amount: fraction.ratio(number * top, bottom),
      unit: if base == "s" { :duration } else { :named(base) },
    }

    expect of(number, "{prefix}{base}") == quantity

    // Nobody counts in kiloseconds.
    shown: Text = if base == "s" and top > 1 {
      "{number * top} s"
    } else {
      "{number} {prefix}{base}"
    }

    expect "{quantity}" == shown
  }
}

test "a quantity is shown with the prefix that suits it" {
  expect "{of(2500, "us")}, {of(5000, "s")}, {of(0, "ms")}" == "2.5 ms, 5000 s, 0 s"
  expect "{of(-80_000, "kHz")}, {of(3, "dBm")}, {state(true)}" == "-80 MHz, 3 dBm, on"
}

test "units have to agree" {
  expect of(1, "s").apply(:subtract, of(1, "ms")) == of(999, "ms")
  expect "{of(1, "V").apply(:divide, of(250, "mV"))}" == "4"
  expect of(1, "s").apply(each(Operator.all), of(1, "V")) fails Meaningless { .. }
  expect of(1, "s").apply(:multiply, of(1, "s")) fails Meaningless { .. }
  expect state(true).apply(each(Operator.all), state(true)) fails Meaningless { .. }
  expect of(1, "s").apply(:divide, of(0, "s")) fails Meaningless { reason: "division by zero" }
}

test "moments can be shifted and subtracted, but not added" {
  moment = Quantity { amount: fraction.whole(2), unit: :moment }
  expect moment.apply(:add, of(1, "s")).apply(:subtract, moment) == of(1, "s")
  expect moment.apply(:add, moment) fails Meaningless { .. }
  expect of(1, "s").apply(:subtract, moment) fails Meaningless { .. }
}
