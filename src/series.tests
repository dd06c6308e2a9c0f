import ./chart

const example: [u8] = embed "../examples/rubidium.seq"

fn example_text() -> Str { example.utf8() else panic("the example is text") }

test "the example has four shots" {
  var names = List<Text>()
  _ = Series(example_text()).compile((name, _) => names.push(name))
  expect names == ["shot-001", "shot-002", "shot-003", "shot-004"]
}

const slips: List<Text> = [
  "",
  "0",
  "-1",
  "1e-30",
  "1e400",
  "0.0000001",
  "999999999",
  "ns",
  "s",
  "V",
  "on",
  "end",
  "tof",
  "flash.end",
  "load.start",
  "coils",
  "probe",
  "at",
  "until",
  "(",
  "/",
  "\n",
  "#",
  "\u{b5}",
  "\r",
]

test "an example with one word changed compiles, or is explained" (position: u16, slip: u8) {
  var words: List<Text> = example_text().split(' ').map(word => "{word}")
  words[Int(position) % words.size] = slips[Int(slip) % slips.size]
  source = words.join(" ")
  _ = Series(source).compile((name, compiled) => { _ = chart.draw(name, compiled) }) catch e {
    e.explain("example", source)
  }
}
