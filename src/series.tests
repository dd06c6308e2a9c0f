import ./chart
import ./chart_reader
import ./helpers
import ./problem
import ./sheets

const example: [u8] = embed "../examples/rubidium.seq"

fn example_text() -> Str { example.utf8() else panic("the example is text") }

test "the example has four shots" {
  var names = List<Text>()
  _ = Series(example_text()).compile((name, _) => names.push(name))
  expect names == ["shot-001", "shot-002", "shot-003", "shot-004"]
}

test "the example's chart has room for its labels" {
  svg = chart.draw("shot-001", helpers.shot_of(example_text()))
  expect chart_reader.misplaced_labels(svg) == []
}

test "the example's `compress` stage can be scanned from zero" {
  source = example_text()
    .replace("stage compress for 30 ms", "stage compress for squeeze")
    .replace("scan tof from 5 ms to 20 ms step 5 ms", "let tof = 5 ms\nscan squeeze = 0 ms, 30 ms")
  var ends = List<Text>()
  _ = Series(source).compile((_, compiled) => ends.push(compiled.end.decimal(9)))
  expect ends == ["14.3161", "14.3461"]
}

fn warnings_on(source: Str) -> List<Text> {
  Series(source).compile((_, _) => {}).warnings.map(warning => warning.message)
}

test "a pulse is compared with the shot before it, and not across one that leaves it out" {
  source = """
    device d clock 1 kHz rows 9
    digital probe on d
    stage a for 2 s
      pulse probe at 1 ms + n * 0.25 ms for n * n * 1500.5 ms
    """
  expect warnings_on("{source}\nscan n = -1, 1")
    == ["this pulse's commands are 1500 ticks apart with n = -1, but 1501 ticks apart with n = 1"]
  expect warnings_on("{source}\nscan n = -1, 0, 1").is_empty()
}

const slips: List<Text> = [
  "",
  "0",
  "-1",
  "1e-30",
  "1e400",
  "0.0000001",
  "999999999",
  "ns",
  "s",
  "V",
  "on",
  "end",
  "tof",
  "flash.end",
  "load.start",
  "coils",
  "probe",
  "at",
  "until",
  "(",
  "/",
  "\n",
  "#",
  "\u{b5}",
  "\r",
]

test "an example with one word changed compiles, or is explained" (position: u16, slip: u8) {
  var words: List<Text> = example_text().split(' ').map(word => "{word}")
  words[Int(position) % words.size] = slips[Int(slip) % slips.size]
  source = words.join(" ")
  report = Series(source).compile((name, compiled) => { _ = chart.draw(name, compiled) }) catch e {
    _ = e.explain("example", source)
    return
  }

  _ = problem.as_warnings(report.warnings, "example", source)
}

type Exponent = Int where -50 <= it <= 10

// The value of the scan as a shot's title gives it, and as shots.csv does.
fn spellings(compiled: Shot) -> List<Text> {
  point = compiled.scan_point else panic("the test has a scan")
  var shot_list = sheets.ShotList()
  shot_list.add("shot", compiled)
  sheet = shot_list.take_text()
  cells = sheet.lines()[1].split(',').list()
  ["{point}".trim_prefix("x = "), "{cells[2]} {cells[3]}"]
}

fn shot_with(value: Str) -> Shot {
  helpers.shot_of("device d clock 1 Hz rows 9\nstage a for 1 s\nscan x = {value}")
}

test "a value of the scan reads back as itself, and a share of it differs from the next one's" (
  digits: u64,
  exponent: Exponent,
) {
  scale: Text = "e{exponent} {each("", "GHz", "ms", "J")}"
  compiled = shot_with("{digits}1{scale}")
  for spelling in spellings(compiled) {
    expect shot_with(spelling).scan_point == compiled.scan_point
  }

  one = spellings(shot_with("{digits}1{scale} / 7"))
  next = spellings(shot_with("{digits}2{scale} / 7"))
  expect one[0] != next[0] and one[1] != next[1]
}
