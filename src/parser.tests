import random
import ./helpers { refusal }

test "comments, blank lines and a byte-order mark are skipped" {
  expect parse("\u{feff}# MOT\r\n\r\n\tstage load for 1 s # long\r\n").stages == ["load"]
}

test "a comment can't swallow an instruction that follows a bare carriage return" {
  expect refusal(() => parse("digital c on d\nstage a for 1 s # load\rset c to on"))
    == "2: this line has a break in it that isn't LF or CR LF"
}

test "a statement is read or refused, whichever of Unicode's line breaks comes before it" {
  ending =
    each("\n", "\r\n", "\r\r\n", "\n\r", "\r", "\u{b}", "\u{c}", "\u{85}", "\u{2028}", "\u{2029}")
  source = "stage a for 1 s{each("", " # load", "\n#")}{ending}stage b for 1 s"
  if ending.contains("\n") {
    expect parse(source).stages == ["a", "b"]
  } else {
    expect parse(source) fails Problem { .. }
  }
}

test "a stage may share its name with a setting" {
  expect parse("let tof = 1 ms\nstage tof for tof").stages == ["tof"]
}

test "a channel's device, and an instruction's name, can come among its other clauses" {
  expect refusal(() => parse("digital c delay 1 ms on d\nstage a for 1 s")) == "it succeeded"
  expect refusal(() => parse("digital c on d\nstage a for 1 s\npulse c as flash for 1 ms"))
    == "it succeeded"
}

test "mistakes in settings and stages are explained" {
  expect refusal(() => parse("")) == ": the experiment has no stages"
  expect refusal(() => parse("stage a"))
    == "1: expected `for` or `until`, but found the end of the line"
  expect refusal(() => parse("stage a for 1 s 2"))
    == "1: expected the end of the line, but found `2`"
  expect refusal(() => parse("let end = 1")) == "1: expected a name, but found the keyword `end`"
  expect refusal(() => parse("stage a for 1 s\nstage a for 2 s")) == "1, 2: `a` is defined twice"
  expect refusal(() => parse("let a = 1\nscan a = 1, 2")) == "1, 2: `a` is defined twice"
  expect refusal(() => parse("scan a = 1\nscan b = 1")) == "1, 2: only one setting can be scanned"
}

test "mistakes in clauses are explained" {
  expect refusal(() => parse("device d clock 1 MHz size 9"))
    == "1: expected `rows`, but found `size`"
  expect refusal(() => parse("device d rows 9 clock 1 MHz rows 9")) == "1: `rows` is given twice"
  expect refusal(() => parse("stage a for 1 s until b.end"))
    == "1: give `for` or `until`, but not both"
  expect refusal(() => parse("digital c on d bits 8"))
    == "1: expected the end of the line, but found the keyword `bits`"
}

test "devices and channels need names of their own" {
  expect refusal(() => parse("device dac clock 1 MHz rows 9\ndevice DAC"))
    == "1, 2: `DAC` is defined twice"
  expect refusal(() => parse("digital c on d\nanalog c on e")) == "1, 2: `c` is defined twice"
}

test "mistakes in instructions are explained" {
  top = "digital c on d\nstage a for 1 s\n"
  expect refusal(() => parse("set c to on")) == "1: an instruction needs a stage above it"
  expect refusal(() => parse(top + "set x to on")) == "3: there's no channel called `x`"
  expect refusal(() => parse(top + "ramp c to 1 V for 1 s"))
    == "3: expected `within`, but found the end of the line"
  expect refusal(() => parse(top + "ramp c within 1 V to 1 V within"))
    == "3: `within` is given twice"
  expect refusal(() => parse(top + "set c to on within 1 V"))
    == "3: expected the end of the line, but found the keyword `within`"
  expect refusal(() => parse(top + "pulse c for 1 s as a")) == "2, 3: `a` is defined twice"
}

test "`park` may stand anywhere, and can still be a name or a unit" {
  parsed = parse("""
    park a, park
    digital a on d
    analog park on d range 0 park to 1 park bits 4
    let park = 1 park
    stage park for 1 s
      park b
      set park to park
    digital b on d
    """)
  expect parsed.parked == Map.of_pairs([("a", 1), ("park", 1), ("b", 6)])
  expect parsed.instructions.size == 1
}

test "mistakes in `park` name the lines at fault" {
  top = "digital c on d\nstage a for 1 s\n"
  expect refusal(() => parse(top + "park c, x")) == "3: there's no channel called `x`"
  expect refusal(() => parse("park c\n{top}park c")) == "1, 4: `c` is parked twice"
  expect refusal(() => parse(top + "park c, c")) == "3: `c` is parked twice"
  expect refusal(() => parse(top + each("park", "park c,")))
    == "3: expected a name, but found the end of the line"
  expect refusal(() => parse(top + "park c c")) == "3: expected the end of the line, but found `c`"
}

// Each statement with all of its clauses, which are set off by bars.
const every_clause = """
  device d|clock 1 kHz|rows 9|delay 1 ms
  digital c|on d|delay 1 ms|on_delay 2 ms|off_delay 3 ms|idle on
  analog v|on d|range 0 to 9|bits 8|delay 1 ms|idle 2
  scan n|from 1|to 3|step 2
  stage a|for 1 s|at 2 s
  set c|to on|at end|as opening
  pulse c|to off|until end|at 1 ms|as blink
  ramp v|from 1|to n|for 5 ms|within 2|exponential 3 ms|at 1 ms|as sweep
  ramp v|to n|for 5 ms|within 2 % or 1|smooth|at 9 ms|as fade
  """

test "the order of a statement's clauses makes no difference" (seed: u64) {
  var rng = random.new(seed), shuffled = ""
  for line in every_clause.lines() {
    var parts = line.split('|').list()
    rng.shuffle(edit parts[1..])
    shuffled.add("{parts.join(" ")}\n")
  }

  expect parse(shuffled) == parse(every_clause.replace("|", " "))
}
