import ./chart_reader
import ./helpers

fn chart_of(source: Str) -> Text { draw("shot", helpers.shot_of(source)) }

test "a shutter is drawn when it's told to move, and when it does" {
  // The delay's label puts the axis at 307. Both the lead-in and the stage are 96 pixels wide, so
  // time zero is at 403.
  svg = chart_of("""
    device d clock 1 MHz rows 9
    digital shutter on d on_delay 50 us off_delay 25 us
    scan open = 50 us
    stage image for 100 us
      pulse shutter for open
    """)
  expect svg.contains(`class="sent" d="M307.0 163.0H307.0V141.0H427.0V163.0H499.0"`)
  expect svg.contains(`class="effect" d="M307.0 163.0H403.0V141.0H451.0V163.0H499.0"`)
  expect svg.contains(each(">shot: open = 50 us<", ">image<", ">on 50 us, off 25 us early<"))
}

test "each kind of label is written in its own font and place" {
  svg = chart_of("device d clock 1 Hz rows 9\ndigital c on d\nstage a for 1 s")
  expect svg.lines().filter(line => line.contains("<text")).join("\n") == """
    <text class="title" x="12" y="26">shot</text>
    <path class="effect" d="M12 44h24"/><text class="note" x="42" y="48">takes effect</text>
    <path class="sent" d="M186 44h25"/><text class="note" x="216" y="48">is sent</text>
    <text class="note" x="310" y="48">Time has its own scale between each two vertical lines.</text>
    <text class="note" text-anchor="middle" x="230.0" y="190.0">0 s</text>
    <text class="note" text-anchor="middle" x="398.0" y="190.0">1 s</text>
    <text class="name" text-anchor="middle" x="314.0" y="80.0">a</text>
    <text class="note" text-anchor="middle" x="314.0" y="94.0">1 s</text>
    <text x="12" y="121.0"><tspan class="name">d</tspan><tspan class="note" dx="8">1 s tick, 2 of 9 rows</tspan></text>
    <text x="24" y="150.0">c</text>
    <text class="note" x="24" y="164.0">no delay</text>
    <text class="note" x="406.0" y="145.0">on</text>
    <text class="note" x="406.0" y="167.0">off</text>
    """
}

test "an analog lane is labeled with the values that were asked for" {
  svg = chart_of("""
    device d clock 1 MHz rows 99999
    analog coil on d range -10 A to 10 A bits 16 idle 1 A
    stage a for 1 s
      ramp coil to -7.3 A until end within 0.3 mA
    """)
  expect svg.contains(">1 A<") and svg.contains(">-7.3 A<")
  expect svg.size < 30_000
}

test "each lane follows its own column of the table, from its own idle value" {
  svg = chart_of("""
    device d clock 1 kHz rows 20
    analog trap on d range 0 A to 15 A bits 4 idle 2 A
    analog bias on d range -15 A to 15 A bits 4 idle 9 A delay 1 ms
    digital shutter on d idle on on_delay 2 ms off_delay 3 ms
    stage a for 10 ms
      ramp trap to 14 A at 1 ms for 0 ms within 1 A
      ramp trap from 0 A to 12 A at 1 ms for 6 ms within 2 A
      set bias to -7 A at 2.4 ms
      pulse shutter to off at 4 ms for 4 ms
    """)
  expect chart_reader.read_back(svg).join("\n") == """
    d: 1 ms tick, 7 of 20 rows
    trap: no delay
    sent 2 A, 6 A at 3 ms, 9 A at 5 ms, 11 A at 6 ms, 12 A at 7 ms
    acts 2 A, 6 A at 3 ms, 9 A at 5 ms, 11 A at 6 ms, 12 A at 7 ms
    bias: sent 1 ms early
    sent 9 A, -7 A at 1 ms
    acts 9 A, -7 A at 2 ms
    shutter: on 2 ms, off 3 ms early
    sent on, off at 1 ms, on at 6 ms
    acts on, off at 4 ms, on at 8 ms
    """
}

test "a calibrated lane shows the output, with more of it higher, whichever way the drive runs" {
  points = each("0 V = 0 A, 12 V = 12 A, 15 V = 24 A", "15 V = 0 A, 3 V = 12 A, 0 V = 24 A")
  svg = chart_of("""
    device d clock 1 kHz rows 20
    analog trap on d range 0 V to 15 V bits 4
    calibrate trap {points}
    stage a for 10 ms
      ramp trap to 24 A at 1 ms for 6 ms within 4 A
    """)
  expect chart_reader.read_back(svg)[3]
    == "acts 0 A, 4 A at 1 ms, 12 A at 3 ms, 20 A at 5 ms, 24 A at 7 ms"
  expect svg.contains(`y="145.0">24 A<`) and svg.contains(`y="211.0">0 A<`)
}

test "a calibrated lane whose values all share a code is flat" {
  svg = chart_of("""
    device d clock 1 kHz rows 20
    analog trap on d range 0 V to 15 V bits 4
    calibrate trap 0 V = 0 A, 1 V = 9 A
    stage a for 10 ms
      set trap to 1 A at 1 ms
    """)
  expect chart_reader.read_back(svg)[3] == "acts 0 A"
}

// Each thing that a user writes and that can make a label long.
type Part = setting | device | clock | channel | delay | unit | high | low | stage | length | start

type Extra = Int where 0 <= it <= 90

// `extras` says how many characters to add to each part.
fn check_labels(extras: [Extra]) {
  letters = Part.all.map(part => "W".repeat(extras[Int(part)]))
  digits = Part.all.map(part => "8".repeat(extras[Int(part)]))
  (setting, device) = ("s{letters[Int(Part.setting)]}", "d{letters[Int(Part.device)]}")
  (channel, stage) = ("c{letters[Int(Part.channel)]}", "a{letters[Int(Part.stage)]}")
  (high, low) = ("9{digits[Int(Part.high)]}", "-9{digits[Int(Part.low)]}")
  unit: Text = "x{letters[Int(Part.unit)]}"
  delay: Text = "1.{digits[Int(Part.delay)]}1 ms"

  // A slow clock makes a long lead-in, and lets a stage be long.
  svg = chart_of("""
    scan {setting} = 1
    device {device} clock 1{digits[Int(Part.clock)]} s rows 9
    digital shutter on {device} on_delay {delay} off_delay 2 ms
    analog {channel} on {device} range 0 V to 1 V bits 4 idle {low} {unit}
    calibrate {channel} 0 V = {low} {unit}, 1 V = {high} {unit}
    stage {stage} for 1 s
      set {channel} to {high} {unit}
    stage b for 1{digits[Int(Part.length)].first_bytes(extras[Int(Part.clock)] + 15)} s / 3
    stage z for 1 us at 1{digits[Int(Part.start)].first_bytes(extras[Int(Part.clock)] + 15)} s / 7
    """)
  expect chart_reader.misplaced_labels(svg) == []
  for whole in [device, channel, stage, "{high} {unit}", "{low} {unit}", "shot: {setting} = 1"] {
    expect svg.contains(">{whole}<")
  }

  expect svg.contains(">on {delay}, off 2 ms early<")
}

test "every label is whole, inside the picture and clear of the rest" (extras: [Extra; 11]) {
  check_labels(extras)
}

// One long label may make room for another, so these are tried alone and in pairs.
test "any one or two labels may be long" {
  var extras: List<Extra> = List.filled(Part.all.size, 0)
  extras[each(0..Part.all.size)] = 90
  extras[each(0..Part.all.size)] = 90
  check_labels(extras)
}

test "an experiment of no length can be drawn" {
  svg = chart_of("device d clock 1 Hz rows 1\ndigital c on d\nstage a for 0 s\nset c to on")
  expect svg.contains("</svg>") and not svg.lower_ascii().contains("nan")
}
