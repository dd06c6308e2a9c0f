// These tests run the real main on a simulated machine.
import server/scenarios {
  CommandResult, check_all_or_nothing, check_concurrent, read_file, run_command, write_file,
}
import ./chart_reader
import ./pulse_scan { PulseScan }
import ./rack { Rack }

const drop = """
  device ttl clock 1 kHz rows 8
  digital shutter on ttl delay 3 ms
  scan tof = 5 ms, 10.4 ms
  stage fall for tof
  stage image for 4 ms
    pulse shutter for 2 ms
  """

// The first value of the scan is fine.
const clash = drop + "\n  set shutter to off at fall.start + 11 ms"

const drop_summary = """
  shot      scan           lead-in  length   ttl rows
  shot-001  tof = 5 ms     3 ms     9 ms     4/8
  shot-002  tof = 10.4 ms  3 ms     14.4 ms  4/8

  """

const clash_report = """
  error: with tof = 10.4 ms, two instructions need `shutter` at once
    clash.seq:6: pulse shutter for 2 ms
      from 10.4 ms to 12.4 ms, sent on ticks 10 to 12
    clash.seq:7: set shutter to off at fall.start + 11 ms
      at 11 ms, sent on tick 11

  """

fn with_tool(scene: fn()) {
  scenarios.run(main, autostart: false, files: [("drop.seq", drop), ("clash.seq", clash)], scene)
}

// Runs `scene` on a machine that has `source` in e.seq.
fn with_experiment(source: Str, scene: fn()) {
  scenarios.run(main, autostart: false, files: [("e.seq", source)], scene)
}

// Checks e.seq, and then builds it into the folder `o`.
fn expect_both_commands(outcome: CommandResult) {
  expect run_command("check e.seq") == outcome
  expect run_command("build e.seq --out o") == outcome
}

// Expects this summary and no warning, and then runs `scene` to look at what was written.
fn with_build(source: Str, summary: Str, scene: fn()) {
  with_experiment(source, () => {
    expect_both_commands(CommandResult { stdout: summary })
    scene()
  })
}

fn expect_summary(source: Str, summary: Str) {
  with_build(source, summary, () => {})
}

fn expect_refusal(source: Str, report: Str) {
  with_experiment(source, () => {
    expect_both_commands(CommandResult { exit_code: 1, stderr: report })
    expect read_file("o/shots.csv") is none
  })
}

test "check summarizes every shot" with scenarios {
  with_tool(() => {
    expect run_command("check drop.seq") == CommandResult { stdout: drop_summary }
  })
}

test "a conflict in any shot names both instructions" with scenarios {
  with_tool(() => {
    expect run_command("check clash.seq") == CommandResult { exit_code: 1, stderr: clash_report }
  })
}

test "a missing file or a wrong command line exits with 2" with scenarios {
  with_tool(() => {
    expect run_command("check x")
      == CommandResult { exit_code: 2, stderr: "error: \"x\": no such file or folder\n" }
    expect run_command("check").exit_code == 2
  })
}

const single = "device dio clock 1 kHz rows 8\nstage wait for 5 ms"

test "build writes a table for every value of the scan" with scenarios {
  with_tool(() => {
    expect run_command("build drop.seq --out o") == CommandResult { stdout: drop_summary }
    expect read_file("o/shot-001/ttl.table.csv") == "tick,shutter\n0,0\n5,1\n7,0\n12,0\n"
    expect read_file("o/shot-002/ttl.table.csv") == "tick,shutter\n0,0\n10,1\n12,0\n17,0\n"
    expect read_file("o/shot-002/chart.svg") is some(svg) and svg.contains("tof = 10.4 ms")
    expect read_file("o/shot-002/commands.csv") == """
      device,channel,line,code,time_s,delay_s,tick
      ttl,shutter,6,1,0.0104,0.003,10
      ttl,shutter,6,0,0.0124,0.003,12

      """
    expect read_file("o/shots.csv") == """
      shot,setting,value,unit,lead_in_s,length_s
      shot-001,tof,0.005,s,0.003,0.009
      shot-002,tof,0.0104,s,0.003,0.0144

      """
  })
}

const loaded_coil = """
  device dac clock 1 kHz rows 20
  analog coil on dac range 0 A to 15 A bits 4
  stage load for 5 ms
    set coil to 2 A

  """

const squeeze = loaded_coil + """
  scan squeeze = 0 ms, 4 ms
  stage compress for squeeze
    ramp coil to 10 A until end within 1 A
  stage release for 5 ms
    set coil to 0 A
  """

test "a ramp's length can be scanned from zero" with scenarios {
  summary = """
    shot      scan            lead-in  length  dac rows
    shot-001  squeeze = 0 s   0 s      10 ms   3/20
    shot-002  squeeze = 4 ms  0 s      14 ms   7/20

    """
  with_build(squeeze, summary, () => {
    expect read_file("o/shot-001/dac.table.csv") == "tick,coil\n0,2\n5,0\n10,0\n"
    expect read_file("o/shot-001/commands.csv") == """
      device,channel,line,code,time_s,delay_s,tick
      dac,coil,4,2,0,0,0
      dac,coil,7,10,0.005,0,5
      dac,coil,9,0,0.005,0,5

      """
  })
}

test "a ramp carries on from a ramp of no length" with scenarios {
  source = loaded_coil + """
    stage compress for 0 ms
      ramp coil to 10 A until end within 1 A
    stage relax for 4 ms
      ramp coil to 2 A until end within 1 A
    """
  summary = "shot      scan  lead-in  length  dac rows\nshot-001  -     0 s      9 ms    6/20\n"
  with_build(source, summary, () => {
    expect read_file("o/shot-001/dac.table.csv") == "tick,coil\n0,2\n5,9\n6,7\n7,5\n8,3\n9,2\n"
  })
}

test "a pulse returns to the last of two ramps of no length" with scenarios {
  source = loaded_coil + """
    stage first for 0 ms
      ramp coil to 6 A until end within 1 A
    stage second for 0 ms
      ramp coil to 10 A until end within 1 A
    stage kick for 5 ms
      pulse coil to 6 A for 2 ms
    """
  summary = "shot      scan  lead-in  length  dac rows\nshot-001  -     0 s      10 ms   4/20\n"
  with_build(source, summary, () => {
    expect read_file("o/shot-001/dac.table.csv") == "tick,coil\n0,2\n5,6\n7,10\n10,10\n"
  })
}

test "a ramp of no length conflicts with a set on an earlier line" with scenarios {
  source = loaded_coil + """
    stage compress for 5 ms
      set coil to 4 A
      ramp coil to 10 A for 0 ms within 1 A
    """
  report = """
    error: two instructions need `coil` at once
      e.seq:6: set coil to 4 A
        at 5 ms, sent on tick 5
      e.seq:7: ramp coil to 10 A for 0 ms within 1 A
        at 5 ms, sent on tick 5

    """
  expect_refusal(source, report)
}

test "a ramp of no length conflicts inside a pulse" with scenarios {
  source = loaded_coil + """
    stage kick for 5 ms
      ramp coil to 10 A for 0 ms at 2 ms within 1 A
      pulse coil to 6 A for 4 ms
    """
  report = """
    error: two instructions need `coil` at once
      e.seq:7: pulse coil to 6 A for 4 ms
        from 5 ms to 9 ms, sent on ticks 5 to 9
      e.seq:6: ramp coil to 10 A for 0 ms at 2 ms within 1 A
        at 7 ms, sent on tick 7

    """
  expect_refusal(source, report)
}

const two_devices = """
  device ttl clock 1 kHz rows 8
  device dac clock 2 kHz rows 9
  digital camera on ttl
  digital shutter on ttl delay 2 ms
  analog coil on dac range 0 A to 15 A bits 4
  stage image for 10 ms
    pulse shutter for 6 ms
    pulse camera for 1 ms at 3 ms
    set coil to 9 A at 1 ms
  """

test "each of two devices gets its own table and its own count of rows" with scenarios {
  summary = """
    shot      scan  lead-in  length  ttl rows  dac rows
    shot-001  -     2 ms     10 ms   4/8       3/9

    """
  with_build(two_devices, summary, () => {
    expect read_file("o/shot-001/ttl.table.csv")
      == "tick,camera,shutter\n0,0,1\n5,1,1\n6,0,0\n12,0,0\n"
    expect read_file("o/shot-001/dac.table.csv") == "tick,coil\n0,0\n6,9\n24,9\n"
  })
}

fn chart_in(folder: Str) -> List<Text> {
  chart_reader.read_back(read_file("{folder}/chart.svg") else panic("every shot has a chart"))
}

test "the chart shows each channel of two devices" with scenarios {
  with_experiment(two_devices, () => {
    expect run_command("build e.seq --out o").exit_code == 0
    expect chart_in("o/shot-001").join("\n") == """
      ttl: 1 ms tick, 4 of 8 rows
      camera: no delay
      sent off, on at 3 ms, off at 4 ms
      acts off, on at 3 ms, off at 4 ms
      shutter: sent 2 ms early
      sent off, on at -2 ms, off at 4 ms
      acts off, on at 0 ms, off at 6 ms
      dac: 500 us tick, 3 of 9 rows
      coil: no delay
      sent 0 A, 9 A at 1 ms
      acts 0 A, 9 A at 1 ms
      """
  })
}

fn commands_in(folder: Str) -> List<Text> {
  sheet = read_file("{folder}/commands.csv") else panic("every shot lists its commands")
  sheet.lines()[1..].map(line => {
    [device, channel, _, code, _, _, tick] = line.split(',').list() else panic("it has seven cells")
    "{device} {channel} {code} {tick}"
  })
}

fn check_build(generated: Rack) {
  outcome = run_command("build e.seq -o o")
  expect outcome.exit_code == 0 and run_command("check e.seq") == outcome

  summary = outcome.stdout.lines().map(line => line.words().list().join(" "))
  counts = generated.row_counts()
  expect summary.size == counts.size
  expect summary[0] == "shot scan lead-in length {counts[0]}"
  for index, wait in rack.waits {
    name: Text = "shot-00{index + 1}"
    expect summary[index + 1].ends_with(" ms {counts[index + 1]}")
    expect chart_in("o/{name}") == generated.chart_lines(wait)
    expect commands_in("o/{name}") == generated.commands(wait)
    for device in 0..generated.cards.size {
      expect read_file("o/{name}/{rack.device_name(device)}.table.csv")
        == "{generated.table_lines(device, wait).join("\n")}\n"
    }
  }
}

test "every device has its own output in every shot" (generated: Rack) with scenarios {
  with_experiment(generated.source(), () => check_build(generated))
}

// However few racks are generated, this one has devices and channels that all differ.
test "every device of a full rack has its own output" with scenarios {
  with_experiment(rack.full().source(), () => check_build(rack.full()))
}

test "times may be given in picoseconds" with scenarios {
  source = """
    device awg clock 500 ps rows 9
    digital gate on awg delay 1200 ps
    stage kick for 20000 ps
      pulse gate for 5 ns at 2 ns
    """
  summary = "shot      scan  lead-in  length  awg rows\nshot-001  -     1.5 ns   20 ns   4/9\n"
  expect_summary(source, summary)
}

test "parked channels go back to idle when the shot ends, and others don't" with scenarios {
  source = """
    device dac clock 1 kHz rows 20
    digital shutter on dac
    digital lamp on dac
    analog coils on dac range 0 A to 15 A bits 4
    park coils, shutter
    stage load for 5 ms
      set shutter to on
      set lamp to on
      set coils to 12 A at 2 ms
    """
  summary = """
    shot      scan  lead-in  length  dac rows
    shot-001  -     0 s      5 ms    3/20

    """
  with_build(source, summary, () => {
    expect read_file("o/shot-001/dac.table.csv")
      == "tick,shutter,lamp,coils\n0,1,1,0\n2,1,1,12\n5,0,1,0\n"
    expect read_file("o/shot-001/commands.csv") == """
      device,channel,line,code,time_s,delay_s,tick
      dac,shutter,7,1,0,0,0
      dac,shutter,5,0,0.005,0,5
      dac,lamp,8,1,0,0,0
      dac,coils,9,12,0.002,0,2
      dac,coils,5,0,0.005,0,5

      """
    expect chart_in("o/shot-001").filter(line => line.starts_with("acts")) == [
      "acts off, on at 0 ms, off at 5 ms",
      "acts off, on at 0 ms",
      "acts 0 A, 12 A at 2 ms, 0 A at 5 ms",
    ]
  })
}

test "a ramp keeps its curve and hands over to `park`, in every shot" with scenarios {
  source = """
    park vco
    device dac clock 1 kHz rows 20
    analog vco on dac range -8 V to 7 V bits 4 idle 80 MHz
    calibrate vco -6 V = 80 MHz, 0 V = 20 MHz, 6 V = 10 MHz
    scan span = 8 ms, 16 ms
    stage sweep for span
      ramp vco from 20 MHz to 60 MHz until end within 12 MHz
    """
  summary = """
    shot      scan          lead-in  length  dac rows
    shot-001  span = 8 ms   0 s      8 ms    3/20
    shot-002  span = 16 ms  0 s      16 ms   3/20

    """
  with_build(source, summary, () => {
    expect read_file("o/shot-001/dac.table.csv") == "tick,vco\n0,7\n4,5\n8,2\n"
    expect read_file("o/shot-002/dac.table.csv") == "tick,vco\n0,7\n8,5\n16,2\n"
  })
}

test "a channel is parked after an instruction that outlasts the stages" with scenarios {
  source = """
    device dac clock 1 kHz rows 2
    device pulser clock 10 kHz rows 20
    digital repump on dac idle on
    digital camera on pulser
    stage image for 4 ms
      set repump to off
      pulse camera for 3 ms at 3.4 ms
    park repump
    """
  summary = """
    shot      scan  lead-in  length  dac rows  pulser rows
    shot-001  -     0 s      6.4 ms  2/2       3/20

    """
  with_build(source, summary, () => {
    expect read_file("o/shot-001/dac.table.csv") == "tick,repump\n0,0\n6,1\n"
  })
}

test "a channel that's left on its idle code gets no command" with scenarios {
  source = """
    device dac clock 1 kHz rows 20
    digital camera on dac
    analog coils on dac range 0 A to 15 A bits 4
    analog bias on dac range 0 A to 15 A bits 4 idle 3 A
    park camera, bias
    park coils
    stage image for 6 ms
      set coils to 9 A
      set coils to 0.2 A at 2 ms
      pulse camera for 1 ms at 3 ms
    """
  summary = """
    shot      scan  lead-in  length  dac rows
    shot-001  -     0 s      6 ms    5/20

    """
  with_build(source, summary, () => {
    expect read_file("o/shot-001/commands.csv") == """
      device,channel,line,code,time_s,delay_s,tick
      dac,camera,10,1,0.003,0,3
      dac,camera,10,0,0.004,0,4
      dac,coils,8,9,0,0,0
      dac,coils,9,0,0.002,0,2

      """
  })
}

test "a channel called `park` can be parked" with scenarios {
  source = """
    device dac clock 1 kHz rows 20
    digital park on dac
    park park
    stage hold for 3 ms
      set park to on at 1 ms
    """
  summary = """
    shot      scan  lead-in  length  dac rows
    shot-001  -     0 s      3 ms    3/20

    """
  expect_summary(source, summary)
}

test "an unknown channel can't be parked" with scenarios {
  source = """
    device dac clock 1 kHz rows 20
    digital shutter on dac
    park shutter, coils
    stage load for 5 ms
      set shutter to on
    """
  report = """
    error: there's no channel called `coils`
      e.seq:3: park shutter, coils

    """
  expect_refusal(source, report)
}

test "a channel can't be parked twice" with scenarios {
  source = """
    device dac clock 1 kHz rows 20
    digital shutter on dac
    park shutter
    stage load for 5 ms
      set shutter to on
    park shutter
    """
  report = """
    error: `shutter` is parked twice
      e.seq:3: park shutter
      e.seq:6: park shutter

    """
  expect_refusal(source, report)
}

const uneven_probe = """
  device d clock 100 kHz rows 9
  digital probe on d
  scan tof from 1 ms to 1.005 ms step 2.5 us
  stage fall for tof
  stage image for 1 ms
    pulse probe for 15 us
  """

test "a pulse that loses a tick during a scan gets a warning" with scenarios {
  summary = """
    shot      scan             lead-in  length     d rows
    shot-001  tof = 1 ms       0 s      2 ms       4/9
    shot-002  tof = 1.0025 ms  0 s      2.0025 ms  4/9
    shot-003  tof = 1.005 ms   0 s      2.005 ms   4/9

    """
  warning = """
    warning: this pulse's commands are 2 ticks apart with tof = 1.0025 ms, but 1 tick apart with tof = 1.005 ms
      e.seq:6: pulse probe for 15 us

    """
  with_experiment(uneven_probe, () => {
    expect_both_commands(CommandResult { stdout: summary, stderr: warning })
  })
}

test "a pulse of whole ticks gets a warning if its delays make it gain one" with scenarios {
  source = """
    device d clock 100 kHz rows 9
    digital shutter on d on_delay 15 us off_delay 0 s
    scan tof = 1 ms, 1.005 ms
    stage fall for tof
    stage image for 1 ms
      pulse shutter for 20 us
    """
  summary = """
    shot      scan            lead-in  length    d rows
    shot-001  tof = 1 ms      20 us    2 ms      4/9
    shot-002  tof = 1.005 ms  20 us    2.005 ms  4/9

    """
  warning = """
    warning: this pulse's commands are 3 ticks apart with tof = 1 ms, but 4 ticks apart with tof = 1.005 ms
      e.seq:6: pulse shutter for 20 us

    """
  with_experiment(source, () => {
    expect_both_commands(CommandResult { stdout: summary, stderr: warning })
    expect read_file("o/shot-002/d.table.csv") == "tick,shutter\n0,0\n101,1\n105,0\n203,0\n"
  })
}

test "a pulse that keeps its ticks, or whose length is scanned, gets no warning" with scenarios {
  source = """
    device d clock 100 kHz rows 9
    digital probe on d
    digital camera on d
    scan t = 100 us, 125 us
    stage fall for t
    stage image for 1 ms
      pulse probe for 20 us
      pulse camera for t
    """
  summary = """
    shot      scan        lead-in  length    d rows
    shot-001  t = 100 us  0 s      1.1 ms    5/9
    shot-002  t = 125 us  0 s      1.125 ms  5/9

    """
  expect_summary(source, summary)
}

test "a run that fails gives its error and no warning" with scenarios {
  source = uneven_probe.replace("to 1.005 ms", "to 1.01 ms") + "\nlet x = 1 s / (1.01 ms - tof)"
  report = """
    error: with tof = 1.01 ms, division by zero
      e.seq:7: let x = 1 s / (1.01 ms - tof)

    """
  expect_refusal(source, report)
}

fn check_warnings(generated: PulseScan) {
  with_experiment(generated.source(), () => {
    outcome = run_command("check e.seq")
    expect outcome.stderr == generated.warnings() and outcome.exit_code == 0
  })
}

test "just the pulses that gain or lose a tick get a warning" (generated: PulseScan)
    with scenarios {
  check_warnings(generated)
}

// However few scans are generated, these have several warnings, and each reason for having none.
test "pulses of every kind get their warnings, whatever is scanned" with scenarios {
  scanned = each(0..=pulse_scan.Scanned.all.size)
  check_warnings(pulse_scan.of_every_kind(pulse_scan.Scanned.all.get(scanned), each(false, true)))
}

test "a scan of a billion values is refused, and nothing is written" with scenarios {
  source = """
    device d clock 1 kHz rows 20
    scan hold from 0 s to 1 s step 1 ns
    stage trap for 1 ms + hold
    """
  report = """
    error: the scan has 1000000001 values, but the limit is 100000
      e.seq:2: scan hold from 0 s to 1 s step 1 ns

    """
  expect_refusal(source, report)
}

test "a scan of one value too many is refused" with scenarios {
  source = """
    device d clock 1 kHz rows 20
    scan n from 100000 to 0 step -1
    stage trap for 1 ms
    """
  report = """
    error: the scan has 100001 values, but the limit is 100000
      e.seq:2: scan n from 100000 to 0 step -1

    """
  expect_refusal(source, report)
}

test "a full table names both of two ramps that cost the same" with scenarios {
  source = """
    device d clock 1 kHz rows 20
    analog a on d range 0 A to 255 A bits 8
    analog b on d range 0 A to 255 A bits 8
    stage s for 1 s
      ramp a to 255 A until end within 5 A
      ramp b to 255 A until end within 5 A
    """
  report = """
    error: `d` needs 30 rows, but holds 20
      e.seq:1: device d clock 1 kHz rows 20
      e.seq:5: ramp a to 255 A until end within 5 A
        this ramp's tolerance calls for 28 of them
      e.seq:6: ramp b to 255 A until end within 5 A
        this ramp's tolerance calls for 28 of them

    """
  expect_refusal(source, report)
}

test "a long value and a long name are whole, and clear of the traces" with scenarios {
  source = """
    device d clock 1 kHz rows 20
    analog f on d range 384.2304 THz to 384.2305 THz bits 16 idle 384.2304 THz
    digital horizontal_imaging_repump_shutter on d
    stage load for 2 s
      set horizontal_imaging_repump_shutter to on
    stage cool for 2 s
    stage trap for 2 s
    stage image for 2 s
      set f to 384.2304844685 THz
    """
  summary = "shot      scan  lead-in  length  d rows\nshot-001  -     0 s      8 s     3/20\n"
  with_build(source, summary, () => {
    svg = read_file("o/shot-001/chart.svg") else panic("every shot has a chart")
    expect svg.contains(">384.2304844685 THz<")
      and svg.contains(">horizontal_imaging_repump_shutter<")
    expect chart_reader.misplaced_labels(svg) == []
  })
}

// Squares 1.1 this many times, from line 3 on.
fn squarings(count: Int) -> Text {
  lines = List.filled_by(count, at => "let a{at + 1} = a{at} * a{at}\n")
  "device d clock 1 kHz rows 20\nlet a0 = 1.1\n{lines.join("")}stage s for 5 ms\n"
}

test "repeated squaring is refused on the line where it passes the limit" with scenarios {
  report = """
    error: `*` gives a fraction with more than 10000 digits above or below the bar
      e.seq:16: let a14 = a13 * a13

    """
  expect_refusal(squarings(each(14, 40)), report)
}

test "repeated squaring is allowed up to the limit" with scenarios {
  with_experiment(squarings(13), () => { expect run_command("check e.seq").exit_code == 0 })
}

test "a fine scan's values are told apart" with scenarios {
  with_experiment("{single}\nscan f = 6.8346826109 GHz, 6.8346826111 GHz", () => {
    expect run_command("check e.seq").stdout.contains("shot-002  f = 6.8346826111 GHz")
  })
}

test "a tiny value of the scan isn't recorded as zero" with scenarios {
  with_experiment("{single}\nscan depth = 2.5e-30 J", () => {
    expect run_command("build e.seq -o o").exit_code == 0
    expect read_file("o/shots.csv") is some(sheet)
      and sheet.lines()[1] == "shot-001,depth,0.0000000000000000000000000000025,J,0,0.005"
  })
}

test "a shorter scan leaves none of the last build's shots" with scenarios {
  with_tool(() => {
    write_file("single.seq", single)
    expect run_command("build drop.seq -o o").exit_code == 0
    expect run_command("build single.seq -o o").exit_code == 0
    expect read_file("o/shot-001/dio.table.csv") == "tick\n0\n5\n"
    expect read_file("o/shot-001/ttl.table.csv") is none
    expect read_file("o/shot-002/ttl.table.csv") is none
  })
}

test "a conflict in a later shot leaves the last build as it was" with scenarios {
  with_tool(() => {
    expect run_command("build drop.seq -o o").exit_code == 0
    before = read_file("o/shot-001/commands.csv")
    expect run_command("build clash.seq -o o")
      == CommandResult { exit_code: 1, stderr: clash_report }
    expect read_file("o/shot-001/commands.csv") == before
  })
}

test "a folder with someone's own file in it isn't replaced" with scenarios {
  with_tool(() => {
    if each(true, false) { expect run_command("build drop.seq -o o").exit_code == 0 }
    name = each("o/notes.txt", "o/shot-001/cloud.tif")
    write_file(name, "mine")
    outcome = run_command("build drop.seq -o o")
    expect outcome.exit_code == 2 and outcome.stderr.contains("no build wrote")
    expect read_file(name) == "mine"
  })
}

test "whatever fails, the folder has the old build or the new one" with scenarios {
  with_tool(() => {
    write_file("single.seq", single)
    expect run_command("build drop.seq -o o").exit_code == 0
    check_all_or_nothing("build single.seq -o o")
  })
}

test "two builds at once don't mix their tables" with scenarios {
  with_tool(() => {
    write_file("single.seq", single)
    check_concurrent("build single.seq -o o", "build drop.seq -o o", busy: ["busy"])
  })
}
