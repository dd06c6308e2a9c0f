// Runs the real main on a simulated machine. The tests here are of the two commands themselves.
// Those in end_to_end/ have a file for each subject, and share the helpers that are `pub`.
import server/scenarios { CommandResult, read_file, run_command }
import ./chart_reader

// Runs `scene` on a machine that has `source` in e.seq.
pub fn with_experiment(source: Str, scene: fn()) {
  scenarios.run(main, autostart: false, files: [("e.seq", source)], scene)
}

// Checks e.seq, and then builds it into the folder `o`.
pub fn expect_both_commands(outcome: CommandResult) {
  expect run_command("check e.seq") == outcome
  expect run_command("build e.seq --out o") == outcome
}

// Expects this summary and no warning, and then runs `scene` to look at what was written.
pub fn with_build(source: Str, summary: Str, scene: fn()) {
  with_experiment(source, () => {
    expect_both_commands(CommandResult { stdout: summary })
    scene()
  })
}

pub fn expect_summary(source: Str, summary: Str) {
  with_build(source, summary, () => {})
}

pub fn expect_refusal(source: Str, report: Str) {
  with_experiment(source, () => {
    expect_both_commands(CommandResult { exit_code: 1, stderr: report })
    expect read_file("o/shots.csv") is none
  })
}

pub fn chart_in(folder: Str) -> List<Text> {
  chart_reader.read_back(read_file("{folder}/chart.svg") else panic("every shot has a chart"))
}

const drop = """
  device ttl clock 1 kHz rows 8
  digital shutter on ttl delay 3 ms
  scan tof = 5 ms, 10.4 ms
  stage fall for tof
  stage image for 4 ms
    pulse shutter for 2 ms
  """

// The first value of the scan is fine.
const clash = drop + "\n  set shutter to off at fall.start + 11 ms"

pub const single = "device dio clock 1 kHz rows 8\nstage wait for 5 ms"

const drop_summary = """
  shot      scan           lead-in  length   ttl rows
  shot-001  tof = 5 ms     3 ms     9 ms     4/8
  shot-002  tof = 10.4 ms  3 ms     14.4 ms  4/8

  """

pub const clash_report = """
  error: with tof = 10.4 ms, two instructions need `shutter` at once
    clash.seq:6: pulse shutter for 2 ms
      from 10.4 ms to 12.4 ms, sent on ticks 10 to 12
    clash.seq:7: set shutter to off at fall.start + 11 ms
      at 11 ms, sent on tick 11

  """

// Runs `scene` on a machine that has drop.seq and clash.seq.
pub fn with_samples(scene: fn()) {
  scenarios.run(main, autostart: false, files: [("drop.seq", drop), ("clash.seq", clash)], scene)
}

test "check summarizes every shot" with scenarios {
  with_samples(() => {
    expect run_command("check drop.seq") == CommandResult { stdout: drop_summary }
  })
}

test "a conflict in any shot names both instructions" with scenarios {
  with_samples(() => {
    expect run_command("check clash.seq") == CommandResult { exit_code: 1, stderr: clash_report }
  })
}

test "a missing file or a wrong command line exits with 2" with scenarios {
  with_samples(() => {
    expect run_command("check x")
      == CommandResult { exit_code: 2, stderr: "error: \"x\": no such file or folder\n" }
    expect run_command("check").exit_code == 2
  })
}

test "build writes a table for every value of the scan" with scenarios {
  with_samples(() => {
    expect run_command("build drop.seq --out o") == CommandResult { stdout: drop_summary }
    expect read_file("o/shot-001/ttl.table.csv") == "tick,shutter\n0,0\n5,1\n7,0\n12,0\n"
    expect read_file("o/shot-002/ttl.table.csv") == "tick,shutter\n0,0\n10,1\n12,0\n17,0\n"
    expect read_file("o/shot-002/chart.svg") is some(svg) and svg.contains("tof = 10.4 ms")
    expect read_file("o/shot-002/commands.csv") == """
      device,channel,line,code,time_s,delay_s,tick
      ttl,shutter,6,1,0.0104,0.003,10
      ttl,shutter,6,0,0.0124,0.003,12

      """
    expect read_file("o/shots.csv") == """
      shot,setting,value,unit,lead_in_s,length_s
      shot-001,tof,0.005,s,0.003,0.009
      shot-002,tof,0.0104,s,0.003,0.0144

      """
  })
}
