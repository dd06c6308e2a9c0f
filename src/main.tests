// These tests run the real main on a simulated machine.
import server/scenarios { CommandResult, run_command }

const drop = """
  device ttl clock 1 kHz rows 8
  digital shutter on ttl delay 3 ms
  scan tof = 5 ms, 10.4 ms
  stage fall for tof
  stage image for 4 ms
    pulse shutter for 2 ms
  """

// The first value of the scan is fine.
const clash = drop + "\n  set shutter to off at fall.start + 11 ms"

const drop_summary = """
  shot      scan           lead-in  length   ttl rows
  shot-001  tof = 5 ms     3 ms     9 ms     4/8
  shot-002  tof = 10.4 ms  3 ms     14.4 ms  4/8

  """

const clash_report = """
  error: with tof = 10.4 ms, two instructions need `shutter` at once
    clash.seq:6: pulse shutter for 2 ms
      from 10.4 ms to 12.4 ms, sent on ticks 10 to 12
    clash.seq:7: set shutter to off at fall.start + 11 ms
      at 11 ms, sent on tick 11

  """

fn with_tool(scene: fn()) {
  scenarios.run(main, autostart: false, files: [("drop.seq", drop), ("clash.seq", clash)], scene)
}

test "check summarizes every shot" with scenarios {
  with_tool(() => {
    expect run_command("check drop.seq") == CommandResult { stdout: drop_summary }
  })
}

test "a conflict in any shot names both instructions" with scenarios {
  with_tool(() => {
    expect run_command("check clash.seq") == CommandResult { exit_code: 1, stderr: clash_report }
  })
}

test "a missing file or a wrong command line exits with 2" with scenarios {
  with_tool(() => {
    expect run_command("check x")
      == CommandResult { exit_code: 2, stderr: "error: \"x\": no such file or folder\n" }
    expect run_command("check").exit_code == 2
  })
}
