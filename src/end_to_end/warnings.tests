// The warning for a pulse that gains or loses a tick during a scan.
import server/scenarios { CommandResult, read_file, run_command }
import ../main { expect_both_commands, expect_refusal, expect_summary, with_experiment }
import ../pulse_scan { PulseScan }

const uneven_probe = """
  device d clock 100 kHz rows 9
  digital probe on d
  scan tof from 1 ms to 1.005 ms step 2.5 us
  stage fall for tof
  stage image for 1 ms
    pulse probe for 15 us
  """

test "a pulse that loses a tick during a scan gets a warning" with scenarios {
  summary = """
    shot      scan             lead-in  length     d rows
    shot-001  tof = 1 ms       0 s      2 ms       4/9
    shot-002  tof = 1.0025 ms  0 s      2.0025 ms  4/9
    shot-003  tof = 1.005 ms   0 s      2.005 ms   4/9

    """
  warning = """
    warning: this pulse's commands are 2 ticks apart with tof = 1.0025 ms, but 1 tick apart with tof = 1.005 ms
      e.seq:6: pulse probe for 15 us

    """
  with_experiment(uneven_probe, () => {
    expect_both_commands(CommandResult { stdout: summary, stderr: warning })
  })
}

test "a pulse of whole ticks gets a warning if its delays make it gain one" with scenarios {
  source = """
    device d clock 100 kHz rows 9
    digital shutter on d on_delay 15 us off_delay 0 s
    scan tof = 1 ms, 1.005 ms
    stage fall for tof
    stage image for 1 ms
      pulse shutter for 20 us
    """
  summary = """
    shot      scan            lead-in  length    d rows
    shot-001  tof = 1 ms      20 us    2 ms      4/9
    shot-002  tof = 1.005 ms  20 us    2.005 ms  4/9

    """
  warning = """
    warning: this pulse's commands are 3 ticks apart with tof = 1 ms, but 4 ticks apart with tof = 1.005 ms
      e.seq:6: pulse shutter for 20 us

    """
  with_experiment(source, () => {
    expect_both_commands(CommandResult { stdout: summary, stderr: warning })
    expect read_file("o/shot-002/d.table.csv") == "tick,shutter\n0,0\n101,1\n105,0\n203,0\n"
  })
}

test "a pulse that keeps its ticks, or whose length is scanned, gets no warning" with scenarios {
  source = """
    device d clock 100 kHz rows 9
    digital probe on d
    digital camera on d
    scan t = 100 us, 125 us
    stage fall for t
    stage image for 1 ms
      pulse probe for 20 us
      pulse camera for t
    """
  summary = """
    shot      scan        lead-in  length    d rows
    shot-001  t = 100 us  0 s      1.1 ms    5/9
    shot-002  t = 125 us  0 s      1.125 ms  5/9

    """
  expect_summary(source, summary)
}

test "a run that fails gives its error and no warning" with scenarios {
  source = uneven_probe.replace("to 1.005 ms", "to 1.01 ms") + "\nlet x = 1 s / (1.01 ms - tof)"
  report = """
    error: with tof = 1.01 ms, division by zero
      e.seq:7: let x = 1 s / (1.01 ms - tof)

    """
  expect_refusal(source, report)
}

fn check_warnings(generated: PulseScan) {
  with_experiment(generated.source(), () => {
    outcome = run_command("check e.seq")
    expect outcome.stderr == generated.warnings() and outcome.exit_code == 0
  })
}

test "just the pulses that gain or lose a tick get a warning" (generated: PulseScan)
    with scenarios {
  check_warnings(generated)
}

// However few scans are generated, these have several warnings, and each reason for having none.
test "pulses of every kind get their warnings, whatever is scanned" with scenarios {
  scanned = each(0..=pulse_scan.Scanned.all.size)
  check_warnings(pulse_scan.of_every_kind(pulse_scan.Scanned.all.get(scanned), each(false, true)))
}
