// Ramps of no length, which a scan from zero makes.
import server/scenarios { read_file }
import ../main { expect_refusal, with_build }

const loaded_coil = """
  device dac clock 1 kHz rows 20
  analog coil on dac range 0 A to 15 A bits 4
  stage load for 5 ms
    set coil to 2 A

  """

const squeeze = loaded_coil + """
  scan squeeze = 0 ms, 4 ms
  stage compress for squeeze
    ramp coil to 10 A until end within 1 A
  stage release for 5 ms
    set coil to 0 A
  """

test "a ramp's length can be scanned from zero" with scenarios {
  summary = """
    shot      scan            lead-in  length  dac rows
    shot-001  squeeze = 0 s   0 s      10 ms   3/20
    shot-002  squeeze = 4 ms  0 s      14 ms   7/20

    """
  with_build(squeeze, summary, () => {
    expect read_file("o/shot-001/dac.table.csv") == "tick,coil\n0,2\n5,0\n10,0\n"
    expect read_file("o/shot-001/commands.csv") == """
      device,channel,line,code,time_s,delay_s,tick
      dac,coil,4,2,0,0,0
      dac,coil,7,10,0.005,0,5
      dac,coil,9,0,0.005,0,5

      """
  })
}

test "a ramp carries on from a ramp of no length" with scenarios {
  source = loaded_coil + """
    stage compress for 0 ms
      ramp coil to 10 A until end within 1 A
    stage relax for 4 ms
      ramp coil to 2 A until end within 1 A
    """
  summary = "shot      scan  lead-in  length  dac rows\nshot-001  -     0 s      9 ms    6/20\n"
  with_build(source, summary, () => {
    expect read_file("o/shot-001/dac.table.csv") == "tick,coil\n0,2\n5,9\n6,7\n7,5\n8,3\n9,2\n"
  })
}

test "a pulse returns to the last of two ramps of no length" with scenarios {
  source = loaded_coil + """
    stage first for 0 ms
      ramp coil to 6 A until end within 1 A
    stage second for 0 ms
      ramp coil to 10 A until end within 1 A
    stage kick for 5 ms
      pulse coil to 6 A for 2 ms
    """
  summary = "shot      scan  lead-in  length  dac rows\nshot-001  -     0 s      10 ms   4/20\n"
  with_build(source, summary, () => {
    expect read_file("o/shot-001/dac.table.csv") == "tick,coil\n0,2\n5,6\n7,10\n10,10\n"
  })
}

test "a ramp of no length conflicts with a set on an earlier line" with scenarios {
  source = loaded_coil + """
    stage compress for 5 ms
      set coil to 4 A
      ramp coil to 10 A for 0 ms within 1 A
    """
  report = """
    error: two instructions need `coil` at once
      e.seq:6: set coil to 4 A
        at 5 ms, sent on tick 5
      e.seq:7: ramp coil to 10 A for 0 ms within 1 A
        at 5 ms, sent on tick 5

    """
  expect_refusal(source, report)
}

test "a ramp of no length conflicts inside a pulse" with scenarios {
  source = loaded_coil + """
    stage kick for 5 ms
      ramp coil to 10 A for 0 ms at 2 ms within 1 A
      pulse coil to 6 A for 4 ms
    """
  report = """
    error: two instructions need `coil` at once
      e.seq:7: pulse coil to 6 A for 4 ms
        from 5 ms to 9 ms, sent on ticks 5 to 9
      e.seq:6: ramp coil to 10 A for 0 ms at 2 ms within 1 A
        at 7 ms, sent on tick 7

    """
  expect_refusal(source, report)
}
