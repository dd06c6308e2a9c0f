// How very large, small or fine values are shown in the summary, the sheets and the chart.
import server/scenarios { read_file, run_command }
import ../chart_reader
import ../main { chart_in, expect_summary, single, with_build, with_experiment }

test "times may be given in picoseconds" with scenarios {
  source = """
    device awg clock 500 ps rows 9
    digital gate on awg delay 1200 ps
    stage kick for 20000 ps
      pulse gate for 5 ns at 2 ns
    """
  summary = "shot      scan  lead-in  length  awg rows\nshot-001  -     1.5 ns   20 ns   4/9\n"
  expect_summary(source, summary)
}

test "a long value and a long name are whole, and clear of the traces" with scenarios {
  source = """
    device d clock 1 kHz rows 20
    analog f on d range 384.2304 THz to 384.2305 THz bits 16 idle 384.2304 THz
    digital horizontal_imaging_repump_shutter on d
    stage load for 2 s
      set horizontal_imaging_repump_shutter to on
    stage cool for 2 s
    stage trap for 2 s
    stage image for 2 s
      set f to 384.2304844685 THz
    """
  summary = "shot      scan  lead-in  length  d rows\nshot-001  -     0 s      8 s     3/20\n"
  with_build(source, summary, () => {
    svg = read_file("o/shot-001/chart.svg") else panic("every shot has a chart")
    expect svg.contains(">384.2304844685 THz<")
      and svg.contains(">horizontal_imaging_repump_shutter<")
    expect chart_reader.misplaced_labels(svg) == []
  })
}

test "a lane's label is as fine as a millionth of a code, and no finer" with scenarios {
  source = """
    device d clock 1 kHz rows 9
    analog bias on d range 0 V to 10 V bits 4
    stage hold for 5 ms
      set bias to 10 V / 3 at 1 ms
    """
  summary = "shot      scan  lead-in  length  d rows\nshot-001  -     0 s      5 ms    3/9\n"
  with_build(source, summary, () => {
    expect chart_in("o/shot-001").last() == "acts 0 V, 3.333333 V at 1 ms"
  })
}

test "a fine scan's values are told apart" with scenarios {
  with_experiment("{single}\nscan f = 6.8346826109 GHz, 6.8346826111 GHz", () => {
    expect run_command("check e.seq").stdout.contains("shot-002  f = 6.8346826111 GHz")
  })
}

test "a tiny value of the scan isn't recorded as zero" with scenarios {
  with_experiment("{single}\nscan depth = 2.5e-30 J", () => {
    expect run_command("build e.seq -o o").exit_code == 0
    expect read_file("o/shots.csv") is some(sheet)
      and sheet.lines()[1] == "shot-001,depth,0.0000000000000000000000000000025,J,0,0.005"
  })
}
