// The limits on a scan's values, a table's rows and a fraction's digits.
import server/scenarios { run_command }
import ../main { expect_refusal, with_experiment }

test "a scan of a billion values is refused, and nothing is written" with scenarios {
  source = """
    device d clock 1 kHz rows 20
    scan hold from 0 s to 1 s step 1 ns
    stage trap for 1 ms + hold
    """
  report = """
    error: the scan has 1000000001 values, but the limit is 100000
      e.seq:2: scan hold from 0 s to 1 s step 1 ns

    """
  expect_refusal(source, report)
}

test "a scan of one value too many is refused" with scenarios {
  source = """
    device d clock 1 kHz rows 20
    scan n from 100000 to 0 step -1
    stage trap for 1 ms
    """
  report = """
    error: the scan has 100001 values, but the limit is 100000
      e.seq:2: scan n from 100000 to 0 step -1

    """
  expect_refusal(source, report)
}

test "a full table names both of two ramps that cost the same" with scenarios {
  source = """
    device d clock 1 kHz rows 20
    analog a on d range 0 A to 255 A bits 8
    analog b on d range 0 A to 255 A bits 8
    stage s for 1 s
      ramp a to 255 A until end within 5 A
      ramp b to 255 A until end within 5 A
    """
  report = """
    error: `d` needs 30 rows, but holds 20
      e.seq:1: device d clock 1 kHz rows 20
      e.seq:5: ramp a to 255 A until end within 5 A
        this ramp's tolerance calls for 28 of them
      e.seq:6: ramp b to 255 A until end within 5 A
        this ramp's tolerance calls for 28 of them

    """
  expect_refusal(source, report)
}

// Squares 1.1 this many times, from line 3 on.
fn squarings(count: Int) -> Text {
  lines = List.filled_by(count, at => "let a{at + 1} = a{at} * a{at}\n")
  "device d clock 1 kHz rows 20\nlet a0 = 1.1\n{lines.join("")}stage s for 5 ms\n"
}

test "repeated squaring is refused on the line where it passes the limit" with scenarios {
  report = """
    error: `*` gives a fraction with more than 10000 digits above or below the bar
      e.seq:16: let a14 = a13 * a13

    """
  expect_refusal(squarings(each(14, 40)), report)
}

test "repeated squaring is allowed up to the limit" with scenarios {
  with_experiment(squarings(13), () => { expect run_command("check e.seq").exit_code == 0 })
}
