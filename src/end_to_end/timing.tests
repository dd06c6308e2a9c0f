// When stages and instructions fall, how they're rounded, and how long a shot and its lead-in are.
import server/scenarios { read_file }
import ../main { expect_refusal, expect_summary, with_build }

test "clocks that seldom agree round the lead-in to the slowest alone" with scenarios {
  source = """
    device a clock 1 kHz rows 9
    device b clock 33.333333333 MHz rows 9
    digital shutter on a delay 2.5 ms
    stage load for 10 ms
      set shutter to on
    """
  summary = """
    shot      scan  lead-in  length  a rows  b rows
    shot-001  -     3 ms     10 ms   3/9     2/9

    """
  with_build(source, summary, () => {
    expect read_file("o/shot-001/a.table.csv") == "tick,shutter\n0,0\n1,1\n13,1\n"
  })
}

test "a shot lasts until a pulse that outlasts its stage, even one of no length" with scenarios {
  source = """
    device d clock 1 kHz rows 9
    digital probe on d
    scan t from 4 ms to -1 ms step -2 ms
    stage image for 5 ms
      pulse probe for t at 8 ms
    """
  summary = """
    shot      scan      lead-in  length  d rows
    shot-001  t = 4 ms  0 s      12 ms   3/9
    shot-002  t = 2 ms  0 s      10 ms   3/9
    shot-003  t = 0 s   0 s      8 ms    2/9

    """
  expect_summary(source, summary)
}

test "two sets that round to one tick conflict, however many stages come first" with scenarios {
  stages = List.filled_by(6, at => "stage s{at + 1} for 1.4 ms").join("\n")
  source = """
    device d clock 1 kHz rows 9
    digital c on d
    {stages}
      set c to on
      set c to off at 0.3 ms
    """
  report = """
    error: two instructions need `c` at once
      e.seq:9: set c to on
        at 7 ms, sent on tick 7
      e.seq:10: set c to off at 0.3 ms
        at 7.3 ms, sent on tick 7

    """
  expect_refusal(source, report)
}

test "a stage can't last until the start of the one that follows it" with scenarios {
  source = """
    device d clock 1 kHz rows 9
    stage load until image.start
    stage image for 1 ms
    """
  report = """
    error: load.end depends on itself: load.end needs image.start needs load.end
      e.seq:2: stage load until image.start
      e.seq:3: stage image for 1 ms

    """
  expect_refusal(source, report)
}
