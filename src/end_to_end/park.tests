// Channels that go back to idle when a shot ends.
import server/scenarios { read_file }
import ../main { chart_in, expect_refusal, expect_summary, with_build }

test "parked channels go back to idle when the shot ends, and others don't" with scenarios {
  source = """
    device dac clock 1 kHz rows 20
    digital shutter on dac
    digital lamp on dac
    analog coils on dac range 0 A to 15 A bits 4
    park coils, shutter
    stage load for 5 ms
      set shutter to on
      set lamp to on
      set coils to 12 A at 2 ms
    """
  summary = """
    shot      scan  lead-in  length  dac rows
    shot-001  -     0 s      5 ms    3/20

    """
  with_build(source, summary, () => {
    expect read_file("o/shot-001/dac.table.csv")
      == "tick,shutter,lamp,coils\n0,1,1,0\n2,1,1,12\n5,0,1,0\n"
    expect read_file("o/shot-001/commands.csv") == """
      device,channel,line,code,time_s,delay_s,tick
      dac,shutter,7,1,0,0,0
      dac,shutter,5,0,0.005,0,5
      dac,lamp,8,1,0,0,0
      dac,coils,9,12,0.002,0,2
      dac,coils,5,0,0.005,0,5

      """
    expect chart_in("o/shot-001").filter(line => line.starts_with("acts")) == [
      "acts off, on at 0 ms, off at 5 ms",
      "acts off, on at 0 ms",
      "acts 0 A, 12 A at 2 ms, 0 A at 5 ms",
    ]
  })
}

test "a ramp keeps its curve and hands over to `park`, in every shot" with scenarios {
  source = """
    park vco
    device dac clock 1 kHz rows 20
    analog vco on dac range -8 V to 7 V bits 4 idle 80 MHz
    calibrate vco -6 V = 80 MHz, 0 V = 20 MHz, 6 V = 10 MHz
    scan span = 8 ms, 16 ms
    stage sweep for span
      ramp vco from 20 MHz to 60 MHz until end within 12 MHz
    """
  summary = """
    shot      scan          lead-in  length  dac rows
    shot-001  span = 8 ms   0 s      8 ms    3/20
    shot-002  span = 16 ms  0 s      16 ms   3/20

    """
  with_build(source, summary, () => {
    expect read_file("o/shot-001/dac.table.csv") == "tick,vco\n0,7\n4,5\n8,2\n"
    expect read_file("o/shot-002/dac.table.csv") == "tick,vco\n0,7\n8,5\n16,2\n"
  })
}

test "a channel is parked after an instruction that outlasts the stages" with scenarios {
  source = """
    device dac clock 1 kHz rows 2
    device pulser clock 10 kHz rows 20
    digital repump on dac idle on
    digital camera on pulser
    stage image for 4 ms
      set repump to off
      pulse camera for 3 ms at 3.4 ms
    park repump
    """
  summary = """
    shot      scan  lead-in  length  dac rows  pulser rows
    shot-001  -     0 s      6.4 ms  2/2       3/20

    """
  with_build(source, summary, () => {
    expect read_file("o/shot-001/dac.table.csv") == "tick,repump\n0,0\n6,1\n"
  })
}

test "a channel that's left on its idle code gets no command" with scenarios {
  source = """
    device dac clock 1 kHz rows 20
    digital camera on dac
    analog coils on dac range 0 A to 15 A bits 4
    analog bias on dac range 0 A to 15 A bits 4 idle 3 A
    park camera, bias
    park coils
    stage image for 6 ms
      set coils to 9 A
      set coils to 0.2 A at 2 ms
      pulse camera for 1 ms at 3 ms
    """
  summary = """
    shot      scan  lead-in  length  dac rows
    shot-001  -     0 s      6 ms    5/20

    """
  with_build(source, summary, () => {
    expect read_file("o/shot-001/commands.csv") == """
      device,channel,line,code,time_s,delay_s,tick
      dac,camera,10,1,0.003,0,3
      dac,camera,10,0,0.004,0,4
      dac,coils,8,9,0,0,0
      dac,coils,9,0,0.002,0,2

      """
  })
}

const slow_to_close = """
  device d clock 1 kHz rows 9
  digital shutter on d on_delay 1 ms off_delay 4 ms
  park shutter
  stage load for 10 ms

  """

test "a return is sent early by its own delay" with scenarios {
  summary = "shot      scan  lead-in  length  d rows\nshot-001  -     4 ms     10 ms   4/9\n"
  with_build(slow_to_close + "set shutter to on", summary, () => {
    expect read_file("o/shot-001/d.table.csv") == "tick,shutter\n0,0\n3,1\n10,0\n14,0\n"
  })
}

test "a return that would overtake the last set conflicts with it" with scenarios {
  report = """
    error: two instructions need `shutter` at once, allowing for its delay
      e.seq:5: set shutter to on at 8 ms
        at 8 ms, sent on tick 11
      e.seq:3: park shutter
        at 10 ms, sent on tick 10

    """
  expect_refusal(slow_to_close + "set shutter to on at 8 ms", report)
}

test "a channel called `park` can be parked" with scenarios {
  source = """
    device dac clock 1 kHz rows 20
    digital park on dac
    park park
    stage hold for 3 ms
      set park to on at 1 ms
    """
  summary = """
    shot      scan  lead-in  length  dac rows
    shot-001  -     0 s      3 ms    3/20

    """
  expect_summary(source, summary)
}

test "an unknown channel can't be parked" with scenarios {
  source = """
    device dac clock 1 kHz rows 20
    digital shutter on dac
    park shutter, coils
    stage load for 5 ms
      set shutter to on
    """
  report = """
    error: there's no channel called `coils`
      e.seq:3: park shutter, coils

    """
  expect_refusal(source, report)
}

test "a channel can't be parked twice" with scenarios {
  source = """
    device dac clock 1 kHz rows 20
    digital shutter on dac
    park shutter
    stage load for 5 ms
      set shutter to on
    park shutter
    """
  report = """
    error: `shutter` is parked twice
      e.seq:3: park shutter
      e.seq:6: park shutter

    """
  expect_refusal(source, report)
}
