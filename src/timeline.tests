import ./helpers
import ./parser

// The value of `name` in each shot.
fn values_of(name: Str, source: Str) -> List<Text> {
  timeline = Timeline(parser.parse(source))
  List.filled_by(timeline.shot_count(), shot => {
    "{timeline.values(shot).get(name) else panic("the test defines it")}"
  })
}

fn mistake(source: Str) -> Text {
  helpers.refusal(() => { _ = values_of("a.end", source) })
}

test "a stage follows the one above it, unless it says otherwise" {
  source = """
    stage a for 2 s
    stage b until d.start - gap at a.end - 1 s
    stage c for b.end - b.start
    stage d for 1 s at 5 s
    let gap = 500 ms
    """
  expect values_of("b.start", source) == ["1 s"]
  expect values_of("c.start", source) == ["4.5 s"]
  expect values_of("c.end", source) == ["8 s"]
}

test "a start may be timed from an end that doesn't depend on it" {
  load = "stage load for 1 s\n"
  expect values_of("a.start", load + "stage a at end - 5 ms until load.end") == ["995 ms"]
  expect values_of("b.start", load + "stage a until b.end - 5 ms\nstage b until load.start + 2 s")
    == ["1.995 s"]
}

test "a stage may be timed from its own instruction, if that's timed from elsewhere" {
  source = """
    stage load for 1 s
    stage image at flash.start - 1 ms for 9 ms
      pulse probe at load.end + 5 ms for 2 ms as flash
    digital probe on d
    """
  expect values_of("image.start", source) == ["1.004 s"]
}

test "three thousand thirds of a millisecond are exactly a second" {
  source = List.filled_by(3000, number => "stage s{number} for 1 ms / 3").join("\n")
  expect seconds_at(Timeline(parser.parse(source)).values(0), "s2999.end") == fraction.whole(1)
}

test "a scan moves all that depends on it" {
  stages = "stage a for t\nstage b for 1 ms\nlet unit = 0.1 ms\n"
  expect values_of("b.end", stages + "scan t = 5 ms, unit") == ["6 ms", "1.1 ms"]
  expect values_of("b.end", stages + "scan t from unit to 0.3 ms step unit")
    == ["1.1 ms", "1.2 ms", "1.3 ms"]
  expect values_of("t", stages + "scan t from 5 s to 0 s step -2 s") == ["5 s", "3 s", "1 s"]
  expect values_of("t", stages + "scan t from 5 s to 5 s step 1 s") == ["5 s"]
}

test "impossible times are explained" {
  expect mistake("stage a for t") == "1: `t` isn't defined"
  expect mistake("stage a for 1 V") == "1: expected a duration, but found 1 V"
  expect mistake("stage a until 1 s") == "1: expected a moment, but found 1 s"
  expect mistake("stage a for 1 s at 3") == "1: expected a moment or a duration, but found 3"
  expect mistake("stage a for -1 ms") == "1: this ends 1 ms before it starts"
  expect mistake("stage a for 1 s at -1 ms") == "1: this starts 1 ms before the experiment does"
  expect mistake("stage a until b.start\nstage b for 1 s")
    == "1, 2: a.end depends on itself: a.end needs b.start needs a.end"
}

test "impossible scans are explained" {
  expect mistake("stage a for 1 s\nscan t from 1 to 2 step {each("0", "-1")}")
    == "2: the scan's step doesn't lead from its first value to its last"
  expect mistake("stage a for 1 s\nscan t from 0 to 1 step 1e-30")
    == "2: the scan has too many values to count"
  expect mistake("stage a for 1 s\nscan t = 1, t") == "2: t depends on itself: t needs t"
}
