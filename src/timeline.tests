import ./helpers { refusal }
import ./parser

fn timeline_of(source: Str) -> Timeline { Timeline(parser.parse(source)) }

// The value of `name` in each shot.
fn values_of(name: Str, source: Str) -> List<Text> {
  timeline = timeline_of(source)
  List.filled_by(timeline.shot_count(), shot => {
    "{timeline.values(shot).get(name) else panic("the test defines it")}"
  })
}

test "a stage follows the one above it, unless it says otherwise" {
  source = """
    stage a for 2 s
    stage b until d.start - gap at a.end - 1 s
    stage c for b.end - b.start
    stage d for 1 s at 5 s
    let gap = 500 ms
    """
  expect values_of("b.start", source) == ["1 s"]
  expect values_of("c.start", source) == ["4.5 s"]
  expect values_of("c.end", source) == ["8 s"]
}

test "a start may be timed from an end that doesn't depend on it" {
  load = "stage load for 1 s\n"
  expect values_of("a.start", load + "stage a at end - 5 ms until load.end") == ["995 ms"]
  expect values_of("b.start", load + "stage a until b.end - 5 ms\nstage b until load.start + 2 s")
    == ["1.995 s"]
}

test "a stage may be timed from its own instruction, if that's timed from elsewhere" {
  source = """
    stage load for 1 s
    stage image at flash.start - 1 ms for 9 ms
      pulse probe at load.end + 5 ms for 2 ms as flash
    digital probe on d
    """
  expect values_of("image.start", source) == ["1.004 s"]
}

test "three thousand thirds of a millisecond are exactly a second" {
  source = List.filled_by(3000, number => "stage s{number} for 1 ms / 3").join("\n")
  expect seconds_at(timeline_of(source).values(0), "s2999.end") == fraction.whole(1)
}

test "a scan moves all that depends on it" {
  stages = "stage a for t\nstage b for 1 ms\nlet unit = 0.1 ms\n"
  expect values_of("b.end", stages + "scan t = 5 ms, unit") == ["6 ms", "1.1 ms"]
  expect values_of("b.end", stages + "scan t from unit to 0.3 ms step unit")
    == ["1.1 ms", "1.2 ms", "1.3 ms"]
  expect values_of("t", stages + "scan t from 5 s to 0 s step -2 s") == ["5 s", "3 s", "1 s"]
  expect values_of("t", stages + "scan t from 5 s to 5 s step 1 s") == ["5 s"]
}

test "impossible times are explained" {
  expect refusal(() => timeline_of("stage a for t")) == "1: `t` isn't defined"
  expect refusal(() => timeline_of("stage a for 1 V")) == "1: expected a duration, but found 1 V"
  expect refusal(() => timeline_of("stage a until 1 s")) == "1: expected a moment, but found 1 s"
  expect refusal(() => timeline_of("stage a for 1 s at 3"))
    == "1: expected a moment or a duration, but found 3"
  expect refusal(() => timeline_of("stage a for -1 ms")) == "1: this ends 1 ms before it starts"
  expect refusal(() => timeline_of("stage a for 1 s at -1 ms"))
    == "1: this starts 1 ms before the experiment does"
  expect refusal(() => timeline_of("stage a until b.start\nstage b for 1 s"))
    == "1, 2: a.end depends on itself: a.end needs b.start needs a.end"
}

test "an end before its start is refused, whichever is worked out first" {
  backward = each("at z.end + 1 ms until z.end", "at end + 1 ms until z.end", "until start - 1 ms")
  expect refusal(() => timeline_of("stage z for 1 s\nstage a {backward}"))
    == "2: this ends 1 ms before it starts"
}

test "a start that may be a duration in any shot depends on its stage" {
  at = each("1 ms", "z.end - z.start", "t", "z.end - t")
  source = "digital c on d\nscan t = {each("1 ms, z.start", "z.start, 1 ms")}\nstage z for 1 s"
  expect refusal(
    () => timeline_of("{source}\nstage a at p.start for 1 s\nset c to on at {at} as p")
  ) == "4, 5: a.start depends on itself: a.start needs p.start needs a.start"
}

test "impossible scans are explained" {
  expect refusal(() => timeline_of("stage a for 1 s\nscan t from 1 to 2 step {each("0", "-1")}"))
    == "2: the scan's step doesn't lead from its first value to its last"
  expect refusal(() => timeline_of("stage a for 1 s\nscan t from 0 to 1 step 1e-30"))
    == "2: the scan has too many values to count"
  expect refusal(() => timeline_of("stage a for 1 s\nscan t = 1, t"))
    == "2: t depends on itself: t needs t"
}

// `scan` has this many values.
fn check_size(scan: Str, count: Int) {
  source = "stage a for 1 s\nscan t {scan}"
  if count <= 100_000 {
    expect timeline_of(source).shot_count() == count
  } else {
    expect refusal(() => timeline_of(source))
      == "2: the scan has {count} values, but the limit is 100000"
  }
}

test "a stepped scan may have 100,000 values and no more" (first: i16, stride: u8, any_count: u32) {
  count = each(100_000, 100_001, Int(any_count) + 1)
  step = each(-1, 1) * (Int(stride) + 1)

  // It may end between two steps.
  last = "{first + (count - 1) * step} ms + {step} ms * {each("0", "0.999")}"
  check_size("from {first} ms to {last} step {step} ms", count)
}

test "a listed scan may have 100,000 values and no more" {
  count = each(100_000, 100_001)
  check_size("= {"1, ".repeat(count - 1)}1", count)
}

// How a moment is written: from a moment, from a setting that holds one, or as a duration.
type Form = direct | by_setting | relative

// Moments may only refer to those that come before them in order of `rank`.
data Wording { rank: u8, anchor: u8, form: Form }

data Interval { start: u8, length: u8, wordings: [Wording; 2] }

// A duration counts from `origin`.
data Planned { name: Text, time: Int, origin: Text, wording: Wording }

fn Interval.moments(self, name: Str, origin: Str) -> List<Planned> {
  start = Planned { name: "{name}.start", time: @start, origin, wording: @wordings[0] }
  time = start.time + @length
  [start, Planned { name: "{name}.end", time, origin: start.name, wording: @wordings[1] }]
}

test "moments can be timed from one another in any order that has no circle" (
  stages: [(Interval, Interval); 3],
) {
  var planned = List<Planned>()
  for at, (stage, pulse) in stages {
    planned += stage.moments("s{at}", "zero.start") + pulse.moments("p{at}", "s{at}.start")
  }

  var source = "digital c on d\nstage zero for 0 s\n", clauses = Map<Text, Text>()
  var known: Map<Text, Int> = Map.of_pairs([("zero.start", 0)])
  for at, moment in planned.sorted_by(each => each.wording.rank) {
    anchor = known.entry_list()[Int(moment.wording.anchor) % known.size]
    var written: Text = "{anchor.key} + {moment.time - anchor.value} ms", ending = "until"
    if moment.wording.form is :relative and known.has(moment.origin) {
      written.add(" - {moment.origin}")
      ending = "for"
    }

    if moment.wording.form is not :direct {
      source.add("let t{at} = {written}\n")
      written = "t{at}"
    }

    (owner, edge) = moment.name.cut('.')
    clauses.get_or_insert(owner, "").add(" {if edge == "end" { ending } else { "at" }} {written}")
    known[moment.name] = moment.time
  }

  for at in 0..stages.size {
    (some(stage), some(pulse)) =
      (clauses.get("s{at}"), clauses.get("p{at}")) else panic("each has two moments")
    source.add("stage s{at} {stage}\npulse c {pulse} as p{at}\n")
  }

  values = timeline_of(source).values(0)
  for name, time in known {
    expect seconds_at(values, name) == fraction.ratio(time, 1000)
  }
}
