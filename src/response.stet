// What each of a channel's codes really outputs, and which code is best for an output.
part proofs/response

import ./band { Band }
import ./exact { Ratio }
import ./fraction { Fraction }
import ./segment { Point, Reading, Segment }
import ./setpoint { Code }

// Only the codes from `first` to `last` lie between the points, so no others are ever chosen.
pub type Response { pub readonly first: Code, pub readonly last: Code, segments: List<Segment> }
  claim @segments.size > 0 and @first <= @last
  claim are_joined(@segments)
  claim @segments[0].start.drive.value().is_at_most(exact.whole(@first))
  claim exact.whole(@last).is_at_most(@segments[@segments.size - 1].end.drive.value())

spec fn are_joined(segments: [Segment]) -> Bool {
  every at in 1..segments.size {
    identical(segments[at - 1].end, segments[at].start)
      and segments[at].is_rising() == segments[0].is_rising()
  }
}

pub spec fn Response.uses(self, code: Int) -> Bool { @first <= code <= @last }

// Whether its segments join these points, and it uses just the codes from the first to the last.
pub spec fn Response.runs_through(self, points: [Point]) -> Bool {
  opaque
  points.size == @segments.size + 1
    and (every at, each in @segments {
      identical(each.start, points[at]) and identical(each.end, points[at + 1])
    })
    and every code: Code {
      @uses(code) == lies_between(code, points[0], points[points.size - 1])
    }
}

// Whether code 0 outputs `low` and `top_code` outputs `high`, with one line between them.
pub spec fn Response.is_straight(self, low: Fraction, high: Fraction, top_code: Code) -> Bool {
  opaque
  @segments is [only]
    and @first == 0
    and @last == top_code
    and only.start.reading() == Reading { drive: exact.whole(0), output: low.value() }
    and only.end.reading() == Reading { drive: exact.whole(top_code), output: high.value() }
}

pub spec fn lies_between(code: Int, lowest: Point, highest: Point) -> Bool {
  lowest.drive.value().is_at_most(exact.whole(code))
    and exact.whole(code).is_at_most(highest.drive.value())
}

// The real output, which is on the line between the two points that the code lies between.
pub spec fn Response.output_at(self, code: Int) -> Ratio {
  opaque

  claim result.bottom > 0

  @segments[@segment_of(code)].output_at(exact.whole(code))
}

spec fn Response.segment_of(self, code: Int) -> Int {
  opaque

  claim 0 <= result < @segments.size
  claim if @uses(code) {
    lies_between(code, @segments[result].start, @segments[result].end)
  }

  @segments.find_where(each => exact.whole(code).is_at_most(each.end.drive.value())) else 0
}

spec fn Response.miss(self, code: Int, target: Ratio) -> Ratio {
  opaque

  claim if target.bottom > 0 { result.bottom > 0 }

  @output_at(code).distance_to(target)
}

// Whether `code`'s output is nearer than `other`'s, or else is as near and `code` is no lower.
pub spec fn Response.prefers(self, code: Int, other: Int, target: Ratio) -> Bool {
  opaque
  if code >= other {
    @miss(code, target).is_at_most(@miss(other, target))
  } else {
    not @miss(other, target).is_at_most(@miss(code, target))
  }
}

pub spec fn Response.is_nearest(self, code: Int, target: Ratio) -> Bool {
  @uses(code) and every other in @first..=@last { @prefers(code, other, target) }
}

pub spec fn Response.is_within(self, code: Int, allowed: Band) -> Bool {
  @uses(code) and allowed.includes(@output_at(code))
}

// The drives have to rise, and the outputs to rise or fall. Returns none if no code lies between
// the points.
pub fn through(points: [Point]) -> Response? {
  require points.size >= 2
  claim match result {
    some(outputs) => outputs.runs_through(points)
    none => every code: Code { not lies_between(code, points[0], points[points.size - 1]) }
  }

  first = -segment.round_down(points[0].drive.neg())
  last = segment.round_down(points[points.size - 1].drive)
  if last < first { return none }
  Response { first, last, segments: join(points) }
}

fn join(points: [Point]) -> List<Segment> {
  require points.size >= 2
  claim result.size == points.size - 1 and are_joined(result)
  claim every at, each in result {
    identical(each.start, points[at]) and identical(each.end, points[at + 1])
  }

  var segments = List<Segment>()
  for at in 1..points.size {
    invariant every done, each in segments {
      identical(each.start, points[done])
        and identical(each.end, points[done + 1])
        and each.is_rising() == segments[0].is_rising()
    }

    segments.push(Segment(points[at - 1], points[at]))
    if segments[at - 1].is_rising() != segments[0].is_rising() {
      panic("the outputs never turn back")
    }
  }

  segments
}

// For a channel with no calibration.
pub fn straight(low: Fraction, high: Fraction, top_code: Code) -> Response {
  claim result.is_straight(low, high, top_code)

  bottom = Point { drive: fraction.whole(0), output: low }
  top = Point { drive: fraction.whole(top_code), output: high }
  through([bottom, top]) else panic("its ends are codes")
}

pub fn Response.output_of(self, code: Code) -> Fraction {
  require @first <= code <= @last
  claim result.value().equals(@output_at(code))

  at = @segments.size.partition_point(each => @segments[each].last_code < code)
  output = @segments[at].output_for(fraction.whole(code))
  proof code_is_on_segment(self, at, code)
  proof has_one_output(self, at, code, output.value())
  output
}

// The codes on either side of a measured output, or the closest two if it lies past them all. They
// differ unless there's only one code.
fn Response.codes_around(self, output: Fraction) -> (Code, Code) {
  claim @brackets(result.0, result.1, output.value())

  at = @find_segment(output)
  drive = @segments[at].drive_for(output)
  below = segment.round_down(drive)
  lower = max(min(below, @last - 1), @first)
  upper = min(lower + 1, @last)

  spec reading = Reading { drive: drive.value(), output: output.value() }
  proof drive_divides_codes(self, at, reading, below, lower)
  proof drive_divides_codes(self, at, reading, below, upper)
  (lower, upper)
}

// This is `partition_point`, written out because a proof can't follow big numbers in a closure.
fn Response.find_segment(self, output: Fraction) -> Int {
  claim 0 <= result <= @segments.size
  claim result == 0 or not @segments[result - 1].reaches(output.value())
  claim result == @segments.size or @segments[result].reaches(output.value())

  var low = 0, high = @segments.size
  while low < high {
    // The segment before `low` stops short, and the one at `high` doesn't.
    invariant low == 0 or not @segments[low - 1].reaches(output.value())
    invariant high == @segments.size or @segments[high].reaches(output.value())

    middle = (low + high) / 2
    if @segments[middle].stops_short_of(output) { low = middle + 1 } else { high = middle }
  }

  low
}

pub fn Response.spacing_at(self, output: Fraction) -> Fraction? {
  (lower, upper) = @codes_around(output)
  if lower == upper { none } else { @output_of(lower).distance_to(@output_of(upper)) }
}

// How far a code's output is along the way from one code's to another's.
pub fn Response.share_of(self, code: Code, from: Code, to: Code) -> F64 {
  start = @output_of(from)
  span = @output_of(to).sub(start)
  @output_of(code).sub(start).div(span).to_float() else panic("it lies between them")
}

data Choice { code: Code, output: Fraction, miss: Fraction }

fn Response.choice(self, code: Code, target: Fraction) -> Choice {
  claim result.code == code and result.output.value().equals(@output_at(code))
  claim result.miss.value().equals(@miss(code, target.value()))

  output = @output_of(code)
  miss = output.distance_to(target)
  proof exact.equal_distances(output.value(), @output_at(code), target.value())
  Choice { code, output, miss }
}

// The nearer comes first, or the higher code in a tie.
fn Response.choices_for(self, target: Fraction) -> (Choice, Choice) {
  claim @are_best_two(result.0.code, result.1.code, target.value())
  claim result.0.output.value().equals(@output_at(result.0.code))
  claim result.1.output.value().equals(@output_at(result.1.code))

  codes = @codes_around(target)
  (lower, upper) = (@choice(codes.0, target), @choice(codes.1, target))
  proof exact.equals_compare_alike(
    lower.miss.value(),
    @miss(codes.0, target.value()),
    upper.miss.value(),
  )
  if lower.miss.is_below(upper.miss) { (lower, upper) } else { (upper, lower) }
}

// `target` has to be among the measured outputs.
pub fn Response.nearest(self, target: Fraction) -> Code {
  claim @is_nearest(result, target.value())

  choices = @choices_for(target)
  prove every other in @first..=@last { @prefers(choices.0.code, other, target.value()) } by {
    best_of_two_is_best(self, choices.0.code, choices.1.code, other, target.value())
  }

  choices.0.code
}

// The nearest of the codes whose outputs are `allowed`, if there are any.
pub fn Response.nearest_within(self, target: Fraction, allowed: Band) -> Code? {
  claim match result {
    some(code) => @is_within(code, allowed)
    none => every code: Code { not @is_within(code, allowed) }
  }

  if allowed.is_empty() { return none }
  inside = allowed.clamp(target)
  (nearer, further) = @choices_for(inside)
  proof band.includes_equals_alike(allowed, nearer.output.value(), @output_at(nearer.code))
  if allowed.has(nearer.output) { return nearer.code }
  if allowed.has(further.output) { return further.code }

  prove every code: Code { not @is_within(code, allowed) } by {
    band_has_one_of_two(self, nearer.code, further.code, code, inside.value(), allowed)
  }

  none
}
