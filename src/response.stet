// What each of a channel's codes really outputs, and which code is best for an output.
import ./band { Band }
import ./fraction { Fraction }
import ./ramp { Code }
import ./segment { Point, Segment }

// Only the codes from `first` to `last` lie between the points, so no others are ever chosen.
pub type Response { pub readonly first: Code, pub readonly last: Code, segments: List<Segment> }

// The drives have to rise, and the outputs to rise or fall. Returns none if no code lies between
// the points.
pub fn through(points: [Point]) -> Response? {
  require points.size >= 2

  first = -round_down(points[0].drive.neg())
  last = round_down(points[points.size - 1].drive)
  if last < first { return none }
  segments = List.filled_by(points.size - 1, at => Segment(points[at], points[at + 1]))
  Response { first, last, segments }
}

fn round_down(drive: Fraction) -> Int { drive.floor() else panic("a drive is within the range") }

pub fn Response.output_of(self, code: Code) -> Fraction {
  require @first <= code <= @last

  drive = fraction.whole(code)
  at = @segments.partition_point(each => each.end.drive.is_below(drive))
  @segments[at].output_for(drive)
}

// The codes on either side of a measured output, or the closest two if it lies past them all. They
// differ unless there's only one code.
fn Response.codes_around(self, output: Fraction) -> (Code, Code) {
  at = @segments.partition_point(each => each.stops_short_of(output))
  lower = max(min(round_down(@segments[at].drive_for(output)), @last - 1), @first)
  (lower, min(lower + 1, @last))
}

pub fn Response.spacing_at(self, output: Fraction) -> Fraction? {
  (lower, upper) = @codes_around(output)
  if lower == upper { none } else { @output_of(lower).distance_to(@output_of(upper)) }
}

data Choice { code: Code, output: Fraction }

// The nearer comes first, or the higher code in a tie.
fn Response.choices_for(self, target: Fraction) -> [Choice; 2] {
  codes = @codes_around(target)
  lower = Choice { code: codes.0, output: @output_of(codes.0) }
  upper = Choice { code: codes.1, output: @output_of(codes.1) }
  is_lower_nearer = lower.output.distance_to(target).is_below(upper.output.distance_to(target))
  if is_lower_nearer { [lower, upper] } else { [upper, lower] }
}

// `target` has to be among the measured outputs.
pub fn Response.nearest(self, target: Fraction) -> Code { @choices_for(target)[0].code }

// The nearest of the codes whose outputs are `allowed`, if there are any.
pub fn Response.nearest_within(self, target: Fraction, allowed: Band) -> Code? {
  if allowed.is_empty() { return none }
  [nearer, further] = @choices_for(allowed.clamp(target))
  if allowed.has(nearer.output) { return nearer.code }
  if allowed.has(further.output) { further.code } else { none }
}
