// Why a higher code always gives more output, or always less, and so only the two codes on either
// side of an output need trying.
part of response

spec fn Response.is_rising(self) -> Bool { @segments[0].is_rising() }

// Whether `one` takes no more drive than `other`.
spec fn Response.precedes(self, one: Ratio, other: Ratio) -> Bool {
  opaque
  one.precedes(other, @is_rising())
}

spec fn is_on(own: Segment, reading: Reading) -> Bool {
  own.is_in_line_with(reading)
    and own.start.drive.value().is_at_most(reading.drive)
    and reading.drive.is_at_most(own.end.drive.value())
}

// Whether the two outputs compare as the two drives do.
spec fn Response.are_in_order(self, one: Reading, other: Reading) -> Bool {
  one.drive.is_at_most(other.drive) == @precedes(one.output, other.output)
    and other.drive.is_at_most(one.drive) == @precedes(other.output, one.output)
}

proof fn precedes_chains(outputs: Response, first: Ratio, second: Ratio, third: Ratio) {
  require first.bottom > 0, second.bottom > 0, third.bottom > 0
  claim if outputs.precedes(first, second) and outputs.precedes(second, third) {
    outputs.precedes(first, third)
  }
}

proof fn never_turns_back(outputs: Response, from: Int, one: Reading, to: Int, other: Reading) {
  require 0 <= from <= to < outputs.segments.size
  require is_on(outputs.segments[from], one), is_on(outputs.segments[to], other)
  claim outputs.are_in_order(one, other)
  claim from == to or one.drive.is_at_most(other.drive)
  decreases to - from

  spec own = outputs.segments[from]
  if from == to {
    // One line keeps its order, and the joints carry that from each segment to the next.
    segment.keeps_order(own, one, other)
  } else {
    spec joint = own.end.reading()
    segment.keeps_order(own, one, joint)
    prove outputs.are_in_order(one, joint)
    never_turns_back(outputs, from + 1, joint, to, other)
    precedes_chains(outputs, other.output, one.output, joint.output)
  }
}

spec fn Response.reading_at(self, code: Int) -> Reading {
  Reading { drive: exact.whole(code), output: @output_at(code) }
}

proof fn code_is_in_order(outputs: Response, at: Int, reading: Reading, code: Int) {
  require 0 <= at < outputs.segments.size, is_on(outputs.segments[at], reading), outputs.uses(code)
  claim outputs.are_in_order(reading, outputs.reading_at(code))

  spec own = outputs.segment_of(code)
  if at <= own {
    never_turns_back(outputs, at, reading, own, outputs.reading_at(code))
  } else {
    never_turns_back(outputs, own, outputs.reading_at(code), at, reading)
  }
}

proof fn code_is_on_segment(outputs: Response, at: Int, code: Int) {
  require 0 <= at < outputs.segments.size,
    outputs.uses(code),
    code <= outputs.segments[at].last_code
  require at == 0 or outputs.segments[at - 1].last_code < code
  claim lies_between(code, outputs.segments[at].start, outputs.segments[at].end)

  spec own = outputs.segments[at]
  spec first = if at == 0 { outputs.first } else { outputs.segments[at - 1].last_code + 1 }
  exact.at_most_chains(own.start.drive.value(), exact.whole(first), exact.whole(code))
  exact.at_most_chains(exact.whole(code), exact.whole(own.last_code), own.end.drive.value())
}

// A code at a point is on two segments.
proof fn has_one_output(outputs: Response, at: Int, code: Int, output: Ratio) {
  require 0 <= at < outputs.segments.size, outputs.uses(code)
  require is_on(outputs.segments[at], Reading { drive: exact.whole(code), output })
  claim output.equals(outputs.output_at(code))

  code_is_in_order(outputs, at, Reading { drive: exact.whole(code), output }, code)
}

proof fn codes_are_in_order(outputs: Response, one: Int, other: Int) {
  require outputs.uses(one), outputs.uses(other)
  claim (one <= other) == outputs.precedes(outputs.output_at(one), outputs.output_at(other))

  code_is_in_order(outputs, outputs.segment_of(one), outputs.reading_at(one), other)
}

// `at` is the first segment that reaches the reading's output.
proof fn drive_divides_codes(outputs: Response, at: Int, reading: Reading, below: Int, code: Int) {
  require 0 <= at < outputs.segments.size, outputs.segments[at].is_in_line_with(reading)
  require outputs.segments[at].reaches(reading.output)
  require at == 0 or not outputs.segments[at - 1].reaches(reading.output)
  require reading.drive.rounds_down_to(below), outputs.uses(code)
  claim if code <= below {
    outputs.precedes(outputs.output_at(code), reading.output)
  } else {
    outputs.precedes(reading.output, outputs.output_at(code))
  }

  spec own = outputs.segments[at]
  spec start = own.start.reading()
  prove (code <= below) == exact.whole(code).is_at_most(reading.drive)
  segment.keeps_order(own, reading, start)
  segment.keeps_order(own, reading, own.end.reading())
  if start.drive.is_at_most(reading.drive) {
    code_is_in_order(outputs, at, reading, code)
  } else {
    exact.at_most_chains(start.drive, exact.whole(outputs.first), exact.whole(code))
    code_is_in_order(outputs, at, start, code)
    precedes_chains(outputs, reading.output, start.output, outputs.output_at(code))
  }
}

// Whether the target lies between these neighbors' outputs, or else no code lies on its far side.
spec fn Response.brackets(self, lower: Int, upper: Int, target: Ratio) -> Bool {
  @first <= lower <= upper <= min(lower + 1, @last)
    and (lower == @first or @precedes(@output_at(lower), target))
    and (upper == @last or @precedes(target, @output_at(upper)))
}

spec fn Response.are_best_two(self, best: Int, next: Int, target: Ratio) -> Bool {
  @brackets(min(best, next), max(best, next), target) and @prefers(best, next, target)
}

proof fn best_of_two_is_best(outputs: Response, best: Int, next: Int, other: Int, target: Ratio) {
  require target.bottom > 0, outputs.are_best_two(best, next, target), outputs.uses(other)
  claim outputs.prefers(best, other, target)

  if other != best and other != next {
    spec inner = if other < best { min(best, next) } else { max(best, next) }
    prove not outputs.miss(other, target).is_at_most(outputs.miss(inner, target)) by {
      codes_are_in_order(outputs, max(inner, other), min(inner, other))
      exact.between_is_nearer(
        outputs.output_at(other),
        outputs.output_at(inner),
        target,
        outputs.is_rising() == (other < inner),
      )
    }

    exact.at_most_chains(
      outputs.miss(other, target),
      outputs.miss(best, target),
      outputs.miss(inner, target),
    )
  }
}

// If a band around the target has any code's output, it has one of the best two.
proof fn band_has_one_of_two(
  outputs: Response,
  best: Int,
  next: Int,
  other: Int,
  target: Ratio,
  allowed: Band,
) {
  require allowed.includes(target), outputs.are_best_two(best, next, target)
  claim if outputs.is_within(other, allowed) {
    outputs.is_within(best, allowed) or outputs.is_within(next, allowed)
  }

  if outputs.is_within(other, allowed) and other != best and other != next {
    spec inner = if other < best { min(best, next) } else { max(best, next) }
    codes_are_in_order(outputs, min(inner, other), max(inner, other))
    band.has_no_gaps(
      allowed,
      outputs.output_at(other),
      outputs.output_at(inner),
      target,
      outputs.is_rising() == (other < inner),
    )
  }
}
