// The straight line between two neighboring points of a calibration.
part proofs/segment

import ./exact { Ratio }
import ./fraction { Fraction }

// The drive is counted in codes, and needn't be a whole one.
pub data Point { drive: Fraction, output: Fraction }

pub type Segment {
  pub readonly start: Point,
  pub readonly end: Point,
  pub readonly last_code: Int,
  slope: Fraction,
  offset: Fraction,
}
  claim @start.drive.value().is_at_most(@end.drive.value()) and @slope.top() != 0
  claim @end.drive.value().rounds_down_to(@last_code)
  claim line(@offset, @slope, @start.drive.value()).equals(@start.output.value())
  claim line(@offset, @slope, @end.drive.value()).equals(@end.output.value())

spec fn line(offset: Fraction, slope: Fraction, drive: Ratio) -> Ratio {
  opaque

  claim if drive.bottom > 0 { result.bottom > 0 }

  offset.value().plus(slope.value().times(drive))
}

pub spec fn Segment.output_at(self, drive: Ratio) -> Ratio { line(@offset, @slope, drive) }

pub fn Segment.is_rising(self) -> Bool { @slope.sign() > 0 }

pub fn Segment.new(start: Point, end: Point) -> Segment {
  require start.drive.is_below(end.drive)
  require start.output.is_below(end.output) or end.output.is_below(start.output)
  claim identical(result.start, start) and identical(result.end, end)
  claim result.is_rising() == start.output.value().is_at_most(end.output.value())

  rise = end.output.sub(start.output)
  run = end.drive.sub(start.drive)
  slope = rise.div(run)
  climb = slope.mul(start.drive)
  offset = start.output.sub(climb)

  proof slope_fits(start, end, rise.value(), run.value(), slope.value())
  proof exact.equal_sums(
    climb.value(),
    slope.value().times(start.drive.value()),
    start.output.value(),
  )
  proof exact.equals_chain(
    offset.value(),
    start.output.value().minus(climb.value()),
    start.output.value().minus(slope.value().times(start.drive.value())),
  )
  proof line_meets_both(start, end, offset, slope)
  Segment { start, end, last_code: round_down(end.drive), slope, offset }
}

pub fn round_down(drive: Fraction) -> Int {
  claim every code: Int {
    (code <= result) == exact.whole(code).is_at_most(drive.value())
  }

  claim drive.value().rounds_down_to(result)

  drive.floor() else panic("a drive is within the range")
}

pub fn Segment.output_for(self, drive: Fraction) -> Fraction {
  claim @output_at(drive.value()).equals(result.value())

  climb = @slope.mul(drive)
  output = @offset.add(climb)
  proof exact.equal_sums(climb.value(), @slope.value().times(drive.value()), @offset.value())
  proof exact.equals_chain(
    @output_at(drive.value()),
    @offset.value().plus(climb.value()),
    output.value(),
  )
  output
}

pub fn Segment.drive_for(self, output: Fraction) -> Fraction {
  claim @output_at(result.value()).equals(output.value())

  climb = output.sub(@offset)
  drive = climb.div(@slope)
  proof exact.equals_chain(
    @slope.value().times(drive.value()),
    climb.value(),
    output.value().minus(@offset.value()),
  )
  proof difference_adds_back(output.value(), @offset.value(), @slope.value().times(drive.value()))
  drive
}

pub spec fn Segment.reaches(self, output: Ratio) -> Bool {
  output.precedes(@end.output.value(), @is_rising())
}

// Whether it takes more drive than the segment's end has to give this output.
pub fn Segment.stops_short_of(self, output: Fraction) -> Bool {
  claim result == not @reaches(output.value())

  if @is_rising() { @end.output.is_below(output) } else { output.is_below(@end.output) }
}
