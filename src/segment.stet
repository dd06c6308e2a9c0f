// The straight line between two neighboring points of a calibration.
import ./fraction { Fraction }

// The drive is counted in codes, and needn't be a whole one.
pub data Point { drive: Fraction, output: Fraction }

pub type Segment {
  pub readonly start: Point,
  pub readonly end: Point,
  slope: Fraction,
  offset: Fraction,
}

pub fn Segment.new(start: Point, end: Point) -> Segment {
  require start.drive.is_below(end.drive)
  require start.output.is_below(end.output) or end.output.is_below(start.output)

  slope = end.output.sub(start.output).div(end.drive.sub(start.drive))
  Segment { start, end, slope, offset: start.output.sub(slope.mul(start.drive)) }
}

pub fn Segment.output_for(self, drive: Fraction) -> Fraction { @offset.add(@slope.mul(drive)) }

pub fn Segment.drive_for(self, output: Fraction) -> Fraction { output.sub(@offset).div(@slope) }

// Whether it takes more drive than the segment's end has to give this output.
pub fn Segment.stops_short_of(self, output: Fraction) -> Bool {
  if @slope.sign() > 0 { @end.output.is_below(output) } else { output.is_below(@end.output) }
}
