// Why a segment runs through both of its points, and never turns back.
part of segment

proof fn difference_adds_back(total: Ratio, term: Ratio, rest: Ratio) {
  require total.bottom > 0, term.bottom > 0, rest.equals(total.minus(term))
  claim term.plus(rest).equals(total) and rest.plus(term).equals(total)
}

spec fn is_slope_between(slope: Ratio, start: Point, end: Point) -> Bool {
  run = end.drive.value().minus(start.drive.value())
  slope.times(run).equals(end.output.value().minus(start.output.value()))
}

proof fn slope_fits(start: Point, end: Point, rise: Ratio, run: Ratio, slope: Ratio) {
  require rise.equals(end.output.value().minus(start.output.value()))
  require run.equals(end.drive.value().minus(start.drive.value()))
  require not end.drive.value().is_at_most(start.drive.value())
  require slope.bottom > 0, slope.times(run).equals(rise)
  claim is_slope_between(slope, start, end)
  claim (slope.top >= 0) == start.output.value().is_at_most(end.output.value())
  claim (slope.top <= 0) == end.output.value().is_at_most(start.output.value())

  spec exact_run = end.drive.value().minus(start.drive.value())
  spec exact_rise = end.output.value().minus(start.output.value())
  exact.equals_compare_alike(run, exact_run, exact.whole(0))
  exact.equals_compare_alike(rise, exact_rise, exact.whole(0))
  exact.equals_compare_alike(slope.times(run), rise, exact.whole(0))
  exact.equal_products(exact_run, run, slope)
  exact.equals_chain(slope.times(exact_run), slope.times(run), rise)
}

proof fn line_splits(offset: Ratio, slope: Ratio, from: Ratio, to: Ratio) {
  require offset.bottom > 0, slope.bottom > 0, from.bottom > 0, to.bottom > 0
  claim offset.plus(slope.times(to))
    .equals(slope.times(to.minus(from)).plus(offset.plus(slope.times(from))))

  spec first = slope.times(from)
  spec last = slope.times(to)
  spec rise = slope.times(to.minus(from))
  exact.offset_cancels(offset, last, first, rise)
  exact.offset_cancels(offset, first, last, exact.whole(0).minus(rise))
  difference_adds_back(offset.plus(last), offset.plus(first), rise)
}

proof fn line_meets_both(start: Point, end: Point, offset: Fraction, slope: Fraction) {
  require is_slope_between(slope.value(), start, end)
  require offset.value()
    .equals(start.output.value().minus(slope.value().times(start.drive.value())))
  claim line(offset, slope, start.drive.value()).equals(start.output.value())
  claim line(offset, slope, end.drive.value()).equals(end.output.value())

  spec from = start.drive.value()
  spec to = end.drive.value()
  spec rise = slope.value().times(to.minus(from))
  spec at_start = offset.value().plus(slope.value().times(from))
  difference_adds_back(end.output.value(), start.output.value(), rise)
  line_splits(offset.value(), slope.value(), from, to)
  exact.equal_sums(at_start, start.output.value(), rise)
  exact.equals_chain(rise.plus(at_start), rise.plus(start.output.value()), end.output.value())
}

// A drive and an output.
pub spec data Reading { drive: Ratio, output: Ratio }

pub spec fn Point.reading(self) -> Reading {
  Reading { drive: @drive.value(), output: @output.value() }
}

// The drive may lie beyond the segment's ends.
pub spec fn Segment.is_in_line_with(self, reading: Reading) -> Bool {
  reading.drive.bottom > 0 and @output_at(reading.drive).equals(reading.output)
}

pub proof fn keeps_order(own: Segment, one: Reading, other: Reading) {
  require own.is_in_line_with(one), own.is_in_line_with(other)
  claim one.drive.is_at_most(other.drive) == one.output.precedes(other.output, own.is_rising())

  spec slope = own.slope.value()
  exact.products_keep_order(one.drive, other.drive, slope)
  exact.sums_keep_order(slope.times(one.drive), slope.times(other.drive), own.offset.value())
  exact.equals_compare_alike(own.output_at(one.drive), one.output, own.output_at(other.drive))
}
