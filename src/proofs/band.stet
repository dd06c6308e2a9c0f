// Why a band has no gaps, and spans just its margin.
part of band

pub proof fn includes_equals_alike(outputs: Band, one: Ratio, other: Ratio) {
  require one.equals(other)
  claim outputs.includes(one) == outputs.includes(other)
}

pub proof fn has_no_gaps(outputs: Band, first: Ratio, middle: Ratio, last: Ratio, is_rising: Bool) {
  require outputs.includes(first), outputs.includes(last), middle.bottom > 0
  require first.precedes(middle, is_rising), middle.precedes(last, is_rising)
  claim outputs.includes(middle)
}

proof fn spans_margin(outputs: Band, center: Ratio, margin: Ratio, output: Ratio) {
  require center.bottom > 0, margin.bottom > 0
  require outputs.low.value().equals(center.minus(margin))
  require outputs.high.value().equals(center.plus(margin))
  claim outputs.includes(output)
    == (output.bottom > 0 and output.distance_to(center).is_at_most(margin))

  if output.bottom > 0 { exact.distance_bounds(output, center, margin) }
}
