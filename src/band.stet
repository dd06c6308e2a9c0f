part proofs/band

import ./exact { Ratio }
import ./fraction { Fraction }

// The outputs from `low` to `high`. There are none if `high` is the lower.
pub data Band { low: Fraction, high: Fraction }

pub spec fn Band.includes(self, output: Ratio) -> Bool {
  opaque
  output.bottom > 0 and @low.value().is_at_most(output) and output.is_at_most(@high.value())
}

pub fn centered(center: Fraction, margin: Fraction) -> Band {
  claim every output: Ratio {
    result.includes(output)
      == (output.bottom > 0 and output.distance_to(center.value()).is_at_most(margin.value()))
  } by {
    spans_margin(result, center.value(), margin.value(), output)
  }

  Band { low: center.sub(margin), high: center.add(margin) }
}

pub fn Band.has(self, output: Fraction) -> Bool {
  claim result == @includes(output.value())

  not (output.is_below(@low) or @high.is_below(output))
}

pub fn Band.is_empty(self) -> Bool {
  claim result == not @low.value().is_at_most(@high.value())
  claim every output: Ratio {
    if @includes(output) { not result }
  }

  @high.is_below(@low)
}

// The output in the band that's nearest to this one.
pub fn Band.clamp(self, output: Fraction) -> read Fraction {
  claim if @low.value().is_at_most(@high.value()) { @includes(result.value()) }

  if output.is_below(@low) { @low } else if @high.is_below(output) { @high } else { output }
}

pub fn Band.overlap(self, other: Band) -> Band {
  claim every output: Ratio {
    result.includes(output) == (@includes(output) and other.includes(output))
  }

  Band {
    low: if @low.is_below(other.low) { other.low } else { @low },
    high: if other.high.is_below(@high) { other.high } else { @high },
  }
}
