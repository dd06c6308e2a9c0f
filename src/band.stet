import ./fraction { Fraction }

// The outputs from `low` to `high`. There are none if `high` is the lower.
pub data Band { low: Fraction, high: Fraction }

pub fn Band.has(self, output: Fraction) -> Bool {
  not (output.is_below(@low) or @high.is_below(output))
}

pub fn Band.is_empty(self) -> Bool { @high.is_below(@low) }

// The output in the band that's nearest to this one.
pub fn Band.clamp(self, output: Fraction) -> read Fraction {
  if output.is_below(@low) { @low } else if @high.is_below(output) { @high } else { output }
}

pub fn Band.overlap(self, other: Band) -> Band {
  Band {
    low: if @low.is_below(other.low) { other.low } else { @low },
    high: if other.high.is_below(@high) { other.high } else { @high },
  }
}
