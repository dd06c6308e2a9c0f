// Schoolbook arithmetic on ratios, in which claims say what a time or a value has to be. It's never
// run, and shares no code with the fractions that it judges.
part proofs/exact

pub spec data Ratio { top: Int, bottom: Int }

pub spec fn whole(number: Int) -> Ratio { Ratio { top: number, bottom: 1 } }

pub spec fn Ratio.plus(self, other: Ratio) -> Ratio {
  Ratio { top: @top * other.bottom + other.top * @bottom, bottom: @bottom * other.bottom }
}

pub spec fn Ratio.minus(self, other: Ratio) -> Ratio {
  Ratio { top: @top * other.bottom - other.top * @bottom, bottom: @bottom * other.bottom }
}

pub spec fn Ratio.times(self, other: Ratio) -> Ratio {
  Ratio { top: @top * other.top, bottom: @bottom * other.bottom }
}

// For an `other` that's above zero.
pub spec fn Ratio.over(self, other: Ratio) -> Ratio {
  Ratio { top: @top * other.bottom, bottom: @bottom * other.top }
}

pub spec fn Ratio.is_at_most(self, other: Ratio) -> Bool {
  @top * other.bottom <= other.top * @bottom
}

pub spec fn Ratio.equals(self, other: Ratio) -> Bool {
  @bottom > 0 and other.bottom > 0 and @top * other.bottom == other.top * @bottom
}

pub spec fn Ratio.abs(self) -> Ratio { Ratio { top: max(@top, -@top), bottom: @bottom } }

pub spec fn Ratio.distance_to(self, other: Ratio) -> Ratio { @minus(other).abs() }

// Whether a value that rises, or else falls, gets here no later than it gets to `other`.
pub spec fn Ratio.precedes(self, other: Ratio, is_rising: Bool) -> Bool {
  if is_rising { @is_at_most(other) } else { other.is_at_most(self) }
}

// Whether `number` is the nearest whole number. A tie always goes up, so that adding a whole number
// never changes which way a value rounds.
pub spec fn Ratio.rounds_to(self, number: Int) -> Bool { @rounds_within(number, number) }

// Whether the nearest whole number is from `least` to `most`.
pub spec fn Ratio.rounds_within(self, least: Int, most: Int) -> Bool {
  (2 * least - 1) * @bottom <= 2 * @top < (2 * most + 1) * @bottom
}

pub spec fn Ratio.rounded(self) -> Int {
  require @bottom > 0
  claim @rounds_to(result)

  (2 * @top + @bottom).floor_div(2 * @bottom)
}

pub spec fn Ratio.rounds_down_to(self, number: Int) -> Bool {
  number * @bottom <= @top < (number + 1) * @bottom
}
