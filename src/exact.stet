// Schoolbook arithmetic on ratios, in which claims say what a time or a value has to be. It's never
// run, and shares no code with the fractions that it judges.

pub spec data Ratio { top: Int, bottom: Int }

pub spec fn whole(number: Int) -> Ratio { Ratio { top: number, bottom: 1 } }

pub spec fn Ratio.plus(self, other: Ratio) -> Ratio {
  Ratio { top: @top * other.bottom + other.top * @bottom, bottom: @bottom * other.bottom }
}

pub spec fn Ratio.minus(self, other: Ratio) -> Ratio {
  Ratio { top: @top * other.bottom - other.top * @bottom, bottom: @bottom * other.bottom }
}

pub spec fn Ratio.times(self, other: Ratio) -> Ratio {
  Ratio { top: @top * other.top, bottom: @bottom * other.bottom }
}

// For an `other` that's above zero.
pub spec fn Ratio.over(self, other: Ratio) -> Ratio {
  Ratio { top: @top * other.bottom, bottom: @bottom * other.top }
}

pub spec fn Ratio.is_at_most(self, other: Ratio) -> Bool {
  @top * other.bottom <= other.top * @bottom
}

pub spec fn Ratio.equals(self, other: Ratio) -> Bool {
  @bottom > 0 and other.bottom > 0 and @top * other.bottom == other.top * @bottom
}

// Whether `number` is the nearest whole number. A tie always goes up, so that adding a whole number
// never changes which way a value rounds.
pub spec fn Ratio.rounds_to(self, number: Int) -> Bool { @rounds_within(number, number) }

// Whether the nearest whole number is from `least` to `most`.
pub spec fn Ratio.rounds_within(self, least: Int, most: Int) -> Bool {
  (2 * least - 1) * @bottom <= 2 * @top < (2 * most + 1) * @bottom
}

pub spec fn Ratio.rounded(self) -> Int {
  require @bottom > 0
  claim @rounds_to(result)

  (2 * @top + @bottom).floor_div(2 * @bottom)
}

pub spec fn Ratio.rounds_down_to(self, number: Int) -> Bool {
  number * @bottom <= @top < (number + 1) * @bottom
}

// A number rounds the same way however it's written as a ratio.
pub proof fn equals_round_alike(one: Ratio, other: Ratio, least: Int, most: Int) {
  require one.equals(other)
  claim one.rounds_within(least, most) == other.rounds_within(least, most)
  claim one.rounds_down_to(least) == other.rounds_down_to(least)
}

pub proof fn equals_compare_alike(one: Ratio, other: Ratio, bound: Ratio) {
  require one.equals(other)
  claim one.is_at_most(bound) == other.is_at_most(bound)
  claim bound.is_at_most(one) == bound.is_at_most(other)
}

pub proof fn equals_chain(first: Ratio, second: Ratio, third: Ratio) {
  require first.equals(second), second.equals(third)
  claim first.equals(third)
}

pub proof fn at_most_chains(first: Ratio, second: Ratio, third: Ratio) {
  require first.bottom > 0, second.bottom > 0, third.bottom > 0
  claim if first.is_at_most(second) and second.is_at_most(third) { first.is_at_most(third) }
}

pub proof fn rounds_one_way(number: Ratio, least: Int, most: Int) {
  require number.bottom > 0
  claim number.rounds_within(least, most) == (least <= number.rounded() <= most)
}

pub proof fn equal_products(one: Ratio, other: Ratio, factor: Ratio) {
  require one.equals(other), factor.bottom > 0
  claim one.times(factor).equals(other.times(factor))
}

pub proof fn equal_quotients(one: Ratio, other: Ratio, divisor: Ratio, other_divisor: Ratio) {
  require one.equals(other), divisor.equals(other_divisor), other_divisor.top > 0
  claim one.over(divisor).equals(other.over(other_divisor))
}

// If `size` is cut into equal parts, anything that's as large holds at least that many of them.
pub proof fn parts_fit(size: Ratio, parts: Int, larger: Ratio) {
  require size.is_at_most(larger), parts > 0
  claim whole(parts).is_at_most(larger.over(size.over(whole(parts))))
}

// Rounding two numbers takes less than one off their difference.
pub proof fn rounding_loses_under_one(first: Ratio, second: Ratio, gap: Ratio) {
  require first.bottom > 0, second.bottom > 0, gap.bottom > 0
  require whole(1).is_at_most(second.minus(first).minus(gap))
  claim not whole(second.rounded() - first.rounded()).is_at_most(gap)
}

// The difference of two numbers survives a common offset, and a shift of each that's then undone.
pub proof fn shifts_cancel(
  offset: Ratio,
  numbers: (Ratio, Ratio),
  shifts: (Ratio, Ratio),
  factor: Ratio,
) {
  require offset.bottom > 0, factor.bottom > 0
  require numbers.0.bottom > 0, numbers.1.bottom > 0, shifts.0.bottom > 0, shifts.1.bottom > 0

  spec first = offset.plus(numbers.0).minus(shifts.0).times(factor)
  spec second = offset.plus(numbers.1).minus(shifts.1).times(factor)
  spec undone = second.minus(first).minus(shifts.0.minus(shifts.1).times(factor))
  claim undone.equals(numbers.1.minus(numbers.0).times(factor))
}
