// The facts of arithmetic on ratios that the other proofs use.
part of exact

// A number rounds the same way however it's written as a ratio.
pub proof fn equals_round_alike(one: Ratio, other: Ratio, least: Int, most: Int) {
  require one.equals(other)
  claim one.rounds_within(least, most) == other.rounds_within(least, most)
  claim one.rounds_down_to(least) == other.rounds_down_to(least)
}

pub proof fn equals_compare_alike(one: Ratio, other: Ratio, bound: Ratio) {
  require one.equals(other)
  claim one.is_at_most(bound) == other.is_at_most(bound)
  claim bound.is_at_most(one) == bound.is_at_most(other)
}

pub proof fn equals_chain(first: Ratio, second: Ratio, third: Ratio) {
  require first.equals(second), second.equals(third)
  claim first.equals(third)
}

pub proof fn at_most_chains(first: Ratio, second: Ratio, third: Ratio) {
  require first.bottom > 0, second.bottom > 0, third.bottom > 0
  claim if first.is_at_most(second) and second.is_at_most(third) { first.is_at_most(third) }
}

pub proof fn rounds_one_way(number: Ratio, least: Int, most: Int) {
  require number.bottom > 0
  claim number.rounds_within(least, most) == (least <= number.rounded() <= most)
}

pub proof fn equal_sums(one: Ratio, other: Ratio, term: Ratio) {
  require one.equals(other), term.bottom > 0
  claim term.plus(one).equals(term.plus(other))
  claim term.minus(one).equals(term.minus(other))
}

pub proof fn equal_sizes(one: Ratio, other: Ratio) {
  require one.equals(other)
  claim one.abs().equals(other.abs())
}

pub proof fn equal_distances(one: Ratio, other: Ratio, target: Ratio) {
  require one.equals(other), target.bottom > 0
  claim one.distance_to(target).equals(other.distance_to(target))

  equal_sums(one, other, target)
}

// Of two numbers on the same side of a target, the one in between is the nearer.
pub proof fn between_is_nearer(far: Ratio, near: Ratio, target: Ratio, is_rising: Bool) {
  require far.bottom > 0, near.bottom > 0, target.bottom > 0
  claim if near.precedes(target, is_rising) and not near.precedes(far, is_rising) {
    not far.distance_to(target).is_at_most(near.distance_to(target))
  }

  differences_turn_order(near, far, target)
}

pub proof fn distance_bounds(number: Ratio, center: Ratio, margin: Ratio) {
  require number.bottom > 0, center.bottom > 0, margin.bottom > 0
  claim number.distance_to(center).is_at_most(margin)
    == (center.minus(margin).is_at_most(number) and number.is_at_most(center.plus(margin)))
}

pub proof fn differences_turn_order(one: Ratio, other: Ratio, term: Ratio) {
  require one.bottom > 0, other.bottom > 0, term.bottom > 0
  claim term.minus(other).is_at_most(term.minus(one)) == one.is_at_most(other)
}

pub proof fn sums_keep_order(one: Ratio, other: Ratio, term: Ratio) {
  require one.bottom > 0, other.bottom > 0, term.bottom > 0
  claim term.plus(one).is_at_most(term.plus(other)) == one.is_at_most(other)
}

pub proof fn products_keep_order(one: Ratio, other: Ratio, factor: Ratio) {
  require one.bottom > 0, other.bottom > 0, factor.bottom > 0, factor.top != 0
  claim factor.times(one).precedes(factor.times(other), factor.top > 0) == one.is_at_most(other)
}

pub proof fn equal_products(one: Ratio, other: Ratio, factor: Ratio) {
  require one.equals(other), factor.bottom > 0
  claim one.times(factor).equals(other.times(factor))
}

pub proof fn product_of_equals(product: Ratio, factors: (Ratio, Ratio), others: (Ratio, Ratio)) {
  require product.equals(factors.0.times(factors.1))
  require factors.0.equals(others.0), factors.1.equals(others.1)
  claim product.equals(others.0.times(others.1))
}

pub proof fn equal_quotients(one: Ratio, other: Ratio, divisor: Ratio, other_divisor: Ratio) {
  require one.equals(other), divisor.equals(other_divisor), other_divisor.top > 0
  claim one.over(divisor).equals(other.over(other_divisor))
}

// If `size` is cut into equal parts, anything that's as large holds at least that many of them.
pub proof fn parts_fit(size: Ratio, parts: Int, larger: Ratio) {
  require size.is_at_most(larger), parts > 0
  claim whole(parts).is_at_most(larger.over(size.over(whole(parts))))
}

pub proof fn offset_cancels(offset: Ratio, one: Ratio, other: Ratio, bound: Ratio) {
  require offset.bottom > 0, one.bottom > 0, other.bottom > 0

  spec difference = offset.plus(one).minus(offset.plus(other))
  claim bound.is_at_most(difference) == bound.is_at_most(one.minus(other))

  equals_compare_alike(difference, one.minus(other), bound)
}

pub proof fn product_distributes(one: Ratio, other: Ratio, factor: Ratio, number: Int) {
  require one.bottom > 0, other.bottom > 0, factor.bottom > 0

  spec product = one.minus(other).times(factor)
  spec difference = one.times(factor).minus(other.times(factor))
  claim product.rounds_to(number) == difference.rounds_to(number)
  claim whole(number).is_at_most(product) == whole(number).is_at_most(difference)

  equals_round_alike(product, difference, number, number)
}

// Two numbers that are at least one apart keep their order if each is shifted, rounded and shifted
// back.
pub proof fn rounding_loses_under_one(
  numbers: (Ratio, Ratio),
  shifts: (Ratio, Ratio),
  first: Int,
  second: Int,
) {
  require numbers.0.bottom > 0, numbers.1.bottom > 0, shifts.0.bottom > 0, shifts.1.bottom > 0
  require whole(1).is_at_most(numbers.1.minus(numbers.0))
  require numbers.0.minus(shifts.0).rounds_to(first), numbers.1.minus(shifts.1).rounds_to(second)
  claim not whole(second - first).is_at_most(shifts.0.minus(shifts.1))

  spec low = shifts.0.plus(Ratio { top: 2 * first - 1, bottom: 2 })
  spec middle = numbers.1.minus(whole(1))
  spec high = shifts.1.plus(Ratio { top: 2 * second - 1, bottom: 2 })
  prove low.is_at_most(numbers.0)
  prove numbers.0.is_at_most(middle)
  prove not high.is_at_most(middle)
  at_most_chains(high, low, middle)
}
