// Why a tolerance allows a band of outputs, and why only the ends of a step need checking.
part of tolerance

proof fn greater_margin_decides(stated: Tolerance, ideal: Ratio, relative: Ratio, output: Ratio) {
  require ideal.bottom > 0, output.bottom > 0
  require relative.equals(stated.share.value().times(ideal.abs()))

  spec miss = output.distance_to(ideal)
  spec fixed = stated.amount.value()
  claim stated.allows(output, ideal)
    == miss.is_at_most(if fixed.is_at_most(relative) { relative } else { fixed })
}

// A number moved by a share of its size, which may be negative.
spec fn stretched(number: Ratio, share: Ratio) -> Ratio {
  factor = Ratio {
    top: share.bottom + if number.top < 0 { -share.top } else { share.top },
    bottom: share.bottom,
  }

  factor.times(number)
}

proof fn stretching_keeps_order(low: Ratio, high: Ratio, share: Ratio) {
  require low.bottom > 0, high.bottom > 0, low.is_at_most(high)
  require -share.bottom < share.top < share.bottom
  claim stretched(low, share).is_at_most(stretched(high, share))

  exact.products_keep_order(low, high, exact.whole(1).plus(share))
}

proof fn share_bounds(output: Ratio, ideal: Ratio, share: Ratio) {
  require output.bottom > 0, ideal.bottom > 0, share.bottom > 0

  spec margin = share.times(ideal.abs())
  spec least = stretched(ideal, exact.whole(0).minus(share))
  spec most = stretched(ideal, share)
  claim output.distance_to(ideal).is_at_most(margin)
    == (least.is_at_most(output) and output.is_at_most(most))

  exact.distance_bounds(output, ideal, margin)
  exact.equals_compare_alike(least, ideal.minus(margin), output)
  exact.equals_compare_alike(most, ideal.plus(margin), output)
}

proof fn share_allows_nearer(
  share: Ratio,
  far: Ratio,
  near: Ratio,
  output: Ratio,
  is_rising: Bool,
) {
  require far.bottom > 0, near.bottom > 0, output.bottom > 0, 0 <= share.top < share.bottom
  require far.precedes(near, is_rising), near.precedes(output, is_rising)
  claim if output.distance_to(far).is_at_most(share.times(far.abs())) {
    output.distance_to(near).is_at_most(share.times(near.abs()))
  }

  spec less = exact.whole(0).minus(share)
  share_bounds(output, far, share)
  share_bounds(output, near, share)
  share_bounds(near, near, share)
  if is_rising {
    stretching_keeps_order(far, near, share)
  } else {
    stretching_keeps_order(near, far, less)
    exact.at_most_chains(stretched(near, less), stretched(far, less), output)
  }
}

// A share is less than one, so as the curve nears an output, the miss shrinks faster than the
// margin.
proof fn allows_nearer(stated: Tolerance, far: Ratio, near: Ratio, output: Ratio, is_rising: Bool) {
  require far.bottom > 0, near.bottom > 0, stated.allows(output, far)
  require far.precedes(near, is_rising), near.precedes(output, is_rising)
  claim stated.allows(output, near)

  share_allows_nearer(stated.share.value(), far, near, output, is_rising)
  prove output.distance_to(near).is_at_most(output.distance_to(far)) by {
    exact.differences_turn_order(near, far, output)
  }
}

// An output that's allowed at two values of a curve is allowed at every value between them.
pub proof fn allows_between(
  stated: Tolerance,
  output: Ratio,
  first: Ratio,
  middle: Ratio,
  last: Ratio,
  is_rising: Bool,
) {
  require first.bottom > 0, middle.bottom > 0, last.bottom > 0
  require first.precedes(middle, is_rising), middle.precedes(last, is_rising)
  claim if stated.allows(output, first) and stated.allows(output, last) {
    stated.allows(output, middle)
  }

  if stated.allows(output, first) and stated.allows(output, last) {
    if middle.precedes(output, is_rising) {
      // The middle lies between the output and one of the ends.
      allows_nearer(stated, first, middle, output, is_rising)
    } else {
      allows_nearer(stated, last, middle, output, not is_rising)
    }
  }
}

pub proof fn allows_equals_alike(stated: Tolerance, output: Ratio, one: Ratio, other: Ratio) {
  require one.equals(other)
  claim stated.allows(output, one) == stated.allows(output, other)

  allows_between(stated, output, one, other, one, true)
  allows_between(stated, output, other, one, other, true)
}
