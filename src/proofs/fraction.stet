// Why comparisons of fractions chain.
part of fraction

pub proof fn at_most_chains(first: Fraction, second: Fraction, third: Fraction) {
  about first.is_at_most(second), second.is_at_most(third)
  claim if first.is_at_most(second) and second.is_at_most(third) { first.is_at_most(third) }

  exact.at_most_chains(first.value(), second.value(), third.value())
}
