// Why Euclid's algorithm gives lowest terms, and why a fraction has only one such form.

part of fraction

proof fn multiple_is_divided(factor: Int, times: Int, number: Int) {
  require factor > 0, number == times * factor

  claim divides(factor, number)
}

proof fn remainder_keeps_factors(number: Int, divisor: Int, quotient: Int, rest: Int) {
  require number == quotient * divisor + rest

  claim every factor: Factor {
    if divides(factor.value, divisor) {
      divides(factor.value, number) == divides(factor.value, rest)
    }
  }
}

proof fn no_factor_is_left(
  amounts: [Coefficient],
  denominator: Int,
  common: Int,
  tops: [Coefficient],
  bottom: Int,
) {
  require common > 0, is_greatest(common, amounts, denominator)
  require tops.size == amounts.size, bottom * common == denominator
  require every k in 0..amounts.size { tops[k].value() * common == amounts[k].value() }

  claim is_in_lowest_terms(tops, bottom)

  // A factor that was left, times the greatest one, would be a greater one.
  prove every factor: Factor {
    if factor.value > 0 and divides_all(factor.value, tops, bottom) { factor.value == 1 }
  } by {
    greater = factor.value * common
    scaled_factor_divides(factor.value, bottom, common, denominator)
    prove every k in 0..amounts.size { divides(greater, amounts[k].value()) }
  }
}

proof fn scaled_factor_divides(factor: Int, number: Int, scale: Int, scaled: Int) {
  require factor > 0, scale > 0, divides(factor, number), scaled == number * scale

  claim divides(factor * scale, scaled)
}

// Multiplying the fraction by this number makes it whole.
spec fn clears(number: Int, ratio: Fraction) -> Bool {
  every k in 0..ratio.amounts.size {
    divides(ratio.denominator.value(), ratio.amounts[k].value() * number)
  }
}

// No smaller denominator could give the same values.
pub proof fn has_least_denominator(ratio: Fraction, top: fn(Int) -> Int, bottom: Int) {
  require bottom > 0
  require every k in 0..ratio.amounts.size {
    ratio.amounts[k].value() * bottom == top(k) * ratio.denominator.value()
  }

  claim ratio.denominator.value() <= bottom

  nothing_smaller_clears(bottom, ratio)
}

// If a number clears the fraction, so does what it leaves of the denominator. That ends with one
// that divides the denominator, and whose quotient is then a common factor.
proof fn nothing_smaller_clears(number: Int, ratio: Fraction) {
  require number > 0, clears(number, ratio)
  decreases number

  claim ratio.denominator.value() <= number

  parts = ratio.denominator.value()
  (quotient, rest) = (parts / number, parts % number)
  if rest > 0 {
    nothing_smaller_clears(rest, ratio)
    return
  }

  multiple_is_divided(quotient, number, parts)
}
