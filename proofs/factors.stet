// Why Euclid's algorithm gives lowest terms, and why a fraction has only one such form.

part of fraction

proof fn multiple_is_divided(factor: Int, times: Int, number: Int) {
  require factor > 0, number == times * factor

  claim divides(factor, number)
}

proof fn is_multiple(factor: Int, number: Int) {
  require factor > 0, divides(factor, number)

  claim number == number.floor_div(factor) * factor
}

proof fn sum_is_divided(factor: Int, a: Int, times: Int, b: Int, sum: Int) {
  require sum == times * a + b

  claim if divides(factor, a) and divides(factor, b) { divides(factor, sum) }

  if factor > 0 and divides(factor, a) and divides(factor, b) {
    is_multiple(factor, a)
    is_multiple(factor, b)
    multiple_is_divided(factor, times * a.floor_div(factor) + b.floor_div(factor), sum)
  }
}

proof fn remainder_keeps_factors(number: Int, divisor: Int, quotient: Int, rest: Int) {
  require number == quotient * divisor + rest

  claim every factor: Factor {
    if divides(factor.value, divisor) {
      divides(factor.value, number) == divides(factor.value, rest)
    }
  } by {
    sum_is_divided(factor.value, divisor, quotient, rest, number)
    sum_is_divided(factor.value, divisor, -quotient, number, rest)
  }
}

proof fn sign_keeps_factors(number: Int) {
  claim every factor: Factor {
    divides(factor.value, -number) == divides(factor.value, number)
  } by {
    sum_is_divided(factor.value, number, -1, 0, -number)
    sum_is_divided(factor.value, -number, -1, 0, number)
  }
}

proof fn factors_of_one_divide(number: Int) {
  claim every factor: Factor {
    if divides(factor.value, 1) { divides(factor.value, number) }
  } by {
    sum_is_divided(factor.value, 1, number, 0, number)
  }
}

proof fn nothing_is_left_over(number: Int, factor: Int, quotient: Int, rest: Int) {
  require divides(factor, number), number == quotient * factor + rest, 0 <= rest < factor

  claim rest == 0

  multiple_is_divided(factor, 1, factor)
  sum_is_divided(factor, factor, -quotient, number, rest)
}

proof fn shares_factor(common: Int, amounts: [Coefficient], start: Int, factor: Factor) {
  require is_greatest(common, amounts, start)

  claim divides(factor.value, common) == divides_all(factor.value, amounts, start)
}

proof fn greatest_divides_all(common: Int, amounts: [Coefficient], start: Int) {
  require common >= 0, is_greatest(common, amounts, start)

  claim divides_all(common, amounts, start)
  claim (common == 0) == (start == 0 and every k in 0..amounts.size { amounts[k].value() == 0 })

  shares_factor(common, amounts, start, Factor { value: common })
  shares_factor(common, amounts, start, Factor { value: 0 })
  if common > 0 { multiple_is_divided(common, 1, common) }
}

proof fn no_factor_is_left(
  amounts: [Coefficient],
  denominator: Int,
  common: Int,
  tops: [Coefficient],
  bottom: Int,
) {
  require common > 0, is_greatest(common, amounts, denominator)
  require tops.size == amounts.size, bottom * common == denominator
  require every k in 0..amounts.size { tops[k].value() * common == amounts[k].value() }

  claim is_in_lowest_terms(tops, bottom)

  // A factor that was left, times the greatest one, would be a greater one.
  prove every factor: Factor {
    if factor.value > 0 and divides_all(factor.value, tops, bottom) { factor.value == 1 }
  } by {
    greater = factor.value * common
    scaled_factor_divides(factor.value, bottom, common, denominator)
    prove every k in 0..amounts.size { divides(greater, amounts[k].value()) } by {
      scaled_factor_divides(factor.value, tops[k].value(), common, amounts[k].value())
    }

    shares_factor(common, amounts, denominator, Factor { value: greater })
    factor_is_no_larger(greater, common)
  }
}

proof fn factor_is_no_larger(factor: Int, number: Int) {
  require number > 0, divides(factor, number)

  claim factor <= number
}

proof fn scaled_factor_divides(factor: Int, number: Int, scale: Int, scaled: Int) {
  require factor > 0, scale > 0, divides(factor, number), scaled == number * scale

  claim divides(factor * scale, scaled)

  is_multiple(factor, number)
  multiple_is_divided(factor * scale, number.floor_div(factor), scaled)
}

// Multiplying the fraction by this number makes it whole.
spec fn clears(number: Int, ratio: Fraction) -> Bool {
  every k in 0..ratio.amounts.size {
    divides(ratio.denominator.value(), ratio.amounts[k].value() * number)
  }
}

// No smaller denominator could give the same values.
pub proof fn has_least_denominator(ratio: Fraction, top: fn(Int) -> Int, bottom: Int) {
  require bottom > 0
  require every k in 0..ratio.amounts.size {
    ratio.amounts[k].value() * bottom == top(k) * ratio.denominator.value()
  }

  claim ratio.denominator.value() <= bottom

  parts = ratio.denominator.value()
  prove every k in 0..ratio.amounts.size { divides(parts, ratio.amounts[k].value() * bottom) } by {
    multiple_is_divided(parts, top(k), ratio.amounts[k].value() * bottom)
  }

  nothing_smaller_clears(bottom, ratio)
}

// If a number clears the fraction, so does what it leaves of the denominator. That ends with one
// that divides the denominator, and whose quotient is then a common factor.
proof fn nothing_smaller_clears(number: Int, ratio: Fraction) {
  require number > 0, clears(number, ratio)
  decreases number

  claim ratio.denominator.value() <= number

  (amounts, parts) = (ratio.amounts, ratio.denominator.value())
  (quotient, rest) = (parts / number, parts % number)
  if rest > 0 {
    prove every k in 0..amounts.size { divides(parts, amounts[k].value() * rest) } by {
      amount = amounts[k].value()
      multiple_is_divided(parts, amount, amount * parts)
      sum_is_divided(parts, amount * number, -quotient, amount * parts, amount * rest)
    }

    nothing_smaller_clears(rest, ratio)
    return
  }

  multiple_is_divided(quotient, number, parts)
  prove every k in 0..amounts.size { divides(quotient, amounts[k].value()) } by {
    cancel_factor(quotient, number, parts, amounts[k].value())
  }

  is_no_common_factor(amounts, parts, Factor { value: quotient })
}

proof fn cancel_factor(factor: Int, scale: Int, scaled: Int, number: Int) {
  require factor > 0, scale > 0, scaled == factor * scale, divides(scaled, number * scale)

  claim divides(factor, number)

  is_multiple(scaled, number * scale)
  multiple_is_divided(factor, (number * scale).floor_div(scaled), number)
}

proof fn is_no_common_factor(amounts: [Coefficient], denominator: Int, factor: Factor) {
  require is_in_lowest_terms(amounts, denominator), divides_all(factor.value, amounts, denominator)

  claim factor.value <= 1
}
