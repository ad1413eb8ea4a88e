// Why Euclid's algorithm gives lowest terms, and why a fraction has only one such form.

part of fraction

proof fn multiple_is_divided(factor: Int, times: Int, number: Int) {
  require factor > 0, number == times * factor

  claim divides(factor, number)
}

proof fn remainder_keeps_factors(number: Int, divisor: Int, quotient: Int, rest: Int) {
  require number == quotient * divisor + rest

  claim every factor: Factor {
    if divides(factor.value, divisor) {
      divides(factor.value, number) == divides(factor.value, rest)
    }
  }
}

proof fn no_factor_is_left(
  amounts: [Coefficient],
  denominator: Int,
  common: Int,
  tops: [Coefficient],
  bottom: Int,
) {
  require common > 0, is_greatest(common, amounts, denominator)
  require tops.size == amounts.size, bottom * common == denominator
  require every k in 0..amounts.size { tops[k].value() * common == amounts[k].value() }

  claim is_in_lowest_terms(tops, bottom)

  // A factor that was left, times the greatest one, would be a greater one.
  prove every factor: Factor {
    if factor.value > 0 and divides_all(factor.value, tops, bottom) { factor.value == 1 }
  } by {
    greater = factor.value * common
    scaled_factor_divides(factor.value, bottom, common, denominator)
    prove every k in 0..amounts.size { divides(greater, amounts[k].value()) }
  }
}

proof fn scaled_factor_divides(factor: Int, number: Int, scale: Int, scaled: Int) {
  require factor > 0, scale > 0, divides(factor, number), scaled == number * scale

  claim divides(factor * scale, scaled)
}

// Multiplying the fraction by this number makes it whole.
spec fn clears(number: Int, ratio: Fraction) -> Bool {
  every k in 0..ratio.amounts.size {
    divides(ratio.denominator.value(), ratio.amounts[k].value() * number)
  }
}

// No smaller denominator could give the same values.
pub proof fn has_least_denominator(ratio: Fraction, top: fn(Int) -> Int, bottom: Int) {
  require bottom > 0
  require every k in 0..ratio.amounts.size {
    ratio.amounts[k].value() * bottom == top(k) * ratio.denominator.value()
  }

  claim ratio.denominator.value() <= bottom

  nothing_smaller_clears(bottom, ratio)
}

// If a number clears the fraction, so does what it leaves of the denominator. That ends with one
// that divides the denominator, and whose quotient is then a common factor.
proof fn nothing_smaller_clears(number: Int, ratio: Fraction) {
  require number > 0, clears(number, ratio)
  decreases number

  claim ratio.denominator.value() <= number

  denominator = ratio.denominator.value()
  (quotient, rest) = (denominator / number, denominator % number)
  if rest > 0 {
    nothing_smaller_clears(rest, ratio)
    return
  }

  multiple_is_divided(quotient, number, denominator)
}

pub proof fn divides_combination(factor: Int, a: Int, x: Int, b: Int, y: Int, total: Int) {
  require divides(factor, x), divides(factor, y), total == a * x + b * y

  claim divides(factor, total)
}

pub proof fn divides_weighted_sum(
  factor: Int,
  count: Int,
  amount: fn(Int) -> Int,
  weight: fn(Int) -> Int,
) {
  require every i in 0..count { divides(factor, amount(i)) }
  decreases max(count, 0)

  claim divides(factor, sum_below(count, i => amount(i) * weight(i)))

  if count <= 0 { return }
  last = count - 1
  divides_weighted_sum(factor, last, amount, weight)
  earlier = sum_below(last, i => amount(i) * weight(i))
  divides_combination(
    factor,
    1,
    earlier,
    weight(last),
    amount(last),
    earlier + amount(last) * weight(last),
  )
}

// If a factor divides a multiple of each number, it divides that multiple of their greatest common
// one. Taking remainders leads there from any other `number` of which that's true.
proof fn divides_times_greatest(
  factor: Int,
  times: Int,
  common: Int,
  amounts: [Coefficient],
  start: Int,
  number: Int,
) {
  require is_greatest(common, amounts, start), divides(factor, times * start)
  require every k in 0..amounts.size { divides(factor, times * amounts[k].value()) }
  require number > 0, divides(factor, times * number)
  decreases number

  claim divides(factor, times * common)

  prove every k in -1..amounts.size {
    divides(factor, times * common)
      or divides(number, if k < 0 { start } else { amounts[k].value() })
  } by {
    other = if k < 0 { start } else { amounts[k].value() }
    rest = other.floor_mod(number)
    divides_combination(
      factor,
      1,
      times * other,
      -other.floor_div(number),
      times * number,
      times * rest,
    )
    if rest > 0 {
      divides_times_greatest(factor, times, common, amounts, start, rest)
    }
  }

  if divides_all(Factor { value: number }.value, amounts, start) {
    prove divides(number, common)
    divides_combination(factor, common.floor_div(number), times * number, 0, 0, times * common)
  }
}

// Nothing cancels from a fraction, so what cancels once it's expanded divides what expanded it.
pub proof fn only_expansion_cancels(ratio: Fraction, factor: Int, times: Int) {
  require divides(factor, times * ratio.denominator.value())
  require every k in 0..ratio.amounts.size { divides(factor, times * ratio.amounts[k].value()) }

  claim divides(factor, times)

  denominator = ratio.denominator.value()
  divides_times_greatest(factor, times, 1, ratio.amounts, denominator, denominator)
}

pub proof fn divides_times_gcd(factor: Int, times: Int, common: Int, a: Coefficient, b: Int) {
  require have_same_factors(common, 0, a.value(), b), b > 0
  require divides(factor, times * a.value()), divides(factor, times * b)

  claim divides(factor, times * common)

  divides_times_greatest(factor, times, common, [a], b, b)
}
