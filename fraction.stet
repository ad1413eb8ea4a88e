// Several whole numbers over one denominator, in lowest terms.

part proofs/factors

import ./coefficient { Coefficient, value_at }
import ./sums { sum_below }

pub type Fraction { pub readonly amounts: List<Coefficient>, pub readonly denominator: Coefficient }
  claim @denominator.value() > 0, is_in_lowest_terms(@amounts, @denominator.value())

Fraction is Equal

pub spec fn divides(factor: Int, number: Int) -> Bool {
  opaque

  claim number != 0 or result

  if factor <= 0 { number == 0 } else { number.floor_mod(factor) == 0 }
}

spec fn divides_all(factor: Int, amounts: [Coefficient], number: Int) -> Bool {
  divides(factor, number) and every k in 0..amounts.size { divides(factor, amounts[k].value()) }
}

// A number of any size, since `every n: Int` only covers 64 bits.
pub spec data Factor { value: Int }

spec fn is_in_lowest_terms(amounts: [Coefficient], denominator: Int) -> Bool {
  opaque
  every factor: Factor {
    factor.value <= 1 or not divides_all(factor.value, amounts, denominator)
  }
}

// Finding what two long numbers share takes the square of their length. A short `bound` spares
// that, and whatever cancels has to divide it.
pub fn Fraction.new(
  amounts: [Coefficient],
  denominator: Coefficient,
  bound: Coefficient? = none,
) -> Fraction {
  proved require denominator.value() > 0
  proved require if bound is some(multiple) {
    every factor: Factor {
      if divides_all(factor.value, amounts, denominator.value()) {
        divides(factor.value, multiple.value())
      }
    }
  }

  claim result.amounts.size == amounts.size
  claim every k in 0..amounts.size {
    value_at(result.amounts, k) * denominator.value()
      == value_at(amounts, k) * result.denominator.value()
  }

  common = match bound {
    some(multiple) => common_factor(amounts, gcd(multiple, denominator))
    none => common_factor(amounts, denominator)
  }

  (tops, bottom) = (divided(amounts, common), exact_quotient(denominator, common))
  proof no_factor_is_left(amounts, denominator.value(), common.value(), tops, bottom.value())
  Fraction { amounts: tops, denominator: bottom }
}

// Takes the greatest common factor out of the amounts. Returns none if they're all 0.
pub fn factored(amounts: [Coefficient]) -> (Coefficient, List<Coefficient>)? {
  claim (result is none) == every k in 0..amounts.size { value_at(amounts, k) == 0 }
  claim if result is some((factor, rest)) {
    factor.value() > 0
      and rest.size == amounts.size
      and every k in 0..amounts.size { value_at(rest, k) * factor.value() == value_at(amounts, k) }
  }

  factor = common_factor(amounts, Coefficient(0))
  if factor.is_zero() { return none }
  (factor, divided(amounts, factor))
}

// The factors of `common` are just those that all the numbers share.
spec fn is_greatest(common: Int, amounts: [Coefficient], start: Int) -> Bool {
  every factor: Factor {
    divides(factor.value, common) == divides_all(factor.value, amounts, start)
  }
}

// Returns the greatest number that divides `start` and every amount, or 0 if they're all 0.
fn common_factor(amounts: [Coefficient], start: Coefficient) -> Coefficient {
  proved require start.value() >= 0

  claim result.value() >= 0, divides_all(result.value(), amounts, start.value())
  claim (result.value() == 0)
    == (start.value() == 0 and every k in 0..amounts.size { amounts[k].value() == 0 })
  claim is_greatest(result.value(), amounts, start.value())

  var common = copy start
  for done, amount in amounts {
    invariant is_greatest(common.value(), amounts[..done], start.value())

    if not common.is_one() { common = gcd(amount, common) }
  }

  common
}

fn divided(amounts: [Coefficient], factor: Coefficient) -> List<Coefficient> {
  proved require factor.value() > 0
  proved require every k in 0..amounts.size { divides(factor.value(), amounts[k].value()) }

  claim result.size == amounts.size
  claim every k in 0..amounts.size { result[k].value() * factor.value() == amounts[k].value() }

  if factor.is_one() { return copy amounts }
  amounts.map(amount => exact_quotient(amount, factor))
}

inline fn exact_quotient(number: Coefficient, factor: Coefficient) -> Coefficient {
  proved require factor.value() > 0, divides(factor.value(), number.value())

  claim result.value() * factor.value() == number.value()

  number.div_rem(factor).0
}

// What divides both `a` and `b` is just what divides both `c` and `d`.
pub spec fn have_same_factors(a: Int, b: Int, c: Int, d: Int) -> Bool {
  every factor: Factor {
    (divides(factor.value, a) and divides(factor.value, b))
      == (divides(factor.value, c) and divides(factor.value, d))
  }
}

// This is Euclid's algorithm. The one in `big` has no claims, and would put words on the heap.
pub fn gcd(a: Coefficient, b: Coefficient) -> Coefficient {
  proved require b.value() >= 0

  claim result.value() >= 0, have_same_factors(result.value(), 0, a.value(), b.value())

  var divisor = copy a, rest = copy b
  while not rest.is_zero() {
    invariant have_same_factors(divisor.value(), rest.value(), a.value(), b.value())
    decreases rest.value()

    (_quotient, next) = divisor.div_rem(rest)
    proof remainder_keeps_factors(divisor.value(), rest.value(), _quotient.value(), next.value())
    divisor = replace(edit rest, next)
  }

  if divisor.is_negative() { divisor.neg() } else { divisor }
}
