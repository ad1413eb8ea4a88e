// Several whole numbers over one denominator, in lowest terms.

import ./coefficient { Coefficient }

pub type Fraction { pub readonly amounts: List<Coefficient>, pub readonly denominator: Coefficient }
  claim @denominator.value() > 0

Fraction is Equal

pub fn Fraction.new(amounts: [Coefficient], denominator: Coefficient) -> Fraction {
  proved require denominator.value() > 0

  common = common_factor(amounts, denominator)
  Fraction { amounts: divided(amounts, common), denominator: denominator.div_rem(common).0 }
}

// Returns the greatest number that divides `start` and every amount, or 0 if they're all 0.
pub fn common_factor(amounts: [Coefficient], start: Coefficient) -> Coefficient {
  proved require start.value() >= 0

  var common = copy start
  for amount in amounts {
    if not common.is_one() { common = gcd(amount, common) }
  }

  common
}

pub fn divided(amounts: [Coefficient], factor: Coefficient) -> List<Coefficient> {
  proved require factor.value() > 0

  if factor.is_one() { return copy amounts }
  amounts.map(amount => amount.div_rem(factor).0)
}

// This is Euclid's algorithm. The one in `big` has no claims, and would put words on the heap.
fn gcd(a: Coefficient, b: Coefficient) -> Coefficient {
  proved require b.value() >= 0

  var divisor = copy a, rest = copy b
  while not rest.is_zero() {
    decreases rest.value()

    next = divisor.div_rem(rest).1
    divisor = replace(edit rest, next)
  }

  if divisor.is_negative() { divisor.neg() } else { divisor }
}
