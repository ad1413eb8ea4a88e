// Several whole numbers over one denominator, in lowest terms.

import ./coefficient { Coefficient }

pub type Fraction { pub readonly amounts: List<Coefficient>, pub readonly denominator: Coefficient }
  claim @denominator.value() > 0

Fraction is Equal

pub fn Fraction.new(amounts: [Coefficient], denominator: Coefficient) -> Fraction {
  proved require denominator.value() > 0

  var common = copy denominator
  for amount in amounts {
    common = gcd(amount, common)
    if common.is_one() { return Fraction { amounts: copy amounts, denominator } }
  }

  Fraction {
    amounts: amounts.map(amount => amount.div_rem(common).0),
    denominator: denominator.div_rem(common).0,
  }
}

// This is Euclid's algorithm. The one in `big` has no claims, and would put words on the heap.
fn gcd(number: Coefficient, positive: Coefficient) -> Coefficient {
  proved require positive.value() > 0

  var divisor = copy positive, rest = number.div_rem(positive).1
  while not rest.is_zero() {
    decreases rest.value()

    next = divisor.div_rem(rest).1
    divisor = replace(edit rest, next)
  }

  divisor
}
