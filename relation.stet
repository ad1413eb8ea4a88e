// The relations among the directions of a turn that's divided into `order` equal parts.
//
// If z is the first direction after east, as a complex number, then direction k is z^k, and a sum
// of steps is a polynomial in z. The cyclotomic polynomial is the smallest one that z makes 0. So
// two sums end at the same place exactly when they leave the same remainder on division by it.

part proofs/reduction, proofs/closing

import ./coefficient { Coefficient, value_at, zeros }
import ./sums {
  in_proportion, one_term_differs, only_term, same_terms, sum_below, weighted_sums_add,
}

// The number of equal parts in a turn. A point keeps it in 32 bits.
pub type Order = Int where 1 <= it < 1 << 32

pub type Relation {
  pub readonly order: Order,

  // How many directions are independent, which is the polynomial's degree.
  pub readonly degree: Order,

  // The order, or half of an even one, since each later direction is then an earlier one reversed.
  span: Order,

  // Direction `degree` as a sum of earlier ones. Most polynomials are sparse, so zeros are left
  // out.
  terms: List<Term>,
} where degree <= span
  claim every term in @terms { term.direction < @degree }
  claim @degree == degree_of(@order)
  claim @order == if @order % 2 == 0 { 2 * @span } else { @span }

data Term { direction: Size, amount: Coefficient }

// The degree depends on the order alone, so points of one order have equally many coefficients.
pub spec fn degree_of(order: Int) -> Int {
  opaque
  if 1 <= order < 1 << 32 { known_degree(order) else 0 } else { 0 }
}

// To a proof, this is none if the call doesn't return.
fn known_degree(order: Order) -> Int? { cyclotomic_polynomial(order).size - 1 }

// Coefficient k of the remainder that z^exponent leaves on division by the polynomial.
spec fn Relation.remainder(self, exponent: Int, k: Int) -> Int {
  decreases (max(exponent, 0), @terms.size + 1)

  if exponent < @degree {
    return if exponent == k { 1 } else { 0 }
  }

  @replaced(@terms.size, exponent - @degree, k)
}

// The same for the sum of the first `count` terms, times z^shift.
spec fn Relation.replaced(self, count: Int, shift: Int, k: Int) -> Int {
  decreases (max(shift + @degree, 0), max(count, 0))

  if shift < 0 or not (0 < count <= @terms.size) { return 0 }
  term = @terms[count - 1]
  @replaced(count - 1, shift, k) + term.amount.value() * @remainder(shift + term.direction, k)
}

// Coefficient k of one step in any direction. The claims about motions are all stated by this.
pub spec fn Relation.step(self, direction: Int, k: Int) -> Int {
  opaque
  exponent = direction.floor_mod(@order)
  if exponent < @span { @remainder(exponent, k) } else { -@remainder(exponent - @span, k) }
}

// Coefficient k of one step, when its stored form is turned by `steps`.
pub spec fn Relation.turned_step(self, direction: Int, steps: Int, k: Int) -> Int {
  sum_below(@degree, i => @step(direction, i) * @step(steps + i, k))
}

// Coefficient k of the remainder that a whole polynomial leaves.
spec fn Relation.remainder_of(self, amounts: [Coefficient], k: Int) -> Int {
  opaque
  sum_below(amounts.size, i => value_at(amounts, i) * @remainder(i, k))
}

pub fn Relation.new(order: Order) -> Relation {
  claim result.order == order

  polynomial = cyclotomic_polynomial(order)
  degree = polynomial.size - 1
  var terms = List<Term>()
  for direction, amount in polynomial[..degree] {
    if not amount.is_zero() {
      terms.push(Term { direction, amount: Coefficient(0).sub(amount) })
    }
  }

  Relation { order, degree, span: if order % 2 == 0 { order / 2 } else { order }, terms }
}

// Returns the direction from 0 to order - 1 that's `steps` counterclockwise from east.
pub fn Relation.direction(self, steps: Int) -> Size {
  claim result == steps.floor_mod(@order)

  // Most callers are within one turn, and are spared a division.
  if 0 <= steps < @order { steps } else { steps.floor_mod(@order) }
}

// Returns the stored form of the sum of each `amounts[i]` steps in the direction `direction_of(i)`.
pub fn Relation.reduce(
  self,
  amounts: [Coefficient],
  direction_of: fn(Size) -> Int,
) -> List<Coefficient> {
  claim result.size == @degree
  claim every k in 0..@degree {
    result[k].value()
      == sum_below(amounts.size, i => value_at(amounts, i) * @step(direction_of(i), k))
  }

  var sums = zeros(@span)
  proof nothing_leaves_nothing(self, sums)
  for index, amount in amounts {
    invariant sums.size == @span
    invariant every k in 0..@degree {
      @remainder_of(sums, k)
        == sum_below(index, i => value_at(amounts, i) * @step(direction_of(i), k))
    }

    spec before = sums
    direction = @direction(direction_of(index))
    if direction < @span {
      sums[direction] = sums[direction].add(amount)
    } else {
      sums[direction - @span] = sums[direction - @span].sub(amount)
    }

    proof adds_a_step(self, before, sums, direction_of(index), amount.value())
  }

  spec whole = sums

  // This is long division, which replaces the last direction by earlier ones until none is left
  // over.
  while sums.size > @degree and sums.pop() is some(leading) {
    invariant every k in 0..@degree { @remainder_of(sums, k) == @remainder_of(whole, k) }

    proof last_term(self, sums, leading)
    if leading.is_zero() { continue }
    shift = sums.size - @degree
    spec rest = sums
    for done, term in @terms {
      invariant sums.size == rest.size
      invariant every k in 0..@degree {
        @remainder_of(sums, k)
          == @remainder_of(rest, k) + leading.value() * @replaced(done, shift, k)
      }

      spec before = sums
      sums[shift + term.direction].add_product(leading, term.amount)
      proof adds_a_term(self, before, sums, shift, done, leading.value())
    }
  }

  proof is_its_own_remainder(self, sums)
  sums
}

// Returns the polynomial's coefficients, with the constant first.
//
// It's the product of x^(order / d) - 1 for each d that's made of an even number of the order's
// distinct primes, divided by the same for an odd number. Taken as power series, these can be
// applied in any order, and nothing above the final degree has to be kept.
fn cyclotomic_polynomial(order: Order) -> List<Coefficient> {
  primes = distinct_primes(order)
  var degree: Int = order, factors: List<(Int, Bool)> = [(order, true)]
  for prime in primes {
    degree = degree / prime * (prime - 1)
    factors.append(factors.map(((power, multiplies)) => (power / prime, not multiplies)))
  }

  var series = zeros(degree + 1)
  series[0] = Coefficient(1)
  for (power, multiplies) in factors {
    for pass in 0..=degree {
      // Multiplying reads the earlier term as it was, and dividing reads it as it has become.
      at = if multiplies { degree - pass } else { pass }
      earlier = if at >= power { series[at - power] } else { Coefficient(0) }
      series[at] = earlier.sub(series[at])
    }
  }

  series
}

// Returns the primes that divide a number, smallest first.
pub fn distinct_primes(number: Order) -> List<Int> {
  var primes = List<Int>(), rest: Int = number
  for candidate in 2..=number.isqrt() {
    if rest % candidate == 0 { primes.push(candidate) }
    while rest % candidate == 0 { rest /= candidate }
  }

  if rest > 1 { primes.push(rest) }
  primes
}
