fn ints(amounts: [Coefficient]) -> List<Int> {
  amounts.map(amount => amount.to_int() else panic("these tests have no wide coefficients"))
}

fn polynomial(order: Order) -> List<Int> { ints(cyclotomic_polynomial(order)) }

test polynomial {
  1  => [-1, 1]
  2  => [1, 1]
  4  => [1, 0, 1]
  7  => [1, 1, 1, 1, 1, 1, 1]
  9  => [1, 0, 0, 1, 0, 0, 1]
  12 => [1, 0, -1, 0, 1]
  15 => [1, -1, 0, 1, -1, 1, 0, -1, 1]
  30 => [1, 1, 0, -1, -1, -1, 0, 1, 1]
}

test "order 105 is the first with a coefficient beyond 1" {
  for order in 1..105 { expect polynomial(order).all(amount => amount.abs() <= 1) }
  expect polynomial(105)[7] == -2 and polynomial(105)[41] == -2
}

fn times(a: [Int], b: [Int]) -> List<Int> {
  var product = List.filled(a.size + b.size - 1, 0)
  for i, x in a {
    for j, y in b { product[i + j] += x * y }
  }

  product
}

// This defines the cyclotomic polynomials, so no others could pass.
test "the polynomials of an order's divisors multiply to x^order - 1" {
  for order in 1..=420 {
    var product: List<Int> = [1]
    for divisor in 1..=order {
      if order % divisor == 0 { product = times(product, polynomial(divisor)) }
    }

    expect product == [-1] + List.filled(order - 1, 0) + [1]
  }
}

const modulus = 1_000_000_007

fn evaluated(coefficients: [Int], x: Int) -> Int {
  var total = 0
  for amount in reverse coefficients { total = (total * x + amount).floor_mod(modulus) }
  total
}

// These are too long to multiply out, so their values are compared at a few numbers.
test "divisors' polynomials multiply to x^order - 1 with large primes, high powers or many primes" {
  order = each(23 * 23, 101 * 103, 2187, 4096, 2310, 30_030)
  factors = List.filled_by(order, k => k + 1).filter(k => order % k == 0).map(k => polynomial(k))
  expect factors.sum(factor => factor.size - 1) == order
  for x in [2, 12_345, 987_654_321] {
    var product = 1
    for factor in factors { product = product * evaluated(factor, x) % modulus }
    expect product == evaluated([-1] + List.filled(order - 1, 0) + [1], x)
  }
}

test "any order is made of its distinct primes" (order: Order) {
  var rest: Int = order
  for prime in distinct_primes(order) {
    expect prime > 1 and rest % prime == 0
    for divisor in 2..=prime.isqrt() { expect prime % divisor != 0 }
    while rest % prime == 0 { rest /= prime }
  }

  expect rest == 1
}

// The proofs take a relation's terms as they find them.
test "a relation reduces its own polynomial to nothing" {
  for order in 1..=420 { expect reduces_own_polynomial(order) }
}

// The last has more than 2^16 coefficients, and some don't fit in a byte.
test "a relation reduces its own polynomial to nothing when that's long, or has large coefficients" {
  expect reduces_own_polynomial(each(1365, 30_030, 40_755, 255_255))
}

fn reduces_own_polynomial(order: Order) -> Bool {
  relation = Relation(order)
  relation.reduce(cyclotomic_polynomial(order), i => i) == zeros(relation.degree)
}

test "every regular polygon reduces to nothing, wherever it starts" {
  for order in range_of_orders() {
    relation = Relation(order)
    for sides in 2..=order {
      if order % sides != 0 { continue }
      steps = List.filled_by(sides, _ => Coefficient(1))
      for start in -order..order {
        expect relation.reduce(steps, i => start + i * (order / sides)) == zeros(relation.degree)
      }
    }
  }
}

test "a sum that's already reduced is left alone" {
  for order in range_of_orders() {
    relation = Relation(order)
    amounts = List.filled_by(relation.degree, i => Coefficient(i * i - 7))
    expect relation.reduce(amounts, i => i) == amounts
  }
}

fn range_of_orders() -> List<Int> { List.filled_by(40, i => i + 1) + [105, 210] }
