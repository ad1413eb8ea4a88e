// Sums for claims, and the facts about them that several proofs use.

// f(0) + f(1) + … + f(count - 1).
pub spec fn sum_below(count: Int, f: fn(Int) -> Int) -> Int { range_list(0, count).sum(f) }

pub proof fn same_terms(count: Int, f: fn(Int) -> Int, g: fn(Int) -> Int) {
  require every i in 0..count { f(i) == g(i) }

  claim sum_below(count, f) == sum_below(count, g)
}

pub proof fn one_term_differs(count: Int, at: Int, f: fn(Int) -> Int, g: fn(Int) -> Int) {
  require 0 <= at < count, every i in 0..count { i == at or f(i) == g(i) }

  claim sum_below(count, f) == sum_below(count, g) + f(at) - g(at)
}

pub proof fn zeros_add_nothing(from: Int, count: Int, f: fn(Int) -> Int) {
  require 0 <= from <= count, every i in from..count { f(i) == 0 }

  claim sum_below(count, f) == sum_below(from, f)
}

pub proof fn only_term(count: Int, at: Int, f: fn(Int) -> Int) {
  require 0 <= at < count, every i in 0..count { i == at or f(i) == 0 }

  claim sum_below(count, f) == f(at)
}

pub proof fn linear(count: Int, f: fn(Int) -> Int, factor: Int, g: fn(Int) -> Int) {
  decreases max(count, 0)

  claim sum_below(count, i => f(i) + factor * g(i))
    == sum_below(count, f) + factor * sum_below(count, g)

  if count > 0 { linear(count - 1, f, factor, g) }
}

// If `f` and `g` are in proportion, so are their weighted sums.
pub proof fn in_proportion(
  count: Int,
  f: fn(Int) -> Int,
  f_scale: Int,
  g: fn(Int) -> Int,
  g_scale: Int,
  weight: fn(Int) -> Int,
) {
  require every i in 0..count { f(i) * f_scale == g(i) * g_scale }
  decreases max(count, 0)

  claim sum_below(count, i => f(i) * weight(i)) * f_scale
    == sum_below(count, i => g(i) * weight(i)) * g_scale

  if count <= 0 { return }
  last = count - 1
  in_proportion(last, f, f_scale, g, g_scale, weight)
  prove f(last) * weight(last) * f_scale == g(last) * weight(last) * g_scale
}

proof fn shifted(count: Int, shift: Int, b: fn(Int) -> Int, weight: fn(Int) -> Int) {
  require 0 <= shift <= count, every m in 0..shift { b(m - shift) == 0 }
  decreases count

  claim sum_below(count, m => b(m - shift) * weight(m))
    == sum_below(count - shift, j => b(j) * weight(shift + j))

  if count > shift { shifted(count - 1, shift, b, weight) }
}

// The terms of a product of polynomials can be added up by their powers, or by their factors.
pub proof fn convolution(
  count: Int,
  a_count: Int,
  b_count: Int,
  a: fn(Int) -> Int,
  b: fn(Int) -> Int,
  weight: fn(Int) -> Int,
) {
  require a_count >= 0, b_count >= 0, a_count + b_count - 1 <= count
  require every j in -a_count..count { 0 <= j < b_count or b(j) == 0 }
  decreases a_count

  claim sum_below(count, m => sum_below(a_count, i => a(i) * b(m - i)) * weight(m))
    == sum_below(a_count, i => a(i) * sum_below(b_count, j => b(j) * weight(i + j)))

  if a_count == 0 { return }
  last = a_count - 1
  convolution(count, last, b_count, a, b, weight)
  shifted(count, last, b, weight)
  zeros_add_nothing(b_count, count - last, j => b(j) * weight(last + j))
  linear(
    count,
    m => sum_below(last, i => a(i) * b(m - i)) * weight(m),
    a(last),
    m => b(m - last) * weight(m),
  )
  same_terms(
    count,
    m => sum_below(a_count, i => a(i) * b(m - i)) * weight(m),
    m => sum_below(last, i => a(i) * b(m - i)) * weight(m) + a(last) * (b(m - last) * weight(m)),
  )
}

pub spec fn size_of(number: Int) -> Int { max(number, -number) }

// The fraction is within `error` of `value`.
pub spec fn is_within(numerator: Int, denominator: Int, value: Int, error: Int) -> Bool {
  -denominator * error <= numerator - denominator * value <= denominator * error
}

// If each weight is off by at most 1, a weighted sum is off by at most the total of its amounts.
pub proof fn error_is_bounded(
  count: Int,
  amount: fn(Int) -> Int,
  entry: fn(Int) -> Int,
  numerator: fn(Int) -> Int,
  denominator: Int,
) {
  require count >= 0, denominator > 0
  require every k in 0..count { is_within(numerator(k), denominator, entry(k), 1) }
  decreases count

  claim is_within(
    sum_below(count, k => amount(k) * numerator(k)),
    denominator,
    sum_below(count, k => amount(k) * entry(k)),
    sum_below(count, k => size_of(amount(k))),
  )

  if count == 0 { return }
  last = count - 1
  error_is_bounded(last, amount, entry, numerator, denominator)
  prove is_within(
    amount(last) * numerator(last),
    denominator,
    amount(last) * entry(last),
    size_of(amount(last)),
  )
}

// How far `a * b` can move, if each factor moves by its error.
pub spec fn spread(a: Int, a_error: Int, b: Int, b_error: Int) -> Int {
  a_error * size_of(b) + b_error * size_of(a) + a_error * b_error
}

proof fn product_size(a: Int, a_limit: Int, b: Int, b_limit: Int) {
  require -a_limit <= a <= a_limit, -b_limit <= b <= b_limit

  claim -a_limit * b_limit <= a * b <= a_limit * b_limit
}

pub proof fn product_error(
  x: Int,
  m: Int,
  y: Int,
  n: Int,
  a: Int,
  a_error: Int,
  b: Int,
  b_error: Int,
) {
  require m > 0, n > 0, is_within(x, m, a, a_error), is_within(y, n, b, b_error)

  claim is_within(x * y, m * n, a * b, spread(a, a_error, b, b_error))

  (x_off, y_off) = (x - m * a, y - n * b)
  product_size(x_off, m * a_error, n * b, n * size_of(b))
  product_size(y_off, n * b_error, m * a, m * size_of(a))
  product_size(x_off, m * a_error, y_off, n * b_error)
}

proof fn swap_order(
  rows: Int,
  columns: Int,
  a: fn(Int) -> Int,
  matrix: fn(Int, Int) -> Int,
  b: fn(Int) -> Int,
) {
  require rows >= 0, columns >= 0
  decreases rows

  claim sum_below(columns, j => sum_below(rows, i => a(i) * matrix(i, j)) * b(j))
    == sum_below(rows, i => a(i) * sum_below(columns, j => matrix(i, j) * b(j)))

  if rows == 0 { return }
  last = rows - 1
  swap_order(last, columns, a, matrix, b)
  linear(
    columns,
    j => sum_below(last, i => a(i) * matrix(i, j)) * b(j),
    a(last),
    j => matrix(last, j) * b(j),
  )
  same_terms(
    columns,
    j => sum_below(rows, i => a(i) * matrix(i, j)) * b(j),
    j => sum_below(last, i => a(i) * matrix(i, j)) * b(j) + a(last) * (matrix(last, j) * b(j)),
  )
}

// (a M) b = a (M b), where `left` is a M and `right` is M b.
pub proof fn regroup(
  count: Int,
  a: fn(Int) -> Int,
  matrix: fn(Int, Int) -> Int,
  b: fn(Int) -> Int,
  left: fn(Int) -> Int,
  right: fn(Int) -> Int,
) {
  require count >= 0
  require every j in 0..count { left(j) == sum_below(count, i => a(i) * matrix(i, j)) }
  require every i in 0..count { right(i) == sum_below(count, j => matrix(i, j) * b(j)) }

  claim sum_below(count, j => left(j) * b(j)) == sum_below(count, i => a(i) * right(i))

  swap_order(count, count, a, matrix, b)
  same_terms(count, j => left(j) * b(j), j => sum_below(count, i => a(i) * matrix(i, j)) * b(j))
  same_terms(count, i => a(i) * right(i), i => a(i) * sum_below(count, j => matrix(i, j) * b(j)))
}

// If a / b = c / d = e / f, then a / b = e / f.
pub proof fn ratios_chain(a: Int, b: Int, c: Int, d: Int, e: Int, f: Int) {
  require a * d == c * b, c * f == e * d, d != 0

  claim a * f == e * b
}

// If `total` is `f` plus a multiple of `g`, the same goes for their weighted sums.
pub proof fn weighted_sums_add(
  count: Int,
  total: fn(Int) -> Int,
  f: fn(Int) -> Int,
  factor: Int,
  g: fn(Int) -> Int,
  weight: fn(Int) -> Int,
) {
  require every i in 0..count { total(i) == f(i) + factor * g(i) }
  decreases max(count, 0)

  claim sum_below(count, i => total(i) * weight(i))
    == sum_below(count, i => f(i) * weight(i)) + factor * sum_below(count, i => g(i) * weight(i))

  if count <= 0 { return }
  last = count - 1
  weighted_sums_add(last, total, f, factor, g, weight)
  prove total(last) * weight(last) == f(last) * weight(last) + factor * (g(last) * weight(last))
}
