// Why so little can cancel from a sum or a multiple of points that are in lowest terms.

part of point

internal proof fn Point.only_expansion_cancels(self, factor: Int, times: Int) {
  require divides(factor, times * @denominator_value())
  require every k in 0..@count() { divides(factor, times * @amount(k)) }

  claim divides(factor, times)

  if @form is :fraction(ratio) { fraction.only_expansion_cancels(ratio.value, factor, times) }
}

proof fn multiple_cancels_within(point: Point, times: Int, top: Point) {
  require top.order == point.order
  require every k in 0..point.count() { top.amount(k) == point.amount(k) * times }

  claim top.cancels_within(point.denominator_value(), times)

  prove every factor: Factor {
    if top.cancels(factor.value, point.denominator_value()) { divides(factor.value, times) }
  } by {
    point.only_expansion_cancels(factor.value, times)
  }
}

// Multiplying the sum by the second denominator leaves the first point, expanded by its square.
proof fn sum_cancels_within_square(
  a: Point,
  a_sign: Int,
  b: Point,
  b_sign: Int,
  top: Point,
  factor: Int,
) {
  require a.order == b.order, top.order == a.order, a_sign == 1 or a_sign == -1
  require every k in 0..a.count() {
    top.amount(k)
      == a_sign * (a.amount(k) * b.denominator_value())
        + b_sign * (b.amount(k) * a.denominator_value())
  }

  require top.cancels(factor, a.denominator_value() * b.denominator_value())

  claim divides(factor, b.denominator_value() * b.denominator_value())

  (square, both) =
    (b.denominator_value() * b.denominator_value(), a.denominator_value() * b.denominator_value())

  // The factor divides the expanded point's denominator.
  divides_combination(factor, b.denominator_value(), both, 0, 0, square * a.denominator_value())

  // It divides each of its coefficients too.
  prove every k in 0..a.count() { divides(factor, square * a.amount(k)) }

  a.only_expansion_cancels(factor, square)
}

proof fn sum_cancels_within(a: Point, b: Point, sign: Int, top: Point, shared: Int) {
  require a.order == b.order, top.order == a.order, sign == 1 or sign == -1
  require fraction.have_same_factors(shared, 0, a.denominator_value(), b.denominator_value())
  require every k in 0..a.count() {
    top.amount(k)
      == a.amount(k) * b.denominator_value() + sign * (b.amount(k) * a.denominator_value())
  }

  claim top.cancels_within(a.denominator_value() * b.denominator_value(), shared * shared)

  first = a.stored_denominator()
  prove every factor: Factor {
    if top.cancels(factor.value, a.denominator_value() * b.denominator_value()) {
      divides(factor.value, shared * shared)
    }
  } by {
    sum_cancels_within_square(a, 1, b, sign, top, factor.value)
    sum_cancels_within_square(b, sign, a, 1, top, factor.value)

    // It divides any product of two of the denominators, so each can be replaced by what they
    // share.
    fraction.divides_times_gcd(
      factor.value,
      a.denominator_value(),
      shared,
      first,
      b.denominator_value(),
    )
    fraction.divides_times_gcd(
      factor.value,
      b.denominator_value(),
      shared,
      first,
      b.denominator_value(),
    )

    // This replaces the second of the two.
    fraction.divides_times_gcd(factor.value, shared, shared, first, b.denominator_value())
  }
}
