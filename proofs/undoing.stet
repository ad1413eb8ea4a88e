// Why a way back from a motion or a product is a bound on what cancels from it.

part of cyclotomic

// Weighted sums of the coefficients of `top` give back the point's, times some number.
proof fn way_back_is_bound(
  point: Point,
  top: Point,
  other_denominator: Int,
  spare: Int,
  weight: fn(Int, Int) -> Int,
) {
  spec times = other_denominator * spare

  require top.order == point.order
  require every k in 0..point.count() {
    sum_below(top.count(), i => top.amount(i) * weight(i, k)) == times * point.amount(k)
  }

  claim top.cancels_within(point.denominator_value() * other_denominator, times)

  prove every factor: Factor {
    if top.cancels(factor.value, point.denominator_value() * other_denominator) {
      divides(factor.value, times)
    }
  } by {
    prove every k in 0..point.count() { divides(factor.value, times * point.amount(k)) } by {
      fraction.divides_weighted_sum(
        factor.value,
        top.count(),
        i => top.amount(i),
        i => weight(i, k),
      )
    }

    point.only_expansion_cancels(factor.value, times)
  }
}

proof fn turn_cancels_nothing(plane: Plane, point: Point, turn: Int, moved: Point) {
  require point.order == plane.order(), moved.order == plane.order()
  require every k in 0..plane.degree() { moved.amount(k) == plane.turned(point, turn, k) }

  claim if steps_follow_on(plane) { moved.cancels_within(point.denominator_value(), 1) }

  if not steps_follow_on(plane) { return }
  whole_turn_changes_nothing(plane, point, 0)
  back = -turn
  prove every k in 0..plane.degree() { plane.turned(moved, back, k) == point.amount(k) } by {
    turned_twice(plane, point, turn, back, k)
    same_terms(
      plane.degree(),
      j => moved.amount(j) * plane.step(back + j, k),
      j => plane.turned(point, turn, j) * plane.step(back + j, k),
    )
  }

  way_back_is_bound(point, moved, 1, 1, (i, k) => plane.step(back + i, k))
}

spec fn is_inverse(plane: Plane, inverse: Point, point: Point) -> Bool {
  inverse.order == plane.order() and point.order == plane.order() and every k in 0..plane.degree() {
    plane.product(inverse, point, k)
      == plane.step(0, k) * (inverse.denominator_value() * point.denominator_value())
  }
}

// (a b) inverse = a, where `top` is the numerator of a b.
proof fn inverse_undoes_product(
  plane: Plane,
  a: Point,
  b: Point,
  inverse: Point,
  top: Point,
  k: Int,
) {
  require steps_follow_on(plane), is_inverse(plane, inverse, b), 0 <= k < plane.degree()
  require a.order == plane.order(), is_product(plane, a, b, top)

  claim plane.product(top, inverse, k)
    == b.denominator_value() * inverse.denominator_value() * a.amount(k)

  (degree, times) = (plane.degree(), inverse.denominator_value() * b.denominator_value())
  products_commute(plane, top, inverse)
  factor_comes_out(plane, inverse, b, a, top, k)
  prove every m in 0..degree {
    plane.product(inverse, b, m) == if m == 0 { times } else { 0 }
  } by {
    prove plane.step(0, m) == if m == 0 { 1 } else { 0 }
  }

  prove every j in 0..degree {
    turned_product(plane, inverse, b, j, k) == if j == k { times } else { 0 }
  } by {
    prove plane.step(j, k) == if j == k { 1 } else { 0 }
    only_term(degree, 0, m => plane.product(inverse, b, m) * plane.step(j + m, k))
  }

  only_term(degree, k, j => turned_product(plane, inverse, b, j, k) * a.amount(j))
}

proof fn product_cancels_within(plane: Plane, a: Point, b: Point, inverse: Point, top: Point) {
  require steps_follow_on(plane), is_inverse(plane, inverse, b)
  require a.order == plane.order(), is_product(plane, a, b, top)

  claim top.cancels_within(
    a.denominator_value() * b.denominator_value(),
    b.denominator_value() * inverse.denominator_value(),
  )

  prove every k in 0..plane.degree() {
    plane.product(top, inverse, k)
      == b.denominator_value() * inverse.denominator_value() * a.amount(k)
  } by {
    inverse_undoes_product(plane, a, b, inverse, top, k)
  }

  way_back_is_bound(
    a,
    top,
    b.denominator_value(),
    inverse.denominator_value(),
    (i, k) => plane.turned(inverse, i, k),
  )
}

spec fn is_quotient(plane: Plane, a: Point, b: Point, quotient: Point) -> Bool {
  every k in 0..plane.degree() {
    plane.product(quotient, b, k) * a.denominator_value()
      == a.amount(k) * (quotient.denominator_value() * b.denominator_value())
  }
}

proof fn inverse_divides(
  plane: Plane,
  a: Point,
  b: Point,
  inverse: Point,
  top: Point,
  quotient: Point,
) {
  spec bottom = a.denominator_value() * inverse.denominator_value()

  require steps_follow_on(plane), is_inverse(plane, b, inverse), quotient.order == plane.order()
  require a.order == plane.order(), is_product(plane, a, inverse, top)
  require every k in 0..plane.degree() { quotient.has_ratio(k, top.amount(k), bottom) }

  claim is_quotient(plane, a, b, quotient)

  prove every k in 0..plane.degree() {
    plane.product(quotient, b, k) * a.denominator_value()
      == a.amount(k) * (quotient.denominator_value() * b.denominator_value())
  } by {
    inverse_undoes_product(plane, a, inverse, b, top, k)
    in_proportion(
      plane.degree(),
      i => quotient.amount(i),
      bottom,
      i => top.amount(i),
      quotient.denominator_value(),
      i => plane.turned(b, i, k),
    )
    ratios_chain(
      plane.product(quotient, b, k),
      quotient.denominator_value(),
      plane.product(top, b, k),
      bottom,
      a.amount(k) * b.denominator_value(),
      a.denominator_value(),
    )
  }
}
