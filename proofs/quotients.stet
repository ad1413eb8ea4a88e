// Why multiplying above and below by the same point keeps a ratio.

part of cyclotomic

spec fn is_same_ratio(plane: Plane, a: Point, b: Point, top: Point, bottom: Point) -> Bool {
  is_whole_in(plane, top)
    and is_whole_in(plane, bottom)
    and if steps_follow_on(plane) {
      every k in 0..plane.degree() { plane.product(b, top, k) == plane.product(a, bottom, k) }
    }
}

proof fn products_commute(plane: Plane, a: Point, b: Point) {
  require a.order == plane.order(), b.order == plane.order()

  spec degree = plane.degree()
  claim every k in 0..degree { plane.product(a, b, k) == plane.product(b, a, k) } by {
    regroup(
      degree,
      i => a.amount(i),
      (i, j) => plane.step(i + j, k),
      j => b.amount(j),
      j => plane.turned(a, j, k),
      i => plane.turned(b, i, k),
    )
  }
}

// Coefficient k of a product, when it's turned.
spec fn turned_product(plane: Plane, a: Point, b: Point, steps: Int, k: Int) -> Int {
  sum_below(plane.degree(), m => plane.product(a, b, m) * plane.step(steps + m, k))
}

proof fn product_turns_with_factor(plane: Plane, a: Point, b: Point, steps: Int, k: Int) {
  require steps_follow_on(plane), a.order == plane.order(), b.order == plane.order()
  require 0 <= k < plane.degree()

  claim turned_product(plane, a, b, steps, k)
    == sum_below(plane.degree(), i => a.amount(i) * plane.turned(b, i + steps, k))

  degree = plane.degree()
  prove every i in 0..degree {
    sum_below(degree, m => plane.turned(b, i, m) * plane.step(steps + m, k))
      == plane.turned(b, i + steps, k)
  } by {
    turned_twice(plane, b, i, steps, k)
  }

  regroup(
    degree,
    i => a.amount(i),
    (i, m) => plane.turned(b, i, m),
    m => plane.step(steps + m, k),
    m => plane.product(a, b, m),
    i => plane.turned(b, i + steps, k),
  )
}

// a (factor b) = (a b) factor, where `grown` is factor b.
proof fn factor_comes_out(plane: Plane, a: Point, b: Point, factor: Point, grown: Point, k: Int) {
  require steps_follow_on(plane), is_product(plane, factor, b, grown), 0 <= k < plane.degree()
  require a.order == plane.order(), b.order == plane.order(), factor.order == plane.order()

  claim plane.product(a, grown, k)
    == sum_below(plane.degree(), j => turned_product(plane, a, b, j, k) * factor.amount(j))

  degree = plane.degree()
  prove every i in 0..degree {
    plane.turned(grown, i, k)
      == sum_below(degree, j => plane.turned(b, i + j, k) * factor.amount(j))
  } by {
    product_turns_with_factor(plane, factor, b, i, k)
    same_terms(
      degree,
      m => grown.amount(m) * plane.step(i + m, k),
      m => plane.product(factor, b, m) * plane.step(i + m, k),
    )
    same_terms(
      degree,
      j => factor.amount(j) * plane.turned(b, j + i, k),
      j => plane.turned(b, i + j, k) * factor.amount(j),
    )
  }

  prove every j in 0..degree {
    turned_product(plane, a, b, j, k)
      == sum_below(degree, i => a.amount(i) * plane.turned(b, i + j, k))
  } by {
    product_turns_with_factor(plane, a, b, j, k)
  }

  regroup(
    degree,
    i => a.amount(i),
    (i, j) => plane.turned(b, i + j, k),
    j => factor.amount(j),
    j => turned_product(plane, a, b, j, k),
    i => plane.turned(grown, i, k),
  )
}

proof fn same_factor_keeps_ratio(
  plane: Plane,
  a: Point,
  b: Point,
  factor: Point,
  before: (Point, Point),
  after: (Point, Point),
) {
  require a.order == plane.order(), b.order == plane.order(), factor.order == plane.order()
  require is_same_ratio(plane, a, b, before.0, before.1)
  require is_product(plane, factor, before.0, after.0), is_product(plane, factor, before.1, after.1)

  claim is_same_ratio(plane, a, b, after.0, after.1)

  if not steps_follow_on(plane) { return }
  (degree, top, bottom) = (plane.degree(), before.0, before.1)
  prove every k in 0..degree { plane.product(b, after.0, k) == plane.product(a, after.1, k) } by {
    factor_comes_out(plane, b, top, factor, after.0, k)
    factor_comes_out(plane, a, bottom, factor, after.1, k)
    prove every j in 0..degree {
      turned_product(plane, b, top, j, k) == turned_product(plane, a, bottom, j, k)
    } by {
      same_terms(
        degree,
        m => plane.product(b, top, m) * plane.step(j + m, k),
        m => plane.product(a, bottom, m) * plane.step(j + m, k),
      )
    }

    same_terms(
      degree,
      j => turned_product(plane, b, top, j, k) * factor.amount(j),
      j => turned_product(plane, a, bottom, j, k) * factor.amount(j),
    )
  }
}

proof fn number_scales(plane: Plane, a: Point, number: Point) {
  require a.order == plane.order(), number.order == plane.order()
  require every k in 1..plane.degree() { number.amount(k) == 0 }

  claim every k in 0..plane.degree() {
    plane.product(a, number, k) == a.amount(k) * number.amount(0)
  } by {
    products_commute(plane, a, number)
    whole_turn_changes_nothing(plane, a, 0)
    only_term(plane.degree(), 0, i => number.amount(i) * plane.turned(a, i, k))
  }
}

// Putting back the two denominators and the divisor's factor gives the quotient of `a` and `b`.
proof fn factors_cancel(
  plane: Plane,
  a: Point,
  b: Point,
  factor: Int,
  divisor: Point,
  top: Point,
  bottom: Int,
  quotient: Point,
) {
  spec degree = plane.degree()
  spec is_ratio = every k in 0..degree { plane.product(divisor, top, k) == a.amount(k) * bottom }

  require b.order == plane.order(), divisor.order == plane.order(), factor > 0, bottom != 0
  require top.order == plane.order(), quotient.order == plane.order()
  require every k in 0..degree { divisor.amount(k) * factor == b.amount(k) }
  require every k in 0..degree {
    quotient.has_ratio(
      k,
      top.amount(k) * b.denominator_value(),
      bottom * factor * a.denominator_value(),
    )
  }

  claim if is_ratio {
    every k in 0..degree {
      plane.product(quotient, b, k) * a.denominator_value()
        == a.amount(k) * (quotient.denominator_value() * b.denominator_value())
    }
  }

  if not is_ratio { return }
  products_commute(plane, top, b)
  (scale, denominators) = (bottom * factor, quotient.denominator_value() * b.denominator_value())
  prove every k in 0..degree {
    plane.product(quotient, b, k) * a.denominator_value() == a.amount(k) * denominators
  } by {
    in_proportion(
      degree,
      i => quotient.amount(i),
      scale * a.denominator_value(),
      i => top.amount(i),
      denominators,
      i => plane.turned(b, i, k),
    )
    in_proportion(
      degree,
      i => divisor.amount(i),
      factor,
      i => b.amount(i),
      1,
      i => plane.turned(top, i, k),
    )
    prove plane.product(top, b, k) == a.amount(k) * scale
    ratios_chain(
      plane.product(quotient, b, k),
      denominators,
      plane.product(top, b, k),
      scale * a.denominator_value(),
      a.amount(k),
      a.denominator_value(),
    )
  }
}
