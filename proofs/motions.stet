// Why the sums that the code works out are the ones that a plane's claims name.

part of cyclotomic

proof fn whole_turns_drop_out(plane: Plane, point: Point, steps: Int) {
  spec turn = steps.floor_mod(plane.order())
  claim every k in 0..plane.degree() {
    plane.turned(point, turn, k) == plane.turned(point, steps, k)
  } by {
    prove every i in 0..point.count() { plane.step(turn + i, k) == plane.step(steps + i, k) } by {
      relation.steps_repeat(plane.relation, steps, i, k)
    }
  }

  claim every k in 0..plane.degree() {
    plane.mirrored(point, turn, k) == plane.mirrored(point, steps, k)
  } by {
    prove every i in 0..point.count() { plane.step(turn - i, k) == plane.step(steps - i, k) } by {
      relation.steps_repeat(plane.relation, steps, -i, k)
    }

    same_terms(
      point.count(),
      i => point.amount(i) * plane.step(turn - i, k),
      i => point.amount(i) * plane.step(steps - i, k),
    )
  }
}

spec fn has_lanes(point: Point, lanes: Lanes) -> Bool {
  point.count() <= lane_count
    and (every i in 0..point.count() { lane_at(lanes, i) == point.amount(i) })
    and every i in point.count()..lane_count { lane_at(lanes, i) == 0 }
}

proof fn sum_of_lanes(point: Point, lanes: Lanes, width: Int, weight: fn(Int) -> Int) {
  require has_lanes(point, lanes), point.count() <= width <= lane_count

  claim sum_below(width, i => lane_at(lanes, i) * weight(i))
    == sum_below(point.count(), i => point.amount(i) * weight(i))

  zeros_add_nothing(point.count(), width, i => lane_at(lanes, i) * weight(i))
  same_terms(point.count(), i => lane_at(lanes, i) * weight(i), i => point.amount(i) * weight(i))
}

proof fn spare_lanes_add_nothing(plane: Plane, point: Point, lanes: Lanes, turn: Int) {
  require has_lanes(point, lanes)

  claim every k in 0..plane.degree() {
    sum_below(lane_count, i => lane_at(lanes, i) * plane.step(turn + i, k))
      == plane.turned(point, turn, k)
  } by {
    sum_of_lanes(point, lanes, lane_count, i => plane.step(turn + i, k))
  }

  claim every k in 0..plane.degree() {
    sum_below(lane_count, i => lane_at(lanes, i) * plane.step(turn - i, k))
      == plane.mirrored(point, turn, k)
  } by {
    sum_of_lanes(point, lanes, lane_count, i => plane.step(turn - i, k))
  }
}

proof fn lanes_multiply(
  plane: Plane,
  directions: Directions,
  a: Point,
  b: Point,
  x: Lanes,
  y: Lanes,
) {
  require identical(directions.relation, plane.relation), has_lanes(a, x), has_lanes(b, y)
  require a.order == plane.order(), b.order == plane.order()

  spec width = directions.width()
  claim every k in 0..plane.degree() {
    directions.product(x, y, width, k) == plane.product(a, b, k)
  } by {
    prove every i in 0..width { directions.turned(y, width, i, k) == plane.turned(b, i, k) } by {
      sum_of_lanes(b, y, width, j => plane.step(i + j, k))
    }

    same_terms(
      width,
      i => lane_at(x, i) * directions.turned(y, width, i, k),
      i => lane_at(x, i) * plane.turned(b, i, k),
    )
    sum_of_lanes(a, x, width, i => plane.turned(b, i, k))
  }
}

spec fn has_amounts(point: Point, amounts: [Coefficient]) -> Bool {
  amounts.size == point.count()
    and every k in 0..amounts.size { value_at(amounts, k) == point.amount(k) }
}

// The coefficient of z^power in the product of two points' polynomials.
spec fn convolved(a: Point, b: Point, power: Int) -> Int {
  sum_below(a.count(), i => a.amount(i) * b.amount(power - i))
}

proof fn slices_convolve(a: Point, b: Point, x: [Coefficient], y: [Coefficient]) {
  require has_amounts(a, x), has_amounts(b, y)

  claim every m in 0..x.size + y.size - 1 {
    sum_below(x.size, i => value_at(x, i) * value_at(y, m - i)) == convolved(a, b, m)
  } by {
    same_terms(x.size, i => value_at(x, i) * value_at(y, m - i), i => a.amount(i) * b.amount(m - i))
  }
}

proof fn polynomials_multiply(plane: Plane, a: Point, b: Point, product: [Coefficient]) {
  require product.size == a.count() + b.count() - 1
  require every m in 0..product.size { product[m].value() == convolved(a, b, m) }

  claim every k in 0..plane.degree() {
    sum_below(product.size, m => value_at(product, m) * plane.step(m, k)) == plane.product(a, b, k)
  } by {
    same_terms(
      product.size,
      m => value_at(product, m) * plane.step(m, k),
      m => convolved(a, b, m) * plane.step(m, k),
    )
    convolution(
      product.size,
      a.count(),
      b.count(),
      i => a.amount(i),
      j => b.amount(j),
      m => plane.step(m, k),
    )
  }
}

internal proof fn Plane.steps_repeat(self, turn: Int, offset: Int, k: Int) {
  claim @step(turn.floor_mod(@order()) + offset, k) == @step(turn + offset, k)

  relation.steps_repeat(@relation, turn, offset, k)
}

proof fn adds_offset(end: Point, center: Point, moved: Point, top: fn(Int) -> Int, bottom: Int) {
  require bottom >= 1, every k in 0..center.count() { moved.has_ratio(k, top(k), bottom) }
  require every k in 0..center.count() {
    is_offset(end, center, k, moved.amount(k), moved.denominator_value())
  }

  claim every k in 0..center.count() { is_offset(end, center, k, top(k), bottom) } by {
    same_offset(end, center, moved, k, top(k), bottom)
  }
}

proof fn same_offset(end: Point, center: Point, moved: Point, k: Int, top: Int, bottom: Int) {
  require bottom >= 1, moved.has_ratio(k, top, bottom)
  require is_offset(end, center, k, moved.amount(k), moved.denominator_value())

  claim is_offset(end, center, k, top, bottom)
}
