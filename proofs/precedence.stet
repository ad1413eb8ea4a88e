// Why the shortcuts that put points in order give the sign of their dot product.

part of cyclotomic

proof fn rough_precedence_is_right(
  plane: Plane,
  along: Point,
  apart: Point,
  a: rough.Vector,
  b: rough.Vector,
) {
  spec table = plane.word_table.table

  require holds(a, table, along), holds(b, table, apart)

  claim if rough.is_left_turn(a, b.quarter_turned()) is some(is_forward) {
    plane.dot_has_sign(along, rough.bits, apart, rough.bits, if is_forward { 1 } else { -1 })
  }

  if rough.is_left_turn(a, b.quarter_turned()) is some(is_forward) {
    sign = if is_forward { 1 } else { -1 }
    prove every first: Truth {
      every second: Truth {
        if table.allows(first) and table.allows(second) {
          sign * true_dot(along, first, apart, second) > 0
        }
      }
    } by {
      (ax, ay) = (true_coordinate(along, :x, first), true_coordinate(along, :y, first))
      (bx, by) = (true_coordinate(apart, :x, second), true_coordinate(apart, :y, second))
      rough_dot_holds(a, b, ax, ay, first.denominator, bx, by, second.denominator)
    }
  }
}

proof fn rough_dot_holds(
  a: rough.Vector,
  b: rough.Vector,
  ax: Int,
  ay: Int,
  m: Int,
  bx: Int,
  by: Int,
  n: Int,
) {
  require m > 0, n > 0, a.allows(ax, ay, m), b.allows(bx, by, n)

  claim if rough.is_left_turn(a, b.quarter_turned()) is some(is_forward) {
    if is_forward { ax * bx + ay * by > 0 } else { ax * bx + ay * by < 0 }
  }

  rough.answer_holds_within_errors(a, b.quarter_turned(), ax * n, ay * n, -by * m, bx * m, m * n)
}

spec fn Ruler.scale(self, truth: Truth) -> Int { truth.denominator * big.power(2, @dropped) }

spec fn Ruler.allows(self, truth: Truth) -> Bool {
  @x.allows(true_coordinate(@along, :x, truth), @scale(truth))
    and @y.allows(true_coordinate(@along, :y, truth), @scale(truth))
}

spec fn is_true_ruler(ruler: Ruler) -> Bool {
  every truth: Truth {
    if ruler.table.allows(truth) { ruler.allows(truth) }
  }
}

proof fn shortened_ruler_is_true(ruler: Ruler, x: Estimate, y: Estimate) {
  require covers(x, ruler.table, ruler.along, :x), covers(y, ruler.table, ruler.along, :y)
  require ruler.x.is_shortened(x, ruler.dropped), ruler.y.is_shortened(y, ruler.dropped)

  claim is_true_ruler(ruler)

  prove every truth: Truth {
    if ruler.table.allows(truth) { ruler.allows(truth) }
  } by {
    (along, dropped) = (ruler.along, ruler.dropped)
    ruler.x.still_allows(x, dropped, true_coordinate(along, :x, truth), truth.denominator)

    // Both coordinates are divided by the same power of 2, so the direction stays.
    ruler.y.still_allows(y, dropped, true_coordinate(along, :y, truth), truth.denominator)
  }
}

// The bracket holds `top / (scale * denominator)`.
spec fn Bracket.allows(self, top: Int, scale: Int, denominator: Int) -> Bool {
  scale * (@low.value() * denominator) <= top < scale * ((@high.value() + 1) * denominator)
}

spec fn Bracket.holds(self, ruler: Ruler, first: Truth, point: Point, second: Truth) -> Bool {
  @allows(
    true_dot(ruler.along, first, point, second),
    ruler.scale(first) * second.denominator,
    point.denominator_value(),
  )
}

spec fn surrounds(bracket: Bracket, table: Table, ruler: Ruler, point: Point) -> Bool {
  opaque
  every first: Truth {
    every second: Truth {
      if ruler.table.allows(first) and table.allows(second) {
        bracket.holds(ruler, first, point, second)
      }
    }
  }
}

proof fn bracket_holds(
  bracket: Bracket,
  table: Table,
  ruler: Ruler,
  point: Point,
  x: Estimate,
  y: Estimate,
) {
  spec value = ruler.x.value.value() * x.value.value() + ruler.y.value.value() * y.value.value()
  spec error = ruler.x.spread_with(x) + ruler.y.spread_with(y)

  require is_true_ruler(ruler), covers(x, table, point, :x), covers(y, table, point, :y)
  require is_floor(bracket.low.value(), value - error, point.denominator_value())
  require is_floor(bracket.high.value(), value + error, point.denominator_value())

  claim surrounds(bracket, table, ruler, point)

  prove every first: Truth {
    every second: Truth {
      if ruler.table.allows(first) and table.allows(second) {
        bracket.holds(ruler, first, point, second)
      }
    }
  } by {
    (ax, ay) = (true_coordinate(ruler.along, :x, first), true_coordinate(ruler.along, :y, first))
    (bx, by) = (true_coordinate(point, :x, second), true_coordinate(point, :y, second))
    ruler.x.product_is_covered(x, ax, ruler.scale(first), bx, second.denominator)
    ruler.y.product_is_covered(y, ay, ruler.scale(first), by, second.denominator)
    floors_enclose(
      bracket,
      ax * bx + ay * by,
      ruler.scale(first) * second.denominator,
      point.denominator_value(),
      value,
      error,
    )
  }
}

proof fn floors_enclose(
  bracket: Bracket,
  top: Int,
  scale: Int,
  denominator: Int,
  value: Int,
  error: Int,
) {
  require scale > 0, is_within(top, scale, value, error)
  require is_floor(bracket.low.value(), value - error, denominator)
  require is_floor(bracket.high.value(), value + error, denominator)

  claim bracket.allows(top, scale, denominator)
}

proof fn gap_orders(first: Bracket, second: Bracket, scale: Int, a: Int, b: Int, c: Int, d: Int) {
  require scale > 0, b > 0, d > 0, first.allows(a, scale, b), second.allows(c, scale, d)

  claim if first.high.value() < second.low.value() { a * d < c * b }

  if first.high.value() < second.low.value() { prove a * d < scale * second.low.value() * b * d }
}

spec fn is_heading(heading: Point, p: Point, q: Point) -> Bool {
  heading.order == p.order and q.order == p.order and every k in 0..p.count() {
    heading.amount(k) == q.amount(k) * p.denominator_value() - p.amount(k) * q.denominator_value()
  }
}

proof fn heading_is_linear(heading: Point, p: Point, q: Point, weight: fn(Int) -> Int) {
  require is_heading(heading, p, q)

  spec count = p.count()
  claim sum_below(count, k => heading.amount(k) * weight(k))
    == sum_below(count, k => q.amount(k) * weight(k)) * p.denominator_value()
      - sum_below(count, k => p.amount(k) * weight(k)) * q.denominator_value()

  linear(
    count,
    k => heading.amount(k) * weight(k),
    q.denominator_value(),
    k => p.amount(k) * weight(k),
  )
  in_proportion(
    count,
    k => heading.amount(k) + q.denominator_value() * p.amount(k),
    1,
    k => q.amount(k),
    p.denominator_value(),
    weight,
  )
}

proof fn dot_is_linear(
  along: Point,
  first: Truth,
  heading: Point,
  p: Point,
  q: Point,
  truth: Truth,
) {
  require is_heading(heading, p, q)

  claim true_dot(along, first, heading, truth)
    == true_dot(along, first, q, truth) * p.denominator_value()
      - true_dot(along, first, p, truth) * q.denominator_value()

  heading_is_linear(heading, p, q, k => truth.cosine(k))
  heading_is_linear(heading, p, q, k => truth.sine(k))
  prove every axis: Axis {
    true_coordinate(heading, axis, truth)
      == true_coordinate(q, axis, truth) * p.denominator_value()
        - true_coordinate(p, axis, truth) * q.denominator_value()
  }

  (x, y) = (true_coordinate(along, :x, first), true_coordinate(along, :y, first))
  prove x * true_coordinate(heading, :x, truth)
    == x * true_coordinate(q, :x, truth) * p.denominator_value()
      - x * true_coordinate(p, :x, truth) * q.denominator_value()
  prove y * true_coordinate(heading, :y, truth)
    == y * true_coordinate(q, :y, truth) * p.denominator_value()
      - y * true_coordinate(p, :y, truth) * q.denominator_value()
}

// The gauge measures along this direction, with this plane's cosines.
spec fn Gauge.is_for(self, plane: Plane, along: Point) -> Bool {
  identical(@ruler.along, along) and plane.has_table(@ruler.table) and plane.has_table(@table)
}

proof fn brackets_decide(plane: Plane, gauge: Gauge, i: Size, j: Size, apart: Point) {
  require gauge.is_for(plane, gauge.ruler.along), i < gauge.points.size, j < gauge.points.size
  require is_heading(apart, gauge.points[i], gauge.points[j])

  claim if gauge.has_gap(i, j) { plane.is_precedence(gauge.ruler.along, apart, :before) }
  claim if gauge.has_gap(j, i) { plane.is_precedence(gauge.ruler.along, apart, :after) }

  around_p = gauge.brackets[i] else return
  around_q = gauge.brackets[j] else return
  (ruler, along, p, q) = (gauge.ruler, gauge.ruler.along, gauge.points[i], gauge.points[j])
  (is_before, is_after) = (gauge.has_gap(i, j), gauge.has_gap(j, i))
  prove every first: Truth {
    every second: Truth {
      if ruler.table.allows(first) and gauge.table.allows(second) {
        (not is_before or true_dot(along, first, apart, second) > 0)
          and (not is_after or true_dot(along, first, apart, second) < 0)
      }
    }
  } by {
    (at_p, at_q) = (true_dot(along, first, p, second), true_dot(along, first, q, second))
    scale = ruler.scale(first) * second.denominator
    dot_is_linear(along, first, apart, p, q, second)
    gap_orders(around_p, around_q, scale, at_p, p.denominator_value(), at_q, q.denominator_value())
    gap_orders(around_q, around_p, scale, at_q, q.denominator_value(), at_p, p.denominator_value())
  }

  // These name the two tables that leave no doubt.
  prove if is_before {
    plane.dot_has_sign(along, ruler.table.bits, apart, gauge.table.bits, 1)
  }

  prove if is_after {
    plane.dot_has_sign(along, ruler.table.bits, apart, gauge.table.bits, -1)
  }
}

// Both points have been measured, and the first one's bracket ends before the second one's begins.
spec fn Gauge.has_gap(self, i: Int, j: Int) -> Bool {
  @brackets.get(i) is some(some(first))
    and @brackets.get(j) is some(some(second))
    and first.high.value() < second.low.value()
}

proof fn gauge_is_right(plane: Plane, gauge: Gauge, i: Size, j: Size, answer: Precedence) {
  require gauge.is_for(plane, gauge.ruler.along), i < gauge.points.size, j < gauge.points.size
  require gauge.points[i].order == gauge.points[j].order
  require answer == :before and gauge.has_gap(i, j) or answer == :after and gauge.has_gap(j, i)

  claim if gauge.points[i].heading_to(gauge.points[j]) returns apart {
    plane.is_precedence(gauge.ruler.along, apart, answer)
  }

  if gauge.points[i].heading_to(gauge.points[j]) returns apart {
    brackets_decide(plane, gauge, i, j, apart)
  }
}
