// Why the shortcuts that put points in order give the sign of their dot product.

part of cyclotomic

proof fn first_look_is_right(
  plane: Plane,
  along: Point,
  apart: Point,
  a: rough.Vector,
  b: rough.Vector,
) {
  spec table = plane.word_table.table

  require holds(a, table, along), holds(b, table, apart)

  claim if rough.is_left_turn(a, b.quarter_turned()) is some(is_forward) {
    plane.dot_has_sign(along, apart, rough.bits, if is_forward { 1 } else { -1 })
  }

  if rough.is_left_turn(a, b.quarter_turned()) is some(is_forward) {
    prove every truth: Truth {
      if table.allows(truth) {
        if is_forward {
          true_dot(along, apart, truth) > 0
        } else {
          true_dot(along, apart, truth) < 0
        }
      }
    } by {
      (ax, ay) = (true_coordinate(along, :x, truth), true_coordinate(along, :y, truth))
      (bx, by) = (true_coordinate(apart, :x, truth), true_coordinate(apart, :y, truth))
      rough.answer_holds_within_errors(a, b.quarter_turned(), ax, ay, -by, bx, truth.denominator)
    }
  }
}

spec fn is_true_ruler(ruler: Ruler, table: Table) -> Bool {
  covers(ruler.x, table, ruler.along, :x) and covers(ruler.y, table, ruler.along, :y)
}

spec fn is_floor(floor: Int, top: Int, bottom: Int) -> Bool {
  floor * bottom <= top < (floor + 1) * bottom
}

// The bracket holds `top / (scale * parts)`.
spec fn Bracket.allows(self, top: Int, scale: Int, parts: Int) -> Bool {
  scale * (@low.value() * parts) <= top < scale * ((@high.value() + 1) * parts)
}

spec fn surrounds(bracket: Bracket, table: Table, along: Point, point: Point) -> Bool {
  opaque
  every truth: Truth {
    if table.allows(truth) {
      bracket.allows(
        true_dot(along, point, truth),
        truth.denominator * truth.denominator,
        point.parts(),
      )
    }
  }
}

proof fn bracket_holds(
  bracket: Bracket,
  table: Table,
  ruler: Ruler,
  point: Point,
  x: Estimate,
  y: Estimate,
) {
  spec value = ruler.x.value.value() * x.value.value() + ruler.y.value.value() * y.value.value()
  spec error = ruler.x.spread_with(x) + ruler.y.spread_with(y)

  require is_true_ruler(ruler, table), covers(x, table, point, :x), covers(y, table, point, :y)
  require is_floor(bracket.low.value(), value - error, point.parts())
  require is_floor(bracket.high.value(), value + error, point.parts())

  claim surrounds(bracket, table, ruler.along, point)

  prove every truth: Truth {
    if table.allows(truth) {
      bracket.allows(
        true_dot(ruler.along, point, truth),
        truth.denominator * truth.denominator,
        point.parts(),
      )
    }
  } by {
    along = ruler.along
    ruler.x.product_is_covered(
      x,
      true_coordinate(along, :x, truth),
      true_coordinate(point, :x, truth),
      truth.denominator,
    )
    ruler.y.product_is_covered(
      y,
      true_coordinate(along, :y, truth),
      true_coordinate(point, :y, truth),
      truth.denominator,
    )
  }
}

proof fn gap_orders(first: Bracket, second: Bracket, scale: Int, a: Int, b: Int, c: Int, d: Int) {
  require scale > 0, b > 0, d > 0, first.allows(a, scale, b), second.allows(c, scale, d)

  claim if first.high.value() < second.low.value() { a * d < c * b }

  if first.high.value() < second.low.value() { prove a * d < scale * second.low.value() * b * d }
}

spec fn is_heading(heading: Point, p: Point, q: Point) -> Bool {
  heading.order == p.order and q.order == p.order and every k in 0..p.count() {
    heading.amount(k) == q.amount(k) * p.parts() - p.amount(k) * q.parts()
  }
}

proof fn heading_is_linear(heading: Point, p: Point, q: Point, weight: fn(Int) -> Int) {
  require is_heading(heading, p, q)

  spec count = p.count()
  claim sum_below(count, k => heading.amount(k) * weight(k))
    == sum_below(count, k => q.amount(k) * weight(k)) * p.parts()
      - sum_below(count, k => p.amount(k) * weight(k)) * q.parts()

  linear(count, k => heading.amount(k) * weight(k), q.parts(), k => p.amount(k) * weight(k))
  in_proportion(
    count,
    k => heading.amount(k) + q.parts() * p.amount(k),
    1,
    k => q.amount(k),
    p.parts(),
    weight,
  )
}

proof fn dot_is_linear(along: Point, heading: Point, p: Point, q: Point, truth: Truth) {
  require is_heading(heading, p, q)

  claim true_dot(along, heading, truth)
    == true_dot(along, q, truth) * p.parts() - true_dot(along, p, truth) * q.parts()

  heading_is_linear(heading, p, q, k => truth.cosine(k))
  heading_is_linear(heading, p, q, k => truth.sine(k))
  prove every axis: Axis {
    true_coordinate(heading, axis, truth)
      == true_coordinate(q, axis, truth) * p.parts() - true_coordinate(p, axis, truth) * q.parts()
  }

  (x, y) = (true_coordinate(along, :x, truth), true_coordinate(along, :y, truth))
  prove x * true_coordinate(heading, :x, truth)
    == x * true_coordinate(q, :x, truth) * p.parts() - x * true_coordinate(p, :x, truth) * q.parts()
  prove y * true_coordinate(heading, :y, truth)
    == y * true_coordinate(q, :y, truth) * p.parts() - y * true_coordinate(p, :y, truth) * q.parts()
}

proof fn brackets_decide(
  plane: Plane,
  along: Point,
  p: Point,
  q: Point,
  apart: Point,
  around_p: Bracket,
  around_q: Bracket,
) {
  spec is_before = around_p.high.value() < around_q.low.value()
  spec is_after = around_q.high.value() < around_p.low.value()
  spec is_sound =
    surrounds(around_p, plane.table, along, p) and surrounds(around_q, plane.table, along, q)

  require is_heading(apart, p, q)

  claim if is_sound and is_before { plane.is_precedence(along, apart, :before) }
  claim if is_sound and is_after { plane.is_precedence(along, apart, :after) }

  if not is_sound { return }
  prove every truth: Truth {
    if plane.table.allows(truth) {
      (not is_before or true_dot(along, apart, truth) > 0)
        and (not is_after or true_dot(along, apart, truth) < 0)
    }
  } by {
    (at_p, at_q) = (true_dot(along, p, truth), true_dot(along, q, truth))
    scale = truth.denominator * truth.denominator
    dot_is_linear(along, apart, p, q, truth)
    gap_orders(around_p, around_q, scale, at_p, p.parts(), at_q, q.parts())
    gap_orders(around_q, around_p, scale, at_q, q.parts(), at_p, p.parts())
  }
}
