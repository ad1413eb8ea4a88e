import big { Integer }
import cyclotomic { Plane }
import ../helpers/points { fraction, is_at, point_of }
import ../models/model { OrderChoice, Ratio, Share, orders }

test "a fraction is stored in lowest terms, over a positive denominator" {
  plane = Plane(4)
  expect "{try fraction(plane, [2, 4], -6)}" == "[-1, -2] / 3 in 4 directions"
  expect fraction(plane, [0, 0], -5) == plane.origin()
  expect fraction(plane, [1, 2], 0) is none
  expect plane.unit(1).denominator() == Integer.from_int(1)

  // These amounts only share a factor once they're reduced by the polynomial.
  expect fraction(plane, [3, 1, 1, -1], 2) == plane.point([1, 1])
}

test "arithmetic on fractions agrees with the model" (
  choice: OrderChoice,
  first: Share,
  second: Share,
  factor: Int,
) {
  order = orders[choice]
  plane = Plane(order)
  (a, b) = (point_of(plane, first), point_of(plane, second))
  (x, y) = (first.ratio(order), second.ratio(order))
  expect is_at(plane, a, x)
  expect (a == b) == x.minus(y).top.is_closed()
  expect a.is_origin() == x.top.is_closed()
  expect is_at(plane, a.add(b), x.plus(y))
  expect is_at(plane, a.sub(b), x.minus(y))
  expect is_at(plane, a.scale(factor), x.scaled(factor))
  expect is_at(plane, plane.mul(a, b), x.times(y))
  expect Set.of([a, a.add(b).sub(b)]).size == 1
  expect plane.mul(a, plane.big_point([a.denominator()])) == plane.big_point(a.coefficients())
}

test "motions of fractions agree with the model" (
  choice: OrderChoice,
  first: Share,
  second: Share,
  steps: Int,
) {
  order = orders[choice]
  plane = Plane(order)
  (a, center) = (point_of(plane, first), point_of(plane, second))
  (x, y) = (first.ratio(order), second.ratio(order))
  arm = x.minus(y)
  expect is_at(plane, plane.rotate(a, steps), x.turned(steps))
  expect is_at(plane, plane.reflect(a, steps), x.mirrored().turned(steps))
  expect is_at(plane, plane.rotate_about(center, a, steps), arm.turned(steps).plus(y))
  expect is_at(plane, plane.reflect_about(center, a, steps), arm.mirrored().turned(steps).plus(y))
}

test "a full turn of uneven rotations restores a fraction" {
  plane = Plane(7)
  first = plane.rotate(try fraction(plane, [1, 2, 3], 5), 4)
  expect "{first}" == "[-3, -3, -3, -3, -2, -1] / 5 in 7 directions"
  second = plane.rotate(first, -2)
  expect "{second}" == "[0, 0, 1, 2, 3, 0] / 5 in 7 directions"
  expect "{plane.rotate(second, 5)}" == "[1, 2, 3, 0, 0, 0] / 5 in 7 directions"
}

test "a lifted fraction agrees with the model" (share: Share) {
  (order, parts) = each((7, 2), (11, 1), (12, 3))
  (point, ratio) = (point_of(Plane(order), share), share.ratio(order))
  fine = Plane(parts * order)
  expected = Ratio { top: ratio.top.subdivided(parts), bottom: ratio.bottom.subdivided(parts) }
  expect is_at(fine, try fine.lift(point), expected)
  expect Plane(5).lift(point) is none
}
