import big { Integer }
import cyclotomic { Plane, Position }
import sim
import tasks
import ../helpers/points { is_at, point_of }
import ../models/model { OrderChoice, Share, orders }

test "a quotient is a point like any other" {
  plane = Plane(4)
  half = try plane.div(plane.point([1, 0]), plane.point([1, 1]))
  expect "{half}" == "[1, -1] / 2 in 4 directions"
  expect half.coefficients() == [Integer.from_int(1), Integer.from_int(-1)]
  expect half.denominator() == Integer.from_int(2)
  expect plane.position(half) == Position { x: 0.5, y: -0.5 }
  expect half.add(half) == plane.point([1, -1])
  expect Set.of([half.add(half), plane.point([1, -1])]).size == 1
  expect "{try Plane(12).lift(half)}" == "[1, 0, 0, -1] / 2 in 12 directions"
}

test "dividing by the golden ratio gives a whole point" {
  plane = Plane(5)
  shrunk = try plane.div(plane.unit(0), plane.point([0, 0, -1, -1]))
  expect shrunk == plane.unit(1).add(plane.unit(4))
  expect "{shrunk}" == "[-1, 0, -1, -1] in 5 directions"
}

test "dividing by the origin gives none" {
  plane = Plane(5)
  expect plane.div(plane.unit(0), plane.origin()) is none
  expect plane.div(plane.origin(), plane.origin()) is none
}

test "a quotient has a position when its numerator and denominator are too large for floats" {
  plane = Plane(7)
  huge = Integer.from_int(10).pow(400)
  (a, b) = (plane.big_point([huge.mul_int(3).add_int(1)]), plane.big_point([huge.mul_int(2)]))
  expect plane.position(try plane.div(a, b)) == Position { x: 1.5, y: 0.0 }
}

test "quotients agree with the model, and undo products" (
  choice: OrderChoice,
  first: Share,
  second: Share,
) {
  order = orders[choice]
  plane = Plane(order)
  (a, b) = (point_of(plane, first), point_of(plane, second))
  if second.ratio(order).top.is_closed() {
    expect plane.div(a, b) is none
    return
  }

  quotient = try plane.div(a, b)
  expect is_at(plane, quotient, first.ratio(order).over(second.ratio(order)))
  expect plane.mul(quotient, b) == a
  expect plane.div(plane.mul(a, b), b) == a
}

// The cycles of conjugates depend on the order, and on the divisor's own symmetries.
test "every order divides, by points with and without symmetries" {
  for order in 1..=130 {
    plane = Plane(order)
    (a, lopsided) = (plane.point([2, 0, -1, 5]), plane.point([3, 1]))
    mirrored = plane.reflect(lopsided, 0)
    coarse = plane.point([2]).add(plane.unit(order / 3))
    for b in [lopsided, lopsided.add(mirrored), lopsided.sub(mirrored), coarse, plane.unit(-1)] {
      if not b.is_origin() { expect plane.mul(try plane.div(a, b), b) == a }
    }
  }
}

test "fractions of different planes don't mix" {
  sim.allow_panics(4)
  (plane, other) = (Plane(12), Plane(5))
  stranger = try other.div(other.unit(1), other.point([2]))
  expect tasks.isolated(() => plane.div(plane.unit(1), stranger)) fails _
  expect tasks.isolated(() => plane.div(stranger, plane.origin())) fails _
  expect tasks.isolated(() => plane.div(plane.unit(1), other.origin())) fails _
  expect tasks.isolated(() => stranger.add(plane.unit(1))) fails _
}
