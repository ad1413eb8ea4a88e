// Long runs of arithmetic, in which one point's denominator grows to some 100,000 bits.

import big { Integer }
import cyclotomic { Plane, Point }
import ./checks { check, promptly }

fn quotient(plane: Plane, a: Point, b: Point) -> Point {
  plane.div(a, b) else panic("no divisor here is the origin")
}

fn power(base: Int, exponent: Size) -> Integer { Integer.from_int(base).pow(exponent) }

fn is_near(plane: Plane, point: Point, x: F64, y: F64) -> Bool {
  position = plane.position(point) else return false
  (position.x / x - 1.0).abs() < 1e-8 and (position.y / y - 1.0).abs() < 1e-8
}

fn spiral(next_corner: fn(Plane, Point) -> Point) {
  plane = Plane(12)
  var corner = plane.point([1000])
  for _ in 0..10_000 { corner = next_corner(plane, corner) }
  amounts = [-1, 0, 1, 0].map(sign => power(999, 10_000).mul_int(sign))
  check(is_near(plane, corner, -0.0225866730, 0.0391212652), "where the spiral ends")
  check(corner.coefficients() == amounts, "the spiral's coefficients")
  check(corner.denominator() == power(1000, 9999), "the spiral's denominator")
}

fn by_one_product(plane: Plane, corner: Point) -> Point {
  plane.mul(corner, quotient(plane, plane.point([0, 999]), plane.point([1000])))
}

fn by_three_calls(plane: Plane, corner: Point) -> Point {
  quotient(plane, plane.rotate(corner, 1).scale(999), plane.point([1000]))
}

fn whirl() {
  plane = Plane(12)
  step = quotient(plane, plane.point([99, 1]), plane.point([100]))
  var corner = plane.point([1000])
  for _ in 0..10_000 { corner = plane.mul(corner, step) }
  check(is_near(plane, corner, 0.00167281080, -0.000337047322), "where the whirl ends")
  check(corner.denominator() == power(10, 19_997), "the whirl's denominator")
  for _ in 0..10_000 { corner = quotient(plane, corner, step) }
  check(corner == plane.point([1000]), "the whirl unwinds")
}

fn sum_of_crossings() {
  plane = Plane(29)
  (a, b, d) = (plane.unit(0), plane.unit(3).scale(2), plane.unit(7).scale(-1))
  crossings = List.filled_by(1000, k => {
    :crossing(point) =
      plane.meet_lines(a, b, plane.unit(1).scale(k + 1), d) else panic("they cross")
    point
  })

  var sum = plane.origin()
  for crossing in crossings { sum = sum.add(crossing) }
  check(is_near(plane, sum, 582.823987, -852.651398), "where the sum is")
  check(sum.denominator().magnitude.bit_length() == 126_348, "the sum's denominator")
  for crossing in crossings { sum = sum.sub(crossing) }
  check(sum == plane.origin() and sum.denominator().to_int() == 1, "nothing is left of the sum")
}

fn main() {
  promptly("a spiral of products", () => spiral(by_one_product))
  promptly("a spiral that's turned, scaled and divided", () => spiral(by_three_calls))
  promptly("a whirl, in and out again", whirl)
  promptly("a sum of crossings, and back", sum_of_crossings)
}
