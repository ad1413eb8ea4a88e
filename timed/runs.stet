// Long runs of arithmetic, in which one point's denominator has 100,000 bits or more.

import big { Integer }
import cyclotomic { Plane, Point }
import random
import /test/helpers/checks { check, promptly }

fn quotient(plane: Plane, a: Point, b: Point) -> Point {
  plane.div(a, b) else panic("no divisor here is the origin")
}

fn power(base: Int, exponent: Size) -> Integer { Integer.from_int(base).pow(exponent) }

fn is_near(plane: Plane, point: Point, x: F64, y: F64) -> Bool {
  position = plane.position(point) else return false
  (position.x / x - 1.0).abs() < 1e-8 and (position.y / y - 1.0).abs() < 1e-8
}

fn spiral(next_corner: fn(Plane, Point) -> Point) {
  plane = Plane(12)
  var corner = plane.point([1000])
  for _ in 0..10_000 { corner = next_corner(plane, corner) }
  amounts = [-1, 0, 1, 0].map(sign => power(999, 10_000).mul_int(sign))
  check(is_near(plane, corner, -0.0225866730, 0.0391212652), "where the spiral ends")
  check(corner.coefficients() == amounts, "the spiral's coefficients")
  check(corner.denominator() == power(1000, 9999), "the spiral's denominator")
}

fn by_one_product(plane: Plane, corner: Point) -> Point {
  plane.mul(corner, quotient(plane, plane.point([0, 999]), plane.point([1000])))
}

fn by_three_calls(plane: Plane, corner: Point) -> Point {
  quotient(plane, plane.rotate(corner, 1).scale(999), plane.point([1000]))
}

fn whirl() {
  plane = Plane(12)
  step = quotient(plane, plane.point([99, 1]), plane.point([100]))
  var corner = plane.point([1000])
  for _ in 0..10_000 { corner = plane.mul(corner, step) }
  check(is_near(plane, corner, 0.00167281080, -0.000337047322), "where the whirl ends")
  check(corner.denominator() == power(10, 19_997), "the whirl's denominator")
  for _ in 0..10_000 { corner = quotient(plane, corner, step) }
  check(corner == plane.point([1000]), "the whirl unwinds")
}

fn sum_of_crossings() {
  plane = Plane(29)
  (a, b, d) = (plane.unit(0), plane.unit(3).scale(2), plane.unit(7).scale(-1))
  crossings = List.filled_by(1000, k => {
    :crossing(point) =
      plane.meet_lines(a, b, plane.unit(1).scale(k + 1), d) else panic("they cross")
    point
  })

  var sum = plane.origin()
  for crossing in crossings { sum = sum.add(crossing) }
  check(is_near(plane, sum, 582.823987, -852.651398), "where the sum is")
  check(sum.denominator().magnitude.bit_length() == 126_348, "the sum's denominator")
  for crossing in crossings { sum = sum.sub(crossing) }
  check(sum == plane.origin() and sum.denominator().to_int() == 1, "nothing is left of the sum")
}

// Every way to combine a long point with something short.
type Call =
  | add
  | add_to
  | sub
  | sub_from
  | scale
  | mul
  | mul_into
  | div
  | rotate
  | reflect
  | rotate_about
  | reflect_about
  | be_center

fn combined(plane: Plane, call: Call, long: Point, short: Point, number: Int) -> Point {
  match call {
    :add => long.add(short)
    :add_to => short.add(long)
    :sub => long.sub(short)
    :sub_from => short.sub(long)
    :scale => long.scale(number)
    :mul => plane.mul(long, short)
    :mul_into => plane.mul(short, long)
    :div => quotient(plane, long, short)
    :rotate => plane.rotate(long, number)
    :reflect => plane.reflect(long, number)
    :rotate_about => plane.rotate_about(short, long, number)
    :reflect_about => plane.reflect_about(short, long, number)
    :be_center => plane.rotate_about(long, short, number)
  }
}

fn drawn_fraction(plane: Plane, edit rng: random.Rng, terms: Size, bytes: Size) -> Point {
  numbers =
    List.filled_by(terms + 1, _ => big.Nat.from_bytes(rng.bytes(bytes)).to_integer().add_int(1))
  plane.fraction(numbers[1..], numbers[0]) else panic("the denominator is positive")
}

// A call whose time goes with the square of the length takes a good part of a second here.
fn every_call(order: Int, repeats: Size) {
  plane = Plane(order)
  var rng = random.new(order)
  long = drawn_fraction(plane, edit rng, plane.degree(), 25_000)
  drawn = List.filled_by(repeats, _ => {
    (drawn_fraction(plane, edit rng, min(3, plane.degree()), 1), rng.between(-1000, 1000))
  })

  for call in Call.all {
    promptly("{repeats} calls of {call.name} in order {order}", () => {
      for (short, number) in drawn {
        check(combined(plane, call, long, short, number).order == order, "a call keeps its plane")
      }
    })
  }
}

fn main() {
  promptly("a spiral of products", () => spiral(by_one_product))
  promptly("a spiral that's turned, scaled and divided", () => spiral(by_three_calls))
  promptly("a whirl, in and out again", whirl)
  promptly("a sum of crossings, and back", sum_of_crossings)
  for order in [2, 7, 12, 29, 30] { every_call(order, 100) }
}
