import big { Integer }
import cyclotomic { Plane, Point, Position }
import math { tau }
import sim
import tasks
import ../helpers/hairs { small_negative }
import ../helpers/points { point_of }
import ../models/model { Amount, OrderChoice, Share, orders, values }
import ../models/series { cos_sin }

test "whole coordinates are exact" {
  plane = Plane(12)
  expect plane.position(plane.origin()) == Position { x: 0.0, y: 0.0 }
  expect plane.position(plane.unit(3)) == Position { x: 0.0, y: 1.0 }
  expect plane.position(plane.unit(7).scale(2)) == Position { x: -F64(3).sqrt(), y: -1.0 }
}

// `==` can't tell the two zeros apart, but a caller's atan2 can.
test "a coordinate that's exactly zero has no minus sign" {
  plane = Plane(12)
  expect (try plane.position(plane.unit(6))).y.bits() == 0
  expect (try plane.position(plane.unit(9))).x.bits() == 0
}

test "a path ends about where floats would put it" (choice: OrderChoice, path: List<i8>) {
  plane = Plane(orders[choice])
  var x = 0.0, y = 0.0
  for direction, amount in path {
    angle = tau * F64(direction) / F64(plane.order())
    x += F64(amount) * angle.cos()
    y += F64(amount) * angle.sin()
  }

  position = try plane.position(plane.point(path.map(amount => Int(amount))))
  expect (position.x - x).abs() < 1e-8 and (position.y - y).abs() < 1e-8
}

test "a tiny point with huge coefficients is where Python's mpmath puts it" {
  plane = Plane(7)
  var tiny = plane.unit(1)
  for _ in 0..400 { tiny = plane.mul(tiny, small_negative(plane)) }
  expect plane.position(tiny) == Position { x: 3.2924956663941416e-50, y: 4.1286589775845867e-50 }
}

// Some of these powers use up nearly all of a table's bits, and leave a sign but few digits.
test "a position keeps its digits at every depth of cancellation" {
  plane = Plane(7)
  ratio = 2.0 * (tau / 7.0).cos() - 2.0
  var tiny = plane.unit(0), expected = 1.0
  for _ in 0..300 {
    expect ((try plane.position(tiny)).x / expected - 1.0).abs() < 1e-12
    tiny = plane.mul(tiny, small_negative(plane))
    expected *= ratio
  }
}

// The smallest float is 2^-1074, and coefficients of 1,100 bits use up that many more.
const fine_bits = 2300

fn fine_directions(plane: Plane) -> List<(Integer, Integer)> {
  List.filled_by(plane.degree(), direction => cos_sin(direction, plane.order(), fine_bits))
}

fn fixed_point(number: F64) -> Integer {
  (fraction, exponent) = number.frexp()
  digits = Integer.from_float(fraction.ldexp(53)) else panic("a position is finite")
  digits.shl(fine_bits + exponent - 53)
}

// Returns true if all the numbers within `error` of `truth` lie strictly between the float's two
// neighbors, once they're divided. So a number that's itself a float has to be exact.
fn is_next_to(number: F64, truth: Integer, error: Integer, denominator: Integer) -> Bool {
  below = fixed_point(number.nextafter(-F64.infinity())).mul(denominator)
  above = fixed_point(number.nextafter(F64.infinity())).mul(denominator)
  below.compare(truth.sub(error)) < 0 and truth.add(error).compare(above) < 0
}

fn is_right_to_last_place(plane: Plane, point: Point, directions: [(Integer, Integer)]) -> Bool {
  var x = Integer.from_int(0), y = Integer.from_int(0), error = Integer.from_int(0)
  for k, amount in point.coefficients() {
    (cosine, sine) = directions[k]
    (x, y) = (x.add(amount.mul(cosine)), y.add(amount.mul(sine)))
    error = error.add(amount.abs())
  }

  position = plane.position(point) else return false
  denominator = point.denominator()
  is_next_to(position.x, x, error, denominator) and is_next_to(position.y, y, error, denominator)
}

test "a position is right to the last place" (choice: OrderChoice, path: List<Amount>) {
  plane = Plane(orders[choice])
  expect is_right_to_last_place(plane, plane.big_point(values(path)), fine_directions(plane))
}

test "a fraction's position is right to the last place" (choice: OrderChoice, share: Share) {
  plane = Plane(orders[choice])
  expect is_right_to_last_place(plane, point_of(plane, share), fine_directions(plane))
}

// Each power leaves a few bits fewer of the kept table's, and then of the finer ones'.
test "a position is right to the last place at every depth of cancellation" {
  (order, depth) = each((7, 260), (8, 200), (9, 170), (11, 140), (12, 140), (23, 90))
  plane = Plane(order)
  directions = fine_directions(plane)
  var tiny = plane.unit(0)
  for _ in 0..depth {
    for steps in 0..3 {
      expect is_right_to_last_place(plane, plane.rotate(tiny, steps), directions)
    }

    tiny = plane.mul(tiny, small_negative(plane))
  }
}

// Each power is about two bits smaller, so these go from 2^-950 to below the smallest float.
test "a position is right to the last place among the smallest floats" {
  plane = Plane(12)
  directions = fine_directions(plane)
  var tiny = plane.unit(1)
  for power in 1..=570 {
    tiny = plane.mul(tiny, small_negative(plane))
    if power >= 500 { expect is_right_to_last_place(plane, tiny, directions) }
  }
}

test "a point nearer than the smallest float has the position 0, and still has a side" {
  plane = Plane(12)
  var tiny = plane.unit(1)
  for _ in 0..600 { tiny = plane.mul(tiny, small_negative(plane)) }
  expect plane.position(tiny) == Position { x: 0.0, y: 0.0 }
  expect plane.side(plane.origin(), plane.unit(0), tiny) == :left
}

test "a point at the largest float has a position" {
  plane = Plane(12)
  largest = F64.max_value()
  east = plane.big_point([try Integer.from_float(largest)])
  corner = east.sub(plane.rotate(east, 3))
  expect plane.position(corner) == Position { x: largest, y: -largest }
}

test "a point beyond the largest float has no position" {
  plane = Plane(12)
  far = plane.big_point([Integer.from_int(1).shl(1023)])
  expect plane.position(far) == Position { x: F64(2).powi(1023), y: 0.0 }
  expect plane.position(far.scale(2)) is none
  expect plane.position(plane.rotate(far.scale(2), 3)) is none
}

test "a position can't be asked of another plane's point" {
  sim.allow_panics(1)
  expect tasks.isolated(() => Plane(12).position(Plane(5).unit(1))) fails _
}
