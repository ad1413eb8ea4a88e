import big { Integer }
import cyclotomic { Plane, Position }
import math { tau }
import ./model { OrderChoice, orders }
import ./sides { small_negative }

test "whole coordinates are exact" {
  plane = Plane(12)
  expect plane.position(plane.origin()) == Position { x: 0.0, y: 0.0 }
  expect plane.position(plane.unit(3)) == Position { x: 0.0, y: 1.0 }
  expect plane.position(plane.unit(7).scale(2)) == Position { x: -F64(3).sqrt(), y: -1.0 }
}

test "a path ends about where floats would put it" (choice: OrderChoice, path: List<i8>) {
  plane = Plane(orders[choice])
  var x = 0.0, y = 0.0
  for direction, amount in path {
    angle = tau * F64(direction) / F64(plane.order())
    x += F64(amount) * angle.cos()
    y += F64(amount) * angle.sin()
  }

  position = try plane.position(plane.point(path.map(amount => Int(amount))))
  expect (position.x - x).abs() < 1e-8 and (position.y - y).abs() < 1e-8
}

test "a tiny point with huge coefficients is where Python's mpmath puts it" {
  plane = Plane(7)
  var tiny = plane.unit(1)
  for _ in 0..400 { tiny = plane.mul(tiny, small_negative(plane)) }
  expect plane.position(tiny) == Position { x: 3.2924956663941416e-50, y: 4.1286589775845867e-50 }
}

// Some of these powers use up nearly all of a table's bits, and leave a sign but few digits.
test "a position keeps its digits at every depth of cancellation" {
  plane = Plane(7)
  ratio = 2.0 * (tau / 7.0).cos() - 2.0
  var tiny = plane.unit(0), expected = 1.0
  for _ in 0..300 {
    expect ((try plane.position(tiny)).x / expected - 1.0).abs() < 1e-12
    tiny = plane.mul(tiny, small_negative(plane))
    expected *= ratio
  }
}

test "a point beyond the largest float has no position" {
  plane = Plane(12)
  far = plane.big_point([Integer.from_int(1).shl(1023)])
  expect plane.position(far) == Position { x: F64(2).powi(1023), y: 0.0 }
  expect plane.position(far.scale(2)) is none
  expect plane.position(plane.rotate(far.scale(2), 3)) is none
}
