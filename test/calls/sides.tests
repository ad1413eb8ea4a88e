import cyclotomic { Plane, Point, Side }
import parallel
import sim
import tasks
import ../helpers/extremes { extreme, packed_orders, sizes }
import ../helpers/hairs { small_negative, tiny }
import ../helpers/points { point_of }
import ../models/model { Amount, OrderChoice, Ratio, Share, Walk, orders, values }

test "left is counterclockwise" {
  plane = Plane(12)
  (origin, east) = (plane.origin(), plane.unit(0))
  for direction in 0..12 {
    expected: Side = if direction % 6 == 0 {
      :collinear
    } else if direction < 6 {
      :left
    } else {
      :right
    }

    expect plane.side(origin, east, plane.unit(direction)) == expected
  }

  expect plane.side(east, east, plane.unit(1)) == :collinear
}

test "a line through points of different paths is recognized" {
  // The sine of a twelfth is exactly a half.
  plane = Plane(12)
  north = plane.unit(3)
  expect plane.side(north, north.add(plane.unit(0)), plane.unit(1).scale(2)) == :collinear
}

fn side_by_model(from: Ratio, to: Ratio, point: Ratio) -> Side {
  sign = to.minus(from).mirrored().times(point.minus(from)).signs().1
  if sign == 0 { :collinear } else if sign > 0 { :left } else { :right }
}

test "sides agree with the model" (
  choice: OrderChoice,
  a: List<Amount>,
  b: List<Amount>,
  c: List<Amount>,
) {
  order = orders[choice]
  plane = Plane(order)
  [from, to, point] = [a, b, c].map(path => Walk.of(order, values(path))) else panic("three walks")
  expect plane.side(end(plane, from), end(plane, to), end(plane, point))
    == side_by_model(Ratio.whole(from), Ratio.whole(to), Ratio.whole(point))
}

fn end(plane: Plane, walk: Walk) -> Point { plane.big_point(walk.amounts) }

test "sides agree with the model where every coefficient is at a limit" {
  plane = Plane(each(packed_orders))
  for size in sizes {
    (from, to, point) = (Walk(plane.order()), extreme(plane, size, 0), extreme(plane, size, 0x55))
    expect plane.side(end(plane, from), end(plane, to), end(plane, point))
      == side_by_model(Ratio.whole(from), Ratio.whole(to), Ratio.whole(point))
  }
}

test "the sides of fractions, mixed with whole points, agree with the model" (
  choice: OrderChoice,
  a: Share,
  b: Share,
  c: Share,
) {
  order = orders[choice]
  plane = Plane(order)
  expect plane.side(point_of(plane, a), point_of(plane, b), point_of(plane, c))
    == side_by_model(a.ratio(order), b.ratio(order), c.ratio(order))
}

test "a point that's built on a line is collinear, however irrational its place" (
  choice: OrderChoice,
  a: List<Amount>,
  b: List<Amount>,
  c: List<Amount>,
) {
  plane = Plane(orders[choice])
  (from, along) = (plane.big_point(values(a)), plane.big_point(values(b)))
  half = plane.big_point(values(c))
  real = half.add(plane.reflect(half, 0))
  expect plane.side(from, from.add(along), from.add(plane.mul(along, real))) == :collinear
}

test "a rhombus's diagonal lies along the direction between its sides" {
  plane = Plane(each(7, 12, 13, 23, 27, 35, 64))
  for middle in 0..plane.order() {
    for spread in 1..=plane.order() / 2 {
      corner = plane.unit(middle - spread).add(plane.unit(middle + spread))
      expect plane.side(plane.origin(), plane.unit(middle), corner) == :collinear
    }
  }
}

test "a point a hair from a line is on the right side of it, however fine the hair" {
  plane = Plane(each(7, 8, 11, 12, 30))
  (from, along) = (plane.point([3, -1, 2]), plane.point([1, 2, 0, -1]))
  to = from.add(along)
  on_line = from.add(plane.mul(along, small_negative(plane)).scale(5))
  var hair = plane.rotate(along, 1)
  for power in 0..200 {
    (near, far): (Side, Side) = if power % 2 == 0 { (:left, :right) } else { (:right, :left) }
    expect plane.side(from, to, on_line.add(hair)) == near
    expect plane.side(from, to, on_line.sub(hair)) == far
    expect plane.side(to, from, on_line.add(hair)) == far
    expect plane.side(on_line, on_line.add(hair), to) == far
    expect plane.side(on_line, on_line.add(hair), on_line.sub(hair)) == :collinear
    hair = plane.mul(hair, small_negative(plane))
  }
}

// These hairs pass from what the first try can settle to what it can't, while they still fit it.
test "a near miss with many small coefficients gets its true side, whichever way the line runs" {
  plane = Plane(each(13, 23, 27, 35, 64))
  var hair = plane.unit(1)
  for power in 0..16 {
    (near, far): (Side, Side) = if power % 2 == 0 { (:left, :right) } else { (:right, :left) }
    for direction in 0..plane.order() {
      (to, offset) = (plane.unit(direction), plane.rotate(hair, direction))
      expect plane.side(plane.origin(), to, to.add(offset)) == near
      expect plane.side(plane.origin(), to, to.sub(offset)) == far
    }

    hair = plane.mul(hair, small_negative(plane))
  }
}

test "a near miss whose coefficients have thousands of bits gets its true side" {
  plane = Plane(7)
  hair = tiny(plane, 11)
  expect hair.coefficients().any(amount => amount.magnitude.bit_length() > 3000)
  expect plane.side(plane.origin(), plane.unit(0), plane.rotate(hair, 1)) == :left
  expect plane.side(plane.origin(), plane.unit(0), plane.rotate(hair, 4)) == :right
}

test "a side can't be asked of another plane's points" {
  sim.allow_panics(1)
  other = Plane(5)
  expect tasks.isolated(() => Plane(12).side(other.origin(), other.unit(0), other.unit(1))) fails _
}

test "threads can share a plane" {
  plane = Plane(7)
  sides = parallel.map([0, 1, 6], k => plane.side(plane.origin(), plane.unit(0), plane.unit(k)))
  expect sides == [:collinear, :left, :right]
}
