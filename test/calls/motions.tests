import big { Integer }
import cyclotomic { Plane }
import sim
import tasks
import ../helpers/points { is_end_of }
import ../models/model { Amount, OrderChoice, Walk, orders, values }

test "products, rotations and reflections agree with the model" (
  choice: OrderChoice,
  first: List<Amount>,
  second: List<Amount>,
  steps: Int,
) {
  order = orders[choice]
  plane = Plane(order)
  (a, b) = (plane.big_point(values(first)), plane.big_point(values(second)))
  (walk_a, walk_b) = (Walk.of(order, values(first)), Walk.of(order, values(second)))
  expect is_end_of(plane, plane.mul(a, b), walk_a.times(walk_b))
  expect is_end_of(plane, plane.rotate(a, steps), walk_a.turned(steps))
  expect is_end_of(plane, plane.reflect(a, steps), walk_a.mirrored().turned(steps))
}

test "a full turn of single steps restores the coefficients" (
  choice: OrderChoice,
  path: List<Amount>,
) {
  plane = Plane(orders[choice])
  start = plane.big_point(values(path))
  var point = copy start
  for step in 1..=plane.order() {
    point = plane.rotate(point, 1)
    expect (point == start) == (step == plane.order() or start.is_origin())
  }

  expect point.coefficients() == start.coefficients()
}

test "a full turn of uneven rotations restores a whole point" (
  choice: OrderChoice,
  path: List<Amount>,
  turns: List<i8>,
) {
  plane = Plane(orders[choice])
  start = plane.big_point(values(path))
  var point = copy start, remaining = plane.order()
  for steps in turns {
    point = plane.rotate(point, steps)
    remaining -= steps
  }

  expect plane.rotate(point, remaining) == start
}

test "a full turn restores a point where the polynomial has larger coefficients" {
  plane = Plane(each(105, 360, 385))
  start = plane.point([Int.max_value(), -3, 0, Int.min_value(), 5])
  var point = copy start
  for _ in 0..plane.order() { point = plane.rotate(point, 1) }
  expect point == start
}

test "twelfths turn and reflect as a clock face does" {
  plane = Plane(12)
  (east, north) = (plane.unit(0), plane.unit(3))
  expect plane.rotate(east, 3) == north
  expect plane.reflect(north, 0) == north.scale(-1)
  expect plane.reflect(east, 3) == north
  expect plane.reflect(plane.unit(5), 10) == plane.unit(5)
  expect plane.rotate_about(east, plane.origin(), -3) == east.add(north)
  expect plane.reflect_about(east, north, 6) == east.scale(2).add(north)
}

test "powers of the golden ratio are made of Fibonacci numbers, far beyond a word" {
  plane = Plane(each(5, 10, 55))
  fifth = plane.order() / 5
  one = plane.unit(0)
  golden = one.add(plane.unit(fifth)).add(plane.unit(-fifth))
  var power = copy golden, previous = Integer.from_int(0), current = Integer.from_int(1)
  for _ in 0..200 {
    expect power == plane.mul(golden, plane.big_point([current])).add(plane.big_point([previous]))
    power = plane.mul(power, golden)
    (previous, current) = (current, current.add(previous))
  }

  for _ in 0..=200 { power = plane.mul(power, golden.sub(one)) }
  expect power == one
}

test "sevenths and twelfths meet in a plane that has both" {
  (sevenths, twelfths, both) = (Plane(7), Plane(12), Plane(84))
  expect both.lift(sevenths.unit(6)) == both.unit(72)
  expect both.lift(twelfths.unit(11)) == both.unit(77)
  expect both.lift(sevenths.point([3])) == both.lift(twelfths.point([3]))
  expect twelfths.lift(sevenths.unit(1)) is none
}

test "a step lifts to the same fraction of a turn, in just the planes that have all of those" {
  planes = List.filled_by(60, k => Plane(k + 1))
  for coarse in planes {
    for fine in planes {
      if fine.order() % coarse.order() != 0 {
        expect fine.lift(coarse.unit(1)) is none
        continue
      }

      for k in 0..coarse.order() {
        expect fine.lift(coarse.unit(k)) == fine.unit(k * fine.order() / coarse.order())
      }
    }
  }
}

test "a lifted point agrees with the model, and is unmoved in its own plane" (path: [Amount; 24]) {
  plane = Plane(each(7, 11, 12, 23, 35))
  (point, walk) = (plane.big_point(values(path)), Walk.of(plane.order(), values(path)))
  expect plane.lift(point) == point
  for parts in 2..=3 {
    fine = Plane(parts * plane.order())
    expect is_end_of(fine, try fine.lift(point), walk.subdivided(parts))
  }
}

test "a plane refuses another plane's point" {
  sim.allow_panics(4)
  (plane, stranger) = (Plane(12), Plane(5).unit(1))
  expect tasks.isolated(() => plane.mul(plane.unit(1), stranger)) fails _
  expect tasks.isolated(() => plane.mul(stranger, plane.unit(1))) fails _
  expect tasks.isolated(() => plane.rotate(stranger, 1)) fails _
  expect tasks.isolated(() => plane.reflect(stranger, 1)) fails _
}

test "a motion about a center refuses another plane's center or point, even by 0 steps" {
  sim.allow_panics(2)
  plane = Plane(12)
  (own, stranger) = (plane.unit(1), Plane(5).unit(1))
  (center, point) = each((stranger, own), (own, stranger), (stranger, stranger))
  steps = each(0, 1)
  expect tasks.isolated(() => plane.rotate_about(center, point, steps)) fails _
  expect tasks.isolated(() => plane.reflect_about(center, point, steps)) fails _
}
