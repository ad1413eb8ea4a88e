import big { Integer }
import cyclotomic { Plane, Point }
import sim
import tasks
import ../helpers/points { is_end_of }
import ../models/model { Amount, OrderChoice, Walk, orders, values }

test "a heptagon closes on its seventh side, and no sooner" {
  plane = Plane(7)
  var corner = plane.origin()
  for direction in 0..7 {
    corner = corner.add(plane.unit(direction))
    expect corner.is_origin() == (direction == 6)
  }

  expect corner == plane.origin()
}

test "points are stored as amounts of the first directions" {
  expect "{Plane(7).unit(-1)}" == "[-1, -1, -1, -1, -1, -1] in 7 directions"
  expect "{Plane(12).unit(4)}" == "[-1, 0, 1, 0] in 12 directions"
  expect "{Plane(1).point([3, 4])}" == "[7] in 1 directions"
  expect "{Plane(2).point([3, 4])}" == "[-1] in 2 directions"
  expect Plane(360).order() == 360 and Plane(360).degree() == 96
}

test "any Int is a direction" (choice: OrderChoice, direction: Int) {
  plane = Plane(orders[choice])
  expect plane.unit(direction) == plane.unit(direction.floor_mod(plane.order()))
  expect is_end_of(plane, plane.unit(direction), unit_walk(plane.order(), direction))
}

// Counts the different ends of all the paths that have up to `length` steps.
fn places_within(order: Int, length: Int) -> Int {
  plane = Plane(order)
  var places = Set.of([plane.origin()])
  for _ in 0..length {
    for place in places.keys() {
      for direction in 0..order { places.add(place.add(plane.unit(direction))) }
    }
  }

  places.size
}

// These are the sizes of a diamond of squares, a hexagon of triangles, and a product of two
// hexagons.
test places_within {
  4, 5  => 61
  6, 5  => 91
  12, 3 => 253
}

test "two paths meet exactly when the model's do, for every choice of directions" {
  for order in 1..=12 {
    plane = Plane(order)
    for chosen in 0..1 << order {
      amounts = List.filled_by(order, direction => (chosen >> direction) & 1)
      walk = Walk.of(order, amounts.map(amount => Integer.from_int(amount)))
      expect (plane.point(amounts) == plane.unit(1)) == walk.ends_with(unit_walk(order, 1))
    }
  }
}

fn unit_walk(order: Int, direction: Int) -> Walk {
  var walk = Walk(order)
  walk.step(direction, Integer.from_int(1))
  walk
}

test "a detour around a regular polygon changes nothing" (
  choice: OrderChoice,
  path: List<Amount>,
  side: Amount,
  start: i8,
) {
  order = orders[choice]
  plane = Plane(order)
  for sides in 2..=order {
    if order % sides != 0 { continue }
    var walk = Walk.of(order, values(path))
    for k in 0..sides { walk.step(start + k * (order / sides), side.value()) }
    expect plane.big_point(walk.amounts) == plane.big_point(values(path))
  }
}

test "sums, differences and multiples agree with the model" (
  choice: OrderChoice,
  first: List<Amount>,
  second: List<Amount>,
  factor: Int,
) {
  order = orders[choice]
  plane = Plane(order)
  (a, b) = (plane.big_point(values(first)), plane.big_point(values(second)))
  (walk_a, walk_b) = (Walk.of(order, values(first)), Walk.of(order, values(second)))
  expect (a == b) == walk_a.ends_with(walk_b)
  expect a.is_origin() == walk_a.is_closed()
  expect is_end_of(plane, a.add(b), walk_a.plus(walk_b))
  expect is_end_of(plane, a.sub(b), walk_a.minus(walk_b))
  expect is_end_of(plane, a.scale(factor), walk_a.scaled(factor))
  expect a.add(b).sub(b) == a
  expect plane.big_point(a.coefficients()) == a
}

test "a point that doubles 200 times and shrinks again keeps one stored form" {
  plane = Plane(each(7, 11, 12))
  start = plane.point([1, -1, 0, 1])
  var point = copy start, halves = List<Point>()
  for bits in 0..200 {
    expect point == plane.big_point(start.coefficients().map(amount => amount.shl(bits)))
    halves.push(point)
    point = point.add(point)
  }

  for half in reverse halves {
    point = point.sub(half)
    expect point == half
  }
}

test "points of different planes don't mix" {
  sim.allow_panics(2)
  (a, b) = (Plane(5).unit(1), Plane(12).unit(1))
  expect a.coefficients() == b.coefficients() and a != b
  expect tasks.isolated(() => a.add(b)) fails _
  expect tasks.isolated(() => a.sub(b)) fails _
}
