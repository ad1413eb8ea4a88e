// Runs of calls on a point whose denominator is long. timed/runs.stet times them.

import big { Integer }
import cyclotomic { Plane, Point }
import ../helpers/points { fraction, is_at }
import ../models/model { OrderChoice, Ratio, Walk, orders }

// With only three short points, a step often undoes an earlier one, so there's a factor to cancel.
type Pick = Int where 0 <= it < 3
data Short { amounts: [i8; 3], denominator: u8 }

type Step =
  | add(Pick)
  | sub(Pick)
  | sub_from(Pick)
  | scale(Int)
  | mul(Pick)
  | mul_into(Pick)
  | div(Pick)
  | rotate(Int)
  | reflect(Int)
  | rotate_about(Pick, Int)
  | be_center(Pick, Int)

fn ratio_of(point: Point) -> Ratio {
  top = Walk.of(point.order, point.coefficients())
  Ratio { top, bottom: Walk.of(point.order, [point.denominator()]) }
}

// Returns where the package says that a step ends, and where the model does.
fn stepped(plane: Plane, point: Point, shorts: [Point], step: Step) -> (Point, Ratio)? {
  (ratio, ratios) = (ratio_of(point), shorts.map(ratio_of))
  match step {
    :add(at) => (point.add(shorts[at]), ratio.plus(ratios[at]))
    :sub(at) => (point.sub(shorts[at]), ratio.minus(ratios[at]))
    :sub_from(at) => (shorts[at].sub(point), ratios[at].minus(ratio))
    :scale(factor) => (point.scale(factor), ratio.scaled(factor))
    :mul(at) => (plane.mul(point, shorts[at]), ratio.times(ratios[at]))
    :mul_into(at) => (plane.mul(shorts[at], point), ratio.times(ratios[at]))
    :div(at) => (try plane.div(point, shorts[at]), ratio.over(ratios[at]))
    :rotate(steps) => (plane.rotate(point, steps), ratio.turned(steps))
    :reflect(steps) => (plane.reflect(point, steps), ratio.mirrored().turned(steps))
    :rotate_about(at, steps) =>
      (plane.rotate_about(shorts[at], point, steps), turned_about(ratios[at], ratio, steps))
    :be_center(at, steps) =>
      (plane.rotate_about(point, shorts[at], steps), turned_about(ratio, ratios[at], steps))
  }
}

fn turned_about(center: Ratio, ratio: Ratio, steps: Int) -> Ratio {
  ratio.minus(center).turned(steps).plus(center)
}

// Returns a short point's numerator over a denominator of some 5,000 bits, with many small factors.
fn lengthened(plane: Plane, short: Point) -> Point? {
  plane.fraction(short.coefficients(), Integer.from_int(30_030).pow(340))
}

test "a long point stays right, and in lowest terms, through any run of calls" (
  choice: OrderChoice,
  drawn: [Short; 3],
  steps: List<Step>,
) {
  plane = Plane(orders[choice])
  shorts = drawn.filter_map(short => {
    fraction(plane, short.amounts.map(amount => Int(amount)), Int(short.denominator) + 1)
  })

  var point = try lengthened(plane, shorts[0])
  for step in steps {
    (next, expected) = stepped(plane, point, shorts, step) else continue
    expect is_at(plane, next, expected)
    point = next
  }
}

// A product can have a whole factor that neither side has, as (1 + i)(1 - i) is 2.
test "each call on a long point can be undone, and leaves nothing to cancel" {
  plane = Plane(each(orders))
  short = try fraction(plane, each([1, -1, 0], [2, 1, 0], [6, 0, 10]), each(1, 4))
  if short.is_origin() { return }
  start = try lengthened(plane, plane.reflect(short, 0))
  for (there, back) in [
    (Step.add(0), Step.sub(0)),
    (:sub_from(0), :sub_from(0)),
    (:mul(0), :div(0)),
    (:div(0), :mul_into(0)),
    (:rotate(5), :rotate(-5)),
    (:reflect(3), :reflect(3)),
    (:rotate_about(0, 2), :rotate_about(0, -2)),
  ] {
    (middle, expected) = try stepped(plane, start, [short], there)
    expect is_at(plane, middle, expected)
    expect (try stepped(plane, middle, [short], back)).0 == start
  }
}

test "a long point can vanish in one call" {
  plane = Plane(each(orders))
  (long, origin) = (try lengthened(plane, plane.unit(1)), plane.origin())
  expect long.scale(0) == origin
  expect plane.mul(long, origin) == origin and plane.mul(origin, long) == origin
  expect plane.div(long, origin) is none
  expect plane.rotate_about(long, origin, plane.order()) == origin
}

// Returns 3^1000, and [1, 1] over that.
fn long_diagonal(plane: Plane) -> (Integer, Point)? {
  denominator = Integer.from_int(3).pow(1000)
  (denominator, try plane.fraction(plane.point([1, 1]).coefficients(), denominator))
}

test "a short point is reflected exactly about a long center" {
  plane = Plane(4)
  (denominator, center) = try long_diagonal(plane)
  expect plane.reflect_about(center, plane.point([1, 2]), 1) == plane.point([2, 1])
  image = plane.reflect_about(center, plane.point([1, 2]), 0)
  expect image.coefficients() == [denominator, denominator.mul_int(-2).add_int(2)]
  expect image.denominator() == denominator
}

test "two long points add, multiply and divide in lowest terms" {
  plane = Plane(4)
  (denominator, long) = try long_diagonal(plane)
  image = plane.reflect(long, 0)
  expect "{long.add(image)}" == "[2, 0] / {denominator} in 4 directions"
  expect "{plane.mul(long, image)}" == "[2, 0] / {denominator.pow(2)} in 4 directions"
  expect plane.div(long, image) == plane.point([0, 1])
}

test "a short point can be divided by a long one" {
  plane = Plane(4)
  (denominator, long) = try long_diagonal(plane)
  inverse = try plane.div(plane.point([1]), long)
  expect "{inverse}" == "[{denominator}, -{denominator}] / 2 in 4 directions"
}

test "a long point lifts into a multiple of its order, and no other" {
  (denominator, long) = try long_diagonal(Plane(4))
  expect "{try Plane(12).lift(long)}" == "[1, 0, 0, 1] / {denominator} in 12 directions"
  expect Plane(6).lift(long) is none
}
