// Sorts in which the direction or the whole pattern is very small.

import big { Integer }
import cyclotomic { Plane, Point }
import random
import /test/helpers/checks { check, promptly }
import /test/helpers/hairs { tiny }

// Shuffles the first multiples of a gap, and sorts them from the origin.
fn sort_row(plane: Plane, count: Size, gap: Point, to: Point) {
  shuffled = List.filled_by(count, k => gap.scale(7919 * k % count))
  sorted = plane.sorted_along(plane.origin(), to, shuffled)
  check(sorted.size == count, "a sort keeps its points")
  for k, point in sorted { check(point == gap.scale(k), "a row is in order") }
}

// A number can be small because its steps nearly cancel, or because its denominator is large.
type Scale = plain | canceled | divided | huge

fn Scale.factor(self, plane: Plane) -> Point {
  power = plane.big_point([Integer.from_int(10).pow(500)])
  match self {
    :plain => plane.unit(0)
    :canceled => tiny(plane, 8)
    :divided => plane.div(plane.unit(0), power) else panic("a power isn't 0")
    :huge => power
  }
}

fn drawn_points(plane: Plane, count: Size) -> List<Point> {
  var rng = random.new(count)
  List.filled_by(count, _ => {
    plane.point(List.filled_by(plane.degree(), _ => rng.between(-1000, 1000)))
  })
}

// Zooms in on a place that isn't the origin, so the points needn't be small when their pattern is.
fn every_scale(order: Int, count: Size) {
  plane = Plane(order)
  [center, from, along] = drawn_points(plane, 3) else panic("three points")
  pattern = drawn_points(plane, count)
  in_order = plane.sorted_along(plane.origin(), along, pattern)
  for scale in Scale.all {
    factor = scale.factor(plane)
    points = pattern.map(point => center.add(plane.mul(point, factor)))
    expected = in_order.map(point => center.add(plane.mul(point, factor)))
    for length in Scale.all {
      to = from.add(plane.mul(along, length.factor(plane)))
      promptly("a {scale.name} pattern along a {length.name} direction, in order {order}", () => {
        check(plane.sorted_along(from, to, points) == expected, "scale doesn't change the order")
      })
    }
  }
}

// A few points that need very fine cosines mustn't slow down the rest, which are level in pairs.
fn a_few_near_misses() {
  plane = Plane(7)
  (hair, across) = (tiny(plane, 14), plane.unit(1).sub(plane.unit(-1)))
  var points = List.filled_by(20, k => hair.scale(7 * k % 20))
  for point in drawn_points(plane, 50_000) { points.extend([point, point.add(across)]) }
  sorted = plane.sorted_along(plane.origin(), plane.unit(0), points)
  first = sorted.find(plane.origin()) else panic("broken: a sort keeps its points")
  for k in 0..20 {
    check(sorted[first + k] == hair.scale(k), "near misses are in order")
  }
}

fn main() {
  for (order, count) in [(7, 100_000), (29, 100_000), (360, 2000)] {
    plane = Plane(order)
    (step, hair) = (plane.unit(0), tiny(plane, 8))
    promptly("steps along a hair, in order {order}", () => sort_row(plane, count, step, hair))
  }

  for (order, count) in [(7, 100_000), (29, 10_000)] {
    plane = Plane(order)
    (step, hair) = (plane.unit(0), tiny(plane, 8))
    promptly("hairs along a hair, in order {order}", () => sort_row(plane, count, hair, hair))
    promptly("hairs along a step, in order {order}", () => sort_row(plane, count, hair, step))
  }

  for (order, count) in [(7, 20_000), (29, 5000), (360, 300)] { every_scale(order, count) }
  promptly("a few near misses", a_few_near_misses)
  promptly("steps along a hair of 30,000 bits", () => {
    plane = Plane(7)
    sort_row(plane, 100_000, plane.unit(0), tiny(plane, 14))
  })
}
