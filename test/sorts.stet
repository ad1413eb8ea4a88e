// Sorts in which the direction or the whole pattern is very small.

import cyclotomic { Plane, Point }
import ./checks { check, promptly, tiny }

// Shuffles the first multiples of a gap, and sorts them from the origin.
fn sort_row(plane: Plane, count: Size, gap: Point, to: Point) {
  shuffled = List.filled_by(count, k => gap.scale(7919 * k % count))
  sorted = plane.sorted_along(plane.origin(), to, shuffled)
  check(sorted.size == count, "a sort keeps its points")
  for k, point in sorted { check(point == gap.scale(k), "a row is in order") }
}

fn main() {
  for (order, count) in [(7, 100_000), (29, 100_000), (360, 2000)] {
    plane = Plane(order)
    (step, hair) = (plane.unit(0), tiny(plane, 8))
    promptly("steps along a hair, in order {order}", () => sort_row(plane, count, step, hair))
  }

  for (order, count) in [(7, 100_000), (29, 10_000)] {
    plane = Plane(order)
    (step, hair) = (plane.unit(0), tiny(plane, 8))
    promptly("hairs along a hair, in order {order}", () => sort_row(plane, count, hair, hair))
    promptly("hairs along a step, in order {order}", () => sort_row(plane, count, hair, step))
  }
}
