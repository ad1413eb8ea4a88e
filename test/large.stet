// Runs the package on far larger orders, coefficients and paths than a tiling usually has.

import cyclotomic { Plane }
import ./helpers/checks { check }
import ./helpers/hairs { tiny }

fn timed(label: Str, work: fn()) {
  start = Clock.monotonic()
  work()
  Console.print("{label}: {Clock.monotonic() - start}")
}

fn near_a_line(order: Int, squarings: Int) {
  plane = Plane(order)
  (from, along) = (plane.point([3, -1, 2]), plane.unit(-2))
  (to, hair) = (from.add(along), plane.mul(along, tiny(plane, squarings)))
  check(plane.side(from, to, to.add(plane.rotate(hair, 1))) == :left, "a hair to the left")
  check(plane.side(from, to, to.add(plane.rotate(hair, -1))) == :right, "a hair to the right")
  check(plane.side(from, to, to.add(hair)) == :collinear, "a hair along the line")

  third = order / 3
  turned = plane.rotate(plane.rotate(plane.rotate(hair, third), third), order - 2 * third)
  check(turned == hair, "a full turn")
}

fn near_a_corner(order: Int, squarings: Int) {
  plane = Plane(order)
  (corner, hair) = (plane.point([3]), plane.rotate(tiny(plane, squarings), 1))
  for (point, column, row) in [
    (corner, 4, 0),
    (corner.add(hair), 4, 0),
    (corner.sub(hair), 3, -1),
  ] {
    cell = plane.cell(point, 3, 4) else panic("broken: a point has a cell")
    check(cell.column.to_int() == column and cell.row.to_int() == row, "a cell at a corner")
  }
}

// Walks a path that's repeated with a turn, which has to close after a full one.
fn long_path(order: Int, repeats: Int) {
  plane = Plane(order)
  var place = plane.origin()
  for turn in 0..order {
    for step in 0..repeats { place = place.add(plane.unit(turn + step * step % 5)) }
    check(place.is_origin() == (turn == order - 1), "a path closes at its end")
  }
}

// Lifts steps into a plane so fine that a direction times its order passes 2^32.
fn lift_far(coarse_order: Int, parts: Int) {
  (coarse, fine) = (Plane(coarse_order), Plane(coarse_order * parts))
  for direction in [1, coarse.degree() - 1, coarse.degree(), -1] {
    check(fine.lift(coarse.unit(direction)) == fine.unit(direction * parts), "a lifted step")
  }
}

// Crosses two lines that are a hair from parallel, at a fraction.
fn far_crossing(order: Int, squarings: Int) {
  plane = Plane(order)
  (a, b, c) = (plane.point([3, -1, 2]), plane.point([1, 2]), plane.unit(3))
  d = c.add(b.sub(a)).add(tiny(plane, squarings).scale(3))
  :crossing(point) = plane.meet_lines(a, b, c, d) else panic("broken: the lines cross")
  check(plane.side(a, b, point) == :collinear, "a crossing is on the first line")
  check(plane.side(c, d, point) == :collinear, "a crossing is on the second line")
  check(plane.meet_segments(a, b, c, d) == :nothing, "the segments miss")
  check(plane.div(a, d) is some(quotient) and plane.mul(quotient, d) == a, "a quotient")
}

fn main() {
  timed("7 million steps by sevenths", () => long_path(7, 1_000_000))
  timed("12 million steps by twelfths", () => long_path(12, 1_000_000))
  timed("coefficients of 30,000 bits", () => near_a_line(7, 14))
  timed("order 360", () => near_a_line(360, 7))
  timed("order 2,310", () => near_a_line(2310, 3))
  timed("order 10,007", () => near_a_line(10_007, 3))
  timed("order 30,030", () => near_a_line(30_030, 1))
  timed("lifting into order 1,000,000", () => lift_far(100_000, 10))
  timed("a crossing with coefficients of 30,000 bits", () => far_crossing(7, 14))
  timed("a crossing in order 360", () => far_crossing(360, 3))
  timed("a crossing in order 2,310", () => far_crossing(2310, 0))
  timed("cells with coefficients of 30,000 bits", () => near_a_corner(7, 14))
  timed("cells in order 360", () => near_a_corner(360, 7))
  timed("cells in order 30,030", () => near_a_corner(30_030, 1))
}
