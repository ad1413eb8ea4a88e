import big { Integer }
import cyclotomic { Cell, Plane, Point }
import sim
import tasks
import ./fractions { fraction }

fn cell(column: Int, row: Int) -> Cell {
  Cell { column: Integer.from_int(column), row: Integer.from_int(row) }
}

test "cells count from the origin, and are negative to the west and south" {
  plane = Plane(4)
  expect plane.cell(plane.origin(), 1, 1) == cell(0, 0)
  expect plane.cell(try fraction(plane, [7, 5], 2), 1, 1) == cell(3, 2)
  expect plane.cell(try fraction(plane, [-1, -1], 2), 1, 1) == cell(-1, -1)
}

test "a cell includes its west and south edges" {
  plane = Plane(4)
  expect plane.cell(plane.point([25, -3]), 10, 1) == cell(2, -1)
  expect plane.cell(plane.point([9, 19]), 10, 1) == cell(0, 1)
  expect plane.cell(plane.point([10, -10]), 10, 1) == cell(1, -1)
}

test "a cell can be narrower than a step" {
  plane = Plane(7)
  expect plane.cell(plane.unit(1), 1, 10) == cell(6, 7)
  expect plane.cell(plane.unit(3), 1, 10) == cell(-10, 4)
  expect plane.cell(plane.unit(5), 1, 10) == cell(-3, -10)
}

// The crossings of the README's star, in its order.
fn star_crossings(plane: Plane) -> List<Point> {
  [[16, 2, -4, 8], [6, -12, 24, -14], [14, 6, -12, 24], [4, -8, 16, 2]].filter_map(
    amounts => fraction(plane, amounts, 17)
  )
}

test "a width needn't be in lowest terms" {
  plane = Plane(8)
  (top, bottom) = each((1, 4), (2, 8))
  expect star_crossings(plane).filter_map(crossing => plane.cell(crossing, top, bottom))
    == [cell(2, 0), cell(1, 1), cell(0, 2), cell(-1, 2)]
}

test "a cell can be the key of a map" {
  plane = Plane(8)
  crossings = star_crossings(plane)
  var sheets = Map<Cell, List<Point>>()
  for crossing in crossings {
    sheets.get_or_insert(try plane.cell(crossing, 1, 1), []).push(crossing)
  }

  expect sheets.keys() == [cell(0, 0), cell(-1, 0)]
  expect (try sheets.get(cell(0, 0))) == crossings[..3]
  expect (try sheets.get(cell(-1, 0))) == crossings[3..]
}

test "a lifted point keeps its cell, and two widths east is two columns on" {
  (plane, fine) = (Plane(5), Plane(20))
  expect plane.cell(plane.point([0, 100]), 3, 2) == cell(20, 63)
  expect fine.cell(try fine.lift(plane.point([0, 100])), 3, 2) == cell(20, 63)
  expect plane.cell(plane.point([3, 100]), 3, 2) == cell(22, 63)
}

test "there's no cell unless both of the width's numbers are positive" {
  plane = Plane(7)
  (top, bottom) = each((0, 1), (1, 0), (-1, 2), (-1, -2), (1, -2), (0, 0), (Int.min_value(), 1))
  expect plane.cell(plane.unit(1), top, bottom) is none
}

test "another plane's point panics, even if the width is refused" {
  sim.allow_panics(1)
  top = each(1, 0)
  expect tasks.isolated(() => Plane(12).cell(Plane(5).unit(1), top, 1)) fails _
}
