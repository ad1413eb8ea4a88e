import big { Integer }
import cyclotomic { Cell, Plane, Point, Position }
import math { tau }
import sim
import tasks
import ../helpers/hairs { small_negative }
import ../helpers/points { fraction, point_of }
import ../models/model { Amount, OrderChoice, Ratio, Share, Walk, orders }

fn cell(column: Int, row: Int) -> Cell {
  Cell { column: Integer.from_int(column), row: Integer.from_int(row) }
}

test "cells count from the origin, and are negative to the west and south" {
  plane = Plane(4)
  expect plane.cell(plane.origin(), 1, 1) == cell(0, 0)
  expect plane.cell(try fraction(plane, [7, 5], 2), 1, 1) == cell(3, 2)
  expect plane.cell(try fraction(plane, [-1, -1], 2), 1, 1) == cell(-1, -1)
}

test "a cell includes its west and south edges" {
  plane = Plane(4)
  expect plane.cell(plane.point([25, -3]), 10, 1) == cell(2, -1)
  expect plane.cell(plane.point([9, 19]), 10, 1) == cell(0, 1)
  expect plane.cell(plane.point([10, -10]), 10, 1) == cell(1, -1)
}

test "a cell can be narrower than a step" {
  plane = Plane(7)
  expect plane.cell(plane.unit(1), 1, 10) == cell(6, 7)
  expect plane.cell(plane.unit(3), 1, 10) == cell(-10, 4)
  expect plane.cell(plane.unit(5), 1, 10) == cell(-3, -10)
}

// The crossings of the README's star, in its order.
fn star_crossings(plane: Plane) -> List<Point> {
  [[16, 2, -4, 8], [6, -12, 24, -14], [14, 6, -12, 24], [4, -8, 16, 2]].filter_map(
    amounts => fraction(plane, amounts, 17)
  )
}

test "a width needn't be in lowest terms" {
  plane = Plane(8)
  (top, bottom) = each((1, 4), (2, 8))
  expect star_crossings(plane).filter_map(crossing => plane.cell(crossing, top, bottom))
    == [cell(2, 0), cell(1, 1), cell(0, 2), cell(-1, 2)]
}

test "a cell can be the key of a map" {
  plane = Plane(8)
  crossings = star_crossings(plane)
  var sheets = Map<Cell, List<Point>>()
  for crossing in crossings {
    sheets.get_or_insert(try plane.cell(crossing, 1, 1), []).push(crossing)
  }

  expect sheets.keys() == [cell(0, 0), cell(-1, 0)]
  expect (try sheets.get(cell(0, 0))) == crossings[..3]
  expect (try sheets.get(cell(-1, 0))) == crossings[3..]
}

test "a lifted point keeps its cell, and two widths east is two columns on" {
  (plane, fine) = (Plane(5), Plane(20))
  expect plane.cell(plane.point([0, 100]), 3, 2) == cell(20, 63)
  expect fine.cell(try fine.lift(plane.point([0, 100])), 3, 2) == cell(20, 63)
  expect plane.cell(plane.point([3, 100]), 3, 2) == cell(22, 63)
}

test "there's no cell unless both of the width's numbers are positive" {
  plane = Plane(7)
  (top, bottom) = each((0, 1), (1, 0), (-1, 2), (-1, -2), (1, -2), (0, 0), (Int.min_value(), 1))
  expect plane.cell(plane.unit(1), top, bottom) is none
}

test "another plane's point panics, even if the width is refused" {
  sim.allow_panics(1)
  top = each(1, 0)
  expect tasks.isolated(() => Plane(12).cell(Plane(5).unit(1), top, 1)) fails _
}

type Positive = Int where it >= 1

// The model compares x with an edge directly. It may have no step north, so it compares y in a
// plane with four times the directions.
fn is_inside(place: Ratio, found: Cell, top: Int, bottom: Int) -> Bool {
  order = place.top.amounts.size
  finer = Ratio { top: place.top.subdivided(4), bottom: place.bottom.subdivided(4) }
  is_in_column(place, found.column, top, bottom)
    and is_in_column(finer.turned(-order), found.row, top, bottom)
}

fn is_in_column(place: Ratio, column: Integer, top: Int, bottom: Int) -> Bool {
  order = place.top.amounts.size
  signs = [column, column.add_int(1)].map(count => {
    edge = Ratio {
      top: Walk.of(order, [count.mul_int(top)]),
      bottom: Walk.of(order, [Integer.from_int(bottom)]),
    }

    place.minus(edge).signs().0
  })

  signs[0] >= 0 and signs[1] < 0
}

test "the model finds a point inside its cell" (
  choice: OrderChoice,
  share: Share,
  top: Positive,
  bottom: Positive,
) {
  plane = Plane(orders[choice])
  found = try plane.cell(point_of(plane, share), top, bottom)
  expect is_inside(share.ratio(plane.order()), found, top, bottom)
}

test "one width east is the next column, in the same row" (
  choice: OrderChoice,
  share: Share,
  top: Positive,
  bottom: Positive,
) {
  plane = Plane(orders[choice])
  point = point_of(plane, share)
  start = try plane.cell(point, top, bottom)
  expect plane.cell(point.add(try fraction(plane, [top], bottom)), top, bottom)
    == Cell { column: start.column.add_int(1), row: start.row }
}

// The only rational cosines are whole numbers of halves, so here each of them is on an edge.
fn halves_in(cosine: F64) -> Int {
  (2.0 * cosine + 1e-9).floor().to_int() else panic("it's small")
}

test "each step of each order is in the cell that its angle says" {
  for order in 1..=130 {
    plane = Plane(order)
    for direction in 0..order {
      angle = tau * F64(direction) / F64(order)
      expect plane.cell(plane.unit(direction), 1, 2)
        == cell(halves_in(angle.cos()), halves_in(angle.sin()))
    }
  }
}

test "a southwest corner is in its own cell, however far away" (
  column: Amount,
  row: Amount,
  top: Positive,
  bottom: Positive,
) {
  for order in [4, 8, 12, 28] {
    plane = Plane(order)
    east = try plane.fraction([column.value().mul_int(top)], Integer.from_int(bottom))
    north = try plane.fraction([row.value().mul_int(top)], Integer.from_int(bottom))
    expect plane.cell(east.add(plane.rotate(north, order / 4)), top, bottom)
      == Cell { column: column.value(), row: row.value() }
  }
}

// These pass from what the plane's own cosines can settle to what takes two finer tables.
test "points a hair from a corner are in the four cells around it, however fine the hair" {
  plane = Plane(each(7, 8, 12, 23, 30))
  shrink = each(small_negative(plane).scale(-1), try fraction(plane, [1], 7))
  (top, bottom) = each((1, 1), (2, 3))

  // With no quarter turn, the only corners that are points are on the x axis.
  row = if plane.order() % 4 == 0 { 5 } else { 0 }
  width = try fraction(plane, [top], bottom)
  corner = width.scale(-4).add(plane.rotate(width.scale(row), plane.order() / 4))
  var hair = plane.unit(0)
  for _ in 0..60 {
    for _ in 0..5 { hair = plane.mul(hair, shrink) }
    (up, down) = (plane.rotate(hair, 1), plane.rotate(hair, -1))
    expect plane.cell(corner.add(up), top, bottom) == cell(-4, row)
    expect plane.cell(corner.add(down), top, bottom) == cell(-4, row - 1)
    expect plane.cell(corner.sub(up), top, bottom) == cell(-5, row - 1)
    expect plane.cell(corner.sub(down), top, bottom) == cell(-5, row)
    expect plane.cell(corner.sub(hair), top, bottom) == cell(-5, row)
  }
}

test "a fraction nearer than the smallest float has its own cell and side" {
  plane = Plane(4)
  point = try plane.fraction(plane.point([-1, 1]).coefficients(), Integer.from_int(10).pow(400))
  expect plane.position(point) == Position { x: 0.0, y: 0.0 }
  expect plane.cell(point, 1, 1) == cell(-1, 0)
  expect plane.side(plane.origin(), plane.point([0, 1]), point) == :left
}

test "a point beyond the largest float has a cell, and a key of its own" {
  plane = Plane(8)
  far = Integer.from_int(1).shl(2000)
  point = plane.big_point([Integer.from_int(0), far])
  expect plane.position(point) is none

  // Both coordinates are far / √2.
  index = far.mul(far).shr(1).magnitude.sqrt().to_integer()
  points = [point, point.add(plane.unit(0)), point.add(plane.unit(2)), plane.reflect(point, 2)]
  expect Set.of(points.filter_map(place => plane.cell(place, 1, 1))).keys() == [
    Cell { column: index, row: index },
    Cell { column: index.add_int(1), row: index },
    Cell { column: index, row: index.add_int(1) },
  ]
}

test "a width's numbers can be as large as an Int" {
  plane = Plane(each(1, 2, 7, 12))
  most = Int.max_value()
  expect plane.cell(plane.unit(0), 1, most) == cell(most, 0)
  expect plane.cell(plane.unit(0), most, most) == cell(1, 0)
  expect plane.cell(plane.unit(0), most, most - 1) == cell(0, 0)
  expect plane.cell(plane.point([Int.min_value()]), most, 1) == cell(-2, 0)
}
