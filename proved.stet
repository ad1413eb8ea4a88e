// Rules about several calls, proved from the claims of each. No caller needs to import this.

import ./cyclotomic {
  Cell, Order, Plane, Point, Shift, is_turned, one_width_east, steps_follow_on, sum_is_shifted,
  tables_agree, turns_add_up, whole_turn_changes_nothing,
}
import ./point as points
import ./sums { ratios_chain }

// In a plane whose steps follow on, any rotations at all add up, and a full turn restores a point.
pub fn rotate_by_each(plane: Plane, start: Point, turns: [Int]) -> Point {
  require start.order == plane.order()

  claim if steps_follow_on(plane) { is_turned(plane, start, turns.sum(), result) }
  claim if steps_follow_on(plane) and turns.sum().floor_mod(plane.order()) == 0 { result == start }

  var point = copy start
  proof whole_turn_changes_nothing(plane, start, 0)
  for done, steps in turns {
    // The turns so far come to one turn by their sum.
    invariant if steps_follow_on(plane) { is_turned(plane, start, turns[..done].sum(), point) }

    spec middle = point
    point = plane.rotate(point, steps)
    proof turns_add_up(plane, start, turns[..done].sum(), middle, steps, point)
  }

  proof whole_turn_changes_nothing(plane, start, turns.sum())
  proof points.equal_exactly_when_fractions_are(point, start)
  point
}

// To a proof, this is none if the call doesn't return.
fn known_plane(order: Order) -> Plane? { Plane(order) }

spec fn order_follows_on(order: Order) -> Bool {
  known_plane(order) is some(plane) and steps_follow_on(plane)
}

type Tried { last: u32 }
  claim every order in 1..Int(@last) + 1 { order_follows_on(order) }

fn try_orders(limit: u32) -> Tried {
  var last: u32 = 0
  while last < limit and Plane(last + 1).closes_turn() { last += 1 }

  Tried { last }
}

// The compiler works this out, so a proof knows how far it got.
const tried: Tried = try_orders(60)

// For these orders, the rules about a full turn and a quotient have no condition.
pub proof fn steps_follow_on_in_small_planes(order: Order) {
  require order <= 60

  claim steps_follow_on(Plane(order))

  prove order <= tried.last
}

pub proof fn lifting_into_its_own_plane_moves_no_point(plane: Plane, point: Point) {
  require point.order == plane.order()

  claim if plane.lift(point) returns lifted { lifted == point }

  whole_turn_changes_nothing(plane, point, 0)
  prove plane.order() / point.order == 1
  if plane.lift(point) returns some(lifted) {
    points.equal_exactly_when_fractions_are(lifted, point)
  }
}

pub proof fn quotient_times_divisor_is_dividend(plane: Plane, a: Point, b: Point) {
  require steps_follow_on(plane), a.order == plane.order(), b.order == plane.order()

  claim if plane.div(a, b) returns some(quotient) {
    if plane.mul(quotient, b) returns product { product == a }
  }

  if plane.div(a, b) returns some(quotient) {
    if plane.mul(quotient, b) returns product {
      prove every k in 0..plane.degree() {
        product.amount(k) * a.denominator_value() == a.amount(k) * product.denominator_value()
      } by {
        ratios_chain(
          product.amount(k),
          product.denominator_value(),
          plane.product(quotient, b, k),
          quotient.denominator_value() * b.denominator_value(),
          a.amount(k),
          a.denominator_value(),
        )
      }

      points.equal_exactly_when_fractions_are(product, a)
    }
  }
}

pub proof fn each_cell_has_one_key(a: Cell, b: Cell) {
  claim (a == b) == (a.column.value() == b.column.value() and a.row.value() == b.row.value())

  a.column.equals_by_value(b.column)
  a.row.equals_by_value(b.row)
}

pub proof fn one_width_east_is_the_next_column(
  plane: Plane,
  point: Point,
  width: Point,
  top: Int,
  bottom: Int,
) {
  require tables_agree(plane), point.order == plane.order(), width.order == plane.order()
  require width.amount(0) * bottom == top * width.denominator_value()
  require every k in 1..plane.degree() { width.amount(k) == 0 }

  claim if plane.cell(point, top, bottom) returns some(start) and point.add(width) returns moved {
    if plane.cell(moved, top, bottom) returns some(end) {
      end.column.value() == start.column.value() + 1 and end.row.value() == start.row.value()
    }
  }

  if plane.cell(point, top, bottom) returns some(start) and point.add(width) returns moved {
    if plane.cell(moved, top, bottom) returns some(end) {
      (from, to) = (point.numerator(), moved.numerator())
      shift = Shift {
        first: point.denominator_value() * top,
        second: moved.denominator_value() * top,
        bottom,
      }

      prove every k in 0..plane.degree() {
        shift.takes(from.amount(k), to.amount(k), if k == 0 { 1 } else { 0 })
      } by {
        sum_is_shifted(point, width, moved, k, top, bottom, if k == 0 { 1 } else { 0 })
      }

      one_width_east(plane, from, to, shift, :x, start.column.value(), end.column.value())
      one_width_east(plane, from, to, shift, :y, start.row.value(), end.row.value())
    }
  }
}
