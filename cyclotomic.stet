// Exact points for tilings and ornaments that turn by equal fractions of a circle.
//
//     plane = Plane(7)
//     var corner = plane.origin()
//     for direction in 0..7 { corner = corner.add(plane.unit(direction)) }
//     expect corner == plane.origin()
//
// Direction 0 is east, along the x axis, and directions count counterclockwise, with y pointing up.
// Any Int is a direction, and -1 is the same as the last one.

pub module

import big { Integer }
import ./coefficient { Coefficient }
import ./point
import ./relation { Relation }

pub type Order = relation.Order
pub type Point = point.Point

// The points that can be reached by unit steps in `order` evenly spaced directions. Make one and
// keep it, since it holds tables. It never changes, so threads can share it.
pub type Plane { relation: Relation }

pub fn Plane.new(order: Order) -> Plane { Plane { relation: Relation(order) } }

// Returns how many directions make a full turn.
pub fn Plane.order(self) -> Int { @relation.order }

// Returns how many coefficients a point has.
pub fn Plane.degree(self) -> Int { @relation.degree }

pub fn Plane.origin(self) -> Point { @point([]) }

// Returns the point that's one step from the origin in this direction.
pub fn Plane.unit(self, direction: Int) -> Point { @sum([Coefficient(1)], _ => direction) }

// Returns the point that's reached by `amounts[k]` steps in each direction k. There can be any
// number of amounts, and a negative one steps backward.
pub fn Plane.point(self, amounts: [Int]) -> Point {
  @sum(amounts.map(amount => Coefficient(amount)), direction => direction)
}

// The same as `point`, for amounts of any size. It undoes `Point.coefficients`.
pub fn Plane.big_point(self, amounts: [Integer]) -> Point {
  @sum(amounts.map(amount => Coefficient.from_big(amount)), direction => direction)
}

fn Plane.sum(self, amounts: [Coefficient], direction_of: fn(Size) -> Int) -> Point {
  Point.from_reduced(u32(@relation.order), @relation.reduce(amounts, direction_of))
}
