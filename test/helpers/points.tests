// Makes the package's points for tests, and compares them with the model's.

import big { Integer }
import cyclotomic { Plane, Point }
import ../models/model { Ratio, Share, Walk, values }

pub fn point_of(plane: Plane, share: Share) -> Point {
  plane.fraction(values(share.path), share.denominator()) else panic("a share isn't over 0")
}

pub fn fraction(plane: Plane, amounts: [Int], denominator: Int) -> Point? {
  plane.fraction(amounts.map(amount => Integer.from_int(amount)), Integer.from_int(denominator))
}

// Checks that a point is where the walk ends, and has the one stored form of that place.
pub fn is_end_of(plane: Plane, point: Point, walk: Walk) -> Bool {
  stored = point.coefficients()
  is_there = Walk.of(plane.order(), stored).ends_with(walk)
  is_there and stored.size == plane.degree() and point == plane.big_point(walk.amounts)
}

// Checks that a point is where the ratio is, and has the one stored form of that place.
pub fn is_at(plane: Plane, point: Point, ratio: Ratio) -> Bool {
  (stored, denominator) = (point.coefficients(), point.denominator())
  (top, bottom) = (Walk.of(plane.order(), stored), Walk.of(plane.order(), [denominator]))
  var common = copy denominator.magnitude
  for amount in stored { common = common.gcd(amount.magnitude) }

  is_there = top.times(ratio.bottom).ends_with(bottom.times(ratio.top))
  is_reduced = stored.size == plane.degree() and denominator.sign() == 1 and common.to_u64() == 1
  is_there and is_reduced and plane.fraction(stored, denominator) == point
}
