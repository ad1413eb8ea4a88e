// Very short vectors, for near misses. The tests and the programs in test/ both use these.

import cyclotomic { Plane, Point }

// Returns 2 cos(1 / order of a turn) - 2, which is between -1 and 0 from order 7 on. Its powers are
// tiny points with huge coefficients, whose signs are known without any cosine.
pub fn small_negative(plane: Plane) -> Point {
  plane.unit(1).add(plane.unit(-1)).sub(plane.point([2]))
}

// Returns `small_negative`, squared this many times. It's positive after the first.
pub fn tiny(plane: Plane, squarings: Int) -> Point {
  var number = small_negative(plane)
  for _ in 0..squarings { number = plane.mul(number, number) }
  number
}
