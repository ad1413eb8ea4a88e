// Generated paths seldom have every coefficient at a limit of its storage at once, so these do.

import cyclotomic { Plane }
import ../helpers/extremes { extreme, packed_orders, sizes }
import ../helpers/points { is_end_of }

test "arithmetic agrees with the model where every coefficient is at a limit" {
  plane = Plane(each(packed_orders))
  for size in sizes {
    for (first, second) in [(0, 0), (0, 255), (0x55, 0x33), (0xf0, 0x0f), (0xc7, 0x38)] {
      (walk_a, walk_b) = (extreme(plane, size, u8(first)), extreme(plane, size, u8(second)))
      (a, b) = (plane.big_point(walk_a.amounts), plane.big_point(walk_b.amounts))
      expect is_end_of(plane, a.add(b), walk_a.plus(walk_b))
      expect is_end_of(plane, a.sub(b), walk_a.minus(walk_b))
      expect is_end_of(plane, a.scale(-size), walk_a.scaled(-size))
      expect is_end_of(plane, plane.mul(a, b), walk_a.times(walk_b))
      for steps in [1, plane.order() / 3, -1] {
        expect is_end_of(plane, plane.rotate(a, steps), walk_a.turned(steps))
        expect is_end_of(plane, plane.reflect(a, steps), walk_a.mirrored().turned(steps))
      }
    }
  }
}

// These are linear, so their answers for single steps settle the tables that they read.
test "every motion of every single step is the step that it should be" {
  plane = Plane(each(packed_orders))
  for first in 0..plane.order() {
    for second in 0..plane.order() {
      expect plane.mul(plane.unit(first), plane.unit(second)) == plane.unit(first + second)
      expect plane.rotate(plane.unit(first), second) == plane.unit(first + second)
      expect plane.reflect(plane.unit(first), second) == plane.unit(second - first)
    }
  }
}
