// Generated paths seldom have every coefficient at a limit of its storage at once, so these do.

import big { Integer }
import cyclotomic { Plane }
import ../models/model { Walk }
import ./paths { is_end_of }

// Every order whose points can be packed.
pub const packed_orders = [1, 2, 3, 4, 5, 6, 7, 8, 9, 10, 12, 14, 15, 16, 18, 20, 24, 30]

// The largest packed coefficient and the next, and the same around an i32 and an Int.
pub const sizes = [1 << 27, (1 << 27) + 1, (1 << 31) - 1, 1 << 31, 0x7fff_ffff_ffff_ffff]

// Returns a walk whose amounts are all `size`, negated where `signs` has a bit.
pub fn extreme(plane: Plane, size: Int, signs: u8) -> Walk {
  amounts = List.filled_by(plane.degree(), k => if (signs >> k) & 1 == 1 { -size } else { size })
  Walk.of(plane.order(), amounts.map(amount => Integer.from_int(amount)))
}

test "arithmetic agrees with the model where every coefficient is at a limit" {
  plane = Plane(each(packed_orders))
  for size in sizes {
    for (first, second) in [(0, 0), (0, 255), (0x55, 0x33), (0xf0, 0x0f), (0xc7, 0x38)] {
      (walk_a, walk_b) = (extreme(plane, size, u8(first)), extreme(plane, size, u8(second)))
      (a, b) = (plane.big_point(walk_a.amounts), plane.big_point(walk_b.amounts))
      expect is_end_of(plane, a.add(b), walk_a.plus(walk_b))
      expect is_end_of(plane, a.sub(b), walk_a.minus(walk_b))
      expect is_end_of(plane, a.scale(-size), walk_a.scaled(-size))
      expect is_end_of(plane, plane.mul(a, b), walk_a.times(walk_b))
      for steps in [1, plane.order() / 3, -1] {
        expect is_end_of(plane, plane.rotate(a, steps), walk_a.turned(steps))
        expect is_end_of(plane, plane.reflect(a, steps), walk_a.mirrored().turned(steps))
      }
    }
  }
}

// These are linear, so their answers for single steps settle the tables that they read.
test "every motion of every single step is the step that it should be" {
  plane = Plane(each(packed_orders))
  for first in 0..plane.order() {
    for second in 0..plane.order() {
      expect plane.mul(plane.unit(first), plane.unit(second)) == plane.unit(first + second)
      expect plane.rotate(plane.unit(first), second) == plane.unit(first + second)
      expect plane.reflect(plane.unit(first), second) == plane.unit(second - first)
    }
  }
}
