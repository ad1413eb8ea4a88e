// Walks whose coefficients are all at a limit of their storage.

import big { Integer }
import cyclotomic { Plane }
import ../models/model { Walk }

// Every order whose points can be packed.
pub const packed_orders = [1, 2, 3, 4, 5, 6, 7, 8, 9, 10, 12, 14, 15, 16, 18, 20, 24, 30]

// The largest packed coefficient and the next, and the same around an i32 and an Int.
pub const sizes = [1 << 27, (1 << 27) + 1, (1 << 31) - 1, 1 << 31, 0x7fff_ffff_ffff_ffff]

// Returns a walk whose amounts are all `size`, negated where `signs` has a bit.
pub fn extreme(plane: Plane, size: Int, signs: u8) -> Walk {
  amounts = List.filled_by(plane.degree(), k => if (signs >> k) & 1 == 1 { -size } else { size })
  Walk.of(plane.order(), amounts.map(amount => Integer.from_int(amount)))
}
