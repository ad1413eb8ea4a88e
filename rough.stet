// A first look at which way two vectors turn, in machine words. It settles all but the near misses,
// and those whose coefficients are large.

import big { Integer }
import ./coefficient { Coefficient }
import ./cosines { Table }
import ./packed { Lanes, lane_count }
import ./relation { Order }

const bits = 30

// Amounts that add up to no more than this, times entries of `bits` bits, add up within an Int.
const max_total = 1 << 31

type Entry = i32 where -(1 << bits) - 1 <= it <= (1 << bits) + 1
type Coordinate = Int where -(1 << 62) <= it <= 1 << 62
type Error = Int where 0 <= it <= max_total

// Each true coordinate, times 2^bits, is within `error` of the one here.
pub type Vector { x: Coordinate, y: Coordinate, error: Error }

// The lists are padded with zeros, to have an entry for every lane.
pub type WordTable { cosines: List<Entry>, sines: List<Entry> }
  where cosines.size >= lane_count and sines.size == cosines.size

pub fn WordTable.new(order: Order, degree: Size) -> WordTable {
  table = Table(order, degree, bits)
  WordTable { cosines: entries(table.cosines), sines: entries(table.sines) }
}

fn entries(numbers: [Integer]) -> List<Entry> {
  var words = List<Entry>()
  for number in numbers {
    words.push(i32(number.to_int() else panic("a cosine is at most 1")))
  }

  words.grow_to(lane_count, 0)
  words
}

pub simd fn WordTable.locate_lanes(self, lanes: Lanes) -> Vector {
  var x = 0, y = 0, error = 0
  for k in 0..lane_count {
    x += Int(lanes[k]) * @cosines[k]
    y += Int(lanes[k]) * @sines[k]
    error += Int(lanes[k]).abs()
  }

  Vector { x, y, error }
}

// Returns none if the amounts are too large for words.
pub fn WordTable.locate(self, amounts: [Coefficient]) -> Vector? {
  require amounts.size <= @cosines.size

  var x = 0, y = 0, error = 0
  for k, amount in amounts {
    word = try amount.to_int()
    room = max_total - error
    if not (-room <= word <= room) { return none }
    x += word * @cosines[k]
    y += word * @sines[k]
    error += word.abs()
  }

  Vector { x, y, error }
}

// Returns true if `b` is certainly to the left of `a`, false if it's certainly to the right, and
// none if their errors leave room for doubt.
pub fn is_left_turn(a: Vector, b: Vector) -> Bool? {
  cross = i128(a.x) * b.y - i128(a.y) * b.x
  from_a = i128(a.error) * (i128(b.x.abs()) + b.y.abs())
  from_b = i128(b.error) * (i128(a.x.abs()) + a.y.abs())
  error = from_a + from_b + 2 * i128(a.error) * b.error
  if cross > error { true } else if cross < -error { false } else { none }
}

spec fn Vector.allows(self, x: Int, y: Int) -> Bool {
  @x - @error <= x <= @x + @error and @y - @error <= y <= @y + @error
}

// An answer holds for every pair of vectors within the errors. The cross product is linear in each
// coordinate, so its extremes are at whole numbers, and this covers the real ones between them too.
pub proof fn answer_holds_within_errors(a: Vector, b: Vector, ax: Int, ay: Int, bx: Int, by: Int) {
  require a.allows(ax, ay), b.allows(bx, by)

  claim if is_left_turn(a, b) is some(is_left) {
    if is_left { ax * by - ay * bx > 0 } else { ax * by - ay * bx < 0 }
  }
}
