// A first look at which way two vectors turn, in machine words. It settles all but the near misses,
// and those whose coefficients are large.

import big { Integer }
import ./coefficient { Coefficient, value_at }
import ./cosines { Table, entry_at, table_of }
import ./packed { Lanes, lane_at, lane_count }
import ./relation { Order }
import ./sums { is_within, product_error, size_of, spread, sum_below }

pub const bits = 30

// Amounts that add up to no more than this, times entries of `bits` bits, add up within an Int.
const max_total = 1 << 31

type Entry = i32 where -(1 << bits) - 1 <= it <= (1 << bits) + 1
type Coordinate = Int where -(1 << 62) <= it <= 1 << 62
type Error = Int where 0 <= it <= max_total

// Each true coordinate, times 2^bits, is within `error` of the one here.
pub type Vector {
  pub readonly x: Coordinate,
  pub readonly y: Coordinate,
  pub readonly error: Error,
}

// Returns the vector turned counterclockwise by a right angle.
pub fn Vector.quarter_turned(self) -> Vector { Vector { x: -@y, y: @x, error: @error } }

// The lists are padded with zeros, to have an entry for every lane.
pub type WordTable {
  cosines: List<Entry>,
  sines: List<Entry>,
  pub readonly table: ProofOnly<Table>,
} where cosines.size >= lane_count and sines.size == cosines.size
  claim every k in 0..@cosines.size { @cosines[k] == entry_at(@table.cosines, k) }
  claim every k in 0..@sines.size { @sines[k] == entry_at(@table.sines, k) }

pub fn WordTable.new(order: Order, degree: Size) -> WordTable {
  claim identical(table_of(order, degree, bits), result.table)
  claim result.table.cosines.size == degree, result.table.sines.size == degree

  table = Table(order, degree, bits)
  WordTable {
    cosines: entries(table.cosines),
    sines: entries(table.sines),
    table: proof_only(table),
  }
}

fn entries(numbers: [Integer]) -> List<Entry> {
  claim every k in 0..result.size { result[k] == entry_at(numbers, k) }

  var words = List<Entry>()
  for number in numbers {
    words.push(i32(number.to_int() else panic("a cosine is at most 1")))
  }

  words.grow_to(lane_count, 0)
  words
}

pub simd fn WordTable.locate_lanes(self, lanes: Lanes) -> Vector {
  claim result.x == sum_below(lane_count, k => lane_at(lanes, k) * entry_at(@table.cosines, k))
  claim result.y == sum_below(lane_count, k => lane_at(lanes, k) * entry_at(@table.sines, k))
  claim result.error == sum_below(lane_count, k => size_of(lane_at(lanes, k)))

  var x = 0, y = 0, error = 0
  for k in 0..lane_count {
    x += Int(lanes[k]) * @cosines[k]
    y += Int(lanes[k]) * @sines[k]
    error += Int(lanes[k]).abs()
  }

  Vector { x, y, error }
}

// Returns none if the amounts are too large for words.
pub fn WordTable.locate(self, amounts: [Coefficient]) -> Vector? {
  require amounts.size <= @cosines.size

  claim if result is some(vector) {
    vector.x == sum_below(amounts.size, k => value_at(amounts, k) * entry_at(@table.cosines, k))
      and vector.y == sum_below(amounts.size, k => value_at(amounts, k) * entry_at(@table.sines, k))
      and vector.error == sum_below(amounts.size, k => size_of(value_at(amounts, k)))
  }

  var x = 0, y = 0, error = 0
  for k, amount in amounts {
    invariant x == sum_below(k, i => value_at(amounts, i) * entry_at(@table.cosines, i))
    invariant y == sum_below(k, i => value_at(amounts, i) * entry_at(@table.sines, i))
    invariant error == sum_below(k, i => size_of(value_at(amounts, i)))

    word = try amount.to_int()
    room = max_total - error
    if not (-room <= word <= room) { return none }
    x += word * @cosines[k]
    y += word * @sines[k]
    error += word.abs()
  }

  Vector { x, y, error }
}

// Returns true if `b` is certainly to the left of `a`, false if it's certainly to the right, and
// none if their errors leave room for doubt.
pub fn is_left_turn(a: Vector, b: Vector) -> Bool? {
  cross = i128(a.x) * b.y - i128(a.y) * b.x
  from_a = i128(a.error) * (i128(b.x.abs()) + b.y.abs())
  from_b = i128(b.error) * (i128(a.x.abs()) + a.y.abs())
  error = from_a + from_b + 2 * i128(a.error) * b.error
  if cross > error { true } else if cross < -error { false } else { none }
}

pub spec fn Vector.allows(self, x: Int, y: Int, denominator: Int) -> Bool {
  is_within(x, denominator, @x, @error) and is_within(y, denominator, @y, @error)
}

// An answer holds for every pair of vectors within the errors, whose coordinates may be fractions.
pub proof fn answer_holds_within_errors(
  a: Vector,
  b: Vector,
  ax: Int,
  ay: Int,
  bx: Int,
  by: Int,
  denominator: Int,
) {
  require denominator > 0, a.allows(ax, ay, denominator), b.allows(bx, by, denominator)

  claim if is_left_turn(a, b) is some(is_left) {
    if is_left { ax * by - ay * bx > 0 } else { ax * by - ay * bx < 0 }
  }

  product_error(ax, denominator, by, denominator, a.x, a.error, b.y, b.error)
  product_error(ay, denominator, bx, denominator, a.y, a.error, b.x, b.error)
  cross = a.x * b.y - a.y * b.x
  error = spread(a.x, a.error, b.y, b.error) + spread(a.y, a.error, b.x, b.error)
  prove if is_left_turn(a, b) is some(is_left) {
    if is_left { cross > error } else { cross < -error }
  }
}
