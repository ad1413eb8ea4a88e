// Where points lie. Zero is always recognized from the coefficients, and cosines are only asked
// about a number that's known not to be zero, so refining them always ends.

part of cyclotomic

pub type Side = left | collinear | right

// Returns which side `point` is on, for someone at `from` who faces `to`. If those two are the
// same, every point is collinear with them.
pub fn Plane.side(self, from: Point, to: Point, point: Point) -> Side {
  require from.order == @order(), to.order == @order(), point.order == @order()

  claim match result {
    :left => @turns(from.heading_to(to), from.heading_to(point), 1)
    :right => @turns(from.heading_to(to), from.heading_to(point), -1)
    :collinear => @is_zero_along(@leveled(from.heading_to(to), from.heading_to(point)), :y)
  }

  (along, toward) = (from.heading_to(to), from.heading_to(point))
  if @locate(along) is some(a) and @locate(toward) is some(b) {
    if rough.is_left_turn(a, b) is some(is_left) {
      proof rough_side_is_right(self, along, toward, a, b)
      return if is_left { :left } else { :right }
    }
  }

  turned = @leveled(along, toward)
  (height, _bits) = @coordinate(turned, :y, good_bits: 0) else return :collinear
  proof good_value_has_true_sign(self, turned, :y, height.value(), _bits)
  if height.sign() > 0 { :left } else { :right }
}

// Multiplying by the line's mirror image turns the line to face east, so its left is then up. The
// result's y is the cross product of the two vectors, and its x is their dot product.
inline fn Plane.leveled(self, along: Point, toward: Point) -> Point {
  claim result.order == @order()
  claim if along.denominator_value() == 1 and toward.denominator_value() == 1 {
    result.denominator_value() == 1
      and every k in 0..@degree() { result.amount(k) == @product(@reflect(along, 0), toward, k) }
  }

  @mul(@reflect(along, 0), toward)
}

inline fn Plane.locate(self, point: Point) -> rough.Vector? {
  proved require point.order == @order()

  claim if result is some(vector) { holds(vector, @word_table.table, point) }

  if point.lanes() is some(lanes) {
    proof lanes_cover(@word_table.table, point, lanes)
    return @word_table.locate_lanes(lanes)
  }

  point.with_amounts(amounts => {
    proof sums_cover(@word_table.table, point, amounts)
    @word_table.locate(amounts)
  })
}

pub data Position { x: F64, y: F64 }

// Returns a point's coordinates, for drawing. Each is one of the two floats next to the true value,
// however much the coefficients cancel, and a whole number that a float can hold is exact. Returns
// none if either is too large for a float.
pub fn Plane.position(self, point: Point) -> Position? {
  require point.order == @order()

  spec top = point.numerator()
  spec bottom = point.denominator()
  claim if result is some(position) {
    @rounds_to(top, bottom, :x, position.x) and @rounds_to(top, bottom, :y, position.y)
  } else {
    @rounds_to(top, bottom, :x, none) or @rounds_to(top, bottom, :y, none)
  }

  (numerator, denominator) = (point.numerator(), point.denominator())
  x = try @float_coordinate(numerator, denominator, :x)
  Position { x, y: try @float_coordinate(numerator, denominator, :y) }
}

fn Plane.float_coordinate(self, point: Point, denominator: Integer, axis: Axis) -> F64? {
  proved require point.order == @order(), point.denominator_value() == 1

  claim @rounds_to(point, denominator, axis, result)

  // A float has 53 bits, so an estimate with 55 good ones rounds to a neighbor of the truth.
  (value, bits) = @coordinate(point, axis, good_bits: 55) else return 0.0
  nearest_float(value, denominator, bits)
}

fn nearest_float(value: Integer, denominator: Integer, bits: Size) -> F64? {
  value.divide_to_float(denominator.shl(bits))
}

internal type Axis = x | y

// Returns a coordinate in fixed point and how many of its bits are fraction, or none if it's zero.
// Its relative error is under 2^-good_bits.
fn Plane.coordinate(self, point: Point, axis: Axis, good_bits: Size) -> (Integer, Size)? {
  proved require point.order == @order(), point.denominator_value() == 1

  claim (result is none) == @is_zero_along(point, axis)
  claim if result is some((value, bits)) {
    @is_good_to(point, axis, value.value(), bits, good_bits)
  }

  mirrored = @reflect(point, 0)
  is_zero = match axis {
    :x => point.add(mirrored).is_origin()
    :y => point == mirrored
  }

  proof equal_exactly_when_fractions_are(point, mirrored)
  if is_zero { return none }

  var bits = @table.bits, guess = estimate_along(axis, point, @table)

  // allow(may-not-terminate): the value isn't 0, so it grows with the bits while the error stays.
  while not guess.is_good_to(good_bits) {
    // The guess is always that of the latest table.
    invariant @table_at(bits) is some(table) and covers(guess, table, point, axis)

    finer = @finer_table(bits, guess)
    (bits, guess) = (finer.bits, estimate_along(axis, point, finer))
  }

  proof good_estimate(self, point, axis, guess, bits, good_bits)
  (guess.value, bits)
}

fn estimate_along(axis: Axis, point: Point, table: Table) -> Estimate {
  claim covers(result, table, point, axis)

  point.with_amounts(amounts => {
    guess = match axis {
      :x => Estimate.of(amounts, table.cosines)
      :y => Estimate.of(amounts, table.sines)
    }

    proof sums_cover(table, point, amounts)
    guess
  })
}
