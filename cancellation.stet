// What can cancel when a point with a long denominator is moved or multiplied.
//
// If sums of the new coefficients give back the old ones, times some number, then any factor that
// the new ones share with the denominator divides that number. So a way back is a bound on what
// cancels, as `Point.over` takes it. A bound of 0 says nothing.

part of cyclotomic

// Returns true if searching the denominator for factors would take longer than finding a bound.
inline fn Plane.is_long(self, point: Point) -> Bool {
  point.denominator_bits() > 512 + 8 * @order()
}

// This is true of every plane, but that isn't proved, and lowest terms are proved in every order.
fn Plane.closes_turn(self) -> Bool { @redirect(@unit(-1), direction => 1 + direction) == @unit(0) }

// A turn can be undone, so nothing cancels.
inline fn Plane.rotation_bound(self, point: Point) -> Coefficient {
  Coefficient(if @is_long(point) and @closes_turn() { 1 } else { 0 })
}

// A reflection undoes itself. That isn't proved, so it's tried.
inline fn Plane.reflection_bound(self, point: Point, turn: Size, image: Point) -> Coefficient {
  is_undone =
    @is_long(point) and @redirect(image, direction => turn - direction) == point.numerator()
  Coefficient(if is_undone { 1 } else { 0 })
}

// Multiplying by the short side's inverse gives back the long side, so all that can cancel is the
// denominators of those two short points.
inline fn Plane.product_bound(self, a: Point, b: Point) -> Coefficient {
  if @dwarfs(a, b) and @quotient(@unit(0), b) is some(inverse) {
    return b.common_denominator(inverse)
  }

  if @dwarfs(b, a) and @quotient(@unit(0), a) is some(inverse) {
    return a.common_denominator(inverse)
  }

  Coefficient(0)
}

// Returns true if searching the first point's denominator would take longer than inverting the
// second.
inline fn Plane.dwarfs(self, long: Point, short: Point) -> Bool {
  @is_long(long) and @is_worth_inverting(short, long.denominator_bits())
}

fn Plane.is_worth_inverting(self, point: Point, searched_bits: Int) -> Bool {
  // Even taking the common factor out of a long numerator is slow.
  if 8 * point.numerator_bits() > searched_bits { return false }
  (_, rest) = point.factored() else return false

  // Inverting takes about degree^2 products of numbers of this length, and a search takes as long
  // as some 64 products of its own.
  inverse_bits = @degree() * rest.numerator_bits()
  inverse_bits < searched_bits / (2 + @degree() / 8)
}
