// What can cancel when a point with a long denominator is moved or multiplied.
//
// If sums of the new coefficients give back the old ones, times some number, then any factor that
// the new ones share with the denominator divides that number. So a way back is a bound on what
// cancels, as `Point.over` takes it. With none, that searches the whole denominator.

part of cyclotomic

// Returns true if searching the denominator for factors would take longer than finding a bound.
inline fn Plane.is_long(self, point: Point) -> Bool {
  point.denominator_bits() > 512 + 8 * @order()
}

// A turn can be undone, so nothing cancels.
inline fn Plane.rotation_bound(self, point: Point) -> Coefficient? {
  claim if result is some(bound) { bound.value() == 1 and steps_follow_on(self) }

  if @is_long(point) and @closes_turn() { Coefficient(1) } else { none }
}

// A reflection undoes itself. That isn't proved, so it's tried.
inline fn Plane.reflection_bound(self, point: Point, turn: Size, image: Point) -> Coefficient? {
  proved require point.order == @order(), image.order == @order()

  claim if result is some(bound) {
    image.cancels_within(point.denominator_value(), bound.value())
  }

  if not @is_long(point) { return none }
  if @redirect(image, direction => turn - direction) != point.numerator() { return none }
  proof way_back_is_bound(point, image, 1, 1, (i, k) => @step(turn - i, k))
  Coefficient(1)
}

// Multiplying by the short side's inverse gives back the long side, so all that can cancel is the
// denominators of those two short points.
inline fn Plane.product_bound(self, a: Point, b: Point, top: ProofOnly<Point>) -> Coefficient? {
  proved require a.order == @order(), b.order == @order(), is_product(self, a, b, top)

  claim if result is some(bound) {
    top.cancels_within(a.denominator_value() * b.denominator_value(), bound.value())
  }

  // Either side may be the short one, and the same lemma serves for both.
  if @short_inverse(b, beside: a) is some(inverse) {
    proof product_cancels_within(self, a, b, inverse, top)
    return b.common_denominator(inverse)
  }

  if @short_inverse(a, beside: b) is some(inverse) {
    proof products_commute(self, a, b)
    proof product_cancels_within(self, b, a, inverse, top)
    return a.common_denominator(inverse)
  }

  none
}

// Returns a point's inverse, if finding it is quicker than searching the other one's denominator.
inline fn Plane.short_inverse(self, point: Point, beside: Point) -> Point? {
  proved require point.order == @order()

  claim if result is some(inverse) {
    steps_follow_on(self) and is_inverse(self, inverse, point) and not point.is_origin()
  }

  is_quicker = @is_long(beside) and @is_worth_inverting(point, beside.denominator_bits())
  if is_quicker and @closes_turn() { @div_by_conjugates(@unit(0), point) } else { none }
}

fn Plane.is_worth_inverting(self, point: Point, searched_bits: Int) -> Bool {
  // Even taking the common factor out of a long numerator is slow.
  if 8 * point.numerator_bits() > searched_bits { return false }
  (_, rest) = point.factored() else return false

  // Inverting takes about degree^2 products of numbers of this length, and a search takes as long
  // as some 64 products of its own.
  inverse_bits = @degree() * rest.numerator_bits()
  inverse_bits < searched_bits / (2 + @degree() / 8)
}
