// Shortcuts for a point with a long denominator, and the thresholds for taking them.
//
// Searching a denominator for the factors that cancel takes the square of its length. Each shortcut
// spares that search and gives the same point, so a threshold only affects speed.
//
// If sums of the new coefficients give back the old ones, times some number, then any factor that
// the new ones share with the denominator divides that number. So a way back is a bound on what
// cancels, as `Point.over` takes it. With none, that searches the whole denominator.

part of cyclotomic

// Returns true if searching the denominator for factors would take longer than finding a bound.
// The numbers are rough. A search of 512 bits, or eight words, is quick in any plane. The 8 more
// for each direction allow for checking the way back, whose sums have a place for each direction.
inline fn Plane.is_long(self, point: Point) -> Bool {
  point.denominator_bits() > 512 + 8 * @order()
}

// A turn can be undone, so nothing cancels.
inline fn Plane.rotation_bound(self, point: Point) -> Coefficient? {
  claim if result is some(bound) { bound.value() == 1 and steps_follow_on(self) }

  if @is_long(point) and @closes_turn() { Coefficient(1) } else { none }
}

// A reflection undoes itself. That isn't proved, so it's tried.
inline fn Plane.reflection_bound(self, point: Point, turn: Size, image: Point) -> Coefficient? {
  proved require point.order == @order(), image.order == @order()

  claim if result is some(bound) {
    image.cancels_within(point.denominator_value(), bound.value())
  }

  if not @is_long(point) { return none }
  if @redirect(image, direction => turn - direction) != point.numerator() { return none }
  proof way_back_is_bound(point, image, 1, 1, (i, k) => @step(turn - i, k))
  Coefficient(1)
}

// Multiplying by the short side's inverse gives back the long side, so all that can cancel is the
// denominators of those two short points.
inline fn Plane.product_bound(self, a: Point, b: Point, top: ProofOnly<Point>) -> Coefficient? {
  proved require a.order == @order(), b.order == @order(), is_product(self, a, b, top)

  claim if result is some(bound) {
    top.cancels_within(a.denominator_value() * b.denominator_value(), bound.value())
  }

  if @short_inverse(b, beside: a) is some(inverse) {
    // Either side may be the short one, and the same lemma serves for both.
    proof product_cancels_within(self, a, b, inverse, top)
    return b.common_denominator(inverse)
  }

  if @short_inverse(a, beside: b) is some(inverse) {
    proof products_commute(self, a, b)
    proof product_cancels_within(self, b, a, inverse, top)
    return a.common_denominator(inverse)
  }

  none
}

// Returns a point's inverse, if finding it is quicker than searching the other one's denominator.
inline fn Plane.short_inverse(self, point: Point, beside: Point) -> Point? {
  proved require point.order == @order()

  claim if result is some(inverse) {
    steps_follow_on(self) and is_inverse(self, inverse, point) and not point.is_origin()
  }

  is_quicker = @is_long(beside) and @is_worth_inverting(point, beside.denominator_bits())
  if is_quicker and @closes_turn() { @div_by_conjugates(@unit(0), point) } else { none }
}

fn Plane.is_worth_inverting(self, point: Point, searched_bits: Int) -> Bool {
  // Even taking the common factor out of a long numerator is slow.
  if 8 * point.numerator_bits() > searched_bits { return false }
  (_, rest) = point.factored() else return false

  // Inverting takes about degree^2 products of numbers of this length, and a search takes as long
  // as some 64 products of its own.
  inverse_bits = @degree() * rest.numerator_bits()
  inverse_bits < searched_bits / (2 + @degree() / 8)
}

// Returns true if `rotate_about` should move the point by a chord. A long center makes a long arm,
// and adding those two is slow, so it's quicker to start from a point that's under half as long.
inline fn Plane.is_chord_quicker(self, center: Point, point: Point) -> Bool {
  claim if result { steps_follow_on(self) and center.denominator_value() > 1 }

  @is_long(center) and 2 * point.denominator_bits() < center.denominator_bits() and @closes_turn()
}

// The same as `rotate_about`, by adding the chord that the arm sweeps.
fn Plane.moved_by_chord(self, center: Point, point: Point, arm: Point, steps: Int) -> Point {
  proved require steps_follow_on(self), center.denominator_value() > 1, arm.order == @order()
  proved require every k in 0..@degree() {
    arm.has_ratio(
      k,
      point.amount(k) * center.denominator_value() - center.amount(k) * point.denominator_value(),
      point.denominator_value() * center.denominator_value(),
    )
  }

  claim result.order == @order()
  claim every k in 0..@degree() {
    is_offset(result, center, k, @turned(arm, steps, k), arm.denominator_value())
  }

  unit_chord = @unit(steps).sub(@unit(0))
  chord = @mul(unit_chord, arm)
  end = chord.add(point)
  prove every k in 0..@degree() {
    is_offset(end, center, k, @turned(arm, steps, k), arm.denominator_value())
  } by {
    chord_scales(self, unit_chord, steps, arm, k)
    chord_ends_turn(center, point, arm, chord, end, k, @turned(arm, steps, k))
  }

  end
}
