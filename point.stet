// How a point is stored, and the arithmetic that needs nothing from its plane.

part proofs/sharing

import big { Integer }
import ./coefficient { Coefficient, value_at }
import ./fraction { Factor, Fraction, divides, divides_combination }
import ./packed { Lanes, lane_count }
import ./relation { degree_of }

// The end of a path of steps from the origin, divided by a whole number. It also stands for the
// vector to there. Two points of one plane are `==` exactly when they're the same place, so a Map
// or a Set can have them as keys.
pub type Point {
  // How many directions its plane has. Combining points of different orders panics.
  pub readonly order: u32,
  degree: u32,
  form: Form,
}
  claim @degree == degree_of(@order), @degree <= @order
  // A point is packed whenever it can be, so that each place has only one form.
  claim match @form {
    :packed(lanes) => @degree <= lane_count
      and every k in Int(@degree)..lane_count { lanes[k] == 0 }
    :listed(amounts) => amounts.size == @degree and not packed.can_pack(amounts)
    :fraction(ratio) => ratio.value.amounts.size == @degree and ratio.value.denominator.value() > 1
  }

// A fraction is boxed, so that a whole point takes no room for a denominator.
type Form = packed(Lanes) | listed(List<Coefficient>) | fraction(Box<Fraction>)

Point is Equal

pub Point is Shown {
  fn text(self) -> Text {
    if @is_whole() { return "{@coefficients()} in {@order} directions" }
    "{@coefficients()} / {@denominator()} in {@order} directions"
  }
}

// How many coefficients the point has.
pub spec fn Point.count(self) -> Int { @degree }

// The point's coefficient of direction k, or 0 if it has none.
pub spec fn Point.amount(self, k: Int) -> Int {
  claim 0 <= k < @count() or result == 0

  match @form {
    :packed(lanes) => packed.lane_at(lanes, k)
    :listed(amounts) => value_at(amounts, k)
    :fraction(ratio) => value_at(ratio.value.amounts, k)
  }
}

// The value of `denominator()`, for claims.
pub spec fn Point.denominator_value(self) -> Int {
  claim result >= 1

  if @form is :fraction(ratio) { ratio.value.denominator.value() } else { 1 }
}

// Coefficient k, over the denominator, equals `top / bottom`. If `bottom` is 1, the point is whole.
pub spec fn Point.has_ratio(self, k: Int, top: Int, bottom: Int) -> Bool {
  if bottom == 1 {
    @denominator_value() == 1 and @amount(k) == top
  } else {
    @amount(k) * bottom == top * @denominator_value()
  }
}

// The amounts have to be reduced already.
internal fn Point.from_reduced(order: u32, take amounts: List<Coefficient>) -> Point {
  proved require amounts.size == degree_of(order), amounts.size <= order

  claim result.order == order, result.denominator_value() == 1
  claim every k in 0..result.count() { result.amount(k) == value_at(old amounts, k) }

  degree = u32(amounts.size)
  if packed.pack(amounts) is some(lanes) { return Point.from_lanes(order, degree, lanes) }
  Point { order, degree, form: :listed(amounts) }
}

// The lanes have to be reduced already.
internal fn Point.from_lanes(order: u32, degree: u32, lanes: Lanes) -> Point {
  proved require degree == degree_of(order), degree <= order
  proved require degree <= lane_count and every k in Int(degree)..lane_count { lanes[k] == 0 }

  Point { order, degree, form: :packed(lanes) }
}

// Returns a point of this one's plane, from the result of an operation on lanes.
internal inline fn Point.with_words(self, words: [Int; lane_count]) -> Point {
  proved require @count() <= lane_count and every k in @count()..lane_count { words[k] == 0 }

  claim result.order == @order, result.denominator_value() == 1
  claim every k in 0..@count() { result.amount(k) == words[k] }

  if packed.narrow(words) is some(lanes) { return Point.from_lanes(@order, @degree, lanes) }
  Point.from_reduced(@order, words[..@degree].map(word => Coefficient(word)))
}

// The factor would cancel, if the coefficients were put over this denominator.
internal spec fn Point.cancels(self, factor: Int, denominator: Int) -> Bool {
  divides(factor, denominator) and every k in 0..@count() { divides(factor, @amount(k)) }
}

// Whatever would cancel divides `bound`.
internal spec fn Point.cancels_within(self, denominator: Int, bound: Int) -> Bool {
  every factor: Factor {
    if @cancels(factor.value, denominator) { divides(factor.value, bound) }
  }
}

// Divides a whole point by a positive number. If both are long, that's slow without a short bound
// on what cancels.
internal inline fn Point.over(
  take self,
  denominator: Coefficient,
  bound: Coefficient? = none,
) -> Point {
  proved require @denominator_value() == 1, denominator.value() > 0
  proved require if bound is some(multiple) {
    @cancels_within(denominator.value(), multiple.value())
  }

  claim result.order == old @order
  claim every k in 0..result.count() {
    result.has_ratio(k, (old self).amount(k), denominator.value())
  }

  if denominator.is_one() { return self }
  @with_fraction(@with_amounts(amounts => Fraction(amounts, denominator, bound)))
}

fn Point.with_fraction(self, take ratio: Fraction) -> Point {
  proved require ratio.amounts.size == @count()

  if ratio.denominator.is_one() { return Point.from_reduced(@order, ratio.amounts) }
  Point { order: @order, degree: @degree, form: :fraction(Box.of(ratio)) }
}

internal inline fn Point.lanes(self) -> Lanes? {
  if @form is :packed(lanes) { lanes } else { none }
}

// Lends the coefficients to `use` as a slice, whichever form they're in, and copies no wide ones.
internal inline fn Point.with_amounts<R: Owned>(self, use: fn([Coefficient]) -> R) -> R {
  match @form {
    :packed(lanes) => use(lanes[..@degree].map(lane => Coefficient(lane)))
    :listed(_) | :fraction(_) => use(@heap_amounts())
  }
}

// This leaves `with_amounts` two places to inline its closure in, and not three.
inline fn Point.heap_amounts(self) -> [Coefficient] {
  match @form {
    :packed(_) => []
    :listed(amounts) => amounts
    :fraction(ratio) => ratio.value.amounts
  }
}

// Returns the stored amount of each of the plane's first `degree()` directions. They're all over
// `denominator()`.
pub fn Point.coefficients(self) -> List<Integer> {
  claim result.size == @count() and every k in 0..@count() { result[k].value() == @amount(k) }

  @with_amounts(amounts => amounts.map(amount => amount.to_big()))
}

// Returns the denominator, which is positive and has no factor that all the coefficients share.
pub fn Point.denominator(self) -> Integer {
  claim result.value() == @denominator_value()

  @stored_denominator().to_big()
}

internal inline fn Point.stored_denominator(self) -> Coefficient {
  claim result.value() == @denominator_value()

  if @form is :fraction(ratio) { ratio.value.denominator } else { Coefficient(1) }
}

internal inline fn Point.denominator_bits(self) -> Int {
  if @form is :fraction(ratio) { ratio.value.denominator.bit_length() } else { 1 }
}

// Returns how many bits it takes to count the numerator's steps, in all directions together.
internal fn Point.numerator_bits(self) -> Int {
  @with_amounts(amounts => {
    var steps = Coefficient(0)
    for amount in amounts {
      steps = if amount.is_negative() { steps.sub(amount) } else { steps.add(amount) }
    }

    steps.bit_length()
  })
}

internal inline fn Point.is_whole(self) -> Bool {
  claim result == (@denominator_value() == 1)

  @form is not :fraction(_)
}

// Returns the whole point that has the same coefficients.
internal fn Point.numerator(self) -> Point {
  claim result.order == @order, result.denominator_value() == 1
  claim every k in 0..@count() { result.amount(k) == @amount(k) }

  if @form is :fraction(ratio) {
    Point.from_reduced(@order, copy ratio.value.amounts)
  } else {
    self
  }
}

pub fn Point.is_origin(self) -> Bool {
  claim result == every k in 0..@count() { @amount(k) == 0 }

  match @form {
    :packed(lanes) => lanes.all(lane => lane == 0)
    :listed(amounts) => amounts.all(amount => amount.is_zero())
    :fraction(ratio) => ratio.value.amounts.all(amount => amount.is_zero())
  }
}

pub fn Point.add(self, other: Point) -> Point {
  require @order == other.order

  claim result.order == @order
  claim every k in 0..@count() {
    result.has_ratio(
      k,
      @amount(k) * other.denominator_value() + other.amount(k) * @denominator_value(),
      @denominator_value() * other.denominator_value(),
    )
  }

  if @form is :packed(a) and other.form is :packed(b) {
    return @with_words(packed.words_by(k => a[k] + b[k]))
  }

  if @is_whole() and other.is_whole() { return @combine(other, (a, b) => a.add(b)) }
  @add_fraction(other, 1)
}

pub fn Point.sub(self, other: Point) -> Point {
  require @order == other.order

  claim result.order == @order
  claim every k in 0..@count() {
    result.has_ratio(
      k,
      @amount(k) * other.denominator_value() - other.amount(k) * @denominator_value(),
      @denominator_value() * other.denominator_value(),
    )
  }

  if @form is :packed(a) and other.form is :packed(b) {
    return @with_words(packed.words_by(k => a[k] - b[k]))
  }

  if @is_whole() and other.is_whole() { return @combine(other, (a, b) => a.sub(b)) }
  @add_fraction(other, -1)
}

// Adds `sign` times the other point. Both are in lowest terms, so all that can cancel is what their
// denominators share, once from each.
inline fn Point.add_fraction(self, other: Point, sign: Int) -> Point {
  proved require @order == other.order, sign == 1 or sign == -1

  shared = fraction.gcd(@stored_denominator(), other.stored_denominator())
  top = @cross_multiplied(other, sign)
  proof sum_cancels_within(self, other, sign, top, shared.value())
  top.over(@common_denominator(other), bound: shared.mul(shared))
}

// Returns a whole vector that points from here toward the other point. It's their difference times
// both denominators, which spares reducing a fraction where only the direction matters.
internal inline fn Point.heading_to(self, other: Point) -> Point {
  require @order == other.order

  claim result.order == @order, result.denominator_value() == 1
  claim every k in 0..@count() {
    result.amount(k)
      == other.amount(k) * @denominator_value() - @amount(k) * other.denominator_value()
  }

  if @is_whole() and other.is_whole() { return other.sub(self) }
  other.cross_multiplied(self, -1)
}

internal inline fn Point.common_denominator(self, other: Point) -> Coefficient {
  claim result.value() == @denominator_value() * other.denominator_value(), result.value() > 0

  @stored_denominator().mul(other.stored_denominator())
}

// Returns this point plus `sign` times the other, multiplied by both denominators.
fn Point.cross_multiplied(self, other: Point, sign: Int) -> Point {
  proved require @order == other.order

  claim result.order == @order, result.denominator_value() == 1
  claim every k in 0..@count() {
    result.amount(k)
      == @amount(k) * other.denominator_value() + sign * (other.amount(k) * @denominator_value())
  }

  (own_factor, other_factor) =
    (other.stored_denominator(), @stored_denominator().mul(Coefficient(sign)))
  @combine(other, (a, b) => a.mul(own_factor).add(b.mul(other_factor)))
}

fn Point.combine(self, other: Point, f: fn(Coefficient, Coefficient) -> Coefficient) -> Point {
  amounts = @with_amounts(a => other.with_amounts(b => List.filled_by(a.size, k => f(a[k], b[k]))))
  Point.from_reduced(@order, amounts)
}

// Returns the point that's `factor` times as far from the origin, on the far side if it's negative.
pub fn Point.scale(self, factor: Int) -> Point {
  claim result.order == @order
  claim every k in 0..@count() {
    result.has_ratio(k, @amount(k) * factor, @denominator_value())
  }

  if @form is :packed(lanes) and i32.of(factor) is some(small) {
    return @with_words(packed.words_by(k => Int(lanes[k]) * small))
  }

  top = @numerator_times(Coefficient(factor))
  if factor == 0 { return top }
  proof multiple_cancels_within(self, factor, top)
  top.over(@stored_denominator(), bound: Coefficient(factor))
}

fn Point.numerator_times(self, factor: Coefficient) -> Point {
  claim result.order == @order, result.denominator_value() == 1
  claim every k in 0..@count() { result.amount(k) == @amount(k) * factor.value() }

  Point.from_reduced(@order, @with_amounts(amounts => amounts.map(amount => amount.mul(factor))))
}

// Returns the numerator times `top / bottom`.
internal fn Point.times_ratio(self, top: Coefficient, bottom: Coefficient) -> Point {
  proved require bottom.value() != 0

  claim result.order == @order
  claim every k in 0..@count() {
    result.has_ratio(k, @amount(k) * top.value(), bottom.value())
  }

  if bottom.is_negative() { return @numerator_times(top.neg()).over(bottom.neg()) }
  @numerator_times(top).over(bottom)
}

// Splits the numerator into a positive number and a whole point, which is as small as it can be.
// Returns none for the origin.
internal fn Point.factored(self) -> (Coefficient, Point)? {
  claim (result is none) == every k in 0..@count() { @amount(k) == 0 }
  claim if result is some((factor, rest)) {
    factor.value() > 0
      and rest.order == @order
      and rest.denominator_value() == 1
      and every k in 0..@count() { rest.amount(k) * factor.value() == @amount(k) }
  }

  (factor, rest) = try @with_amounts(amounts => fraction.factored(amounts))
  (factor, Point.from_reduced(@order, rest))
}

// Returns the numerator as a number, or none if it has steps in any direction but the first.
internal fn Point.as_number(self) -> Coefficient? {
  claim (result is not none) == every k in 1..@count() { @amount(k) == 0 }
  claim if result is some(number) { @amount(0) == number.value() }

  @with_amounts(amounts => {
    if amounts[1..].all(amount => amount.is_zero()) { some(copy amounts[0]) } else { none }
  })
}

// Points of one plane are `==` exactly when their coefficients over their denominators are, however
// each was reached.
pub proof fn equal_exactly_when_fractions_are(a: Point, b: Point) {
  claim (a == b)
    == (a.order == b.order and every k in 0..a.count() {
      a.amount(k) * b.denominator_value() == b.amount(k) * a.denominator_value()
    })

  if a.order != b.order { return }
  if not every k in 0..a.count() {
    a.amount(k) * b.denominator_value() == b.amount(k) * a.denominator_value()
  } {
    return
  }

  denominator_is_least(a, b)
  denominator_is_least(b, a)

  coefficient.one_form_for_each_value(a.stored_denominator(), b.stored_denominator())
  (x, y) = (a.heap_amounts(), b.heap_amounts())
  if x.size == y.size {
    prove every k in 0..x.size { (x[k] == y[k]) == (a.amount(k) == b.amount(k)) } by {
      coefficient.one_form_for_each_value(x[k], y[k])
    }
  }
}

proof fn denominator_is_least(a: Point, b: Point) {
  require every k in 0..a.count() {
    a.amount(k) * b.denominator_value() == b.amount(k) * a.denominator_value()
  }

  claim a.denominator_value() <= b.denominator_value()

  if a.form is :fraction(ratio) {
    fraction.has_least_denominator(ratio.value, k => b.amount(k), b.denominator_value())
  }
}

internal proof fn Point.has_equal_ratio(self, k: Int, a: Int, b: Int, c: Int, d: Int) {
  require @has_ratio(k, a, b), a * d == c * b, b >= 1, d != 1 or b == 1

  claim @has_ratio(k, c, d)
}
