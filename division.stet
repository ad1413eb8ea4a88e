// Dividing by a point, by multiplying above and below until the divisor is a whole number.
//
// A point's *conjugates* are where its path ends when every direction is multiplied by a number
// that shares no factor with the order. A whole point that equals all its conjugates is a whole
// number, and no conjugate of a point is the origin unless that point is.

part of cyclotomic

// Divides `a` by `b` as complex numbers, which undoes `mul`. Dividing by `point([2])` halves a
// vector. Returns none if `b` is the origin.
pub fn Plane.div(self, a: Point, b: Point) -> Point? {
  require a.order == @order(), b.order == @order()

  claim (result is none) == b.is_origin()
  claim if result is some(quotient) { quotient.order == @order() }
  claim if steps_follow_on(self) and result is some(quotient) {
    every k in 0..@degree() {
      @product(quotient, b, k) * a.denominator_value()
        == a.amount(k) * (quotient.denominator_value() * b.denominator_value())
    }
  }

  // A long point is multiplied by a short divisor's inverse, since that has a bound on what
  // cancels.
  inverse = @short_inverse(b, beside: a) else return @div_by_conjugates(a, b)
  top = @numerator_product(a, inverse)
  proof products_commute(self, b, inverse)
  proof product_cancels_within(self, a, inverse, b, top)
  spec product = top
  ratio = top.over(a.common_denominator(inverse), bound: inverse.common_denominator(b))
  proof inverse_divides(self, a, b, inverse, product, ratio)
  ratio
}

// Divides any two points, and searches the whole denominator for what cancels.
fn Plane.div_by_conjugates(self, a: Point, b: Point) -> Point? {
  proved require a.order == @order(), b.order == @order()

  claim (result is none) == b.is_origin()
  claim if result is some(quotient) { quotient.order == @order() }
  claim if steps_follow_on(self) and result is some(quotient) { is_quotient(self, a, b, quotient) }

  // A factor that stayed in the divisor would be raised to the power of the plane's degree.
  (factor, divisor) = try b.factored()
  spec rest = divisor
  (top, bottom) = @rationalized(a.numerator(), divisor)
  ratio = top.times_ratio(b.stored_denominator(), bottom.mul(factor).mul(a.stored_denominator()))
  proof factors_cancel(self, a, b, factor.value(), rest, top, bottom.value(), ratio)
  ratio
}

// Returns a point and a number whose ratio is that of two whole points.
//
// Multiplying by every conjugate would take `degree` products. This takes them in cycles of prime
// length, each of which leaves the divisor with fewer conjugates, so it needs about as many as the
// sum of the degree's prime factors. Long cycles go first, while the coefficients are small.
fn Plane.rationalized(self, take dividend: Point, take divisor: Point) -> (Point, Coefficient) {
  proved require is_whole_in(self, dividend), is_whole_in(self, divisor)

  spec a = old dividend
  spec b = old divisor
  claim result.0.order == @order(), result.1.value() != 0
  claim if steps_follow_on(self) {
    every k in 0..@degree() { @product(b, result.0, k) == a.amount(k) * result.1.value() }
  }

  proof products_commute(self, a, b)
  var top = dividend, bottom = divisor
  primes = relation.distinct_primes(@relation.degree)
  for base in 2..@order() {
    // Both are multiplied by the same points, so their ratio stays.
    invariant is_same_ratio(self, a, b, top, bottom)

    if base.gcd(@order()) != 1 { continue }
    if bottom.as_number() is not none { break }

    // The base to the power of the degree is 1, which moves no point.
    var exponent = @degree()
    for prime in reverse primes {
      while exponent % prime == 0 {
        exponent /= prime
        others = @rest_of_cycle(bottom, @power(base, exponent), prime) else continue
        spec before = (top, bottom)
        top = @numerator_product(others, top)
        bottom = @numerator_product(others, bottom)
        proof same_factor_keeps_ratio(self, a, b, others, before, (top, bottom))
      }
    }
  }

  number = bottom.as_number() else panic("a product of all the conjugates is a whole number")
  if number.is_zero() { panic("no conjugate of a divisor is the origin") }
  proof number_scales(self, a, bottom)
  (top, number)
}

// Conjugating a point by `multiplier` comes back to it after `length` times. Returns the product of
// the points on the way, or none if it doesn't move.
fn Plane.rest_of_cycle(self, point: Point, multiplier: Int, length: Int) -> Point? {
  claim if result is some(others) { is_whole_in(self, others) }

  if multiplier == 1 { return none }
  first = @conjugate(point, multiplier)
  if first == point { return none }

  // Conjugating the product of the first few gives that of the next few, so their count can double.
  var product = copy first, count = 1
  for bit in reverse 0..(length - 1).bit_width() - 1 {
    product = @numerator_product(product, @conjugate(product, @power(multiplier, count)))
    count = (length - 1) >> bit
    if count % 2 == 1 {
      product = @numerator_product(first, @conjugate(product, multiplier))
    }
  }

  product
}

fn Plane.conjugate(self, point: Point, multiplier: Int) -> Point {
  claim is_whole_in(self, result)

  @redirect(point, direction => @times(direction, multiplier))
}

// Multiplies modulo the order. Two numbers below 2^32 can overflow an Int, but not a u64.
fn Plane.times(self, a: Int, b: Int) -> Int { Int(u64(a) * u64(b) % u64(@order())) }

// Raises to a power modulo the order.
fn Plane.power(self, base: Int, exponent: Int) -> Int {
  var power = 1
  for bit in reverse 0..exponent.bit_width() {
    power = @times(power, power)
    if (exponent >> bit) & 1 == 1 { power = @times(power, base) }
  }

  power
}
