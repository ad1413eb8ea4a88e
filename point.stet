// How a point is stored, and the arithmetic that needs nothing from its plane.

import big { Integer }
import ./coefficient { Coefficient, value_at }
import ./packed { Lanes, lane_count }
import ./relation { degree_of }

// The end of a path of steps from the origin, which also stands for the vector to there. Two points
// of one plane are `==` exactly when they're the same place, so a Map or a Set can have them as
// keys.
pub type Point {
  // How many directions its plane has. Combining points of different orders panics.
  pub readonly order: u32,
  degree: u32,
  form: Form,
}
  claim @degree == degree_of(@order), @degree <= @order
  // A point is packed whenever it can be, so that each place has only one form.
  claim match @form {
    :packed(lanes) => @degree <= lane_count
      and every k in Int(@degree)..lane_count { lanes[k] == 0 }
    :listed(amounts) => amounts.size == @degree and not packed.can_pack(amounts)
  }

type Form = packed(Lanes) | listed(List<Coefficient>)

Point is Equal

pub Point is Shown {
  fn text(self) -> Text { "{@coefficients()} in {@order} directions" }
}

// How many coefficients the point has.
pub spec fn Point.count(self) -> Int { @degree }

// The point's coefficient of direction k, or 0 if it has none.
pub spec fn Point.amount(self, k: Int) -> Int {
  claim 0 <= k < @count() or result == 0

  match @form {
    :packed(lanes) => packed.lane_at(lanes, k)
    :listed(amounts) => value_at(amounts, k)
  }
}

// The amounts have to be reduced already.
internal fn Point.from_reduced(order: u32, take amounts: List<Coefficient>) -> Point {
  proved require amounts.size == degree_of(order), amounts.size <= order

  claim result.order == order
  claim every k in 0..result.count() { result.amount(k) == value_at(old amounts, k) }

  degree = u32(amounts.size)
  if packed.pack(amounts) is some(lanes) { return Point.from_lanes(order, degree, lanes) }
  Point { order, degree, form: :listed(amounts) }
}

// The lanes have to be reduced already.
internal fn Point.from_lanes(order: u32, degree: u32, lanes: Lanes) -> Point {
  proved require degree == degree_of(order), degree <= order
  proved require degree <= lane_count and every k in Int(degree)..lane_count { lanes[k] == 0 }

  Point { order, degree, form: :packed(lanes) }
}

// Returns a point of this one's plane, from the result of an operation on lanes.
internal inline fn Point.with_words(self, words: [Int; lane_count]) -> Point {
  proved require @count() <= lane_count and every k in @count()..lane_count { words[k] == 0 }

  claim result.order == @order
  claim every k in 0..@count() { result.amount(k) == words[k] }

  if packed.narrow(words) is some(lanes) { return Point.from_lanes(@order, @degree, lanes) }
  Point.from_reduced(@order, words[..@degree].map(word => Coefficient(word)))
}

internal inline fn Point.lanes(self) -> Lanes? {
  if @form is :packed(lanes) { lanes } else { none }
}

// Lends the coefficients to `use` as a slice, whichever form they're in, and copies no wide ones.
internal fn Point.with_amounts<R: Owned>(self, use: fn([Coefficient]) -> R) -> R {
  match @form {
    :packed(lanes) => use(lanes[..@degree].map(lane => Coefficient(lane)))
    :listed(amounts) => use(amounts)
  }
}

// Returns the stored amount of each of the plane's first `degree()` directions.
pub fn Point.coefficients(self) -> List<Integer> {
  claim result.size == @count() and every k in 0..@count() { result[k].value() == @amount(k) }

  @with_amounts(amounts => amounts.map(amount => amount.to_big()))
}

pub fn Point.is_origin(self) -> Bool {
  claim result == every k in 0..@count() { @amount(k) == 0 }

  match @form {
    :packed(lanes) => lanes.all(lane => lane == 0)
    :listed(amounts) => amounts.all(amount => amount.is_zero())
  }
}

pub fn Point.add(self, other: Point) -> Point {
  require @order == other.order

  claim result.order == @order
  claim every k in 0..@count() { result.amount(k) == @amount(k) + other.amount(k) }

  if @form is :packed(a) and other.form is :packed(b) {
    return @with_words(packed.words_by(k => a[k] + b[k]))
  }

  @combine(other, (a, b) => a.add(b))
}

pub fn Point.sub(self, other: Point) -> Point {
  require @order == other.order

  claim result.order == @order
  claim every k in 0..@count() { result.amount(k) == @amount(k) - other.amount(k) }

  if @form is :packed(a) and other.form is :packed(b) {
    return @with_words(packed.words_by(k => a[k] - b[k]))
  }

  @combine(other, (a, b) => a.sub(b))
}

fn Point.combine(self, other: Point, f: fn(Coefficient, Coefficient) -> Coefficient) -> Point {
  amounts = @with_amounts(a => other.with_amounts(b => List.filled_by(a.size, k => f(a[k], b[k]))))
  Point.from_reduced(@order, amounts)
}

// Returns the point that's `factor` times as far from the origin, on the far side if it's negative.
pub fn Point.scale(self, factor: Int) -> Point {
  claim result.order == @order
  claim every k in 0..@count() { result.amount(k) == @amount(k) * factor }

  if @form is :packed(lanes) and i32.of(factor) is some(small) {
    return @with_words(packed.words_by(k => Int(lanes[k]) * small))
  }

  products = @with_amounts(amounts => amounts.map(amount => {
    var product = Coefficient(0)
    product.add_product(amount, Coefficient(factor))
    product
  }))

  Point.from_reduced(@order, products)
}

// Points of one plane are `==` exactly when their coefficients are, however each was reached.
pub proof fn equal_exactly_when_amounts_are(a: Point, b: Point) {
  claim (a == b) == (a.order == b.order and every k in 0..a.count() { a.amount(k) == b.amount(k) })

  if a.form is :listed(x) and b.form is :listed(y) and x.size == y.size {
    prove every k in 0..x.size { (x[k] == y[k]) == (a.amount(k) == b.amount(k)) } by {
      coefficient.one_form_for_each_value(x[k], y[k])
    }
  }
}
