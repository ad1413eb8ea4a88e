// Exact points for tilings and ornaments that turn by equal fractions of a circle.
//
//     plane = Plane(7)
//     var corner = plane.origin()
//     for direction in 0..7 { corner = corner.add(plane.unit(direction)) }
//     expect corner == plane.origin()
//
// Direction 0 is east, along the x axis, and directions count counterclockwise, with y pointing up.
// Any Int is a direction, and -1 is the same as the last one.

pub module

part follow_on
part division
part cancellation
part refining
part geometry
part ordering
part crossings
part grid
part certainty
part proofs/motions
part proofs/errors, proofs/undoing
part proofs/precedence, proofs/turns, proofs/quotients, proofs/cells, proofs/shifts

import big { Integer }
import ./coefficient { Coefficient, value_at, zeros }
import ./columns
import ./cosines { Table, Truth, entry_at, table_of }
import ./estimate { Estimate }
import ./fraction { Factor, divides }
import ./packed { Directions, Lanes, lane_at, lane_count }
import ./point { equal_exactly_when_fractions_are }
import ./relation { Relation }
import ./rough { WordTable }
import ./sums {
  convolution, error_is_bounded, in_proportion, is_within, linear, only_term, ratios_chain, regroup,
  same_terms, size_of, sum_below, weighted_sums_add, zeros_add_nothing,
}

pub type Order = relation.Order
pub type Point = point.Point

// The points that can be reached by unit steps in `order` evenly spaced directions, and fractions
// of those. Make one and keep it, since it holds tables. It never changes, so threads can share it.
pub type Plane { relation: Relation, table: Table, word_table: WordTable, directions: Directions? }
  claim identical(table_of(@relation.order, @relation.degree, @table.bits), @table)
  claim identical(table_of(@relation.order, @relation.degree, rough.bits), @word_table.table)
  claim if @directions is some(directions) { identical(directions.relation, @relation) }

// The precision of the cosines that a plane keeps. refining.stet makes finer ones.
const kept_bits = 256

pub fn Plane.new(order: Order) -> Plane {
  claim result.order() == order

  relations = Relation(order)
  table = Table(order, relations.degree, kept_bits)
  word_table = WordTable(order, relations.degree)
  directions = Directions.of(relations)
  Plane { relation: relations, table, word_table, directions }
}

// Returns how many directions make a full turn.
pub fn Plane.order(self) -> Int { @relation.order }

// Returns how many coefficients a point has.
pub fn Plane.degree(self) -> Int {
  claim result == relation.degree_of(@order())

  @relation.degree
}

// The point belongs to this plane, and its denominator is 1.
spec fn is_whole_in(plane: Plane, point: Point) -> Bool {
  point.order == plane.order() and point.denominator_value() == 1
}

// Coefficient k of one step in this direction.
pub spec fn Plane.step(self, direction: Int, k: Int) -> Int { @relation.step(direction, k) }

// Coefficient k of where a point's steps end, if each of them is turned.
pub spec fn Plane.turned(self, point: Point, steps: Int, k: Int) -> Int {
  sum_below(point.count(), i => point.amount(i) * @step(steps + i, k))
}

// The same, if each of them is reflected.
pub spec fn Plane.mirrored(self, point: Point, half_steps: Int, k: Int) -> Int {
  sum_below(point.count(), i => point.amount(i) * @step(half_steps - i, k))
}

// Coefficient k of a product, in which each step of `a` is replaced by `b`, turned to face that
// way.
pub spec fn Plane.product(self, a: Point, b: Point, k: Int) -> Int {
  sum_below(a.count(), i => a.amount(i) * @turned(b, i, k))
}

// `product` is the numerator of `a` times that of `b`.
spec fn is_product(plane: Plane, a: Point, b: Point, product: Point) -> Bool {
  is_whole_in(plane, product)
    and every k in 0..plane.degree() { product.amount(k) == plane.product(a, b, k) }
}

// In coefficient k, the point is `top / bottom` from the center.
pub spec fn is_offset(point: Point, center: Point, k: Int, top: Int, bottom: Int) -> Bool {
  point.has_ratio(
    k,
    center.amount(k) * bottom + top * center.denominator_value(),
    center.denominator_value() * bottom,
  )
}

internal spec fn is_turned(plane: Plane, start: Point, steps: Int, end: Point) -> Bool {
  every k in 0..plane.degree() {
    end.has_ratio(k, plane.turned(start, steps, k), start.denominator_value())
  }
}

pub fn Plane.origin(self) -> Point {
  claim result.order == @order(), result.denominator_value() == 1
  claim every k in 0..@degree() { result.amount(k) == 0 }

  @point([])
}

// Returns the point that's one step from the origin in this direction.
pub fn Plane.unit(self, direction: Int) -> Point {
  claim result.order == @order(), result.denominator_value() == 1
  claim every k in 0..@degree() { result.amount(k) == @step(direction, k) }

  directions = @directions else return @sum([Coefficient(1)], _ => direction)
  Point.from_lanes(u32(@order()), u32(@degree()), directions.unit(@relation.direction(direction)))
}

// Returns the point that's reached by `amounts[k]` steps in each direction k. There can be any
// number of amounts, and a negative one steps backward.
pub fn Plane.point(self, amounts: [Int]) -> Point {
  claim result.order == @order(), result.denominator_value() == 1
  claim every k in 0..@degree() {
    result.amount(k) == sum_below(amounts.size, i => (amounts.get(i) else 0) * @step(i, k))
  }

  @sum(amounts.map(amount => Coefficient(amount)), direction => direction)
}

// The same as `point`, for amounts of any size.
pub fn Plane.big_point(self, amounts: [Integer]) -> Point {
  claim result.order == @order(), result.denominator_value() == 1
  claim every k in 0..@degree() {
    result.amount(k) == sum_below(amounts.size, i => (amounts.get(i)?.value() else 0) * @step(i, k))
  }

  @sum(amounts.map(amount => Coefficient.from_big(amount)), direction => direction)
}

// The same, over a denominator, so it undoes `Point.coefficients` and `Point.denominator`. They
// needn't be in lowest terms. Returns none if the denominator is 0.
pub fn Plane.fraction(self, amounts: [Integer], denominator: Integer) -> Point? {
  claim (result is none) == (denominator.value() == 0)
  claim if result is some(point) {
    point.order == @order() and every k in 0..@degree() {
      point.has_ratio(k, @big_point(amounts).amount(k), denominator.value())
    }
  }

  if denominator.is_zero() { return none }
  @big_point(amounts).times_ratio(Coefficient(1), Coefficient.from_big(denominator))
}

// Multiplies two points as complex numbers, so their lengths multiply and their angles add. This is
// how to enlarge a tiling by an irrational factor, such as the golden ratio.
pub fn Plane.mul(self, a: Point, b: Point) -> Point {
  require a.order == @order(), b.order == @order()

  claim result.order == @order()
  claim every k in 0..@degree() {
    result.has_ratio(k, @product(a, b, k), a.denominator_value() * b.denominator_value())
  }

  if a.is_whole() and b.is_whole() { return @numerator_product(a, b) }
  top = @numerator_product(a, b)
  bound = @product_bound(a, b, proof_only(top))
  top.over(a.common_denominator(b), bound)
}

fn Plane.numerator_product(self, a: Point, b: Point) -> Point {
  proved require a.order == @order(), b.order == @order()

  claim is_product(self, a, b, result)

  if @directions is some(directions) and a.lanes() is some(x) and b.lanes() is some(y) {
    proof lanes_multiply(self, directions, a, b, x, y)
    return a.with_words(directions.mul(x, y))
  }

  product = a.with_amounts(x => b.with_amounts(y => {
    proof slices_convolve(a, b, x, y)
    polynomial_product(x, y)
  }))

  proof polynomials_multiply(self, a, b, product)
  @sum(product, direction => direction)
}

fn polynomial_product(a: [Coefficient], b: [Coefficient]) -> List<Coefficient> {
  claim result.size == a.size + b.size - 1
  claim every m in 0..result.size {
    result[m].value() == sum_below(a.size, i => value_at(a, i) * value_at(b, m - i))
  }

  if columns.suits(a, b) { return columns.product(a, b) }
  var product = zeros(a.size + b.size - 1)
  for i, x in a {
    invariant every m in 0..product.size {
      product[m].value() == sum_below(i, at => value_at(a, at) * value_at(b, m - at))
    }

    if x.is_zero() { continue }
    spec before = product
    for j, y in b {
      invariant every m in 0..product.size {
        product[m].value()
          == before[m].value() + if m - i < j { x.value() * value_at(b, m - i) } else { 0 }
      }

      product[i + j].add_product(x, y)
    }
  }

  product
}

// Turns a point counterclockwise around the origin, by `steps / order` of a full turn.
pub fn Plane.rotate(self, point: Point, steps: Int) -> Point {
  require point.order == @order()

  claim result.order == @order()
  claim every k in 0..@degree() {
    result.has_ratio(k, @turned(point, steps, k), point.denominator_value())
  }

  turn = @relation.direction(steps)
  proof whole_turns_drop_out(self, point, steps)
  if @directions is some(directions) and point.lanes() is some(lanes) {
    proof spare_lanes_add_nothing(self, point, lanes, turn)
    return point.with_words(directions.rotate(lanes, turn))
  }

  moved = @redirect(point, direction => turn + direction)
  proof turn_cancels_nothing(self, point, turn, moved)
  moved.over(point.stored_denominator(), bound: @rotation_bound(point))
}

pub fn Plane.rotate_about(self, center: Point, point: Point, steps: Int) -> Point {
  require center.order == @order(), point.order == @order()

  claim result.order == @order()
  claim every k in 0..@degree() {
    is_offset(
      result,
      center,
      k,
      @turned(point.sub(center), steps, k),
      point.sub(center).denominator_value(),
    )
  }

  arm = point.sub(center)
  if @is_chord_quicker(center, point) { return @moved_by_chord(center, point, arm, steps) }
  moved = @rotate(arm, steps)
  end = moved.add(center)
  proof adds_offset(end, center, moved, k => @turned(arm, steps, k), arm.denominator_value())
  end
}

// Reflects a point in a line through the origin. Mirrors can lie between two directions, so the
// line's angle is counted in half steps: 0 is the x axis, and 2 * k runs along direction k.
pub fn Plane.reflect(self, point: Point, half_steps: Int) -> Point {
  require point.order == @order()

  claim result.order == @order()
  claim every k in 0..@degree() {
    result.has_ratio(k, @mirrored(point, half_steps, k), point.denominator_value())
  }

  turn = @relation.direction(half_steps)
  proof whole_turns_drop_out(self, point, half_steps)
  if @directions is some(directions) and point.lanes() is some(lanes) {
    proof spare_lanes_add_nothing(self, point, lanes, turn)
    return point.with_words(directions.reflect(lanes, turn))
  }

  image = @redirect(point, direction => turn - direction)
  bound = @reflection_bound(point, turn, image)
  image.over(point.stored_denominator(), bound)
}

pub fn Plane.reflect_about(self, center: Point, point: Point, half_steps: Int) -> Point {
  claim result.order == @order()
  claim every k in 0..@degree() {
    is_offset(
      result,
      center,
      k,
      @mirrored(point.sub(center), half_steps, k),
      point.sub(center).denominator_value(),
    )
  }

  arm = point.sub(center)
  moved = @reflect(arm, half_steps)
  end = moved.add(center)
  proof adds_offset(end, center, moved, k => @mirrored(arm, half_steps, k), arm.denominator_value())
  end
}

// Returns the same place as a point of this plane, given a point of a plane whose order divides
// this one's. So sevenths and twelfths can be compared in a plane of order 84. Returns none for a
// point of any other plane.
pub fn Plane.lift(self, point: Point) -> Point? {
  claim (result is not none) == (@order() % point.order == 0)
  claim if result is some(lifted) {
    lifted.order == @order() and every k in 0..@degree() {
      lifted.has_ratio(
        k,
        sum_below(point.count(), i => point.amount(i) * @step(i * (@order() / point.order), k)),
        point.denominator_value(),
      )
    }
  }

  if @order() % point.order != 0 { return none }
  stride = @order() / point.order

  // No direction overflows, so the sum that `redirect` claims has a value.
  prove every i in 0..point.count() { 0 <= i * stride <= @order() }
  @redirect(point, direction => direction * stride).over(point.stored_denominator())
}

// Takes the same steps as the point's numerator does, with each in a new direction.
fn Plane.redirect(self, point: Point, direction_of: fn(Size) -> Int) -> Point {
  claim result.order == @order(), result.denominator_value() == 1
  claim every k in 0..@degree() {
    result.amount(k) == sum_below(point.count(), i => point.amount(i) * @step(direction_of(i), k))
  }

  point.with_amounts(amounts => {
    // Without this step, the proof takes many times as long.
    prove has_amounts(point, amounts)
    @sum(amounts, direction_of)
  })
}

fn Plane.sum(self, amounts: [Coefficient], direction_of: fn(Size) -> Int) -> Point {
  claim result.order == @order(), result.denominator_value() == 1
  claim every k in 0..@degree() {
    result.amount(k)
      == sum_below(amounts.size, i => value_at(amounts, i) * @step(direction_of(i), k))
  }

  Point.from_reduced(u32(@relation.order), @relation.reduce(amounts, direction_of))
}
