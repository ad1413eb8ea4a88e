// Why a point is in the cell that's found for it.

part of cyclotomic

proof fn ends_settle_index(
  plane: Plane,
  point: Point,
  axis: Axis,
  width: Width,
  guess: Estimate,
  bits: Size,
  index: Int,
) {
  spec value = guess.value.value()
  spec error = guess.error.value()

  require plane.table_at(bits) is some(table) and covers(guess, table, point, axis)
  require width.fits(index, value - error, bits), width.fits(index, value + error, bits)

  claim plane.table_gives_index(bits, point, axis, width.top.value(), width.bottom, index)

  if plane.table_at(bits) is some(table) {
    prove every truth: Truth {
      if table.allows(truth) {
        is_floor(
          index,
          true_coordinate(point, axis, truth) * width.bottom,
          truth.denominator * big.power(2, bits) * width.top.value(),
        )
      }
    } by {
      floor_between(
        index,
        true_coordinate(point, axis, truth),
        truth.denominator,
        value,
        error,
        width.bottom,
        big.power(2, bits) * width.top.value(),
      )
    }
  }
}

proof fn floor_between(
  floor: Int,
  numerator: Int,
  denominator: Int,
  value: Int,
  error: Int,
  factor: Int,
  divisor: Int,
) {
  require denominator > 0, factor > 0, is_within(numerator, denominator, value, error)
  require is_floor(floor, (value - error) * factor, divisor)
  require is_floor(floor, (value + error) * factor, divisor)

  claim is_floor(floor, numerator * factor, denominator * divisor)
}

proof fn quarter_turn_doubles_y(plane: Plane, point: Point, upright: Point) {
  require upright.order == point.order
  require every i in 0..point.count() { upright.amount(i) == plane.upright(point, i) }

  spec steps = -plane.order() / 4
  claim every k in 0..plane.degree() {
    plane.turned(upright, steps, k) == plane.doubled(point, :y, k)
  } by {
    same_terms(
      point.count(),
      i => upright.amount(i) * plane.step(steps + i, k),
      i => plane.upright(point, i) * plane.step(steps + i, k),
    )
  }
}
