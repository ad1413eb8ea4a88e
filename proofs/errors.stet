// How the errors of a table's entries carry over to coordinates and sides.

part of cyclotomic

spec fn encloses(value: Int, error: Int, table: Table, point: Point, axis: Axis) -> Bool {
  every truth: Truth {
    if table.allows(truth) {
      is_within(true_coordinate(point, axis, truth), truth.denominator, value, error)
    }
  }
}

spec fn covers(guess: Estimate, table: Table, point: Point, axis: Axis) -> Bool {
  encloses(guess.value.value(), guess.error.value(), table, point, axis)
}

proof fn sums_enclose(table: Table, point: Point) {
  spec count = point.count()
  spec error = sum_below(count, k => size_of(point.amount(k)))
  spec x = sum_below(count, k => point.amount(k) * entry_at(table.cosines, k))
  spec y = sum_below(count, k => point.amount(k) * entry_at(table.sines, k))
  claim if count == table.cosines.size { encloses(x, error, table, point, :x) } by {
    prove every truth: Truth {
      if table.allows(truth) {
        is_within(true_coordinate(point, :x, truth), truth.denominator, x, error)
      }
    } by {
      error_is_bounded(
        count,
        k => point.amount(k),
        k => entry_at(table.cosines, k),
        k => truth.cosine(k),
        truth.denominator,
      )
    }
  }

  claim if count == table.sines.size { encloses(y, error, table, point, :y) } by {
    prove every truth: Truth {
      if table.allows(truth) {
        is_within(true_coordinate(point, :y, truth), truth.denominator, y, error)
      }
    } by {
      error_is_bounded(
        count,
        k => point.amount(k),
        k => entry_at(table.sines, k),
        k => truth.sine(k),
        truth.denominator,
      )
    }
  }
}

proof fn sums_cover(table: Table, point: Point, amounts: [Coefficient]) {
  require has_amounts(point, amounts)

  spec count = amounts.size
  spec error = sum_below(count, k => size_of(value_at(amounts, k)))
  spec x = sum_below(count, k => value_at(amounts, k) * entry_at(table.cosines, k))
  spec y = sum_below(count, k => value_at(amounts, k) * entry_at(table.sines, k))
  claim if count == table.cosines.size { encloses(x, error, table, point, :x) }
  claim if count == table.sines.size { encloses(y, error, table, point, :y) }

  sums_enclose(table, point)
  same_terms(count, k => size_of(value_at(amounts, k)), k => size_of(point.amount(k)))
  same_terms(
    count,
    k => value_at(amounts, k) * entry_at(table.cosines, k),
    k => point.amount(k) * entry_at(table.cosines, k),
  )
  same_terms(
    count,
    k => value_at(amounts, k) * entry_at(table.sines, k),
    k => point.amount(k) * entry_at(table.sines, k),
  )
}

proof fn relative_error(numerator: Int, denominator: Int, value: Int, error: Int, scale: Int) {
  require denominator > 0,
    scale > 0,
    is_within(numerator, denominator, value, error),
    size_of(value) > error * scale

  claim size_of(numerator - denominator * value) * scale < denominator * size_of(value)

  prove size_of(numerator - denominator * value) * scale <= denominator * error * scale
}

proof fn good_estimate(
  plane: Plane,
  point: Point,
  axis: Axis,
  guess: Estimate,
  bits: Size,
  good_bits: Size,
) {
  spec value = guess.value.value()
  spec scale = big.power(2, good_bits)

  require plane.table_at(bits) is some(table) and covers(guess, table, point, axis)
  require size_of(value) > guess.error.value() * scale

  claim plane.is_good_to(point, axis, value, bits, good_bits)

  if plane.table_at(bits) is some(table) {
    prove every truth: Truth {
      if table.allows(truth) {
        size_of(true_coordinate(point, axis, truth) - truth.denominator * value) * scale
          < truth.denominator * size_of(value)
      }
    } by {
      relative_error(
        true_coordinate(point, axis, truth),
        truth.denominator,
        value,
        guess.error.value(),
        scale,
      )
    }
  }
}
