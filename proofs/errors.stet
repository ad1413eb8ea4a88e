// How the errors of a table's entries carry over to coordinates and sides.

part of cyclotomic

spec fn encloses(value: Int, error: Int, table: Table, point: Point, axis: Axis) -> Bool {
  every truth: Truth {
    if table.allows(truth) {
      is_within(true_coordinate(point, axis, truth), truth.denominator, value, error)
    }
  }
}

spec fn covers(guess: Estimate, table: Table, point: Point, axis: Axis) -> Bool {
  encloses(guess.value.value(), guess.error.value(), table, point, axis)
}

proof fn sums_enclose(table: Table, point: Point) {
  spec count = point.count()
  spec error = sum_below(count, k => size_of(point.amount(k)))
  spec x = sum_below(count, k => point.amount(k) * entry_at(table.cosines, k))
  spec y = sum_below(count, k => point.amount(k) * entry_at(table.sines, k))
  claim if count == table.cosines.size { encloses(x, error, table, point, :x) } by {
    prove every truth: Truth {
      if table.allows(truth) {
        is_within(true_coordinate(point, :x, truth), truth.denominator, x, error)
      }
    } by {
      error_is_bounded(
        count,
        k => point.amount(k),
        k => entry_at(table.cosines, k),
        k => truth.cosine(k),
        truth.denominator,
      )
    }
  }

  claim if count == table.sines.size { encloses(y, error, table, point, :y) } by {
    prove every truth: Truth {
      if table.allows(truth) {
        is_within(true_coordinate(point, :y, truth), truth.denominator, y, error)
      }
    } by {
      error_is_bounded(
        count,
        k => point.amount(k),
        k => entry_at(table.sines, k),
        k => truth.sine(k),
        truth.denominator,
      )
    }
  }
}

proof fn sums_cover(table: Table, point: Point, amounts: [Coefficient]) {
  require has_amounts(point, amounts)

  spec count = amounts.size
  spec error = sum_below(count, k => size_of(value_at(amounts, k)))
  spec x = sum_below(count, k => value_at(amounts, k) * entry_at(table.cosines, k))
  spec y = sum_below(count, k => value_at(amounts, k) * entry_at(table.sines, k))
  claim if count == table.cosines.size { encloses(x, error, table, point, :x) }
  claim if count == table.sines.size { encloses(y, error, table, point, :y) }

  sums_enclose(table, point)
  same_terms(count, k => size_of(value_at(amounts, k)), k => size_of(point.amount(k)))
  same_terms(
    count,
    k => value_at(amounts, k) * entry_at(table.cosines, k),
    k => point.amount(k) * entry_at(table.cosines, k),
  )
  same_terms(
    count,
    k => value_at(amounts, k) * entry_at(table.sines, k),
    k => point.amount(k) * entry_at(table.sines, k),
  )
}

proof fn relative_error(numerator: Int, denominator: Int, value: Int, error: Int, scale: Int) {
  require denominator > 0,
    scale > 0,
    is_within(numerator, denominator, value, error),
    size_of(value) > error * scale

  claim size_of(numerator - denominator * value) * scale < denominator * size_of(value)

  prove size_of(numerator - denominator * value) * scale <= denominator * error * scale
}

proof fn good_estimate(
  plane: Plane,
  point: Point,
  axis: Axis,
  guess: Estimate,
  bits: Size,
  good_bits: Size,
) {
  spec value = guess.value.value()
  spec scale = big.power(2, good_bits)

  require plane.table_at(bits) is some(table) and covers(guess, table, point, axis)
  require size_of(value) > guess.error.value() * scale

  claim plane.is_good_to(point, axis, value, bits, good_bits)

  if plane.table_at(bits) is some(table) {
    prove every truth: Truth {
      if table.allows(truth) {
        size_of(true_coordinate(point, axis, truth) - truth.denominator * value) * scale
          < truth.denominator * size_of(value)
      }
    } by {
      relative_error(
        true_coordinate(point, axis, truth),
        truth.denominator,
        value,
        guess.error.value(),
        scale,
      )
    }
  }
}

proof fn good_value_has_true_sign(plane: Plane, point: Point, axis: Axis, value: Int, bits: Size) {
  require plane.is_good_to(point, axis, value, bits, 0)

  claim if value > 0 {
    plane.coordinate_has_sign(point, axis, bits, 1)
  } else {
    plane.coordinate_has_sign(point, axis, bits, -1)
  }
}

spec fn holds(vector: rough.Vector, table: Table, point: Point) -> Bool {
  encloses(vector.x, vector.error, table, point, :x)
    and encloses(vector.y, vector.error, table, point, :y)
}

proof fn lanes_cover(table: Table, point: Point, lanes: Lanes) {
  require has_lanes(point, lanes),
    table.cosines.size == point.count(),
    table.sines.size == point.count()

  spec error = sum_below(lane_count, k => size_of(lane_at(lanes, k)))
  spec x = sum_below(lane_count, k => lane_at(lanes, k) * entry_at(table.cosines, k))
  spec y = sum_below(lane_count, k => lane_at(lanes, k) * entry_at(table.sines, k))
  claim encloses(x, error, table, point, :x), encloses(y, error, table, point, :y)

  sums_enclose(table, point)
  sum_of_lanes(point, lanes, lane_count, k => entry_at(table.cosines, k))
  sum_of_lanes(point, lanes, lane_count, k => entry_at(table.sines, k))
  zeros_add_nothing(point.count(), lane_count, k => size_of(lane_at(lanes, k)))
  same_terms(point.count(), k => size_of(lane_at(lanes, k)), k => size_of(point.amount(k)))
}

proof fn rough_side_is_right(
  plane: Plane,
  along: Point,
  toward: Point,
  a: rough.Vector,
  b: rough.Vector,
) {
  spec table = plane.word_table.table

  require holds(a, table, along), holds(b, table, toward)

  claim if rough.is_left_turn(a, b) is some(is_left) {
    plane.cross_has_sign(along, toward, if is_left { 1 } else { -1 })
  }

  if rough.is_left_turn(a, b) is some(is_left) {
    prove every truth: Truth {
      if table.allows(truth) {
        if is_left {
          true_cross(along, toward, truth) > 0
        } else {
          true_cross(along, toward, truth) < 0
        }
      }
    } by {
      (ax, ay) = (true_coordinate(along, :x, truth), true_coordinate(along, :y, truth))
      (bx, by) = (true_coordinate(toward, :x, truth), true_coordinate(toward, :y, truth))
      rough.answer_holds_within_errors(a, b, ax, ay, bx, by, truth.denominator)
    }
  }
}
