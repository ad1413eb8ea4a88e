// Why a point that's one width east of another is in the next column, and the same row.

part of cyclotomic

// Two numerators are measured in their own widths, `first / bottom` and `second / bottom`.
internal spec data Shift { first: Int, second: Int, bottom: Int }

// Measured so, `to` is `count` more than `from`.
internal spec fn Shift.takes(self, from: Int, to: Int, count: Int) -> Bool {
  to * @bottom * @first == (from * @bottom + count * @first) * @second
}

spec fn Shift.is_positive(self) -> Bool { @first > 0 and @second > 0 and @bottom > 0 }

spec fn is_one_east(plane: Plane, from: Point, to: Point, shift: Shift) -> Bool {
  shift.is_positive()
    and from.order == plane.order()
    and to.order == plane.order()
    and every k in 0..plane.degree() {
      shift.takes(from.amount(k), to.amount(k), if k == 0 { 1 } else { 0 })
    }
}

internal proof fn sum_is_shifted(
  point: Point,
  width: Point,
  sum: Point,
  k: Int,
  top: Int,
  bottom: Int,
  count: Int,
) {
  require is_offset(sum, point, k, width.amount(k), width.denominator_value())
  require width.amount(k) * bottom == count * top * width.denominator_value()

  spec shift = Shift {
    first: point.denominator_value() * top,
    second: sum.denominator_value() * top,
    bottom,
  }

  claim shift.takes(point.amount(k), sum.amount(k), count)

  ratios_chain(
    sum.amount(k),
    sum.denominator_value(),
    point.amount(k) * width.denominator_value() + width.amount(k) * point.denominator_value(),
    point.denominator_value() * width.denominator_value(),
    point.amount(k) * bottom + count * shift.first,
    point.denominator_value() * bottom,
  )
}

proof fn floor_shifts(
  shift: Shift,
  from: Int,
  to: Int,
  count: Int,
  unit: Int,
  start: Int,
  end: Int,
) {
  require shift.is_positive(), unit > 0, shift.takes(from, to, count * unit)
  require is_floor(start, from * shift.bottom, unit * shift.first)
  require is_floor(end, to * shift.bottom, unit * shift.second)

  claim end == start + count
}

// If only the first term moves, a weighted sum moves by that term's weight.
proof fn sum_shifts(
  shift: Shift,
  size: Int,
  from: fn(Int) -> Int,
  to: fn(Int) -> Int,
  count: Int,
  weight: fn(Int) -> Int,
) {
  require size >= 1,
    every i in 0..size {
      shift.takes(from(i), to(i), if i == 0 { count } else { 0 })
    }

  decreases size

  claim shift.takes(
    sum_below(size, i => from(i) * weight(i)),
    sum_below(size, i => to(i) * weight(i)),
    count * weight(0),
  )

  last = size - 1
  prove shift.takes(
    from(last) * weight(last),
    to(last) * weight(last),
    if last == 0 { count * weight(0) } else { 0 },
  )
  if last > 0 { sum_shifts(shift, last, from, to, count, weight) }
}

proof fn image_shifts(plane: Plane, from: Point, to: Point, shift: Shift, k: Int) {
  require is_one_east(plane, from, to, shift), 0 <= k < plane.degree()

  claim shift.takes(plane.upright(from, k), plane.upright(to, k), 0)
  claim shift.takes(
    plane.doubled(from, :x, k),
    plane.doubled(to, :x, k),
    if k == 0 { 2 } else { 0 },
  )

  prove plane.step(0, k) == if k == 0 { 1 } else { 0 }

  sum_shifts(
    shift,
    plane.degree(),
    i => from.amount(i),
    i => to.amount(i),
    1,
    i => plane.step(0 - i, k),
  )
}

proof fn doubled_shifts(plane: Plane, from: Point, to: Point, shift: Shift, axis: Axis, k: Int) {
  require is_one_east(plane, from, to, shift), 0 <= k < plane.degree()

  claim shift.takes(
    plane.doubled(from, axis, k),
    plane.doubled(to, axis, k),
    if axis == :x and k == 0 { 2 } else { 0 },
  )

  if axis == :x {
    image_shifts(plane, from, to, shift, k)
    return
  }

  prove every i in 0..plane.degree() {
    shift.takes(plane.upright(from, i), plane.upright(to, i), 0)
  } by {
    image_shifts(plane, from, to, shift, i)
  }

  sum_shifts(
    shift,
    plane.degree(),
    i => plane.upright(from, i),
    i => plane.upright(to, i),
    0,
    i => plane.step(-plane.order() / 4 + i, k),
  )
}

proof fn zero_stays(shift: Shift, from: Int, to: Int) {
  require shift.is_positive(), shift.takes(from, to, 0)

  claim (from == 0) == (to == 0)
}

proof fn stays_rational(plane: Plane, from: Point, to: Point, shift: Shift, axis: Axis) {
  require is_one_east(plane, from, to, shift)

  claim plane.is_rational_along(from, axis) == plane.is_rational_along(to, axis)

  prove every k in 0..plane.degree() {
    (plane.upright(from, k) == 0) == (plane.upright(to, k) == 0)
  } by {
    image_shifts(plane, from, to, shift, k)
  }

  prove every k in 1..plane.degree() {
    (plane.doubled(from, axis, k) == 0) == (plane.doubled(to, axis, k) == 0)
  } by {
    doubled_shifts(plane, from, to, shift, axis, k)
    zero_stays(shift, plane.doubled(from, axis, k), plane.doubled(to, axis, k))
  }
}

proof fn coordinate_shifts(
  plane: Plane,
  from: Point,
  to: Point,
  shift: Shift,
  axis: Axis,
  a: Truth,
  b: Truth,
) {
  require is_one_east(plane, from, to, shift), a.cosines == b.cosines, a.sines == b.sines

  claim shift.takes(
    true_coordinate(from, axis, a),
    true_coordinate(to, axis, b),
    if axis == :x { a.cosine(0) } else { a.sine(0) },
  )

  same_terms(to.count(), k => to.amount(k) * a.cosine(k), k => to.amount(k) * b.cosine(k))
  same_terms(to.count(), k => to.amount(k) * a.sine(k), k => to.amount(k) * b.sine(k))
  sum_shifts(shift, plane.degree(), k => from.amount(k), k => to.amount(k), 1, k => a.cosine(k))
  sum_shifts(shift, plane.degree(), k => from.amount(k), k => to.amount(k), 1, k => a.sine(k))
}

proof fn irrational_index_shifts(
  plane: Plane,
  from: Point,
  to: Point,
  shift: Shift,
  axis: Axis,
  bits: Size,
  other_bits: Size,
  start: Int,
  end: Int,
) {
  require tables_agree(plane), is_one_east(plane, from, to, shift)
  require plane.table_gives_index(bits, from, axis, shift.first, shift.bottom, start)
  require plane.table_gives_index(other_bits, to, axis, shift.second, shift.bottom, end)

  spec count = if axis == :x { 1 } else { 0 }
  claim end == start + count

  prove every a: Truth {
    every b: Truth {
      if are_shared(plane, bits, other_bits, a, b) { end == start + count }
    }
  } by {
    coordinate_shifts(plane, from, to, shift, axis, a, b)
    floor_shifts(
      shift,
      true_coordinate(from, axis, a),
      true_coordinate(to, axis, b),
      count,
      a.cosine(0),
      start,
      end,
    )
  }
}

internal proof fn one_width_east(
  plane: Plane,
  from: Point,
  to: Point,
  shift: Shift,
  axis: Axis,
  start: Int,
  end: Int,
) {
  require tables_agree(plane), is_one_east(plane, from, to, shift)
  require plane.has_index(from, axis, shift.first, shift.bottom, start)
  require plane.has_index(to, axis, shift.second, shift.bottom, end)

  spec count = if axis == :x { 1 } else { 0 }
  claim end == start + count

  stays_rational(plane, from, to, shift, axis)
  if plane.is_rational_along(from, axis) {
    doubled_shifts(plane, from, to, shift, axis, 0)
    floor_shifts(
      shift,
      plane.doubled(from, axis, 0),
      plane.doubled(to, axis, 0),
      count,
      2,
      start,
      end,
    )
    return
  }

  prove every bits: Size {
    every other_bits: Size {
      if plane.table_gives_index(bits, from, axis, shift.first, shift.bottom, start)
          and plane.table_gives_index(other_bits, to, axis, shift.second, shift.bottom, end) {
        end == start + count
      }
    }
  } by {
    irrational_index_shifts(plane, from, to, shift, axis, bits, other_bits, start, end)
  }
}
