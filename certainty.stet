// The terms in which `side`, `compare_along`, `position` and `cell` claim to be right. Nothing here
// is compiled.

part of cyclotomic

spec fn Plane.table_at(self, bits: Size) -> Table? {
  table_of(@relation.order, @relation.degree, bits)
}

spec fn Plane.has_table(self, table: Table) -> Bool { identical(@table_at(table.bits), table) }

// A coordinate of the point's numerator, over the truth's denominator.
spec fn true_coordinate(point: Point, axis: Axis, truth: Truth) -> Int {
  match axis {
    :x => sum_below(point.count(), k => point.amount(k) * truth.cosine(k))
    :y => sum_below(point.count(), k => point.amount(k) * truth.sine(k))
  }
}

// A point has no y if it's its own image in the x axis, and no x if it's that image's opposite.
spec fn Plane.is_zero_along(self, point: Point, axis: Axis) -> Bool {
  match axis {
    :x => every k in 0..@degree() { point.amount(k) == -@mirrored(point, 0, k) }
    :y => every k in 0..@degree() { point.amount(k) == @mirrored(point, 0, k) }
  }
}

// If the table of this many bits is right, then `value` is the coordinate times 2^bits, with a
// relative error under 2^-good_bits.
spec fn Plane.is_good_to(
  self,
  point: Point,
  axis: Axis,
  value: Int,
  bits: Size,
  good_bits: Int,
) -> Bool {
  @table_at(bits) is some(table) and every truth: Truth {
    if table.allows(truth) {
      size_of(true_coordinate(point, axis, truth) - truth.denominator * value)
          * big.power(2, good_bits)
        < truth.denominator * size_of(value)
    }
  }
}

// The float is 0.0 for a coordinate of 0, and otherwise is rounded from 55 good bits, over the
// denominator.
spec fn Plane.rounds_to(self, point: Point, denominator: Integer, axis: Axis, float: F64?) -> Bool {
  if @is_zero_along(point, axis) { return float is some(zero) and identical(zero, 0.0) }
  any bits: Size {
    any value: Integer {
      @is_good_to(point, axis, value.value(), bits, 55)
        and identical(float, nearest_float(value, denominator, bits))
    }
  }
}

// The cross product of two vectors, which is positive if `b` is to the left of `a`.
spec fn true_cross(a: Point, b: Point, truth: Truth) -> Int {
  true_coordinate(a, :x, truth) * true_coordinate(b, :y, truth)
    - true_coordinate(a, :y, truth) * true_coordinate(b, :x, truth)
}

// Some table leaves no doubt that the cross product has this sign, whether that's worked out from
// the vectors' coordinates or as the height of one exact point.
spec fn Plane.turns(self, a: Point, b: Point, sign: Int) -> Bool {
  @cross_has_sign(a, b, sign)
    or any bits: Size { @coordinate_has_sign(@leveled(a, b), :y, bits, sign) }
}

spec fn Plane.cross_has_sign(self, a: Point, b: Point, sign: Int) -> Bool {
  @table_at(rough.bits) is some(table) and every truth: Truth {
    if table.allows(truth) { sign * true_cross(a, b, truth) > 0 }
  }
}

spec fn Plane.coordinate_has_sign(self, point: Point, axis: Axis, bits: Size, sign: Int) -> Bool {
  @table_at(bits) is some(table) and every truth: Truth {
    if table.allows(truth) { sign * true_coordinate(point, axis, truth) > 0 }
  }
}

// The dot product of two vectors, which is positive if `b` leads forward along `a`. Each may be
// measured by a table of its own.
spec fn true_dot(a: Point, a_truth: Truth, b: Point, b_truth: Truth) -> Int {
  true_coordinate(a, :x, a_truth) * true_coordinate(b, :x, b_truth)
    + true_coordinate(a, :y, a_truth) * true_coordinate(b, :y, b_truth)
}

// Some tables leave no doubt that the dot product has this sign, whether that's worked out from the
// vectors' coordinates or as the x of one exact point.
spec fn Plane.leads(self, a: Point, b: Point, sign: Int) -> Bool {
  (any a_bits: Size {
    any b_bits: Size { @dot_has_sign(a, a_bits, b, b_bits, sign) }
  }) or any bits: Size { @coordinate_has_sign(@leveled(a, b), :x, bits, sign) }
}

spec fn Plane.dot_has_sign(
  self,
  a: Point,
  a_bits: Size,
  b: Point,
  b_bits: Size,
  sign: Int,
) -> Bool {
  @table_at(a_bits) is some(a_table)
    and @table_at(b_bits) is some(b_table)
    and every a_truth: Truth {
      every b_truth: Truth {
        if a_table.allows(a_truth) and b_table.allows(b_truth) {
          sign * true_dot(a, a_truth, b, b_truth) > 0
        }
      }
    }
}

// The answer is right for two points, if `apart` leads from the first to the second.
spec fn Plane.is_precedence(self, along: Point, apart: Point, answer: Precedence) -> Bool {
  match answer {
    :before => @leads(along, apart, 1)
    :after => @leads(along, apart, -1)
    :level => @is_zero_along(@leveled(along, apart), :x)
  }
}

// Coefficient k of the point on the x axis that's twice the coordinate. For a y other than 0, that
// takes a plane with a quarter turn.
spec fn Plane.doubled(self, point: Point, axis: Axis, k: Int) -> Int {
  match axis {
    :x => point.amount(k) + @mirrored(point, 0, k)
    :y => sum_below(point.count(), i => @upright(point, i) * @step(-@order() / 4 + i, k))
  }
}

// Coefficient k of the vector to a point from its image in the x axis.
spec fn Plane.upright(self, point: Point, k: Int) -> Int {
  point.amount(k) - @mirrored(point, 0, k)
}

spec fn Plane.is_rational_along(self, point: Point, axis: Axis) -> Bool {
  (axis == :x or @order() % 4 == 0 or @is_zero_along(point, :y))
    and every k in 1..@degree() { @doubled(point, axis, k) == 0 }
}

// `floor` is `top / bottom`, rounded down.
spec fn is_floor(floor: Int, top: Int, bottom: Int) -> Bool {
  floor * bottom <= top < (floor + 1) * bottom
}

// The coordinate is at least `index` widths of `top / bottom`, and less than one more. That's exact
// if it's rational, and otherwise some table leaves no doubt of it.
spec fn Plane.has_index(self, point: Point, axis: Axis, top: Int, bottom: Int, index: Int) -> Bool {
  if @is_rational_along(point, axis) {
    return is_floor(index, @doubled(point, axis, 0) * bottom, 2 * top)
  }

  any bits: Size { @table_gives_index(bits, point, axis, top, bottom, index) }
}

spec fn Plane.table_gives_index(
  self,
  bits: Size,
  point: Point,
  axis: Axis,
  top: Int,
  bottom: Int,
  index: Int,
) -> Bool {
  @table_at(bits) is some(table) and every truth: Truth {
    if table.allows(truth) {
      is_floor(
        index,
        true_coordinate(point, axis, truth) * bottom,
        truth.denominator * big.power(2, bits) * top,
      )
    }
  }
}

// Any two tables allow the same cosines and sines, with direction 0 at (1, 0). That's so if each is
// within one unit of the real ones.
internal spec fn tables_agree(plane: Plane) -> Bool {
  every bits: Size {
    every other_bits: Size {
      if plane.table_at(bits) is not none and plane.table_at(other_bits) is not none {
        any a: Truth {
          any b: Truth { are_shared(plane, bits, other_bits, a, b) }
        }
      }
    }
  }
}

// The two truths are the same values, each scaled for its own table.
spec fn are_shared(plane: Plane, bits: Size, other_bits: Size, a: Truth, b: Truth) -> Bool {
  a.cosines == b.cosines
    and a.sines == b.sines
    and plane.may_be_true(bits, a)
    and plane.may_be_true(other_bits, b)
}

spec fn Plane.may_be_true(self, bits: Size, truth: Truth) -> Bool {
  @table_at(bits) is some(table)
    and table.allows(truth)
    and truth.cosine(0) == truth.denominator * big.power(2, bits)
    and truth.sine(0) == 0
}
