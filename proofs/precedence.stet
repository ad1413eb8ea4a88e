// Why the shortcuts that put points in order give the sign of their dot product.

part of cyclotomic

proof fn first_look_is_right(
  plane: Plane,
  along: Point,
  apart: Point,
  a: rough.Vector,
  b: rough.Vector,
) {
  spec table = plane.word_table.table

  require holds(a, table, along), holds(b, table, apart)

  claim if rough.is_left_turn(a, b.quarter_turned()) is some(is_forward) {
    plane.dot_has_sign(along, apart, rough.bits, if is_forward { 1 } else { -1 })
  }

  if rough.is_left_turn(a, b.quarter_turned()) is some(is_forward) {
    prove every truth: Truth {
      if table.allows(truth) {
        if is_forward {
          true_dot(along, apart, truth) > 0
        } else {
          true_dot(along, apart, truth) < 0
        }
      }
    } by {
      (ax, ay) = (true_coordinate(along, :x, truth), true_coordinate(along, :y, truth))
      (bx, by) = (true_coordinate(apart, :x, truth), true_coordinate(apart, :y, truth))
      rough.answer_holds_within_errors(a, b.quarter_turned(), ax, ay, -by, bx, truth.denominator)
    }
  }
}
