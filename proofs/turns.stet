// Why one rotation after another is a rotation by their sum.

part of cyclotomic

internal proof fn whole_turn_changes_nothing(plane: Plane, point: Point, steps: Int) {
  require point.order == plane.order()

  claim if steps.floor_mod(plane.order()) == 0 {
    every k in 0..plane.degree() { point.amount(k) == plane.turned(point, steps, k) }
  }

  if steps.floor_mod(plane.order()) != 0 { return }
  prove every k in 0..plane.degree() { point.amount(k) == plane.turned(point, steps, k) } by {
    prove every i in 0..plane.degree() {
      plane.step(steps + i, k) == if i == k { 1 } else { 0 }
    }

    only_term(plane.degree(), k, i => point.amount(i) * plane.step(steps + i, k))
  }
}

proof fn closed_turn_follows_on(plane: Plane, last: Point) {
  require last.order == plane.order()
  require every k in 0..plane.degree() { last.amount(k) == plane.step(-1, k) }
  require every k in 0..plane.degree() { plane.turned(last, 1, k) == plane.step(0, k) }

  claim steps_follow_on(plane)

  prove follows_on(plane, -1)
  prove every direction in 0..plane.order() { follows_on(plane, direction) } by {
    prove every k in 0..plane.degree() {
      plane.relation.turned_step(direction, 1, k) == plane.step(direction + 1, k)
    } by {
      relation.last_step_settles_all(plane.relation, direction, k)
    }
  }
}

proof fn any_step_turns_by_one(plane: Plane, direction: Int, k: Int) {
  require steps_follow_on(plane), 0 <= k < plane.degree()

  claim plane.relation.turned_step(direction, 1, k) == plane.step(direction + 1, k)

  within = direction.floor_mod(plane.order())
  prove follows_on(plane, within)
  prove every i in 0..plane.degree() { plane.step(within, i) == plane.step(direction, i) }

  plane.steps_repeat(direction, 1, k)
}

proof fn any_step_turns_forward(plane: Plane, direction: Int, steps: Int, k: Int) {
  require steps_follow_on(plane), steps >= 0, 0 <= k < plane.degree()
  decreases steps

  claim plane.relation.turned_step(direction, steps, k) == plane.step(direction + steps, k)

  degree = plane.degree()
  if steps == 0 {
    prove every i in 0..degree {
      plane.step(steps + i, k) == if i == k { 1 } else { 0 }
    }

    only_term(degree, k, i => plane.step(direction, i) * plane.step(steps + i, k))
    return
  }

  fewer = steps - 1
  prove every j in 0..degree {
    plane.relation.turned_step(direction, fewer, j) == plane.step(direction + fewer, j)
  } by {
    any_step_turns_forward(plane, direction, fewer, j)
  }

  prove every i in 0..degree {
    plane.relation.turned_step(fewer + i, 1, k) == plane.step(steps + i, k)
  } by {
    // This is where the steps have to follow on.
    any_step_turns_by_one(plane, fewer + i, k)
  }

  regroup(
    degree,
    i => plane.step(direction, i),
    (i, j) => plane.step(fewer + i, j),
    j => plane.step(1 + j, k),
    j => plane.step(direction + fewer, j),
    i => plane.step(steps + i, k),
  )
  any_step_turns_by_one(plane, direction + fewer, k)
}

proof fn any_step_turns(plane: Plane, direction: Int, steps: Int, k: Int) {
  require steps_follow_on(plane), 0 <= k < plane.degree()

  claim plane.relation.turned_step(direction, steps, k) == plane.step(direction + steps, k)

  within = steps.floor_mod(plane.order())
  any_step_turns_forward(plane, direction, within, k)
  prove every i in 0..plane.degree() { plane.step(within + i, k) == plane.step(steps + i, k) } by {
    plane.steps_repeat(steps, i, k)
  }

  plane.steps_repeat(steps, direction, k)
}

proof fn turned_twice(plane: Plane, start: Point, first: Int, second: Int, k: Int) {
  require steps_follow_on(plane), start.order == plane.order(), 0 <= k < plane.degree()

  claim sum_below(plane.degree(), j => plane.turned(start, first, j) * plane.step(second + j, k))
    == plane.turned(start, first + second, k)

  prove every i in 0..plane.degree() {
    plane.relation.turned_step(first + i, second, k) == plane.step(first + second + i, k)
  } by {
    any_step_turns(plane, first + i, second, k)
  }

  regroup(
    plane.degree(),
    i => start.amount(i),
    (i, j) => plane.step(first + i, j),
    j => plane.step(second + j, k),
    j => plane.turned(start, first, j),
    i => plane.step(first + second + i, k),
  )
}

internal proof fn turns_add_up(
  plane: Plane,
  start: Point,
  first: Int,
  middle: Point,
  second: Int,
  end: Point,
) {
  require start.order == plane.order(), middle.order == plane.order()
  require is_turned(plane, middle, second, end)

  claim if steps_follow_on(plane) and is_turned(plane, start, first, middle) {
    is_turned(plane, start, first + second, end)
  }

  if not (steps_follow_on(plane) and is_turned(plane, start, first, middle)) { return }
  prove every k in 0..plane.degree() {
    end.has_ratio(k, plane.turned(start, first + second, k), start.denominator_value())
  } by {
    turned_twice(plane, start, first, second, k)
    in_proportion(
      plane.degree(),
      j => middle.amount(j),
      start.denominator_value(),
      j => plane.turned(start, first, j),
      middle.denominator_value(),
      j => plane.step(second + j, k),
    )
    prove middle.has_ratio(k, plane.turned(start, first, k), start.denominator_value())
  }
}

// Multiplying an arm by the chord of a unit circle's turn gives the chord of its own.
proof fn chord_scales(plane: Plane, unit_chord: Point, steps: Int, arm: Point, k: Int) {
  require steps_follow_on(plane), unit_chord.order == plane.order(), arm.order == plane.order()
  require every i in 0..plane.degree() {
    unit_chord.amount(i) == plane.step(steps, i) - plane.step(0, i)
  }

  require 0 <= k < plane.degree()

  claim plane.product(unit_chord, arm, k) == plane.turned(arm, steps, k) - arm.amount(k)

  degree = plane.degree()
  prove every j in 0..degree {
    plane.turned(unit_chord, j, k) == plane.step(steps + j, k) - plane.step(j, k)
  } by {
    any_step_turns(plane, steps, j, k)
    any_step_turns(plane, 0, j, k)
    prove plane.turned(unit_chord, j, k)
        == plane.relation.turned_step(steps, j, k) - plane.relation.turned_step(0, j, k) by {
      weighted_sums_add(
        degree,
        i => unit_chord.amount(i),
        i => plane.relation.step(steps, i),
        -1,
        i => plane.relation.step(0, i),
        i => plane.relation.step(j + i, k),
      )
    }
  }

  products_commute(plane, unit_chord, arm)
  whole_turn_changes_nothing(plane, arm, 0)
  same_terms(
    degree,
    j => arm.amount(j) * plane.turned(unit_chord, j, k),
    j => arm.amount(j) * plane.step(steps + j, k) + -1 * (arm.amount(j) * plane.step(0 + j, k)),
  )
}

// point + (turned arm - arm) = center + turned arm.
proof fn chord_ends_turn(
  center: Point,
  point: Point,
  arm: Point,
  chord: Point,
  end: Point,
  k: Int,
  turned: Int,
) {
  spec arm_top =
    point.amount(k) * center.denominator_value() - center.amount(k) * point.denominator_value()

  require center.denominator_value() > 1,
    arm.has_ratio(k, arm_top, point.denominator_value() * center.denominator_value())
  require chord.has_ratio(k, turned - arm.amount(k), arm.denominator_value())
  require is_offset(end, point, k, chord.amount(k), chord.denominator_value())

  claim is_offset(end, center, k, turned, arm.denominator_value())

  from_point =
    point.amount(k) * arm.denominator_value() + (turned - arm.amount(k)) * point.denominator_value()
  from_center = center.amount(k) * arm.denominator_value() + turned * center.denominator_value()
  end.has_equal_ratio(
    k,
    from_point,
    point.denominator_value() * arm.denominator_value(),
    from_center,
    center.denominator_value() * arm.denominator_value(),
  )
}
