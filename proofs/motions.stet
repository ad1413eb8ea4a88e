// Why the sums that the code works out are the ones that a plane's claims name.

part of cyclotomic

proof fn whole_turns_drop_out(plane: Plane, point: Point, steps: Int) {
  spec turn = steps.floor_mod(plane.order())
  claim every k in 0..plane.degree() {
    plane.turned(point, turn, k) == plane.turned(point, steps, k)
  } by {
    prove every i in 0..point.count() { plane.step(turn + i, k) == plane.step(steps + i, k) } by {
      relation.steps_repeat(plane.relation, steps, i, k)
    }

    same_terms(
      point.count(),
      i => point.amount(i) * plane.step(turn + i, k),
      i => point.amount(i) * plane.step(steps + i, k),
    )
  }

  claim every k in 0..plane.degree() {
    plane.mirrored(point, turn, k) == plane.mirrored(point, steps, k)
  } by {
    prove every i in 0..point.count() { plane.step(turn - i, k) == plane.step(steps - i, k) } by {
      relation.steps_repeat(plane.relation, steps, -i, k)
    }

    same_terms(
      point.count(),
      i => point.amount(i) * plane.step(turn - i, k),
      i => point.amount(i) * plane.step(steps - i, k),
    )
  }
}

spec fn has_lanes(point: Point, lanes: Lanes) -> Bool {
  point.count() <= lane_count
    and (every i in 0..point.count() { lane_at(lanes, i) == point.amount(i) })
    and every i in point.count()..lane_count { lane_at(lanes, i) == 0 }
}

proof fn sum_of_lanes(point: Point, lanes: Lanes, weight: fn(Int) -> Int) {
  require has_lanes(point, lanes)

  claim sum_below(lane_count, i => lane_at(lanes, i) * weight(i))
    == sum_below(point.count(), i => point.amount(i) * weight(i))

  zeros_add_nothing(point.count(), lane_count, i => lane_at(lanes, i) * weight(i))
  same_terms(point.count(), i => lane_at(lanes, i) * weight(i), i => point.amount(i) * weight(i))
}

proof fn spare_lanes_add_nothing(plane: Plane, point: Point, lanes: Lanes, turn: Int) {
  require has_lanes(point, lanes)

  claim every k in 0..plane.degree() {
    sum_below(lane_count, i => lane_at(lanes, i) * plane.step(turn + i, k))
      == plane.turned(point, turn, k)
  } by {
    sum_of_lanes(point, lanes, i => plane.step(turn + i, k))
  }

  claim every k in 0..plane.degree() {
    sum_below(lane_count, i => lane_at(lanes, i) * plane.step(turn - i, k))
      == plane.mirrored(point, turn, k)
  } by {
    sum_of_lanes(point, lanes, i => plane.step(turn - i, k))
  }
}
