import big { Integer }
import cyclotomic { Plane, Precedence }
import sim
import tasks
import ./fractions { fraction, point_of }
import ./model { OrderChoice, Share, orders }
import ./sides { small_negative }

test "a point counts where its perpendicular meets the line" {
  plane = Plane(7)
  (origin, u) = (plane.origin(), List.filled_by(7, k => plane.unit(k)))
  expect plane.compare_along(origin, u[0], u[2], u[1]) == :before
  expect plane.compare_along(origin, u[0], u[1], u[6]) == :level
  expect plane.compare_along(origin, u[0], u[0], u[1]) == :after
  expect plane.compare_along(u[0], origin, u[2], u[1]) == :after
  expect plane.compare_along(u[0], u[0], u[2], u[1]) == :level
}

fn precedence_of(lead: Int) -> Precedence {
  if lead == 0 { :level } else if lead > 0 { :before } else { :after }
}

test "a step leads forward if it's less than a quarter turn from the direction" {
  plane = Plane(each(orders))
  (origin, order) = (plane.origin(), plane.order())
  for direction in 0..order {
    for turn in 0..order {
      expect plane.compare_along(
        origin,
        plane.unit(direction),
        origin,
        plane.unit(direction + turn),
      ) == precedence_of(order - 4 * min(turn, order - turn))
    }
  }
}

test "the order of two points agrees with the model" (choice: OrderChoice, shares: [Share; 4]) {
  plane = Plane(orders[choice])
  points = shares.map(share => point_of(plane, share))
  ratios = shares.map(share => share.ratio(plane.order()))
  lead = ratios[1].minus(ratios[0]).mirrored().times(ratios[3].minus(ratios[2])).signs().0
  expect plane.compare_along(points[0], points[1], points[2], points[3]) == precedence_of(lead)
}

test "a point a hair from level is in the right order, however fine the hair" {
  plane = Plane(each(7, 12, 23, 30))
  denominator = each(1, 6)
  (from, along) = (try fraction(plane, [3, -1, 2], denominator), plane.point([1, 2, 0, -1]))
  (to, p) = (from.add(along), try fraction(plane, [0, 5, 1], denominator))
  level = p.add(plane.rotate(along, 1)).sub(plane.rotate(along, -1))
  var hair = copy along
  for power in 0..150 {
    sign = if power % 2 == 0 { 1 } else { -1 }
    expect plane.compare_along(from, to, p, level.add(hair)) == precedence_of(sign)
    expect plane.compare_along(from, to, p, level.sub(hair)) == precedence_of(-sign)
    expect plane.compare_along(from, from.add(hair), p, level) == :level
    hair = plane.mul(hair, small_negative(plane))
  }
}

test "another plane's points can't be put in order" {
  sim.allow_panics(1)
  (plane, stranger) = (Plane(12), Plane(5).unit(1))
  origin = plane.origin()
  expect tasks.isolated(() => plane.compare_along(origin, origin, stranger, stranger)) fails _
}
