import big { Integer }
import cyclotomic { Plane, Point, Precedence }
import sim
import tasks
import ../helpers/hairs { small_negative, tiny }
import ../helpers/points { fraction, point_of }
import ../models/model { OrderChoice, Share, orders }

test "a point counts where its perpendicular meets the line" {
  plane = Plane(7)
  (origin, u) = (plane.origin(), List.filled_by(7, k => plane.unit(k)))
  expect plane.compare_along(origin, u[0], u[2], u[1]) == :before
  expect plane.compare_along(origin, u[0], u[1], u[6]) == :level
  expect plane.compare_along(origin, u[0], u[0], u[1]) == :after
  expect plane.compare_along(u[0], origin, u[2], u[1]) == :after
  expect plane.compare_along(u[0], u[0], u[2], u[1]) == :level
}

fn precedence_of(lead: Int) -> Precedence {
  if lead == 0 { :level } else if lead > 0 { :before } else { :after }
}

test "a step leads forward if it's less than a quarter turn from the direction" {
  plane = Plane(each(orders))
  (origin, order) = (plane.origin(), plane.order())
  for direction in 0..order {
    for turn in 0..order {
      expect plane.compare_along(
        origin,
        plane.unit(direction),
        origin,
        plane.unit(direction + turn),
      ) == precedence_of(order - 4 * min(turn, order - turn))
    }
  }
}

test "the order of two points agrees with the model" (choice: OrderChoice, shares: [Share; 4]) {
  plane = Plane(orders[choice])
  points = shares.map(share => point_of(plane, share))
  ratios = shares.map(share => share.ratio(plane.order()))
  lead = ratios[1].minus(ratios[0]).mirrored().times(ratios[3].minus(ratios[2])).signs().0
  expect plane.compare_along(points[0], points[1], points[2], points[3]) == precedence_of(lead)
}

test "a point a hair from level is in the right order, however fine the hair" {
  plane = Plane(each(7, 12, 23, 30))
  denominator = each(1, 6)
  (from, along) = (try fraction(plane, [3, -1, 2], denominator), plane.point([1, 2, 0, -1]))
  (to, p) = (from.add(along), try fraction(plane, [0, 5, 1], denominator))
  level = p.add(plane.rotate(along, 1)).sub(plane.rotate(along, -1))
  var hair = copy along
  for power in 0..150 {
    sign = if power % 2 == 0 { 1 } else { -1 }
    expect plane.compare_along(from, to, p, level.add(hair)) == precedence_of(sign)
    expect plane.compare_along(from, to, p, level.sub(hair)) == precedence_of(-sign)
    expect plane.compare_along(from, from.add(hair), p, level) == :level
    hair = plane.mul(hair, small_negative(plane))
  }
}

fn sorts_as_pairs_compare(plane: Plane, from: Point, to: Point, points: [Point]) -> Bool {
  var expected = copy points
  expected.sort_with((p, q) => plane.compare_along(from, to, p, q) == :before)
  plane.sorted_along(from, to, points) == expected
}

test "sorting keeps level points in the order that they had" {
  plane = Plane(7)
  u = List.filled_by(7, k => plane.unit(k))
  expect plane.sorted_along(plane.origin(), u[0], u) == [3, 4, 2, 5, 1, 6, 0].map(k => u[k])
  expect plane.sorted_along(u[0], plane.origin(), u) == [0, 1, 6, 2, 5, 3, 4].map(k => u[k])
  expect plane.sorted_along(u[0], u[0], u) == u
  expect plane.sorted_along(u[0], u[1], []).is_empty()
}

test "sorting agrees with comparing pairs" (
  choice: OrderChoice,
  from: Share,
  to: Share,
  shares: List<Share>,
) {
  plane = Plane(orders[choice])
  points = shares.map(share => point_of(plane, share))
  expect sorts_as_pairs_compare(plane, point_of(plane, from), point_of(plane, to), points)
}

// These pass from what the plane's own cosines can tell apart to what they can't.
test "sorting agrees with comparing pairs for points that are a hair apart, or along a hair" {
  plane = Plane(each(7, 12))
  (origin, along) = (plane.origin(), plane.point([1, 2, 0, 3]))
  shrink = each(small_negative(plane), try fraction(plane, [-2], 7))
  across = plane.rotate(along, 1).sub(plane.rotate(along, -1))
  middle = try fraction(plane, [3, -1, 2], 7)
  var hair = copy along
  for _ in 0..200 {
    points = [middle.add(hair), middle.add(across), middle, middle.sub(hair), middle.sub(across)]
    expect sorts_as_pairs_compare(plane, origin, along, points)
    expect sorts_as_pairs_compare(plane, origin, hair, points)
    hair = plane.mul(hair, shrink)
  }
}

test "a sort along a hair tells level points from those a far finer hair apart" {
  plane = Plane(7)
  (origin, u) = (plane.origin(), List.filled_by(7, k => plane.unit(k)))
  hair = tiny(plane, 8)
  p = u[1].add(plane.mul(hair, hair))
  points = [p, u[6], u[0], u[1], u[2]]
  expect plane.sorted_along(origin, hair, points) == [u[2], u[6], u[1], p, u[0]]
  expect plane.sorted_along(hair, origin, points) == [u[0], p, u[6], u[1], u[2]]
}

// A positive factor, which is tiny from order 7 on.
data Zoom { squarings: Squarings, halvings: Halvings }
type Squarings = Int where 1 <= it <= 8
type Halvings = Int where 0 <= it <= 1200

fn Zoom.factor(self, plane: Plane) -> Point? {
  hair = if plane.order() == 1 { plane.unit(0) } else { tiny(plane, @squarings) }
  plane.fraction(hair.coefficients(), Integer.from_int(1).shl(@halvings))
}

test "a sort is the same at any scale, along a direction of any length" (
  choice: OrderChoice,
  shares: [Share; 3],
  paths: List<[i8; 4]>,
  zooms: [Zoom; 2],
) {
  plane = Plane(orders[choice])
  [center, from, along] = shares.map(share => point_of(plane, share)) else panic("three points")
  (scale, length) = (try zooms[0].factor(plane), try zooms[1].factor(plane))

  // Each end comes twice, and has a third point that's level with it.
  across = plane.rotate(along, 1).sub(plane.rotate(along, -1))
  ends = paths.map(path => plane.point(path.map(amount => Int(amount))))
  pattern = ends + ends.map(end => end.add(across)) + ends
  var expected = copy pattern
  expected.sort_with((p, q) => plane.compare_along(plane.origin(), along, p, q) == :before)

  zoomed = pattern.map(point => center.add(plane.mul(point, scale)))
  expect plane.sorted_along(from, from.add(plane.mul(along, length)), zoomed)
    == expected.map(point => center.add(plane.mul(point, scale)))
}

test "another plane's points can't be put in order" {
  sim.allow_panics(2)
  (plane, stranger) = (Plane(12), Plane(5).unit(1))
  origin = plane.origin()
  expect tasks.isolated(() => plane.compare_along(origin, origin, stranger, stranger)) fails _
  expect tasks.isolated(() => plane.sorted_along(origin, origin, [stranger])) fails _
}
