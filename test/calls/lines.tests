import big { Integer }
import cyclotomic { Plane }
import sim
import tasks
import ../helpers/hairs { small_negative }
import ../helpers/points { fraction, is_at, point_of }
import ../models/model { OrderChoice, Ratio, Share, orders }

test "two diagonals of a dodecagon cross between the whole points" {
  plane = Plane(12)
  u = List.filled_by(12, k => plane.unit(k))
  :crossing(point) = plane.meet_lines(u[0], u[2], u[1], u[7]) else panic("they cross")
  expect "{point}" == "[1, 0, 1, 0] / 2 in 12 directions"
  expect plane.side(u[0], u[2], point) == :collinear
  expect plane.side(u[1], u[7], point) == :collinear
}

test "lines that don't cross say why" {
  plane = Plane(12)
  u = List.filled_by(12, k => plane.unit(k))
  expect plane.meet_lines(u[0], u[1], u[6], u[7]) == :parallel
  expect plane.meet_lines(u[0], u[6], plane.origin(), plane.point([5])) == :same_line
  expect plane.meet_lines(u[0], u[0], u[1], u[7]) == :no_line
  expect plane.meet_lines(u[1], u[7], u[0], u[0]) == :no_line
  expect plane.meet_lines(u[0], u[0], u[0], u[0]) == :no_line
}

test "a plane of one or two directions has only one line" {
  plane = Plane(each(1, 2))
  (a, b, c) = (plane.point([1]), plane.point([2]), try fraction(plane, [7], 2))
  expect plane.meet_lines(plane.origin(), a, b, c) == :same_line
}

test "lines that are nearly parallel cross, however far away" {
  plane = Plane(7)
  (origin, east, start) = (plane.origin(), plane.unit(0), plane.unit(1))
  far = plane.big_point([Integer.from_int(10).pow(400)])
  tilt = try plane.div(start, far)
  expect plane.side(origin, east, tilt) == :left
  expect plane.meet_lines(origin, east, start, start.add(east).sub(tilt)) == :crossing(far)
  expect plane.position(far) is none
}

// Returns the cross product, times 2i.
fn cross(a: Ratio, b: Ratio) -> Ratio {
  turned = a.mirrored().times(b)
  turned.minus(turned.mirrored())
}

test "lines meet as the model's do" (choice: OrderChoice, shares: [Share; 4]) {
  plane = Plane(orders[choice])
  ends = shares.map(share => point_of(plane, share))
  [a, b, c, d] = shares.map(share => share.ratio(plane.order())) else panic("four ratios")
  (first, second) = (b.minus(a), d.minus(c))
  meeting = plane.meet_lines(ends[0], ends[1], ends[2], ends[3])
  expect meeting == plane.meet_lines(ends[3], ends[2], ends[0], ends[1])
  if first.top.is_closed() or second.top.is_closed() {
    expect meeting == :no_line
  } else if cross(first, second).top.is_closed() {
    expect meeting == if cross(first, d.minus(a)).top.is_closed() { :same_line } else { :parallel }
  } else {
    :crossing(point) = meeting else panic("they cross")

    // This is Cramer's rule.
    top = second.times(cross(first, a)).minus(first.times(cross(second, c)))
    expect is_at(plane, point, top.over(cross(first, second)))
    expect plane.side(ends[0], ends[1], point) == :collinear
    expect plane.side(ends[2], ends[3], point) == :collinear
  }
}

test "lines that are drawn through a point cross there, in its one stored form" (
  share: Share,
  turn: u8,
) {
  plane = Plane(3 + turn % 28)
  point = point_of(plane, share)
  (first, second) = (plane.point([5, 1]), plane.rotate(plane.point([5, 1]), 1))
  expect plane.meet_lines(
    point.sub(first),
    point.add(first),
    point.add(second),
    point.add(second.scale(3)),
  ) == :crossing(point)
}

test "a hair tells the same line from a parallel one, and from one that crosses it" {
  plane = Plane(each(7, 12, 13, 30))
  (a, along) = (try fraction(plane, [3, -1, 2], 5), plane.point([1, 2, 0, -1]))
  (b, c, d) = (a.add(along), a.add(along.scale(2)), a.sub(along))
  var hair = plane.rotate(along, 1)
  expect plane.meet_lines(a, b, c, d) == :same_line
  for _ in 0..100 {
    expect plane.meet_lines(a, b, c.add(hair), d.add(hair)) == :parallel
    expect plane.meet_lines(a, b, c.add(hair), d) == :crossing(d)
    hair = plane.mul(hair, small_negative(plane))
  }
}

test "another plane's points make no line, but a panic" {
  sim.allow_panics(1)
  (plane, stranger) = (Plane(12), Plane(5).unit(1))
  expect tasks.isolated(
    () => plane.meet_lines(plane.origin(), plane.unit(0), stranger, stranger)
  ) fails _
}
