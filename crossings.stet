// Where lines and segments meet.

part of cyclotomic

// `parallel` lines are apart, and `no_line` means that a pair of points was one point twice.
pub type LineMeeting = crossing(Point) | parallel | same_line | no_line

// Returns how the endless line through `a` and `b` meets the one through `c` and `d`.
pub fn Plane.meet_lines(self, a: Point, b: Point, c: Point, d: Point) -> LineMeeting {
  require a.order == @order(), b.order == @order(), c.order == @order(), d.order == @order()

  claim (result is :no_line) == (a == b or c == d)
  claim if result is :crossing(point) { point.order == @order() }

  if a == b or c == d { return :no_line }
  (first, second) = (a.heading_to(b), c.heading_to(d))

  // The second line is `gap` away from `a`, and each step along `first` closes that by `rate`.
  (gap, rate) = (@scaled_cross(second, c.sub(a)), @scaled_cross(second, first))

  // This is a + first * gap / rate. Dividing makes the numbers long, so it comes last.
  if @div(@mul(a, rate).add(@mul(first, gap)), rate) is some(point) { return :crossing(point) }
  if gap.is_origin() { :same_line } else { :parallel }
}

// Returns the cross product of two vectors, times -4 sin(one step), as a point on the x axis. There
// it's its own mirror image, which halves the conjugates that it takes to divide by it. The sine is
// only 0 in orders 1 and 2, where every cross product is too.
fn Plane.scaled_cross(self, a: Point, b: Point) -> Point {
  turned = @leveled(a, b)
  upright = turned.sub(@reflect(turned, 0))
  @rotate(upright, 1).sub(@rotate(upright, -1))
}

// A stretch has two different ends, in the order in which the first segment passes them.
pub type SegmentMeeting = nothing | point(Point) | stretch(Point, Point)

// Returns what the segment from `a` to `b` shares with the one from `c` to `d`, ends included. A
// segment whose ends are equal is that one point.
pub fn Plane.meet_segments(self, a: Point, b: Point, c: Point, d: Point) -> SegmentMeeting {
  require a.order == @order(), b.order == @order(), c.order == @order(), d.order == @order()

  claim if result is :stretch(start, end) {
    [a, b, c, d].has(start)
      and [a, b, c, d].has(end)
      and @compare_along(a, b, start, end) == :before
  }

  (side_c, side_d) = (@side(a, b, c), @side(a, b, d))
  if side_c == side_d and side_c != :collinear { return :nothing }
  (side_a, side_b) = (@side(c, d, a), @side(c, d, b))
  if side_a == side_b and side_a != :collinear { return :nothing }
  if side_a == side_b { return @overlap(a, b, c, d) }

  // The segments share one point. If it's an end, that saves a division.
  if side_a == :collinear { return :point(a) }
  if side_b == :collinear { return :point(b) }
  if side_c == :collinear { return :point(c) }
  if side_d == :collinear { return :point(d) }
  :crossing(point) = @meet_lines(a, b, c, d) else panic("a line that changes sides crosses")
  :point(point)
}

// The same, for four points that are on one line.
fn Plane.overlap(self, a: Point, b: Point, c: Point, d: Point) -> SegmentMeeting {
  // A single point is outside a segment if both ends are the same way from it.
  if a == b {
    return if @compare_along(a, c, a, d) == :before { :nothing } else { :point(a) }
  }

  (near, far) = if @compare_along(a, b, c, d) == :after { (d, c) } else { (c, d) }
  start = if @compare_along(a, b, a, near) == :before { near } else { a }
  end = if @compare_along(a, b, far, b) == :before { far } else { b }
  match @compare_along(a, b, start, end) {
    :before => :stretch(start, end)
    :level => :point(start)
    :after => :nothing
  }
}
