// Where lines and segments meet.

part of cyclotomic

// `parallel` lines are apart, and `no_line` means that a pair of points was one point twice.
pub type LineMeeting = crossing(Point) | parallel | same_line | no_line

// Returns how the endless line through `a` and `b` meets the one through `c` and `d`.
pub fn Plane.meet_lines(self, a: Point, b: Point, c: Point, d: Point) -> LineMeeting {
  require a.order == @order(), b.order == @order(), c.order == @order(), d.order == @order()

  claim (result is :no_line) == (a == b or c == d)
  claim if result is :crossing(point) { point.order == @order() }

  if a == b or c == d { return :no_line }
  (first, second) = (a.heading_to(b), c.heading_to(d))

  // The second line is `gap` away from `a`, and each step along `first` closes that by `rate`.
  (gap, rate) = (@scaled_cross(second, c.sub(a)), @scaled_cross(second, first))

  // This is a + first * gap / rate. Dividing makes the numbers long, so it comes last.
  if @div(@mul(a, rate).add(@mul(first, gap)), rate) is some(point) { return :crossing(point) }
  if gap.is_origin() { :same_line } else { :parallel }
}

// Returns the cross product of two vectors, times -4 sin(one step), as a point on the x axis. There
// it's its own mirror image, which halves the conjugates that it takes to divide by it. The sine is
// only 0 in orders 1 and 2, where every cross product is too.
fn Plane.scaled_cross(self, a: Point, b: Point) -> Point {
  turned = @leveled(a, b)
  upright = turned.sub(@reflect(turned, 0))
  @rotate(upright, 1).sub(@rotate(upright, -1))
}
