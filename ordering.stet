// The order of points along a line.

part of cyclotomic

pub type Precedence = before | level | after

// Returns whether `p` comes before or after `q`, for someone who goes from `from` toward `to`. Each
// counts where its perpendicular meets that line. If `from == to`, all points are level.
pub fn Plane.compare_along(self, from: Point, to: Point, p: Point, q: Point) -> Precedence {
  require from.order == @order(), to.order == @order(), p.order == @order(), q.order == @order()

  claim @is_precedence(from.heading_to(to), p.heading_to(q), result)

  (along, apart) = (from.heading_to(to), p.heading_to(q))
  if @locate(along) is some(a) and @locate(apart) is some(b) {
    // A vector points forward if a quarter turn leaves it pointing left.
    if rough.is_left_turn(a, b.quarter_turned()) is some(is_forward) {
      return if is_forward { :before } else { :after }
    }
  }

  turned = @leveled(along, apart)
  (lead, _bits) = @coordinate(turned, :x, good_bits: 0) else return :level
  if lead.sign() > 0 { :before } else { :after }
}
