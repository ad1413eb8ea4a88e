// The order of points along a line.

part of cyclotomic

pub type Precedence = before | level | after

// Returns whether `p` comes before or after `q`, for someone who goes from `from` toward `to`. Each
// counts where its perpendicular meets that line. If `from == to`, all points are level.
pub fn Plane.compare_along(self, from: Point, to: Point, p: Point, q: Point) -> Precedence {
  require from.order == @order(), to.order == @order(), p.order == @order(), q.order == @order()

  claim @is_precedence(from.heading_to(to), p.heading_to(q), result)

  (along, apart) = (from.heading_to(to), p.heading_to(q))
  if @locate(along) is some(a) and @locate(apart) is some(b) {
    // A vector points forward if a quarter turn leaves it pointing left.
    if rough.is_left_turn(a, b.quarter_turned()) is some(is_forward) {
      proof first_look_is_right(self, along, apart, a, b)
      return if is_forward { :before } else { :after }
    }
  }

  turned = @leveled(along, apart)
  (lead, _bits) = @coordinate(turned, :x, good_bits: 0) else return :level
  proof good_value_has_true_sign(self, turned, :x, lead.value(), _bits)
  if lead.sign() > 0 { :before } else { :after }
}

// Returns the points in the order that `compare_along` gives. Level ones stay in the order that
// they had. This measures each point once, so it's far faster than comparing fractions pair by
// pair.
pub fn Plane.sorted_along(self, from: Point, to: Point, points: [Point]) -> List<Point> {
  require from.order == @order(), to.order == @order(), points.all(point => point.order == @order())

  along = from.heading_to(to)
  (x, y) = (estimate_along(:x, along, @table), estimate_along(:y, along, @table))
  brackets = points.map(point => @bracket(x, y, point))
  var ranking = List.filled_by(points.size, at => at)
  ranking.sort_with(
    (i, j) => @compare_bracketed(from, to, points[i], points[j], brackets[i], brackets[j])
      == :before
  )
  ranking.map(at => points[at])
}

// Bounds on a point's dot product with a direction, in fixed point. It's at least `low`, and less
// than `high + 1`.
data Bracket { low: Integer, high: Integer }

fn Plane.bracket(self, along_x: Estimate, along_y: Estimate, point: Point) -> Bracket {
  (x, y) = (estimate_along(:x, point, @table), estimate_along(:y, point, @table))
  (dot, denominator) = (along_x.mul(x).add(along_y.mul(y)), point.denominator())
  Bracket {
    low: floor_div(dot.value.sub(dot.error), denominator),
    high: floor_div(dot.value.add(dot.error), denominator),
  }
}

fn floor_div(number: Integer, denominator: Integer) -> Integer {
  (number.div_rem_floor(denominator) else panic("a denominator isn't 0")).quotient
}

fn Plane.compare_bracketed(
  self,
  from: Point,
  to: Point,
  p: Point,
  q: Point,
  around_p: Bracket,
  around_q: Bracket,
) -> Precedence {
  if around_p.high.compare(around_q.low) < 0 { return :before }
  if around_q.high.compare(around_p.low) < 0 { return :after }
  @compare_along(from, to, p, q)
}
