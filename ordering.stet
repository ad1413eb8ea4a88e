// The order of points along a line.

part of cyclotomic

pub type Precedence = before | level | after

// Returns whether `p` comes before or after `q`, for someone who goes from `from` toward `to`. Each
// counts where its perpendicular meets that line. If `from == to`, all points are level.
pub fn Plane.compare_along(self, from: Point, to: Point, p: Point, q: Point) -> Precedence {
  require from.order == @order(), to.order == @order(), p.order == @order(), q.order == @order()

  claim @is_precedence(from.heading_to(to), p.heading_to(q), result)

  @precedence(from.heading_to(to), p.heading_to(q))
}

// The same, given the direction and a vector that leads from the first point toward the second.
inline fn Plane.precedence(self, along: Point, apart: Point) -> Precedence {
  proved require is_whole_in(self, along), is_whole_in(self, apart)

  claim @is_precedence(along, apart, result)

  if @locate(along) is some(a) and @locate(apart) is some(b) {
    // A vector points forward if a quarter turn leaves it pointing left.
    if rough.is_left_turn(a, b.quarter_turned()) is some(is_forward) {
      proof first_look_is_right(self, along, apart, a, b)
      return if is_forward { :before } else { :after }
    }
  }

  turned = @leveled(along, apart)
  (lead, _bits) = @coordinate(turned, :x, good_bits: 0) else return :level
  proof good_value_has_true_sign(self, turned, :x, lead.value(), _bits)
  if lead.sign() > 0 { :before } else { :after }
}

// Returns the points in the order that `compare_along` gives. Level ones stay in the order that
// they had. This measures each point once, so it's far faster than comparing fractions pair by
// pair.
pub fn Plane.sorted_along(self, from: Point, to: Point, points: [Point]) -> List<Point> {
  require from.order == @order(), to.order == @order(), points.all(point => point.order == @order())

  if from == to or points.size < 2 { return copy points }
  ruler = @ruler(from.heading_to(to), @table)
  brackets = points.map(point => @bracket(ruler, @table, point))
  var ranking = List.filled_by(points.size, at => at)
  ranking.sort_with((i, j) => {
    @compare_bracketed(ruler.along, points[i], points[j], brackets[i], brackets[j]) == :before
  })

  ranking.map(at => points[at])
}

// A direction, with its coordinates from cosines of `bits` bits, less the last `dropped` of those.
data Ruler { along: Point, x: Estimate, y: Estimate, bits: Size, dropped: Size }

// Measures a direction to about as many good bits as the table has, however short it is. It mustn't
// be the origin.
fn Plane.ruler(self, take along: Point, table: Table) -> Ruler {
  claim identical(result.along, old along), is_true_ruler(result, @table)

  var bits = table.bits, x = estimate_along(:x, along, table), y = estimate_along(:y, along, table)

  // allow(may-not-terminate): a coordinate isn't 0, so it grows with the bits while the error stays.
  while not x.is_good_to(table.bits / 2) and not y.is_good_to(table.bits / 2) {
    bits = 2 * max(bits, x.error.magnitude.bit_length())
    finer = Table(@relation.order, @degree(), bits)
    (x, y) = (estimate_along(:x, along, finer), estimate_along(:y, along, finer))
  }

  // More bits than the points are measured to would only slow down each one's product.
  length = max(x.value.magnitude.bit_length(), y.value.magnitude.bit_length())
  dropped = max(length - table.bits, 0)
  Ruler { along, x: x.shr(dropped), y: y.shr(dropped), bits, dropped }
}

// Bounds on a point's dot product with a direction, in fixed point. It's at least `low`, and less
// than `high + 1`.
data Bracket { low: Integer, high: Integer }

fn Plane.bracket(self, ruler: Ruler, table: Table, point: Point) -> Bracket {
  proved require is_true_ruler(ruler, @table)

  claim surrounds(result, @table, ruler.along, point)

  (x, y) = (estimate_along(:x, point, table), estimate_along(:y, point, table))
  (dot, denominator) = (ruler.x.mul(x).add(ruler.y.mul(y)), point.denominator())
  bracket = Bracket {
    low: floor_div(dot.value.sub(dot.error), denominator),
    high: floor_div(dot.value.add(dot.error), denominator),
  }

  proof bracket_holds(bracket, @table, ruler, point, x, y)
  bracket
}

fn floor_div(number: Integer, denominator: Integer) -> Integer {
  proved require denominator.value() > 0

  claim is_floor(result.value(), number.value(), denominator.value())

  (number.div_rem_floor(denominator) else panic("a denominator isn't 0")).quotient
}

fn Plane.compare_bracketed(
  self,
  along: Point,
  p: Point,
  q: Point,
  around_p: Bracket,
  around_q: Bracket,
) -> Precedence {
  require along.order == @order(), along.is_whole(), p.order == @order(), q.order == @order()

  spec is_sound = surrounds(around_p, @table, along, p) and surrounds(around_q, @table, along, q)
  claim if is_sound and p.heading_to(q) returns apart { @is_precedence(along, apart, result) } by {
    if p.heading_to(q) returns apart {
      brackets_decide(self, along, p, q, apart, around_p, around_q)
    }
  }

  if around_p.high.compare(around_q.low) < 0 { return :before }
  if around_q.high.compare(around_p.low) < 0 { return :after }
  @precedence(along, p.heading_to(q))
}
