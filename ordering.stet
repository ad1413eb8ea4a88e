// The order of points along a line.
//
// `compare_along` works from the exact difference of two points. That's too slow for every pair in
// a sort, so `sorted_along` measures the points, and compares the measurements:
// - A *ruler* is the sort's direction, measured in fixed point.
// - A *bracket* is a range along a ruler that surely holds one point. A gap between two brackets
//   settles which point is first.
// - A *gauge* is a table of cosines, a ruler to match, and the brackets that those have given.
// - A *survey* is the gauges of one sort, from coarse to fine. It adds finer ones as it needs them.

part of cyclotomic

pub type Precedence = before | level | after

// Returns whether `p` comes before or after `q`, for someone who goes from `from` toward `to`. Each
// counts where its perpendicular meets that line. If `from == to`, all points are level.
pub fn Plane.compare_along(self, from: Point, to: Point, p: Point, q: Point) -> Precedence {
  require from.order == @order(), to.order == @order(), p.order == @order(), q.order == @order()

  claim @is_precedence(from.heading_to(to), p.heading_to(q), result)

  @precedence(from.heading_to(to), p.heading_to(q))
}

// The same, given the direction and a vector that leads from the first point toward the second.
inline fn Plane.precedence(self, along: Point, apart: Point) -> Precedence {
  proved require is_whole_in(self, along), is_whole_in(self, apart)

  claim @is_precedence(along, apart, result)

  if @locate(along) is some(a) and @locate(apart) is some(b) {
    // A vector points forward if a quarter turn leaves it pointing left.
    if rough.is_left_turn(a, b.quarter_turned()) is some(is_forward) {
      proof rough_precedence_is_right(self, along, apart, a, b)
      return if is_forward { :before } else { :after }
    }
  }

  turned = @leveled(along, apart)
  (lead, _bits) = @coordinate(turned, :x, good_bits: 0) else return :level
  proof good_value_has_true_sign(self, turned, :x, lead.value(), _bits)
  if lead.sign() > 0 { :before } else { :after }
}

// Returns the points in the order that `compare_along` gives. Level ones stay in the order that
// they had. This keeps what it measures of each point, so it's far faster than comparing fractions
// or tiny gaps pair by pair.
pub fn Plane.sorted_along(self, from: Point, to: Point, points: [Point]) -> List<Point> {
  require from.order == @order(), to.order == @order(), points.all(point => point.order == @order())

  if from == to or points.size < 2 { return copy points }
  var survey = Survey(self, from.heading_to(to), points)
  var ranking = List.filled_by(points.size, at => at)
  ranking.sort_with((i, j) => survey.compare(i, j) == :before)
  ranking.map(at => points[at])
}

// What a sort has measured of its points. The first gauge has the plane's own cosines, and each
// later one has twice as many bits as the last.
type Survey { plane: read Plane, along: Point, points: [Point], gauges: List<Gauge> }
  claim is_whole_in(@plane, @along), every point in @points { point.order == @plane.order() }
  claim every gauge in @gauges {
    gauge.is_for(@plane, @along) and identical(gauge.points, @points)
  }

fn Survey.new(plane: Plane, take along: Point, points: [Point]) -> Survey {
  proved require is_whole_in(plane, along), every point in points { point.order == plane.order() }

  var gauge = plane.gauge(along, plane.table, points)
  for at in 0..points.size { gauge.measure(at) }
  Survey { plane, along, points, gauges: [gauge] }
}

// The answer is right for the points at these two indexes.
spec fn Survey.is_right(self, i: Size, j: Size, answer: Precedence) -> Bool {
  if @points[i].heading_to(@points[j]) returns apart { @plane.is_precedence(@along, apart, answer) }
}

// Compares two of the points, as `compare_along` would.
fn Survey.compare(edit self, i: Size, j: Size) -> Precedence {
  claim @is_right(i, j, result)

  if @compare_as_measured(i, j) is some(answer) { return answer }
  apart = @points[i].heading_to(@points[j])
  if @compare_by_finer_gauges(i, j, apart) is some(answer) { return answer }

  // No gauge can tell, so they're compared exactly. If they aren't level, the pattern has finer
  // detail than the gauges show.
  answer = @plane.precedence(@along, apart)
  if answer != :level { @add_finer_gauge(apart) }
  answer
}

// Returns none unless the brackets that the two points already have settle their order.
inline fn Survey.compare_as_measured(self, i: Size, j: Size) -> Precedence? {
  claim if result is some(answer) { @is_right(i, j, answer) }

  for gauge in @gauges {
    answer = gauge.compare(i, j) else continue
    proof gauge_is_right(@plane, gauge, i, j, answer)
    return answer
  }

  none
}

// Measures both points with each finer gauge that they could need, until one settles their order.
inline fn Survey.compare_by_finer_gauges(edit self, i: Size, j: Size, apart: Point) -> Precedence? {
  claim if result is some(answer) { @is_right(i, j, answer) }

  for edit gauge in @gauges[1..] {
    if not @plane.could_need(gauge.table.bits, @along, apart) { break }
    gauge.measure(i)
    gauge.measure(j)
    answer = gauge.compare(i, j) else continue
    proof gauge_is_right(@plane, gauge, i, j, answer)
    return answer
  }

  none
}

// Adds a gauge for later pairs to use, unless it's finer than two points this far apart could need.
fn Survey.add_finer_gauge(edit self, apart: Point) {
  bits = @gauges[@gauges.size - 1].table.bits
  if @plane.could_need(2 * bits, @along, apart) {
    @gauges.push(@plane.gauge(@along, @plane.doubled_table(bits), @points))
  }
}

// A dot product of whole vectors is 0, or else no smaller than about 2^-(degree * their bits). So
// short ones are spared the very fine gauges that a few others may have called for.
fn Plane.could_need(self, bits: Size, along: Point, apart: Point) -> Bool {
  bits / 2 <= @degree() * (along.numerator_bits() + apart.numerator_bits())
}

// Measures points with one table of cosines, and keeps their brackets.
type Gauge { ruler: Ruler, table: Table, points: [Point], brackets: List<Bracket?> }
  claim is_true_ruler(@ruler), @brackets.size == @points.size
  claim every at in 0..@points.size {
    if @brackets[at] is some(bracket) { surrounds(bracket, @table, @ruler, @points[at]) }
  }

fn Plane.gauge(self, along: Point, take table: Table, points: [Point]) -> Gauge {
  from points
  proved require @has_table(table)

  claim result.is_for(self, along), identical(result.points, points)

  Gauge {
    ruler: @ruler(along, table),
    table,
    points,
    brackets: List.filled_by(points.size, _ => none),
  }
}

fn Gauge.measure(edit self, at: Size) {
  if @brackets[at] is none { @brackets[at] = @ruler.bracket(@table, @points[at]) }
}

// Returns none unless both points have been measured, and there's a gap between their brackets.
inline fn Gauge.compare(self, i: Size, j: Size) -> Precedence? {
  claim if result is some(answer) {
    answer == :before and @has_gap(i, j) or answer == :after and @has_gap(j, i)
  }

  if @brackets[i] is some(first) and @brackets[j] is some(second) {
    if first.high.compare(second.low) < 0 { return :before }
    if second.high.compare(first.low) < 0 { return :after }
  }

  none
}

// A direction's coordinates, as some table gives them, without their last `dropped` bits.
data Ruler {
  x: Estimate,
  y: Estimate,
  dropped: Size,
  along: ProofOnly<Point>,
  table: ProofOnly<Table>,
}

// Measures a direction to at least half as many good bits as the table has, however short it is. It
// mustn't be the origin.
fn Plane.ruler(self, along: Point, table: Table) -> Ruler {
  proved require @has_table(table)

  claim identical(result.along, along), @has_table(result.table), is_true_ruler(result)

  var bits = table.bits, x = estimate_along(:x, along, table), y = estimate_along(:y, along, table)
  var source: ProofOnly<Table> = proof_only(table)

  // allow(may-not-terminate): a coordinate isn't 0, so it grows with the bits while the error stays.
  while not x.is_good_to(table.bits / 2) and not y.is_good_to(table.bits / 2) {
    // The estimates are always those of the latest table.
    invariant @has_table(source), covers(x, source, along, :x), covers(y, source, along, :y)

    finer = @finer_table(bits, x)
    bits = finer.bits
    (x, y) = (estimate_along(:x, along, finer), estimate_along(:y, along, finer))
    source = proof_only(finer)
  }

  // More bits than the points are measured to would only slow down each one's product.
  length = max(x.value.magnitude.bit_length(), y.value.magnitude.bit_length())
  dropped = max(length - table.bits, 0)
  ruler = Ruler {
    x: x.shr(dropped),
    y: y.shr(dropped),
    dropped,
    along: proof_only(along),
    table: source,
  }

  proof shortened_ruler_is_true(ruler, x, y)
  ruler
}

// Bounds on a point's dot product with a direction, in fixed point. It's at least `low`, and less
// than `high + 1`.
data Bracket { low: Integer, high: Integer }

fn Ruler.bracket(self, table: Table, point: Point) -> Bracket {
  proved require is_true_ruler(self)

  claim surrounds(result, table, self, point)

  (x, y) = (estimate_along(:x, point, table), estimate_along(:y, point, table))
  (dot, denominator) = (@x.mul(x).add(@y.mul(y)), point.denominator())
  bracket = Bracket {
    low: floor_div(dot.value.sub(dot.error), denominator),
    high: floor_div(dot.value.add(dot.error), denominator),
  }

  proof bracket_holds(bracket, table, self, point, x, y)
  bracket
}

fn floor_div(number: Integer, denominator: Integer) -> Integer {
  proved require denominator.value() > 0

  claim is_floor(result.value(), number.value(), denominator.value())

  (number.div_rem_floor(denominator) else panic("a denominator isn't 0")).quotient
}
