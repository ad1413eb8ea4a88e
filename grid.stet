// Which cell of a square grid a point is in. A rational coordinate is found exactly, from the
// coefficients. Any other can't be on an edge, so refining its cosines always ends.

part of cyclotomic

// Columns count eastward and rows northward. A Map or a Set can have cells as keys.
pub data Cell { column: Integer, row: Integer }

// Returns the cell that a point is in, if each is `top / bottom` steps wide. Cell (0, 0) has its
// southwest corner at the origin, and a cell includes only its west and south edges. Returns none
// unless both numbers are positive.
pub fn Plane.cell(self, point: Point, top: Int, bottom: Int) -> Cell? {
  require point.order == @order()

  claim (result is none) == (top <= 0 or bottom <= 0)
  claim if result is some(cell) {
    @has_index(point.numerator(), :x, point.denominator_value() * top, bottom, cell.column.value())
      and @has_index(
        point.numerator(),
        :y,
        point.denominator_value() * top,
        bottom,
        cell.row.value(),
      )
  }

  if top <= 0 or bottom <= 0 { return none }

  // The numerator is in the same cell of a grid that's enlarged by the denominator.
  (numerator, width) = (point.numerator(), Width { top: point.denominator().mul_int(top), bottom })
  Cell { column: @cell_index(numerator, :x, width), row: @cell_index(numerator, :y, width) }
}

type Width { top: Integer, bottom: Int }
  claim @top.value() > 0, @bottom > 0

spec fn Width.fits(self, count: Int, value: Int, bits: Int) -> Bool {
  is_floor(count, value * @bottom, big.power(2, bits) * @top.value())
}

// Returns how many widths there are in `value / 2^bits`, rounded down.
fn Width.count_in(self, value: Integer, bits: Size) -> Integer {
  claim @fits(result.value(), value.value(), bits)

  floor_div(value.mul_int(@bottom).shr(bits), @top)
}

// Returns a whole point's column or row.
fn Plane.cell_index(self, point: Point, axis: Axis, width: Width) -> Integer {
  proved require is_whole_in(self, point)

  claim @has_index(point, axis, width.top.value(), width.bottom, result.value())

  if @halves_along(point, axis) is some(halves) { return width.count_in(halves.to_big(), 1) }
  var bits = @table.bits, guess = estimate_along(axis, point, @table)

  // allow(may-not-terminate): the gap to the nearest edge grows with the bits, and the error stays.
  loop {
    // The guess is always that of the latest table.
    invariant @table_at(bits) is some(table) and covers(guess, table, point, axis)

    low = width.count_in(guess.value.sub(guess.error), bits)
    high = width.count_in(guess.value.add(guess.error), bits)
    if low.compare(high) == 0 {
      proof ends_settle_index(self, point, axis, width, guess, bits, low.value())
      return low
    }

    finer = @finer_table(bits, guess)
    (bits, guess) = (finer.bits, estimate_along(axis, point, finer))
  }
}

// Returns twice a whole point's coordinate, which is a whole number if it's rational at all.
// Returns none if it isn't.
fn Plane.halves_along(self, point: Point, axis: Axis) -> Coefficient? {
  proved require is_whole_in(self, point)

  claim (result is not none) == @is_rational_along(point, axis)
  claim if result is some(halves) { halves.value() == @doubled(point, axis, 0) }

  mirrored = @reflect(point, 0)
  proof equal_exactly_when_fractions_are(point, mirrored)
  if axis == :x { return point.add(mirrored).as_number() }
  if point == mirrored { return Coefficient(0) }

  // The difference from the image points due north or south. If its length were rational, one step
  // north would be a point of the plane, and that takes a quarter turn.
  if @order() % 4 != 0 { return none }
  upright = point.sub(mirrored)
  proof quarter_turn_doubles_y(self, point, upright)
  @rotate(upright, -@order() / 4).as_number()
}
