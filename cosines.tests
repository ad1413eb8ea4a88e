import sim
import tasks
import ./test/models/series { cos_sin }

// Compares each entry with the series, which is taken 16 bits further.
fn is_accurate(order: Order, count: Size, bits: Size) -> Bool {
  table = Table(order, count, bits)
  for direction in 0..count {
    (cosine, sine) = cos_sin(direction, order, bits + 16)
    if table.cosines[direction].shl(16).sub(cosine).magnitude.bit_length() > 16 { return false }
    if table.sines[direction].shl(16).sub(sine).magnitude.bit_length() > 16 { return false }
  }

  true
}

test "a seventh of a turn agrees with Python's mpmath" {
  table = Table(7, 2, 240)
  expect "{table.cosines[1]}"
    == "1101611126333359772588292552998955357076784991589867604083104468559679227"
  expect "{table.sines[1]}"
    == "1381376659949971315708989840290182272420818729439903276263688985027587945"
}

test "every direction of the small orders is within one unit" {
  bits = each(0, 30, 256)
  for order in 1..=36 { expect is_accurate(order, order, bits) }
}

test "every direction of a large order is within one unit" { expect is_accurate(1001, 1001, 64) }

test "the directions of a deep table are within one unit" {
  expect is_accurate(each(7, 12), 4, 3000)
}

test "the first few directions of any order are within one unit, at any precision" (
  order: Order,
  bits: u8,
) {
  expect is_accurate(order, min(order, 3), bits)
}

test "the first direction's disc holds the true value" (order: Order, more: u8) {
  disc = first_direction(order, float_bits + 3 * order.bit_width() + more)
  (x, y) = cos_sin(1, order, disc.bits + 16)
  expect holds(disc.extended_to(disc.bits + 16), x, y)
}

const guess_bits = 160

fn guess_near(direction: Int, order: Order, x_off: Int, y_off: Int) -> Disc {
  (x, y) = cos_sin(direction, order, guess_bits)
  Disc.at(guess_bits, x.add_int(x_off), y.add_int(y_off))
}

// Newton's method leaves so little error that almost any radius would cover it.
test "the disc around a poor guess holds the true value" (order: Order, x_off: Int, y_off: Int) {
  disc = disc_around(guess_near(1, order, x_off, y_off), order)
  (x, y) = cos_sin(1, order, guess_bits + 16)
  expect holds(disc.extended_to(guess_bits + 16), x, y)
}

test "a guess at another root is refused" {
  sim.allow_panics(1)
  order: Order = each(3, 7, 12, (1 << 32) - 1)
  guess = guess_near(each(-1, 0, 2), order, 0, 0)
  expect tasks.isolated(() => disc_around(guess, order)) fails _
}

test "a table is made only if its errors are within half a unit before rounding" {
  sim.allow_panics(2)

  // Ten bits are rounded away, so a unit is 1,024.
  over_half = Disc { ..Disc.one(40), radius: Integer.from_int(513) }
  third = Disc { ..Disc.one(40), radius: Integer.from_int(341) }
  expect table_of_powers(third, 2, 30).cosines[1] == Integer.from_int(1 << 30)
  expect tasks.isolated(() => table_of_powers(third, 3, 30)) fails _
  expect tasks.isolated(() => table_of_powers(over_half, 2, 30)) fails _
}

fn holds(disc: Disc, x: Integer, y: Integer) -> Bool {
  x.sub(disc.x).pow(2).add(y.sub(disc.y).pow(2)).compare(disc.radius.pow(2)) <= 0
}

data SmallDisc { x: i8, y: i8, radius: u8 }

fn SmallDisc.disc(self) -> Disc {
  (x, y) = (Integer.from_int(@x), Integer.from_int(@y))
  Disc { bits: 4, x, y, radius: Integer.from_int(@radius) }
}

fn SmallDisc.rim(self) -> [(Int, Int); 4] {
  (x, y, radius) = (Int(@x), Int(@y), Int(@radius))
  [(x + radius, y), (x - radius, y), (x, y + radius), (x, y - radius)]
}

test "a product of discs holds the products of their rims" (a: SmallDisc, b: SmallDisc) {
  product = a.disc().mul(b.disc()).extended_to(8)
  for (ax, ay) in a.rim() {
    for (bx, by) in b.rim() {
      (x, y) = (ax * bx - ay * by, ax * by + ay * bx)
      expect holds(product, Integer.from_int(x), Integer.from_int(y))
    }
  }
}
