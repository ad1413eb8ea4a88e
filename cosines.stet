// Cosines and sines of a plane's directions, in fixed point, to any precision.
//
// Newton's method proposes the first direction, as a root of z^order = 1. Nothing rests on how well
// it converges. The proposal's error is measured afterward, and carried through each product.

import big { Integer }
import math { tau }
import ./relation { Order }
import ./sums { is_within }

// Each entry is within 1 of the true value times 2^bits.
pub type Table {
  pub readonly bits: Size,
  pub readonly cosines: List<Integer>,
  pub readonly sines: List<Integer>,
}

// What the true values might be, times a table's 2^bits. Proofs have no real numbers, so a claim is
// made for all the fractions that the table allows, of which the true values are limits.
pub spec data Truth { cosines: List<Int>, sines: List<Int>, denominator: Int }

pub spec fn Truth.cosine(self, k: Int) -> Int { @cosines.get(k) else 0 }
pub spec fn Truth.sine(self, k: Int) -> Int { @sines.get(k) else 0 }

pub spec fn entry_at(entries: [Integer], k: Int) -> Int {
  if 0 <= k < entries.size { entries[k].value() } else { 0 }
}

pub spec fn Table.allows(self, truth: Truth) -> Bool {
  truth.denominator > 0
    and (every k in 0..@cosines.size {
      is_within(truth.cosine(k), truth.denominator, entry_at(@cosines, k), 1)
    })
    and every k in 0..@sines.size {
      is_within(truth.sine(k), truth.denominator, entry_at(@sines, k), 1)
    }
}

// The table that `Table.new` makes.
pub spec fn table_of(order: Order, count: Size, bits: Size) -> Table? {
  opaque
  known_table(order, count, bits)
}

// To a proof, this is none if the call doesn't return.
fn known_table(order: Order, count: Size, bits: Size) -> Table? {
  if count <= order { Table(order, count, bits) } else { none }
}

// The complex numbers within `radius` of x + iy. All three are scaled by 2^bits.
data Disc { bits: Size, x: Integer, y: Integer, radius: Integer }

// The precision at which floats give the first guess.
const float_bits = 48

// A root that's about this near the first guess is the right one, since even the largest order's
// roots are 2^-30 apart.
const same_root_bits = 40

// Makes the table for the first `count` directions.
pub fn Table.new(order: Order, count: Size, bits: Size) -> Table {
  require count <= order

  claim result.bits == bits, result.cosines.size == count, result.sines.size == count

  // The radius grows more slowly than order^3, and these bits keep it below the last place.
  spare = float_bits + 3 * order.bit_width()
  table_of_powers(first_direction(order, bits + spare), count, bits)
}

// Rounds the first `count` powers of a disc, and panics if one could then be off by more than 1.
fn table_of_powers(first: Disc, count: Size, bits: Size) -> Table {
  require bits < first.bits

  spare = first.bits - bits
  half = Integer.from_int(1).shl(spare - 1)
  var table = Table { bits, cosines: [], sines: [] }, direction = Disc.one(first.bits)
  for _ in 0..count {
    if direction.radius.compare(half) > 0 { panic("a cosine's error outgrew its spare bits") }
    table.cosines.push(direction.x.add(half).shr(spare))
    table.sines.push(direction.y.add(half).shr(spare))
    direction = direction.mul(first)
  }

  table
}

// Returns a disc that holds the first direction after east.
fn first_direction(order: Order, bits: Size) -> Disc {
  require bits >= float_bits

  disc_around(proposal(order, bits), order)
}

// Widens a guess until it holds the first direction, and panics if it isn't near that.
fn disc_around(guess: Disc, order: Order) -> Disc {
  bits = guess.bits

  // If z^order = 1 + e, and |e| <= 1/2, then z is some root of unity times (1 + e)^(1 / order), and
  // so is within |e| of that root.
  radius = guess.pow(order).farthest_from(Disc.one(bits))
  disc = Disc { ..guess, radius }
  drift = disc.farthest_from(float_guess(order).extended_to(bits))
  if drift.magnitude.bit_length() > bits - same_root_bits { panic("Newton's method lost its root") }
  disc
}

// Returns a single number near the first direction. Each step of Newton's method doubles the
// correct bits, less about as many as the order has.
fn proposal(order: Order, bits: Size) -> Disc {
  decreases bits

  if bits <= float_bits { return float_guess(order) }

  // allow(deep-input): each level about halves the bits.
  z = proposal(order, max((bits + order.bit_width()) / 2 + 4, float_bits)).extended_to(bits)

  // The step is z - z (z^order - 1) / order, taking the z^order in the slope to be 1.
  overshoot = z.mul(z.pow(order))
  x = z.x.sub(divided(overshoot.x.sub(z.x), order))
  y = z.y.sub(divided(overshoot.y.sub(z.y), order))
  Disc.at(bits, x, y)
}

fn float_guess(order: Order) -> Disc {
  angle = tau / F64(order)
  Disc.at(float_bits, from_float(angle.cos()), from_float(angle.sin()))
}

fn from_float(value: F64) -> Integer {
  Integer.from_float(value * F64(1 << float_bits)) else panic("a cosine is finite")
}

fn divided(number: Integer, order: Order) -> Integer {
  number.div_rounded(Integer.from_int(order), :half_even) else panic("an order isn't 0")
}

fn Disc.at(bits: Size, take x: Integer, take y: Integer) -> Disc {
  Disc { bits, x, y, radius: Integer.from_int(0) }
}

fn Disc.one(bits: Size) -> Disc {
  Disc.at(bits, Integer.from_int(1).shl(bits), Integer.from_int(0))
}

fn Disc.extended_to(self, bits: Size) -> Disc {
  require bits >= @bits

  more = bits - @bits
  Disc { bits, x: @x.shl(more), y: @y.shl(more), radius: @radius.shl(more) }
}

// Returns a bound on the distance between any number in this disc and any in the other.
fn Disc.farthest_from(self, other: Disc) -> Integer {
  require @bits == other.bits

  spec reach = result.value() - @radius.value() - other.radius.value()
  claim is_no_longer(@x.value() - other.x.value(), @y.value() - other.y.value(), reach)

  length_bound(@x.sub(other.x), @y.sub(other.y)).add(@radius).add(other.radius)
}

// Returns a disc that holds the product of any number in this disc and any in the other.
fn Disc.mul(self, other: Disc) -> Disc {
  require @bits == other.bits

  spread = length_bound(@x, @y)
    .add(@radius)
    .mul(other.radius)
    .add(length_bound(other.x, other.y).mul(@radius))

  Disc {
    bits: @bits,
    x: @x.mul(other.x).sub(@y.mul(other.y)).shr(@bits),
    y: @x.mul(other.y).add(@y.mul(other.x)).shr(@bits),
    radius: spread.shr(@bits).add_int(3),  // Each of the three shifts loses less than 1.
  }
}

fn Disc.pow(self, exponent: Order) -> Disc {
  var power = copy self
  for bit in reverse 0..exponent.bit_width() - 1 {
    power = power.mul(power)
    if (exponent >> bit) & 1 == 1 { power = power.mul(self) }
  }

  power
}

fn length_bound(x: Integer, y: Integer) -> Integer {
  claim is_no_longer(x.value(), y.value(), result.value())

  x.abs().add(y.abs())
}

// The vector (x, y) is no longer than `length`.
spec fn is_no_longer(x: Int, y: Int, length: Int) -> Bool {
  length >= 0 and x * x + y * y <= length * length
}
