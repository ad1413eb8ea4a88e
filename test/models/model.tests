// A slow, plain model of a point, which shares no code with the package. It keeps an amount for
// every direction, and never reduces them.

import big { Integer }
import ./series { cos_sin }

pub data Walk { amounts: List<Integer> }

pub fn Walk.new(order: Int) -> Walk {
  Walk { amounts: List.filled_by(order, _ => Integer.from_int(0)) }
}

pub fn Walk.of(order: Int, amounts: [Integer]) -> Walk {
  var walk = Walk(order)
  for direction, amount in amounts { walk.step(direction, amount) }
  walk
}

pub fn Walk.step(edit self, direction: Int, amount: Integer) {
  at = direction.floor_mod(@amounts.size)
  @amounts[at] = @amounts[at].add(amount)
}

pub fn Walk.plus(self, other: Walk) -> Walk { Walk.of(@amounts.size, @amounts + other.amounts) }
pub fn Walk.minus(self, other: Walk) -> Walk { @plus(other.scaled(-1)) }

pub fn Walk.scaled(self, factor: Int) -> Walk {
  Walk { amounts: @amounts.map(amount => amount.mul_int(factor)) }
}

pub fn Walk.turned(self, steps: Int) -> Walk {
  var walk = Walk(@amounts.size)
  for direction, amount in @amounts {
    walk.step(direction + steps.floor_mod(@amounts.size), amount)
  }

  walk
}

// Reflects in the x axis.
pub fn Walk.mirrored(self) -> Walk {
  var walk = Walk(@amounts.size)
  for direction, amount in @amounts { walk.step(-direction, amount) }
  walk
}

// Takes the same steps in a plane that has `parts` directions for each of this one's.
pub fn Walk.subdivided(self, parts: Size) -> Walk {
  Walk { amounts: @amounts.flat_map(amount => Walk.of(parts, [amount]).amounts) }
}

pub fn Walk.times(self, other: Walk) -> Walk {
  var walk = Walk(@amounts.size)
  for i, a in @amounts {
    for j, b in other.amounts { walk.step(i + j, a.mul(b)) }
  }

  walk
}

// A walk is closed exactly when it's a sum of regular polygons. Subtracting a walk's own turn by
// 1/k of a circle cancels each polygon of k sides, and can't cancel a walk that isn't closed. So
// this needs no cyclotomic polynomial.
pub fn Walk.is_closed(self) -> Bool {
  order = @amounts.size
  var rest = copy self
  for sides in 2..=order {
    if order % sides == 0 { rest = rest.minus(rest.turned(order / sides)) }
  }

  rest.amounts.all(amount => amount.is_zero())
}

pub fn Walk.ends_with(self, other: Walk) -> Bool { @minus(other).is_closed() }

// Small and large degrees, with primes, prime powers, and products of two and three primes.
pub const orders = [7, 12, 1, 2, 3, 4, 5, 6, 8, 9, 10, 11, 14, 15, 16, 18, 20, 21, 24, 30, 36, 42]

pub type OrderChoice = Int where 0 <= it < orders.size

// Amounts near a power of two, to cross each size at which the stored form changes.
pub data Amount { factor: i8, size: Magnitude, offset: i8 }

pub table Magnitude | bits: Int {
  small             | 0
  medium            | 12
  near_a_lane       | 26
  half_a_word       | 31
  near_a_word       | 62
  wide              | 150
}

pub fn Amount.value(self) -> Integer { Integer.from_int(@factor).shl(@size.bits).add_int(@offset) }

pub fn values(amounts: [Amount]) -> List<Integer> { amounts.map(amount => amount.value()) }

// One walk over another. The division is never carried out.
pub data Ratio { top: Walk, bottom: Walk }

pub fn Ratio.whole(walk: Walk) -> Ratio {
  Ratio { top: walk, bottom: Walk.of(walk.amounts.size, [Integer.from_int(1)]) }
}

pub fn Ratio.plus(self, other: Ratio) -> Ratio {
  top = @top.times(other.bottom).plus(other.top.times(@bottom))
  Ratio { top, bottom: @bottom.times(other.bottom) }
}

pub fn Ratio.minus(self, other: Ratio) -> Ratio { @plus(other.scaled(-1)) }
pub fn Ratio.scaled(self, factor: Int) -> Ratio { Ratio { ..self, top: @top.scaled(factor) } }
pub fn Ratio.turned(self, steps: Int) -> Ratio { Ratio { ..self, top: @top.turned(steps) } }
pub fn Ratio.mirrored(self) -> Ratio { Ratio { top: @top.mirrored(), bottom: @bottom.mirrored() } }

pub fn Ratio.times(self, other: Ratio) -> Ratio {
  Ratio { top: @top.times(other.top), bottom: @bottom.times(other.bottom) }
}

pub fn Ratio.over(self, other: Ratio) -> Ratio {
  Ratio { top: @top.times(other.bottom), bottom: @bottom.times(other.top) }
}

// Returns the signs of x and y.
pub fn Ratio.signs(self) -> (Int, Int) {
  walk = @top.times(@bottom.mirrored())
  x = if walk.plus(walk.mirrored()).is_closed() { 0 } else { walk.nonzero_sign(pair => pair.0) }
  y = if walk.minus(walk.mirrored()).is_closed() { 0 } else { walk.nonzero_sign(pair => pair.1) }
  (x, y)
}

fn Walk.nonzero_sign(self, pick: fn((Integer, Integer)) -> Integer) -> Int {
  for bits in [32, 512, 4096] {
    var total = Integer.from_int(0), error = Integer.from_int(0)
    for direction, amount in @amounts {
      if amount.is_zero() { continue }
      total = total.add(amount.mul(pick(cos_sin(direction, @amounts.size, bits))))
      error = error.add(amount.abs())
    }

    if total.abs().compare(error) > 0 { return total.sign() }
  }

  panic("the model needs more bits")
}

// A path, and what to divide it by. With no divisor, or 0, it stays whole.
pub data Share { path: List<Amount>, divisor: Amount? }

pub fn Share.denominator(self) -> Integer {
  if @divisor is some(divisor) and not divisor.value().is_zero() { return divisor.value() }
  Integer.from_int(1)
}

pub fn Share.ratio(self, order: Int) -> Ratio {
  Ratio { top: Walk.of(order, values(@path)), bottom: Walk.of(order, [@denominator()]) }
}
