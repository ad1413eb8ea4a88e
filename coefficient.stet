// Whole numbers that take one machine word until they outgrow it.

import big { Integer }

// A number that fits in a word is never stored as `wide`, so `==` compares values.
pub type Coefficient { digits: Digits }
  claim if @digits is :wide(number) { not fits_in_word(number.value.value()) }

Coefficient is Equal

type Digits = word(Int) | wide(Box<Integer>)

spec fn fits_in_word(number: Int) -> Bool { -(1 << 63) <= number < 1 << 63 }

pub spec fn Coefficient.value(self) -> Int {
  match @digits {
    :word(number) => number
    :wide(number) => number.value.value()
  }
}

// The value of item k, or 0 if there's no such item.
pub spec fn value_at(amounts: [Coefficient], k: Int) -> Int {
  if 0 <= k < amounts.size { amounts[k].value() } else { 0 }
}

pub fn Coefficient.new(number: Int) -> Coefficient {
  claim result.value() == number

  Coefficient { digits: :word(number) }
}

pub fn Coefficient.from_big(take number: Integer) -> Coefficient {
  claim result.value() == (old number).value()

  if number.to_int() is some(word) { return Coefficient(word) }
  Coefficient { digits: :wide(Box.of(number)) }
}

pub fn Coefficient.to_big(self) -> Integer {
  claim result.value() == @value()

  match @digits {
    :word(number) => Integer.from_int(number)
    :wide(number) => number.value
  }
}

// Returns none if the number doesn't fit in an Int.
pub fn Coefficient.to_int(self) -> Int? {
  claim if result is some(number) { number == @value() } else { not fits_in_word(@value()) }

  if @digits is :word(number) { number } else { none }
}

pub fn Coefficient.is_zero(self) -> Bool {
  claim result == (@value() == 0)

  @digits is :word(0)
}

pub fn Coefficient.is_one(self) -> Bool {
  claim result == (@value() == 1)

  @digits is :word(1)
}

pub fn Coefficient.is_negative(self) -> Bool {
  claim result == (@value() < 0)

  match @digits {
    :word(number) => number < 0
    :wide(number) => number.value.sign() < 0
  }
}

// Returns how many bits the number takes without its sign.
pub fn Coefficient.bit_length(self) -> Int {
  match @digits {
    :word(number) => u64(i128(number).abs()).bit_width()
    :wide(number) => number.value.magnitude.bit_length()
  }
}

pub fn Coefficient.neg(self) -> Coefficient {
  claim result.value() == -@value()

  Coefficient(0).sub(self)
}

pub inline fn Coefficient.add(self, other: Coefficient) -> Coefficient {
  claim result.value() == @value() + other.value()

  if @digits is :word(a) and other.digits is :word(b) and a.checked_add(b) is some(sum) {
    return Coefficient(sum)
  }

  Coefficient.from_big(other.added_to(@to_big()))
}

pub inline fn Coefficient.sub(self, other: Coefficient) -> Coefficient {
  claim result.value() == @value() - other.value()

  if @digits is :word(a) and other.digits is :word(b) and a.checked_sub(b) is some(difference) {
    return Coefficient(difference)
  }

  Coefficient.from_big(@added_to(other.to_big().neg()))
}

pub inline fn Coefficient.mul(self, other: Coefficient) -> Coefficient {
  claim result.value() == @value() * other.value()

  if @digits is :word(a) and other.digits is :word(b) and a.checked_mul(b) is some(product) {
    return Coefficient(product)
  }

  Coefficient.from_big(wide_product(self, other))
}

// Returns the quotient, rounded down, and the remainder.
pub inline fn Coefficient.div_rem(self, divisor: Coefficient) -> (Coefficient, Coefficient) {
  proved require divisor.value() > 0

  claim result.0.value() * divisor.value() + result.1.value() == @value()
  claim 0 <= result.1.value() < divisor.value()

  if @digits is :word(a) and divisor.digits is :word(b) {
    return (Coefficient(a.floor_div(b)), Coefficient(a.floor_mod(b)))
  }

  division = @to_big().div_rem_floor(divisor.to_big()) else panic("the divisor is positive")
  (Coefficient.from_big(take division.quotient), Coefficient.from_big(take division.remainder))
}

// Adds `a` times `b`, which is the step that products and reductions repeat.
pub inline fn Coefficient.add_product(edit self, a: Coefficient, b: Coefficient) {
  claim @value() == (old self).value() + a.value() * b.value()

  if edit @digits is :word(total) and a.digits is :word(x) and b.digits is :word(y) {
    if x.checked_mul(y) is some(product) and total.checked_add(product) is some(sum) {
      total = sum
      return
    }
  }

  // Even adding 0 would copy a wide total.
  if b.is_zero() { return }
  self = Coefficient.from_big(@added_to(wide_product(a, b)))
}

// Lends the digits of the number's size to `use`, in base 2^64 and with the lowest first.
pub inline fn Coefficient.with_limbs<R: Owned>(self, use: fn([u64]) -> R) -> R {
  match @digits {
    :word(number) => use([u64(i128(number).abs())])
    :wide(number) => use(number.value.magnitude.limbs)
  }
}

// Returns this number times `factor`.
pub fn Coefficient.times_big(self, factor: Integer) -> Integer {
  claim result.value() == @value() * factor.value()

  match @digits {
    :word(number) => factor.mul_int(number)
    :wide(number) => factor.mul(number.value)
  }
}

fn Coefficient.added_to(self, other: Integer) -> Integer {
  claim result.value() == @value() + other.value()

  match @digits {
    :word(number) => other.add_int(number)
    :wide(number) => other.add(number.value)
  }
}

fn wide_product(a: Coefficient, b: Coefficient) -> Integer {
  claim result.value() == a.value() * b.value()

  match a.digits {
    :word(number) => b.times_big(Integer.from_int(number))
    :wide(number) => b.times_big(number.value)
  }
}

pub fn zeros(count: Size) -> List<Coefficient> { List.filled_by(count, _ => Coefficient(0)) }

pub proof fn one_form_for_each_value(a: Coefficient, b: Coefficient) {
  claim (a == b) == (a.value() == b.value())

  if a.digits is :wide(x) and b.digits is :wide(y) { x.value.equals_by_value(y.value) }
}
