// Products of polynomials whose coefficients have a few words each, as they do while dividing. Most
// of the time would go on making and freeing big integers, so the words' products are added up in
// columns, as in long multiplication, and carried once at the end.

import big { Integer, Nat }
import ./coefficient { Coefficient, value_at }
import ./sums { sum_below }

// With fewer terms than this, carrying costs more than it saves.
const min_terms = 6

// With longer coefficients than this, `big` is faster.
const max_limbs = 4

type Columns = [i128; 2 * max_limbs]

// Returns true if `product` takes these polynomials, and is the faster way to multiply them.
pub inline fn suits(a: [Coefficient], b: [Coefficient]) -> Bool {
  // The first terms stand for the rest, so that small products pay next to nothing for this test.
  if starts_small(a) and starts_small(b) { return false }
  has_many_short_terms(a) and has_many_short_terms(b)
}

inline fn starts_small(amounts: [Coefficient]) -> Bool {
  amounts.first_items(2).all(amount => amount.to_int() is some(word) and i32.of(word) is not none)
}

fn has_many_short_terms(amounts: [Coefficient]) -> Bool {
  amounts.count(amount => not amount.is_zero()) >= min_terms
    and amounts.all(amount => amount.with_limbs(limbs => limbs.size <= max_limbs))
}

pub fn product(a: [Coefficient], b: [Coefficient]) -> List<Coefficient> {
  claim result.size == a.size + b.size - 1
  claim every m in 0..result.size {
    result[m].value() == sum_below(a.size, i => value_at(a, i) * value_at(b, m - i))
  }

  List.filled_by(a.size + b.size - 1, power => product_term(a, b, power))
}

fn product_term(a: [Coefficient], b: [Coefficient], power: Size) -> Coefficient {
  claim result.value() == sum_below(a.size, i => value_at(a, i) * value_at(b, power - i))

  var columns: Columns = [0; 2 * max_limbs]
  for at in max(0, power + 1 - b.size)..min(a.size, power + 1) {
    add_product(edit columns, a[at], b[power - at])
  }

  carried(columns)
}

inline fn add_product(edit columns: Columns, a: Coefficient, b: Coefficient) {
  if a.is_zero() or b.is_zero() { return }
  sign = if a.is_negative() == b.is_negative() { 1 } else { -1 }
  a.with_limbs(x => b.with_limbs(y => add_limbs(edit columns, x, y, sign)))
}

inline fn add_limbs(edit columns: Columns, a: [u64], b: [u64], sign: Int) {
  for i, x in a {
    for j, y in b {
      columns[i + j] += i128(x *% y) * sign
      columns[i + j + 1] += i128(x.mul_high(y)) * sign
    }
  }
}

fn carried(columns: Columns) -> Coefficient {
  var (limbs, carry) = carry_through(columns, 1)
  is_negative = carry < 0
  if is_negative { (limbs, carry) = carry_through(columns, -1) }
  limbs[2 * max_limbs] = u64(carry)
  Coefficient.from_big(Integer.from_sign_and_magnitude(is_negative, Nat.from_limbs(limbs)))
}

inline fn carry_through(columns: Columns, sign: Int) -> ([u64; 2 * max_limbs + 1], i128) {
  var limbs = [u64(0); 2 * max_limbs + 1], carry = i128(0)
  for at, column in columns {
    total = carry + column * sign
    limbs[at] = u64.wrap(total)
    carry = total >> 64
  }

  (limbs, carry)
}
