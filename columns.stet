// Products of polynomials whose coefficients have a few words each, as they do while dividing. Most
// of the time would go on making and freeing big integers, so the words' products are added up in
// columns, as in long multiplication, and carried once at the end.

part proofs/carries

import big { Integer, Nat, limbs_value, place_value }
import ./coefficient { Coefficient, value_at }
import ./sums { sum_below, zeros_add_nothing }

// With fewer terms than this, carrying costs more than it saves.
const min_terms = 6

// With longer coefficients than this, `big` is faster.
const max_limbs = 4

type Columns = [i128; 2 * max_limbs]

// Each column is worth 2^64 of the one before it.
spec fn total_of(columns: Columns) -> Int { total_below(columns, columns.size) }

spec fn total_below(columns: Columns, count: Int) -> Int {
  opaque
  if not (0 < count <= columns.size) { return 0 }
  total_below(columns, count - 1) + place_value(2 * (count - 1)) * columns[count - 1]
}

// Returns true if `product` takes these polynomials, and is the faster way to multiply them.
pub inline fn suits(a: [Coefficient], b: [Coefficient]) -> Bool {
  // The first terms stand for the rest, so that small products pay next to nothing for this test.
  if a[0].to_int() is some(x) and b[0].to_int() is some(y) and x.checked_mul(y) is not none {
    return false
  }

  has_many_short_terms(a) and has_many_short_terms(b)
}

// The columns visit every pair of terms, so they're slow if most of those are 0.
fn has_many_short_terms(amounts: [Coefficient]) -> Bool {
  amounts.count(amount => not amount.is_zero()) >= max(min_terms, amounts.size / 4)
    and amounts.all(amount => amount.with_limbs(limbs => limbs.size <= max_limbs))
}

pub fn product(a: [Coefficient], b: [Coefficient]) -> List<Coefficient> {
  claim result.size == a.size + b.size - 1
  claim every m in 0..result.size {
    result[m].value() == sum_below(a.size, i => value_at(a, i) * value_at(b, m - i))
  }

  List.filled_by(a.size + b.size - 1, power => product_term(a, b, power))
}

fn product_term(a: [Coefficient], b: [Coefficient], power: Size) -> Coefficient {
  proved require power < a.size + b.size - 1

  claim result.value() == sum_below(a.size, i => value_at(a, i) * value_at(b, power - i))

  var columns: Columns = [0; 2 * max_limbs]
  (first, end) = (max(0, power + 1 - b.size), min(a.size, power + 1))
  for at in first..end {
    invariant total_of(columns) == sum_below(at, i => value_at(a, i) * value_at(b, power - i))

    add_product(edit columns, a[at], b[power - at])
  }

  proof zeros_add_nothing(end, a.size, i => value_at(a, i) * value_at(b, power - i))
  carried(columns)
}

inline fn add_product(edit columns: Columns, a: Coefficient, b: Coefficient) {
  claim total_of(columns) == total_of(old columns) + a.value() * b.value()

  if a.is_zero() or b.is_zero() { return }
  sign = if a.is_negative() == b.is_negative() { 1 } else { -1 }
  a.with_limbs(x => b.with_limbs(y => add_limbs(edit columns, x, y, sign)))
}

inline fn add_limbs(edit columns: Columns, a: [u64], b: [u64], sign: Int) {
  proved require sign == 1 or sign == -1

  claim total_of(columns) == total_of(old columns) + sign * (limbs_value(a) * limbs_value(b))

  for i, x in a {
    invariant total_of(columns)
      == total_of(old columns) + sign * (limbs_value(a[..i]) * limbs_value(b))

    spec before = total_of(columns)
    for j, y in b {
      invariant total_of(columns) == before + sign * (place_value(2 * i) * x * limbs_value(b[..j]))

      add_to_column(edit columns, i + j, i128(x *% y) * sign)
      add_to_column(edit columns, i + j + 1, i128(x.mul_high(y)) * sign)
      proof product_fills_two_columns(i, x, j, b)
    }

    proof big.prefix_value_step(a, i)
  }
}

inline fn add_to_column(edit columns: Columns, at: Size, amount: i128) {
  require at < columns.size

  claim total_of(columns) == total_of(old columns) + place_value(2 * at) * amount

  spec before = columns
  columns[at] += amount
  proof one_column_differs(before, columns, at, columns.size)
}

fn carried(columns: Columns) -> Coefficient {
  claim result.value() == total_of(columns)

  var (limbs, carry) = carry_through(columns, 1)
  is_negative = carry < 0
  if is_negative { (limbs, carry) = carry_through(columns, -1) }
  top = u64(carry)
  proof big.value_after_store(limbs, 2 * max_limbs, top)
  limbs[2 * max_limbs] = top
  Coefficient.from_big(Integer.from_sign_and_magnitude(is_negative, Nat.from_limbs(limbs)))
}

// Returns the limbs of the total times `sign`, with a spare one on top, and what's left to carry.
inline fn carry_through(columns: Columns, sign: Int) -> ([u64; 2 * max_limbs + 1], i128) {
  proved require sign == 1 or sign == -1

  claim limbs_value(result.0) + place_value(4 * max_limbs) * result.1 == sign * total_of(columns)
  claim result.0[2 * max_limbs] == 0

  var limbs = [u64(0); 2 * max_limbs + 1], carry = i128(0)
  for at, column in columns {
    invariant limbs_value(limbs) + place_value(2 * at) * carry == sign * total_below(columns, at)

    total = carry + column * sign
    proof big.value_after_store(limbs, at, u64.wrap(total))
    proof big.limb_and_carry_value(at, u64.wrap(total), total >> 64, total)
    limbs[at] = u64.wrap(total)
    carry = total >> 64
  }

  (limbs, carry)
}
