// Cosines and sines by the textbook series, which share nothing with the package's own method.

import big { Integer }

// Each term loses a few units, and these are far more than all of them together can reach.
const spare = 64

// Returns the cosine and sine of `steps / order` of a turn, times 2^bits, rounded to the nearest.
pub fn cos_sin(steps: Int, order: Int, bits: Size) -> (Integer, Integer) {
  scale = bits + spare
  pi = arctan_of_inverse(5, scale).mul_int(16).sub(arctan_of_inverse(239, scale).mul_int(4))
  angle = over(pi.mul_int(2 * steps.floor_mod(order)), order)
  var sums = List.filled_by(4, _ => Integer.from_int(0))
  var term = Integer.from_int(1).shl(scale)
  var k = 0
  while not term.is_zero() {
    sums[k % 4] = sums[k % 4].add(term)
    k += 1
    term = over(term.mul(angle).shr(scale), k)
  }

  (rounded(sums[0].sub(sums[2])), rounded(sums[1].sub(sums[3])))
}

fn arctan_of_inverse(x: Int, scale: Size) -> Integer {
  var sum = Integer.from_int(0), power = over(Integer.from_int(1).shl(scale), x), odd = 1
  while not power.is_zero() {
    sum = sum.add(over(power, odd))
    power = over(power, -x * x)
    odd += 2
  }

  sum
}

fn over(number: Integer, divisor: Int) -> Integer {
  (number.div_rem_truncated(Integer.from_int(divisor)) else panic("division by 0")).quotient
}

fn rounded(number: Integer) -> Integer { number.shr(spare - 1).add_int(1).shr(1) }
