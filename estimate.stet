// Coordinates that are worked out from rounded cosines, with a bound on how wrong they can be.

import big { Integer }
import ./coefficient { Coefficient }

// The true value is within `error` of `value`.
pub data Estimate { value: Integer, error: Integer }

// Adds up each amount times its entry of a table, whose entries may each be off by 1.
pub fn Estimate.of(amounts: [Coefficient], entries: [Integer]) -> Estimate {
  require amounts.size == entries.size

  claim result.value.value() == dot(amounts, entries.map(entry => entry.value()))
  claim result.error.value() == total_size(amounts)

  var value = Integer.from_int(0), error = Integer.from_int(0)
  for at, amount in amounts {
    if amount.is_zero() { continue }
    value = value.add(amount.times_big(entries[at]))
    error = error.add(amount.to_big().abs())
  }

  Estimate { value, error }
}

// Returns true if the value is more than 2^bits times the error. With 0 bits, its sign is certain.
pub fn Estimate.is_good_to(self, bits: Size) -> Bool { @value.abs().compare(@error.shl(bits)) > 0 }

spec fn dot(amounts: [Coefficient], entries: [Int]) -> Int {
  last = amounts.last() else return 0
  at = amounts.size - 1
  dot(amounts[..at], entries) + last.value() * (entries.get(at) else 0)
}

spec fn total_size(amounts: [Coefficient]) -> Int {
  last = amounts.last() else return 0
  total_size(amounts[..amounts.size - 1]) + max(last.value(), -last.value())
}

// Whatever the true cosines are, if each entry is within 1 of its own, a good estimate has the true
// sum's sign. The true ones are given as fractions, with any denominator.
pub proof fn good_estimate_has_true_sign(
  amounts: [Coefficient],
  entries: [Integer],
  numerators: [Int],
  denominator: Int,
  bits: Size,
) {
  require amounts.size == entries.size, numerators.size == entries.size, denominator > 0
  require every i in 0..entries.size {
    -denominator <= numerators[i] - denominator * entries[i].value() <= denominator
  }

  spec estimate = Estimate.of(amounts, entries)
  claim if estimate.is_good_to(bits) {
    if estimate.value.sign() > 0 {
      dot(amounts, numerators) > 0
    } else {
      dot(amounts, numerators) < 0
    }
  }

  error_is_bounded(amounts, entries.map(entry => entry.value()), numerators, denominator)
}

proof fn error_is_bounded(
  amounts: [Coefficient],
  entries: [Int],
  numerators: [Int],
  denominator: Int,
) {
  require amounts.size <= entries.size, numerators.size == entries.size, denominator > 0
  require every i in 0..entries.size {
    -denominator <= numerators[i] - denominator * entries[i] <= denominator
  }

  spec limit = denominator * total_size(amounts)
  claim -limit <= dot(amounts, numerators) - denominator * dot(amounts, entries) <= limit

  if amounts.size > 0 {
    error_is_bounded(amounts[..amounts.size - 1], entries, numerators, denominator)
  }
}
