// Coordinates that are worked out from rounded cosines, with a bound on how wrong they can be.

import big { Integer }
import ./coefficient { Coefficient, value_at }
import ./cosines { entry_at }
import ./sums { is_within, product_error, size_of, spread, sum_below }

// The true value is within `error` of `value`.
pub data Estimate { value: Integer, error: Integer }

// Adds up each amount times its entry of a table, whose entries may each be off by 1.
pub fn Estimate.of(amounts: [Coefficient], entries: [Integer]) -> Estimate {
  require amounts.size == entries.size

  claim result.value.value()
    == sum_below(amounts.size, k => value_at(amounts, k) * entry_at(entries, k))
  claim result.error.value() == sum_below(amounts.size, k => size_of(value_at(amounts, k)))

  var value = Integer.from_int(0), error = Integer.from_int(0)
  for at, amount in amounts {
    invariant value.value() == sum_below(at, k => value_at(amounts, k) * entry_at(entries, k))
    invariant error.value() == sum_below(at, k => size_of(value_at(amounts, k)))

    if amount.is_zero() { continue }
    value = value.add(amount.times_big(entries[at]))
    error = error.add(amount.to_big().abs())
  }

  Estimate { value, error }
}

// Returns true if the value is more than 2^bits times the error. With 0 bits, its sign is certain.
pub fn Estimate.is_good_to(self, bits: Size) -> Bool { @value.abs().compare(@error.shl(bits)) > 0 }

pub fn Estimate.add(self, other: Estimate) -> Estimate {
  Estimate { value: @value.add(other.value), error: @error.add(other.error) }
}

pub fn Estimate.mul(self, other: Estimate) -> Estimate {
  claim result.value.value() == @value.value() * other.value.value()
  claim result.error.value() == @spread_with(other)

  error = @error.mul(other.value.abs().add(other.error)).add(other.error.mul(@value.abs()))
  Estimate { value: @value.mul(other.value), error }
}

// Divides by 2^bits. The value and the error each lose less than 1 to rounding.
pub fn Estimate.shr(self, bits: Size) -> Estimate {
  claim result.is_shortened(self, bits)

  Estimate { value: @value.shr(bits), error: @error.shr(bits).add_int(2) }
}

// How far a product can be from that of the two values.
pub spec fn Estimate.spread_with(self, other: Estimate) -> Int {
  spread(@value.value(), @error.value(), other.value.value(), other.error.value())
}

pub spec fn Estimate.allows(self, numerator: Int, denominator: Int) -> Bool {
  is_within(numerator, denominator, @value.value(), @error.value())
}

// This estimate, times 2^bits, takes in all of the other.
pub spec fn Estimate.is_shortened(self, other: Estimate, bits: Int) -> Bool {
  (@value.value() - @error.value()) * big.power(2, bits)
      <= other.value.value() - other.error.value()
    and other.value.value() + other.error.value()
      <= (@value.value() + @error.value()) * big.power(2, bits)
}

internal proof fn Estimate.still_allows(
  self,
  other: Estimate,
  bits: Int,
  x: Int,
  denominator: Int,
) {
  require @is_shortened(other, bits), denominator > 0, other.allows(x, denominator)

  claim @allows(x, denominator * big.power(2, bits))
}

// If two estimates cover `x / m` and `y / n`, their product covers that of the fractions.
internal proof fn Estimate.product_is_covered(
  self,
  other: Estimate,
  x: Int,
  m: Int,
  y: Int,
  n: Int,
) {
  require m > 0, n > 0, @allows(x, m), other.allows(y, n)

  claim is_within(x * y, m * n, @value.value() * other.value.value(), @spread_with(other))

  product_error(
    x,
    m,
    y,
    n,
    @value.value(),
    @error.value(),
    other.value.value(),
    other.error.value(),
  )
}
