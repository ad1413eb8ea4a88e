import big { Integer }
import ./test/models/model { Amount, values }

fn lowest_terms(amounts: [Int], denominator: Int) -> Text {
  require denominator > 0

  fraction = Fraction(amounts.map(amount => Coefficient(amount)), Coefficient(denominator))
  "{fraction.amounts.map(amount => amount.to_big())} / {fraction.denominator.to_big()}"
}

test lowest_terms {
  [6, -9], 12                => "[2, -3] / 4"
  [6, 10, 15], 30            => "[6, 10, 15] / 30"
  [0, 0], 7                  => "[0, 0] / 1"
  [Int.min_value()], 1 << 62 => "[-2] / 1"
}

test "a fraction is divided by the greatest common divisor that `big` finds" (
  tops: List<Amount>,
  bottom: Amount,
  shared: Amount,
) {
  factor = shared.value().abs().add_int(1)
  amounts = values(tops).map(amount => amount.mul(factor))
  denominator = bottom.value().abs().add_int(1).mul(factor)
  var common: Integer = copy denominator
  for amount in amounts { common = common.magnitude.gcd(amount.magnitude).to_integer() }

  fraction =
    Fraction(amounts.map(amount => Coefficient.from_big(amount)), Coefficient.from_big(denominator))
  expect fraction.amounts.map(amount => amount.times_big(common)) == amounts
  expect fraction.denominator.times_big(common) == denominator
}
