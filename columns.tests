import ./test/models/model { Amount, values }

fn agrees_with_big(a: [Integer], b: [Integer]) -> Bool {
  var expected = List.filled_by(a.size + b.size - 1, _ => Integer.from_int(0))
  for i, x in a {
    for j, y in b { expected[i + j] = expected[i + j].add(x.mul(y)) }
  }

  product(stored(a), stored(b)) == stored(expected)
}

fn stored(numbers: [Integer]) -> List<Coefficient> {
  numbers.map(number => Coefficient.from_big(number))
}

test "products agree with those of `big`" (a: [Amount; 7], b: [Amount; 5]) {
  expect agrees_with_big(values(a), values(b))
}

test "products that carry out of every column, or borrow from it, agree with those of `big`" {
  long = Integer.from_int(1).shl(each(63, 64, 128, 64 * max_limbs)).add_int(-1)
  a = List.filled_by(9, _ => long)
  expect agrees_with_big(a, a)
  expect agrees_with_big(a, a.map(x => x.neg()))
  expect agrees_with_big(a, [
    long,
    long.neg(),
    Integer.from_int(-1),
    Integer.from_int(Int.min_value()),
  ])
}

test "columns suit many terms of a few words, and no longer one" {
  limit = Integer.from_int(1).shl(64 * max_limbs)
  long = stored(List.filled_by(min_terms, _ => limit.add_int(-1)))
  small = List.filled_by(min_terms, _ => Coefficient(100))
  expect suits(long, long) and suits(small, long) and suits(long, small)
  expect not suits(small, small) and not suits(long[1..], long)
  expect not suits(long + stored([limit]), long) and not suits(long, long + stored([limit.neg()]))
}

test "columns don't suit products that fit in words, or terms that are mostly 0" {
  (medium, small) =
    (List.filled_by(8, _ => Coefficient(1 << 40)), List.filled_by(8, _ => Coefficient(9)))
  expect suits(medium, medium) and not suits(medium, small)
  expect not suits(medium + coefficient.zeros(100), medium)
}
