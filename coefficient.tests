// Numbers on both sides of each place where a sum or a product leaves a word.
fn edges() -> List<Integer> {
  var numbers = List<Integer>()
  for bits in [0, 32, 63, 64] {
    for offset in -1..=1 {
      number = Integer.from_int(1).shl(bits).add_int(offset)
      numbers.extend([number, number.neg()])
    }
  }

  numbers
}

test "arithmetic at the edges of a word agrees with big integers" {
  for a in edges() {
    for b in edges() {
      (x, y) = (Coefficient.from_big(a), Coefficient.from_big(b))
      expect x.add(y).to_big() == a.add(b)
      expect x.sub(y).to_big() == a.sub(b)
      for c in edges() {
        var total = Coefficient.from_big(c)
        total.add_product(x, y)
        expect total == Coefficient.from_big(c.add(a.mul(b)))
      }
    }
  }
}

test "a number that shrinks goes back into a word" {
  largest = Coefficient(Int.max_value())
  grown = largest.add(Coefficient(1))
  expect grown.to_int() is none
  expect grown.sub(Coefficient(1)) == largest
  expect grown.sub(grown).is_zero()
}
