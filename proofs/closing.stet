// Why every step turns into the next, if the last one turns into the first.

part of relation

proof fn remainder_shifts(relation: Relation, exponent: Int, k: Int) {
  require exponent >= 0
  decreases (exponent, relation.terms.size + 1)

  claim sum_below(
    relation.degree,
    i => relation.remainder(exponent, i) * relation.remainder(1 + i, k),
  ) == relation.remainder(exponent + 1, k)

  if exponent < relation.degree {
    only_term(
      relation.degree,
      exponent,
      i => relation.remainder(exponent, i) * relation.remainder(1 + i, k),
    )
    return
  }

  (count, shift) = (relation.terms.size, exponent - relation.degree)
  terms_shift(relation, count, shift, k)
}

proof fn terms_shift(relation: Relation, count: Int, shift: Int, k: Int) {
  require shift >= 0, 0 <= count <= relation.terms.size
  decreases (shift + relation.degree, count)

  claim sum_below(
    relation.degree,
    i => relation.replaced(count, shift, i) * relation.remainder(1 + i, k),
  ) == relation.replaced(count, shift + 1, k)

  if count == 0 { return }

  last = count - 1
  (exponent, amount) = (shift + relation.terms[last].direction, relation.terms[last].amount.value())
  terms_shift(relation, last, shift, k)
  remainder_shifts(relation, exponent, k)
  weighted_sums_add(
    relation.degree,
    i => relation.replaced(count, shift, i),
    i => relation.replaced(last, shift, i),
    amount,
    i => relation.remainder(exponent, i),
    i => relation.remainder(1 + i, k),
  )
}

// In an even order, the second half of a turn is the first half reversed.
proof fn step_is_remainder(relation: Relation, direction: Int, exponent: Int, sign: Int) {
  require 0 <= exponent < relation.span
  require sign == 1 and direction.floor_mod(relation.order) == exponent
    or sign == -1 and direction.floor_mod(relation.order) == exponent + relation.span

  claim every i in 0..relation.degree {
    relation.step(direction, i) == relation.remainder(exponent, i) * sign
  }

  claim every k in 0..relation.degree {
    relation.turned_step(direction, 1, k) == turned_remainder(relation, exponent, k) * sign
  } by {
    in_proportion(
      relation.degree,
      i => relation.step(direction, i),
      1,
      i => relation.remainder(exponent, i),
      sign,
      i => relation.step(1 + i, k),
    )
  }
}

spec fn turned_remainder(relation: Relation, exponent: Int, k: Int) -> Int {
  sum_below(relation.degree, i => relation.remainder(exponent, i) * relation.step(1 + i, k))
}

proof fn remainder_turns(relation: Relation, exponent: Int, k: Int) {
  require 0 <= exponent < relation.span - 1, 0 <= k < relation.degree

  claim turned_remainder(relation, exponent, k) == relation.remainder(exponent + 1, k)

  prove every i in 0..relation.span - 1 { relation.step(1 + i, k) == relation.remainder(1 + i, k) }

  remainder_shifts(relation, exponent, k)
}

pub proof fn last_step_settles_all(relation: Relation, direction: Int, k: Int) {
  require 0 <= direction < relation.order, 0 <= k < relation.degree
  require relation.turned_step(-1, 1, k) == relation.step(0, k)

  claim relation.turned_step(direction, 1, k) == relation.step(direction + 1, k)

  span = relation.span
  (exponent, sign) = if direction < span { (direction, 1) } else { (direction - span, -1) }
  step_is_remainder(relation, direction, exponent, sign)
  if exponent < span - 1 {
    remainder_turns(relation, exponent, k)
    return
  }

  step_is_remainder(relation, -1, exponent, if relation.order == span { 1 } else { -1 })
}
