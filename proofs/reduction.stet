// What each edit in `Relation.reduce` does to the remainder of its list of sums.

part of relation

spec fn is_raised(before: [Coefficient], after: [Coefficient], at: Int, amount: Int) -> Bool {
  0 <= at < before.size
    and after.size == before.size
    and after[at].value() == before[at].value() + amount
    and every i in 0..before.size { i == at or after[i].value() == before[i].value() }
}

proof fn nothing_leaves_nothing(relation: Relation, amounts: [Coefficient]) {
  require every amount in amounts { amount.value() == 0 }

  claim every k in 0..relation.degree { relation.remainder_of(amounts, k) == 0 }
}

proof fn raises_remainder(
  relation: Relation,
  before: [Coefficient],
  after: [Coefficient],
  at: Int,
  amount: Int,
) {
  require is_raised(before, after, at, amount)

  claim every k in 0..relation.degree {
    relation.remainder_of(after, k)
      == relation.remainder_of(before, k) + amount * relation.remainder(at, k)
  } by {
    one_term_differs(
      before.size,
      at,
      i => value_at(after, i) * relation.remainder(i, k),
      i => value_at(before, i) * relation.remainder(i, k),
    )
  }
}

proof fn adds_a_step(
  relation: Relation,
  before: [Coefficient],
  after: [Coefficient],
  direction: Int,
  amount: Int,
) {
  spec exponent = direction.floor_mod(relation.order)
  spec at = if exponent < relation.span { exponent } else { exponent - relation.span }
  spec change = if exponent < relation.span { amount } else { -amount }

  require is_raised(before, after, at, change)

  claim every k in 0..relation.degree {
    relation.remainder_of(after, k)
      == relation.remainder_of(before, k) + amount * relation.step(direction, k)
  }

  raises_remainder(relation, before, after, at, change)
}

proof fn adds_a_term(
  relation: Relation,
  before: [Coefficient],
  after: [Coefficient],
  shift: Int,
  done: Int,
  leading: Int,
) {
  require shift >= 0, 0 <= done < relation.terms.size

  spec term = relation.terms[done]

  require is_raised(before, after, shift + term.direction, leading * term.amount.value())

  claim every k in 0..relation.degree {
    relation.remainder_of(after, k) - leading * relation.replaced(done + 1, shift, k)
      == relation.remainder_of(before, k) - leading * relation.replaced(done, shift, k)
  }

  raises_remainder(relation, before, after, shift + term.direction, leading * term.amount.value())
}

proof fn last_term(relation: Relation, rest: [Coefficient], leading: Coefficient) {
  claim every k in 0..relation.degree {
    relation.remainder_of(rest + [leading], k)
      == relation.remainder_of(rest, k) + leading.value() * relation.remainder(rest.size, k)
  } by {
    same_terms(
      rest.size,
      i => value_at(rest + [leading], i) * relation.remainder(i, k),
      i => value_at(rest, i) * relation.remainder(i, k),
    )
  }
}

proof fn is_its_own_remainder(relation: Relation, amounts: [Coefficient]) {
  require amounts.size == relation.degree

  claim every k in 0..relation.degree {
    relation.remainder_of(amounts, k) == amounts[k].value()
  } by {
    only_term(amounts.size, k, i => value_at(amounts, i) * relation.remainder(i, k))
  }
}

pub proof fn steps_repeat(relation: Relation, turn: Int, offset: Int, k: Int) {
  claim relation.step(turn.floor_mod(relation.order) + offset, k) == relation.step(turn + offset, k)

  prove (turn.floor_mod(relation.order) + offset).floor_mod(relation.order)
    == (turn + offset).floor_mod(relation.order)
}
