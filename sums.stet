// Sums for claims, and the facts about them that several proofs use.

// f(0) + f(1) + … + f(count - 1).
pub spec fn sum_below(count: Int, f: fn(Int) -> Int) -> Int { range_list(0, count).sum(f) }

pub proof fn same_terms(count: Int, f: fn(Int) -> Int, g: fn(Int) -> Int) {
  require every i in 0..count { f(i) == g(i) }

  claim sum_below(count, f) == sum_below(count, g)
}

pub proof fn one_term_differs(count: Int, at: Int, f: fn(Int) -> Int, g: fn(Int) -> Int) {
  require 0 <= at < count, every i in 0..count { i == at or f(i) == g(i) }

  claim sum_below(count, f) == sum_below(count, g) + f(at) - g(at)
}

pub proof fn zeros_add_nothing(from: Int, count: Int, f: fn(Int) -> Int) {
  require 0 <= from <= count, every i in from..count { f(i) == 0 }

  claim sum_below(count, f) == sum_below(from, f)
}

pub proof fn only_term(count: Int, at: Int, f: fn(Int) -> Int) {
  require 0 <= at < count, every i in 0..count { i == at or f(i) == 0 }

  claim sum_below(count, f) == f(at)
}
