// Points of up to eight small coefficients, which fit in one vector register and need no heap. That
// covers every order up to 10, and 12, 14, 15, 16, 18, 20, 24 and 30.

import ./coefficient { Coefficient, value_at }
import ./relation { Relation }
import ./sums { sum_below }

pub const lane_count = 8

// Eight lanes then add up within an i32, and 64 products of two within an Int.
const lane_limit = 1 << 27

pub type Lane = i32 where -lane_limit <= it <= lane_limit

pub type LaneNumber = Int where 0 <= it < lane_count

// The lanes past the plane's degree are 0.
pub type Lanes = [Lane; lane_count]

pub spec fn lane_at(lanes: Lanes, k: Int) -> Int {
  if 0 <= k < lane_count { lanes[k] } else { 0 }
}

pub spec fn fits_in_lane(number: Int) -> Bool { -lane_limit <= number <= lane_limit }

pub spec fn can_pack(amounts: [Coefficient]) -> Bool {
  amounts.size <= lane_count and every k in 0..amounts.size { fits_in_lane(amounts[k].value()) }
}

// Returns none if there are too many amounts, or one is too large.
pub fn pack(amounts: [Coefficient]) -> Lanes? {
  claim (result is not none) == can_pack(amounts)
  claim if result is some(lanes) {
    every k in 0..lane_count { lanes[k] == value_at(amounts, k) }
  }

  if amounts.size > lane_count { return none }
  var words = [0; lane_count]
  for k, amount in amounts { words[k] = try amount.to_int() }
  narrow(words)
}

// Returns none if a word is too large.
pub inline fn narrow(words: [Int; lane_count]) -> Lanes? {
  claim (result is not none) == every k in 0..lane_count { fits_in_lane(words[k]) }
  claim if result is some(lanes) {
    every k in 0..lane_count { lanes[k] == words[k] }
  }

  var lanes: Lanes = [0; lane_count]
  for k in 0..lane_count {
    if not (-lane_limit <= words[k] <= lane_limit) { return none }
    lanes[k] = i32(words[k])
  }

  lanes
}

pub inline fn words_by(word_at: fn(LaneNumber) -> Int) -> [Int; lane_count] {
  var words = [0; lane_count]
  for k in 0..lane_count { words[k] = word_at(k) }
  words
}

// Below order 105, a direction's coefficients are never larger than this.
type Unit = i32 where -1 <= it <= 1

// The stored form of each direction of a plane. The rows go on past both ends of a turn, so that a
// direction can be added to a lane's number without wrapping it.
pub type Directions {
  degree: Size,
  rows: List<[Unit; lane_count]>,
  pub readonly relation: ProofOnly<Relation>,
}
  claim @degree == @relation.degree, @degree <= lane_count
  claim every at, row in @rows {
    every k in 0..@degree { row[k] == @relation.step(at - lane_count, k) }
  }
  claim every row in @rows {
    every k in @degree..lane_count { row[k] == 0 }
  }

// Returns none if the plane's points have too many coefficients to pack.
pub fn Directions.of(relation: Relation) -> Directions? {
  claim (result is not none) == (relation.degree <= lane_count)
  claim if result is some(directions) { identical(directions.relation, relation) }

  if relation.degree > lane_count { return none }
  rows = List.filled_by(relation.order + 3 * lane_count, row => {
    amounts = relation.reduce([Coefficient(1)], _ => row - lane_count)
    lanes = pack(amounts) else panic("a direction's coefficients are small")
    var units: [Unit; lane_count] = [0; lane_count]
    for k in 0..lane_count { units[k] = lanes[k] }
    units
  })

  Directions { degree: relation.degree, rows, relation: proof_only(relation) }
}

pub fn Directions.unit(self, direction: Size) -> Lanes {
  claim every k in 0..@degree { result[k] == @relation.step(direction, k) }
  claim every k in @degree..lane_count { result[k] == 0 }

  var lanes: Lanes = [0; lane_count]
  for k, amount in @rows[direction + lane_count] { lanes[k] = amount }
  lanes
}

// Moves each lane k to direction `turn + k`.
pub simd fn Directions.rotate(self, lanes: Lanes, turn: Size) -> [Int; lane_count] {
  claim every k in 0..@degree {
    result[k] == sum_below(lane_count, i => lane_at(lanes, i) * @relation.step(turn + i, k))
  }

  claim every k in @degree..lane_count { result[k] == 0 }

  rows = @rows[turn + lane_count..turn + 2 * lane_count]
  var sums = [i32(0); lane_count]
  for i in 0..lane_count {
    for k in 0..lane_count { sums[k] += lanes[i] * rows[i][k] }
  }

  words_by(k => sums[k])
}

// Moves each lane k to direction `turn - k`.
pub simd fn Directions.reflect(self, lanes: Lanes, turn: Size) -> [Int; lane_count] {
  claim every k in 0..@degree {
    result[k] == sum_below(lane_count, i => lane_at(lanes, i) * @relation.step(turn - i, k))
  }

  claim every k in @degree..lane_count { result[k] == 0 }

  rows = @rows[turn + 1..turn + 1 + lane_count]
  var sums = [i32(0); lane_count]
  for i in 0..lane_count {
    for k in 0..lane_count { sums[k] += lanes[i] * rows[lane_count - 1 - i][k] }
  }

  words_by(k => sums[k])
}

// Coefficient k of the first `count` lanes, when they're turned.
pub spec fn Directions.turned(self, lanes: Lanes, count: Int, steps: Int, k: Int) -> Int {
  sum_below(count, j => lane_at(lanes, j) * @relation.step(steps + j, k))
}

// Coefficient k of the product of the first `count` lanes of each.
pub spec fn Directions.product(self, a: Lanes, b: Lanes, count: Int, k: Int) -> Int {
  sum_below(count, i => lane_at(a, i) * @turned(b, count, i, k))
}

// How many lanes a product reads.
pub spec fn Directions.width(self) -> Int {
  claim @degree <= result <= lane_count

  if @degree <= 4 { 4 } else if @degree <= 6 { 6 } else { 8 }
}

pub fn Directions.mul(self, a: Lanes, b: Lanes) -> [Int; lane_count] {
  claim every k in 0..@degree { result[k] == @product(a, b, @width(), k) }
  claim every k in @degree..lane_count { result[k] == 0 }

  if @degree <= 4 {
    @mul_first<4>(a, b)
  } else if @degree <= 6 {
    @mul_first<6>(a, b)
  } else {
    @mul_first<8>(a, b)
  }
}

// Multiplies with loops that are unrolled for the first `n` lanes, given that the rest are 0.
simd fn Directions.mul_first<n>(self, a: Lanes, b: Lanes) -> [Int; lane_count] {
  claim every k in 0..@degree { result[k] == @product(a, b, n, k) }
  claim every k in @degree..lane_count { result[k] == 0 }

  rows = @rows[lane_count..3 * lane_count]
  var sums = [0; lane_count]
  for i in 0..n {
    invariant every k in 0..@degree {
      sums[k] == sum_below(i, at => lane_at(a, at) * @turned(b, n, at, k))
    }

    invariant every k in @degree..lane_count { sums[k] == 0 }

    var turned = [i32(0); lane_count]
    for j in 0..n {
      invariant every k in 0..@degree { turned[k] == @turned(b, j, i, k) }
      invariant every k in @degree..lane_count { turned[k] == 0 }

      for k in 0..lane_count { turned[k] += b[j] * rows[i + j][k] }
    }

    for k in 0..lane_count { sums[k] += Int(a[i]) * turned[k] }
  }

  sums
}
