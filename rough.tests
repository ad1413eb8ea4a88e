import ./test/models/series { cos_sin }

// Returns true if the true end of the amounts is within the vector's error.
fn covers(vector: Vector, order: Order, amounts: [Int]) -> Bool {
  more = 64
  var x = Integer.from_int(vector.x).shl(more), y = Integer.from_int(vector.y).shl(more)
  for direction, amount in amounts {
    if amount == 0 { continue }
    (cosine, sine) = cos_sin(direction, order, bits + more)
    (x, y) = (x.sub(cosine.mul_int(amount)), y.sub(sine.mul_int(amount)))
  }

  error = Integer.from_int(vector.error).shl(more)
  x.abs().compare(error) <= 0 and y.abs().compare(error) <= 0
}

test "a rough vector covers the true one" (lanes: Lanes) {
  order = each(15, 16, 20, 24, 30)
  table = WordTable(order, lane_count)
  vector = table.locate_lanes(lanes)
  expect covers(vector, order, lanes.map(lane => Int(lane)))
  expect table.locate(lanes.map(lane => Coefficient(lane))) == vector
}

// A step by itself has no other amount's error to hide behind.
test "a rough vector covers the true one for steps in any single direction, however many there are" {
  (order, degree) = each((11, 10), (23, 22), (27, 18), (101, 100))
  table = WordTable(order, degree)
  for direction in 0..degree {
    amounts = List.filled(direction, 0) + [if direction % 2 == 0 { 1000 } else { -1000 }]
    expect covers(try table.locate(amounts.map(amount => Coefficient(amount))), order, amounts)
  }
}

test "a rough vector with many coefficients covers the true one" (amounts: [i16; 22]) {
  vector = try WordTable(23, 22).locate(amounts.map(amount => Coefficient(amount)))
  expect covers(vector, 23, amounts.map(amount => Int(amount)))
}

test "amounts are located only while their total fits" {
  table = WordTable(11, 10)
  half = max_total / 2
  expect covers(try table.locate([Coefficient(half), Coefficient(-half)]), 11, [half, -half])
  expect table.locate([Coefficient(half), Coefficient(-half - 1)]) is none
  expect table.locate([Coefficient(Int.min_value())]) is none
}

test "a clear turn is settled, and one that's within the error isn't" {
  east = Vector { x: 1000, y: 0, error: 1 }
  expect is_left_turn(east, Vector { x: 1000, y: 3, error: 1 }) == true
  expect is_left_turn(east, Vector { x: 1000, y: -3, error: 1 }) == false
  expect is_left_turn(east, Vector { x: 1000, y: 2, error: 1 }) is none
}
