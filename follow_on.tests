// If one didn't, its long fractions would be right, but slow.
test "every plane closes its turn" {
  for order in 1..=420 { expect Plane(order).closes_turn() }
}

// This tries each step, so it doesn't rely on `closes_turn` or its proof.
test "turning any step by one gives the next" {
  for order in 1..=420 {
    plane = Plane(order)
    for direction in 0..order {
      expect plane.rotate(plane.unit(direction), 1) == plane.unit(direction + 1)
    }
  }
}
