// If one didn't, its long fractions would be right, but slow.
test "every plane closes its turn" {
  for order in 1..=420 { expect Plane(order).closes_turn() }
}
