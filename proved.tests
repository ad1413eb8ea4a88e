test "a full turn restores a point, and part of one doesn't" {
  plane = Plane(23)
  start = plane.point(List.filled_by(22, k => k * k - 7))
  expect rotate_by_each(plane, start, [5, -2, 20]) == start
  expect rotate_by_each(plane, start, [5, -2, 19]) != start
}
