test "the tiles fit edge to edge, in one piece with no holes" {
  plane = Plane(12)
  tiles = grow(plane, 8.0)
  var vertices = Set<Point>(), edges = Set<(Point, Point)>()
  for tile in tiles {
    expect tile.corners.size is 3 | 4 | 6
    for index, corner in tile.corners {
      next = tile.corners[(index + 1) % tile.corners.size]
      expect tile.corners.all(other => plane.side(corner, next, other) != :right)
      expect not edges.has((corner, next))
      edges.add((corner, next))
      vertices.add(corner)
    }
  }

  // This is Euler's formula. An inner edge was counted once from each side.
  inner = edges.count(((from, to)) => edges.has((to, from))) / 2
  expect vertices.size - (edges.size - inner) + tiles.size == 1
  expect tiles.size > 300
}
