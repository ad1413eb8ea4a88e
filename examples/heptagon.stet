import cyclotomic { Plane }

fn main() {
  plane = Plane(7)

  // Seven sides, each turned by a seventh, end exactly where they began.
  var corner = plane.origin()
  for direction in 0..7 { corner = corner.add(plane.unit(direction)) }
  Console.print("closed: {corner == plane.origin()}")

  // This is 2 cos(360° / 7) - 2, or about -0.75. Its 256th power is about 3e-32.
  var tiny = plane.unit(1).add(plane.unit(-1)).sub(plane.point([2]))
  for _ in 0..8 { tiny = plane.mul(tiny, tiny) }

  (from, to) = (plane.origin(), plane.unit(0))
  for steps in [0, 1, -1] {
    Console.print("turned by {steps}: {plane.side(from, to, to.add(plane.rotate(tiny, steps)))}")
  }
}
