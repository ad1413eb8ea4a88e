import cyclotomic { Plane, Point }

fn main() {
  plane = Plane(8)

  // Each strap of this star runs from an inner corner to a tip, three eighths of a turn along.
  straps = List.filled_by(8, k => (plane.unit(k), plane.unit(k + 3).scale(2)))
  (from, to) = straps[0]
  var crossings = List<Point>()
  for (a, b) in straps[1..] {
    if plane.meet_segments(from, to, a, b) is :point(crossing) { crossings.push(crossing) }
  }

  for k, crossing in plane.sorted_along(from, to, crossings) {
    Console.print("{if k % 2 == 0 { "over" } else { "under" }} at {crossing}")
  }
}
