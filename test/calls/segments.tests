import cyclotomic { Plane, Point, SegmentMeeting }
import sim
import tasks
import ../helpers/hairs { tiny }
import ../helpers/points { fraction }

// Returns what the segment from [0, 0] to [4, 0] shares with another.
fn shared_with(plane: Plane, c: [Int], d: [Int]) -> SegmentMeeting {
  plane.meet_segments(plane.origin(), plane.point([4, 0]), plane.point(c), plane.point(d))
}

test "segments share nothing, a point or a stretch" {
  plane = Plane(4)
  :point(crossing) = shared_with(plane, [1, -1], [2, 2]) else panic("they cross")
  expect "{crossing}" == "[4, 0] / 3 in 4 directions"
  expect shared_with(plane, [6, 0], [2, 0]) == :stretch(plane.point([2, 0]), plane.point([4, 0]))
  expect shared_with(plane, [4, 0], [6, 0]) == :point(plane.point([4, 0]))
  expect shared_with(plane, [3, 0], [3, 0]) == :point(plane.point([3, 0]))
  expect shared_with(plane, [5, -1], [5, 1]) == :nothing
  expect shared_with(plane, [5, 0], [6, 0]) == :nothing
  expect shared_with(plane, [3, 1], [3, 1]) == :nothing
}

// Counts the places where a regular polygon's diagonals cross, and those of them that are whole.
fn crossings_inside(order: Int) -> (Int, Int) {
  plane = Plane(order)
  corners = List.filled_by(order, k => plane.unit(k))
  var chords = List<(Point, Point)>(), places = Set<Point>()
  for k, a in corners {
    for b in corners[..k] { chords.push((a, b)) }
  }

  for k, (a, b) in chords {
    for (c, d) in chords[..k] {
      if plane.meet_segments(a, b, c, d) is :point(place) and not corners.has(place) {
        places.add(place)
      }
    }
  }

  (places.size, places.count(place => place.denominator().to_int() == 1))
}

test crossings_inside {
  7  => (35, 35)
  12 => (301, 121)
  30 => (16_801, 10_531)
}

// A grid that's wide enough for four points in a row, and high enough for a crossing in the middle.
const columns = 4
const rows = 3

// A place where two of the grid's lines cross.
data Node { x: Int, y: Int }

// The place (x / parts, y / parts).
data Spot { x: Int, y: Int, parts: Int }

fn is_on_segment(spot: Spot, c: Node, d: Node) -> Bool {
  (cx, cy) = (c.x * spot.parts - spot.x, c.y * spot.parts - spot.y)
  (dx, dy) = (d.x * spot.parts - spot.x, d.y * spot.parts - spot.y)
  cx * dy == cy * dx and cx * dx <= 0 and cy * dy <= 0
}

// Returns, in order, each fraction of the way along a segment at which another could meet it.
fn stops() -> List<(Int, Int)> {
  var all = List<(Int, Int)>()
  for parts in 1..=2 * (columns - 1) * (rows - 1) {
    for gone in 0..=parts {
      if gone.gcd(parts) == 1 { all.push((gone, parts)) }
    }
  }

  all.sort_with((p, q) => p.0 * q.1 < q.0 * p.1)
  all
}

const every_stop: List<(Int, Int)> = stops()

// Walks from `a` to `b`, and returns the stops that are on the other segment.
fn shared_spots(a: Node, b: Node, c: Node, d: Node) -> List<Spot> {
  every_stop.filter_map(((gone, parts)) => {
    spot = Spot { x: a.x * parts + (b.x - a.x) * gone, y: a.y * parts + (b.y - a.y) * gone, parts }
    if is_on_segment(spot, c, d) { some(spot) } else { none }
  })
}

// Where the grid lies in a plane. Slanting or squashing it doesn't change what meets what.
data Frame { corner: Point, across: Point, up: Point }

fn Frame.place(self, plane: Plane, spot: Spot) -> Point {
  offset = @across.scale(spot.x).add(@up.scale(spot.y))
  @corner.add(plane.mul(offset, fraction(plane, [1], spot.parts) else panic("there are parts")))
}

fn agrees_on_every_pair(plane: Plane, frame: Frame) -> Bool {
  nodes = List.filled_by(columns * rows, k => Node { x: k % columns, y: k / columns })
  points = nodes.map(node => frame.place(plane, Spot { x: node.x, y: node.y, parts: 1 }))
  pairs = List.filled_by(nodes.size * nodes.size, k => (k / nodes.size, k % nodes.size))
  for (a, b) in pairs {
    for (c, d) in pairs {
      spots = shared_spots(nodes[a], nodes[b], nodes[c], nodes[d])
      var expected: SegmentMeeting = :nothing
      if spots.first() is some(first) and spots.last() is some(last) {
        (start, end) = (frame.place(plane, first), frame.place(plane, last))
        expected = if start == end { :point(start) } else { :stretch(start, end) }
      }

      if plane.meet_segments(points[a], points[b], points[c], points[d]) != expected {
        return false
      }
    }
  }

  true
}

test "every two segments of a small grid share what a walk along the first one finds" {
  plane = Plane(each(3, 4, 11))
  expect agrees_on_every_pair(plane, Frame {
    corner: plane.origin(),
    across: plane.unit(0),
    up: plane.unit(1),
  })
}

test "segments of a grid of fractions that's squashed to a hair, either way, share what a walk finds" {
  plane = Plane(12)
  hair = tiny(plane, 6)
  (corner, long) = (try fraction(plane, [3, -1, 2], 7), try fraction(plane, [1, 2, 0, 3], 2))
  (across, up) = each((long, hair), (hair, long))
  expect agrees_on_every_pair(plane, Frame { corner, across, up })
}

// Each pentagram's crossings are the tips of the next, which is smaller by the golden ratio
// squared.
test "crossings of crossings are the points that division gives" {
  plane = Plane(5)
  golden = plane.point([0, 0, -1, -1])
  (ratio, center) = (plane.mul(golden, golden).scale(-1), try fraction(plane, [1, 2], 3))
  var arm = try fraction(plane, [3, 0, 1], 7)
  var tips = List.filled_by(5, k => center.add(plane.rotate(arm, k)))
  for _ in 0..300 {
    tips = List.filled_by(5, k => {
      [a, b, c, d] = [1, 3, 2, 4].map(offset => tips[(k + offset) % 5]) else panic("four tips")
      :point(crossing) = plane.meet_segments(a, b, c, d) else panic("they cross")
      crossing
    })

    arm = try plane.div(arm, ratio)
    expect tips == List.filled_by(5, k => center.add(plane.rotate(arm, k)))
  }
}

test "another plane's points make no segment" {
  sim.allow_panics(1)
  (plane, stranger) = (Plane(12), Plane(5).unit(1))
  origin = plane.origin()
  expect tasks.isolated(() => plane.meet_segments(origin, origin, origin, stranger)) fails _
}
