// Gähler's shield tiling, which is made of triangles, squares and six-sided shields, turns by
// twelfths and never repeats.
//
// Each vertex has a shadow, which is where its path ends if every step's direction is multiplied
// by 5. A point is a vertex exactly when its shadow is in a certain dodecagon, the window. Shadows
// come as near to the window's edges as you like, and a wrong side would leave a hole or an
// overlap.

import cyclotomic { Plane, Point }

// The corners go counterclockwise.
pub data Tile { corners: List<Point> }

data Vertex { place: Point, shadow: Point }

// The length of a shadow's step, and the window's radius. Shadows start one unit off center, so
// that none lands exactly on an edge of the window, where two rival vertices would both be let in.
const shadow_scale = 7

// Returns the tiles that are met by spreading from the origin, up to `reach` along each axis.
pub fn grow(plane: Plane, reach: F64) -> List<Tile> {
  require plane.order() == 12

  var waiting: List<Vertex> = [Vertex { place: plane.origin(), shadow: plane.unit(3) }]
  var reached = Set.of([plane.origin()]), traced = Set<(Point, Int)>(), tiles = List<Tile>()
  while waiting.pop() is some(vertex) {
    for direction in 0..12 {
      next = neighbor(plane, vertex, direction) else continue
      if not traced.has((vertex.place, direction)) {
        tiles.push(trace_tile(plane, vertex, direction, edit traced))
      }

      if not reached.has(next.place) and is_within(plane, next.place, reach) {
        reached.add(next.place)
        waiting.push(next)
      }
    }
  }

  tiles
}

// Walks around the tile that's on the left of an edge, until the path meets its own start.
fn trace_tile(plane: Plane, start: Vertex, first: Int, edit traced: Set<(Point, Int)>) -> Tile {
  var corners = List<Point>(), vertex = copy start, direction = first

  // allow(may-not-terminate): every tile closes within six sides.
  loop {
    next = neighbor(plane, vertex, direction) else {
      direction = (direction + 11) % 12
      continue
    }

    corners.push(vertex.place)
    traced.add((vertex.place, direction))
    if next.place == start.place { return Tile { corners } }
    vertex = next
    direction = (direction + 5) % 12  // The sharpest left turn is tried first.
  }
}

// Returns the vertex that's one step away in this direction, if there is one.
fn neighbor(plane: Plane, vertex: Vertex, direction: Int) -> Vertex? {
  shadow = vertex.shadow.add(plane.unit(5 * direction).scale(shadow_scale))
  if not is_in_window(plane, shadow) { return none }
  Vertex { place: vertex.place.add(plane.unit(direction)), shadow }
}

fn is_in_window(plane: Plane, shadow: Point) -> Bool {
  var from = plane.point([shadow_scale])
  for _ in 0..12 {
    to = plane.rotate(from, 1)
    if plane.side(from, to, shadow) != :left { return false }
    from = to
  }

  true
}

fn is_within(plane: Plane, place: Point, reach: F64) -> Bool {
  plane.position(place) is some(at) and at.x.abs() <= reach and at.y.abs() <= reach
}
