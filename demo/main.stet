// Prints a twelvefold tiling as an SVG. Its one optional argument is how many edges' lengths the
// picture reaches from its center.

import cyclotomic { Plane }
import ./tiling { Tile }

const picture_size = 900

// Tiles are grown this far past the picture's edge, so that none that shows is missing.
const margin = 3.0

fn main() -> u8 {
  reach = parse_reach(Env.args().map(arg => arg.to_int())) else {
    Log.line("usage: demo [REACH], where REACH is a whole number from 1 up")
    return 2
  }

  plane = Plane(12)
  scale = F64(picture_size / 2) / F64(reach)
  size = "width='{picture_size}' height='{picture_size}'"
  line_width = (scale / 24.0).to_fixed(3)
  Console.print("<svg xmlns='http://www.w3.org/2000/svg' {size}>")
  Console.print("<g stroke='#1d1d2c' stroke-width='{line_width}' stroke-linejoin='round'>")
  for tile in tiling.grow(plane, F64(reach) + margin) { Console.print(polygon(plane, tile, scale)) }
  Console.print("</g></svg>")
  0
}

fn parse_reach(args: [Int?]) -> Int? {
  match args {
    [] => 14
    [some(reach)] if reach >= 1 => reach
    else => none
  }
}

fn polygon(plane: Plane, tile: Tile, scale: F64) -> Text {
  center = F64(picture_size / 2)
  corners = tile.corners.map(corner => {
    at = plane.position(corner) else panic("a tile is near the origin")
    "{(center + scale * at.x).to_fixed(2)},{(center - scale * at.y).to_fixed(2)}"
  })

  "<polygon fill='{color(corners.size)}' points='{corners.join(" ")}'/>"
}

table color(sides: Size) -> Str {
  3    => "#f2d0a4"
  4    => "#28587b"
  else => "#c8553d"
}
