// Times division, crossings, order and cells, on points that are a few steps from the origin.

import cyclotomic { Plane, Point }
import random
import extra/timing

// The segment from `a` to `b` crosses the one from `c` to `d` at `p`, and another one at `q`.
data Sample { a: Point, b: Point, c: Point, d: Point, p: Point, q: Point }

fn sample(plane: Plane, edit rng: random.Rng) -> Sample {
  // allow(may-not-terminate): about one pair of segments in four crosses.
  loop {
    [a, b, c, d, e, f] = List.filled_by(6, _ => path_end(plane, edit rng)) else panic("six points")
    :point(p) = plane.meet_segments(a, b, c, d) else continue
    :point(q) = plane.meet_segments(a, b, e, f) else continue
    return Sample { a, b, c, d, p, q }
  }
}

fn path_end(plane: Plane, edit rng: random.Rng) -> Point {
  var place = plane.origin()
  for _ in 0..5 { place = place.add(plane.unit(rng.below(plane.order()))) }
  place
}

fn main() {
  for order in [7, 12, 30, 11, 29, 360] {
    plane = Plane(order)
    var rng = random.new(1)
    drawn = List.filled_by(256, _ => sample(plane, edit rng))
    (samples, crossings) = (timing.inputs(drawn), drawn.map(s => s.p))
    report = timing.run(timing.Options { time_per_case: 100ms }, (edit bench) => {
      bench.time("div", samples, s => plane.div(s.a, s.b))
      bench.time("meet_lines", samples, s => plane.meet_lines(s.a, s.b, s.c, s.d))
      bench.time("segments that cross", samples, s => plane.meet_segments(s.a, s.b, s.c, s.d))
      bench.time("segments that miss", samples, s => plane.meet_segments(s.a, s.c, s.b, s.d))
      bench.time("add crossings", samples, s => s.p.add(s.q))
      bench.time("compare whole points", samples, s => plane.compare_along(s.a, s.b, s.c, s.d))
      bench.time("compare crossings", samples, s => plane.compare_along(s.a, s.b, s.p, s.q))
      bench.time("sort 256 crossings", samples, s => plane.sorted_along(s.a, s.b, crossings))
      bench.time("position of a crossing", samples, s => plane.position(s.p))
      bench.time("cell of a crossing", samples, s => plane.cell(s.p, 1, 4))
    })

    Console.print("order {order}\n{report.text()}")
  }
}
