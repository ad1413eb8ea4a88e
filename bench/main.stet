// Times each call on points like a tiling's, in planes of several orders.

import cyclotomic { Plane, Point }
import random
import extra/timing

data Sample { a: Point, b: Point, c: Point, on_line: Point, steps: Int }

fn sample(plane: Plane, edit rng: random.Rng, reach: Int) -> Sample {
  a = random_point(plane, edit rng, reach)
  b = random_point(plane, edit rng, reach)
  c = random_point(plane, edit rng, reach)
  Sample { a, b, c, on_line: b.add(b.sub(a)), steps: rng.below(plane.order()) }
}

fn random_point(plane: Plane, edit rng: random.Rng, reach: Int) -> Point {
  plane.point(List.filled_by(plane.degree(), _ => rng.below(2 * reach) - reach))
}

fn main() {
  for (order, reach) in [(7, 100), (12, 100), (30, 100), (7, 1 << 60), (11, 100), (360, 100)] {
    plane = Plane(order)
    var rng = random.new(1)
    samples = timing.inputs(List.filled_by(256, _ => sample(plane, edit rng, reach)))
    report = timing.run(timing.Options { time_per_case: 100ms }, (edit bench) => {
      bench.time("unit", samples, s => plane.unit(s.steps))
      bench.time("add", samples, s => s.a.add(s.b))
      bench.time("rotate", samples, s => plane.rotate(s.a, s.steps))
      bench.time("reflect", samples, s => plane.reflect(s.a, s.steps))
      bench.time("mul", samples, s => plane.mul(s.a, s.b))
      bench.time("side", samples, s => plane.side(s.a, s.b, s.c))
      bench.time("collinear", samples, s => plane.side(s.a, s.b, s.on_line))
      bench.time("position", samples, s => plane.position(s.a))
      bench.time("cell", samples, s => plane.cell(s.a, 1, 4))
    })

    Console.print("order {order}, coefficients up to {reach}\n{report.text()}")
  }
}
