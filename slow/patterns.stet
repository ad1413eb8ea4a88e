// Finds 100,000 crossings in each of several patterns, and sorts them along each strap and into
// cells. Orders 23 and 29 are the slowest up to 30.

import cyclotomic { Cell, Plane, Point }
import random

const wanted = 100_000

// Checking a strap takes longer than weaving it, so only the first few are checked.
const checked_straps = 10

data Strap { from: Point, to: Point, crossings: List<Point> = [] }

// Adds straps until there are enough crossings.
fn weave(plane: Plane, strap_at: fn(Int) -> Strap) -> List<Strap> {
  var straps = List<Strap>(), count = 0

  // allow(may-not-terminate): each pattern's straps keep crossing earlier ones.
  while count < wanted {
    var strap = strap_at(straps.size)
    for edit other in straps {
      :point(point) = plane.meet_segments(strap.from, strap.to, other.from, other.to) else continue
      strap.crossings.push(point)
      other.crossings.push(point)
      count += 1
    }

    straps.push(strap)
  }

  straps
}

fn check(plane: Plane, strap: Strap) {
  var last = copy strap.from
  for point in strap.crossings + [strap.to] {
    if plane.side(strap.from, strap.to, point) != :collinear {
      panic("a crossing is off its strap")
    }

    if plane.compare_along(strap.from, strap.to, last, point) == :after {
      panic("a crossing is out of order")
    }

    last = point
  }
}

// Each crossing is on two straps, so this asks for its cell twice.
fn cells_in_use(plane: Plane, straps: [Strap]) -> Set<Cell> {
  var cells = Set<Cell>()
  for strap in straps {
    for point in strap.crossings {
      cells.add(plane.cell(point, 1, 4) else panic("1 / 4 is a width"))
    }
  }

  cells
}

fn run(label: Str, plane: Plane, strap_at: fn(Int) -> Strap) {
  start = Clock.monotonic()
  var straps = weave(plane, strap_at)
  found = Clock.monotonic()
  for edit strap in straps {
    strap.crossings = plane.sorted_along(strap.from, strap.to, strap.crossings)
  }

  sorted = Clock.monotonic()
  grid = "{cells_in_use(plane, straps).size} cells in {Clock.monotonic() - sorted}"
  times = "found in {found - start}, sorted in {sorted - found}"
  Console.print("order {plane.order()}, {label}: {times}, {grid}")
  for strap in straps.first_items(checked_straps) { check(plane, strap) }
}

// The sides of a row of overlapping stars, whose centers are fractions.
fn star_side(plane: Plane, number: Int) -> Strap {
  center =
    plane.div(plane.point([number / plane.order()]), plane.point([64])) else panic("64 isn't 0")
  Strap {
    from: center.add(plane.unit(number)),
    to: center.add(plane.unit(number + plane.order() * 3 / 7)),
  }
}

// A strap between the ends of two random paths. It has no symmetry to keep a denominator small.
fn random_strap(plane: Plane, edit rng: random.Rng, steps: Int) -> Strap {
  var strap = Strap { from: plane.origin(), to: plane.origin() }
  for _ in 0..steps {
    strap.from = strap.from.add(plane.unit(rng.below(plane.order())))
    strap.to = strap.to.add(plane.unit(rng.below(plane.order())))
  }

  strap
}

fn main() {
  var rng = random.new(1)
  for order in [7, 12, 23, 29, 30] {
    plane = Plane(order)
    run("stars", plane, number => star_side(plane, number))
    for steps in [5, 100] {
      run("paths of {steps} steps", plane, _ => random_strap(plane, edit rng, steps))
    }
  }
}
