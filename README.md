# cyclotomic
Exact points for tilings and ornaments that turn by sevenths, twelfths or any other equal fraction of a circle. A point is stored as whole-number amounts of each unit direction, reduced by the cyclotomic polynomial. So two paths that meet end on `==` points, which can be keys of a Map or a Set, and no tolerance is needed. Coefficients grow past a machine word when they have to.

Add it to a project with `stet add PATH/TO/THIS/FOLDER local/cyclotomic`.

```stet
import local/cyclotomic { Plane }

fn main() {
  plane = Plane(7)

  // Seven sides, each turned by a seventh, end exactly where they began.
  var corner = plane.origin()
  for direction in 0..7 { corner = corner.add(plane.unit(direction)) }
  Console.print("closed: {corner == plane.origin()}")

  // This is 2 cos(360° / 7) - 2, or about -0.75. Its 256th power is about 3e-32.
  var tiny = plane.unit(1).add(plane.unit(-1)).sub(plane.point([2]))
  for _ in 0..8 { tiny = plane.mul(tiny, tiny) }

  (from, to) = (plane.origin(), plane.unit(0))
  for steps in [0, 1, -1] {
    Console.print("turned by {steps}: {plane.side(from, to, to.add(plane.rotate(tiny, steps)))}")
  }
}
```
```text
closed: true
turned by 0: collinear
turned by 1: left
turned by -1: right
```

That's examples/heptagon.stet. For a larger start, demo/ draws a twelvefold tiling that never repeats:

    stet build demo/main.stet -o tmp/demo && tmp/demo > tmp/tiling.svg

## Calls
Direction 0 is east, directions count counterclockwise, and y points up. Any Int is a direction or a number of steps.

| Call | What it gives |
|-|-|
| `Plane(order)` | The plane with `order` directions, from 1 to 2^32 - 1 as memory allows. Make it once. |
| `plane.origin()`, `plane.unit(k)` | The origin, and one step from it in direction k |
| `plane.point(amounts)`, `plane.big_point(amounts)` | The end of `amounts[k]` steps in each direction k |
| `a.add(b)`, `a.sub(b)`, `a.scale(n)`, `a.is_origin()` | Arithmetic on vectors |
| `plane.mul(a, b)` | The product as complex numbers, as for enlarging by the golden ratio |
| `plane.rotate(a, steps)` | `a` turned around the origin |
| `plane.reflect(a, half_steps)` | `a` reflected in a line through the origin. 0 is the x axis, and `2 * k` runs along direction k. |
| `plane.rotate_about(center, a, steps)`, `plane.reflect_about(center, a, half_steps)` | The same around another point |
| `plane.side(from, to, a)` | `:left`, `:right` or `:collinear`. If `from == to`, it's `:collinear`. |
| `plane.position(a)` | `x` and `y` as floats that are right to the last place, or none if one is too large for a float |
| `a.coefficients()` | The stored form, which is `plane.degree()` big integers |
| `plane.lift(a)` | A point of a coarser plane as one of this plane, or none if its order doesn't divide this one's |

Points of different orders are never `==`, and combining them panics. To mix sevenths and twelfths, lift both into `Plane(84)`.

## Speed
These are times for one call on small coefficients, from bench/main.stet on one x86-64 core.

| Order | add | rotate | mul | side | side, if collinear | position |
|-|-|-|-|-|-|-|
| 7 | 7 ns | 9 ns | 13 ns | 25 ns | 52 ns | 670 ns |
| 12 | 7 ns | 9 ns | 11 ns | 25 ns | 50 ns | 500 ns |
| 11 | 23 ns | 50 ns | 190 ns | 76 ns | 340 ns | 1.1 µs |
| 360 | 140 ns | 910 ns | 12 µs | 660 ns | 15 µs | 11 µs |

A point with at most eight coefficients, none beyond 2^27, needs no heap. `side` tries cosines of 30 bits first, then tests exactly for a straight line, and then goes on from 256 bits until it's certain. Cosines finer than that are computed again for each call that needs them. Time can grow with the square of the order, so one rotation can take 50 ms at order 30,030, and 40 s at 255,255.

## What's proved, and what isn't
**Proved,** for calls that return:
- Adding, subtracting and multiplying single coefficients is exact at any size, and each value has one stored form. Points that are small enough to need no heap use other arithmetic, which is only tested, though it can't wrap silently.
- If each cosine is within one unit of the truth, a multiword estimate that's accepted has the true sign.
- If two vectors are within their error bounds, an answer from the 30-bit first try is the true turn. Working out those two bounds is only tested.

**Checked on every call:** a table of cosines carries a bound on its own error, and panics if that's too large. The arithmetic of the bound is only tested, and it trusts the float `cos` and `sin` to 40 bits.

**Only tested:**
- That points are equal exactly when they're the same place, that a full turn restores the coefficients, and that each motion is right. These are compared with a plain model that uses no cyclotomic polynomial.
- That `side` as a whole is right, ends, and recognizes collinear points. It's compared with the model, and tried on near misses with coefficients of up to 30,000 bits.
- The cosines, against Taylor series and values from mpmath, and `position`.
