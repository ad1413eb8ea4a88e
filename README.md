# cyclotomic
Exact points for tilings and ornaments that turn by sevenths, twelfths or any other equal fraction of a circle. A point is stored as whole-number amounts of each unit direction, reduced by the cyclotomic polynomial. So two paths that meet end on `==` points, which can be keys of a Map or a Set, and no tolerance is needed. Coefficients grow past a machine word when they have to.

Add it to a project with `stet add PATH/TO/THIS/FOLDER local/cyclotomic`.

```stet
import local/cyclotomic { Plane }

fn main() {
  plane = Plane(7)

  // Seven sides, each turned by a seventh, end exactly where they began.
  var corner = plane.origin()
  for direction in 0..7 { corner = corner.add(plane.unit(direction)) }
  Console.print("closed: {corner == plane.origin()}")

  // This is 2 cos(360° / 7) - 2, or about -0.75. Its 256th power is about 3e-32.
  var tiny = plane.unit(1).add(plane.unit(-1)).sub(plane.point([2]))
  for _ in 0..8 { tiny = plane.mul(tiny, tiny) }

  (from, to) = (plane.origin(), plane.unit(0))
  for steps in [0, 1, -1] {
    Console.print("turned by {steps}: {plane.side(from, to, to.add(plane.rotate(tiny, steps)))}")
  }
}
```
```text
closed: true
turned by 0: collinear
turned by 1: left
turned by -1: right
```

That's examples/heptagon.stet. For a larger start, demo/ draws a twelvefold tiling that never repeats:

    stet build demo/main.stet -o tmp/demo && tmp/demo > tmp/tiling.svg

## Calls
Direction 0 is east, directions count counterclockwise, and y points up. Any Int is a direction or a number of steps.

| Call | What it gives |
|-|-|
| `Plane(order)` | The plane with `order` directions, from 1 to 2^32 - 1 as memory and time allow (see Speed). Make it once. |
| `plane.origin()`, `plane.unit(k)` | The origin, and one step from it in direction k |
| `plane.point(amounts)`, `plane.big_point(amounts)` | The end of `amounts[k]` steps in each direction k |
| `a.add(b)`, `a.sub(b)`, `a.scale(n)`, `a.is_origin()` | Arithmetic on vectors |
| `plane.mul(a, b)` | The product as complex numbers, as for enlarging by the golden ratio |
| `plane.rotate(a, steps)` | `a` turned around the origin |
| `plane.reflect(a, half_steps)` | `a` reflected in a line through the origin. 0 is the x axis, and `2 * k` runs along direction k. |
| `plane.rotate_about(center, a, steps)`, `plane.reflect_about(center, a, half_steps)` | The same around another point |
| `plane.side(from, to, a)` | `:left`, `:right` or `:collinear`. If `from == to`, it's `:collinear`. |
| `plane.position(a)` | `x` and `y` as floats that are right to the last place, or none if one is too large for a float |
| `a.coefficients()` | The stored form, which is `plane.degree()` big integers |
| `plane.lift(a)` | A point of a coarser plane as one of this plane, or none if its order doesn't divide this one's |

Points of different orders are never `==`, and combining them panics. To mix sevenths and twelfths, lift both into `Plane(84)`.

## Speed
These are times for one call on small coefficients, from bench/main.stet on one x86-64 core.

| Order | add | rotate | mul | side | side, if collinear | position |
|-|-|-|-|-|-|-|
| 7 | 7 ns | 9 ns | 13 ns | 25 ns | 52 ns | 670 ns |
| 12 | 7 ns | 9 ns | 11 ns | 25 ns | 50 ns | 500 ns |
| 11 | 23 ns | 50 ns | 190 ns | 76 ns | 340 ns | 1.1 µs |
| 360 | 140 ns | 910 ns | 12 µs | 660 ns | 15 µs | 11 µs |

A point with at most eight coefficients, none beyond 2^27, needs no heap. `side` tries cosines of 30 bits first, then tests exactly for a straight line, and then goes on from 256 bits until it's certain. Cosines finer than that are computed again for each call that needs them, in all the plane's stored directions. With one coefficient of 30,000 bits, that takes 7 ms at order 7, and 5 s at 10,007.

Time can grow with the square of the order, even for a point that's a single step. One call of `unit`, `rotate`, `reflect`, `side` or `position` can take a tenth of a second at order 30,030, and most of a minute at 255,255.

## What's proved, and what isn't
The proofs are about calls that return, and go by the claims of `big`. They stop at two things, which are only tested: that a plane's polynomial is the cyclotomic one, and that its tables of cosines are right.

**Proved of points,** in every order, at any size, and with or without the heap:
- Two points are `==` exactly when they have the same order and the same coefficients. A point is packed whenever it can be, and a coefficient is kept in one word whenever it fits.
- `add`, `sub` and `scale` are exact in each coefficient. `coefficients` returns those, `origin` has only zeros, and `is_origin` says whether they're all zero.
- `unit(k)` is the remainder that z^k leaves on division by the plane's polynomial. Whole turns are taken off k first, and in an even order, a half turn counts as a minus sign.
- `point`, `big_point`, `rotate`, `reflect`, `mul` and `lift` each give the exact sum of such units, with every step moved to its proper direction. `rotate_about` and `reflect_about` do the same around their center. `lift` gives none exactly when the order doesn't divide, and moves no point that's lifted into its own plane.

**Proved in orders 1 to 60:** any series of rotations is one rotation by their sum, and a full turn restores the point (proved.stet). The proof holds for any plane in which turning each unit by one step gives the next. The compiler tries that up to order 60, and a test goes on to 420.

**Proved if each cosine and sine is within one unit of its table's last place:**
- `side` says `:left` or `:right` only if the cross product has that sign, whatever the errors are. That covers the 30-bit first try with its error bounds, and each finer one.
- `side` says `:collinear` only if the cross product is exactly zero, which it finds with no cosines.
- Each coordinate of a `position` is 0.0 if it's exactly zero, and is otherwise made from a number whose relative error is under 2^-55. Rounding that number to a float, or to none, is only tested.

certainty.stet has the terms of those three. The prover has no real numbers, so they're proved for all the fractions that a table allows. They also take two facts from geometry. The cross product of a and b is the y of b times a's mirror image. And a point's y is zero when it's its own mirror image, as its x is when it's that image's opposite.

**Checked on every call:** points that are combined have the same order. A table of cosines carries a bound on its own error, and panics if that's too large. The arithmetic of the bound is only tested, apart from its distances, and it trusts the float `cos` and `sin` to 40 bits.

**Only tested:**
- That the polynomial is the cyclotomic one, which is what makes equal coefficients mean the same place. It's checked against its definition in every order up to 420, and at a few values in six orders up to 30,030. Paths and motions are also compared with a plain model that uses no polynomial.
- The cosines, against Taylor series and values from mpmath.
- That `side` and `position` end, and that no call panics on good arguments. A collinear point can't be given a side, but that it gets an answer rests on this. They're tried on near misses, `side` with coefficients of up to 30,000 bits.
- That `position` is right to the last place, against Taylor series, with coefficients that cancel to hundreds of bits, and down to the smallest float.
