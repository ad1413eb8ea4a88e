# cyclotomic
This package gives exact points to programs that draw tilings and ornaments, which turn by sevenths, twelfths or any other equal fraction of a circle. With floats, two paths to one corner only nearly meet. Here they end at points that are `==`, so points can be keys of a Map or a Set, and no tolerance is needed. You can add, multiply, divide, turn and reflect them, find where lines cross, and ask which side of a line a point is on.

- **Sums, products, turns and reflections are proved exact,** and so are quotients and full turns with up to 60 directions. It's also proved that no side, comparison or grid cell is wrong, as long as the package's cosines are right. Those cosines, the polynomial that makes equal places `==`, and the places where lines meet are only tested. [The last section](#whats-proved-and-what-isnt) has the full account.
- **Ordinary calls are quick.** With 7 or 12 directions, a sum or a turn takes about 10 ns, and a crossing takes under 1 µs. Thousands of directions, or numbers with thousands of digits, [can be slow](#what-is-slow).

## Getting started
Add the package to a project with `stet add PATH/TO/THIS/FOLDER local/cyclotomic`. Then make a `Plane` with as many directions as you need, which is its *order*, and take steps in it.

```stet
import local/cyclotomic { Plane }

fn main() {
  plane = Plane(7)

  // Seven sides, each turned by a seventh, end exactly where they began.
  var corner = plane.origin()
  for direction in 0..7 { corner = corner.add(plane.unit(direction)) }
  Console.print("closed: {corner == plane.origin()}")

  // This is 2 cos(360° / 7) - 2, or about -0.75. Its 256th power is about 3e-32.
  var tiny = plane.unit(1).add(plane.unit(-1)).sub(plane.point([2]))
  for _ in 0..8 { tiny = plane.mul(tiny, tiny) }

  (from, to) = (plane.origin(), plane.unit(0))
  for steps in [0, 1, -1] {
    Console.print("turned by {steps}: {plane.side(from, to, to.add(plane.rotate(tiny, steps)))}")
  }
}
```
```text
closed: true
turned by 0: collinear
turned by 1: left
turned by -1: right
```

To run that from this folder, use `stet run examples/heptagon.stet`.

The next example, examples/star.stet, finds where the other straps of a star cross its first one, and lists those places in order.

```stet
import local/cyclotomic { Plane, Point }

fn main() {
  plane = Plane(8)

  // Each strap of this star runs from an inner corner to a tip, three eighths of a turn along.
  straps = List.filled_by(8, k => (plane.unit(k), plane.unit(k + 3).scale(2)))
  (from, to) = straps[0]
  var crossings = List<Point>()
  for (a, b) in straps[1..] {
    if plane.meet_segments(from, to, a, b) is :point(crossing) { crossings.push(crossing) }
  }

  for k, crossing in plane.sorted_along(from, to, crossings) {
    Console.print("{if k % 2 == 0 { "over" } else { "under" }} at {crossing}")
  }
}
```
```text
over at [16, 2, -4, 8] / 17 in 8 directions
under at [6, -12, 24, -14] / 17 in 8 directions
over at [14, 6, -12, 24] / 17 in 8 directions
under at [4, -8, 16, 2] / 17 in 8 directions
```

A place where several straps meet is found once for each pair, so use a Set to have it once. To remember which straps those were, use it as the key of a Map.

For a larger start, demo/ draws a twelvefold tiling that never repeats:

    stet build demo/main.stet -o tmp/demo && tmp/demo > tmp/tiling.svg

## Calls
A point is stored as whole-number amounts of each unit direction, which are its *coefficients*, over one denominator in lowest terms. The amounts are reduced by the relations among the directions, known as the cyclotomic polynomial, so each place has one form. The numbers grow past a machine word when they have to.

Direction 0 is east, directions count counterclockwise, and y points up. Any Int is a direction or a number of steps.

| Call | What it gives |
|-|-|
| `Plane(order)` | The plane with `order` directions, from 1 to 2^32 - 1 as memory and time allow (see Speed). Make it once. |
| `plane.origin()`, `plane.unit(k)` | The origin, and one step from it in direction k |
| `plane.point(amounts)`, `plane.big_point(amounts)` | The end of `amounts[k]` steps in each direction k |
| `plane.fraction(amounts, denominator)` | The same over a denominator, both as big integers, or none if that's 0 |
| `a.add(b)`, `a.sub(b)`, `a.scale(n)`, `a.is_origin()` | Arithmetic on vectors |
| `plane.mul(a, b)` | The product as complex numbers, as for enlarging by the golden ratio |
| `plane.div(a, b)` | The quotient, or none if `b` is the origin. A midpoint is `plane.div(a.add(b), plane.point([2]))`. |
| `plane.rotate(a, steps)` | `a` turned around the origin |
| `plane.reflect(a, half_steps)` | `a` reflected in a line through the origin. 0 is the x axis, and `2 * k` runs along direction k. |
| `plane.rotate_about(center, a, steps)`, `plane.reflect_about(center, a, half_steps)` | The same around another point |
| `plane.side(from, to, a)` | `:left`, `:right` or `:collinear`. If `from == to`, it's `:collinear`. |
| `plane.meet_lines(a, b, c, d)` | How the endless lines ab and cd meet: `:crossing(point)`, `:parallel`, `:same_line`, or `:no_line` if `a == b` or `c == d` |
| `plane.meet_segments(a, b, c, d)` | What the segments ab and cd share, ends included: `:nothing`, `:point(point)` or `:stretch(start, end)`, which runs the way that ab does. A segment may be a single point. |
| `plane.compare_along(from, to, p, q)` | Whether `p` is `:before`, `:after` or `:level` with `q` in that direction. Each counts where its perpendicular meets the line. If `from == to`, it's `:level`. |
| `plane.sorted_along(from, to, points)` | The points in that order. Level ones keep the order that they had. |
| `plane.position(a)` | `x` and `y` as floats that are right to the last place, or none if one is too large for a float |
| `plane.cell(a, top, bottom)` | The `Cell` that `a` is in, in a grid of squares that are `top / bottom` steps wide, or none unless both of those Ints are positive |
| `a.coefficients()`, `a.denominator()` | The stored form, which is `plane.degree()` big integers over a positive one. A *whole* point's denominator is 1. |
| `plane.lift(a)` | A point of a coarser plane as one of this plane, or none if its order doesn't divide this one's |

Points of different orders are never `==`, and combining them panics. To mix sevenths and twelfths, lift both into `Plane(84)`. But mix only what you need, since crossings in a large common order are very slow.

## Cells
`plane.cell` groups points by the squares of a grid. A `Cell` has a `column` and a `row`, which are big integers, and it can be the key of a Map or a Set. Cell (0, 0) has its southwest corner at the origin. Columns count eastward and rows northward, and a cell includes only its west and south edges.

**What's proved.** A point is in the cell that `cell` gives, however near an edge it is. Adding one width eastward to a point adds one to its column, and leaves its row alone. Both proofs need the cosines to be right. Where a coordinate is rational, as every one on an edge is, its column or row is exact and needs no cosines. `cell` gives none exactly when one of the width's numbers isn't positive, and two cells are `==` exactly when their columns and rows are the same numbers. The last section lists what these proofs assume.

**What's only tested.** It's only tested that `cell` ends, for which it has to recognize every point that's on an edge. It's tried on each step of every order up to 130, on distant corners, and on near misses with coefficients of up to 30,000 bits. Its answers are also compared with a plain model.

**How long it takes.** A cell usually takes up to 1.5 times as long as a position, even for a point that's exactly on an edge. It's slower for a point that misses an edge by less than about 2^-256 of its coefficients over its denominator, since that needs finer cosines. Nearly every very distant point does. Some 2^300 steps away, a cell took 26 times as long as a position in order 7, and 43 times in order 360.

## Speed
These are the times of one call on points with small coefficients, which are whole unless the row says otherwise. They all come from one x86-64 core, running bench/main.stet and bench/crossings.stet.

| Call | Order 7 | Order 12 | Order 11 | Order 360 |
|-|-|-|-|-|
| `add` | 8 ns | 8 ns | 25 ns | 160 ns |
| `add`, of crossings | 95 ns | 90 ns | 120 ns | 11 µs |
| `rotate` | 9 ns | 9 ns | 53 ns | 850 ns |
| `mul` | 13 ns | 11 ns | 190 ns | 12 µs |
| `div` | 560 ns | 350 ns | 1.5 µs | 110 µs |
| `side` | 28 ns | 28 ns | 86 ns | 580 ns |
| `side`, if collinear | 63 ns | 60 ns | 370 ns | 14 µs |
| `meet_segments`, if they cross | 770 ns | 610 ns | 3 µs | 270 µs |
| `meet_segments`, if they miss | 66 ns | 62 ns | 170 ns | 1.1 µs |
| `compare_along`, of crossings | 66 ns | 58 ns | 120 ns | 130 µs |
| `sorted_along`, for each crossing | 980 ns | 770 ns | 1.3 µs | 13 µs |
| `position` | 710 ns | 530 ns | 1.2 µs | 11 µs |

Orders 7 and 12 are quickest because a whole point with at most eight coefficients, none beyond 2^27, is *packed* and needs no heap.

### What is slow
These figures come from machines of different speeds, so take them as a rough guide.

**Large orders.** Time can grow with the square of the order, even for a point that's a single step. One call of `unit`, `rotate`, `reflect`, `side`, `position` or `cell` can take a tenth of a second in order 30,030, and most of a minute in 255,255. Division and crossings slow down sooner, since their numbers also get longer with the degree. One crossing can take half a second in order 2,310, and 39 s in 5,005, which mixes fifths, sevenths, elevenths and thirteenths. Memory grows too: the plane of order 10,000,000, with one cell asked of it, took 1.1 GB.

**Large patterns.** slow/patterns.stet finds 100,000 crossings by trying every pair of straps, and sorts them along each strap. That takes up to about 0.5 s in orders 7, 12 and 30, and 1.3 to 4.3 s in order 23. Order 29 is the slowest up to 30, with 2.2 to 4.6 s and up to 400 MB. Denominators grow with the coefficients of the straps' ends. If all 28 of those are random up to 100, a crossing's denominator has some 240 bits, and the job takes 9 s. Comparing two points with long denominators is slow, so sort by `sorted_along`, which keeps what it measures of each point.

**Very near misses.** `side` tries cosines of 30 bits first, then tests exactly for a straight line, and then goes on from 256 bits until it's certain. Cosines finer than that are computed again for each call that needs them, in all the plane's stored directions. With one coefficient of 30,000 bits, that takes 7 ms in order 7, and 5 s in 10,007.

**A long point with a short one.** A run of arithmetic can make a denominator very long. Adding a short point to such a point, or subtracting one, or multiplying or dividing by one, takes time in proportion to that length. So do scaling, turning and reflecting it. In order 12, 10,000 products by [0, 999] / 1000 reach 100,000 bits in 0.2 s. In order 29, adding up 1,000 crossings and taking them off again reaches 126,000 bits, and takes 1.2 s.

Products and quotients also take up to the square of the degree. In order 12, 10,000 products by [99, 1] / 100 and as many quotients take 0.7 s. In order 29, those products take 1 to 2 s and the quotients 12 s. In order 360, just 2,000 of the quotients take 7 s.

**Two long points.** Combining two points that are both long takes the square of their length. In order 12, one sum or product of two points with 10,000 bits each takes up to 3 ms. With 100,000 bits it takes up to 0.3 s, and a quotient takes 2 s. Dividing a short point by a long one is slow in the same way, and so are `reflect_about` with a long center, `lift` of a long point, and `fraction` of long numbers.

**Sorts of very small patterns.** If the points are too close for the plane's own cosines, `sorted_along` makes finer ones and keeps them until it ends. So the time and memory for each point grow with the digits that it takes to tell them apart. In order 7, a row of 100,000 points takes 0.2 s if they're a step apart, and 1.5 s if they're 3e-32 apart. A direction as short as that adds little, since it's measured just once.

Level points are compared exactly, a pair at a time, which costs more as the coefficients grow. In order 29, 3,000 points in level groups of 30 take 0.03 s, and 1 s once they and the direction have been shrunk until their coefficients have 500 bits.

## What's proved, and what isn't
The proofs are about calls that return, and rely on the claims of `big`, the library of big integers. Two things that they need are only tested: that a plane's polynomial is the cyclotomic one, and that its tables of cosines are right. They also assume a few facts of mathematics, listed below. [Cells](#cells) says what's proved and tested of `cell`.

**Proved of points,** in every order, at any size, and with or without the heap:
- Two points are `==` exactly when they have the same order, and each coefficient over the denominator is the same fraction. A point is always in lowest terms, however long the run of calls that reached it. A whole one is packed whenever it can be, and a coefficient is kept in one word whenever it fits.
- `add`, `sub` and `scale` are exact in each of those fractions. `coefficients` and `denominator` return them, `origin` has only zeros, and `is_origin` says whether they're all zero.
- `unit(k)` is the remainder that z^k leaves on division by the plane's polynomial. Whole turns are taken off k first, and in an even order, a half turn counts as a minus sign.
- `point`, `big_point`, `fraction`, `rotate`, `reflect`, `mul` and `lift` each give the exact sum of such units, with every step moved to its proper direction, over the proper denominator. `rotate_about` and `reflect_about` do the same around their center. `lift` gives none exactly when the order doesn't divide, and moves no point that's lifted into its own plane.
- Adding, subtracting, scaling, multiplying, moving or lifting whole points gives a whole point.
- `fraction` gives none exactly when the denominator is 0, and `div` exactly when the divisor is the origin. `meet_lines` says `:no_line` exactly when a pair is one point twice.
- A stretch's ends are two of the segments' four, and `compare_along` puts its start before its end along the first segment.

**Proved in orders 1 to 60:** any series of rotations around the origin is one rotation by their sum, a full turn restores the point, and a quotient times its divisor is `==` to what was divided (proved.stet). The proofs hold for any plane in which turning each unit by one step gives the next. It's proved that they all do if the last one does, which the compiler tries up to order 60. A test tries every unit up to order 420.

**Proved if each cosine and sine is within one unit of its table's last place:**
- `side` never names the wrong side, however near the line a point is. It says `:collinear` only if the three points are exactly on one line.
- `compare_along` never puts two points in the wrong order, and says `:level` only if they're exactly level.
- The same goes for the faster comparison that `sorted_along` uses, at any scale and along a direction of any length. That it then returns all the points in order, with level ones as they were, is only tested.
- `position` gives 0.0 for a coordinate that's exactly zero. For any other, it finds the numerator with a relative error under 2^-55. Dividing that by the denominator, and rounding to a float or to none, is only tested.

These proofs use no real numbers. They hold for all fractions that are within one unit of a table's entries, as certainty.stet sets out.

**Assumed from mathematics,** where a point's *image* is its reflection in the x axis:
- The cross product of a and b, whose sign gives a side, is the y of the product of b and a's image. Their dot product, whose sign gives an order, is its x. Multiplying a vector by a positive number changes neither sign.
- A point plus its image lies on the x axis, at twice the point's x. A point minus its image, turned a quarter turn clockwise, lies there at twice its y.
- A point on the x axis is at a rational place just if all its coefficients but the first are zero.
- A y other than 0 can only be rational if the order is a multiple of 4.

**Checked on every call:** points that are combined have the same order. Division multiplies its divisor up to a whole number other than 0, and panics if it doesn't get one. A table of cosines carries a bound on its own error, and panics if that's too large. The arithmetic of the bound is only tested, apart from its distances, and it trusts the float `cos` and `sin` to 40 bits.

**Only tested:**
- The polynomial is the cyclotomic one, which is what makes equal coefficients mean the same place. It's checked against its definition in every order up to 420, and at a few values in six orders up to 30,030. Paths and motions are also compared with a plain model that uses no polynomial.
- The cosines are right. They're compared with Taylor series and values from mpmath.
- `meet_lines` and `meet_segments` miss and invent no meeting, and a crossing is on both. Lines are compared with Cramer's rule in the plain model, and tried a hair from parallel. Segments are compared with a walk along the first one, for every pair on a small grid, also when it's squashed to a hair, and with the known counts for regular polygons.
- Division gets its whole number, and quotients are right beyond order 60. Both are tried in every order up to 130, and in 360 and 2,310.
- `side`, `compare_along`, `sorted_along` and `position` end, and no call panics on good arguments. So it's proved that a point on a line is never called `:left` or `:right`, but only tested that it gets the answer `:collinear`. All four are tried on near misses, and `side` with coefficients of up to 30,000 bits.
- `position` is right to the last place. It's compared with Taylor series, with coefficients that cancel to hundreds of bits, and down to the smallest float.
- Long runs and very small sorts are quick. Each one in timed/runs.stet and timed/sorts.stet has ten seconds, in an optimized build.
