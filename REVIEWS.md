# Reviews

## 2027-01-08, at cfd866d
I found one bug, which is about time. I saw no wrong answer, and no panic on good arguments.

### Bug: `sorted_along` takes minutes if `from` and `to` are very close
**Input.** `tiny` is made as in README.md's first example. It lies on the positive x axis, so it gives the same direction as `plane.unit(0)`. The points are the whole numbers from 0 to 99,999, shuffled.

```stet
import local/cyclotomic { Plane }

fn main() {
  (plane, count) = (Plane(29), 100_000)
  var tiny = plane.unit(1).add(plane.unit(-1)).sub(plane.point([2]))
  for _ in 0..8 { tiny = plane.mul(tiny, tiny) }
  points = List.filled_by(count, k => plane.point([k * 7919 % count]))
  Console.print("{plane.sorted_along(plane.origin(), tiny, points).size}")
}
```

**Right answer.** The sorted points, within seconds. README.md says that `sorted_along` "measures each point once", and no two of these are near each other or level.

**What it did.** It gave the right order, after six minutes. Only `to` differs between the last two columns.

| Order | Points | Toward `plane.unit(0)` | Toward `tiny` |
|-|-|-|-|
| 29 | 100,000 | 0.17 s | 365 s |
| 7 | 100,000 | 0.10 s | 47 s |
| 360 | 2,000 | 0.005 s | 38 s |

It takes an extremely short direction, so an ordinary strap won't meet it. With five squarings in place of eight, orders 7, 12 and 29 were about as fast as usual, and order 360 took 6 s for 3,000 points.

### For the owner to decide
README.md names both of these gaps.
- **Should very large orders be refused?** In order 255,255, `unit(-1)` took 25 s, and the cell of `unit(1)` took 56 s. `Plane(10_000_000)` and one cell took 1.1 GB. At that rate the largest allowed orders need hundreds of GB, so I didn't try them.
- **May `cell` be slow for very distant points?** The ticket asks for usually about twice a position's time. For [2^300, 2^300], it took 30 µs against 1 µs in order 7, and 160 µs against 4 µs in order 360. With small coefficients it met the ticket, wherever the calls were long enough to time.

### What I tried
All of it was from another project, which added the package by `stet add`.
- About 370,000 calls in 56 orders from 1 to 360, compared with a model that uses sympy's polynomials and 9,000-bit mpmath. They covered making points, arithmetic, division, motions, lifting, sides, meetings, sorting, positions, cells, and Sets of points and of cells.
- Among those: coefficients around 2^27, 2^63 and 2^256; the extreme Ints as turns and factors, and the largest in widths; points on a line, an end, an edge or a corner, and a hair from each; lines built through a known crossing; segments that overlap or are one point; and the largest and smallest floats.
- The position of `unit(1)` in every order up to 3,000, and in four more up to 2^20.
- For time alone: sorting 20,000 equal or level points, quotients and crossings in orders up to 4,096 (under 2 s), crossings of crossings, and coefficients of 30,000 bits (7 s for a crossing in order 29).
- Eight calls with a point of another order, which all panic as they should. Both of README.md's examples print what it shows, and the demo writes well-formed XML.

## 2027-01-08, a second review, at 1e87b10
I found one more bug, which is also about time. I saw no wrong answer, and no panic on good arguments. The code hasn't changed since the review above, so its bug and its questions are still open.

### Bug: a few thousand products or sums of fractions in a row take minutes
**Input.** This follows a spiral for 10,000 corners. Each is turned by a twelfth, and is 999 / 1000 as far from the center as the last. The radius goes from 1,000 steps to 0.045.

```stet
import local/cyclotomic { Plane }

fn main() {
  plane = Plane(12)
  step = plane.div(plane.unit(1).scale(999), plane.point([1000])) else return
  var point = plane.point([1000])
  for _ in 0..10_000 { point = plane.mul(point, step) }
  Console.print("{plane.position(point)?.x else 0.0}")
}
```

**Right answer.** About -0.0225867, within seconds. The denominator grows to 100,000 bits, but one side of each product is small. Python's `Fraction` works out the four coefficients exactly, in lowest terms at every corner, in 0.5 s.

**What it did.** It gave the right number, after four minutes.

| Corners | 1,000 | 2,500 | 5,000 | 10,000 |
|-|-|-|-|-|
| Time | 0.4 s | 6 s | 33 s | 244 s |

**`add` does the same,** as when crossings are added up to find their center. In order 29, I took 5,000 crossings of segments whose ends are five random steps from the origin, as in bench/crossings.stet. `sum = sum.add(crossing)` over those took 110 s, and Python's `Fraction` got exactly the same sum in 6 s. The first 1,000 took 2 s. Order 12 took only 0.2 s for 10,000.

### For the owner to decide
- **Is a minute for one crossing acceptable where several symmetries are mixed?** README.md says to lift points into a common order, and warns that crossings slow down, but its one figure beyond order 360 is half a second at 2,310. With ends that are five steps from the origin, one `meet_lines` took 0.3 s in order 1,001, 1.3 s in 4,004, 6 s in 2,309, and 59 s in 5,005, which is 5 × 7 × 11 × 13.

### What I tried
All but the demo was from another project, which added the package by `stet add`.
- About 50,000 calls in random chains, where each works on earlier results, against plain complex numbers in 7,000-bit mpmath. They began in every order up to 99, and most of those were lifted partway through. Others were in 20 orders from 361 to 4,004. Each point that a chain kept was also printed, and rebuilt from its coefficients and denominator.
- The same chains in a development build, and as JavaScript under Node. Both printed just what the optimized build did.
- Whole patterns: all the diagonals of ten regular polygons of up to 60 sides, with threads that shared one plane. The numbers of crossings and regions matched Poonen and Rubinstein's formulas. They still did with a `const` plane, and with the 30-gon shrunk by the golden ratio up to 400 times, moved about 10^99 steps away, or drawn in order 420.
- A neighbor's key, built by the caller as a `Cell`. For every crossing of those patterns, it was `==` to the cell of the point one width east.
- For time alone: Sets of 200,000 points or cells that differ only in their high bits or their denominators (about 0.3 s at most), and sorting 100,000 crossings that fall in three level groups (under 1 s in orders 29 and 84, and 10 s in 360).
- Orders 0, -1 and 2^32, which are refused, and sorting no points or one.
- The demo with bad arguments, and at six reaches from 1 to 200. Inside the picture, every edge has exactly one tile on each side.
