# Reviews

## 2027-01-08, at cfd866d
I found one bug, which is about time. I saw no wrong answer, and no panic on good arguments.

### Bug: `sorted_along` takes minutes if `from` and `to` are very close
**Input.** `tiny` is made as in README.md's first example. It lies on the positive x axis, so it gives the same direction as `plane.unit(0)`. The points are the whole numbers from 0 to 99,999, shuffled.

```stet
import local/cyclotomic { Plane }

fn main() {
  (plane, count) = (Plane(29), 100_000)
  var tiny = plane.unit(1).add(plane.unit(-1)).sub(plane.point([2]))
  for _ in 0..8 { tiny = plane.mul(tiny, tiny) }
  points = List.filled_by(count, k => plane.point([k * 7919 % count]))
  Console.print("{plane.sorted_along(plane.origin(), tiny, points).size}")
}
```

**Right answer.** The sorted points, within seconds. README.md says that `sorted_along` "measures each point once", and no two of these are near each other or level.

**What it did.** It gave the right order, after six minutes. Only `to` differs between the last two columns.

| Order | Points | Toward `plane.unit(0)` | Toward `tiny` |
|-|-|-|-|
| 29 | 100,000 | 0.17 s | 365 s |
| 7 | 100,000 | 0.10 s | 47 s |
| 360 | 2,000 | 0.005 s | 38 s |

It takes an extremely short direction, so an ordinary strap won't meet it. With five squarings in place of eight, orders 7, 12 and 29 were about as fast as usual, and order 360 took 6 s for 3,000 points.

### For the owner to decide
README.md names both of these gaps.
- **Should very large orders be refused?** In order 255,255, `unit(-1)` took 25 s, and the cell of `unit(1)` took 56 s. `Plane(10_000_000)` and one cell took 1.1 GB. At that rate the largest allowed orders need hundreds of GB, so I didn't try them.
- **May `cell` be slow for very distant points?** The ticket asks for usually about twice a position's time. For [2^300, 2^300], it took 30 µs against 1 µs in order 7, and 160 µs against 4 µs in order 360. With small coefficients it met the ticket, wherever the calls were long enough to time.

### What I tried
All of it was from another project, which added the package by `stet add`.
- About 370,000 calls in 56 orders from 1 to 360, compared with a model that uses sympy's polynomials and 9,000-bit mpmath. They covered making points, arithmetic, division, motions, lifting, sides, meetings, sorting, positions, cells, and Sets of points and of cells.
- Among those: coefficients around 2^27, 2^63 and 2^256; the extreme Ints as turns and factors, and the largest in widths; points on a line, an end, an edge or a corner, and a hair from each; lines built through a known crossing; segments that overlap or are one point; and the largest and smallest floats.
- The position of `unit(1)` in every order up to 3,000, and in four more up to 2^20.
- For time alone: sorting 20,000 equal or level points, quotients and crossings in orders up to 4,096 (under 2 s), crossings of crossings, and coefficients of 30,000 bits (7 s for a crossing in order 29).
- Eight calls with a point of another order, which all panic as they should. Both of README.md's examples print what it shows, and the demo writes well-formed XML.
