# Notes

## Open questions about the spec
- Does reflecting a short point about a long center count as combining a long point with a short one? It takes the center's difference from its own image, and anything can cancel from that. So it's counted as two long points, and may be slow.

## Rules that must always hold
1. Two points of a plane are `==` exactly when they're at the same place, whether they were reached by steps, by division or as a crossing. They're in lowest terms, however long the run of arithmetic that reached them.
2. A full turn, made of any smaller rotations, gives back the coefficients and the denominator that it started with.
3. No coefficient or denominator is ever rounded or wrapped, however large it grows.
4. Adding, multiplying, rotating and reflecting move a point to where geometry says.
5. A point is never reported on the wrong side of a line, however close it is.
6. A point is reported to be on a line exactly when it is.
7. A lifted point is at the same place as before.
8. A quotient times its divisor is exactly what was divided.
9. A crossing lies exactly on both lines or segments.
10. No meeting is missed or invented, however close two lines or segments come.
11. No two points are put in the wrong order or wrongly called level, however close they come.
12. A plane never changes, and keeps no finer cosines than it was made with.
13. Points that are in one cell of a grid get equal keys, and points in different cells don't, however close to an edge or far from the origin they are.
14. Adding one width eastward to a point adds one to its column, and leaves its row alone.
15. A sort gives the same order, with level points as they were, whatever the direction's length or the pattern's scale.

## Other rules
- The stored form is the amounts of directions 0 to `degree - 1`, over one positive denominator, in lowest terms. So it matches the remainder that a computer algebra system gives on division by the cyclotomic polynomial.
- A point that's made from coefficients and a denominator is put in lowest terms. The denominator may be negative, and 0 gives none.
- Mixing orders panics even where the answer wouldn't need the stranger, as when the divisor is the origin, a pair is one point twice or a cell's width is refused.
- A plane of odd order turns only by its own steps. For a half turn, scale by -1.
- In orders 1 and 2 every point is on the x axis, so any two lines are the same line.
- A coordinate that's exactly 0 has the position 0.0. One that's too small for any float rounds to 0.0 or -0.0, so ask `side` for a sign.
- A point that's too far away to have a position still has a cell.
- A point prints as its coefficients and its order, as in `[-1, 0, 1, 0] in 12 directions`. A denominator other than 1 comes between them, as in `[1, -1] / 2 in 4 directions`.
