# Notes

## Rules that must always hold
1. Two points of a plane are `==` exactly when they're at the same place, whether they were reached by steps, by division or as a crossing. They're in lowest terms, however long the run of arithmetic that reached them.
2. No coefficient or denominator is ever rounded or wrapped, however large it grows.
3. Adding, multiplying, dividing, rotating and reflecting move a point to exactly where geometry says, so a quotient times its divisor is what was divided. Lifting a point doesn't move it.
4. A full turn, made of any smaller rotations, gives back the coefficients and the denominator that it started with.
5. A point is reported to be on a line exactly when it is, and is never reported on the wrong side, however close it is.
6. No meeting is missed or invented, however close two lines or segments come, and a crossing lies exactly on both.
7. No two points are put in the wrong order or wrongly called level, however close they come, and whatever the direction's length or the pattern's scale. A sort leaves level points in the order that they had.
8. Points that are in one cell of a grid get equal keys, and points in different cells don't, however close to an edge or far from the origin they are. Adding one width eastward to a point adds one to its column, and leaves its row alone.
9. A plane never changes, and keeps no finer cosines than it was made with.

## Other rules
- A point's coefficients are the amounts of directions 0 to `degree - 1`. So they match the remainder that a computer algebra system gives on division by the cyclotomic polynomial.
- `fraction` takes numbers that aren't in lowest terms, and a negative denominator.
- Mixing orders panics even where the answer wouldn't need the stranger, as when the divisor is the origin, a turn is by 0 steps, a pair is one point twice or a cell's width is refused.
- A plane of odd order turns only by its own steps. For a half turn, scale by -1.
- In orders 1 and 2 every point is on the x axis, so any two lines are the same line.
- A coordinate that's too small for any float has the position 0.0 or -0.0, so ask `side` for a sign.
- A point that's too far away to have a position still has a cell.
- A point prints as its coefficients and its order, as in `[-1, 0, 1, 0] in 12 directions`. A denominator other than 1 comes between them, as in `[1, -1] / 2 in 4 directions`.
