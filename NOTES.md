# Notes

## Open questions about the spec
- **Can points of different fractions of a turn be compared?** The spec says that two points have the same stored form exactly when they're the same point. A stored form only has a meaning once the fraction is chosen, so this is taken to be about the points of one plane. Points of different planes are never `==`, and combining them panics. `lift` brings them into a common plane.
- **Do orders in the tens of thousands have to be fast?** The spec names sevenths and twelfths, and sets no limit. Reduction is long division, which is proved, but whose time can grow with the square of the order, so one call can take most of a minute at order 255,255. Dividing by the polynomial's two-term factors would be nearly linear, and would need a new proof.

## Rules that must always hold
1. Two paths end on `==` points exactly when they end at the same place.
2. A full turn, made of any smaller rotations, gives back the coefficients that it started with.
3. No coefficient is ever rounded or wrapped, however large it grows.
4. Adding, multiplying, rotating and reflecting move a point to where geometry says.
5. A point is never reported on the wrong side of a line, however close it is.
6. A point is reported to be on a line exactly when it is.
7. A lifted point is at the same place as before.

## Other rules
- The stored form is the amounts of directions 0 to `degree - 1`, so it matches the remainder that a computer algebra system gives on division by the cyclotomic polynomial.
- A plane of odd order turns only by its own steps. For a half turn, scale by -1.
- A coordinate that's exactly 0 has the position 0.0. One that's too small for any float rounds to 0.0 or -0.0, so ask `side` for a sign.
- A point prints as its coefficients and its order, as in `[-1, 0, 1, 0] in 12 directions`.
