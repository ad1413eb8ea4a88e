// Finer cosines, for a call that the plane's own can't settle. A plane never changes, so they last
// only as long as that call.

part of cyclotomic

// Makes the next table to try, after one of this many bits gave a guess that left some doubt.
fn Plane.finer_table(self, bits: Size, guess: Estimate) -> Table {
  claim @has_table(result)

  // The guess's error is the total of the point's amounts. Cosines with fewer bits than that has
  // would seldom settle it.
  @doubled_table(max(bits, guess.error.magnitude.bit_length()))
}

// Makes a table with twice this many bits.
fn Plane.doubled_table(self, bits: Size) -> Table {
  claim @has_table(result)

  Table(@relation.order, @degree(), 2 * bits)
}
