// A plane's steps *follow on* if turning each of them by one gives the next. The proofs about full
// turns and quotients rest on that, and so do most of the shortcuts in cancellation.stet.
//
// It's true of every plane, because the polynomial divides z^order - 1, but that isn't proved. So
// `closes_turn` establishes it for one plane at a time. The shortcuts call that as they run, and
// proved.stet has the compiler call it for the small orders.

part of cyclotomic

internal spec fn steps_follow_on(plane: Plane) -> Bool {
  every direction in 0..plane.order() { follows_on(plane, direction) }
}

spec fn follows_on(plane: Plane, direction: Int) -> Bool {
  every k in 0..plane.degree() {
    plane.relation.turned_step(direction, 1, k) == plane.step(direction + 1, k)
  }
}

// Returns true if turning the last step by one gives the first. All the others then follow on too,
// as proofs/closing.stet shows.
internal fn Plane.closes_turn(self) -> Bool {
  claim if result { steps_follow_on(self) }

  last = @unit(-1)
  if @redirect(last, direction => 1 + direction) != @unit(0) { return false }
  proof closed_turn_follows_on(self, last)
  true
}
