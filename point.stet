// How a point is stored, and the arithmetic that needs nothing from its plane.

import big { Integer }
import ./coefficient { Coefficient }

// The end of a path of steps from the origin, which also stands for the vector to there. Two points
// of one plane are `==` exactly when they're the same place, so a Map or a Set can have them as
// keys.
pub type Point {
  // How many directions its plane has. Combining points of different orders panics.
  pub readonly order: u32,
  amounts: List<Coefficient>,
}

Point is Equal

pub Point is Shown {
  fn text(self) -> Text { "{@coefficients()} in {@order} directions" }
}

// The amounts have to be reduced already.
internal fn Point.from_reduced(order: u32, take amounts: List<Coefficient>) -> Point {
  Point { order, amounts }
}

internal fn Point.listed(self) -> List<Coefficient> { @amounts }

// Returns the stored amount of each of the plane's first `degree()` directions.
pub fn Point.coefficients(self) -> List<Integer> { @amounts.map(amount => amount.to_big()) }

pub fn Point.is_origin(self) -> Bool { @amounts.all(amount => amount.is_zero()) }

pub fn Point.add(self, other: Point) -> Point {
  require @order == other.order

  Point.from_reduced(@order, List.filled_by(@amounts.size, i => @amounts[i].add(other.amounts[i])))
}

pub fn Point.sub(self, other: Point) -> Point {
  require @order == other.order

  Point.from_reduced(@order, List.filled_by(@amounts.size, i => @amounts[i].sub(other.amounts[i])))
}

// Returns the point that's `factor` times as far from the origin, on the far side if it's negative.
pub fn Point.scale(self, factor: Int) -> Point {
  Point.from_reduced(@order, @amounts.map(amount => {
    var product = Coefficient(0)
    product.add_product(amount, Coefficient(factor))
    product
  }))
}
