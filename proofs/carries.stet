// Why the columns add up to the product.

part of columns

proof fn one_column_differs(before: Columns, after: Columns, at: Int, count: Int) {
  require 0 <= at < before.size, 0 <= count <= before.size
  require every k in 0..before.size { k == at or before[k] == after[k] }
  decreases count

  claim total_below(after, count)
    == total_below(before, count)
      + if at < count { place_value(2 * at) * (after[at] - before[at]) } else { 0 }

  if count > 0 { one_column_differs(before, after, at, count - 1) }
}

proof fn product_fills_two_columns(i: Size, x: u64, j: Size, b: [u64]) {
  require j < b.size

  claim place_value(2 * i) * x * limbs_value(b[..j + 1])
    == place_value(2 * i) * x * limbs_value(b[..j])
      + place_value(2 * (i + j)) * (x *% b[j])
      + place_value(2 * (i + j + 1)) * x.mul_high(b[j])

  big.prefix_value_step(b, j)
  big.place_value_of_sum(2 * i, 2 * j)
}
