// Shows exact amounts in a larger unit, such as cents in dollars.

// Returns the nearest whole number of units, with a half going away from 0.
pub fn nearest(amount: i128, unit: Int) -> i128 {
  proved require unit >= 1

  amount.div_round(unit, :half_up) else never
}
