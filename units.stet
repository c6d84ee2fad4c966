// Shows exact amounts in a larger unit, such as cents in dollars.

import ./report { Row }

// Returns the nearest whole number of units, with a half going away from 0.
pub fn nearest(amount: i128, unit: Int) -> i128 {
  proved require unit >= 1

  amount.div_round(unit, :half_up) else never
}

// Changes exact rows that add up to `total` into whole units that add up to `nearest(total, unit)`.
// Each gets the nearest number, except that if those don't add up, the rows that were closest to
// rounding the other way do so.
pub fn round_rows(edit rows: [Row], total: i128, unit: Int) {
  proved require unit >= 1

  losses = rows.map(row => loss(row.amount, unit))
  for edit row in rows { row.amount = nearest(row.amount, unit) }
  shortfall = (losses.sum() - loss(total, unit)) / unit
  if shortfall == 0 { return }

  // A tie doesn't go by position, since reordering the members mustn't change an amount.
  step = shortfall.sign()
  var order = List.filled_by(rows.size, at => at)
  order.sort_by(at => (-step * losses[at], rows[at].key[..], Int(rows[at].kind)))
  for at in order[..Int(shortfall.abs())] { rows[at].amount += step }
}

// Returns what rounding to the nearest unit takes off an amount, which is negative if it adds.
fn loss(amount: i128, unit: Int) -> i128 {
  proved require unit >= 1

  amount - nearest(amount, unit) * unit
}
