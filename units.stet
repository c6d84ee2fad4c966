// Shows exact amounts in a larger unit, such as cents in dollars.

import ./report { Row }

// Returns the nearest whole number of units, with a half going away from 0.
pub fn nearest(amount: i128, unit: Int) -> i128 {
  proved require unit >= 1

  amount.div_round(unit, :half_up) else never
}

// Changes exact rows that add up to `total` into whole units that add up to `nearest(total, unit)`.
// Each gets the nearest number, except that if those don't add up, the rows that were closest to
// rounding the other way do so.
pub fn round_rows(edit rows: [Row], total: i128, unit: Int) {
  proved require unit >= 1

  losses = rows.map(row => loss(row.amount, unit))
  for edit row in rows { row.amount = nearest(row.amount, unit) }
  shortfall = (losses.sum() - loss(total, unit)) / unit
  if shortfall == 0 { return }

  // A row's distance is how far it is from the half at which it would have rounded that way.
  step = shortfall.sign()
  order = closest_first(rows, losses.map(lost => Int(unit / 2 - step * lost)))
  for at in order[..Int(shortfall.abs())] { rows[at].amount += step }
}

// Returns the rows' positions, from the least distance up. A tie goes by key before position, since
// reordering the members mustn't change an amount.
fn closest_first(rows: [Row], distances: [Int]) -> List<Int> {
  proved require distances.size == rows.size

  // Two stable sorts are several times faster than one by both.
  var order = List.filled_by(rows.size, at => at)
  order.sort_by(at => rows[at].key[..])
  order.sort_by_int(at => distances[at])
  order
}

// Returns what rounding to the nearest unit takes off an amount, which is negative if it adds.
fn loss(amount: i128, unit: Int) -> i128 {
  proved require unit >= 1

  amount - nearest(amount, unit) * unit
}
