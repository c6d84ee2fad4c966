// Shows exact amounts in a larger unit, such as cents in dollars.

part proofs/units

import ./report { Row }
import ./shares { magnitude }

// Rounding changes an amount by at most half of the largest unit.
type Loss = Int where -(1 << 62) < it < 1 << 62

// Returns the nearest whole number of units, with a half going away from 0.
pub fn nearest(amount: i128, unit: Int) -> i128 {
  proved require unit >= 1
  claim result == rounded(amount, unit)

  amount.div_round(unit, :half_up) else never
}

// Changes exact rows that add up to `total` into whole units that add up to `nearest(total, unit)`.
// Each gets the nearest number, except that if those don't add up, the rows that were closest to
// rounding the other way do so.
pub fn round_rows(edit rows: [Row], total: i128, unit: Int) {
  proved require unit > 1 and total == rows.sum(row => row.amount) and are_listed_once(rows)
  claim never panics
  claim are_shown_in(unit, old rows, rows)
  claim rows.sum(row => row.amount) == rounded(total, unit)
  claim every at, row in rows { magnitude(row.amount * unit - (old rows)[at].amount) < unit }

  spec exact = rows
  losses = rows.map(row => loss(row.amount, unit))
  for at, edit row in rows {
    invariant rows.size == exact.size
    invariant every i, given in exact {
      are_same_row(rows[i], given)
        and rows[i].amount == if i < at { rounded(given.amount, unit) } else { given.amount }
    }

    row.amount = nearest(row.amount, unit)
  }

  proof losses_make_the_shortfall(exact, unit)
  prove losses.sum() == exact.sum(row => lost(row.amount, unit))
  proof enough_rows_lost(exact, unit, if shortfall_of(exact, unit) > 0 { 1 } else { -1 })
  prove (losses.sum() - lost(total, unit)) / unit == shortfall_of(exact, unit)
  shortfall = find_shortfall(losses, loss(total, unit), unit)
  prove shortfall == shortfall_of(exact, unit)
  prove rows.sum(row => row.amount) == exact.sum(row => rounded(row.amount, unit))
  if shortfall == 0 { return }

  // A row's distance is how far it is from the half at which it would have rounded that way.
  step = if shortfall > 0 { 1 } else { -1 }
  distances = losses.map(amount => unit / 2 - step * amount)
  order = closest_first(rows, distances)
  proof the_closest_move_first(exact, rows, distances, unit, step, order)
  proof the_first_few_move(exact, unit, order)
  spec nearest_sum = rows.sum(row => row.amount)
  for rank in 0..shortfall.abs() {
    invariant rows.size == exact.size and rows.sum(row => row.amount) == nearest_sum + step * rank
    invariant every i, at in order {
      are_same_row(rows[at], exact[at])
        and rows[at].amount == rounded(exact[at].amount, unit) + if i < rank { step } else { 0 }
    }

    prove magnitude(rows[order[rank]].amount) <= 1 << 126
    rows[order[rank]].amount += step
  }
}

// Returns how many more units the rows lost than their total did.
fn find_shortfall(losses: [Loss], total_loss: Loss, unit: Int) -> Int {
  proved require unit >= 1 and magnitude((losses.sum() - total_loss) / unit) <= losses.size
  claim never panics
  claim result == (losses.sum() - total_loss) / unit

  Int((losses.sum(amount => i128(amount)) - total_loss) / unit)
}

// Returns the rows' positions, from the least distance up. A tie goes by key before position, since
// reordering the members mustn't change an amount.
fn closest_first(rows: [Row], distances: [Int]) -> List<Int> {
  proved require distances.size == rows.size
  claim is_permutation(result, range_list(0, rows.size))
  claim result.size == rows.size and every at in result { 0 <= at < rows.size }
  claim every j, b in result {
    every a in result[..j] {
      distances[a] < distances[b]
        or (distances[a] == distances[b]
          and (rows[a].key < rows[b].key or (rows[a].key == rows[b].key and a < b)))
    }
  }

  // Two stable sorts are several times faster than one by both.
  var order = List.filled_by(rows.size, at => at)
  order.sort_by(at => rows[at].key[..])
  order.sort_by_int(at => distances[at])
  order
}

// Returns what rounding to the nearest unit takes off an amount, which is negative if it adds.
fn loss(amount: i128, unit: Int) -> Loss {
  proved require unit >= 1
  claim result == lost(amount, unit) and -unit <= 2 * result <= unit

  rest = amount % unit
  Int(rest - nearest(rest, unit) * unit)
}

// The nearest whole number of units. Of two that are as near, it's the one that's further from 0.
pub spec fn rounded(amount: Int, unit: Int) -> Int {
  require unit >= 1
  claim 2 * magnitude(result * unit - amount) <= unit
  claim if 2 * magnitude(result * unit - amount) == unit {
    magnitude(result * unit) > magnitude(amount)
  }

  claim if unit > 1 { 2 * magnitude(result) <= magnitude(amount) + 1 }

  size = (2 * magnitude(amount) + unit) / (2 * unit)
  if amount < 0 { -size } else { size }
}

spec fn lost(amount: Int, unit: Int) -> Int {
  require unit >= 1
  claim -unit <= 2 * result <= unit

  amount - rounded(amount, unit) * unit
}

// How far the rows' nearest numbers are from adding up to the nearest number for their total.
pub spec fn shortfall_of(exact: [Row], unit: Int) -> Int {
  require unit >= 1

  rounded(exact.sum(row => row.amount), unit) - exact.sum(row => rounded(row.amount, unit))
}

// Row `a` was closer than `b` to rounding in the direction of `step`, or as close and sorts first.
spec fn moves_before(a: Row, b: Row, unit: Int, step: Int) -> Bool {
  require unit >= 1

  lead = if step > 0 {
    lost(a.amount, unit) - lost(b.amount, unit)
  } else {
    lost(b.amount, unit) - lost(a.amount, unit)
  }

  lead > 0 or (lead == 0 and (a.key < b.key or (a.key == b.key and Int(a.kind) < Int(b.kind))))
}

// A row shows its nearest number, unless it's one of the first few, which make up the shortfall.
pub spec fn shown_amount(exact: [Row], unit: Int, row: Row) -> Int {
  require unit >= 1

  shortfall = shortfall_of(exact, unit)
  step = if shortfall > 0 { 1 } else { -1 }
  ahead = exact.count(other => moves_before(other, row, unit, step))
  rounded(row.amount, unit) + if ahead < magnitude(shortfall) { step } else { 0 }
}

// The rows are the same and in the same order, and each has the amount that it should show.
pub spec fn are_shown_in(unit: Int, exact: [Row], shown: [Row]) -> Bool {
  require unit >= 1

  shown.size == exact.size and every at, row in exact {
    are_same_row(shown[at], row) and shown[at].amount == shown_amount(exact, unit, row)
  }
}

pub spec fn are_same_row(a: Row, b: Row) -> Bool {
  a.kind == b.kind and a.key == b.key and a.label == b.label
}

// A member has at most one row of each kind, and they're in the order of their kinds.
pub spec fn are_listed_once(rows: [Row]) -> Bool {
  every j in 0..rows.size {
    every i in 0..j {
      rows[i].key != rows[j].key or Int(rows[i].kind) < Int(rows[j].kind)
    }
  }
}
