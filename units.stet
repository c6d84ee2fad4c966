// Shows exact amounts in a larger unit, such as cents in dollars.

part proofs/units

import ./report { Row }
import ./shares { magnitude }

// Rounding changes an amount by at most half of the largest unit.
type Loss = Int where -(1 << 62) < it < 1 << 62

// Returns the nearest whole number of units, with a half going away from 0.
pub fn nearest(amount: i128, unit: Int) -> i128 {
  proved require unit >= 1
  claim result == rounded(amount, unit)

  amount.div_round(unit, :half_up) else never
}

// Changes exact rows that add up to `total` into whole units that add up to `nearest(total, unit)`.
// Each gets the nearest number, except that if those don't add up, the rows that were closest to
// rounding the other way do so.
pub fn round_rows(edit rows: [Row], total: i128, unit: Int) {
  proved require unit > 1 and total == rows.sum(row => row.amount) and are_listed_once(rows)
  claim never panics
  claim are_shown_in(unit, old rows, rows)
  claim rows.sum(row => row.amount) == rounded(total, unit)
  claim every at, row in rows { magnitude(row.amount * unit - (old rows)[at].amount) < unit }

  exact: ProofOnly<List<Row>> = proof_only(rows)  // This is for the claims, and copies nothing.
  losses = round_each(edit rows, unit)
  shortfall = find_shortfall(exact, losses, total, unit)
  if shortfall == 0 { return }

  order = rank_rows(exact, rows, losses, shortfall.sign(), unit)
  make_up_shortfall(exact, edit rows, order, shortfall, unit)
}

// Changes each amount to the nearest number of units, and returns what each row lost by that.
fn round_each(edit rows: [Row], unit: Int) -> List<Loss> {
  proved require unit >= 1
  claim never panics
  claim are_nearest(old rows, unit, rows) and are_losses(old rows, unit, result)
  claim rows.sum(row => row.amount) == (old rows).sum(row => rounded(row.amount, unit))

  losses = rows.map(row => loss(row.amount, unit))
  for edit row in rows { row.amount = nearest(row.amount, unit) }
  losses
}

// Returns how many more units the rows lost than their total did.
fn find_shortfall(exact: ProofOnly<List<Row>>, losses: [Loss], total: i128, unit: Int) -> Int {
  proved require unit >= 1 and total == exact.sum(row => row.amount)
  proved require are_losses(exact, unit, losses)
  claim never panics
  claim result == shortfall_of(exact, unit)

  proof losses_give_the_shortfall(exact, unit, losses)
  Int((losses.sum(amount => i128(amount)) - loss(total, unit)) / unit)
}

// Returns the rows' positions, starting with those that were closest to rounding in the direction
// of `step`.
fn rank_rows(
  exact: ProofOnly<List<Row>>,
  rows: [Row],
  losses: [Loss],
  step: Int,
  unit: Int,
) -> List<Int> {
  proved require unit >= 1 and (step == 1 or step == -1) and are_listed_once(exact)
  proved require are_nearest(exact, unit, rows) and are_losses(exact, unit, losses)
  claim never panics
  claim is_ranked(exact, unit, step, result)

  // A row's distance is how far it is from the half at which it would have rounded that way.
  distances = losses.map(amount => unit / 2 - step * amount)
  closest_first(rows, distances)
}

// Moves the first few rows in `order` by one unit each, so that the rows add up.
fn make_up_shortfall(
  exact: ProofOnly<List<Row>>,
  edit rows: [Row],
  order: [Int],
  shortfall: Int,
  unit: Int,
) {
  proved require unit > 1 and shortfall == shortfall_of(exact, unit) and shortfall != 0
  proved require are_nearest(exact, unit, rows)
    and is_ranked(exact, unit, step_of(shortfall), order)
  claim never panics
  claim are_shown_in(unit, exact, rows)
  claim rows.sum(row => row.amount) == (old rows).sum(row => row.amount) + shortfall
  claim every at, row in rows { magnitude(row.amount * unit - exact[at].amount) < unit }

  proof the_first_few_move(exact, unit, order)
  spec nearest_sum = rows.sum(row => row.amount)
  step = shortfall.sign()
  for rank in 0..shortfall.abs() {
    invariant rows.size == exact.size and rows.sum(row => row.amount) == nearest_sum + step * rank
    invariant every i, at in order {
      are_same_row(rows[at], exact[at])
        and rows[at].amount == rounded(exact[at].amount, unit) + if i < rank { step } else { 0 }
    }

    prove magnitude(rows[order[rank]].amount) <= 1 << 126
    rows[order[rank]].amount += step
  }
}

// Returns the rows' positions, from the least distance up. A tie goes by key before position, since
// reordering the members mustn't change an amount.
fn closest_first(rows: [Row], distances: [Int]) -> List<Int> {
  proved require distances.size == rows.size
  claim is_permutation(result, range_list(0, rows.size))
  claim result.size == rows.size and every at in result { 0 <= at < rows.size }
  claim every j, b in result {
    every a in result[..j] {
      distances[a] < distances[b]
        or (distances[a] == distances[b]
          and (rows[a].key < rows[b].key or (rows[a].key == rows[b].key and a < b)))
    }
  }

  // Two stable sorts are several times faster than one by both.
  var order = List.filled_by(rows.size, at => at)
  order.sort_by(at => rows[at].key[..])
  order.sort_by_int(at => distances[at])
  order
}

// Returns what rounding to the nearest unit takes off an amount, which is negative if it adds.
fn loss(amount: i128, unit: Int) -> Loss {
  proved require unit >= 1
  claim result == lost(amount, unit) and -unit <= 2 * result <= unit

  rest = amount % unit
  Int(rest - nearest(rest, unit) * unit)
}

// The nearest whole number of units. Of two that are as near, it's the one that's further from 0.
pub spec fn rounded(amount: Int, unit: Int) -> Int {
  require unit >= 1
  claim 2 * magnitude(result * unit - amount) <= unit
  claim if 2 * magnitude(result * unit - amount) == unit {
    magnitude(result * unit) > magnitude(amount)
  }

  claim if unit > 1 { 2 * magnitude(result) <= magnitude(amount) + 1 }

  size = (2 * magnitude(amount) + unit) / (2 * unit)
  if amount < 0 { -size } else { size }
}

spec fn lost(amount: Int, unit: Int) -> Int {
  require unit >= 1
  claim -unit <= 2 * result <= unit

  amount - rounded(amount, unit) * unit
}

// The rows are the same and in the same order, and each has its nearest number.
spec fn are_nearest(exact: [Row], unit: Int, rows: [Row]) -> Bool {
  require unit >= 1

  rows.size == exact.size and every at, row in exact {
    are_same_row(rows[at], row) and rows[at].amount == rounded(row.amount, unit)
  }
}

spec fn are_losses(exact: [Row], unit: Int, losses: [Loss]) -> Bool {
  require unit >= 1

  losses.size == exact.size and every at, row in exact { losses[at] == lost(row.amount, unit) }
}

// How far the rows' nearest numbers are from adding up to the nearest number for their total.
pub spec fn shortfall_of(exact: [Row], unit: Int) -> Int {
  require unit >= 1

  rounded(exact.sum(row => row.amount), unit) - exact.sum(row => rounded(row.amount, unit))
}

// The direction in which rows have to move.
spec fn step_of(shortfall: Int) -> Int {
  if shortfall > 0 { 1 } else { -1 }
}

// Row `a` was closer than `b` to rounding in the direction of `step`, or as close and sorts first.
spec fn moves_before(a: Row, b: Row, unit: Int, step: Int) -> Bool {
  require unit >= 1

  lead = if step > 0 {
    lost(a.amount, unit) - lost(b.amount, unit)
  } else {
    lost(b.amount, unit) - lost(a.amount, unit)
  }

  lead > 0 or (lead == 0 and (a.key < b.key or (a.key == b.key and Int(a.kind) < Int(b.kind))))
}

// `order` has each row's position once, with those that move first at the front.
spec fn is_ranked(exact: [Row], unit: Int, step: Int, order: [Int]) -> Bool {
  require unit >= 1

  is_permutation(order, range_list(0, exact.size))
    and order.size == exact.size
    and (every at in order { 0 <= at < exact.size })
    and every j in 0..order.size {
      every i in 0..j { moves_before(exact[order[i]], exact[order[j]], unit, step) }
    }
}

// A row shows its nearest number, unless it's one of the first few, which make up the shortfall.
pub spec fn shown_amount(exact: [Row], unit: Int, row: Row) -> Int {
  require unit >= 1

  shortfall = shortfall_of(exact, unit)
  step = step_of(shortfall)
  ahead = exact.count(other => moves_before(other, row, unit, step))
  rounded(row.amount, unit) + if ahead < magnitude(shortfall) { step } else { 0 }
}

// The rows are the same and in the same order, and each has the amount that it should show.
pub spec fn are_shown_in(unit: Int, exact: [Row], shown: [Row]) -> Bool {
  require unit >= 1

  shown.size == exact.size and every at, row in exact {
    are_same_row(shown[at], row) and shown[at].amount == shown_amount(exact, unit, row)
  }
}

// They differ in nothing but their amounts.
pub spec fn are_same_row(a: Row, b: Row) -> Bool {
  a.kind == b.kind and a.key == b.key and a.label == b.label
}

// A member has at most one row of each kind, and they're in the order of their kinds.
pub spec fn are_listed_once(rows: [Row]) -> Bool {
  every j in 0..rows.size {
    every i in 0..j {
      rows[i].key != rows[j].key or Int(rows[i].kind) < Int(rows[j].kind)
    }
  }
}
