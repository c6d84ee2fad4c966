// Lemmas about showing rows in a unit.

part of units

proof fn losses_make_the_shortfall(exact: [Row], unit: Int) {
  require unit >= 1
  claim exact.sum(row => lost(row.amount, unit)) - lost(exact.sum(row => row.amount), unit)
    == shortfall_of(exact, unit) * unit

  sum_scaled(exact, unit, row => rounded(row.amount, unit), row => rounded(row.amount, unit) * unit)
}

proof fn losses_give_the_shortfall(exact: [Row], unit: Int, losses: [Loss]) {
  require unit >= 1, are_losses(exact, unit, losses)

  spec shortfall = shortfall_of(exact, unit)
  claim (losses.sum() - lost(exact.sum(row => row.amount), unit)) / unit == shortfall
  claim magnitude(shortfall) <= losses.size

  losses_make_the_shortfall(exact, unit)
  enough_rows_lost(exact, unit, step_of(shortfall))
}

proof fn count_the_front(flags: [Bool], count: Int) {
  require 0 <= count <= flags.size, every i, flag in flags { i < count or not flag }
  decreases flags.size
  claim flags.count(flag => flag) <= count
  claim if every i in 0..count { flags[i] } { flags.count(flag => flag) == count }

  if flags.size > 0 {
    count_the_front(flags[..flags.size - 1], min(count, flags.size - 1))
  }
}

// No row loses more than half a unit, so it takes that many rows to lose a shortfall.
proof fn enough_rows_lost(exact: [Row], unit: Int, step: Int) {
  require unit >= 1, step == step_of(shortfall_of(exact, unit))
  claim exact.count(row => step * lost(row.amount, unit) > 0)
    >= magnitude(shortfall_of(exact, unit))

  losses_make_the_shortfall(exact, unit)
  losses_are_small(exact, unit, step)
}

proof fn losses_are_small(exact: [Row], unit: Int, step: Int) {
  require unit >= 1, step == 1 or step == -1
  decreases exact.size
  claim 2 * step * exact.sum(row => lost(row.amount, unit))
    <= exact.count(row => step * lost(row.amount, unit) > 0) * unit

  if exact.size > 0 { losses_are_small(exact[..exact.size - 1], unit, step) }
}

// The rows that should move are at the front of the order, and all were rounded the other way.
proof fn the_first_few_move(exact: [Row], unit: Int, order: [Int]) {
  require unit >= 1

  spec shortfall = shortfall_of(exact, unit)
  spec step = step_of(shortfall)

  require is_ranked(exact, unit, step, order)

  claim magnitude(shortfall) <= order.size
  claim every at in 0..exact.size { order.has(at) }
  claim every rank, at in order {
    shown_amount(exact, unit, exact[at])
      == rounded(exact[at].amount, unit) + if rank < magnitude(shortfall) { step } else { 0 }
  }

  claim every rank, at in order {
    rank >= magnitude(shortfall) or step * lost(exact[at].amount, unit) > 0
  }

  ranked = order.map(at => row_at(exact, at))
  permutation_map(order, range_list(0, exact.size), at => row_at(exact, at))
  prove range_list(0, exact.size).map(at => row_at(exact, at)) == exact
  prove is_permutation(ranked, exact)
  enough_rows_lost(exact, unit, step)
  prove every rank, row in ranked {
    exact.count(other => moves_before(other, row, unit, step)) == rank
  } by {
    count_the_front(ranked.map(other => moves_before(other, row, unit, step)), rank)
  }

  prove every rank, row in ranked {
    rank >= magnitude(shortfall) or step * lost(row.amount, unit) > 0
  } by {
    if step * lost(row.amount, unit) <= 0 {
      count_the_front(ranked.map(other => step * lost(other.amount, unit) > 0), rank)
    }
  }
}

spec fn row_at(rows: [Row], at: Int) -> Row {
  rows.get(at) else Row { kind: :original, key: "", label: "", amount: 0 }
}

spec fn unlabeled(row: Row) -> Row { Row { ..row, label: "" } }

// Each of the rows is among the others, perhaps with another label.
pub spec fn are_among_rows(rows: [Row], others: [Row]) -> Bool {
  every row in rows {
    any other in others {
      other.kind == row.kind and other.key == row.key and other.amount == row.amount
    }
  }
}

// The rows' order and labels don't change what any of them shows.
pub proof fn the_same_rows_show_the_same(
  a: [Row],
  b: [Row],
  unit: Int,
  shown: [Row],
  others: [Row],
) {
  require unit >= 1,
    are_listed_once(a),
    are_listed_once(b),
    are_among_rows(a, b),
    are_among_rows(b, a)
  require are_shown_in(unit, a, shown), are_shown_in(unit, b, others)
  claim are_among_rows(shown, others)

  one = a.map(row => unlabeled(row))
  two = b.map(row => unlabeled(row))
  prove one.all_distinct(row => row) and two.all_distinct(row => row)
  prove is_permutation(one, two)
  prove every row in a {
    shown_amount(a, unit, row) == shown_amount(b, unit, unlabeled(row))
  } by {
    labels_are_ignored(a, unit, row)
    the_order_is_ignored(one, two, unit, unlabeled(row))
  }
}

proof fn labels_are_ignored(rows: [Row], unit: Int, row: Row) {
  require unit >= 1
  claim shown_amount(rows, unit, row)
    == shown_amount(rows.map(each => unlabeled(each)), unit, unlabeled(row))

  prove shortfall_of(rows, unit) == shortfall_of(rows.map(each => unlabeled(each)), unit)
}

proof fn the_order_is_ignored(a: [Row], b: [Row], unit: Int, row: Row) {
  require unit >= 1, is_permutation(a, b)
  claim shown_amount(a, unit, row) == shown_amount(b, unit, row)
}
