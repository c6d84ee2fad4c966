// Checks the rules of the split report on many hierarchies, against split_model.tests.

import ragged { RowKind, Share, SplitReport, even_out }
import random
import ./even_out_model { Input }
import ./generators { random_sales, shuffled }
import ./split_model { Sales }

fn Sales.report(self) -> SplitReport {
  even_out(@input.levels, @input.members, @input.records).split(@amounts, @weights)
}

test "the split report agrees with the model on random hierarchies" (seed: u64) {
  var rng = random.new(seed)
  sales = random_sales(edit rng)
  input = sales.input
  report = sales.report()
  for key in input.keys() {
    gave = sales.parents(key).map(parent => Share { key: parent, amount: sales.share(key, parent) })
    got = sales.children(key).map(child => Share { key: child, amount: sales.share(child, key) })
    expect report.total(key) == sales.total(key)
    expect report.gave(key) == gave and report.got(key) == got
    expect gave.is_empty() or gave.sum(share => share.amount) == sales.total(key)
  }

  for level in 0..input.levels.size {
    expect report.rows(level) == sales.rows(level)
    expect report.rows(level).sum(row => row.amount) == sales.amounts.sum(amount => i128(amount))
  }
}

// Small units make halves and ties likely.
const units = [1, 2, 3, 4, 10, 100, 1 << 62, Int.max_value() - 1, Int.max_value()]

test "rows in a unit agree with the model, add up and stay within a unit of exact" (seed: u64) {
  var rng = random.new(seed)
  sales = random_sales(edit rng)
  report = sales.report()
  for level in 0..sales.input.levels.size {
    exact = report.rows(level)
    for unit in units {
      rows = report.rows(level, unit)
      expect report.grand_total(unit) == sales.grand_total(unit)
      expect rows == sales.rows_in(level, unit)
      expect rows.sum(row => row.amount) == report.grand_total(unit)
      for at, row in rows { expect (row.amount * unit - exact[at].amount).abs() < unit }
    }
  }
}

fn row_amounts(report: SplitReport, level: Size, unit: Int) -> Map<(RowKind, Text), i128> {
  Map.of(report.rows(level, unit), row => ((row.kind, row.key), row.amount))
}

test "members, parents, records and weights in another order give the same amounts" (seed: u64) {
  var rng = random.new(seed)
  sales = random_sales(edit rng)
  var weights = copy sales.weights
  rng.shuffle(edit weights)
  input = Input { ..shuffled(sales.input, edit rng), records: sales.input.records.reversed() }
  first = sales.report()
  second = Sales { input, amounts: sales.amounts.reversed(), weights }.report()
  for level in 0..input.levels.size {
    for unit in units {
      expect row_amounts(first, level, unit) == row_amounts(second, level, unit)
    }
  }

  for key in input.keys() {
    expect (try first.gave(key)).sorted_by(share => share.key[..])
      == (try second.gave(key)).sorted_by(share => share.key[..])
  }
}
