// A slow, plain model of the split report. It works on the input's keys, and calls nothing of the
// package's.

import ragged { Row, Weight }
import ./even_out_model { Input }

// The input to a split report. Its amounts are small enough to be multiplied by a weight.
pub data Sales { input: Input, amounts: List<Int>, weights: List<Weight> }

fn Sales.link_counts(self, key: Str, parent: Str) -> Bool {
  parents = @input.member(key).parents
  parents.any(other => other == parent)
    and not parents.any(other => other != parent and @input.is_under(other, parent))
}

pub fn Sales.parents(self, key: Str) -> List<Text> {
  @input.keys().filter(other => @link_counts(key, other))
}

pub fn Sales.children(self, key: Str) -> List<Text> {
  @input.keys().filter(other => @link_counts(other, key))
}

fn Sales.weight(self, key: Str, parent: Str) -> i128 {
  @weights.first_where(given => given.member == key and given.parent == parent)?.weight else 1
}

fn Sales.own(self, key: Str) -> i128 {
  var own: i128 = 0
  for record, amount in @amounts {
    if @input.records[record] == key { own += amount }
  }

  own
}

pub fn Sales.total(self, key: Str) -> i128 {
  @own(key) + @children(key).sum(child => @share(child, key))
}

// A parent gets an extra unit if there are more units left than parents ahead of it.
pub fn Sales.share(self, key: Str, parent: Str) -> i128 {
  total = @total(key)
  parents = @parents(key)
  whole = parents.sum(other => @weight(key, other))
  left = total.abs() - parents.sum(other => total.abs() * @weight(key, other) / whole)
  exact = total.abs() * @weight(key, parent)
  ahead = parents.count(other => {
    fraction = total.abs() * @weight(key, other) % whole
    fraction > exact % whole or (fraction == exact % whole and other.bytes < parent.bytes)
  })

  total.sign() * (exact / whole + if ahead < left { 1 } else { 0 })
}

pub fn Sales.rows(self, level: Size) -> List<Row> {
  var rows = List<Row>()
  for key in @input.keys().filter(key => @input.level(key) == level) {
    rows.push(Row { kind: :original, key, label: @input.name(key), amount: @total(key) })
  }

  for key in @input.keys() {
    name = @input.name(key)
    skipping = @children(key).filter(child => @input.level(child) > level)
    if @input.level(key) < level and not skipping.is_empty() {
      amount = skipping.sum(child => @share(child, key))
      rows.push(Row { kind: :skipping, key, label: "(no L{level}, in {name})", amount })
    }

    if @input.level(key) < level and @input.records.has(key) {
      label = "(unspecified L{level}: {name})"
      rows.push(Row { kind: :unspecified, key, label, amount: @own(key) })
    }

    if @input.level(key) > level and @input.member(key).parents.is_empty() {
      rows.push(Row { kind: :parentless, key, label: "(no L{level}: {name})", amount: @total(key) })
    }
  }

  rows
}

fn nearest(amount: i128, unit: Int) -> i128 {
  amount.sign() * ((2 * amount.abs() + unit) / (2 * i128(unit)))
}

pub fn Sales.grand_total(self, unit: Int) -> i128 {
  nearest(@amounts.sum(amount => i128(amount)), unit)
}

// Until the rows add up, the one that would then be least wrong moves by a unit.
pub fn Sales.rows_in(self, level: Size, unit: Int) -> List<Row> {
  exact = @rows(level)
  var rows = exact.map(row => Row { ..row, amount: nearest(row.amount, unit) })
  loop {
    step = (@grand_total(unit) - rows.sum(row => row.amount)).sign()
    if step == 0 { return rows }
    ranks = List.filled_by(rows.size, at => {
      error = (rows[at].amount + step) * unit - exact[at].amount
      (error.abs(), copy rows[at].key, rows[at].kind is not :skipping, at)
    })

    (_, _, _, best) = ranks.min() else panic("no rows")
    rows[best].amount += step
  }
}
