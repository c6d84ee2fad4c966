// The split report, which is on the original members and still adds up.

import ./flow {
  Flow, Transfer, all_shares_come_from_below, are_apart, every_level_shows_everything, member_level,
  net, net_from_below,
}
import ./shares { magnitude }
import ./units { are_listed_once, are_shown_in, nearest, round_rows, rounded }

// What a row holds, for the member that it names.
pub type RowKind =
  // The total of a member of this level.
  | original
  // The shares that a higher member got over the links that skip this level.
  | skipping
  // The amounts of a higher member's own records.
  | unspecified
  // The total of a lower member that has no parents.
  | parentless

// Labels can repeat, but no two rows of a level have the same kind and key.
pub data Row { kind: RowKind, key: Text, label: Text, amount: i128 }

// An amount that a member gave to the parent, or got from the child, that has this key.
pub data Share { key: Text, amount: i128 }

// Each original member's total under one set of weights, and how it was split among its parents.
pub type SplitReport { flow: Flow }
  claim @flow.is_complete()

internal fn report_on(take flow: Flow) -> SplitReport {
  proved require flow.is_complete()
  claim identical(result.numbers(), old flow)

  SplitReport { flow }
}

// Returns the levels' names, which are those of the Dimension that was split.
pub fn SplitReport.levels(self) -> [Text] { @flow.hierarchy.levels }

// Returns rows that add up to the grand total. The level's own members come first, and then the
// other rows. Both follow the order that the members were given in.
//
// Each amount is the nearest whole number of `unit`s, with a half going away from 0. If those don't
// add up to `grand_total(unit)`, the rows that were closest to rounding the other way do so.
pub fn SplitReport.rows(self, level: Size, unit: Int = 1) -> List<Row> {
  require level < @levels().size, unit >= 1
  claim never panics
  claim result.sum(row => row.amount) == rounded(@sum_of_records(), unit)
  spec exact = @exact_rows(level)
  claim if unit == 1 { result == exact }
  claim are_shown_in(unit, exact, result)
  claim every at, row in result { magnitude(row.amount * unit - exact[at].amount) < unit }

  var rows = @exact_rows(level)
  if unit > 1 { round_rows(edit rows, @grand_total(), unit) }
  rows
}

fn SplitReport.exact_rows(self, level: Size) -> List<Row> {
  proved require level < @flow.hierarchy.levels.size
  claim never panics
  claim result.sum(row => row.amount) == @sum_of_records()
  claim are_listed_once(result) and every row in result { @is_row(level, row) }
  claim every member, entry in @flow.hierarchy.members {
    every kind: RowKind {
      if @has_row(level, kind, member) {
        any row in result { row.kind == kind and row.key == entry.key }
      }
    }
  }

  var rows = List<Row>(), others = List<Row>()
  for member, entry in @flow.hierarchy.members {
    invariant rows.sum(row => row.amount) + others.sum(row => row.amount)
      == range_list(0, member).sum(done => @flow.shown_at(level, done))
    invariant (every row in rows { @is_row(level, row) })
      and every row in others { @is_row(level, row) }
    invariant are_listed_once(rows) and are_listed_once(others)
    invariant every row in rows {
      row.kind is :original and (@flow.hierarchy.find(row.key) else member) < member
    }

    invariant every row in others {
      row.kind is not :original and (@flow.hierarchy.find(row.key) else member) < member
    }

    invariant every done in 0..member {
      every kind: RowKind {
        key = @flow.hierarchy.members[done].key
        if @has_row(level, kind, done) {
          (any row in rows { row.kind == kind and row.key == key })
            or any row in others { row.kind == kind and row.key == key }
        }
      }
    }

    if entry.level == level {
      proof all_shares_come_from_below(@flow, member, level)
      rows.push(@row(:original, member, level, @flow.totals[member]))
    } else if entry.level < level {
      if @flow.got_from_below(member, level) is some(amount) {
        others.push(@row(:skipping, member, level, amount))
      }

      if @flow.own[member] is some(amount) {
        others.push(@row(:unspecified, member, level, amount))
      }
    } else if entry.parents.is_empty() {
      others.push(@row(:parentless, member, level, @flow.totals[member]))
    }
  }

  proof every_level_shows_everything(@flow, level)
  rows.append(others)
  rows
}

// Returns the sum of all the records' amounts, as the nearest whole number of `unit`s. A half goes
// away from 0.
pub fn SplitReport.grand_total(self, unit: Int = 1) -> i128 {
  require unit >= 1
  claim never panics
  claim result == rounded(@sum_of_records(), unit)
  claim if unit == 1 { result == @sum_of_records() }

  nearest(@flow.grand_total(), unit)
}

// Returns a member's own records' amounts plus its children's shares, or none for an unknown key.
pub fn SplitReport.total(self, key: Str) -> i128? {
  claim never panics

  @flow.totals[try @flow.hierarchy.find(key)]
}

// Returns what a member gave each parent over the links that count, in the order that the members
// were given, or none for an unknown key.
pub fn SplitReport.gave(self, key: Str) -> List<Share>? {
  claim never panics
  claim if @flow.hierarchy.find(key) is some(member) {
    result is some(shares) and @are_shares_of(@flow.gave[member], shares)
  } else {
    result is none
  }

  @shares(@flow.gave[try @flow.hierarchy.find(key)])
}

// Returns what a member got from each child over the links that count, in the order that the
// members were given, or none for an unknown key.
pub fn SplitReport.got(self, key: Str) -> List<Share>? {
  claim never panics
  claim if @flow.hierarchy.find(key) is some(member) {
    result is some(shares) and @are_shares_of(@flow.got[member], shares)
  } else {
    result is none
  }

  @shares(@flow.got[try @flow.hierarchy.find(key)])
}

fn SplitReport.row(self, kind: RowKind, member: Size, level: Size, amount: i128) -> Row {
  proved require member < @flow.hierarchy.members.size and level < @flow.hierarchy.levels.size
  claim result.kind == kind
    and result.key == @flow.hierarchy.members[member].key
    and result.amount == amount

  entry = @flow.hierarchy.members[member]
  level_name = @flow.hierarchy.levels[level]
  label: Text = match kind {
    :original => entry.name
    :skipping => "(no {level_name}, in {entry.name})"
    :unspecified => "(unspecified {level_name}: {entry.name})"
    :parentless => "(no {level_name}: {entry.name})"
  }

  Row { kind, key: entry.key, label, amount }
}

fn SplitReport.shares(self, transfers: [Transfer]) -> List<Share> {
  proved require are_apart(transfers)
  proved require every transfer in transfers { transfer.other < @flow.hierarchy.members.size }
  claim @are_shares_of(transfers, result)

  transfers.sorted_by(transfer => transfer.other).map(transfer => Share {
    key: @flow.hierarchy.members[transfer.other].key,
    amount: transfer.amount,
  })
}

internal spec fn SplitReport.numbers(self) -> Flow { @flow }

// The sum of all the records' amounts.
internal spec fn SplitReport.sum_of_records(self) -> Int { @flow.own.sum(amount => amount else 0) }

// The level should have a row of this kind for this member.
pub spec fn SplitReport.has_row(self, level: Int, kind: RowKind, member: Size) -> Bool {
  require member < @flow.hierarchy.members.size

  entry = @flow.hierarchy.members[member]
  match kind {
    :original => entry.level == level
    :skipping => entry.level < level and any transfer in @flow.got[member] {
      member_level(@flow.hierarchy, transfer.other) > level
    }
    :unspecified => entry.level < level and @flow.own[member] is not none
    :parentless => entry.level > level and entry.parents.is_empty()
  }
}

// The level should have this row, and it holds what its kind says.
pub spec fn SplitReport.is_row(self, level: Int, row: Row) -> Bool {
  member = @flow.hierarchy.find(row.key) else return false
  @has_row(level, row.kind, member) and match row.kind {
    :original | :parentless => row.amount == @flow.totals[member]
    :skipping => row.amount == net_from_below(@flow.hierarchy, @flow.got[member], level)
    :unspecified => @flow.own[member] == row.amount
  }
}

// The shares are just these transfers, in the order that the members were given.
internal spec fn SplitReport.are_shares_of(self, transfers: [Transfer], shares: [Share]) -> Bool {
  given = @flow.hierarchy
  is_permutation(shares, transfers.map(transfer => @as_share(transfer)))
    and shares.sum(share => share.amount) == net(transfers)
    and (every share in shares {
      any transfer in transfers {
        given.find(share.key) == transfer.other and share.amount == transfer.amount
      }
    })
    and (every transfer in transfers {
      any share in shares {
        given.find(share.key) == transfer.other and share.amount == transfer.amount
      }
    })
    and every j in 0..shares.size {
      every i in 0..j {
        (given.find(shares[i].key) else 0) < (given.find(shares[j].key) else 0)
      }
    }
}

internal spec fn SplitReport.as_share(self, transfer: Transfer) -> Share {
  Share { key: @flow.hierarchy.members.get(transfer.other)?.key else "", amount: transfer.amount }
}
