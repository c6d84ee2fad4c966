// The split report, which is on the original members and still adds up.

import ./flow { Flow, Transfer }

// What a row holds, for the member that it names.
pub type RowKind =
  // The total of a member of this level.
  | original
  // The shares that a higher member got over the links that skip this level.
  | skipping
  // The amounts of a higher member's own records.
  | unspecified
  // The total of a lower member that has no parents.
  | parentless

// Labels can repeat, but no two rows of a level have the same kind and key.
pub data Row { kind: RowKind, key: Text, label: Text, amount: i128 }

// An amount that a member gave to the parent, or got from the child, that has this key.
pub data Share { key: Text, amount: i128 }

// Each original member's total under one set of weights, and how it was split among its parents.
pub type SplitReport { flow: Flow }

internal fn report_on(take flow: Flow) -> SplitReport { SplitReport { flow } }

// Returns rows that add up to the grand total. The level's own members come first, and then the
// other rows. Both follow the order that the members were given in.
pub fn SplitReport.rows(self, level: Size) -> List<Row> {
  require level < @flow.hierarchy.levels.size

  var rows = List<Row>(), others = List<Row>()
  for member, entry in @flow.hierarchy.members {
    if entry.level == level {
      rows.push(@row(:original, member, level, @flow.totals[member]))
    } else if entry.level < level {
      if @flow.got_from_below(member, level) is some(amount) {
        others.push(@row(:skipping, member, level, amount))
      }

      if @flow.own[member] is some(amount) {
        others.push(@row(:unspecified, member, level, amount))
      }
    } else if entry.parents.is_empty() {
      others.push(@row(:parentless, member, level, @flow.totals[member]))
    }
  }

  rows.append(others)
  rows
}

// Returns a member's own records' amounts plus its children's shares, or none for an unknown key.
pub fn SplitReport.total(self, key: Str) -> i128? { @flow.totals[try @flow.hierarchy.find(key)] }

// Returns what a member gave each parent over the links that count, in the order that the members
// were given, or none for an unknown key.
pub fn SplitReport.gave(self, key: Str) -> List<Share>? {
  @shares(@flow.gave[try @flow.hierarchy.find(key)])
}

// Returns what a member got from each child over the links that count, in the order that the
// members were given, or none for an unknown key.
pub fn SplitReport.got(self, key: Str) -> List<Share>? {
  @shares(@flow.got[try @flow.hierarchy.find(key)])
}

fn SplitReport.row(self, kind: RowKind, member: Size, level: Size, amount: i128) -> Row {
  entry = @flow.hierarchy.members[member]
  level_name = @flow.hierarchy.levels[level]
  label: Text = match kind {
    :original => entry.name
    :skipping => "(no {level_name}, in {entry.name})"
    :unspecified => "(unspecified {level_name}: {entry.name})"
    :parentless => "(no {level_name}: {entry.name})"
  }

  Row { kind, key: entry.key, label, amount }
}

fn SplitReport.shares(self, transfers: [Transfer]) -> List<Share> {
  transfers.sorted_by(transfer => transfer.other).map(transfer => Share {
    key: @flow.hierarchy.members[transfer.other].key,
    amount: transfer.amount,
  })
}
