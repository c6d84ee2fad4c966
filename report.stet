// The split report, which is on the original members and still adds up.

import ./flow { Flow, Transfer }

// An amount that a member gave to the parent, or got from the child, that has this key.
pub data Share { key: Text, amount: i128 }

// Each original member's total under one set of weights, and how it was split among its parents.
pub type SplitReport { flow: Flow }

internal fn report_on(take flow: Flow) -> SplitReport { SplitReport { flow } }

// Returns a member's own records' amounts plus its children's shares, or none for an unknown key.
pub fn SplitReport.total(self, key: Str) -> i128? { @flow.totals[try @flow.hierarchy.find(key)] }

// Returns what a member gave each parent over the links that count, in the order that the members
// were given, or none for an unknown key.
pub fn SplitReport.gave(self, key: Str) -> List<Share>? {
  @shares(@flow.gave[try @flow.hierarchy.find(key)])
}

// Returns what a member got from each child over the links that count, in the order that the
// members were given, or none for an unknown key.
pub fn SplitReport.got(self, key: Str) -> List<Share>? {
  @shares(@flow.got[try @flow.hierarchy.find(key)])
}

fn SplitReport.shares(self, transfers: [Transfer]) -> List<Share> {
  transfers.sorted_by(transfer => transfer.other).map(transfer => Share {
    key: @flow.hierarchy.members[transfer.other].key,
    amount: transfer.amount,
  })
}
