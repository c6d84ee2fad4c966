// The split report's rules that take several calls to state.

part of proved

import ../flow { Transfer, a_member_gives_all_it_has, amount_against }
import ../ragged { Row, Share, SplitReport, Weight }
import ../proofs/reordering {
  carry_over, start_alike, the_same_weights_give_the_same_links, twins_come_out_alike,
}
import ../shares { extra, fraction, is_fair, magnitude, shares_are_fair }
import ../proofs/twins { are_alike, twin }
import ../units { are_among_rows, are_same_row, rounded, the_same_rows_show_the_same }
import ../weights { a_link_has_one_weight, is_link, weight_of }

// Each record's key, with its amount.
spec fn paired(records: [Text], amounts: [Int]) -> [(Text, Int)] {
  range_list(0, min(records.size, amounts.size))
    .map(record => (records.get(record) else "", amounts.get(record) else 0))
}

spec fn sum_against(key: Str, sales: [(Text, Int)]) -> Int {
  sales.sum(sale => if sale.0 == key { sale.1 } else { 0 })
}

// An original member's total is its own records' amounts plus its children's shares.
pub proof fn a_total_is_records_plus_shares(
  dimension: Dimension,
  levels: [Text],
  members: [Member],
  records: [Text],
  report: SplitReport,
  amounts: [Int],
  weights: [Weight],
  key: Text,
) {
  require dimension.is_made_from(levels, members, records)
  require dimension.is_split_into(report, amounts, weights)
  claim if any member in members { member.key == key } {
    report.total(key) is some(total)
      and report.got(key) is some(got)
      and total == sum_against(key, paired(records, amounts)) + got.sum(share => share.amount)
  } else {
    report.total(key) is none and report.gave(key) is none and report.got(key) is none
  }

  if report.numbers().hierarchy.find(key) is some(member) {
    own_goes_by_key(dimension, levels, members, records, report, amounts, weights, member)
  }
}

// No unit is lost or counted twice: a member that has parents gives them just its total.
pub proof fn shares_add_up(
  dimension: Dimension,
  levels: [Text],
  members: [Member],
  records: [Text],
  report: SplitReport,
  amounts: [Int],
  weights: [Weight],
  at: Size,
) {
  require dimension.is_made_from(levels, members, records), at < members.size
  require dimension.is_split_into(report, amounts, weights)

  spec member = members[at]
  claim report.gave(member.key) is some(gave)
    and report.total(member.key) is some(total)
    and if member.parents.is_empty() {
      gave.is_empty()
    } else {
      gave.sum(share => share.amount) == total
    }

  a_member_gives_all_it_has(report.numbers(), at)
}

// There's a share for just the links that count, and the parent gets what the child gave.
pub proof fn shares_go_over_links_that_count(
  report: SplitReport,
  child: Text,
  parent: Text,
  amount: i128,
) {
  claim if report.gave(child) is some(gave) {
    (any share in gave { share.key == parent })
      == is_link(report.numbers().hierarchy, child, parent)
  }

  claim if report.gave(child) is some(gave) and report.got(parent) is some(got) {
    gave.has(Share { key: parent, amount }) == got.has(Share { key: child, amount })
  }

  flow = report.numbers()
  if flow.hierarchy.find(child) is some(lower) and flow.hierarchy.find(parent) is some(upper) {
    prove (any transfer in flow.gave[lower] { transfer.other == upper })
      == is_link(flow.hierarchy, child, parent)
    prove has_transfer(flow.gave[lower], upper, amount)
      == has_transfer(flow.got[upper], lower, amount)
  }
}

// Every share is less than one unit from its exact proportion. It's that proportion rounded toward
// 0, or one unit more, and those units go to the largest fractions and then to the first keys.
pub proof fn shares_go_by_weight(
  dimension: Dimension,
  report: SplitReport,
  amounts: [Int],
  weights: [Weight],
  key: Text,
  total: i128,
  gave: List<Share>,
  share: Share,
  other: Share,
) {
  require dimension.is_split_into(report, amounts, weights)
  require report.total(key) == total, report.gave(key) == gave, gave.has(share), gave.has(other)

  spec whole = gave.sum(each => weight_of(weights, key, each.key))
  spec weight = weight_of(weights, key, share.key)
  spec other_weight = weight_of(weights, key, other.key)
  claim whole > 0 and is_fair(share.amount, total, weight, whole)
  claim if weight == 0 { share.amount == 0 }
  claim whole > 0 and 0 <= extra(total, weight, whole, share.amount) <= 1
  claim if whole > 0
      and extra(total, weight, whole, share.amount)
        > extra(total, other_weight, whole, other.amount) {
    fraction(total, weight, whole) > fraction(total, other_weight, whole)
      or (fraction(total, weight, whole) == fraction(total, other_weight, whole)
        and share.key < other.key)
  }

  flow = report.numbers()
  if flow.hierarchy.find(key) is some(member) {
    links = flow.links[member]
    ratios = links.map(link => link.weight)
    shares = flow.gave[member].map(transfer => transfer.amount)
    listed = flow.gave[member].map(transfer => report.as_share(transfer))
    prove every at, link in links { link.weight == weight_of(weights, key, listed[at].key) } by {
      a_link_has_one_weight(flow.hierarchy, weights, key, listed[at].key, link.weight)
    }

    permutation_sum(gave, listed, each => weight_of(weights, key, each.key))
    prove listed.map(each => weight_of(weights, key, each.key)) == ratios
    prove whole == ratios.sum()
    prove listed.has(share) and listed.has(other)
    if listed.find(share) is some(i) and listed.find(other) is some(j) {
      prove shares[i] == share.amount and ratios[i] == weight
      prove shares[j] == other.amount and ratios[j] == other_weight
      prove if i < j { share.key < other.key }
      shares_are_fair(total, ratios, shares, i)
    }
  }
}

// A unit changes only the amounts. Each is less than one unit from the exact one, they still add up
// to the grand total, and they're the nearest numbers whenever those do.
pub proof fn a_unit_changes_only_the_amounts(report: SplitReport, level: Size, unit: Int) {
  require level < report.numbers().hierarchy.levels.size, unit >= 1
  claim if report.rows(level) returns exact and report.rows(level, unit) returns shown {
    shown.size == exact.size and every at, row in shown {
      are_same_row(row, exact[at]) and magnitude(row.amount * unit - exact[at].amount) < unit
    }
  }

  claim if report.rows(level, unit) returns shown {
    shown.sum(row => row.amount) == report.grand_total(unit)
  }

  claim if report.rows(level) returns exact
      and report.rows(level, unit) returns shown
      and exact.sum(row => rounded(row.amount, unit)) == report.grand_total(unit) {
    every at, row in shown { row.amount == rounded(exact[at].amount, unit) }
  }
}

// The input to a report, which was made from it.
spec data Run {
  members: List<Member>,
  records: List<Text>,
  amounts: List<Int>,
  weights: List<Weight>,
  dimension: Dimension,
  report: SplitReport,
}

spec fn Run.is_on(self, levels: [Text]) -> Bool {
  @dimension.is_made_from(levels, @members, @records)
    and @dimension.is_split_into(@report, @amounts, @weights)
}

// Reordering the members, parents, records or weights changes no amount, in any unit.
pub proof fn the_order_changes_no_amount(
  levels: [Text],
  first: Run,
  second: Run,
  key: Text,
  level: Size,
  unit: Int,
) {
  require first.is_on(levels), second.is_on(levels), level < levels.size, unit >= 1
  require are_among(first.members, second.members), are_among(second.members, first.members)
  require is_permutation(
    paired(first.records, first.amounts),
    paired(second.records, second.amounts),
  )
  require is_permutation(first.weights, second.weights)
  claim first.report.grand_total(unit) == second.report.grand_total(unit)
  claim first.report.total(key) == second.report.total(key)
  claim if first.report.gave(key) is some(shares) {
    second.report.gave(key) is some(others) and every share in shares { others.has(share) }
  }

  claim if first.report.got(key) is some(shares) {
    second.report.got(key) is some(others) and every share in shares { others.has(share) }
  }

  claim if first.report.rows(level, unit) returns rows
      and second.report.rows(level, unit) returns others {
    every row in rows {
      any other in others {
        other.kind == row.kind and other.key == row.key and other.amount == row.amount
      }
    }
  }

  the_order_of_members_is_ignored(
    levels, first.dimension, first.members, first.records, second.dimension, second.members,
    second.records,
  )

  // Both runs have the same amounts, and so the same grand total.
  prove paired(first.records, first.amounts).map(sale => sale.1) == first.amounts
  prove paired(second.records, second.amounts).map(sale => sale.1) == second.amounts
  permutation_sum(
    paired(first.records, first.amounts),
    paired(second.records, second.amounts),
    sale => sale.1,
  )
  prove first.amounts.sum() == second.amounts.sum()

  // Rounding looks at a whole level, so the rows have to carry over in both directions.
  reordered_runs_start_alike(levels, first, second)
  reordered_runs_start_alike(levels, second, first)
  members_carry_over(first.report, second.report, key)
  units_carry_over(first.report, second.report, level, unit)
}
