// Lemmas that claims/split_rules.stet uses.

part of proved

proof fn own_goes_by_key(
  dimension: Dimension,
  levels: [Text],
  members: [Member],
  records: [Text],
  report: SplitReport,
  amounts: [Int],
  weights: [Weight],
  member: Size,
) {
  require dimension.is_made_from(levels, members, records), member < members.size
  require dimension.is_split_into(report, amounts, weights)

  spec own = report.numbers().own[member]
  spec key = members[member].key
  claim (own else 0) == sum_against(key, paired(records, amounts))
  claim (own is not none) == any sale in paired(records, amounts) { sale.0 == key }

  positions = dimension.recorded_members()

  prove every record in 0..records.size { paired(records, amounts)[record].0 == records[record] }
  amounts_go_by_key(member, positions, key, records, amounts)
}

proof fn amounts_go_by_key(
  member: Size,
  positions: [Size],
  key: Text,
  records: [Text],
  amounts: [Int],
) {
  require amounts.size <= records.size == positions.size
  require every record in 0..records.size {
    (positions[record] == member) == (records[record] == key)
  }

  decreases amounts.size
  claim amount_against(member, positions, amounts) == sum_against(key, paired(records, amounts))

  if amounts.last() is some(last) {
    rest = amounts[..amounts.size - 1]
    amounts_go_by_key(member, positions, key, records, rest)
  }
}

spec fn has_transfer(transfers: [Transfer], other: Size, amount: i128) -> Bool {
  any transfer in transfers { transfer.other == other and transfer.amount == amount }
}

proof fn a_share_is_a_transfer(
  report: SplitReport,
  transfers: [Transfer],
  shares: [Share],
  share: Share,
) {
  require report.are_shares_of(transfers, shares)
  claim shares.has(share)
    == (report.numbers().hierarchy.find(share.key) is some(other)
      and has_transfer(transfers, other, share.amount))
}

proof fn reordered_runs_start_alike(levels: [Text], first: Run, second: Run) {
  require first.is_on(levels), second.is_on(levels), first.dimension.is_like(second.dimension)
  require is_permutation(
    paired(first.records, first.amounts),
    paired(second.records, second.amounts),
  )
  require is_permutation(first.weights, second.weights)

  spec one = first.report.numbers()
  spec two = second.report.numbers()
  claim start_alike(one, two)

  prove every member, own in one.own {
    own == two.own[twin(one.hierarchy, two.hierarchy, member)]
  } by {
    other = twin(one.hierarchy, two.hierarchy, member)
    own_goes_by_key(
      first.dimension, levels, first.members, first.records, first.report, first.amounts,
      first.weights, member,
    )
    own_goes_by_key(
      second.dimension, levels, second.members, second.records, second.report, second.amounts,
      second.weights, other,
    )
    prove first.members[member].key == second.members[other].key
  }

  prove every member, links in one.links {
    others = two.links[twin(one.hierarchy, two.hierarchy, member)]
    others.size == links.size and every at, link in links {
      others[at].parent == twin(one.hierarchy, two.hierarchy, link.parent)
        and others[at].weight == link.weight
    }
  } by {
    the_same_weights_give_the_same_links(one, first.weights, two, second.weights, member)
  }
}

proof fn rows_carry_over(first: SplitReport, second: SplitReport, level: Size, row: Row) {
  require start_alike(first.numbers(), second.numbers()), first.is_row(level, row)
  claim second.is_row(level, row)

  one = first.numbers()
  two = second.numbers()
  if one.hierarchy.find(row.key) is some(member) {
    twins_come_out_alike(one, two, member, level)
    other = twin(one.hierarchy, two.hierarchy, member)
    prove one.hierarchy.members[member].parents.is_empty()
      == (two.hierarchy.members[other].parents.first() is none)
  }
}

proof fn levels_carry_over(first: SplitReport, second: SplitReport, level: Size) {
  require start_alike(first.numbers(), second.numbers()),
    level < first.numbers().hierarchy.levels.size
  claim if first.rows(level) returns rows and second.rows(level) returns others {
    every row in rows {
      any other in others {
        other.kind == row.kind and other.key == row.key and other.amount == row.amount
      }
    }
  }

  prove every row: Row {
    if first.is_row(level, row) { second.is_row(level, row) }
  } by {
    rows_carry_over(first, second, level, row)
  }
}

proof fn units_carry_over(first: SplitReport, second: SplitReport, level: Size, unit: Int) {
  require start_alike(first.numbers(), second.numbers()),
    start_alike(second.numbers(), first.numbers())
  require level < first.numbers().hierarchy.levels.size, unit >= 1
  claim if first.rows(level, unit) returns rows and second.rows(level, unit) returns others {
    are_among_rows(rows, others)
  }

  // Neither report has an exact row that the other lacks.
  levels_carry_over(first, second, level)
  levels_carry_over(second, first, level)
  the_same_rows_show_the_same(
    first.rows(level),
    second.rows(level),
    unit,
    first.rows(level, unit),
    second.rows(level, unit),
  )
}

proof fn members_carry_over(first: SplitReport, second: SplitReport, key: Text) {
  require start_alike(first.numbers(), second.numbers())
  claim first.total(key) == second.total(key)
  claim if first.gave(key) is some(shares) {
    second.gave(key) is some(others) and every share in shares { others.has(share) }
  }

  claim if first.got(key) is some(shares) {
    second.got(key) is some(others) and every share in shares { others.has(share) }
  }

  one = first.numbers()
  two = second.numbers()
  if one.hierarchy.find(key) is some(member) {
    other = twin(one.hierarchy, two.hierarchy, member)
    twins_come_out_alike(one, two, member, 0)
    if first.gave(key) is some(shares) and second.gave(key) is some(others) {
      shares_carry_over(first, one.gave[member], shares, second, two.gave[other], others)
    }

    if first.got(key) is some(shares) and second.got(key) is some(others) {
      shares_carry_over(first, one.got[member], shares, second, two.got[other], others)
    }
  }
}

proof fn shares_carry_over(
  first: SplitReport,
  a: [Transfer],
  shares: [Share],
  second: SplitReport,
  b: [Transfer],
  others: [Share],
) {
  require are_alike(first.numbers().hierarchy, second.numbers().hierarchy)
  require first.are_shares_of(a, shares), second.are_shares_of(b, others)
  require carry_over(first.numbers().hierarchy, a, second.numbers().hierarchy, b)
  claim every share in shares { others.has(share) } by {
    a_share_is_a_transfer(second, b, others, share)
  }
}
