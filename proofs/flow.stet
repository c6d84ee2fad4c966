// Lemmas about passing amounts up a hierarchy.

part of flow

import ../links { link_counts }

proof fn nothing_is_split_at_first(own: [i128?], got: [List<Transfer>], settled: [Bool]) {
  require own.size == got.size == settled.size
  require every transfers in got { transfers.is_empty() }
  require every is_settled in settled { not is_settled }
  claim unsplit(own, got, settled) == own.sum(amount => magnitude(amount else 0))
  claim every member in 0..own.size { held(own, got, member) <= unsplit(own, got, settled) }
}

pub proof fn all_shares_come_from_below(flow: Flow, member: Size, level: Int) {
  require member < flow.got.size

  spec got = flow.got[member]
  claim if level <= member_level(flow.hierarchy, member) {
    net_from_below(flow.hierarchy, got, level) == net(got)
  }
}

proof fn passing_up_keeps_the_mirror(
  flow: Flow,
  member: Size,
  gave: [Transfer],
  got: [List<Transfer>],
) {
  require member < flow.gave.size, flow.gave[member].is_empty(), are_apart(gave)
  require every transfer in gave {
    member_level(flow.hierarchy, transfer.other) < member_level(flow.hierarchy, member)
  }

  require is_passed_up(member, gave, flow.got, got)
  claim are_mirrored(flow.hierarchy, flow.gave.with_item_at(member, gave), got)
}

// The sum of `f` over the transfers with one member.
spec fn sum_with_member(transfers: [Transfer], other: Int, f: fn(Int) -> Int) -> Int {
  transfers.sum(transfer => if transfer.other == other { f(transfer.amount) } else { 0 })
}

proof fn one_transfer_each(transfers: [Transfer], other: Int, f: fn(Int) -> Int) {
  require are_apart(transfers)
  decreases transfers.size
  claim every transfer in transfers {
    if transfer.other == other { sum_with_member(transfers, other, f) == f(transfer.amount) }
  }

  claim if every transfer in transfers { transfer.other != other } {
    sum_with_member(transfers, other, f) == 0
  }

  if transfers.size > 0 { one_transfer_each(transfers[..transfers.size - 1], other, f) }
}

// Transfers can be added up a member at a time. `keep` picks the members.
proof fn sum_by_members(
  transfers: [Transfer],
  count: Int,
  keep: fn(Int) -> Bool,
  f: fn(Int) -> Int,
) {
  require count >= 0, every transfer in transfers { transfer.other < count }
  decreases transfers.size
  claim transfers.sum(transfer => if keep(transfer.other) { f(transfer.amount) } else { 0 })
    == range_list(0, count)
      .sum(other => if keep(other) { sum_with_member(transfers, other, f) } else { 0 })

  if transfers.last() is some(last) {
    rest = transfers[..transfers.size - 1]
    sum_by_members(rest, count, keep, f)
    sum_differs_at(
      range_list(0, count),
      last.other,
      other => if keep(other) { sum_with_member(transfers, other, f) } else { 0 },
      other => if keep(other) { sum_with_member(rest, other, f) } else { 0 },
    )
  }
}

// The prover can find this for itself, but only by a search that's too long for a caller's release.
// So keep it, and each step that cites it. slow/release.py says more.
proof fn sums_add(members: [Int], a: fn(Int) -> Int, b: fn(Int) -> Int, both: fn(Int) -> Int) {
  require every member in members { both(member) == a(member) + b(member) }
  claim members.sum(both) == members.sum(a) + members.sum(b)
}

proof fn what_is_held_is_unsplit(
  own: [i128?],
  got: [List<Transfer>],
  settled: [Bool],
  member: Int,
) {
  require 0 <= member < own.size, settled.get(member) != true
  claim held(own, got, member) <= unsplit(own, got, settled)
}

// What's given to members that aren't settled yet is added to what's still to be split.
proof fn gifts_are_unsplit(
  own: [i128?],
  before: [List<Transfer>],
  after: [List<Transfer>],
  settled: [Bool],
  gave: [Transfer],
) {
  require every other in 0..own.size {
    given = sum_with_member(gave, other, amount => magnitude(amount))
    held(own, after, other) == held(own, before, other) + given
      and if settled.get(other) == true { given == 0 }
  }

  spec members = range_list(0, own.size)
  claim unsplit(own, after, settled)
    == unsplit(own, before, settled)
      + members.sum(other => sum_with_member(gave, other, amount => magnitude(amount)))
  claim every other in 0..own.size {
    held(own, after, other) == held(own, before, other)
      or held(own, after, other) <= unsplit(own, after, settled)
  } by {
    // A settled member was given nothing, and any other holds a part of what's still to be split.
    if settled.get(other) != true { what_is_held_is_unsplit(own, after, settled, other) }
  }

  // Each member's term in the sum grows by what it was given.
  sums_add(
    members,
    other => if settled.get(other) == true { 0 } else { held(own, before, other) },
    other => sum_with_member(gave, other, amount => magnitude(amount)),
    other => if settled.get(other) == true { 0 } else { held(own, after, other) },
  )
}

proof fn passing_up_adds_nothing(
  flow: Flow,
  member: Size,
  gave: [Transfer],
  got: [List<Transfer>],
) {
  require member < flow.gave.size, not flow.settled[member], are_apart(gave)
  require is_passed_up(member, gave, flow.got, got), gross(gave) <= held(flow.own, flow.got, member)
  require every transfer in gave {
    transfer.other != member and not flow.settled[transfer.other]
  }

  spec settled = flow.settled.with_item_at(member, true)
  claim unsplit(flow.own, got, settled) <= max_total
  claim every other in 0..got.size { held(flow.own, got, other) <= max_total }

  members = range_list(0, got.size)
  prove every other in 0..got.size {
    held(flow.own, got, other)
        == held(flow.own, flow.got, other)
          + sum_with_member(gave, other, amount => magnitude(amount))
      and if settled[other] {
        sum_with_member(gave, other, amount => magnitude(amount)) == 0
      }
  } by {
    one_transfer_each(gave, other, amount => magnitude(amount))
  }

  sum_by_members(gave, got.size, _ => true, amount => magnitude(amount))
  sum_differs_at(
    members,
    member,
    other => if settled.get(other) == true { 0 } else { held(flow.own, flow.got, other) },
    other => if flow.settled.get(other) == true { 0 } else { held(flow.own, flow.got, other) },
  )
  gifts_are_unsplit(flow.own, flow.got, got, settled, gave)
}

// What a member's rows at `level` add up to.
pub spec fn Flow.shown_at(self, level: Int, member: Int) -> Int {
  if member < 0 or member >= @totals.size { return 0 }
  if member_level(@hierarchy, member) <= level {
    (@own[member] else 0) + net_from_below(@hierarchy, @got[member], level)
  } else if @hierarchy.members[member].parents.is_empty() {
    @totals[member]
  } else {
    0
  }
}

// A member's lowest parent is no other parent's ancestor.
proof fn some_link_counts(hierarchy: Hierarchy, member: Size) {
  require member < hierarchy.members.size
  claim hierarchy.members[member].parents.is_empty()
    or any parent: Size { link_counts(hierarchy, member, parent) }

  if hierarchy.members[member].parents.max_by(parent => member_level(hierarchy, parent))
      is some(lowest) {
    prove link_counts(hierarchy, member, lowest)
  }
}

pub proof fn a_member_gives_all_it_has(flow: Flow, member: Size) {
  require flow.is_complete(), member < flow.totals.size
  claim flow.gave[member].is_empty() == flow.hierarchy.members[member].parents.is_empty()
  claim flow.gave[member].is_empty() or net(flow.gave[member]) == flow.totals[member]

  some_link_counts(flow.hierarchy, member)
}

spec fn sum_at(lists: [List<Transfer>], member: Int, other: Int) -> Int {
  if 0 <= member < lists.size { sum_with_member(lists[member], other, amount => amount) } else { 0 }
}

proof fn both_ends_agree(flow: Flow, child: Size, parent: Size) {
  require child < flow.totals.size, parent < flow.totals.size
  claim sum_at(flow.gave, child, parent) == sum_at(flow.got, parent, child)

  one_transfer_each(flow.gave[child], parent, amount => amount)
  one_transfer_each(flow.got[parent], child, amount => amount)
}

spec fn Flow.given_below(self, level: Int, child: Int) -> Int {
  if member_level(@hierarchy, child) > level and 0 <= child < @gave.size {
    net(@gave[child])
  } else {
    0
  }
}

spec fn Flow.taken_from_below(self, level: Int, parent: Int) -> Int {
  if 0 <= parent < @got.size { net_from_below(@hierarchy, @got[parent], level) } else { 0 }
}

// What the members below a level gave is what their parents got from them.
proof fn what_is_given_is_taken(flow: Flow, level: Size) {
  spec members = range_list(0, flow.totals.size)
  claim members.sum(child => flow.given_below(level, child))
    == members.sum(parent => flow.taken_from_below(level, parent))

  prove every child in 0..members.size {
    flow.given_below(level, child)
      == members.sum(parent => flow.passed_from_below(level, child, parent))
  } by {
    sum_by_members(flow.gave[child], members.size, _ => true, amount => amount)
  }

  prove every parent in 0..members.size {
    flow.taken_from_below(level, parent)
      == members.sum(child => flow.passed_from_below(level, child, parent))
  } by {
    sum_by_members(
      flow.got[parent],
      members.size,
      child => member_level(flow.hierarchy, child) > level,
      amount => amount,
    )
    prove every child in 0..members.size {
      sum_at(flow.gave, child, parent) == sum_at(flow.got, parent, child)
    } by {
      both_ends_agree(flow, child, parent)
    }
  }

  sum_by_rows_or_columns(
    members,
    members,
    (child, parent) => flow.passed_from_below(level, child, parent),
    child => flow.given_below(level, child),
    parent => flow.taken_from_below(level, parent),
  )
}

spec fn Flow.passed_from_below(self, level: Int, child: Int, parent: Int) -> Int {
  if member_level(@hierarchy, child) > level { sum_at(@gave, child, parent) } else { 0 }
}

pub proof fn every_level_shows_everything(flow: Flow, level: Size) {
  require flow.is_complete()

  spec members = range_list(0, flow.totals.size)
  claim members.sum(member => flow.shown_at(level, member)) == flow.own.sum(amount => amount else 0)

  prove every member in 0..members.size {
    flow.shown_at(level, member) + flow.given_below(level, member)
      == (flow.own[member] else 0) + flow.taken_from_below(level, member)
  } by {
    a_member_gives_all_it_has(flow, member)
    all_shares_come_from_below(flow, member, level)
  }

  // Adding up both sides over all the members leaves two sums that cancel.
  sums_add(
    members,
    member => flow.shown_at(level, member),
    member => flow.given_below(level, member),
    member => flow.own_at(member) + flow.taken_from_below(level, member),
  )

  // The other side is a sum of two as well.
  sums_add(
    members,
    member => flow.own_at(member),
    member => flow.taken_from_below(level, member),
    member => flow.own_at(member) + flow.taken_from_below(level, member),
  )
  what_is_given_is_taken(flow, level)

  // What's left is each member's own amount, which is the same by position as in the list.
  prove members.sum(member => flow.own_at(member)) == flow.own.sum(amount => amount else 0)
}

spec fn Flow.own_at(self, member: Int) -> Int {
  if 0 <= member < @own.size { @own[member] else 0 } else { 0 }
}
