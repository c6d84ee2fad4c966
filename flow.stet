// Passes amounts up a hierarchy, splitting each member's total among its parents.

part proofs/flow

import ./hierarchy { Hierarchy }
import ./shares { divide, is_division, magnitude, max_total, shares_keep_the_sign }
import ./weights { Link, are_links_of }

// An amount that went over one link, and the member at the link's other end.
pub data Transfer { other: Size, amount: i128 }

// Each list has an item for each member of the hierarchy.
pub type Flow {
  pub readonly hierarchy: Hierarchy,
  pub readonly links: ProofOnly<List<List<Link>>>,
  // The sum of its own records' amounts, or none if it has no records.
  pub readonly own: List<i128?>,
  pub readonly totals: List<i128>,
  // What it gave its parents, and what it got from its children.
  pub readonly gave: List<List<Transfer>>,
  pub readonly got: List<List<Transfer>>,
  // Whether its total has been split, which is so of every member once `Flow.new` returns.
  pub readonly settled: ProofOnly<List<Bool>>,
}
  claim @links.size == @hierarchy.members.size and @settled.size == @links.size
  claim @own.size == @totals.size == @gave.size == @got.size == @links.size
  claim every member, links in @links { are_links_of(@hierarchy, member, links) }
  claim every member, total in @totals {
    if @settled[member] {
      total == (@own[member] else 0) + net(@got[member])
        and is_split(total, @links[member], @gave[member])
    } else {
      @gave[member].is_empty()
    }
  }
  claim are_mirrored(@hierarchy, @gave, @got)
  // Splitting never adds to what's still to be split, ignoring signs, so no sum can overflow.
  claim unsplit(@own, @got, @settled) <= max_total
  claim @own.sum(amount => magnitude(amount else 0)) <= max_total
  claim every member in 0..@got.size { held(@own, @got, member) <= max_total }

// `records` has the member that each of the amounts is against.
pub fn Flow.new(
  take hierarchy: Hierarchy,
  links: [List<Link>],
  records: [Size],
  amounts: [Int],
) -> Flow {
  proved require links.size == hierarchy.members.size and records.size == amounts.size
  proved require every member, own in links { are_links_of(hierarchy, member, own) }
  proved require every member in records { member < hierarchy.members.size }
  claim identical(result.hierarchy, old hierarchy) and result.links == links
  claim are_added_up(result.own, records, amounts) and result.is_complete()

  count = hierarchy.members.size
  own = add_up_records(count, records, amounts)
  nothing = List.filled(count, List<Transfer>())
  spec settled = range_list(0, count).map(_ => false)
  proof nothing_is_split_at_first(own, nothing, settled)
  var flow = Flow {
    hierarchy,
    links: proof_only(links),
    own,
    totals: List.filled(count, i128(0)),
    gave: nothing,
    got: nothing,
    settled: proof_only(settled),
  }

  // Going up a level at a time means that a member has all of its shares before it's split.
  for level in reverse 0..flow.hierarchy.levels.size {
    for member in 0..count {
      invariant every at, entry in flow.hierarchy.members {
        flow.settled[at] == (entry.level > level or (entry.level == level and at < member))
      }

      if flow.hierarchy.members[member].level == level { flow.settle(member, links[member]) }
    }
  }

  flow
}

// Adds up a member's total, and passes the shares to its parents.
fn Flow.settle(edit self, member: Size, links: [Link]) {
  proved require member < @links.size and links == @links[member] and not @settled[member]
  proved require every link in links { not @settled[link.parent] }
  claim identical(@hierarchy, old @hierarchy) and @links == old @links and @own == old @own
  claim @settled == (old @settled).with_item_at(member, true)

  proof all_shares_come_from_below(self, member, @hierarchy.members[member].level)
  total = (@own[member] else 0) + (@got_from_below(member, @hierarchy.members[member].level) else 0)
  gave = split_among(total, links)
  spec before = self
  pass_up(member, gave, edit @got)
  proof passing_up_keeps_the_mirror(before, member, gave, @got)
  proof passing_up_adds_nothing(before, member, gave, @got)
  @totals[member] = total
  @gave[member] = gave
  @settled = proof_only(@settled.with_item_at(member, true))
}

// Adds up what a member got from its children that are below `level`, if it has any there.
pub fn Flow.got_from_below(self, member: Size, level: Size) -> i128? {
  proved require member < @got.size
  claim (result is not none)
    == any transfer in @got[member] { member_level(@hierarchy, transfer.other) > level }
  claim (result else 0) == net_from_below(@hierarchy, @got[member], level)
  claim magnitude(result else 0) <= gross(@got[member])

  var sum: i128? = none
  for at, transfer in @got[member] {
    invariant (sum else 0) == net_from_below(@hierarchy, @got[member][..at], level)
    invariant magnitude(sum else 0) <= gross(@got[member][..at])

    prove gross(@got[member][..at + 1]) <= gross(@got[member]) <= max_total
    if @hierarchy.members[transfer.other].level > level { sum = (sum else 0) + transfer.amount }
  }

  sum
}

// Adds up all the records' amounts.
pub fn Flow.grand_total(self) -> i128 {
  claim result == @own.sum(amount => amount else 0)

  var sum: i128 = 0
  for member, own in @own {
    invariant magnitude(sum) <= @own[..member].sum(amount => magnitude(amount else 0))

    prove @own[..member + 1].sum(amount => magnitude(amount else 0)) <= max_total
    sum += own else 0
  }

  sum
}

fn add_up_records(member_count: Size, records: [Size], amounts: [Int]) -> List<i128?> {
  proved require records.size == amounts.size and every member in records { member < member_count }
  claim result.size == member_count and are_added_up(result, records, amounts)
  claim result.sum(amount => magnitude(amount else 0)) <= max_total

  var own = List<i128?>.filled(member_count, none)
  for record, member in records {
    invariant own.sum(amount => magnitude(amount else 0)) <= record << 63

    prove magnitude(own[member] else 0) <= max_total
    own[member] = (own[member] else 0) + amounts[record]
  }

  own
}

fn split_among(total: i128, links: [Link]) -> List<Transfer> {
  proved require magnitude(total) <= max_total
  proved require links.is_empty() or any link in links { link.weight > 0 }
  claim is_split(total, links, result) and gross(result) <= magnitude(total)

  if links.is_empty() { return [] }
  weights = links.map(link => link.weight)
  shares = divide(total, weights)
  proof shares_keep_the_sign(total, weights, shares)
  List.filled_by(links.size, at => Transfer { other: links[at].parent, amount: shares[at] })
}

fn pass_up(member: Size, gave: [Transfer], edit got: [List<Transfer>]) {
  proved require are_apart(gave) and every transfer in gave { transfer.other < got.size }
  claim is_passed_up(member, gave, old got, got)

  for transfer in gave {
    got[transfer.other].push(Transfer { other: member, amount: transfer.amount })
  }
}

pub spec fn Flow.is_complete(self) -> Bool {
  every is_settled in @settled { is_settled }
}

pub spec fn net(transfers: [Transfer]) -> Int { transfers.sum(transfer => transfer.amount) }

spec fn gross(transfers: [Transfer]) -> Int {
  claim result >= 0

  transfers.sum(transfer => magnitude(transfer.amount))
}

// The sum of the transfers whose other end is below `level`.
pub spec fn net_from_below(hierarchy: Hierarchy, transfers: [Transfer], level: Int) -> Int {
  transfers.sum(transfer => if member_level(hierarchy, transfer.other) > level {
    transfer.amount
  } else {
    0
  })
}

pub spec fn member_level(hierarchy: Hierarchy, member: Int) -> Int {
  if 0 <= member < hierarchy.members.size { hierarchy.members[member].level } else { -1 }
}

// There's a transfer for each link, and they divide the total by the links' weights.
pub spec fn is_split(total: Int, links: [Link], gave: [Transfer]) -> Bool {
  gave.size == links.size
    and (every at, transfer in gave { transfer.other == links[at].parent })
    and (links.is_empty()
      or is_division(total, links.map(link => link.weight), gave.map(transfer => transfer.amount)))
}

// No two of the transfers are with the same member.
pub spec fn are_apart(transfers: [Transfer]) -> Bool {
  every j in 0..transfers.size {
    every i in 0..j { transfers[i].other != transfers[j].other }
  }
}

// What each parent got is just what its children gave it.
pub spec fn are_mirrored(
  hierarchy: Hierarchy,
  gave: [List<Transfer>],
  got: [List<Transfer>],
) -> Bool {
  (every child, transfers in gave {
    are_apart(transfers) and every transfer in transfers {
      transfer.other < got.size
        and member_level(hierarchy, transfer.other) < member_level(hierarchy, child)
        and any back in got[transfer.other] {
          back.other == child and back.amount == transfer.amount
        }
    }
  })
    and every parent, transfers in got {
      are_apart(transfers) and every transfer in transfers {
        transfer.other < gave.size
          and member_level(hierarchy, transfer.other) > member_level(hierarchy, parent)
          and any back in gave[transfer.other] {
            back.other == parent and back.amount == transfer.amount
          }
      }
    }
}

// The sum of the amounts of the records that are against this member.
pub spec fn amount_against(member: Int, records: [Size], amounts: [Int]) -> Int {
  last = amounts.last() else return 0
  record = amounts.size - 1
  amount_against(member, records, amounts[..record])
    + if records.get(record) == member { last } else { 0 }
}

// `own` has the sum of each member's records, and between them they have all the amounts.
pub spec fn are_added_up(own: [i128?], records: [Size], amounts: [Int]) -> Bool {
  own.sum(amount => amount else 0) == amounts.sum() and every member, amount in own {
    (amount is not none) == (any record in 0..amounts.size { records.get(record) == member })
      and (amount else 0) == amount_against(member, records, amounts)
  }
}

// Each parent that the member gave to has one more transfer, and the rest have what they had.
spec fn is_passed_up(
  member: Size,
  gave: [Transfer],
  before: [List<Transfer>],
  after: [List<Transfer>],
) -> Bool {
  after.size == before.size
    and (every transfer in gave {
      transfer.other < after.size
        and after[transfer.other]
          == before[transfer.other] + [Transfer { other: member, amount: transfer.amount }]
    })
    and every parent, transfers in after {
      transfers == before[parent] or any transfer in gave { transfer.other == parent }
    }
}

// What a member has from its records and its children, ignoring signs.
spec fn held(own: [i128?], got: [List<Transfer>], member: Int) -> Int {
  claim result >= 0

  if 0 <= member < min(own.size, got.size) {
    magnitude(own[member] else 0) + gross(got[member])
  } else {
    0
  }
}

spec fn unsplit(own: [i128?], got: [List<Transfer>], settled: [Bool]) -> Int {
  range_list(0, own.size)
    .sum(member => if settled.get(member) == true { 0 } else { held(own, got, member) })
}
