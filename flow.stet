// Passes amounts up a hierarchy, splitting each member's total among its parents.

import ./hierarchy { Hierarchy }
import ./shares { divide }
import ./weights { Link }

// An amount that went over one link, and the member at the link's other end.
pub data Transfer { other: Size, amount: i128 }

// Each list has an item for each member of the hierarchy.
pub type Flow {
  pub readonly hierarchy: Hierarchy,
  // The sum of its own records' amounts, or none if it has no records.
  pub readonly own: List<i128?>,
  pub readonly totals: List<i128>,
  // What it gave its parents, and what it got from its children.
  pub readonly gave: List<List<Transfer>>,
  pub readonly got: List<List<Transfer>>,
}

// `records` has the member that each of the amounts is against.
pub fn Flow.new(
  take hierarchy: Hierarchy,
  links: [List<Link>],
  records: [Size],
  amounts: [Int],
) -> Flow {
  count = hierarchy.members.size
  own = add_up_records(count, records, amounts)
  var totals = own.map(amount => amount else 0)
  var gave = List.filled(count, List<Transfer>()), got = List.filled(count, List<Transfer>())

  // Going up a level at a time means that a member's total is complete before it's split.
  for level in reverse 0..hierarchy.levels.size {
    for member, entry in hierarchy.members {
      if entry.level != level { continue }
      gave[member] = split_among(totals[member], links[member])
      for transfer in gave[member] {
        totals[transfer.other] += transfer.amount
        got[transfer.other].push(Transfer { other: member, amount: transfer.amount })
      }
    }
  }

  Flow { hierarchy, own, totals, gave, got }
}

// Adds up what a member got from its children that are below `level`, if it has any there.
pub fn Flow.got_from_below(self, member: Size, level: Size) -> i128? {
  var sum: i128? = none
  for transfer in @got[member] {
    if @hierarchy.members[transfer.other].level > level { sum = (sum else 0) + transfer.amount }
  }

  sum
}

fn add_up_records(member_count: Size, records: [Size], amounts: [Int]) -> List<i128?> {
  var own = List<i128?>.filled(member_count, none)
  for record, member in records { own[member] = (own[member] else 0) + amounts[record] }
  own
}

fn split_among(total: i128, links: [Link]) -> List<Transfer> {
  if links.is_empty() { return [] }
  shares = divide(total, links.map(link => link.weight))
  List.filled_by(links.size, at => Transfer { other: links[at].parent, amount: shares[at] })
}
