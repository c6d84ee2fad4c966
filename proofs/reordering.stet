// Shows that a split comes out the same for two hierarchies that have the same members, links,
// records and weights, in any order.

import ../claims/lineage { belongs_to }
import ../flow {
  Flow, Transfer, all_shares_come_from_below, are_apart, member_level, net_from_below,
}
import ../hierarchy { Hierarchy }
import ../links { link_counts }
import ../shares { a_division_is_unique }
import ./twins { are_alike, twin, twins_have_the_same_ancestors }
import ../weights {
  Link, Weight, a_link_has_one_weight, are_links_of, are_valid, are_weighed, is_weight_of,
}

pub proof fn twins_have_the_same_links(
  first: Hierarchy,
  second: Hierarchy,
  member: Size,
  parent: Size,
) {
  require are_alike(first, second), link_counts(first, member, parent)
  claim link_counts(second, twin(first, second, member), twin(first, second, parent))

  prove every other in second.members[twin(first, second, member)].parents {
    other == twin(first, second, parent)
      or not belongs_to(second, other, twin(first, second, parent))
  } by {
    prove first.members[member].parents.has(twin(second, first, other))
    twins_have_the_same_ancestors(second, first, other, twin(first, second, parent))
  }
}

spec fn keys_of(hierarchy: Hierarchy, links: [Link]) -> [Text] {
  links.map(link => hierarchy.members.get(link.parent)?.key else "")
}

proof fn keys_carry_over(first: Hierarchy, a: [Link], second: Hierarchy, b: [Link], member: Size) {
  require are_alike(first, second), member < first.members.size
  require are_links_of(first, member, a), are_links_of(second, twin(first, second, member), b)
  claim every key in keys_of(first, a) { keys_of(second, b).has(key) }

  prove every link in a { keys_of(second, b).has(first.members[link.parent].key) } by {
    twins_have_the_same_links(first, second, member, link.parent)
  }
}

// Links are sorted by key, so twins have theirs in the same order.
proof fn links_line_up(first: Hierarchy, a: [Link], second: Hierarchy, b: [Link], member: Size) {
  require are_alike(first, second), member < first.members.size
  require are_links_of(first, member, a), are_links_of(second, twin(first, second, member), b)
  claim a.size == b.size
    and every at, link in a { b[at].parent == twin(first, second, link.parent) }

  keys_carry_over(first, a, second, b, member)
  keys_carry_over(second, b, first, a, twin(first, second, member))
  same_members_sorted(keys_of(first, a), keys_of(second, b), (x, y) => x < y)
}

// Twins have the same amounts of their own, and the same links with the same weights.
pub spec fn start_alike(first: Flow, second: Flow) -> Bool {
  first.is_complete()
    and second.is_complete()
    and are_alike(first.hierarchy, second.hierarchy)
    and every member, links in first.links {
      other = twin(first.hierarchy, second.hierarchy, member)
      first.own[member] == second.own[other]
        and second.links[other].size == links.size
        and every at, link in links {
          second.links[other][at].parent == twin(first.hierarchy, second.hierarchy, link.parent)
            and second.links[other][at].weight == link.weight
        }
    }
}

pub proof fn the_same_weights_give_the_same_links(
  first: Flow,
  a: [Weight],
  second: Flow,
  b: [Weight],
  member: Size,
) {
  require are_alike(first.hierarchy, second.hierarchy), member < first.links.size
  require are_weighed(first.hierarchy, a, first.links),
    are_weighed(second.hierarchy, b, second.links)
  require are_valid(first.hierarchy, a), is_permutation(a, b)

  spec links = second.links[twin(first.hierarchy, second.hierarchy, member)]
  claim links.size == first.links[member].size and every at, link in first.links[member] {
    links[at].parent == twin(first.hierarchy, second.hierarchy, link.parent)
      and links[at].weight == link.weight
  }

  links_line_up(first.hierarchy, first.links[member], second.hierarchy, links, member)
  prove every at, link in first.links[member] { links[at].weight == link.weight } by {
    key = first.hierarchy.members[member].key
    parent = first.hierarchy.members[link.parent].key
    prove is_weight_of(b, key, parent, links[at].weight)
    prove is_weight_of(a, key, parent, links[at].weight)
    a_link_has_one_weight(first.hierarchy, a, key, parent, link.weight)
    a_link_has_one_weight(first.hierarchy, a, key, parent, links[at].weight)
  }
}

// Each of the first list's transfers is in the second, with the twin at its other end.
pub spec fn carry_over(first: Hierarchy, a: [Transfer], second: Hierarchy, b: [Transfer]) -> Bool {
  every one in a {
    one.other < first.members.size and any other in b {
      other.other == twin(first, second, one.other) and other.amount == one.amount
    }
  }
}

proof fn twin_transfers_add_up_alike(
  first: Hierarchy,
  a: [Transfer],
  second: Hierarchy,
  b: [Transfer],
  level: Int,
) {
  require are_alike(first, second), are_apart(a), are_apart(b)
  require carry_over(first, a, second, b), carry_over(second, b, first, a)
  decreases a.size
  claim net_from_below(first, a, level) == net_from_below(second, b, level)

  if a.last() is some(last) {
    if b.find_where(transfer => transfer.other == twin(first, second, last.other)) is some(at) {
      prove carry_over(second, b.without(at), first, a[..a.size - 1])
      twin_transfers_add_up_alike(first, a[..a.size - 1], second, b.without(at), level)
    }
  }
}

// With the same total, twins give the same shares.
proof fn twins_give_alike(first: Flow, second: Flow, member: Size) {
  require start_alike(first, second), member < first.totals.size

  spec other = twin(first.hierarchy, second.hierarchy, member)

  require first.totals[member] == second.totals[other]

  claim carry_over(first.hierarchy, first.gave[member], second.hierarchy, second.gave[other])
  claim carry_over(second.hierarchy, second.gave[other], first.hierarchy, first.gave[member])

  weights = first.links[member].map(link => link.weight)
  prove weights == second.links[other].map(link => link.weight)
  a = first.gave[member].map(transfer => transfer.amount)
  b = second.gave[other].map(transfer => transfer.amount)
  if weights.size > 0 { a_division_is_unique(first.totals[member], weights, a, b) }
  prove every at, transfer in first.gave[member] {
    second.gave[other][at].other == twin(first.hierarchy, second.hierarchy, transfer.other)
      and second.gave[other][at].amount == transfer.amount
  } by {
    prove a[at] == b[at]
  }
}

pub proof fn twins_come_out_alike(first: Flow, second: Flow, member: Size, level: Int) {
  require start_alike(first, second), member < first.totals.size
  decreases first.hierarchy.levels.size - first.hierarchy.members[member].level

  spec one = first.hierarchy
  spec two = second.hierarchy
  spec other = twin(one, two, member)
  claim first.totals[member] == second.totals[other]
  claim carry_over(one, first.gave[member], two, second.gave[other])
  claim carry_over(two, second.gave[other], one, first.gave[member])
  claim carry_over(one, first.got[member], two, second.got[other])
  claim net_from_below(one, first.got[member], level)
    == net_from_below(two, second.got[other], level)

  prove every transfer in first.got[member] {
    any back in second.got[other] {
      back.other == twin(one, two, transfer.other) and back.amount == transfer.amount
    }
  } by {
    twins_come_out_alike(first, second, transfer.other, level)
    a_share_carries_over(first, second, transfer.other, member, transfer.amount)
  }

  prove every transfer in second.got[other] {
    any back in first.got[member] {
      back.other == twin(two, one, transfer.other) and back.amount == transfer.amount
    }
  } by {
    twins_come_out_alike(first, second, twin(two, one, transfer.other), level)
    a_share_carries_over(second, first, transfer.other, other, transfer.amount)
  }

  twin_transfers_add_up_alike(one, first.got[member], two, second.got[other], level)
  twin_transfers_add_up_alike(one, first.got[member], two, second.got[other], -1)
  all_shares_come_from_below(first, member, -1)
  all_shares_come_from_below(second, other, -1)
  twins_give_alike(first, second, member)
}

// If a child's twin gave what the child did, its parent's twin got what the parent did.
proof fn a_share_carries_over(first: Flow, second: Flow, child: Size, parent: Size, amount: i128) {
  spec one = first.hierarchy
  spec two = second.hierarchy

  require are_alike(one, two), child < first.totals.size, parent < first.totals.size
  require any transfer in first.got[parent] {
    transfer.other == child and transfer.amount == amount
  }

  require carry_over(one, first.gave[child], two, second.gave[twin(one, two, child)])

  claim any transfer in second.got[twin(one, two, parent)] {
    transfer.other == twin(one, two, child) and transfer.amount == amount
  }
}
