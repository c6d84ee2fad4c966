// Finds the links that count, which are those that the split report passes amounts over. A link
// counts unless it says nothing new.

import ./ancestry { Ancestry, ancestors_are_listed, are_ancestors }
import ./claims/lineage { belongs_to }
import ./hierarchy { Hierarchy, in_order, is_ascending }

// Returns each member's parents over the links that count, in ascending order. A parent that's
// listed twice is there once, and one that's an ancestor of another parent is left out.
pub fn find_links_that_count(ancestry: Ancestry) -> List<List<Size>> {
  claim result.size == ancestry.hierarchy.members.size
  claim are_links_that_count(ancestry.hierarchy, result)

  hierarchy = ancestry.hierarchy

  // For each member, the latest one that was found to be under it by way of some other parent.
  var implied_for = List<Size?>.filled(hierarchy.members.size, none)
  var links = List<List<Size>>()
  for member, entry in hierarchy.members {
    invariant links.size == member and are_links_that_count(hierarchy, links)
    invariant implied_for.size == hierarchy.members.size
    invariant every mark in implied_for {
      if mark is some(earlier) { earlier < member }
    }

    parents = in_order(entry.parents)
    if parents.size > 1 { mark_ancestors(ancestry, parents, member, edit implied_for) }
    prove every parent in parents {
      (implied_for[parent] != member) == link_counts(hierarchy, member, parent)
    }

    counted = parents.filter(parent => implied_for[parent] != member)
    prove is_ascending(counted)
    prove every parent: Size {
      counted.has(parent) == link_counts(hierarchy, member, parent)
    }

    links.push(counted)
  }

  links
}

// Puts `mark` on each member that's above one of `members`.
fn mark_ancestors(ancestry: Ancestry, members: [Size], mark: Size, edit marks: [Size?]) {
  spec hierarchy = ancestry.hierarchy

  proved require marks.size == hierarchy.members.size
  proved require every member in members {
    member < marks.size and are_ancestors(hierarchy, member, ancestry.ancestor_lists[member])
  }

  claim every above, after in marks {
    after
      == if any member in members { member != above and belongs_to(hierarchy, member, above) } {
        mark
      } else {
        (old marks)[above]
      }
  }

  for at, member in members {
    invariant every above, after in marks {
      after
        == if any i in 0..at {
          members[i] != above and belongs_to(hierarchy, members[i], above)
        } {
          mark
        } else {
          (old marks)[above]
        }
    }

    spec before = marks
    proof ancestors_are_listed(hierarchy, member, ancestry.ancestor_lists[member])
    for done, ancestor in ancestry.ancestor_lists[member] {
      invariant every above, after in marks {
        after
          == if any i in 0..done { ancestry.ancestor_lists[member][i].member == above } {
            mark
          } else {
            before[above]
          }
      }

      marks[ancestor.member] = mark
    }
  }
}

// The member lists this parent, and doesn't also reach it by way of another.
pub spec fn link_counts(hierarchy: Hierarchy, member: Size, parent: Size) -> Bool {
  member < hierarchy.members.size
    and hierarchy.members[member].parents.has(parent)
    and every other in hierarchy.members[member].parents {
      other == parent or not belongs_to(hierarchy, other, parent)
    }
}

// `links` has each member's parents over the links that count, in ascending order.
pub spec fn are_links_that_count(hierarchy: Hierarchy, links: [List<Size>]) -> Bool {
  every member, parents in links {
    is_ascending(parents) and every parent: Size {
      parents.has(parent) == link_counts(hierarchy, member, parent)
    }
  }
}
