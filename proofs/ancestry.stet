// Lemmas about lists of ancestors.

part of ancestry

import ./belonging { belonging_is_transitive }

proof fn implying_goes_by_parents(hierarchy: Hierarchy, member: Size, level: Int, other: Size) {
  require member < hierarchy.members.size

  spec entry = hierarchy.members[member]
  claim lineage_implies(hierarchy, member, level, other) == any parent in entry.parents {
    (parent == other and entry.level <= level) or lineage_implies(hierarchy, parent, level, other)
  }
}

// The member itself implies every one of its ancestors, so the list has them all.
pub proof fn ancestors_are_listed(hierarchy: Hierarchy, member: Size, ancestors: [Ancestor]) {
  require are_ancestors(hierarchy, member, ancestors)
  claim every other: Size {
    (any ancestor in ancestors { ancestor.member == other })
      == (other != member and belongs_to(hierarchy, member, other))
  }

  prove every ancestor in ancestors {
    ancestor.member != member and belongs_to(hierarchy, member, ancestor.member)
  } by {
    prove list_implies(ancestors, ancestor.implied_from, ancestor.member)
    prove every lower: Size {
      if belongs_to(hierarchy, member, lower) and belongs_to(hierarchy, lower, ancestor.member) {
        belongs_to(hierarchy, member, ancestor.member)
      }
    } by {
      belonging_is_transitive(hierarchy, member, lower)
    }
  }

  prove every other: Size {
    if other != member and belongs_to(hierarchy, member, other) {
      list_implies(ancestors, hierarchy.members[member].level, other)
    }
  }
}
