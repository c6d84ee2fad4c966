// Lemmas about what a member belongs to.

import ../claims/lineage { belongs_to, is_in_lineage, is_most_specific }
import ../hierarchy { Hierarchy }

pub proof fn belonging_is_transitive(hierarchy: Hierarchy, member: Size, middle: Size) {
  require member < hierarchy.members.size, belongs_to(hierarchy, member, middle)
  decreases hierarchy.members[member].level
  claim every other: Size {
    if belongs_to(hierarchy, middle, other) { belongs_to(hierarchy, member, other) }
  }

  parents = hierarchy.members[member].parents
  if member != middle
      and parents.first_where(parent => belongs_to(hierarchy, parent, middle)) is some(parent) {
    belonging_is_transitive(hierarchy, parent, middle)
  }
}

// Leaving out all but the most specific members loses nothing.
pub proof fn most_specific_implies_the_rest(
  hierarchy: Hierarchy,
  member: Size,
  level: Int,
  other: Size,
) {
  require is_in_lineage(hierarchy, member, level, other)
  decreases level - hierarchy.members[other].level
  claim any part: Size {
    is_most_specific(hierarchy, member, level, part) and belongs_to(hierarchy, part, other)
  }

  prove every lower: Size {
    if is_in_lineage(hierarchy, member, level, lower)
        and lower != other
        and belongs_to(hierarchy, lower, other) {
      any part: Size {
        is_most_specific(hierarchy, member, level, part) and belongs_to(hierarchy, part, other)
      }
    }
  } by {
    most_specific_implies_the_rest(hierarchy, member, level, lower)
    prove every part: Size {
      if part < hierarchy.members.size and belongs_to(hierarchy, part, lower) {
        belongs_to(hierarchy, part, other)
      }
    } by {
      belonging_is_transitive(hierarchy, part, lower)
    }
  }
}
