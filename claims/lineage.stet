// The terms for what a member belongs to, directly or not. A member's *lineage* is the member and
// all of its ancestors.

import ../hierarchy { Hierarchy, is_ascending }

// Following links upward from `member` can lead to `other`. A member belongs to itself.
pub spec fn belongs_to(hierarchy: Hierarchy, member: Int, other: Int) -> Bool {
  require 0 <= member < hierarchy.members.size
  decreases hierarchy.members[member].level
  claim if result and other != member {
    0 <= other < hierarchy.members.size
      and hierarchy.members[other].level < hierarchy.members[member].level
  }

  member == other
    or any parent in hierarchy.members[member].parents { belongs_to(hierarchy, parent, other) }
}

// `other` is in the part of a member's lineage that's at `level` or above it.
pub spec fn is_in_lineage(hierarchy: Hierarchy, member: Size, level: Int, other: Size) -> Bool {
  member < hierarchy.members.size
    and belongs_to(hierarchy, member, other)
    and hierarchy.members[other].level <= level
}

// `part` is in that part of the lineage, and nothing else there is under it.
pub spec fn is_most_specific(hierarchy: Hierarchy, member: Size, level: Int, part: Size) -> Bool {
  is_in_lineage(hierarchy, member, level, part) and every other: Size {
    if is_in_lineage(hierarchy, member, level, other) and belongs_to(hierarchy, other, part) {
      other == part
    }
  }
}

// The list has just those parts, in ascending order, so two lists with the same members are equal.
pub spec fn are_most_specific(
  hierarchy: Hierarchy,
  member: Size,
  level: Int,
  parts: [Size],
) -> Bool {
  is_ascending(parts) and every part: Size {
    parts.has(part) == is_most_specific(hierarchy, member, level, part)
  }
}
