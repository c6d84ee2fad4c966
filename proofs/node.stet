// Lemmas about the original members that explain a node.

part of node

// The parts say just what a member's lineage is, at `level` and above it.
pub proof fn parts_give_the_lineage(hierarchy: Hierarchy, member: Size, level: Int, other: Size) {
  require member < hierarchy.members.size, other < hierarchy.members.size
  require hierarchy.members[other].level <= level
  claim belongs_to(hierarchy, member, other) == any part: Size {
    is_part(hierarchy, member, level, part) and belongs_to(hierarchy, part, other)
  }

  if belongs_to(hierarchy, member, other) {
    most_specific_implies_the_rest(hierarchy, member, next_reached(hierarchy, member, level), other)
  }

  prove every part: Size {
    if is_part(hierarchy, member, level, part) and belongs_to(hierarchy, part, other) {
      belongs_to(hierarchy, member, other)
    }
  } by {
    belonging_is_transitive(hierarchy, member, part)
  }
}
