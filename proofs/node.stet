// Lemmas about the original members that explain a node.

part of node

import ../ancestry { belonging_is_transitive, is_in_lineage, most_specific_implies_the_rest }

// The parts say just what a member's lineage is, at `level` and above it.
pub proof fn parts_give_the_lineage(hierarchy: Hierarchy, member: Size, level: Int, other: Size) {
  require member < hierarchy.members.size, other < hierarchy.members.size
  require hierarchy.members[other].level <= level
  claim belongs_to(hierarchy, member, other) == any part: Size {
    is_part(hierarchy, member, level, part) and belongs_to(hierarchy, part, other)
  }

  if belongs_to(hierarchy, member, other) {
    most_specific_implies_the_rest(hierarchy, member, next_reached(hierarchy, member, level), other)
  }

  prove every part: Size {
    if is_part(hierarchy, member, level, part) and belongs_to(hierarchy, part, other) {
      belongs_to(hierarchy, member, other)
    }
  } by {
    belonging_is_transitive(hierarchy, member, part)
  }
}

// Two members should meet exactly where they have the same parts.
proof fn parts_decide_meeting(hierarchy: Hierarchy, a: Size, b: Size, level: Int) {
  require a < hierarchy.members.size, b < hierarchy.members.size
  claim should_meet(hierarchy, a, b, level) == every part: Size {
    is_part(hierarchy, a, level, part) == is_part(hierarchy, b, level, part)
  }

  if every part: Size {
    is_part(hierarchy, a, level, part) == is_part(hierarchy, b, level, part)
  } {
    parts_bring_their_lineage(hierarchy, a, b, level)
    parts_bring_their_lineage(hierarchy, b, a, level)
  }
}

// If `b` has all of `a`'s parts, it has all of the lineage that they were taken from.
proof fn parts_bring_their_lineage(hierarchy: Hierarchy, a: Size, b: Size, level: Int) {
  require a < hierarchy.members.size, b < hierarchy.members.size
  require every part: Size {
    if is_part(hierarchy, a, level, part) { is_part(hierarchy, b, level, part) }
  }

  spec a_level = next_reached(hierarchy, a, level)
  spec b_level = next_reached(hierarchy, b, level)
  claim every other: Size {
    if is_in_lineage(hierarchy, a, a_level, other) { is_in_lineage(hierarchy, b, b_level, other) }
  } by {
    most_specific_implies_the_rest(hierarchy, a, a_level, other)
    prove every part: Size {
      if is_part(hierarchy, a, level, part) and belongs_to(hierarchy, part, other) {
        is_in_lineage(hierarchy, b, b_level, other)
      }
    } by {
      belonging_is_transitive(hierarchy, b, part)
    }
  }

  claim a_level <= b_level
}

// Paths that should meet at one level should also meet at the level above it.
pub proof fn meeting_goes_upward(hierarchy: Hierarchy, a: Size, b: Size, level: Int) {
  require should_meet(hierarchy, a, b, level)
  claim should_meet(hierarchy, a, b, level - 1)
}

// The same holds of the parts' keys, which are what an origin lists.
pub proof fn keys_decide_meeting(hierarchy: Hierarchy, a: Size, b: Size, level: Int) {
  require a < hierarchy.members.size, b < hierarchy.members.size
  claim should_meet(hierarchy, a, b, level) == every key: Text {
    has_part(hierarchy, a, level, key) == has_part(hierarchy, b, level, key)
  }

  prove every at, part in hierarchy.members {
    has_part(hierarchy, a, level, part.key) == is_part(hierarchy, a, level, at)
      and has_part(hierarchy, b, level, part.key) == is_part(hierarchy, b, level, at)
  }

  parts_decide_meeting(hierarchy, a, b, level)
}
