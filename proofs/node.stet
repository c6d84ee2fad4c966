// Lemmas about the original members that explain a node.

part of node

import ./belonging { belonging_is_transitive, most_specific_implies_the_rest }
import ../claims/lineage { are_most_specific, is_in_lineage }

// The parts say just what a member's lineage is, at `level` and above it.
pub proof fn parts_give_the_lineage(hierarchy: Hierarchy, member: Size, level: Int, other: Size) {
  require member < hierarchy.members.size, other < hierarchy.members.size
  require hierarchy.members[other].level <= level
  claim belongs_to(hierarchy, member, other) == any part: Size {
    is_part(hierarchy, member, level, part) and belongs_to(hierarchy, part, other)
  }

  if belongs_to(hierarchy, member, other) {
    most_specific_implies_the_rest(hierarchy, member, next_reached(hierarchy, member, level), other)
  }

  prove every part: Size {
    if is_part(hierarchy, member, level, part) and belongs_to(hierarchy, part, other) {
      belongs_to(hierarchy, member, other)
    }
  } by {
    belonging_is_transitive(hierarchy, member, part)
  }
}

// Two members should meet exactly where they have the same parts.
proof fn parts_decide_meeting(hierarchy: Hierarchy, a: Size, b: Size, level: Int) {
  require a < hierarchy.members.size, b < hierarchy.members.size
  claim should_meet(hierarchy, a, b, level) == every part: Size {
    is_part(hierarchy, a, level, part) == is_part(hierarchy, b, level, part)
  }

  if every part: Size {
    is_part(hierarchy, a, level, part) == is_part(hierarchy, b, level, part)
  } {
    parts_bring_their_lineage(hierarchy, a, b, level)
    parts_bring_their_lineage(hierarchy, b, a, level)
  }
}

// If `b` has all of `a`'s parts, it has all of the lineage that they were taken from.
proof fn parts_bring_their_lineage(hierarchy: Hierarchy, a: Size, b: Size, level: Int) {
  require a < hierarchy.members.size, b < hierarchy.members.size
  require every part: Size {
    if is_part(hierarchy, a, level, part) { is_part(hierarchy, b, level, part) }
  }

  spec a_level = next_reached(hierarchy, a, level)
  spec b_level = next_reached(hierarchy, b, level)
  claim every other: Size {
    if is_in_lineage(hierarchy, a, a_level, other) { is_in_lineage(hierarchy, b, b_level, other) }
  } by {
    most_specific_implies_the_rest(hierarchy, a, a_level, other)
    prove every part: Size {
      if is_part(hierarchy, a, level, part) and belongs_to(hierarchy, part, other) {
        is_in_lineage(hierarchy, b, b_level, other)
      }
    } by {
      belonging_is_transitive(hierarchy, b, part)
    }
  }

  claim a_level <= b_level
}

// Paths that should meet at one level should also meet at the level above it.
pub proof fn meeting_goes_upward(hierarchy: Hierarchy, a: Size, b: Size, level: Int) {
  require should_meet(hierarchy, a, b, level)
  claim should_meet(hierarchy, a, b, level - 1)
}

// The same holds of the parts' keys, which are what an origin lists.
pub proof fn keys_decide_meeting(hierarchy: Hierarchy, a: Size, b: Size, level: Int) {
  require a < hierarchy.members.size, b < hierarchy.members.size
  claim should_meet(hierarchy, a, b, level) == every key: Text {
    has_part(hierarchy, a, level, key) == has_part(hierarchy, b, level, key)
  }

  prove every at, part in hierarchy.members {
    has_part(hierarchy, a, level, part.key) == is_part(hierarchy, a, level, at)
      and has_part(hierarchy, b, level, part.key) == is_part(hierarchy, b, level, at)
  }

  parts_decide_meeting(hierarchy, a, b, level)
}

// The parts say just what that much of a lineage is, and the lowest of them is at the level.
proof fn parts_span_the_lineage(hierarchy: Hierarchy, member: Size, level: Int, parts: [Size]) {
  require member < hierarchy.members.size, are_most_specific(hierarchy, member, level, parts)
  claim every part in parts {
    part < hierarchy.members.size and hierarchy.members[part].level <= level
  }

  claim if reaches(hierarchy, member, level) {
    any part in parts { hierarchy.members[part].level == level }
  }

  claim every other: Size {
    is_in_lineage(hierarchy, member, level, other)
      == any part in parts { belongs_to(hierarchy, part, other) }
  } by {
    if is_in_lineage(hierarchy, member, level, other) {
      most_specific_implies_the_rest(hierarchy, member, level, other)
    }

    prove every part in parts {
      if belongs_to(hierarchy, part, other) { belongs_to(hierarchy, member, other) }
    } by {
      belonging_is_transitive(hierarchy, member, part)
    }
  }
}

// A member's path can go through just the nodes that have the same parts as it has there.
pub proof fn parts_decide_what_suits(
  hierarchy: Hierarchy,
  node: Node,
  member: Size,
  level: Int,
  parts: [Size],
) {
  require reaches(hierarchy, node.source, node.level), not node.is_placeholder()
  require reaches(hierarchy, member, level), are_most_specific(hierarchy, member, level, parts)
  claim suits(hierarchy, node, member, level)
    == are_most_specific(hierarchy, node.source, node.level, parts)

  if are_most_specific(hierarchy, node.source, node.level, parts) {
    parts_span_the_lineage(hierarchy, member, level, parts)
    parts_span_the_lineage(hierarchy, node.source, node.level, parts)
  }
}

// A node that's made of just a member's parents has all of that member's ancestors.
pub proof fn parents_make_the_nearest_node(
  hierarchy: Hierarchy,
  node: Node,
  member: Size,
  parents: [Size],
) {
  require member < hierarchy.members.size, reaches(hierarchy, node.source, node.level)
  require are_most_specific(hierarchy, node.source, node.level, parents)
  require every parent: Size {
    parents.has(parent) == hierarchy.members[member].parents.has(parent)
  }

  claim node.level < hierarchy.members[member].level
    and agree(hierarchy, node.source, member, node.level)
  claim every level in node.level + 1..hierarchy.members[member].level {
    not reaches(hierarchy, member, level)
  }

  parts_span_the_lineage(hierarchy, node.source, node.level, parents)
  prove every other: Size {
    is_in_lineage(hierarchy, node.source, node.level, other)
      == (other != member and belongs_to(hierarchy, member, other))
  }
}
