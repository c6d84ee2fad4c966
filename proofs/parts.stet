// Lemmas about a combined node's parts.

part of parts

// Nothing is under a part that's at its node's own level, so all of those are among the parts.
proof fn parts_include_the_level(hierarchy: Hierarchy, node: Node, parts: [Size]) {
  require reaches(hierarchy, node.source, node.level), are_parts_of(hierarchy, node, parts)
  claim every part in parts {
    part < hierarchy.members.size and hierarchy.members[part].level <= node.level
  }

  claim every other: Size {
    (parts.has(other) and hierarchy.members[other].level == node.level)
      == (belongs_to(hierarchy, node.source, other)
        and hierarchy.members[other].level == node.level)
  }
}
