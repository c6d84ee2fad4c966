// Lemmas about finding a node that a path can share.

part of draft

// An original node is its own only part, and a combined one is in the index under its parts.
proof fn parts_find_their_node(draft: Draft, parts: [Size]) {
  claim every id, node in draft.nodes {
    if are_most_specific(draft.ancestry.hierarchy, node.source, node.level, parts) {
      (node.kind is not :original or parts == [id])
        and (node.kind is not :combined or draft.node_by_parts.has(parts))
    }
  } by {
    if are_most_specific(draft.ancestry.hierarchy, node.source, node.level, parts) {
      prove every key, other in draft.node_by_parts {
        if other == id { key == parts }
      } by {
        same_members_sorted(key, parts, (a, b) => a < b)
      }
    }
  }
}

proof fn nothing_suits_a_gap(draft: Draft, member: Size, first: Int) {
  spec hierarchy = draft.ancestry.hierarchy

  require member < hierarchy.members.size
  require every level in first..hierarchy.members[member].level {
    not reaches(hierarchy, member, level)
  }

  claim draft.lacks_nodes(member, first)

  prove every node in draft.nodes {
    if suits(hierarchy, node, member, node.level) { reaches(hierarchy, member, node.level) }
  }
}
