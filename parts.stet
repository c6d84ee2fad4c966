// The original members that a combined node is made of, which are too slow to work out whenever
// they're asked for.

part proofs/parts

import ./claims/lineage { belongs_to }
import ./hierarchy { Hierarchy, is_ascending }
import ./node { Node, are_parts_of, reaches }

// Both lists are in ascending order, as callers get them, so neither answer has to be sorted or
// picked out of a longer one.
pub type Parts {
  pub readonly all: List<Size>,
  // Those at the node's own level, or none if that's all of them. It nearly always is, so this is
  // boxed to take less room.
  own: Box<List<Size>>?,
}

pub fn Parts.new(hierarchy: Hierarchy, node: Node, take parts: List<Size>) -> Parts {
  proved require reaches(hierarchy, node.source, node.level)
  proved require are_parts_of(hierarchy, node, parts)
  claim result.are_of(hierarchy, node)

  proof parts_include_the_level(hierarchy, node, parts)
  if parts.all(part => hierarchy.members[part].level == node.level) {
    return Parts { all: parts, own: none }
  }

  own = parts.filter(part => hierarchy.members[part].level == node.level)
  Parts { all: parts, own: Box.of(own) }
}

// Returns the parts that the node stands for. Of Baden + Switzerland, that's just Baden.
pub fn Parts.at_own_level(self) -> [Size] {
  if @own is some(own) { own } else { @all }
}

// These are just the parts of this node.
pub spec fn Parts.are_of(self, hierarchy: Hierarchy, node: Node) -> Bool {
  are_parts_of(hierarchy, node, @all) and are_at_level(hierarchy, node, @at_own_level())
}

// Each combined node's parts are kept under its number.
pub spec fn have_parts(
  hierarchy: Hierarchy,
  nodes: [Node],
  parts_by_node: Map<Size, Parts>,
) -> Bool {
  every id, node in nodes {
    if node.kind is :combined {
      parts_by_node.get(id) is some(parts) and parts.are_of(hierarchy, node)
    }
  }
}

// The list has just the original members that this node stands for at its own level, in order.
pub spec fn are_at_level(hierarchy: Hierarchy, node: Node, members: [Size]) -> Bool {
  node.source < hierarchy.members.size and is_ascending(members) and every other: Size {
    members.has(other)
      == (belongs_to(hierarchy, node.source, other)
        and hierarchy.members[other].level == node.level)
  }
}
