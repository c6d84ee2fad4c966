// A member of the evened-out hierarchy.
//
// A node stands for a lineage that has been cut off at the node's level. So two members go through
// the same node if they have the same ancestors from there up, and a member's several parents
// become one node. Where a lineage has nothing at some level, a placeholder takes that place.

part proofs/node

import ./claims/lineage { belongs_to, is_most_specific }
import ./hierarchy { Hierarchy, is_ascending }

// A gap is a placeholder above a member, and a filler is one below it.
pub type Kind = original | combined | gap | filler

// The node stands for the part of the member `source`'s lineage that's at `level` or above it.
pub data Node { kind: Kind, level: Size, parent: Size?, source: Size }

// A `proved require` uses this, so it has to stay a spec function. slow/release.py says why.
pub spec fn Node.is_placeholder(self) -> Bool { @kind is :gap | :filler }

// Two members have the same lineage at `level` and above it.
pub spec fn agree(hierarchy: Hierarchy, a: Size, b: Size, level: Int) -> Bool {
  a < hierarchy.members.size and b < hierarchy.members.size and every other: Size {
    if other < hierarchy.members.size and hierarchy.members[other].level <= level {
      belongs_to(hierarchy, a, other) == belongs_to(hierarchy, b, other)
    }
  }
}

// A member's lineage has something at `level`.
pub spec fn reaches(hierarchy: Hierarchy, member: Size, level: Int) -> Bool {
  member < hierarchy.members.size and any other: Size {
    belongs_to(hierarchy, member, other) and hierarchy.members[other].level == level
  }
}

// The first level from `level` down at which a member's lineage has something, or else its own.
pub spec fn next_reached(hierarchy: Hierarchy, member: Size, level: Int) -> Int {
  require member < hierarchy.members.size
  decreases hierarchy.members[member].level - level
  claim min(level, hierarchy.members[member].level) <= result <= hierarchy.members[member].level
  claim reaches(hierarchy, member, result)
  claim every skipped in level..result { not reaches(hierarchy, member, skipped) }

  own = hierarchy.members[member].level
  if level >= own {
    prove belongs_to(hierarchy, member, member)
    own
  } else if reaches(hierarchy, member, level) {
    level
  } else {
    next_reached(hierarchy, member, level + 1)
  }
}

// `part` is one of the original members that explain what's at `level` on a member's path.
pub spec fn is_part(hierarchy: Hierarchy, member: Size, level: Int, part: Size) -> Bool {
  member < hierarchy.members.size
    and is_most_specific(hierarchy, member, next_reached(hierarchy, member, level), part)
}

// The member with this key is one of those that explain what's at `level` on a member's path.
pub spec fn has_part(hierarchy: Hierarchy, member: Size, level: Int, key: Str) -> Bool {
  hierarchy.find(key) is some(part) and is_part(hierarchy, member, level, part)
}

// The paths of two members should meet at `level`. Where they have no ancestor there, it's the next
// thing down that decides.
pub spec fn should_meet(hierarchy: Hierarchy, a: Size, b: Size, level: Int) -> Bool {
  a < hierarchy.members.size
    and b < hierarchy.members.size
    and next_reached(hierarchy, a, level) == next_reached(hierarchy, b, level)
    and agree(hierarchy, a, b, next_reached(hierarchy, a, level))
}

// The node numbered `id` is what its kind says that it is.
pub spec fn is_marked(hierarchy: Hierarchy, id: Int, node: Node) -> Bool {
  if node.source >= hierarchy.members.size { return false }
  source_level = hierarchy.members[node.source].level
  is_reached = reaches(hierarchy, node.source, node.level)
  (node.kind is :original) == (id < hierarchy.members.size) and match node.kind {
    :original => node.source == id and node.level == source_level and is_reached
    :combined => node.level < source_level and is_reached
    :gap => node.level < source_level and not is_reached
    :filler => source_level < node.level < hierarchy.levels.size and not is_reached
  }
}

// `child` may be linked to `parent`, given their numbers.
pub spec fn fits_under(
  hierarchy: Hierarchy,
  id: Int,
  child: Node,
  parent_id: Int,
  parent: Node,
) -> Bool {
  parent.level + 1 == child.level
    and agree(hierarchy, parent.source, child.source, parent.level)
    // A filler is under the member that it continues, or under another of that member's fillers.
    and (child.kind is not :filler
      or (parent.source == child.source and parent.kind is :original | :filler))
    and if parent.is_placeholder() {
      // A placeholder's only child is the next node, unless it's the member that it was made for.
      is_last = child.level == hierarchy.members[child.source].level
      parent.source == child.source and id == if is_last { child.source } else { parent_id + 1 }
    }
}

// All that holds of the nodes, apart from each having a parent.
pub spec fn are_sound(hierarchy: Hierarchy, nodes: [Node]) -> Bool {
  nodes.size >= hierarchy.members.size
    and (every id, node in nodes { is_marked(hierarchy, id, node) })
    and every id, node in nodes {
      if node.parent is some(parent) {
        parent < nodes.size and fits_under(hierarchy, id, node, parent, nodes[parent])
      }
    }
}

// The number of a new node's first child, which is the next node or the member that it was made
// for.
pub spec fn first_child(hierarchy: Hierarchy, id: Int, node: Node) -> Int {
  require node.source < hierarchy.members.size

  if node.level + 1 == hierarchy.members[node.source].level { node.source } else { id + 1 }
}

// A new node above the lowest level has been given its first child.
pub spec fn is_continued(hierarchy: Hierarchy, nodes: [Node], id: Int) -> Bool {
  require 0 <= id < nodes.size and nodes[id].source < hierarchy.members.size

  node = nodes[id]
  child = first_child(hierarchy, id, node)
  node.kind is :original
    or node.level + 1 == hierarchy.levels.size
    or (child < nodes.size and nodes[child].parent == id and nodes[child].source == node.source)
}

// Each of the first `count` nodes is continued.
pub spec fn are_continued(hierarchy: Hierarchy, nodes: [Node], count: Int) -> Bool {
  count <= nodes.size and every id in 0..count {
    nodes[id].source < hierarchy.members.size and is_continued(hierarchy, nodes, id)
  }
}

// The node is at the lowest level, or has a child.
pub spec fn leads_down(hierarchy: Hierarchy, nodes: [Node], id: Int) -> Bool {
  require 0 <= id < nodes.size

  nodes[id].level + 1 == hierarchy.levels.size or any child in nodes { child.parent == id }
}

// A member has no child, other than a filler.
pub spec fn ends_early(nodes: [Node], member: Int) -> Bool {
  every node in nodes { node.kind is :filler or node.parent != member }
}

pub spec fn is_linked(node: Node) -> Bool { node.level == 0 or node.parent is not none }

// There are no new nodes, and the first `count` members have the parents that they came with.
pub spec fn are_unchanged(hierarchy: Hierarchy, nodes: [Node], count: Int) -> Bool {
  count <= nodes.size == hierarchy.members.size
    and every id in 0..count { nodes[id].parent == hierarchy.members[id].parents.first() }
}

// The node stands for the member's lineage at `level`, so the member's path could go through it.
pub spec fn suits(hierarchy: Hierarchy, node: Node, member: Size, level: Int) -> Bool {
  not node.is_placeholder() and node.level == level and agree(hierarchy, node.source, member, level)
}

// No member has two fillers at one level.
pub spec fn are_filled_once(nodes: [Node]) -> Bool {
  every later, node in nodes {
    every earlier in 0..later {
      if node.kind is :filler
          and nodes[earlier].kind is :filler
          and node.source == nodes[earlier].source {
        nodes[earlier].level < node.level
      }
    }
  }
}

// Apart from placeholders, no two nodes stand for the same thing.
pub spec fn are_distinct(hierarchy: Hierarchy, nodes: [Node]) -> Bool {
  every later, node in nodes {
    every earlier in 0..later {
      node.is_placeholder() or not suits(hierarchy, nodes[earlier], node.source, node.level)
    }
  }
}

// The list has just the parts of this node, in the order of the input.
pub spec fn are_parts_of(hierarchy: Hierarchy, node: Node, parts: [Size]) -> Bool {
  is_ascending(parts) and every part: Size {
    parts.has(part) == is_part(hierarchy, node.source, node.level, part)
  }
}
