// The evened-out hierarchy, in which every node has one parent on the level just above it.

import ./ancestry { Ancestry }
import ./draft { Draft }
import ./node { Node }

pub type Tree {
  pub readonly ancestry: Ancestry,
  // The original members come first, in the order that they were given.
  pub readonly nodes: List<Node>,
  // Each record's node at the lowest level.
  pub readonly leaves: List<Size>,
}

// `records` has the member that each record is against.
pub fn Tree.new(take ancestry: Ancestry, records: [Size]) -> Tree {
  member_count = ancestry.hierarchy.members.size
  var draft = Draft(ancestry)
  for member in 0..member_count { draft.link(member) }

  var leaf_of = List<Size>()
  for member, is_end in find_ends(draft.nodes, records)[..member_count] {
    leaf_of.push(if is_end { draft.extend_down(member) } else { member })
  }

  (kept, nodes) = draft.finish()
  Tree { ancestry: kept, nodes, leaves: records.map(member => leaf_of[member]) }
}

// Returns the nodes on the way from the top to `last`.
pub fn Tree.path_to(self, last: Size) -> List<Size> {
  var path = List.filled(@nodes[last].level + 1, last)
  for level in reverse 1..path.size {
    path[level - 1] = @nodes[path[level]].parent else panic("only the top level has no parents")
  }

  path
}

// Returns the node at `level` on the way from the top to `last`.
pub fn Tree.climb(self, last: Size, level: Size) -> Size {
  var node = last
  while @nodes[node].level > level {
    node = @nodes[node].parent else panic("only the top level has no parents")
  }

  node
}

// Returns the original members that explain a node. For a gap, they're those of the first node
// below it that isn't one.
pub fn Tree.parts(self, id: Size) -> List<Size> {
  node = @nodes[id]
  var level = node.level
  if node.kind is :gap {
    while @ancestry.at_level(node.source, level).is_empty() { level += 1 }
  }

  @ancestry.most_specific(node.source, level)
}

// Says for each node whether a path ends there, because it has no children or it has a record. This
// has to follow the linking, which can move all of a member's children to combined members.
fn find_ends(nodes: [Node], records: [Size]) -> List<Bool> {
  var is_end = List.filled(nodes.size, true)
  for node in nodes {
    if node.parent is some(parent) { is_end[parent] = false }
  }

  for member in records { is_end[member] = true }
  is_end
}
