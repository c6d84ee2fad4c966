// The evened-out hierarchy, in which every node has one parent on the level just above it.
//
// A node stands for a lineage that has been cut off at the node's level. So two members go through
// the same node if they have the same ancestors from there up, and a member's several parents
// become one node. Where a lineage has nothing at some level, a placeholder takes that place.

import ./ancestry { Ancestry }

// A gap is a placeholder above a member, and a filler is one below it.
pub type Kind = original | combined | gap | filler

// The node stands for the part of the member `source`'s lineage that's at `level` or above it.
pub data Node { kind: Kind, level: Size, parent: Size?, source: Size }

pub type Tree {
  pub readonly ancestry: Ancestry,
  // The original members come first, in the order that they were given.
  pub readonly nodes: List<Node>,
  // Each record's node at the lowest level.
  pub readonly leaves: List<Size>,
}

// `records` has the member that each record is against.
pub fn Tree.new(take ancestry: Ancestry, records: [Size]) -> Tree {
  member_count = ancestry.hierarchy.members.size
  var draft = Draft(ancestry)
  for member in 0..member_count { draft.link(member) }

  var leaf_of = List<Size>()
  for member, is_end in find_ends(draft.nodes, records)[..member_count] {
    leaf_of.push(if is_end { draft.extend_down(member) } else { member })
  }

  leaves = records.map(member => leaf_of[member])
  Tree { ancestry: take draft.ancestry, nodes: take draft.nodes, leaves }
}

// Returns the nodes on the way from the top to `last`.
pub fn Tree.path_to(self, last: Size) -> List<Size> {
  var path = List.filled(@nodes[last].level + 1, last)
  for level in reverse 1..path.size {
    path[level - 1] = @nodes[path[level]].parent else panic("only the top level has no parents")
  }

  path
}

// Returns the node at `level` on the way from the top to `last`.
pub fn Tree.climb(self, last: Size, level: Size) -> Size {
  var node = last
  while @nodes[node].level > level {
    node = @nodes[node].parent else panic("only the top level has no parents")
  }

  node
}

// Returns the original members that explain a node. For a gap, they're those of the first node
// below it that isn't one.
pub fn Tree.parts(self, id: Size) -> List<Size> {
  node = @nodes[id]
  var level = node.level
  if node.kind is :gap {
    while @ancestry.at_level(node.source, level).is_empty() { level += 1 }
  }

  @ancestry.most_specific(node.source, level)
}

// Says for each node whether a path ends there, because it has no children or it has a record. This
// has to follow the linking, which can move all of a member's children to combined members.
fn find_ends(nodes: [Node], records: [Size]) -> List<Bool> {
  var is_end = List.filled(nodes.size, true)
  for node in nodes {
    if node.parent is some(parent) { is_end[parent] = false }
  }

  for member in records { is_end[member] = true }
  is_end
}

// A tree in which some of the original members may not have been given their parent yet.
type Draft {
  ancestry: Ancestry,
  nodes: List<Node>,
  // Finds a node by its level and lineage. Placeholders are left out, so that none is used twice.
  reusable: Map<(Size, List<Size>), Size>,
}

fn Draft.new(take ancestry: Ancestry) -> Draft {
  var nodes = List<Node>(), reusable = Map<(Size, List<Size>), Size>()
  for member, entry in ancestry.hierarchy.members {
    nodes.push(Node { kind: :original, level: entry.level, parent: none, source: member })

    // Most members are at the lowest level, where nothing will look for a parent.
    if entry.level + 1 < ancestry.hierarchy.levels.size {
      reusable[(entry.level, ancestry.down_to(member, entry.level))] = member
    }
  }

  Draft { ancestry, nodes, reusable }
}

// Gives an original member its one parent, and adds any nodes that are missing above it.
fn Draft.link(edit self, member: Size) {
  var parent = @nearest_node_above(member)
  first_missing = if parent is some(nearest) { @nodes[nearest].level + 1 } else { 0 }
  for level in first_missing..@nodes[member].level { parent = @add_above(member, level, parent) }
  @nodes[member].parent = parent
}

// Returns the lowest node that the member's path can share with others.
fn Draft.nearest_node_above(self, member: Size) -> Size? {
  entry = @ancestry.hierarchy.members[member]
  if entry.parents is [parent] and @nodes[parent].level + 1 == entry.level { return parent }

  for level in reverse 0..entry.level {
    if @reusable.get((level, @ancestry.down_to(member, level))) is some(node) { return node }
  }

  none
}

// Adds the node that stands for a member's ancestors at `level`, and returns it.
fn Draft.add_above(edit self, member: Size, level: Size, parent: Size?) -> Size {
  added = @nodes.size
  if @ancestry.at_level(member, level).is_empty() {
    @nodes.push(Node { kind: :gap, level, parent, source: member })
  } else {
    @nodes.push(Node { kind: :combined, level, parent, source: member })
    @reusable[(level, @ancestry.down_to(member, level))] = added
  }

  added
}

// Continues a member down to the lowest level, and returns the node that it ends at.
fn Draft.extend_down(edit self, member: Size) -> Size {
  var last = member
  for level in @nodes[member].level + 1..@ancestry.hierarchy.levels.size {
    @nodes.push(Node { kind: :filler, level, parent: last, source: member })
    last = @nodes.size - 1
  }

  last
}
