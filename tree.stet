// The evened-out hierarchy, in which every node has one parent on the level just above it.
//
// A node stands for a lineage that has been cut off at the node's level. So two members go through
// the same node if they have the same ancestors from there up, and a member's several parents
// become one node. Where a lineage has nothing at some level, a placeholder takes that place.

import ./ancestry { Ancestry }

pub type Kind = original | combined | gap

// The node stands for the part of the member `source`'s lineage that's at `level` or above it.
pub data Node { kind: Kind, level: Size, parent: Size?, source: Size }

// The original members are the first nodes, in the order that they were given.
pub type Tree { pub readonly ancestry: Ancestry, pub readonly nodes: List<Node> }

pub fn Tree.new(take ancestry: Ancestry) -> Tree {
  var draft = Draft(ancestry)
  for member in 0..draft.ancestry.hierarchy.members.size { draft.link(member) }

  Draft { ancestry: kept, nodes, .. } = take draft
  Tree { ancestry: kept, nodes }
}

// A tree in which some of the original members may not have been given their parent yet.
type Draft {
  ancestry: Ancestry,
  nodes: List<Node>,
  // Finds a node by its level and lineage. Placeholders are left out, so that none is used twice.
  reusable: Map<(Size, List<Size>), Size>,
}

fn Draft.new(take ancestry: Ancestry) -> Draft {
  var nodes = List<Node>(), reusable = Map<(Size, List<Size>), Size>()
  for member, entry in ancestry.hierarchy.members {
    nodes.push(Node { kind: :original, level: entry.level, parent: none, source: member })

    // Most members are at the lowest level, where nothing will look for a parent.
    if entry.level + 1 < ancestry.hierarchy.levels.size {
      reusable[(entry.level, ancestry.down_to(member, entry.level))] = member
    }
  }

  Draft { ancestry, nodes, reusable }
}

// Gives an original member its one parent, and adds any nodes that are missing above it.
fn Draft.link(edit self, member: Size) {
  var parent = @nearest_node_above(member)
  first_missing = if parent is some(nearest) { @nodes[nearest].level + 1 } else { 0 }
  for level in first_missing..@nodes[member].level { parent = @add_above(member, level, parent) }
  @nodes[member].parent = parent
}

// Returns the lowest node that the member's path can share with others.
fn Draft.nearest_node_above(self, member: Size) -> Size? {
  entry = @ancestry.hierarchy.members[member]
  if entry.parents is [parent] and @nodes[parent].level + 1 == entry.level { return parent }

  for level in reverse 0..entry.level {
    if @reusable.get((level, @ancestry.down_to(member, level))) is some(node) { return node }
  }

  none
}

// Adds the node that stands for a member's ancestors at `level`, and returns it.
fn Draft.add_above(edit self, member: Size, level: Size, parent: Size?) -> Size {
  added = @nodes.size
  if @ancestry.at_level(member, level).is_empty() {
    @nodes.push(Node { kind: :gap, level, parent, source: member })
  } else {
    @nodes.push(Node { kind: :combined, level, parent, source: member })
    @reusable[(level, @ancestry.down_to(member, level))] = added
  }

  added
}
