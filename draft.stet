// The steps that build a tree.

import ./ancestry { Ancestry }
import ./node { Node }

// A tree in which some of the original members may not have been given their parent yet.
pub type Draft {
  pub readonly ancestry: Ancestry,
  pub readonly nodes: List<Node>,
  // Finds a node by its level and lineage. Placeholders are left out, so that none is used twice.
  reusable: Map<(Size, List<Size>), Size>,
}

pub fn Draft.new(take ancestry: Ancestry) -> Draft {
  var nodes = List<Node>(), reusable = Map<(Size, List<Size>), Size>()
  for member, entry in ancestry.hierarchy.members {
    nodes.push(Node { kind: :original, level: entry.level, parent: none, source: member })

    // Most members are at the lowest level, where nothing will look for a parent.
    if entry.level + 1 < ancestry.hierarchy.levels.size {
      reusable[(entry.level, ancestry.down_to(member, entry.level))] = member
    }
  }

  Draft { ancestry, nodes, reusable }
}

// Gives an original member its one parent, and adds any nodes that are missing above it.
pub fn Draft.link(edit self, member: Size) {
  var parent = @nearest_node_above(member)
  first_missing = if parent is some(nearest) { @nodes[nearest].level + 1 } else { 0 }
  for level in first_missing..@nodes[member].level { parent = @add_above(member, level, parent) }
  @nodes[member].parent = parent
}

// Returns the lowest node that the member's path can share with others.
fn Draft.nearest_node_above(self, member: Size) -> Size? {
  entry = @ancestry.hierarchy.members[member]
  if entry.parents is [parent] and @nodes[parent].level + 1 == entry.level { return parent }

  for level in reverse 0..entry.level {
    if @reusable.get((level, @ancestry.down_to(member, level))) is some(node) { return node }
  }

  none
}

// Adds the node that stands for a member's ancestors at `level`, and returns it.
fn Draft.add_above(edit self, member: Size, level: Size, parent: Size?) -> Size {
  added = @nodes.size
  if @ancestry.at_level(member, level).is_empty() {
    @nodes.push(Node { kind: :gap, level, parent, source: member })
  } else {
    @nodes.push(Node { kind: :combined, level, parent, source: member })
    @reusable[(level, @ancestry.down_to(member, level))] = added
  }

  added
}

// Continues a member down to the lowest level, and returns the node that it ends at.
pub fn Draft.extend_down(edit self, member: Size) -> Size {
  var last = member
  for level in @nodes[member].level + 1..@ancestry.hierarchy.levels.size {
    @nodes.push(Node { kind: :filler, level, parent: last, source: member })
    last = @nodes.size - 1
  }

  last
}

// Gives up the index, and keeps the rest.
pub fn Draft.finish(take self) -> (Ancestry, List<Node>) { (take @ancestry, take @nodes) }
