// The steps that build a tree.

import ./ancestry { Ancestry, belongs_to, is_ascending }
import ./hierarchy { Hierarchy }
import ./node { Node, agree, are_continued, are_distinct, are_sound, is_linked, leads_down, suits }

// A tree in which some of the original members may not have been given their parent yet.
pub type Draft {
  pub readonly ancestry: Ancestry,
  pub readonly nodes: List<Node>,
  // Finds a node by its level and lineage. Placeholders are left out, so that none is used twice.
  reusable: Map<(Size, List<Size>), Size>,
}
  claim are_sound(@ancestry.hierarchy, @nodes)
  claim are_distinct(@ancestry.hierarchy, @nodes)
  claim every id, node in @nodes { id < @ancestry.hierarchy.members.size or is_linked(node) }
  claim every key, id in @reusable {
    id < @nodes.size and is_key_of(@ancestry.hierarchy, key.0, key.1, @nodes[id])
  }
  claim every node in @nodes { is_indexed(@ancestry.hierarchy, @reusable, node) }

// A node that could be a parent is in `reusable`, unless it's a placeholder.
spec fn is_indexed(
  hierarchy: Hierarchy,
  reusable: Map<(Size, List<Size>), Size>,
  node: Node,
) -> Bool {
  node.level + 1 >= hierarchy.levels.size or every lineage: List<Size> {
    if is_key_of(hierarchy, node.level, lineage, node) { reusable.has((node.level, lineage)) }
  }
}

proof fn has_one_key(hierarchy: Hierarchy, node: Node, lineage: [Size]) {
  require is_key_of(hierarchy, node.level, lineage, node)
  claim every other: List<Size> {
    if is_key_of(hierarchy, node.level, other, node) { other == lineage }
  } by {
    same_members_sorted(other, lineage, (a, b) => a < b)
  }
}

// The level and the list say what this node stands for.
spec fn is_key_of(hierarchy: Hierarchy, level: Size, lineage: [Size], node: Node) -> Bool {
  not node.is_placeholder()
    and node.level == level
    and node.source < hierarchy.members.size
    and is_ascending(lineage)
    and every other: Size {
      lineage.has(other)
        == (belongs_to(hierarchy, node.source, other) and hierarchy.members[other].level <= level)
    }
}

// A step keeps the hierarchy, and only adds nodes.
spec fn Draft.extends(self, earlier: Draft) -> Bool {
  identical(@ancestry, earlier.ancestry)
    and @nodes.size >= earlier.nodes.size
    and every id in 0..earlier.nodes.size { @nodes[id] == earlier.nodes[id] }
}

pub fn Draft.new(take ancestry: Ancestry) -> Draft {
  claim identical(result.ancestry, old ancestry)
  claim result.nodes.size == result.ancestry.hierarchy.members.size
  claim every node in result.nodes { node.parent is none and node.kind is :original }

  var nodes = List<Node>(), reusable = Map<(Size, List<Size>), Size>()
  for member, entry in ancestry.hierarchy.members {
    invariant nodes.size == member

    nodes.push(Node { kind: :original, level: entry.level, parent: none, source: member })

    // Most members are at the lowest level, where nothing will look for a parent.
    if entry.level + 1 < ancestry.hierarchy.levels.size {
      lineage = ancestry.down_to(member, entry.level)
      proof has_one_key(ancestry.hierarchy, nodes[member], lineage)
      reusable[(entry.level, lineage)] = member
    }
  }

  Draft { ancestry, nodes, reusable }
}

// Gives an original member its one parent, and adds any nodes that are missing above it.
pub fn Draft.link(edit self, member: Size) {
  proved require member < @ancestry.hierarchy.members.size
  proved require @nodes[member].parent is none and @is_complete()
  claim identical(@ancestry, old @ancestry) and @nodes.size >= old @nodes.size
  claim is_linked(@nodes[member]) and @is_complete()
  spec entry = old @ancestry.hierarchy.members[member]
  claim if @ancestry.hierarchy.is_plainly_linked(entry) {
    @nodes.size == old @nodes.size and @nodes[member].parent == entry.parents.first()
  }

  claim every id in 0..old @nodes.size { id == member or @nodes[id] == (old @nodes)[id] }
  claim every id in old @nodes.size..@nodes.size { @nodes[id].kind is not :filler }

  var parent = @nearest_node_above(member)
  first_missing = if parent is some(nearest) { @nodes[nearest].level + 1 } else { 0 }
  for level in first_missing..@nodes[member].level {
    // The path is in place down to `parent`, and none of the nodes that it still needs exists yet.
    invariant @can_continue(member, level, parent) and @lacks_nodes(member, level)
    invariant @nodes[member].parent is none
    invariant if level == first_missing {
      @is_complete()
    } else {
      parent == @nodes.size - 1 and @awaits_child(member)
    }

    parent = @add_above(member, level, parent)
  }

  @nodes[member].parent = parent
}

// No new node is still waiting for its child.
pub spec fn Draft.is_complete(self) -> Bool {
  are_continued(@ancestry.hierarchy, @nodes, @nodes.size)
}

// Just the last node, which was made for the member, is still waiting for its child.
spec fn Draft.awaits_child(self, member: Size) -> Bool {
  @nodes.size > @ancestry.hierarchy.members.size
    and @nodes[@nodes.size - 1].source == member
    and are_continued(@ancestry.hierarchy, @nodes, @nodes.size - 1)
}

// The next node on the member's path, which is at `level`, can have this parent.
spec fn Draft.can_continue(self, member: Size, level: Int, parent: Size?) -> Bool {
  id = parent else return level == 0
  id < @nodes.size
    and @nodes[id].level + 1 == level
    and agree(@ancestry.hierarchy, @nodes[id].source, member, level - 1)
    and if @nodes[id].is_placeholder() { @nodes[id].source == member and id == @nodes.size - 1 }
}

// No node suits the member at `first`, or at any level between that and its own.
spec fn Draft.lacks_nodes(self, member: Size, first: Int) -> Bool {
  member < @nodes.size and every node in @nodes {
    if first <= node.level < @nodes[member].level {
      not suits(@ancestry.hierarchy, node, member, node.level)
    }
  }
}

// Returns the lowest node that the member's path can share with others.
fn Draft.nearest_node_above(self, member: Size) -> Size? {
  proved require member < @ancestry.hierarchy.members.size
  claim if result is some(id) {
    id < @nodes.size
      and not @nodes[id].is_placeholder()
      and @nodes[id].level < @nodes[member].level
      and agree(@ancestry.hierarchy, @nodes[id].source, member, @nodes[id].level)
  }

  claim if @ancestry.hierarchy.is_plainly_linked(@ancestry.hierarchy.members[member]) {
    result == @ancestry.hierarchy.members[member].parents.first()
  }

  claim @lacks_nodes(member, if result is some(id) { @nodes[id].level + 1 } else { 0 })

  entry = @ancestry.hierarchy.members[member]
  if entry.parents is [parent] and @nodes[parent].level + 1 == entry.level { return parent }

  for level in reverse 0..entry.level {
    invariant @lacks_nodes(member, level)

    lineage = @ancestry.down_to(member, level)
    if @reusable.get((level, lineage)) is some(node) { return node }
  }

  none
}

// Adds the node that stands for a member's ancestors at `level`, and returns it.
fn Draft.add_above(edit self, member: Size, level: Size, parent: Size?) -> Size {
  proved require member < @ancestry.hierarchy.members.size
  proved require level < @nodes[member].level and @can_continue(member, level, parent)
  proved require @lacks_nodes(member, level)
  claim @extends(old self) and @can_continue(member, level + 1, result)
  claim @lacks_nodes(member, level + 1)
  claim result == old @nodes.size and @nodes.size == result + 1
  claim @nodes[result].source == member and @nodes[result].parent == parent
  claim @nodes[result].kind is not :filler

  added = @nodes.size
  if @ancestry.at_level(member, level).is_empty() {
    @nodes.push(Node { kind: :gap, level, parent, source: member })
  } else {
    lineage = @ancestry.down_to(member, level)
    @nodes.push(Node { kind: :combined, level, parent, source: member })
    proof has_one_key(@ancestry.hierarchy, @nodes[added], lineage)
    @reusable[(level, lineage)] = added
  }

  added
}

// Continues a member down to the lowest level, and returns the node that it ends at.
pub fn Draft.extend_down(edit self, member: Size) -> Size {
  proved require member < @ancestry.hierarchy.members.size
  proved require @is_complete()
  claim @extends(old self) and @is_complete()
  claim @is_leaf_of(member, result) and leads_down(@ancestry.hierarchy, @nodes, member)
  claim @nodes.size == old @nodes.size + @ancestry.hierarchy.levels.size - 1 - @nodes[member].level
  claim @has_fillers_from(old @nodes.size, member)

  var last = member
  for level in @nodes[member].level + 1..@ancestry.hierarchy.levels.size {
    invariant @can_continue(member, level, last) and @nodes[last].source == member
    invariant @nodes.size == old @nodes.size + level - 1 - @nodes[member].level
    invariant @has_fillers_from(old @nodes.size, member)
    invariant if level == @nodes[member].level + 1 {
      last == member and @is_complete() and @nodes.size == old @nodes.size
    } else {
      last == @nodes.size - 1
        and @awaits_child(member)
        and @nodes.size > old @nodes.size
        and @nodes[old @nodes.size].parent == member
    }

    @nodes.push(Node { kind: :filler, level, parent: last, source: member })
    last = @nodes.size - 1
  }

  last
}

// The nodes from `first` on are the member's fillers, one to a level.
pub spec fn Draft.has_fillers_from(self, first: Size, member: Size) -> Bool {
  member < @nodes.size and every id in first..@nodes.size {
    @nodes[id].kind is :filler
      and @nodes[id].source == member
      and @nodes[id].level == @nodes[member].level + 1 + id - first
  }
}

pub spec fn Draft.is_leaf_of(self, member: Int, leaf: Size) -> Bool {
  leaf < @nodes.size
    and @nodes[leaf].source == member
    and @nodes[leaf].level + 1 == @ancestry.hierarchy.levels.size
    and @nodes[leaf].kind is :original | :filler
}

// Gives up the index, and keeps the rest.
pub fn Draft.finish(take self) -> (Ancestry, List<Node>) { (take @ancestry, take @nodes) }
