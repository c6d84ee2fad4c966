// The evened-out hierarchy, in which every node has one parent on the level just above it.

part proofs/tree

import ./ancestry { Ancestry }
import ./claims/lineage { belongs_to }
import ./draft { Draft }
import ./hierarchy { Hierarchy, is_ascending }
import ./node {
  Node, agree, are_continued, are_distinct, are_filled_once, are_sound, are_unchanged, ends_early,
  is_linked, is_part, leads_down, next_reached,
}
import ./parts { Parts, are_at_level, have_parts }

pub type Tree {
  pub readonly ancestry: Ancestry,
  // The original members come first, in the order that they were given.
  pub readonly nodes: List<Node>,
  // Each record's node at the lowest level.
  pub readonly leaves: List<Size>,
  // Only a combined node has an entry.
  parts_by_node: Map<Size, Parts>,
}
  claim are_sound(@ancestry.hierarchy, @nodes)
  claim are_distinct(@ancestry.hierarchy, @nodes)
  claim every node in @nodes { is_linked(node) }
  claim are_continued(@ancestry.hierarchy, @nodes, @nodes.size)
  claim every member in 0..@ancestry.hierarchy.members.size {
    leads_down(@ancestry.hierarchy, @nodes, member)
  }
  claim are_filled_once(@nodes)
  // No filler is needless.
  claim every node in @nodes {
    if node.kind is :filler {
      ends_early(@nodes, node.source)
        or any leaf in @leaves { leaf < @nodes.size and @nodes[leaf].source == node.source }
    }
  }
  claim every leaf in @leaves {
    leaf < @nodes.size
      and @nodes[leaf].level + 1 == @ancestry.hierarchy.levels.size
      and @nodes[leaf].kind is :original | :filler
  }
  claim have_parts(@ancestry.hierarchy, @nodes, @parts_by_node)

// `records` has the member that each record is against.
pub fn Tree.new(take given: Hierarchy, records: [Size]) -> Tree {
  proved require every member in records { member < given.members.size }
  claim identical(result.ancestry.hierarchy, old given)
  claim result.leaves.size == records.size
  claim every record, leaf in result.leaves { result.nodes[leaf].source == records[record] }
  spec hierarchy = old given
  claim if hierarchy.is_regular(records) {
    are_unchanged(hierarchy, result.nodes, hierarchy.members.size)
  }

  member_count = given.members.size
  var draft = Draft(Ancestry(given))
  for member in 0..member_count {
    invariant every id in 0..member { is_linked(draft.nodes[id]) }
    invariant every id in member..member_count { draft.nodes[id].parent is none }
    invariant if hierarchy.is_regular(records) { are_unchanged(hierarchy, draft.nodes, member) }

    draft.link(member)
  }

  draft.end_linking()
  ends = find_ends(draft.nodes, records)
  var leaf_of = List<Size>()
  for member in 0..member_count {
    invariant if hierarchy.is_regular(records) {
      are_unchanged(hierarchy, draft.nodes, member_count)
    }

    invariant draft.is_complete()
    invariant every id in 0..member_count {
      if id < member or not ends[id] { leads_down(hierarchy, draft.nodes, id) }
    }

    invariant are_filled_once(draft.nodes)
    invariant every node in draft.nodes {
      if node.kind is :filler { node.source < member and ends[node.source] }
    }

    invariant every id in 0..member_count {
      if ends[id] { records.has(id) or ends_early(draft.nodes, id) }
    }

    invariant leaf_of.size == member
    invariant every id, leaf in leaf_of {
      if ends[id] { draft.is_leaf_of(id, leaf) }
    }

    leaf_of.push(if ends[member] { draft.extend_down(member) } else { member })
  }

  (ancestry, nodes, parts_by_node) = draft.finish()
  Tree { ancestry, nodes, leaves: records.map(member => leaf_of[member]), parts_by_node }
}

// The node at `level` on the way from the top to `last`.
pub spec fn Tree.above(self, last: Size, level: Int) -> Size {
  require last < @nodes.size, 0 <= level <= @nodes[last].level
  decreases @nodes[last].level
  claim result < @nodes.size and @nodes[result].level == level
  claim agree(@ancestry.hierarchy, @nodes[result].source, @nodes[last].source, level)

  if @nodes[last].level > level and @nodes[last].parent is some(parent) {
    @above(parent, level)
  } else {
    last
  }
}

// Returns the nodes on the way from the top to `last`.
pub fn Tree.path_to(self, last: Size) -> List<Size> {
  proved require last < @nodes.size
  claim result.size == @nodes[last].level + 1
  claim every level, id in result { id == @above(last, level) }

  var path = List.filled(@nodes[last].level + 1, last)
  for level in reverse 0..path.size - 1 {
    invariant every done in level..path.size { path[done] == @above(last, done) }

    proof above_goes_by_parents(self, last, level + 1)
    path[level] = @nodes[path[level + 1]].parent else panic("only the top level has no parents")
  }

  path
}

// Returns the node at `level` on the way from the top to `last`.
pub fn Tree.climb(self, last: Size, level: Size) -> Size {
  proved require last < @nodes.size and level <= @nodes[last].level
  claim result == @above(last, level)

  var node = last
  while @nodes[node].level > level {
    invariant node < @nodes.size and level <= @nodes[node].level
    decreases @nodes[node].level

    node = @nodes[node].parent else panic("only the top level has no parents")
  }

  node
}

// Returns the original members that explain a node. For a gap, they're those of the first node
// below it that isn't one.
pub fn Tree.parts(self, id: Size) -> List<Size> {
  proved require id < @nodes.size
  claim every part in result { part < @ancestry.hierarchy.members.size }
  claim is_ascending(result)
  claim every part: Size {
    result.has(part) == is_part(@ancestry.hierarchy, @nodes[id].source, @nodes[id].level, part)
  }

  claim if @nodes[id].kind is :original | :filler { result == [@nodes[id].source] }
  claim if @nodes[id].kind is :combined { result.size >= 2 } by {
    a_combined_node_has_two_parts(self, id)
  }

  // The nodes that were made for one member are numbered in a row, from the top down.
  source = @nodes[id].source
  var below = id
  while @nodes[below].kind is :gap {
    invariant below < @nodes.size and @nodes[below].source == source
    invariant @nodes[id].level <= @nodes[below].level
    invariant next_reached(@ancestry.hierarchy, source, @nodes[below].level)
      == next_reached(@ancestry.hierarchy, source, @nodes[id].level)
    decreases @ancestry.hierarchy.levels.size - @nodes[below].level

    below = if @nodes[below].level + 1 == @nodes[source].level { source } else { below + 1 }
  }

  if @nodes[below].kind is :combined { @parts_by_node[below].all } else { [source] }
}

// Returns the original members that a node stands for at its own level.
pub fn Tree.stands_for(self, id: Size) -> List<Size> {
  proved require id < @nodes.size
  claim are_at_level(@ancestry.hierarchy, @nodes[id], result)
  claim if @nodes[id].kind is :original { result == [id] }

  match @nodes[id].kind {
    :original => [id]
    :combined => @parts_by_node[id].at_own_level()
    :gap | :filler => []
  }
}

// Returns the original members at higher levels that a node is under.
pub fn Tree.ancestors(self, id: Size) -> List<Size> {
  proved require id < @nodes.size
  spec hierarchy = @ancestry.hierarchy
  spec node = @nodes[id]
  claim is_ascending(result)
  claim every other: Size {
    result.has(other)
      == (belongs_to(hierarchy, node.source, other) and hierarchy.members[other].level < node.level)
  }

  var found = List<Size>()
  for level, above in @path_to(id)[..@nodes[id].level] {
    invariant every other: Size {
      found.has(other)
        == (belongs_to(hierarchy, node.source, other) and hierarchy.members[other].level < level)
    }

    match @nodes[above].kind {
      :original => found.push(above)
      :combined => found.extend(@parts_by_node[above].at_own_level())
      :gap | :filler => {}
    }
  }

  // Members are often given from the top down, and this sort is quick on what's already in order.
  found.sort_with((a, b) => a < b)
  found.dedup()
  found
}

// Says for each node whether a path ends there, because it has no children or it has a record. This
// has to follow the linking, which can move all of a member's children to combined members.
fn find_ends(nodes: [Node], records: [Size]) -> List<Bool> {
  proved require every node in nodes {
    if node.parent is some(parent) { parent < nodes.size }
  }

  proved require every member in records { member < nodes.size }
  claim result.size == nodes.size
  claim every id, is_end in result {
    is_end == (records.has(id) or every node in nodes { node.parent != id })
  }

  var is_end = List.filled(nodes.size, true)
  for node in nodes {
    if node.parent is some(parent) { is_end[parent] = false }
  }

  for member in records { is_end[member] = true }
  is_end
}
