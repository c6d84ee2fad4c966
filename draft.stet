// The steps that build a tree.

part proofs/draft

import ./ancestry { Ancestry, Merger }
import ./claims/lineage { are_most_specific }
import ./hierarchy { Hierarchy, in_order, is_ascending }
import ./node {
  Node, agree, are_continued, are_distinct, are_sound, is_linked, leads_down,
  parents_make_the_nearest_node, parts_decide_what_suits, reaches, suits,
}
import ./parts { Parts, have_parts }

// A tree in which some of the original members may not have been given their parent yet.
pub type Draft {
  pub readonly ancestry: Ancestry,
  pub readonly nodes: List<Node>,
  // An index of the combined nodes, so that paths with the same parts share one.
  node_by_parts: Map<List<Size>, Size>,
  merger: Merger,
}
  claim are_sound(@ancestry.hierarchy, @nodes)
  claim are_distinct(@ancestry.hierarchy, @nodes)
  claim every id, node in @nodes { id < @ancestry.hierarchy.members.size or is_linked(node) }
  claim every parts, id in @node_by_parts {
    id < @nodes.size
      and @nodes[id].kind is :combined
      and are_most_specific(@ancestry.hierarchy, @nodes[id].source, @nodes[id].level, parts)
  }
  claim every id, node in @nodes {
    if node.kind is :combined {
      any _, other in @node_by_parts { other == id }
    }
  }

// How a member's path gets from the nodes that already exist down to the member.
data Route {
  // The lowest node that it can share with others.
  nearest: Size?,
  // The parts of the combined nodes that it needs below that, by level. Any other level has a gap.
  missing: Map<Size, List<Size>> = Map(),
}

// The member's path needs a combined node with these parts at `level`, or a gap if there are none.
spec fn is_needed(hierarchy: Hierarchy, member: Size, level: Int, parts: [Size]) -> Bool {
  if parts.is_empty() {
    not reaches(hierarchy, member, level)
  } else {
    reaches(hierarchy, member, level) and are_most_specific(hierarchy, member, level, parts)
  }
}

// A step keeps the hierarchy, and only adds nodes.
spec fn Draft.extends(self, earlier: Draft) -> Bool {
  identical(@ancestry, earlier.ancestry)
    and @nodes.size >= earlier.nodes.size
    and every id in 0..earlier.nodes.size { @nodes[id] == earlier.nodes[id] }
}

pub fn Draft.new(take ancestry: Ancestry) -> Draft {
  claim identical(result.ancestry, old ancestry)
  claim result.nodes.size == result.ancestry.hierarchy.members.size
  claim every node in result.nodes { node.parent is none and node.kind is :original }

  nodes = List.filled_by(ancestry.hierarchy.members.size, member => Node {
    kind: :original,
    level: ancestry.hierarchy.members[member].level,
    parent: none,
    source: member,
  })

  Draft { ancestry, nodes, node_by_parts: Map(), merger: Merger() }
}

// Gives an original member its one parent, and adds any nodes that are missing above it.
pub fn Draft.link(edit self, member: Size) {
  proved require member < @ancestry.hierarchy.members.size
  proved require @nodes[member].parent is none and @is_complete()
  claim identical(@ancestry, old @ancestry) and @nodes.size >= old @nodes.size
  claim is_linked(@nodes[member]) and @is_complete()
  spec entry = old @ancestry.hierarchy.members[member]
  claim if @ancestry.hierarchy.is_plainly_linked(entry) {
    @nodes.size == old @nodes.size and @nodes[member].parent == entry.parents.first()
  }

  claim every id in 0..old @nodes.size { id == member or @nodes[id] == (old @nodes)[id] }
  claim every id in old @nodes.size..@nodes.size { @nodes[id].kind is not :filler }

  route = @find_route(member)
  var parent = route.nearest
  first_missing = if parent is some(nearest) { @nodes[nearest].level + 1 } else { 0 }
  for level in first_missing..@nodes[member].level {
    // The path is in place down to `parent`, and none of the nodes that it still needs exists yet.
    invariant @can_continue(member, level, parent) and @lacks_nodes(member, level)
    invariant @nodes[member].parent is none
    invariant if level == first_missing {
      @is_complete()
    } else {
      parent == @nodes.size - 1 and @awaits_child(member)
    }

    parent = @add_above(member, level, parent, route.missing.get(level) else [])
  }

  @nodes[member].parent = parent
}

// Frees the merger's table, which only linking needs, before the later steps take more memory.
pub fn Draft.end_linking(edit self) {
  claim identical(self, Draft { ..old self, merger: @merger })

  @merger = Merger()
}

// No new node is still waiting for its child.
pub spec fn Draft.is_complete(self) -> Bool {
  are_continued(@ancestry.hierarchy, @nodes, @nodes.size)
}

// Just the last node, which was made for the member, is still waiting for its child.
spec fn Draft.awaits_child(self, member: Size) -> Bool {
  @nodes.size > @ancestry.hierarchy.members.size
    and @nodes[@nodes.size - 1].source == member
    and are_continued(@ancestry.hierarchy, @nodes, @nodes.size - 1)
}

// The next node on the member's path, which is at `level`, can have this parent.
spec fn Draft.can_continue(self, member: Size, level: Int, parent: Size?) -> Bool {
  id = parent else return level == 0
  id < @nodes.size
    and @nodes[id].level + 1 == level
    and agree(@ancestry.hierarchy, @nodes[id].source, member, level - 1)
    and if @nodes[id].is_placeholder() { @nodes[id].source == member and id == @nodes.size - 1 }
}

// No node suits the member at `first`, or at any level between that and its own.
spec fn Draft.lacks_nodes(self, member: Size, first: Int) -> Bool {
  member < @nodes.size and every node in @nodes {
    if first <= node.level < @nodes[member].level {
      not suits(@ancestry.hierarchy, node, member, node.level)
    }
  }
}

// Goes up from a member until it finds a node that the member's path can share. It only edits the
// draft to use its merger.
fn Draft.find_route(edit self, member: Size) -> Route {
  proved require member < @ancestry.hierarchy.members.size
  claim identical(self, Draft { ..old self, merger: @merger })
  spec hierarchy = old @ancestry.hierarchy
  claim if result.nearest is some(id) {
    id < @nodes.size
      and not @nodes[id].is_placeholder()
      and @nodes[id].level < @nodes[member].level
      and agree(hierarchy, @nodes[id].source, member, @nodes[id].level)
  }

  claim if hierarchy.is_plainly_linked(hierarchy.members[member]) {
    result.nearest == hierarchy.members[member].parents.first()
  }

  claim @lacks_nodes(member, if result.nearest is some(id) { @nodes[id].level + 1 } else { 0 })
  claim every level in 0..@nodes[member].level {
    (result.nearest is some(id) and level <= @nodes[id].level)
      or is_needed(hierarchy, member, level, result.missing.get(level) else [])
  }

  // Usually some node is made of just the member's parents, and no ancestors have to be read.
  entry = @ancestry.hierarchy.members[member]
  parents = in_order(entry.parents)
  if @node_made_of(parents) is some(node) {
    proof parents_make_the_nearest_node(hierarchy, @nodes[node], member, parents)
    proof nothing_suits_a_gap(self, member, @nodes[node].level + 1)
    return Route { nearest: node }
  }

  ancestors = @ancestry.ancestors(member, edit @merger)
  var missing = Map<Size, List<Size>>()
  for level in reverse 0..entry.level {
    invariant @lacks_nodes(member, level)
    invariant every done, _ in missing { done >= level }
    invariant every done in level..entry.level {
      is_needed(hierarchy, member, done, missing.get(done) else [])
    }

    parts = @ancestry.most_specific(proof_only(member), ancestors, level)
    prove reaches(hierarchy, member, level) == any part in parts { @nodes[part].level == level }
    if parts.any(part => @nodes[part].level == level) {
      prove every node in @nodes {
        node.is_placeholder()
          or suits(hierarchy, node, member, level)
            == are_most_specific(hierarchy, node.source, node.level, parts)
      } by {
        if not node.is_placeholder() {
          parts_decide_what_suits(hierarchy, node, member, level, parts)
        }
      }

      if @node_made_of(parts) is some(node) { return Route { nearest: node, missing } }
      missing[level] = parts
    }
  }

  Route { nearest: none, missing }
}

// Returns the node that has just these parts, leaving out placeholders.
fn Draft.node_made_of(self, parts: [Size]) -> Size? {
  proved require is_ascending(parts)
    and every part in parts { part < @ancestry.hierarchy.members.size }
  claim if parts is [only] { result == only }
  claim if result is some(id) {
    id < @nodes.size
      and not @nodes[id].is_placeholder()
      and are_most_specific(@ancestry.hierarchy, @nodes[id].source, @nodes[id].level, parts)
  }

  claim if result is none {
    every node in @nodes {
      node.is_placeholder()
        or not are_most_specific(@ancestry.hierarchy, node.source, node.level, parts)
    }
  }

  proof parts_find_their_node(self, parts)
  if parts is [only] { only } else { @node_by_parts.get(parts) }
}

// Adds the node that stands for a member's ancestors at `level`, and returns it.
fn Draft.add_above(edit self, member: Size, level: Size, parent: Size?, parts: [Size]) -> Size {
  proved require member < @ancestry.hierarchy.members.size
  proved require level < @nodes[member].level and @can_continue(member, level, parent)
  proved require @lacks_nodes(member, level)
    and is_needed(@ancestry.hierarchy, member, level, parts)
  claim @extends(old self) and @can_continue(member, level + 1, result)
  claim @lacks_nodes(member, level + 1)
  claim result == old @nodes.size and @nodes.size == result + 1
  claim @nodes[result].source == member and @nodes[result].parent == parent
  claim @nodes[result].kind is not :filler

  added = @nodes.size
  if parts.is_empty() {
    @nodes.push(Node { kind: :gap, level, parent, source: member })
  } else {
    prove not @node_by_parts.has(parts) by {
      if @node_by_parts.get(parts) is some(id) {
        parts_decide_what_suits(@ancestry.hierarchy, @nodes[id], member, level, parts)
      }
    }

    @nodes.push(Node { kind: :combined, level, parent, source: member })
    @node_by_parts[parts] = added
  }

  added
}

// Continues a member down to the lowest level, and returns the node that it ends at.
pub fn Draft.extend_down(edit self, member: Size) -> Size {
  proved require member < @ancestry.hierarchy.members.size
  proved require @is_complete()
  claim @extends(old self) and @is_complete()
  claim @is_leaf_of(member, result) and leads_down(@ancestry.hierarchy, @nodes, member)
  claim @nodes.size == old @nodes.size + @ancestry.hierarchy.levels.size - 1 - @nodes[member].level
  claim @has_fillers_from(old @nodes.size, member)

  var last = member
  for level in @nodes[member].level + 1..@ancestry.hierarchy.levels.size {
    invariant @can_continue(member, level, last) and @nodes[last].source == member
    invariant @nodes.size == old @nodes.size + level - 1 - @nodes[member].level
    invariant @has_fillers_from(old @nodes.size, member)
    invariant if level == @nodes[member].level + 1 {
      last == member and @is_complete() and @nodes.size == old @nodes.size
    } else {
      last == @nodes.size - 1
        and @awaits_child(member)
        and @nodes.size > old @nodes.size
        and @nodes[old @nodes.size].parent == member
    }

    @nodes.push(Node { kind: :filler, level, parent: last, source: member })
    last = @nodes.size - 1
  }

  last
}

// The nodes from `first` on are the member's fillers, one to a level.
pub spec fn Draft.has_fillers_from(self, first: Size, member: Size) -> Bool {
  member < @nodes.size and every id in first..@nodes.size {
    @nodes[id].kind is :filler
      and @nodes[id].source == member
      and @nodes[id].level == @nodes[member].level + 1 + id - first
  }
}

pub spec fn Draft.is_leaf_of(self, member: Int, leaf: Size) -> Bool {
  leaf < @nodes.size
    and @nodes[leaf].source == member
    and @nodes[leaf].level + 1 == @ancestry.hierarchy.levels.size
    and @nodes[leaf].kind is :original | :filler
}

// Takes the draft apart. The index is no longer needed, so its keys become each node's parts.
pub fn Draft.finish(take self) -> (Ancestry, List<Node>, Map<Size, Parts>) {
  claim identical(result.0, old @ancestry) and result.1 == old @nodes
  claim have_parts(result.0.hierarchy, result.1, result.2)

  Draft { ancestry, nodes, node_by_parts, .. } = take self
  pairs = node_by_parts.into_list()
  spec all = pairs
  var parts_by_node = Map<Size, Parts>()
  parts_by_node.reserve(pairs.size)
  for at, (members, id) in take pairs {
    invariant every done, parts in parts_by_node {
      done < nodes.size and parts.are_of(ancestry.hierarchy, nodes[done])
    }

    invariant every i in 0..at { parts_by_node.has(all[i].1) }

    parts_by_node[id] = Parts(ancestry.hierarchy, nodes[id], members)
  }

  (ancestry, nodes, parts_by_node)
}
