// Lemmas about the nodes of a finished tree.

part of tree

import ./belonging { belonging_is_transitive }
import ../claims/lineage { is_in_lineage }
import ../node { first_child, parts_give_the_lineage, reaches, should_meet }

pub proof fn above_goes_by_parents(tree: Tree, last: Size, level: Int) {
  require last < tree.nodes.size, 1 <= level <= tree.nodes[last].level
  decreases tree.nodes[last].level
  claim tree.nodes[tree.above(last, level)].parent == tree.above(last, level - 1)

  if tree.nodes[last].level > level and tree.nodes[last].parent is some(parent) {
    above_goes_by_parents(tree, parent, level)
  }
}

// With just one part, it would stand for the same thing as that original member does.
proof fn a_combined_node_has_two_parts(tree: Tree, id: Size) {
  require id < tree.nodes.size, tree.nodes[id].kind is :combined

  spec hierarchy = tree.ancestry.hierarchy
  spec node = tree.nodes[id]
  claim any a: Size {
    is_part(hierarchy, node.source, node.level, a)
      and any b: Size { a != b and is_part(hierarchy, node.source, node.level, b) }
  }

  prove every part: Size {
    if is_in_lineage(hierarchy, node.source, node.level, part)
        and hierarchy.members[part].level == node.level {
      is_part(hierarchy, node.source, node.level, part) and any other: Size {
        other != part and is_part(hierarchy, node.source, node.level, other)
      }
    }
  } by {
    prove not agree(hierarchy, part, node.source, node.level)
    belonging_is_transitive(hierarchy, node.source, part)
    prove every other in 0..hierarchy.members.size {
      if is_in_lineage(hierarchy, node.source, node.level, other) {
        any lower: Size {
          is_part(hierarchy, node.source, node.level, lower) and belongs_to(hierarchy, lower, other)
        }
      }
    } by {
      parts_give_the_lineage(hierarchy, node.source, node.level, other)
    }
  }
}

// Where two members' paths should meet, there's just one node for both.
pub proof fn paths_meet_in_one_node(tree: Tree, a: Size, b: Size) {
  require a < tree.nodes.size, b < tree.nodes.size, tree.nodes[a].level == tree.nodes[b].level
  require should_meet(
    tree.ancestry.hierarchy,
    tree.nodes[a].source,
    tree.nodes[b].source,
    tree.nodes[a].level,
  )
  decreases tree.ancestry.hierarchy.levels.size - tree.nodes[a].level
  claim a == b

  hierarchy = tree.ancestry.hierarchy
  if tree.nodes[a].kind is :gap {
    paths_meet_in_one_node(
      tree,
      first_child(hierarchy, a, tree.nodes[a]),
      first_child(hierarchy, b, tree.nodes[b]),
    )
  } else if tree.nodes[a].kind is :filler {
    // Both continue the same member, which has just one filler at each level.
    prove tree.nodes[b].kind is :filler
    prove belongs_to(hierarchy, tree.nodes[a].source, tree.nodes[a].source)
    prove belongs_to(hierarchy, tree.nodes[b].source, tree.nodes[b].source)
    prove tree.nodes[a].source == tree.nodes[b].source
  } else {
    prove not tree.nodes[b].is_placeholder()
  }
}

// Each node on a path is the one that the path's own member should go through.
pub proof fn a_path_suits_its_member(tree: Tree, last: Size, level: Int) {
  require last < tree.nodes.size, 0 <= level <= tree.nodes[last].level
  decreases tree.nodes[last].level - level

  spec node = tree.nodes[tree.above(last, level)]
  claim should_meet(tree.ancestry.hierarchy, node.source, tree.nodes[last].source, level)

  if level < tree.nodes[last].level and node.is_placeholder() {
    above_goes_by_parents(tree, last, level + 1)
    a_path_suits_its_member(tree, last, level + 1)
  }
}

// A member with no other children is continued by a filler at each level below it.
pub proof fn an_early_end_is_filled(tree: Tree, member: Size, level: Int) {
  spec hierarchy = tree.ancestry.hierarchy

  require member < hierarchy.members.size, ends_early(tree.nodes, member)
  require hierarchy.members[member].level < level < hierarchy.levels.size
  decreases level

  claim any node in tree.nodes {
    node.kind is :filler and node.source == member and node.level == level
  }

  if level > hierarchy.members[member].level + 1 { an_early_end_is_filled(tree, member, level - 1) }
}
