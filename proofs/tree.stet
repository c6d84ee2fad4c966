// Lemmas about the nodes of a finished tree.

part of tree

// With just one part, it would stand for the same thing as that original member does.
proof fn a_combined_node_has_two_parts(tree: Tree, id: Size) {
  require id < tree.nodes.size, tree.nodes[id].kind is :combined

  spec hierarchy = tree.ancestry.hierarchy
  spec node = tree.nodes[id]
  claim any a: Size {
    is_part(hierarchy, node.source, node.level, a)
      and any b: Size { a != b and is_part(hierarchy, node.source, node.level, b) }
  }

  prove every part: Size {
    if is_in_lineage(hierarchy, node.source, node.level, part)
        and hierarchy.members[part].level == node.level {
      is_part(hierarchy, node.source, node.level, part) and any other: Size {
        other != part and is_part(hierarchy, node.source, node.level, other)
      }
    }
  } by {
    prove not agree(hierarchy, part, node.source, node.level)
    belonging_is_transitive(hierarchy, node.source, part)
    prove every other in 0..hierarchy.members.size {
      if is_in_lineage(hierarchy, node.source, node.level, other) {
        any lower: Size {
          is_part(hierarchy, node.source, node.level, lower) and belongs_to(hierarchy, lower, other)
        }
      }
    } by {
      parts_give_the_lineage(hierarchy, node.source, node.level, other)
    }
  }
}
