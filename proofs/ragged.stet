// Lemmas that proved.stet uses, which need to see inside a Dimension.

part of ragged

internal proof fn parts_say_what_holds_a_member(dimension: Dimension, id: Id, key: Text) {
  require id.index < dimension.member_count(), dimension.level_of(key) <= dimension.level(id)
  claim dimension.is_inside(id, key) == any part: Text {
    dimension.is_made_of(id, part) and dimension.was_under(part, key)
  }

  given = dimension.tree.ancestry.hierarchy
  node = dimension.tree.nodes[id.index]
  if given.find(key) is some(member) {
    parts_give_the_lineage(given, node.source, node.level, member)
    prove every at, part in given.members {
      dimension.is_made_of(id, part.key) == is_part(given, node.source, node.level, at)
    }
  }
}

internal proof fn parts_tell_members_apart(dimension: Dimension, a: Id, b: Id) {
  require dimension.matches(a, dimension, b)
  claim a == b

  given = dimension.tree.ancestry.hierarchy
  first = dimension.tree.nodes[a.index]
  second = dimension.tree.nodes[b.index]
  prove every at, part in given.members {
    dimension.is_made_of(a, part.key) == is_part(given, first.source, first.level, at)
      and dimension.is_made_of(b, part.key) == is_part(given, second.source, second.level, at)
  }

  parts_decide_meeting(given, first.source, second.source, first.level)
  paths_meet_in_one_node(dimension.tree, a.index, b.index)
}
