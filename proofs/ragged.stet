// Lemmas that claims/even_out_rules.stet uses, which need to see inside a Dimension.

part of ragged

import ../node {
  ends_early, is_part, keys_decide_meeting, meeting_goes_upward, parts_give_the_lineage,
  should_meet,
}
import ../tree { a_path_suits_its_member, an_early_end_is_filled, paths_meet_in_one_node }
import ./twins {
  twin, twins_have_the_same_ancestors, twins_have_the_same_parts, twins_skip_the_same_levels,
}

internal proof fn parts_say_what_holds_a_member(dimension: Dimension, id: Id, key: Text) {
  require id.index < dimension.member_count(), dimension.level_of(key) <= dimension.level(id)
  claim dimension.is_inside(id, key) == any part: Text {
    dimension.is_made_of(id, part) and dimension.was_under(part, key)
  }

  given = dimension.tree.ancestry.hierarchy
  node = dimension.tree.nodes[id.index]
  if given.find(key) is some(member) {
    parts_give_the_lineage(given, node.source, node.level, member)
    prove every at, part in given.members {
      dimension.is_made_of(id, part.key) == is_part(given, node.source, node.level, at)
    }
  }
}

internal proof fn parts_tell_members_apart(dimension: Dimension, a: Id, b: Id) {
  require dimension.matches(a, dimension, b)
  claim a == b

  given = dimension.tree.ancestry.hierarchy
  first = dimension.tree.nodes[a.index]
  second = dimension.tree.nodes[b.index]
  keys_decide_meeting(given, first.source, second.source, first.level)
  paths_meet_in_one_node(dimension.tree, a.index, b.index)
}

spec fn Dimension.source(self, id: Id) -> Size {
  require id.index < @tree.nodes.size

  @tree.nodes[id.index].source
}

// If the members that two paths were made for should meet at some level, the paths match there.
proof fn paths_match(first: Dimension, a: Id, second: Dimension, b: Id, level: Size) {
  require first.is_like(second), a.index < first.member_count(), b.index < second.member_count()
  require level <= first.level(a), level <= second.level(b)

  spec one = first.tree.ancestry.hierarchy
  spec other = second.tree.ancestry.hierarchy

  require should_meet(other, twin(one, other, first.source(a)), second.source(b), level)

  spec above_a = Id { index: first.tree.above(a.index, level) }
  spec above_b = Id { index: second.tree.above(b.index, level) }
  claim first.matches(above_a, second, above_b)

  // The same keys explain each of these in turn: `above_a`, a's member, its twin, b's member and
  // `above_b`.
  a_path_suits_its_member(first.tree, a.index, level)
  a_path_suits_its_member(second.tree, b.index, level)
  keys_decide_meeting(one, first.source(above_a), first.source(a), level)
  twins_have_the_same_parts(one, other, first.source(a), level)
  keys_decide_meeting(other, twin(one, other, first.source(a)), second.source(b), level)
  keys_decide_meeting(other, second.source(above_b), second.source(b), level)
}

internal proof fn records_match(
  first: Dimension,
  a: Size,
  second: Dimension,
  b: Size,
  level: Size,
) {
  require first.is_like(second), a < first.record_count(), b < second.record_count()
  require level < first.levels().size, first.recorded_key(a) == second.recorded_key(b)
  claim first.matches(Id { index: first.holder(a, level) }, second, Id {
    index: second.holder(b, level),
  })

  paths_match(
    first,
    Id { index: first.tree.leaves[a] },
    second,
    Id { index: second.tree.leaves[b] },
    level,
  )
}

// This takes a question about two runs back to one about the second run's hierarchy.
proof fn matching_is_meeting(first: Dimension, a: Id, second: Dimension, b: Id) {
  require first.is_like(second), a.index < first.member_count(), b.index < second.member_count()
  require first.level(a) == second.level(b)

  spec given = second.tree.ancestry.hierarchy
  spec source = twin(first.tree.ancestry.hierarchy, given, first.source(a))
  claim first.matches(a, second, b) == should_meet(given, source, second.source(b), first.level(a))

  twins_have_the_same_parts(first.tree.ancestry.hierarchy, given, first.source(a), first.level(a))
  keys_decide_meeting(given, source, second.source(b), first.level(a))
}

// Matching members are of one kind, are inside the same originals, and have matching parents.
internal proof fn matches_are_alike(first: Dimension, a: Id, second: Dimension, b: Id) {
  require first.is_like(second), first.matches(a, second, b)

  spec one = first.tree.ancestry.hierarchy
  spec other = second.tree.ancestry.hierarchy
  spec level = first.level(a)
  spec source = twin(one, other, first.source(a))
  claim first.tree.nodes[a.index].kind == second.tree.nodes[b.index].kind
  claim every key: Text {
    first.level_of(key) == second.level_of(key)
      and if first.level_of(key) <= level { first.is_inside(a, key) == second.is_inside(b, key) }
  } by {
    if one.find(key) is some(member) {
      twins_have_the_same_ancestors(one, other, first.source(a), member)
    }
  }

  claim if first.parent(a) is some(above_a) {
    second.parent(b) is some(above_b) and first.matches(above_a, second, above_b)
  }

  matching_is_meeting(first, a, second, b)
  twins_skip_the_same_levels(one, other, first.source(a), level)
  if a.index < one.members.size { an_original_matches_its_twin(first, a, second, b) }
  if b.index < other.members.size { an_original_matches_its_twin(second, b, first, a) }
  if level > 0 {
    meeting_goes_upward(other, source, second.source(b), level)
    paths_match(first, a, second, b, level - 1)
    above_goes_by_parents(first.tree, a.index, level)
    above_goes_by_parents(second.tree, b.index, level)
  }
}

proof fn an_original_matches_its_twin(first: Dimension, a: Id, second: Dimension, b: Id) {
  require first.is_like(second), first.matches(a, second, b)

  spec one = first.tree.ancestry.hierarchy

  require a.index < one.members.size

  claim b.index == twin(one, second.tree.ancestry.hierarchy, a.index)

  matching_is_meeting(first, a, second, b)
  paths_meet_in_one_node(second.tree, twin(one, second.tree.ancestry.hierarchy, a.index), b.index)
}

// A member has a match if the other run has a node for its twin, at its level or below.
proof fn has_match_above(first: Dimension, a: Id, second: Dimension, below: Size) {
  require first.is_like(second), a.index < first.member_count(), below < second.member_count()

  spec node = second.tree.nodes[below]

  require node.level >= first.level(a)
  require node.source
    == twin(first.tree.ancestry.hierarchy, second.tree.ancestry.hierarchy, first.source(a))

  claim first.has_match(a, second)

  paths_match(first, a, second, Id { index: below }, first.level(a))
}

// A twin can't have a child that the member lacks, other than a filler.
proof fn twins_end_together(first: Dimension, member: Size, second: Dimension) {
  spec one = first.tree.ancestry.hierarchy
  spec other = second.tree.ancestry.hierarchy

  require first.is_like(second), member < one.members.size, ends_early(first.tree.nodes, member)

  spec parent = twin(one, other, member)
  claim ends_early(second.tree.nodes, parent)

  prove every index, child in second.tree.nodes {
    if child.kind is not :filler { child.parent != parent }
  } by {
    source = twin(other, one, child.source)
    matched = Id { index: first.tree.above(source, child.level) }
    paths_match(second, Id { index }, first, Id { index: source }, child.level)
    matches_are_alike(second, Id { index }, first, matched)
    if child.parent == parent and first.parent(matched) is some(above) {
      an_original_matches_its_twin(second, Id { index: parent }, first, above)
    }
  }
}

internal proof fn members_have_matches(first: Dimension, a: Id, second: Dimension) {
  require first.is_like(second), a.index < first.member_count()

  spec one = first.tree.ancestry.hierarchy
  spec node = first.tree.nodes[a.index]
  spec key = one.members[node.source].key
  claim first.has_match(a, second)
    or (node.kind is :filler and first.has_record(key) and not second.has_record(key))

  source = twin(one, second.tree.ancestry.hierarchy, node.source)
  if node.kind is not :filler {
    has_match_above(first, a, second, source)
  } else {
    prove every below, other in second.tree.nodes {
      if other.source == source and other.level >= node.level { first.has_match(a, second) }
    } by {
      has_match_above(first, a, second, below)
    }

    if ends_early(first.tree.nodes, node.source) {
      twins_end_together(first, node.source, second)
      an_early_end_is_filled(second.tree, source, node.level)
    }
  }
}
