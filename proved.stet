// The rules that take several calls to state. Each holds for any Dimension, and `even_out` claims
// that a Dimension holds the input that it was made from.

import ./ragged { Dimension, Id, Member }

// A record has one member at each level, and each of those is inside the one above it.
pub proof fn a_path_has_one_member_at_each_level(dimension: Dimension, record: Size, level: Size) {
  require record < dimension.record_count(), level < dimension.levels().size

  spec id = dimension.member_of(record, level)
  claim dimension.path(record).size == dimension.levels().size
    and dimension.path(record)[level] == id
  claim dimension.level(id) == level
  claim if level == 0 {
    dimension.parent(id) is none
  } else {
    dimension.parent(id) == dimension.member_of(record, level - 1)
  }
}

// The result is regular, with or without records: no member skips a level, and no branch ends
// early.
pub proof fn the_result_is_regular(dimension: Dimension, id: Id) {
  require id.index < dimension.member_count()

  spec level = dimension.level(id)
  claim level < dimension.levels().size
  claim if dimension.parent(id) is some(parent) {
    parent.index < dimension.member_count() and dimension.level(parent) + 1 == level
  } else {
    level == 0
  }

  claim level + 1 == dimension.levels().size
    or any index in 0..dimension.member_count() { dimension.parent(Id { index }) == id }
}

// Each of the input's keys finds its member, at the level that it was given, and no other key finds
// anything.
pub proof fn members_are_found(
  dimension: Dimension,
  levels: [Text],
  members: [Member],
  records: [Text],
  key: Text,
) {
  require dimension.is_made_from(levels, members, records)
  claim (dimension.find(key) is none) == every member in members { member.key != key }
  claim every index, member in members {
    if member.key == key {
      dimension.find(key) == Id { index } and levels[dimension.level(Id { index })] == member.level
    }
  }
}

// In any hierarchy, regular or not, an original member keeps its key and its name.
pub proof fn members_keep_their_keys_and_names(
  dimension: Dimension,
  levels: [Text],
  members: [Member],
  records: [Text],
  id: Id,
) {
  require dimension.is_made_from(levels, members, records), id.index < members.size

  spec member = members[id.index]
  claim dimension.origin(id) == :original(member.key)
  claim dimension.stands_for(id) == [member.key]
  claim dimension.label(id) == (member.name else member.key)
}

// A record's path goes through the very member that it's against, and not a new one like it.
pub proof fn a_path_goes_through_its_member(
  dimension: Dimension,
  levels: [Text],
  members: [Member],
  records: [Text],
  record: Size,
) {
  require dimension.is_made_from(levels, members, records), record < records.size
  claim dimension.find(records[record]) is some(id)
    and dimension.member_of(record, dimension.level(id)) == id
}

// No ancestor is lost, and none is made up.
pub proof fn ancestors_are_recoverable(dimension: Dimension, record: Size, level: Size, key: Text) {
  require record < dimension.record_count(), level < dimension.levels().size
  claim dimension.stands_for(dimension.member_of(record, level)).has(key)
    == dimension.had_ancestor(record, level, key)
}

// A record goes through a placeholder exactly where it had no ancestor.
pub proof fn placeholders_are_marked(dimension: Dimension, record: Size, level: Size) {
  require record < dimension.record_count(), level < dimension.levels().size

  spec id = dimension.member_of(record, level)
  claim dimension.is_placeholder(id) == dimension.stands_for(id).is_empty()
}

// No two branches meet at a placeholder.
pub proof fn a_placeholder_has_one_child(dimension: Dimension, a: Id, b: Id, parent: Id) {
  require a.index < dimension.member_count(), b.index < dimension.member_count()
  require dimension.parent(a) == parent, dimension.parent(b) == parent
  claim if dimension.is_placeholder(parent) { a == b }
}

// Records only meet at the lowest level, in a placeholder or not, if they're against the same
// member.
pub proof fn the_lowest_level_mixes_nothing(dimension: Dimension, a: Size, b: Size) {
  require a < dimension.record_count(), b < dimension.record_count()

  spec lowest = dimension.levels().size - 1
  claim if dimension.member_of(a, lowest) == dimension.member_of(b, lowest) {
    dimension.recorded(a) == dimension.recorded(b)
  }
}

// Records that had an ancestor at some level share their member there exactly when they had the
// same ancestors from there up.
pub proof fn like_records_stay_together(dimension: Dimension, a: Size, b: Size, level: Size) {
  require a < dimension.record_count(),
    b < dimension.record_count(),
    level < dimension.levels().size
  require not dimension.is_placeholder(dimension.member_of(a, level))
  claim (dimension.member_of(a, level) == dimension.member_of(b, level))
    == dimension.had_same_ancestors(a, b, level)
}
