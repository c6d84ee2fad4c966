// The rules of evening out that take several calls to state. Each holds for any Dimension, and
// `even_out` claims that a Dimension holds the input that it was made from.

part of proved

import ../ragged {
  Dimension, Id, Member, Origin, matches_are_alike, members_have_matches,
  parts_say_what_holds_a_member, parts_tell_members_apart, records_match,
}

// A record has one member at each level, and each of those is inside the one above it.
pub proof fn a_path_has_one_member_at_each_level(dimension: Dimension, record: Size, level: Size) {
  require record < dimension.record_count(), level < dimension.levels().size

  spec id = dimension.member_of(record, level)
  claim dimension.path(record).size == dimension.levels().size
    and dimension.path(record)[level] == id
  claim dimension.level(id) == level
  claim if level == 0 {
    dimension.parent(id) is none
  } else {
    dimension.parent(id) == dimension.member_of(record, level - 1)
  }
}

// The result is regular, with or without records: no member skips a level, and no branch ends
// early.
pub proof fn the_result_is_regular(dimension: Dimension, id: Id) {
  require id.index < dimension.member_count()

  spec level = dimension.level(id)
  claim level < dimension.levels().size
  claim if dimension.parent(id) is some(parent) {
    parent.index < dimension.member_count() and dimension.level(parent) + 1 == level
  } else {
    level == 0
  }

  claim level + 1 == dimension.levels().size
    or any index in 0..dimension.member_count() { dimension.parent(Id { index }) == id }
}

// Each of the input's keys finds its member, at the level that it was given, and no other key finds
// anything.
pub proof fn members_are_found(
  dimension: Dimension,
  levels: [Text],
  members: [Member],
  records: [Text],
  key: Text,
) {
  require dimension.is_made_from(levels, members, records)
  claim (dimension.find(key) is none) == every member in members { member.key != key }
  claim every index, member in members {
    if member.key == key {
      dimension.find(key) == Id { index } and levels[dimension.level(Id { index })] == member.level
    }
  }
}

// In any hierarchy, regular or not, an original member keeps its key and its name.
pub proof fn members_keep_their_keys_and_names(
  dimension: Dimension,
  levels: [Text],
  members: [Member],
  records: [Text],
  id: Id,
) {
  require dimension.is_made_from(levels, members, records), id.index < members.size

  spec member = members[id.index]
  claim dimension.origin(id) == :original(member.key)
  claim dimension.stands_for(id) == [member.key]
  claim dimension.label(id) == (member.name else member.key)
}

// A record's path goes through the very member that it's against, and not a new one like it.
pub proof fn a_path_goes_through_its_member(
  dimension: Dimension,
  levels: [Text],
  members: [Member],
  records: [Text],
  record: Size,
) {
  require dimension.is_made_from(levels, members, records), record < records.size
  claim dimension.find(records[record]) is some(id)
    and dimension.member_of(record, dimension.level(id)) == id
}

// No ancestor is lost, and none is made up.
pub proof fn ancestors_are_recoverable(dimension: Dimension, record: Size, level: Size, key: Text) {
  require record < dimension.record_count(), level < dimension.levels().size
  claim dimension.stands_for(dimension.member_of(record, level)).has(key)
    == dimension.had_ancestor(record, level, key)
}

// Any member, new or original, is under just what its parent stands for or is under.
pub proof fn ancestors_go_by_parents(dimension: Dimension, id: Id, key: Text) {
  require id.index < dimension.member_count()
  claim dimension.ancestors(id).has(key)
    == (dimension.parent(id) is some(parent)
      and (dimension.stands_for(parent).has(key) or dimension.ancestors(parent).has(key)))
}

// An origin says which kind of member it explains.
pub proof fn origins_are_marked(dimension: Dimension, id: Id, key: Text) {
  require id.index < dimension.member_count()
  claim (dimension.origin(id) == :original(key)) == (dimension.find(key) == id)
  claim dimension.is_placeholder(id) == (dimension.origin(id) is :gap_above(_) | :filler_below(_))
  claim dimension.is_placeholder(id) == dimension.stands_for(id).is_empty()
}

// What a member stands for and is under can be worked out from its origin and the input's links.
pub proof fn an_origin_explains_its_member(dimension: Dimension, id: Id, key: Text) {
  require id.index < dimension.member_count()

  spec is_implied = any part in dimension.origin(id).keys() { dimension.was_under(part, key) }
  claim dimension.stands_for(id).has(key)
    == (is_implied and dimension.level_of(key) == dimension.level(id))
  claim dimension.ancestors(id).has(key)
    == (is_implied and dimension.level_of(key) < dimension.level(id))

  if dimension.level_of(key) <= dimension.level(id) {
    parts_say_what_holds_a_member(dimension, id, key)
  }
}

// An origin lists no key that another of its keys implies.
pub proof fn an_origin_has_no_needless_key(dimension: Dimension, id: Id, a: Text, b: Text) {
  require id.index < dimension.member_count()
  require dimension.origin(id).keys().has(a), dimension.origin(id).keys().has(b)
  claim dimension.was_under(a, b) == (a == b)
}

// A gap lists the keys of the member that it leads down to, and a filler lists the key of the one
// that it continues.
pub proof fn a_placeholder_names_its_member(
  dimension: Dimension,
  child: Id,
  parent: Id,
  key: Text,
) {
  require child.index < dimension.member_count(), dimension.parent(child) == parent

  spec above = dimension.origin(parent)
  spec below = dimension.origin(child)
  claim if above is :gap_above(keys) {
    keys.has(key) == below.keys().has(key) and below is not :filler_below(_)
  }

  claim if below == :filler_below(key) { above == :original(key) or above == below }
  claim if above == :filler_below(key) { below == above }
}

// A record goes through a placeholder exactly where it had no member or ancestor.
pub proof fn a_placeholder_means_no_ancestor(dimension: Dimension, record: Size, level: Size) {
  require record < dimension.record_count(), level < dimension.levels().size

  spec id = dimension.member_of(record, level)
  claim dimension.is_placeholder(id)
    == every key: Text { not dimension.had_ancestor(record, level, key) }

  if dimension.stands_for(id).first() is some(key) {
    ancestors_are_recoverable(dimension, record, level, key)
  }
}

// A filler only has a sibling if it's there to hold records, so none is needless.
pub proof fn no_filler_is_needless(
  dimension: Dimension,
  levels: [Text],
  members: [Member],
  records: [Text],
  filler: Id,
  other: Id,
) {
  require dimension.is_made_from(levels, members, records)
  require filler.index < dimension.member_count(), other.index < dimension.member_count()
  require dimension.parent(filler) == dimension.parent(other)
  claim if dimension.origin(filler) is :filler_below(key) { other == filler or records.has(key) }
}

// A combined member or a gap is only there to lead down to an original member, so none is needless.
pub proof fn no_combination_or_gap_is_needless(dimension: Dimension, id: Id) {
  require id.index < dimension.member_count()
  require dimension.origin(id) is :combined(_) | :gap_above(_)
  claim any index in 0..dimension.member_count() { dimension.parent(Id { index }) == id }
  claim every index in 0..dimension.member_count() {
    if dimension.parent(Id { index }) == id {
      dimension.origin(Id { index }) is not :filler_below(_)
    }
  }
}

// No two branches meet at a placeholder.
pub proof fn a_placeholder_has_one_child(dimension: Dimension, a: Id, b: Id, parent: Id) {
  require a.index < dimension.member_count(), b.index < dimension.member_count()
  require dimension.parent(a) == parent, dimension.parent(b) == parent
  claim if dimension.is_placeholder(parent) { a == b }
}

// Records only meet at the lowest level, in a placeholder or not, if they're against the same
// member.
pub proof fn the_lowest_level_mixes_nothing(dimension: Dimension, a: Size, b: Size) {
  require a < dimension.record_count(), b < dimension.record_count()

  spec lowest = dimension.levels().size - 1
  claim if dimension.member_of(a, lowest) == dimension.member_of(b, lowest) {
    dimension.recorded(a) == dimension.recorded(b)
  }
}

// Records that had an ancestor at some level share their member there exactly when they had the
// same ancestors from there up.
pub proof fn like_records_stay_together(dimension: Dimension, a: Size, b: Size, level: Size) {
  require a < dimension.record_count(),
    b < dimension.record_count(),
    level < dimension.levels().size
  require not dimension.is_placeholder(dimension.member_of(a, level))
  claim (dimension.member_of(a, level) == dimension.member_of(b, level))
    == dimension.had_same_ancestors(a, b, level)
}

// Two members match just when they're at the same level and their origins have the same keys, in
// any order.
pub proof fn matching_goes_by_origin(first: Dimension, a: Id, second: Dimension, b: Id) {
  require a.index < first.member_count(), b.index < second.member_count()
  claim if first.origin(a) returns one and second.origin(b) returns other {
    first.matches(a, second, b)
      == (first.level(a) == second.level(b)
        and every key: Text { one.keys().has(key) == other.keys().has(key) })
  }
}

// Within one run, a level and an origin's keys identify a member.
pub proof fn a_member_only_matches_itself(dimension: Dimension, a: Id, b: Id) {
  require dimension.matches(a, dimension, b)
  claim a == b

  parts_tell_members_apart(dimension, a, b)
}

// Each of these members is among the others too, at the same level and with all of its parents.
spec fn are_among(members: [Member], others: [Member]) -> Bool {
  every member in members {
    any other in others {
      other.key == member.key
        and other.level == member.level
        and every key in member.parents { other.parents.has(key) }
    }
  }
}

// The rules below apply to any two runs on the same levels, members and links, in whatever order.
pub proof fn the_order_of_members_is_ignored(
  levels: [Text],
  first: Dimension,
  first_members: [Member],
  first_records: [Text],
  second: Dimension,
  second_members: [Member],
  second_records: [Text],
) {
  require first.is_made_from(levels, first_members, first_records)
  require second.is_made_from(levels, second_members, second_records)
  require are_among(first_members, second_members), are_among(second_members, first_members)
  claim first.is_like(second)
}

// Records that are against the same key go through matching members.
pub proof fn paths_match_between_runs(
  first: Dimension,
  a: Size,
  second: Dimension,
  b: Size,
  level: Size,
) {
  require first.is_like(second), a < first.record_count(), b < second.record_count()
  require level < first.levels().size, first.recorded_key(a) == second.recorded_key(b)
  claim first.matches(first.member_of(a, level), second, second.member_of(b, level))

  records_match(first, a, second, b, level)
}

spec fn are_same_case(a: Origin, b: Origin) -> Bool {
  match a {
    :original(_) => b is :original(_)
    :combined(_) => b is :combined(_)
    :gap_above(_) => b is :gap_above(_)
    :filler_below(_) => b is :filler_below(_)
  }
}

// Members that match mean the same thing, and are in the same place.
pub proof fn matching_members_agree(first: Dimension, a: Id, second: Dimension, b: Id, key: Text) {
  require first.is_like(second), first.matches(a, second, b)
  claim are_same_case(first.origin(a), second.origin(b))
  claim first.stands_for(a).has(key) == second.stands_for(b).has(key)
  claim first.ancestors(a).has(key) == second.ancestors(b).has(key)
  claim if first.parent(a) is some(parent) {
    second.parent(b) is some(other) and first.matches(parent, second, other)
  }

  matches_are_alike(first, a, second, b)
}

// Every member has a match, unless it's a filler for records that only its own run has.
pub proof fn members_match_between_runs(first: Dimension, id: Id, second: Dimension) {
  require first.is_like(second), id.index < first.member_count()
  claim first.has_match(id, second)
    or (first.origin(id) is :filler_below(key)
      and first.has_record(key)
      and not second.has_record(key))

  members_have_matches(first, id, second)
}
