// Compares two hierarchies that have the same members and links, in any order. A member's *twin* is
// the one that has its key in the other hierarchy.

import ../claims/lineage { belongs_to, is_in_lineage }
import ../hierarchy { Hierarchy }
import ../node { has_part, is_part, next_reached, reaches }

pub spec fn twin(first: Hierarchy, second: Hierarchy, member: Int) -> Size {
  require 0 <= member < first.members.size

  second.find(first.members[member].key) else second.members.size
}

// Each member of `first` has a twin at the same level, which has all of its links.
pub spec fn is_within(first: Hierarchy, second: Hierarchy) -> Bool {
  every member, entry in first.members {
    other = twin(first, second, member)
    other < second.members.size
      and second.members[other].level == entry.level
      and every parent in entry.parents {
        second.members[other].parents.has(twin(first, second, parent))
      }
  }
}

pub spec fn are_alike(first: Hierarchy, second: Hierarchy) -> Bool {
  first.levels.size == second.levels.size and is_within(first, second) and is_within(second, first)
}

proof fn ancestors_carry_over(first: Hierarchy, second: Hierarchy, member: Size, other: Size) {
  require is_within(first, second), member < first.members.size, belongs_to(first, member, other)
  decreases first.members[member].level
  claim belongs_to(second, twin(first, second, member), twin(first, second, other))

  parents = first.members[member].parents
  if parents.first_where(parent => belongs_to(first, parent, other)) is some(parent) {
    ancestors_carry_over(first, second, parent, other)
  }
}

pub proof fn twins_have_the_same_ancestors(
  first: Hierarchy,
  second: Hierarchy,
  member: Size,
  other: Size,
) {
  require are_alike(first, second), member < first.members.size, other < first.members.size

  spec member_twin = twin(first, second, member)
  spec other_twin = twin(first, second, other)
  claim belongs_to(first, member, other) == belongs_to(second, member_twin, other_twin)

  if belongs_to(first, member, other) { ancestors_carry_over(first, second, member, other) }

  // The same goes the other way, since a member is its twin's twin.
  if belongs_to(second, member_twin, other_twin) {
    ancestors_carry_over(second, first, member_twin, other_twin)
  }
}

proof fn reaching_carries_over(first: Hierarchy, second: Hierarchy, member: Size, level: Int) {
  require is_within(first, second), reaches(first, member, level)
  claim reaches(second, twin(first, second, member), level)

  prove every other: Size {
    if belongs_to(first, member, other) {
      belongs_to(second, twin(first, second, member), twin(first, second, other))
    }
  } by {
    ancestors_carry_over(first, second, member, other)
  }
}

pub proof fn twins_skip_the_same_levels(
  first: Hierarchy,
  second: Hierarchy,
  member: Size,
  level: Int,
) {
  require are_alike(first, second), member < first.members.size
  decreases first.members[member].level - level

  spec other = twin(first, second, member)
  claim next_reached(first, member, level) == next_reached(second, other, level)

  if reaches(first, member, level) { reaching_carries_over(first, second, member, level) }

  // The same goes the other way.
  if reaches(second, other, level) { reaching_carries_over(second, first, other, level) }
  if level < first.members[member].level {
    twins_skip_the_same_levels(first, second, member, level + 1)
  }
}

proof fn parts_carry_over(
  first: Hierarchy,
  second: Hierarchy,
  member: Size,
  level: Int,
  part: Size,
) {
  require are_alike(first, second), is_part(first, member, level, part)

  spec member_twin = twin(first, second, member)
  spec part_twin = twin(first, second, part)
  claim is_part(second, member_twin, level, part_twin)

  twins_skip_the_same_levels(first, second, member, level)
  ancestors_carry_over(first, second, member, part)
  deciding = next_reached(first, member, level)
  prove every other: Size {
    if is_in_lineage(second, member_twin, deciding, other)
        and belongs_to(second, other, part_twin) {
      other == part_twin
    }
  } by {
    ancestors_carry_over(second, first, member_twin, other)
    ancestors_carry_over(second, first, other, part_twin)
  }
}

pub proof fn twins_have_the_same_parts(
  first: Hierarchy,
  second: Hierarchy,
  member: Size,
  level: Int,
) {
  require are_alike(first, second), member < first.members.size

  spec other = twin(first, second, member)
  claim every key: Text {
    has_part(first, member, level, key) == has_part(second, other, level, key)
  } by {
    if first.find(key) is some(part) and is_part(first, member, level, part) {
      parts_carry_over(first, second, member, level, part)
    }

    if second.find(key) is some(part) and is_part(second, other, level, part) {
      parts_carry_over(second, first, other, level, part)
    }
  }
}
