// Works out a member's ancestors, by merging the lists of its parents' ancestors.

part proofs/ancestry

import ./claims/lineage { are_most_specific, belongs_to, is_in_lineage, is_most_specific }
import ./hierarchy { Hierarchy }

// One of a member's ancestors, and the highest level at which its lineage has something under that.
pub data Ancestor { member: Size, implied_from: Size }

// The part of a member's lineage that's at `level` or above it has something that's under `other`.
spec fn is_implied(hierarchy: Hierarchy, member: Size, level: Int, other: Size) -> Bool {
  any lower: Size {
    is_in_lineage(hierarchy, member, level, lower)
      and lower != other
      and belongs_to(hierarchy, lower, other)
  }
}

// The list says that `other` is implied at `level`.
spec fn implies(ancestors: [Ancestor], level: Int, other: Size) -> Bool {
  any ancestor in ancestors { ancestor.member == other and ancestor.implied_from <= level }
}

// The list has each of the member's ancestors once, in ascending order.
pub spec fn are_ancestors(hierarchy: Hierarchy, member: Size, ancestors: [Ancestor]) -> Bool {
  member < hierarchy.members.size
    and (every j, ancestor in ancestors {
      ancestor.member < hierarchy.members.size
        and every i in 0..j { ancestors[i].member < ancestor.member }
    })
    and every other: Size {
      every level: Int {
        implies(ancestors, level, other) == is_implied(hierarchy, member, level, other)
      }
    }
}

// Only a parent's ancestors are kept. Most members have no children to inherit them.
pub type Ancestry { pub readonly hierarchy: Hierarchy, pub readonly kept: List<List<Ancestor>> }
  claim @kept.size == @hierarchy.members.size
  claim every member in @hierarchy.members {
    every parent in member.parents { are_ancestors(@hierarchy, parent, @kept[parent]) }
  }

// Room for merging lists of ancestors, with a place for each member. It's blank between merges.
pub type Scratch { pub readonly implied_from: List<Size?> }
  claim every level in @implied_from { level is none }

pub fn Scratch.new(hierarchy: Hierarchy) -> Scratch {
  claim result.implied_from.size == hierarchy.members.size

  Scratch { implied_from: List.filled(hierarchy.members.size, none) }
}

pub fn Ancestry.new(take hierarchy: Hierarchy) -> Ancestry {
  claim identical(result.hierarchy, old hierarchy)

  is_parent = mark_parents(hierarchy)
  var kept = List.filled(hierarchy.members.size, List<Ancestor>()), scratch = Scratch(hierarchy)

  // Going down a level at a time means that a member's parents are always done before it.
  for level in 0..hierarchy.levels.size {
    for at, member in hierarchy.members {
      invariant every done, entry in hierarchy.members {
        if is_parent[done] and (entry.level < level or (entry.level == level and done < at)) {
          are_ancestors(hierarchy, done, kept[done])
        }
      }

      if member.level == level and is_parent[at] { kept[at] = scratch.inherit(hierarchy, at, kept) }
    }
  }

  Ancestry { hierarchy, kept }
}

// Says for each member whether it has a child.
fn mark_parents(hierarchy: Hierarchy) -> List<Bool> {
  claim result.size == hierarchy.members.size
  claim every member in hierarchy.members {
    every parent in member.parents { result[parent] }
  }

  var is_parent = List.filled(hierarchy.members.size, false)
  for member in hierarchy.members {
    for parent in member.parents { is_parent[parent] = true }
  }

  is_parent
}

// Returns a member's ancestors, in ascending order.
pub fn Ancestry.ancestors(self, member: Size, edit scratch: Scratch) -> List<Ancestor> {
  proved require member < @hierarchy.members.size == scratch.implied_from.size
  claim are_ancestors(@hierarchy, member, result)
  claim scratch.implied_from.size == old scratch.implied_from.size

  scratch.inherit(@hierarchy, member, @kept)
}

// Works out a member's ancestors from those of its parents. Meeting one again takes no more room.
fn Scratch.inherit(
  edit self,
  hierarchy: Hierarchy,
  member: Size,
  kept: [List<Ancestor>],
) -> List<Ancestor> {
  proved require member < kept.size and hierarchy.members.size == kept.size == @implied_from.size
  proved require every parent in hierarchy.members[member].parents {
    are_ancestors(hierarchy, parent, kept[parent])
  }

  claim are_ancestors(hierarchy, member, result)
  claim @implied_from.size == old @implied_from.size

  entry = hierarchy.members[member]
  var found = List<Size>()
  for at, parent in entry.parents {
    invariant every other: Size {
      every level: Int {
        is_noted(@implied_from, level, other) == any i in 0..at {
          (entry.parents[i] == other and entry.level <= level)
            or is_implied(hierarchy, entry.parents[i], level, other)
        }
      }
    }

    note([Ancestor { member: parent, implied_from: entry.level }], edit found, edit @implied_from)
    note(kept[parent], edit found, edit @implied_from)
  }

  prove every other: Size {
    every level: Int {
      is_noted(@implied_from, level, other) == is_implied(hierarchy, member, level, other)
    }
  } by {
    implying_goes_by_parents(hierarchy, member, level, other)
  }

  collect(found, edit @implied_from)
}

// Keeps the highest level that each ancestor is implied from, and adds the new ones to `found`.
fn note(ancestors: [Ancestor], edit found: List<Size>, edit noted: [Size?]) {
  proved require are_noted(found, noted)
    and every ancestor in ancestors { ancestor.member < noted.size }
  claim are_noted(found, noted)
  claim every other: Size {
    every level: Int {
      is_noted(noted, level, other)
        == (is_noted(old noted, level, other) or implies(ancestors, level, other))
    }
  }

  for ancestor in ancestors {
    if noted[ancestor.member] is some(level) {
      if ancestor.implied_from < level { noted[ancestor.member] = ancestor.implied_from }
    } else {
      found.push(ancestor.member)
      noted[ancestor.member] = ancestor.implied_from
    }
  }
}

// Returns what was noted, in ascending order, and leaves it blank.
fn collect(take found: List<Size>, edit noted: [Size?]) -> List<Ancestor> {
  proved require are_noted(found, noted)
  claim every level in noted { level is none }
  claim every j, ancestor in result {
    ancestor.member < noted.size and every i in 0..j { result[i].member < ancestor.member }
  }

  claim every other: Size {
    every level: Int {
      implies(result, level, other) == is_noted(old noted, level, other)
    }
  }

  // The list is a few runs that are each in order, which this sort is quick to merge.
  found.sort_with((a, b) => a < b)
  ancestors = found.map(member => Ancestor { member, implied_from: noted[member] else never })
  for member in found { noted[member] = none }
  ancestors
}

// `found` has each member that something is noted for, once.
spec fn are_noted(found: [Size], noted: [Size?]) -> Bool {
  found.all_distinct(member => member) and every other: Size {
    found.has(other) == (other < noted.size and noted[other] is not none)
  }
}

spec fn is_noted(noted: [Size?], level: Int, other: Size) -> Bool {
  other < noted.size and noted[other] is some(from) and from <= level
}

// Returns the shortest list that implies all of a member's ancestors at `level` and above it.
pub fn Ancestry.most_specific(
  self,
  member: ProofOnly<Size>,
  ancestors: [Ancestor],
  level: Size,
) -> List<Size> {
  proved require are_ancestors(@hierarchy, member, ancestors)
    and level < @hierarchy.members[member].level
  claim are_most_specific(@hierarchy, member, level, result)

  proof ancestors_are_listed(@hierarchy, member, ancestors)
  var parts = List<Size>()
  for at, ancestor in ancestors {
    invariant every part: Size {
      parts.has(part)
        == (is_most_specific(@hierarchy, member, level, part)
          and any i in 0..at { ancestors[i].member == part })
    }

    if level < ancestor.implied_from and @hierarchy.members[ancestor.member].level <= level {
      parts.push(ancestor.member)
    }
  }

  parts
}
