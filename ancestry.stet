// Works out a member's ancestors, by merging the lists of its parents' ancestors.

part proofs/ancestry

import ./claims/lineage { are_most_specific, belongs_to, is_in_lineage, is_most_specific }
import ./hierarchy { Hierarchy }

// One of a member's ancestors. An ancestor is *implied* by anything that's under it, and so needn't
// be named beside that. `implied_from` is the highest level at which the member's lineage has such
// a thing. Say that Büsingen is in the province Baden, which is in Germany, and also directly in
// Switzerland, and that the levels are Country (0), Province (1) and City (2):
//
//     Ancestor      Its level   implied_from
//     Germany       0           1, by Baden
//     Switzerland   0           2, by Büsingen itself
//     Baden         1           2, by Büsingen itself
//
// A path's node is made of the ancestors from their own level until they're implied. So Büsingen's
// is Germany + Switzerland at level 0, and Baden + Switzerland at level 1. That takes one pass over
// the list, and no look at the links among the ancestors.
pub data Ancestor { member: Size, implied_from: Size }

// The part of a member's lineage that's at `level` or above it has something that's under `other`.
spec fn lineage_implies(hierarchy: Hierarchy, member: Size, level: Int, other: Size) -> Bool {
  any lower: Size {
    is_in_lineage(hierarchy, member, level, lower)
      and lower != other
      and belongs_to(hierarchy, lower, other)
  }
}

// The list says that `other` is implied at `level`.
spec fn list_implies(ancestors: [Ancestor], level: Int, other: Size) -> Bool {
  any ancestor in ancestors { ancestor.member == other and ancestor.implied_from <= level }
}

// The list has each of the member's ancestors once, in ascending order.
pub spec fn are_ancestors(hierarchy: Hierarchy, member: Size, ancestors: [Ancestor]) -> Bool {
  member < hierarchy.members.size
    and (every j, ancestor in ancestors {
      ancestor.member < hierarchy.members.size
        and every i in 0..j { ancestors[i].member < ancestor.member }
    })
    and every other: Size {
      every level: Int {
        list_implies(ancestors, level, other) == lineage_implies(hierarchy, member, level, other)
      }
    }
}

// A hierarchy, with the ancestors of each member that has children to inherit them. Most members
// have none, and their lists are left empty.
pub type Ancestry {
  pub readonly hierarchy: Hierarchy,
  pub readonly ancestor_lists: List<List<Ancestor>>,
}
  claim @ancestor_lists.size == @hierarchy.members.size
  claim every member in @hierarchy.members {
    every parent in member.parents { are_ancestors(@hierarchy, parent, @ancestor_lists[parent]) }
  }

// Merges lists of ancestors in a table, which has each one's `implied_from` so far. The table has a
// place for every member, so the first merge makes it, and each one leaves it blank for the next.
pub type Merger { table: List<Size?> }
  claim every level in @table { level is none }

pub fn Merger.new() -> Merger { Merger { table: [] } }

pub fn Ancestry.new(take hierarchy: Hierarchy) -> Ancestry {
  claim identical(result.hierarchy, old hierarchy)

  is_parent = mark_parents(hierarchy)
  var ancestor_lists = List.filled(hierarchy.members.size, List<Ancestor>()), merger = Merger()

  // Going down a level at a time means that a member's parents are always done before it.
  for level in 0..hierarchy.levels.size {
    for at, member in hierarchy.members {
      invariant every done, entry in hierarchy.members {
        if is_parent[done] and (entry.level < level or (entry.level == level and done < at)) {
          are_ancestors(hierarchy, done, ancestor_lists[done])
        }
      }

      if member.level == level and is_parent[at] {
        ancestor_lists[at] = merger.merge_parents(hierarchy, at, ancestor_lists)
      }
    }
  }

  Ancestry { hierarchy, ancestor_lists }
}

// Says for each member whether it has a child.
fn mark_parents(hierarchy: Hierarchy) -> List<Bool> {
  claim result.size == hierarchy.members.size
  claim every member in hierarchy.members {
    every parent in member.parents { result[parent] }
  }

  var is_parent = List.filled(hierarchy.members.size, false)
  for member in hierarchy.members {
    for parent in member.parents { is_parent[parent] = true }
  }

  is_parent
}

// Returns a member's ancestors, in ascending order.
pub fn Ancestry.ancestors(self, member: Size, edit merger: Merger) -> List<Ancestor> {
  proved require member < @hierarchy.members.size
  claim are_ancestors(@hierarchy, member, result)

  merger.merge_parents(@hierarchy, member, @ancestor_lists)
}

// Works out a member's ancestors from those of its parents. Meeting one again takes no more room.
fn Merger.merge_parents(
  edit self,
  hierarchy: Hierarchy,
  member: Size,
  ancestor_lists: [List<Ancestor>],
) -> List<Ancestor> {
  proved require member < ancestor_lists.size == hierarchy.members.size
  proved require every parent in hierarchy.members[member].parents {
    are_ancestors(hierarchy, parent, ancestor_lists[parent])
  }

  claim are_ancestors(hierarchy, member, result)

  if @table.size != hierarchy.members.size { @table = List.filled(hierarchy.members.size, none) }
  entry = hierarchy.members[member]
  var found = List<Size>()
  for at, parent in entry.parents {
    invariant every other: Size {
      every level: Int {
        table_implies(@table, level, other) == any i in 0..at {
          (entry.parents[i] == other and entry.level <= level)
            or lineage_implies(hierarchy, entry.parents[i], level, other)
        }
      }
    }

    merge_into_table(
      [Ancestor { member: parent, implied_from: entry.level }],
      edit found,
      edit @table,
    )
    merge_into_table(ancestor_lists[parent], edit found, edit @table)
  }

  prove every other: Size {
    every level: Int {
      table_implies(@table, level, other) == lineage_implies(hierarchy, member, level, other)
    }
  } by {
    implying_goes_by_parents(hierarchy, member, level, other)
  }

  drain_table(found, edit @table)
}

// Keeps the highest level that each ancestor is implied from, and adds the new ones to `found`.
fn merge_into_table(ancestors: [Ancestor], edit found: List<Size>, edit table: [Size?]) {
  proved require are_in_table(found, table)
    and every ancestor in ancestors { ancestor.member < table.size }
  claim are_in_table(found, table)
  claim every other: Size {
    every level: Int {
      table_implies(table, level, other)
        == (table_implies(old table, level, other) or list_implies(ancestors, level, other))
    }
  }

  for ancestor in ancestors {
    if table[ancestor.member] is some(level) {
      if ancestor.implied_from < level { table[ancestor.member] = ancestor.implied_from }
    } else {
      found.push(ancestor.member)
      table[ancestor.member] = ancestor.implied_from
    }
  }
}

// Returns the ancestors that are in the table, in ascending order, and leaves it blank.
fn drain_table(take found: List<Size>, edit table: [Size?]) -> List<Ancestor> {
  proved require are_in_table(found, table)
  claim every level in table { level is none }
  claim every j, ancestor in result {
    ancestor.member < table.size and every i in 0..j { result[i].member < ancestor.member }
  }

  claim every other: Size {
    every level: Int {
      list_implies(result, level, other) == table_implies(old table, level, other)
    }
  }

  // The list is a few runs that are each in order, which this sort is quick to merge.
  found.sort_with((a, b) => a < b)
  ancestors = found.map(member => Ancestor { member, implied_from: table[member] else never })
  for member in found { table[member] = none }
  ancestors
}

// `found` has each member that's in the table, once.
spec fn are_in_table(found: [Size], table: [Size?]) -> Bool {
  found.all_distinct(member => member) and every other: Size {
    found.has(other) == (other < table.size and table[other] is not none)
  }
}

// The table says that `other` is implied at `level`.
spec fn table_implies(table: [Size?], level: Int, other: Size) -> Bool {
  other < table.size and table[other] is some(from) and from <= level
}

// Returns the shortest list that implies all of a member's ancestors at `level` and above it.
pub fn Ancestry.most_specific(
  self,
  member: ProofOnly<Size>,
  ancestors: [Ancestor],
  level: Size,
) -> List<Size> {
  proved require are_ancestors(@hierarchy, member, ancestors)
    and level < @hierarchy.members[member].level
  claim are_most_specific(@hierarchy, member, level, result)

  proof ancestors_are_listed(@hierarchy, member, ancestors)
  var parts = List<Size>()
  for at, ancestor in ancestors {
    invariant every part: Size {
      parts.has(part)
        == (is_most_specific(@hierarchy, member, level, part)
          and any i in 0..at { ancestors[i].member == part })
    }

    if level < ancestor.implied_from and @hierarchy.members[ancestor.member].level <= level {
      parts.push(ancestor.member)
    }
  }

  parts
}
