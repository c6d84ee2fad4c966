// Works out what each member belongs to, directly or not. A member's *lineage* is the member and
// all of its ancestors.

part proofs/ancestry

import ./hierarchy { Hierarchy }

// Following links upward from `member` can lead to `other`. A member belongs to itself.
pub spec fn belongs_to(hierarchy: Hierarchy, member: Int, other: Int) -> Bool {
  require 0 <= member < hierarchy.members.size
  decreases hierarchy.members[member].level
  claim if result and other != member {
    0 <= other < hierarchy.members.size
      and hierarchy.members[other].level < hierarchy.members[member].level
  }

  member == other
    or any parent in hierarchy.members[member].parents { belongs_to(hierarchy, parent, other) }
}

// `other` is in the part of a member's lineage that's at `level` or above it.
pub spec fn is_in_lineage(hierarchy: Hierarchy, member: Size, level: Int, other: Size) -> Bool {
  member < hierarchy.members.size
    and belongs_to(hierarchy, member, other)
    and hierarchy.members[other].level <= level
}

// `part` is in that part of the lineage, and nothing else there is under it.
pub spec fn is_most_specific(hierarchy: Hierarchy, member: Size, level: Int, part: Size) -> Bool {
  is_in_lineage(hierarchy, member, level, part) and every other: Size {
    if is_in_lineage(hierarchy, member, level, other) and belongs_to(hierarchy, other, part) {
      other == part
    }
  }
}

// The member lists this parent, and doesn't also reach it by way of another.
pub spec fn link_counts(hierarchy: Hierarchy, member: Size, parent: Size) -> Bool {
  member < hierarchy.members.size
    and hierarchy.members[member].parents.has(parent)
    and every other in hierarchy.members[member].parents {
      other == parent or not belongs_to(hierarchy, other, parent)
    }
}

// `direct` has each member's parents over the links that count, in ascending order.
pub spec fn are_direct(hierarchy: Hierarchy, direct: [List<Size>]) -> Bool {
  every member, parents in direct {
    is_ascending(parents) and every parent: Size {
      parents.has(parent) == link_counts(hierarchy, member, parent)
    }
  }
}

pub type Ancestry { pub readonly hierarchy: Hierarchy, lineages: List<List<Size>> }
  claim @lineages.size == @hierarchy.members.size
  claim every member, lineage in @lineages { is_lineage(@hierarchy, member, lineage) }

spec fn is_lineage(hierarchy: Hierarchy, member: Int, lineage: [Size]) -> Bool {
  0 <= member < hierarchy.members.size
    and is_ascending(lineage)
    and every other: Size { lineage.has(other) == belongs_to(hierarchy, member, other) }
}

pub spec fn is_ascending(members: [Size]) -> Bool {
  every j in 0..members.size {
    every i in 0..j { members[i] < members[j] }
  }
}

pub fn Ancestry.new(take hierarchy: Hierarchy) -> Ancestry {
  claim identical(result.hierarchy, old hierarchy)

  var lineages = List.filled(hierarchy.members.size, List<Size>())

  // Going down a level at a time means that a member's parents are always done before it.
  for level in 0..hierarchy.levels.size {
    for at, member in hierarchy.members {
      invariant every done, entry in hierarchy.members {
        if entry.level < level or (entry.level == level and done < at) {
          is_lineage(hierarchy, done, lineages[done])
        }
      }

      if member.level == level { lineages[at] = merge_lineages(at, member.parents, lineages) }
    }
  }

  Ancestry { hierarchy, lineages }
}

fn merge_lineages(member: Size, parents: [Size], lineages: [List<Size>]) -> List<Size> {
  proved require every parent in parents { parent < lineages.size }
  claim is_ascending(result)
  claim every other: Size {
    result.has(other) == (other == member or any parent in parents { lineages[parent].has(other) })
  }

  var merged: List<Size> = [member]
  for at, parent in parents {
    invariant every other: Size {
      merged.has(other) == (other == member or any i in 0..at { lineages[parents[i]].has(other) })
    }

    merged.extend(lineages[parent])
  }

  merged.sort()
  merged.dedup()
  merged
}

// Returns the part of a member's lineage that's at `level` or above it. The list is in ascending
// order, so two lists with the same members are equal.
pub fn Ancestry.down_to(self, member: Size, level: Size) -> List<Size> {
  proved require member < @hierarchy.members.size
  claim is_ascending(result)
  claim every other: Size {
    result.has(other)
      == (belongs_to(@hierarchy, member, other) and @hierarchy.members[other].level <= level)
  }

  @lineages[member].filter(other => @hierarchy.members[other].level <= level)
}

// Returns the part of a member's lineage that's at `level`.
pub fn Ancestry.at_level(self, member: Size, level: Size) -> List<Size> {
  proved require member < @hierarchy.members.size
  claim is_ascending(result)
  claim every other: Size {
    result.has(other)
      == (belongs_to(@hierarchy, member, other) and @hierarchy.members[other].level == level)
  }

  claim if level == @hierarchy.members[member].level { result == [member] }

  @lineages[member].filter(other => @hierarchy.members[other].level == level)
}

// Returns the shortest list that implies all of `down_to(member, level)`, by leaving out each
// member that's an ancestor of another.
pub fn Ancestry.most_specific(self, member: Size, level: Size) -> List<Size> {
  proved require member < @hierarchy.members.size
  claim is_ascending(result)
  claim every part: Size {
    result.has(part) == is_most_specific(@hierarchy, member, level, part)
  }

  lineage = @down_to(member, level)

  // Starting at the bottom means that only the members of the result have their ancestors read.
  ranked = lineage.map(other => (-@hierarchy.members[other].level, other))
  bottom_up = ranked.sorted().map(((_, other)) => other)
  var implied = Set<Size>()
  for at, other in bottom_up {
    invariant every above: Size {
      implied.has(above) == any i in 0..at {
        bottom_up[i] != above and belongs_to(@hierarchy, bottom_up[i], above)
      }
    }

    if implied.has(other) {
      prove every i in 0..at {
        if belongs_to(@hierarchy, bottom_up[i], other) {
          every above: Size {
            if belongs_to(@hierarchy, other, above) { belongs_to(@hierarchy, bottom_up[i], above) }
          }
        }
      } by {
        belonging_is_transitive(@hierarchy, bottom_up[i], other)
      }
    } else {
      implied.extend(@lineages[other].filter(above => above != other))
    }
  }

  lineage.filter(other => not implied.has(other))
}

// Returns each member's parents over the links that count, in ascending order. A parent that's
// listed twice is there once, and one that's an ancestor of another parent is left out.
pub fn Ancestry.direct_parents(self) -> List<List<Size>> {
  claim result.size == @hierarchy.members.size and are_direct(@hierarchy, result)

  // For each member, the latest one that was found to be under it by way of some other parent.
  var implied_for = List<Size?>.filled(@hierarchy.members.size, none)
  var direct = List<List<Size>>()
  for member, entry in @hierarchy.members {
    invariant direct.size == member and are_direct(@hierarchy, direct)
    invariant implied_for.size == @hierarchy.members.size
    invariant every mark in implied_for {
      if mark is some(earlier) { earlier < member }
    }

    var parents = entry.parents.sorted()
    parents.dedup()
    prove is_ascending(parents)
    prove every parent: Size { parents.has(parent) == entry.parents.has(parent) }
    if parents.size > 1 { @mark_ancestors(parents, member, edit implied_for) }
    prove every parent in parents {
      (implied_for[parent] != member) == link_counts(@hierarchy, member, parent)
    }

    counting = parents.filter(parent => implied_for[parent] != member)
    prove is_ascending(counting)
    prove every parent: Size {
      counting.has(parent) == link_counts(@hierarchy, member, parent)
    }

    direct.push(counting)
  }

  direct
}

// Puts `mark` on each member that's above one of `members`.
fn Ancestry.mark_ancestors(self, members: [Size], mark: Size, edit marks: [Size?]) {
  proved require marks.size == @hierarchy.members.size
  proved require every member in members { member < marks.size }
  claim every above, after in marks {
    after
      == if any member in members { member != above and belongs_to(@hierarchy, member, above) } {
        mark
      } else {
        (old marks)[above]
      }
  }

  for at, member in members {
    invariant every above, after in marks {
      after
        == if any i in 0..at {
          members[i] != above and belongs_to(@hierarchy, members[i], above)
        } {
          mark
        } else {
          (old marks)[above]
        }
    }

    spec before = marks
    for done, ancestor in @lineages[member] {
      invariant every above, after in marks {
        after
          == if above != member and @lineages[member][..done].has(above) {
            mark
          } else {
            before[above]
          }
      }

      if ancestor != member { marks[ancestor] = mark }
    }
  }
}
