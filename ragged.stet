// Reshapes a category hierarchy with skipped levels, early endings and multiple parents into
// regular levels whose totals add up. Start with `even_out`. The terms that the claims here use are
// defined in claims/vocabulary.stet.

pub module

must only panic explicitly
must terminate

part claims/vocabulary, proofs/ragged

import ./claims/lineage { belongs_to }
import ./flow { Flow }
import ./hierarchy { Hierarchy, is_ascending, is_well_formed }
import ./report { report_on }
import ./tree { Tree, above_goes_by_parents }
import ./weights { are_valid, weigh_links }

pub type Member = hierarchy.Member
pub type Problem = hierarchy.Problem
pub type Weight = weights.Weight
pub type WeightProblem = weights.WeightProblem
pub type SplitReport = report.SplitReport
pub type Row = report.Row
pub type RowKind = report.RowKind
pub type Share = report.Share

// Identifies a member of one Dimension. An original member's index is its position in the input,
// and the new members follow those.
pub data Id { index: Size }

// Explains a member by the keys of the original members that it was made from.
pub type Origin =
  | original(Text)
  // Holds what belongs to all of these at once. One may be at a higher level, as for a city that's
  // in a province and also directly in some other country.
  | combined(List<Text>)
  // A placeholder for a level that this member skips. Several keys mean a combined member.
  | gap_above(List<Text>)
  // A placeholder that continues this member downward, because it has records or has no children.
  | filler_below(Text)

// A regular hierarchy, with each record's place in it. Levels are numbered from 0 at the top, and
// records by their position in the input.
pub type Dimension { tree: Tree }

// Makes a hierarchy regular. `levels` has the levels' names from the top down, `members` may be in
// any order, and `records` has the key of the member that each record is against, at any level.
pub fn even_out(levels: [Text], members: [Member], records: [Text]) -> Dimension fails Problem {
  claim never panics
  claim succeeds
    == (is_well_formed(levels, members) and every key in records {
      any member in members { member.key == key }
    })

  claim if succeeds { result.is_made_from(levels, members, records) }
  claim if succeeds {
    result.levels() == levels and result.record_count() == records.size
  }

  // A refusal names something that's really wrong.
  claim if fails Problem(problem) {
    if problem is :unknown_member(record, key) {
      records.get(record) == key and every member in members { member.key != key }
    } else {
      problem.is_true_of(levels, members)
    }
  }

  // A hierarchy that's already regular gets no new members, and keeps its keys, names and links.
  claim if succeeds and result.was_regular() {
    result.member_count() == members.size and every at, member in members {
      id = Id { index: at }
      result.origin(id) == :original(member.key)
        and result.label(id) == (member.name else member.key)
        and levels[result.level(id)] == member.level
        and if result.parent(id) is some(parent) {
          member.parents is [key] and key == members[parent.index].key
        } else {
          member.parents.is_empty()
        }
    }
  }

  checked = Hierarchy(levels, members)
  var recorded = List<Size>()
  for record, key in records {
    invariant recorded.size == record
    invariant every at, member in recorded { checked.find(records[at]) == member }

    recorded.push(checked.find(key) else fail :unknown_member(record, key))
  }

  Dimension { tree: Tree(checked, recorded) }
}

// Returns the levels' names, from the top down.
pub fn Dimension.levels(self) -> [Text] { @tree.ancestry.hierarchy.levels }

// Counts the members, both original and new.
pub fn Dimension.member_count(self) -> Size { @tree.nodes.size }

pub fn Dimension.record_count(self) -> Size { @tree.leaves.size }

// Returns a record's member at each level, from the top down.
pub fn Dimension.path(self, record: Size) -> List<Id> {
  require record < @record_count()
  claim never panics
  claim result.size == @levels().size
  claim every level, id in result { id.index == @holder(record, level) }

  @tree.path_to(@tree.leaves[record]).map(index => Id { index })
}

// Returns a record's member at one level.
pub fn Dimension.member_of(self, record: Size, level: Size) -> Id {
  require record < @record_count(), level < @levels().size
  claim never panics
  claim result.index == @holder(record, level)
  claim if level > 0 { @parent(result) == Id { index: @holder(record, level - 1) } } by {
    above_goes_by_parents(@tree, @tree.leaves[record], level)
  }

  Id { index: @tree.climb(@tree.leaves[record], level) }
}

// Adds up the records' amounts for each member of a level, in the order of `members_at`. A member
// with no records has 0. The totals are wider than the amounts so that they can't overflow.
pub fn Dimension.totals(self, level: Size, amounts: [Int]) -> Map<Id, i128> {
  require level < @levels().size, amounts.size == @record_count()
  claim never panics

  // Every level has the same grand total.
  claim result.values().sum() == amounts.sum()

  // The level's members are all there, and each has the amounts of just its own records.
  claim every id: Id {
    result.has(id) == (id.index < @member_count() and @level(id) == level)
  }

  claim every id, total in result { total == @amount_of(id, level, amounts) }

  var totals = Map<Id, i128>()
  for id in @members_at(level) {
    invariant totals.values().sum() == 0 and every _, total in totals { total == 0 }

    totals[id] = 0
  }

  for record, amount in amounts {
    // The claims hold of the records so far, and no total has come near overflowing.
    invariant totals.values().sum() == amounts[..record].sum()
    invariant every _, total in totals { -(record << 63) <= total <= record << 63 }
    invariant every id: Id {
      totals.has(id) == (id.index < @member_count() and @level(id) == level)
    }

    invariant every id, total in totals { total == @amount_of(id, level, amounts[..record]) }

    totals.get_or_insert(@member_of(record, level), 0) += amount
  }

  totals
}

// Reports on the original members, given an amount for each record. Each member's total is split
// among its parents by their weights, or equally if it has none.
pub fn Dimension.split(self, amounts: [Int], weights: [Weight] = []) -> SplitReport
    fails WeightProblem {
  require amounts.size == @record_count()
  claim never panics
  claim succeeds == are_valid(@tree.ancestry.hierarchy, weights)
  claim if succeeds { @is_split_into(result, amounts, weights) }
  claim if succeeds { result.levels() == @levels() }
  claim if succeeds { result.grand_total() == amounts.sum() }

  // A refusal names something that's really wrong.
  claim if fails WeightProblem(problem) { problem.is_true_of(@tree.ancestry.hierarchy, weights) }

  links = weigh_links(@tree.ancestry, weights)
  records = @tree.leaves.map(leaf => @tree.nodes[leaf].source)
  report_on(Flow(@tree.ancestry.hierarchy, links, records, amounts))
}

// Returns the original member that has this key.
pub fn Dimension.find(self, key: Str) -> Id? {
  claim never panics
  spec given = @tree.ancestry.hierarchy
  claim every id: Id {
    (result == id) == (id.index < given.members.size and given.members[id.index].key == key)
  }

  Id { index: try @tree.ancestry.hierarchy.find(key) }
}

// Returns a level's original members in the order that they were given, and then its new ones.
pub fn Dimension.members_at(self, level: Size) -> List<Id> {
  require level < @levels().size
  claim never panics
  claim every id: Id {
    result.has(id) == (id.index < @member_count() and @level(id) == level)
  }

  claim every j in 0..result.size {
    every i in 0..j { result[i].index < result[j].index }
  }

  var members = List<Id>()
  for index, node in @tree.nodes {
    if node.level == level { members.push(Id { index }) }
  }

  members
}

pub fn Dimension.level(self, id: Id) -> Size {
  require id.index < @member_count()
  claim never panics

  @tree.nodes[id.index].level
}

// Returns a member's one parent, or none if it's at the top level.
pub fn Dimension.parent(self, id: Id) -> Id? {
  require id.index < @member_count()
  claim never panics

  Id { index: try @tree.nodes[id.index].parent }
}

pub fn Dimension.is_placeholder(self, id: Id) -> Bool {
  require id.index < @member_count()
  claim never panics
  claim result == @tree.nodes[id.index].is_placeholder()

  // Code can't call Node.is_placeholder, which is a spec function. slow/release.py says why.
  @tree.nodes[id.index].kind is :gap | :filler
}

pub fn Dimension.origin(self, id: Id) -> Origin {
  require id.index < @member_count()
  claim never panics
  claim every key: Text { result.keys().has(key) == @is_made_of(id, key) }
  claim @are_in_order(result.keys())
  claim if result is :combined(keys) { keys.size >= 2 }

  node = @tree.nodes[id.index]
  match node.kind {
    :original => :original(@entry(node.source).key)
    :combined => :combined(@keys(@tree.parts(id.index)))
    :gap => :gap_above(@keys(@tree.parts(id.index)))
    :filler => :filler_below(@entry(node.source).key)
  }
}

// Returns the keys of the original members that this one stands for at its own level, in the order
// that they were given. A placeholder has none.
pub fn Dimension.stands_for(self, id: Id) -> List<Text> {
  require id.index < @member_count()
  claim never panics
  claim every key: Text {
    result.has(key) == (@is_inside(id, key) and @level_of(key) == @level(id))
  }

  claim @are_in_order(result)

  @keys(@tree.stands_for(id.index))
}

// Returns the keys of the original members at higher levels that this one is under, directly or
// not, in the order that they were given.
pub fn Dimension.ancestors(self, id: Id) -> List<Text> {
  require id.index < @member_count()
  claim never panics

  claim every key: Text {
    result.has(key) == (@is_inside(id, key) and @level_of(key) < @level(id))
  }

  claim @are_in_order(result)

  // An original member has just the ancestors that it had in the input, whether or not it has
  // records.
  spec given = @tree.ancestry.hierarchy
  claim if id.index < given.members.size {
    every key: Text {
      result.has(key) == any at, member in given.members {
        member.key == key and at != id.index and belongs_to(given, id.index, at)
      }
    }
  }

  @keys(@tree.ancestors(id.index))
}

// Returns a name for people to read. Two members can have the same label, so group them by Id.
pub fn Dimension.label(self, id: Id) -> Text {
  require id.index < @member_count()
  claim never panics

  // An original member keeps its name.
  spec given = @tree.ancestry.hierarchy
  claim if id.index < given.members.size { result == given.members[id.index].name }

  node = @tree.nodes[id.index]
  names = @tree.parts(id.index).map(part => @entry(part).name).join(" + ")
  match node.kind {
    :original | :combined => names
    :gap => "(no {@levels()[node.level]}: {names})"
    :filler => "(unspecified {@levels()[node.level]}: {names})"
  }
}

fn Dimension.entry(self, member: Size) -> read hierarchy.Entry {
  require member < @tree.ancestry.hierarchy.members.size

  @tree.ancestry.hierarchy.members[member]
}

fn Dimension.keys(self, members: [Size]) -> List<Text> {
  proved require every member in members { member < @tree.ancestry.hierarchy.members.size }
  claim result.size == members.size
  claim if is_ascending(members) { @are_in_order(result) }
  claim every key: Text {
    result.has(key) == (@tree.ancestry.hierarchy.find(key) is some(member) and members.has(member))
  }

  members.map(member => @entry(member).key)
}
