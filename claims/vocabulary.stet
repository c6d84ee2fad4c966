// The terms in which the claims about a Dimension are stated. None of this runs.

part of ragged

import ../flow { are_added_up }
import ../node { agree, has_part }
import ../proofs/twins { are_alike }
import ../weights { are_weighed }

// The keys that an origin lists.
pub spec fn Origin.keys(self) -> [Text] {
  match self {
    :original(key) | :filler_below(key) => [key]
    :combined(keys) | :gap_above(keys) => keys
  }
}

// The position of the original member that a record is against.
pub spec fn Dimension.recorded(self, record: Size) -> Size {
  require record < @tree.leaves.size

  @tree.nodes[@tree.leaves[record]].source
}

// The key of the original member that a record is against.
pub spec fn Dimension.recorded_key(self, record: Size) -> Text {
  require record < @tree.leaves.size

  @tree.ancestry.hierarchy.members[@recorded(record)].key
}

// Some record is against the member that has this key.
pub spec fn Dimension.has_record(self, key: Str) -> Bool {
  any record in 0..@tree.leaves.size { @recorded_key(record) == key }
}

// The index of a record's member at `level`.
pub spec fn Dimension.holder(self, record: Int, level: Int) -> Size {
  require 0 <= record < @tree.leaves.size, 0 <= level < @levels().size

  @tree.above(@tree.leaves[record], level)
}

// The sum of the amounts of the records that have `id` as their member at `level`.
pub spec fn Dimension.amount_of(self, id: Id, level: Size, amounts: [Int]) -> Int {
  require amounts.size <= @tree.leaves.size, level < @levels().size

  last = amounts.last() else return 0
  record = amounts.size - 1
  @amount_of(id, level, amounts[..record])
    + if @holder(record, level) == id.index { last } else { 0 }
}

// In the input, a record's member is the one with this key or is under it, and that's at `level`.
pub spec fn Dimension.had_ancestor(self, record: Size, level: Size, key: Str) -> Bool {
  require record < @tree.leaves.size

  given = @tree.ancestry.hierarchy
  any at, member in given.members {
    member.key == key and member.level == level and belongs_to(given, @recorded(record), at)
  }
}

// In the input, the member with this key is `other` or is under it.
pub spec fn Dimension.was_under(self, key: Str, other: Str) -> Bool {
  given = @tree.ancestry.hierarchy
  given.find(key) is some(lower)
    and given.find(other) is some(upper)
    and belongs_to(given, lower, upper)
}

// These are keys of original members, with none repeated, in the order that the members were given.
pub spec fn Dimension.are_in_order(self, keys: [Text]) -> Bool {
  given = @tree.ancestry.hierarchy
  every j in 0..keys.size {
    given.find(keys[j]) is some(later)
      and every i in 0..j { given.find(keys[i]) is some(earlier) and earlier < later }
  }
}

// The level of the original member that has this key, or -1 if there's none.
pub spec fn Dimension.level_of(self, key: Str) -> Int {
  given = @tree.ancestry.hierarchy
  if given.find(key) is some(member) { given.members[member].level } else { -1 }
}

// The original member that `id` was made for is the one with this key, or is under it.
pub spec fn Dimension.is_inside(self, id: Id, key: Str) -> Bool {
  require id.index < @tree.nodes.size

  given = @tree.ancestry.hierarchy
  given.find(key) is some(member) and belongs_to(given, @tree.nodes[id.index].source, member)
}

// The member with this key is one of those that explain `id`.
pub spec fn Dimension.is_made_of(self, id: Id, key: Str) -> Bool {
  require id.index < @tree.nodes.size

  node = @tree.nodes[id.index]
  has_part(@tree.ancestry.hierarchy, node.source, node.level, key)
}

// Both were made from the same members and links, on as many levels. The order may differ, and so
// may the names and the records.
pub spec fn Dimension.is_like(self, other: Dimension) -> Bool {
  are_alike(@tree.ancestry.hierarchy, other.tree.ancestry.hierarchy)
}

// Two members, which may be from different runs, have the same level and are made of the same keys.
pub spec fn Dimension.matches(self, id: Id, other: Dimension, other_id: Id) -> Bool {
  id.index < @tree.nodes.size
    and other_id.index < other.tree.nodes.size
    and @level(id) == other.level(other_id)
    and every key: Text { @is_made_of(id, key) == other.is_made_of(other_id, key) }
}

// Some member of the other run matches this one.
pub spec fn Dimension.has_match(self, id: Id, other: Dimension) -> Bool {
  any index in 0..other.tree.nodes.size { @matches(id, other, Id { index }) }
}

// In the input, two records had the same ancestors at `level` and above it.
pub spec fn Dimension.had_same_ancestors(self, a: Size, b: Size, level: Size) -> Bool {
  require a < @tree.leaves.size, b < @tree.leaves.size

  agree(@tree.ancestry.hierarchy, @recorded(a), @recorded(b), level)
}

// This holds the input's levels, members, names, links and records.
pub spec fn Dimension.is_made_from(
  self,
  levels: [Text],
  members: [Member],
  records: [Text],
) -> Bool {
  @tree.ancestry.hierarchy.describes(levels, members)
    and @tree.leaves.size == records.size
    and every record, key in records { members[@recorded(record)].key == key }
}

// The input that this was made from needed no reshaping.
pub spec fn Dimension.was_regular(self) -> Bool {
  @tree.ancestry.hierarchy.is_regular(@tree.leaves.map(leaf => @tree.nodes[leaf].source))
}

// The position of the original member that each record is against.
internal spec fn Dimension.recorded_members(self) -> [Size] {
  @tree.leaves.map(leaf => @tree.nodes[leaf].source)
}

// The report is on this hierarchy and its records, with these amounts and weights.
pub spec fn Dimension.is_split_into(
  self,
  split: SplitReport,
  amounts: [Int],
  weights: [Weight],
) -> Bool {
  given = @tree.ancestry.hierarchy
  numbers = split.numbers()
  identical(numbers.hierarchy, given)
    and amounts.size == @tree.leaves.size
    and are_added_up(numbers.own, @recorded_members(), amounts)
    and are_valid(given, weights)
    and are_weighed(given, weights, numbers.links)
}
