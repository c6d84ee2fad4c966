// Checks the rules of evening out on many hierarchies, against even_out_model.tests.

import ragged { Dimension, Id, Member, Origin, even_out }
import random
import ./even_out_model { Input }
import ./generators { input_of, random_input, random_regular_input, shuffled }

fn check_paths(input: Input, dimension: Dimension) {
  expect dimension.record_count() == input.records.size
  for record, key in input.records {
    path = dimension.path(record)
    expect path.size == input.levels.size
    expect path[input.level(key)] == dimension.find(key)
    for level, id in path {
      ancestors = input.ancestors(key, level, level)
      expect dimension.level(id) == level and dimension.member_of(record, level) == id
      expect dimension.parent(id) == if level == 0 { none } else { path[level - 1] }
      expect dimension.stands_for(id) == ancestors
      expect dimension.is_placeholder(id) == ancestors.is_empty()
      expect dimension.ancestors(id) == input.ancestors(key, 0, level - 1)
      check_origin(input, dimension, id, key)
    }
  }
}

// The origin of `id`, which is on the path of a record against `key`, tells that record's story.
fn check_origin(input: Input, dimension: Dimension, id: Id, key: Str) {
  level = dimension.level(id)
  (deciding, ancestors) = input.identity(key, level)
  parts = ancestors.filter(a => not ancestors.any(b => a != b and input.is_under(b, a)))
  expect dimension.origin(id)
    == if deciding == input.levels.size {
      :filler_below(key)
    } else if deciding > level {
      :gap_above(parts)
    } else if parts is [only] {
      :original(only)
    } else {
      :combined(parts)
    }
}

// Each original member is still there under its key and its name, whether or not it has records.
fn check_originals(input: Input, dimension: Dimension) {
  for index, member in input.members {
    id = Id { index }
    level = input.level(member.key)
    expect dimension.find(member.key) == id and dimension.level(id) == level
    expect dimension.origin(id) == :original(member.key)
    expect dimension.stands_for(id) == [member.key]
    expect dimension.ancestors(id) == input.ancestors(member.key, 0, level - 1)
    if member.name is some(name) and input.members.all(other => other.key != name) {
      expect dimension.find(name) is none
    }
  }
}

fn Dimension.ids(self) -> List<Id> { List.filled_by(@member_count(), index => Id { index }) }

// A label says what the origin does, with names in place of keys.
fn check_labels(input: Input, dimension: Dimension) {
  for id in dimension.ids() {
    level = input.levels[dimension.level(id)]
    expect dimension.label(id) == match dimension.origin(id) {
      :original(key) => input.name(key)
      :combined(keys) => keys.map(key => input.name(key)).join(" + ")
      :gap_above(keys) => "(no {level}: {keys.map(key => input.name(key)).join(" + ")})"
      :filler_below(key) => "(unspecified {level}: {input.name(key)})"
    }
  }
}

fn check_sharing(input: Input, dimension: Dimension) {
  for level in 0..input.levels.size {
    identities = input.records.map(key => input.identity(key, level))
    for a, identity in identities {
      for b in 0..a {
        is_shared = dimension.member_of(a, level) == dimension.member_of(b, level)
        expect is_shared == (identity == identities[b])
      }
    }
  }
}

fn check_totals(input: Input, dimension: Dimension) {
  amounts = List.filled_by(input.records.size, record => record * record - 3)
  for level in 0..input.levels.size {
    totals = dimension.totals(level, amounts)
    expect totals.keys() == dimension.members_at(level)
    expect totals.values().sum() == amounts.sum()

    // The mapping gives back what an original member's total was, overlaps and all.
    for member in input.members.filter(member => input.level(member.key) == level) {
      var expected = 0
      for record, key in input.records {
        if input.is_under(key, member.key) { expected += amounts[record] }
      }

      shares = totals.filter((id, _) => dimension.stands_for(id).has(member.key))
      expect shares.values().sum() == expected
    }
  }
}

// The result is regular and has no needless filler, so evening it out again changes nothing.
fn check_regular(input: Input, dimension: Dimension) {
  ids = dimension.ids()
  for id in ids {
    level = dimension.level(id)
    children = ids.filter(child => dimension.parent(child) == id)
    expect (dimension.parent(id) is none) == (level == 0)
    expect children.is_empty() == (level == input.levels.size - 1)
    expect children.all(child => dimension.level(child) == level + 1)
    expect children.size <= 1 or not dimension.is_placeholder(id)
    for child in children {
      if dimension.origin(child) is :filler_below(key) {
        expect children.size == 1 or input.records.has(key)
      }
    }
  }

  members = ids.map(id => Member {
    key: "{id.index}",
    level: input.levels[dimension.level(id)],
    parents: if dimension.parent(id) is some(parent) { ["{parent.index}"] } else { [] },
  })

  paths = List.filled_by(input.records.size, record => dimension.path(record))
  again = even_out(input.levels, members, paths.map(path => "{path[path.size - 1].index}"))
  expect again.member_count() == dimension.member_count()
  expect ids.all(id => again.parent(id) == dimension.parent(id))
  expect List.filled_by(paths.size, record => again.path(record)) == paths
}

fn check_rules(input: Input) {
  dimension = even_out(input.levels, input.members, input.records)
  check_paths(input, dimension)
  check_originals(input, dimension)
  check_labels(input, dimension)
  check_sharing(input, dimension)
  check_totals(input, dimension)
  check_regular(input, dimension)
}

test "the rules hold for every way to link two members on each of three levels" {
  for links in 0..1 << 12 {
    var bits = links
    var input = input_of(3, [2, 0, 1, 1, 0, 2], () => {
      is_set = bits % 2 == 1
      bits /= 2
      is_set
    })

    input.records = input.members.map(member => member.key)
    check_rules(input)
  }
}

test "the rules hold for random hierarchies" (seed: u64) {
  var rng = random.new(seed)
  check_rules(random_input(edit rng))
}

test "a caller can read a regular hierarchy back, with its keys, names and links" (seed: u64) {
  var rng = random.new(seed)
  input = random_regular_input(edit rng)
  dimension = even_out(input.levels, input.members, input.records)
  members = dimension.ids().map(id => Member {
    key: dimension.key(id),
    level: dimension.levels()[dimension.level(id)],
    parents: if dimension.parent(id) is some(parent) { [dimension.key(parent)] } else { [] },
    name: dimension.label(id),
  })

  expect members == input.members.map(member => Member { ..member, name: input.name(member.key) })

  lowest = input.levels.size - 1
  for record, key in input.records {
    expect dimension.key(dimension.member_of(record, lowest)) == key
  }
}

fn Dimension.key(self, id: Id) -> Text {
  :original(key) = @origin(id) else panic("{@label(id)} is a new member")
  key
}

// What README.md says to match members by between runs.
fn Dimension.signature(self, id: Id) -> (Size, Origin) {
  origin: Origin = match @origin(id) {
    :combined(keys) => :combined(keys.sorted())
    :gap_above(keys) => :gap_above(keys.sorted())
    :original(key) => :original(key)
    :filler_below(key) => :filler_below(key)
  }

  (@level(id), origin)
}

// Returns each member of `first` that has a match in `second`, with that match.
fn match_members(first: Dimension, second: Dimension) -> Map<Id, Id> {
  var matches = Map<Id, Id>()
  for id in first.ids() {
    found = second.ids().filter(other => second.signature(other) == first.signature(id))
    expect found.size <= 1
    if found is [other] { matches[id] = other }
  }

  for id, other in matches {
    expect first.stands_for(id).sorted() == second.stands_for(other).sorted()
    expect first.ancestors(id).sorted() == second.ancestors(other).sorted()
    expect first.parent(id).map(parent => matches[parent]) == second.parent(other)
  }

  matches
}

test "members, parents and records in another order give matching members" (seed: u64) {
  var rng = random.new(seed)
  input = random_input(edit rng)
  first = even_out(input.levels, input.members, input.records)
  second = even_out(input.levels, shuffled(input, edit rng).members, input.records.reversed())
  matches = match_members(first, second)
  expect matches.size == first.member_count() and matches.size == second.member_count()

  count = input.records.size
  for record in 0..count {
    expect first.path(record).map(id => matches[id]) == second.path(count - 1 - record)
  }

  amounts = List.filled_by(count, record => 1 << record)
  for level in 0..input.levels.size {
    totals = second.totals(level, amounts.reversed())
    expect first.totals(level, amounts).all((id, total) => totals[matches[id]] == total)
  }
}

test "other records only add or remove fillers" (seed: u64) {
  var rng = random.new(seed)
  input = random_input(edit rng)
  first = even_out(input.levels, input.members, input.records)
  second = even_out(input.levels, shuffled(input, edit rng).members, [])
  matches = match_members(first, second)
  expect matches.size == second.member_count()
  for id in first.ids().filter(id => not matches.has(id)) {
    expect first.origin(id) is :filler_below(key) and input.records.has(key)
  }
}
