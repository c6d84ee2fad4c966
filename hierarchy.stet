// The hierarchy as the caller gave it, once it has been checked. From here on, a level or a member
// is known by its position in the caller's list.

// A member of the ragged hierarchy, such as a country or a product.
pub data Member {
  // Identifies the member, so no other may have it, even at another level.
  key: Text,
  level: Text,
  // The keys of the members that it belongs to, which may be at any higher level.
  parents: List<Text> = [],
  // What labels call it, if that isn't its key. Names may repeat.
  name: Text? = none,
}

// Why the input was refused.
pub type Problem =
  | duplicate_level(Text)
  | duplicate_member(Text)
  | unknown_level(member: Text, level: Text)
  | unknown_parent(member: Text, parent: Text)
  | parent_not_above(member: Text, parent: Text)
  | unknown_member(record: Size, member: Text)

Problem is Shown {
  fn text(self) -> Text {
    match self {
      :duplicate_level(level) => "the level \"{level}\" is listed twice"
      :duplicate_member(key) => "two members have the key \"{key}\""
      :unknown_level(member, level) => "\"{member}\" is at the unknown level \"{level}\""
      :unknown_parent(member, parent) => "\"{member}\" has the unknown parent \"{parent}\""
      :parent_not_above(member, parent) =>
        "\"{member}\" has the parent \"{parent}\", which isn't at a higher level"
      :unknown_member(record, member) =>
        "record {record} is against the unknown member \"{member}\""
    }
  }
}

// A Member whose level and parents have been looked up.
pub data Entry { key: Text, name: Text, level: Size, parents: List<Size> }

pub type Hierarchy {
  pub readonly levels: List<Text>,
  pub readonly members: List<Entry>,
  positions: Map<Text, Size>,
}
  claim every j in 0..@levels.size {
    every i in 0..j { @levels[i] != @levels[j] }
  }
  claim every member in @members { member.level < @levels.size }
  // Every link leads upward, so there are no cycles.
  claim every member in @members {
    every parent in member.parents {
      parent < @members.size and @members[parent].level < member.level
    }
  }
  claim every key, at in @positions { at < @members.size and @members[at].key == key }
  claim every at, member in @members { @positions.get(member.key) == at }

pub fn Hierarchy.new(levels: [Text], members: [Member]) -> Hierarchy fails Problem {
  claim succeeds == is_well_formed(levels, members)
  claim if succeeds { result.describes(levels, members) }
  claim if fails Problem(problem) { problem.is_true_of(levels, members) }

  level_positions = positions_of(levels) catch e { fail :duplicate_level(e.name) }
  positions = positions_of(members.map(member => member.key)) catch e {
    fail :duplicate_member(e.name)
  }

  member_levels = members.map(member => {
    level_positions.get(member.level) else fail Problem.unknown_level(member.key, member.level)
  })

  var entries = List<Entry>()
  for at, member in members {
    // These keep the proof quick.
    invariant entries.size == at
    invariant every done, entry in entries {
      entry.key == members[done].key
        and entry.name == (members[done].name else members[done].key)
        and entry.level == member_levels[done]
        and entry.parents.size == members[done].parents.size
        and every i, parent in entry.parents { positions.get(members[done].parents[i]) == parent }
    }

    level = member_levels[at]
    parents = find_parents(member, level, positions, member_levels)
    entries.push(Entry { key: member.key, name: member.name else member.key, level, parents })
  }

  Hierarchy { levels, members: entries, positions }
}

// Returns the position of the member that has this key.
pub fn Hierarchy.find(self, key: Str) -> Size? { @positions.get(key) }

// `find` as a spec function, for any claim that a `proved require` uses. slow/release.py says why
// there have to be both.
pub spec fn Hierarchy.position(self, key: Str) -> Size? { @positions.get(key) }

data Repeated { name: Text }

fn positions_of(names: [Text]) -> Map<Text, Size> fails Repeated {
  claim succeeds == every j in 0..names.size {
    every i in 0..j { names[i] != names[j] }
  }

  claim if fails Repeated(repeated) { is_repeated(names, repeated.name) }
  claim if succeeds {
    every name, at in result { at < names.size and names[at] == name }
  }

  claim if succeeds {
    every at, name in names { result.get(name) == at }
  }

  var positions = Map<Text, Size>()
  for at, name in names {
    if positions.put(name, at) is not none { fail Repeated { name } }
  }

  positions
}

fn find_parents(
  member: Member,
  level: Size,
  positions: Map<Text, Size>,
  member_levels: [Size],
) -> List<Size> fails Problem {
  proved require every _, at in positions { at < member_levels.size }
  claim succeeds == every key in member.parents {
    positions.get(key) is some(parent) and member_levels[parent] < level
  }

  claim if succeeds {
    result.size == member.parents.size
      and every i, parent in result { positions.get(member.parents[i]) == parent }
  }

  claim if fails Problem(problem) {
    any key in member.parents {
      if positions.get(key) is some(parent) {
        member_levels[parent] >= level and problem == :parent_not_above(member.key, key)
      } else {
        problem == :unknown_parent(member.key, key)
      }
    }
  }

  member.parents.map(key => {
    parent = positions.get(key) else fail Problem.unknown_parent(member.key, key)

    // Such a link has no place in a path that has one member at each level.
    if member_levels[parent] >= level { fail Problem.parent_not_above(member.key, key) }
    parent
  })
}

// Returns the members in ascending order, each once.
pub fn in_order(members: [Size]) -> List<Size> {
  claim is_ascending(result) and every member: Size { result.has(member) == members.has(member) }
  claim if members is [only] { result == [only] }

  var ordered = members.sorted()
  ordered.dedup()
  ordered
}

pub spec fn is_ascending(members: [Size]) -> Bool {
  every j in 0..members.size {
    every i in 0..j { members[i] < members[j] }
  }
}

// No level or key is repeated, every member is at a listed level, and its parents are higher up.
pub spec fn is_well_formed(levels: [Text], members: [Member]) -> Bool {
  (every j in 0..levels.size {
    every i in 0..j { levels[i] != levels[j] }
  })
    and (every j in 0..members.size {
      every i in 0..j { members[i].key != members[j].key }
    })
    and (every member in members { levels.has(member.level) })
    and every member in members {
      every key in member.parents {
        any parent in members {
          parent.key == key and is_above(levels, parent.level, member.level)
        }
      }
    }
}

// The levels and members really have this problem.
pub spec fn Problem.is_true_of(self, levels: [Text], members: [Member]) -> Bool {
  match self {
    :duplicate_level(level) => is_repeated(levels, level)
    :duplicate_member(key) => is_repeated(members.map(member => member.key), key)
    :unknown_level(key, level) => not levels.has(level)
      and any member in members { member.key == key and member.level == level }
    :unknown_parent(key, parent) => (any member in members {
      member.key == key and member.parents.has(parent)
    }) and every member in members { member.key != parent }
    :parent_not_above(key, parent) => any member in members {
      member.key == key and member.parents.has(parent) and any other in members {
        other.key == parent and not is_above(levels, other.level, member.level)
      }
    }
    :unknown_member(_, _) => false
  }
}

spec fn is_repeated(names: [Text], name: Str) -> Bool {
  any j in 0..names.size {
    names[j] == name and any i in 0..j { names[i] == name }
  }
}

spec fn is_above(levels: [Text], upper: Str, lower: Str) -> Bool {
  any j in 0..levels.size {
    levels[j] == lower and any i in 0..j { levels[i] == upper }
  }
}

// This has the same levels, members, names and links as the input, in the same order.
pub spec fn Hierarchy.describes(self, levels: [Text], members: [Member]) -> Bool {
  @levels.size == levels.size
    and (every at, level in levels { @levels[at] == level })
    and @members.size == members.size
    and every at, entry in @members {
      entry.key == members[at].key
        and entry.name == (members[at].name else members[at].key)
        and levels[entry.level] == members[at].level
        and entry.parents.size == members[at].parents.size
        and every i, parent in entry.parents { @members[parent].key == members[at].parents[i] }
    }
}

// The member is at the top, or has just one parent, which is on the level just above it.
pub spec fn Hierarchy.is_plainly_linked(self, member: Entry) -> Bool {
  member.level == 0
    or (member.parents is [parent]
      and parent < @members.size
      and @members[parent].level + 1 == member.level)
}

// No level is skipped, no member has two parents, no branch ends early, and every record is against
// a member at the lowest level.
pub spec fn Hierarchy.is_regular(self, records: [Size]) -> Bool {
  (every member in @members { @is_plainly_linked(member) })
    and (every at, member in @members {
      member.level + 1 == @levels.size or any child in @members { child.parents.first() == at }
    })
    and every at in records {
      at < @members.size and @members[at].level + 1 == @levels.size
    }
}
