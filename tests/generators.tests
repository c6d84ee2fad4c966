// Makes the inputs on which the package is compared with its models.

import ragged { Member, Weight }
import random
import ./even_out_model { Input }
import ./split_model { Sales }

// Makes a member for each item of `levels`. Wherever a link is allowed, `has_link` says whether to
// make it.
pub fn input_of(depth: Size, levels: [Int], has_link: fn() -> Bool) -> Input {
  var members = List<Member>()
  for at, level in levels {
    var parents = List<Text>()
    for other in reverse 0..levels.size {
      if levels[other] < level and has_link() { parents.push("m{other}") }
    }

    members.push(Member { key: "m{at}", level: "L{level}", parents })
  }

  Input { levels: List.filled_by(depth, level => "L{level}"), members, records: [] }
}

// A name may be missing, empty, the same as another, or some other member's key.
fn random_name(edit rng: random.Rng) -> Text? {
  match rng.below(6) {
    0 | 1 => none
    2 => ""
    3 => "m{rng.below(4)}"
    else => "Name {rng.below(9)}"
  }
}

// The members and their parents come in no particular order, and a parent may be listed twice.
pub fn random_input(edit rng: random.Rng) -> Input {
  depth = 1 + rng.below(6)
  levels = List.filled_by(1 + rng.below(14), _ => rng.below(depth))
  sparseness = 2 + rng.below(5)
  var input = input_of(depth, levels, () => rng.below(sparseness) == 0)
  input.records = List.filled_by(rng.below(12), _ => "m{rng.below(levels.size)}")
  for edit member in input.members {
    member.name = random_name(edit rng)
    if rng.below(4) == 0 and member.parents.first() is some(key) { member.parents.push(key) }
  }

  shuffled(input, edit rng)
}

// Returns the same hierarchy, with its members and each one's parents in another order.
pub fn shuffled(input: Input, edit rng: random.Rng) -> Input {
  var members = copy input.members
  rng.shuffle(edit members)
  for edit member in members { rng.shuffle(edit member.parents) }
  Input { ..input, members }
}

// Every member above the lowest level has one to three children, and the records are at the bottom.
pub fn random_regular_input(edit rng: random.Rng) -> Input {
  levels = List.filled_by(1 + rng.below(3), level => "L{level}")
  var members = List<Member>(), parent_lists: List<List<Text>> = [[]]
  for level in levels {
    first = members.size
    for parents in parent_lists {
      for _ in 0..1 + rng.below(3) {
        members.push(Member { key: "m{members.size}", level, parents, name: random_name(edit rng) })
      }
    }

    parent_lists = members[first..].map(member => [member.key])
  }

  records = List.filled_by(rng.below(6), _ => parent_lists[rng.below(parent_lists.size)][0])
  shuffled(Input { levels, members, records }, edit rng)
}

// Small numbers make ties and zeros likely, and large ones make totals that don't fit in an Int.
pub fn random_sales(edit rng: random.Rng) -> Sales {
  input = random_input(edit rng)
  amounts = input.records.map(_ => match rng.below(8) {
    0 => Int.max_value()
    1 => Int.min_value()
    else => rng.below(41) - 20
  })

  var sales = Sales { input, amounts, weights: [] }
  for member in sales.input.keys() {
    limit = if rng.below(4) == 0 { 1_000_000_001 } else { 4 }
    given = sales.parents(member).map(parent => Weight { member, parent, weight: rng.below(limit) })
    if rng.below(3) > 0 and given.any(link => link.weight > 0) { sales.weights.append(given) }
  }

  sales
}
