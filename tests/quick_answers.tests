// Checks that a short answer about a member is quick, however many ancestors the member has.

import ragged { Dimension, Member, even_out }
import tasks
import ../helpers { member }

type Question = label | origin | stands_for | ancestors | is_placeholder | has_parent

// Finds a record's member at `level`, in both ways, and returns the answer about it as text.
fn ask(dimension: Dimension, record: Size, level: Size, question: Question) -> Text {
  id = dimension.member_of(record, level)
  expect dimension.path(record)[level] == id
  match question {
    :label => dimension.label(id)
    :origin => match dimension.origin(id) {
      :original(key) => key
      :combined(keys) => "combined {keys.join(" ")}"
      :gap_above(keys) => "gap {keys.join(" ")}"
      :filler_below(key) => "filler {key}"
    }
    :stands_for => dimension.stands_for(id).join(" ")
    :ancestors => dimension.ancestors(id).join(" ")
    :is_placeholder => "{dimension.is_placeholder(id)}"
    :has_parent => "{dimension.parent(id) is not none}"
  }
}

// The same, but fails if that isn't quick. A short answer takes under 2us, and one that lists
// 10,000 members takes over 200us, so the limit is well clear of both. A test counts its time in
// steps, so those are the same on any machine.
fn ask_quickly(dimension: Dimension, record: Size, level: Size, question: Question) -> Text {
  limits = tasks.Limits { cpu: :total(20us) }
  tasks.isolated(limits: limits, () => ask(dimension, record, level, question))
}

// Below the stores, the records' paths have every kind of member, and each of those has 100,000
// ancestors. Those on the first three paths are made of just one or two keys. Rope is directly in
// every store, so its member at the level Brand is made of them all, but stands for just Solo.
fn widely_sold() -> Dimension {
  stores = List.filled_by(100_000, n => "s{n}")
  members = stores.map(key => member(key, "Store")) + [
    member("Acme", "Brand", stores),
    member("Zenith", "Brand", stores),
    member("Solo", "Brand"),
    member("Anvil", "Product", ["Acme"]),
    member("Gift set", "Product", ["Acme", "Zenith"]),
    member("Rope", "Product", ["Solo"] + stores),
  ]

  even_out(["Store", "Aisle", "Brand", "Product"], members, ["Anvil", "Gift set", "Acme", "Rope"])
}

test "a member with 100,000 ancestors is quick to explain, whatever its kind" {
  dimension = widely_sold()
  cases: List<(Question, Size, Str)> = [
    (:label, 0, "(no Aisle: Acme) > Acme > Anvil"),
    (:label, 1, "(no Aisle: Acme + Zenith) > Acme + Zenith > Gift set"),
    (:label, 2, "(no Aisle: Acme) > Acme > (unspecified Product: Acme)"),
    (:origin, 0, "gap Acme > Acme > Anvil"),
    (:origin, 1, "gap Acme Zenith > combined Acme Zenith > Gift set"),
    (:origin, 2, "gap Acme > Acme > filler Acme"),
    (:stands_for, 0, " > Acme > Anvil"),
    (:stands_for, 1, " > Acme Zenith > Gift set"),
    (:stands_for, 2, " > Acme > "),
    (:stands_for, 3, " > Solo > Rope"),
    (:is_placeholder, 0, "true > false > false"),
    (:is_placeholder, 1, "true > false > false"),
    (:is_placeholder, 2, "true > false > true"),
    (:has_parent, 0, "true > true > true"),
    (:has_parent, 1, "true > true > true"),
    (:has_parent, 2, "true > true > true"),
  ]

  for (question, record, expected) in cases {
    answers = [1, 2, 3].map(level => ask_quickly(dimension, record, level, question))
    expect answers.join(" > ") == expected
  }
}

// There's one member at each level, apart from a crowd at one. Each is linked to all of the members
// at the higher levels that `links` has a bit for, and has a record.
fn crowded_at(crowded: Size, links: Int) -> Dimension {
  levels: List<Text> = ["A", "B", "C"]
  var members = List<Member>(), bits = links
  var keys: List<List<Text>> = [["a"], ["b"], ["c"]]
  keys[crowded] = List.filled_by(10_000, n => "crowd {n}")
  for at, level in levels {
    var parents = List<Text>()
    for above in keys[..at] {
      if bits % 2 == 1 { parents.extend(above) }
      bits /= 2
    }

    members.extend(keys[at].map(key => member(key, level, parents)))
  }

  even_out(levels, members, keys.map(own => own[0]))
}

test "every short answer is quick, wherever a crowd is and however the levels are linked" {
  dimension = crowded_at(each(0..2), each(0..1 << 3))
  for question in Question.all {
    for record in 0..dimension.record_count() {
      for level in 0..dimension.levels().size {
        answer = ask(dimension, record, level, question)
        is_short = answer.size < 10_000  // One that names the crowd is much longer.
        if is_short {
          expect ask_quickly(dimension, record, level, question) == answer
        }
      }
    }
  }
}
