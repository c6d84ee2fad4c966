import ./helpers { member, places }

// Border is in Bavaria and Austria, and its link to Germany says nothing new.
fn weigh(weights: [(Str, Str, Int)]) -> List<List<Link>> {
  ancestry = Ancestry(Hierarchy(places, [
    member("Germany", "Country"),
    member("Bavaria", "Province", ["Germany"]),
    member("Austria", "Country"),
    member("Border", "City", ["Bavaria", "Germany", "Austria", "Bavaria"]),
  ]))

  weigh_links(ancestry, weights.map(((member, parent, weight)) => Weight {
    member,
    parent,
    weight,
  }))
}

test "a member with no weights has equal ones, in the order of its parents' keys" {
  expect weigh([]) == [
    [],
    [Link { parent: 0, weight: 1 }],
    [],
    [Link { parent: 2, weight: 1 }, Link { parent: 1, weight: 1 }],
  ]
}

test "a weight may be at either end of its range" {
  links = weigh([("Border", "Bavaria", 0), ("Border", "Austria", 1_000_000_000)])
  expect links[3] == [Link { parent: 2, weight: 1_000_000_000 }, Link { parent: 1, weight: 0 }]
  expect links[1] == [Link { parent: 0, weight: 1 }]
}

test "a weight that's out of range or given twice is refused" {
  weight = each(-1, 1_000_000_001, Int.min_value(), Int.max_value())
  expect weigh([("Bavaria", "Germany", weight)]) fails :out_of_range("Bavaria", "Germany")
  expect weigh([("Bavaria", "Germany", 1); 2]) fails :given_twice("Bavaria", "Germany")
}

test "a weight has to be for a link that counts" {
  (key, parent) = each(
    ("Border", "Germany"),
    ("Border", "Border"),
    ("Border", "Atlantis"),
    ("Atlantis", "Germany"),
    ("Bavaria", "Austria"),
    ("Germany", "Bavaria"),
  )

  expect weigh([(key, parent, 0)]) fails :link_does_not_count(a, b) and a == key and b == parent
}

test "a member's weights have to be complete, and not all 0" {
  expect weigh([("Border", "Austria", 1)]) fails :missing("Border", "Bavaria")
  expect weigh([("Border", "Austria", 0), ("Border", "Bavaria", 0)]) fails :all_zero("Border")
  expect weigh([("Bavaria", "Germany", 0)]) fails :all_zero("Bavaria")
}

test "a problem's message names the member and the fault" {
  expect "{WeightProblem.out_of_range("a", "b")}"
    == `"a" has a weight for "b" that isn't from 0 to 1000000000`
  expect "{WeightProblem.given_twice("a", "b")}" == `"a" has two weights for "b"`
  expect "{WeightProblem.link_does_not_count("a", "b")}"
    == `"a" has a weight for "b", which isn't a link that counts`
  expect "{WeightProblem.missing("a", "b")}" == `"a" has weights, but none for "b"`
  expect "{WeightProblem.all_zero("a")}" == `the weights of "a" are all 0`
}
