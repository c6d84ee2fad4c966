import ./helpers { member, places }

// The lowest member comes first, and has two ways to reach Turkey.
fn istanbul() -> Ancestry {
  Ancestry(Hierarchy(places, [
    member("Istanbul", "City", ["Thrace", "Anatolia"]),
    member("Thrace", "Province", ["Turkey", "Greece"]),
    member("Anatolia", "Province", ["Turkey"]),
    member("Turkey", "Country"),
    member("Greece", "Country"),
    member("Peru", "Country"),
  ]))
}

test "a lineage has each ancestor once, whatever order the members came in" {
  expect istanbul().down_to(0, 2) == [0, 1, 2, 3, 4]
  expect istanbul().down_to(2, 2) == [2, 3]
  expect istanbul().down_to(5, 2) == [5]
}

test "a lineage can be cut at a level" {
  expect istanbul().down_to(0, 1) == [1, 2, 3, 4]
  expect istanbul().at_level(0, 1) == [1, 2]
  expect istanbul().at_level(0, 0) == [3, 4]
  expect istanbul().at_level(5, 1) == []
}

test "the most specific members leave out their own ancestors" {
  expect istanbul().most_specific(0, 2) == [0]
  expect istanbul().most_specific(0, 1) == [1, 2]
  expect istanbul().most_specific(0, 0) == [3, 4]
}

test "a link that says nothing new doesn't count" {
  ancestry = Ancestry(Hierarchy(places, [
    member("Munich", "City", ["Bavaria", "Germany", "Bavaria"]),
    member("Berlin", "City", ["Germany", "Germany"]),
    member("Border", "City", ["Austria", "Bavaria"]),
    member("Enclave", "City", ["Austria", "Germany"]),
    member("Bavaria", "Province", ["Germany"]),
    member("Germany", "Country"),
    member("Austria", "Country"),
  ]))

  expect ancestry.direct_parents() == [[4], [5], [4, 6], [5, 6], [5], [], []]
}
