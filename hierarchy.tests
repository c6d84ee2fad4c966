import ./helpers { member, places }

test "members may come before their parents, and share a name" {
  hierarchy = Hierarchy(places, [
    Member { key: "SG-01", level: "City", parents: ["SG"], name: "Singapore" },
    Member { key: "SG", level: "Country", name: "Singapore" },
  ])

  expect hierarchy.members == [
    Entry { key: "SG-01", name: "Singapore", level: 2, parents: [1] },
    Entry { key: "SG", name: "Singapore", level: 0, parents: [] },
  ]

  expect hierarchy.find("SG") == 1 and hierarchy.find("sg") is none
}

test "a repeated level or key is refused" {
  expect Hierarchy(["Country", "City", "Country"], []) fails :duplicate_level("Country")
  expect Hierarchy(places, [
    member("Monaco", "Country"),
    member("Monaco", "City"),
  ]) fails :duplicate_member("Monaco")
}

test "an unknown level or parent is refused" {
  expect Hierarchy(places, [member("Kent", "County")]) fails :unknown_level("Kent", "County")
  expect Hierarchy([], [member("Peru", "Country")]) fails :unknown_level("Peru", "Country")
  expect Hierarchy(places, [member("Lima", "City", ["Peru"])]) fails :unknown_parent("Lima", "Peru")
}

test "a parent has to be at a higher level, which rules out cycles" {
  expect Hierarchy(places, [member("a", "City", ["a"])]) fails :parent_not_above("a", "a")
  expect Hierarchy(places, [
    member("a", "City", ["b"]),
    member("b", "City"),
  ]) fails :parent_not_above("a", "b")
  expect Hierarchy(places, [
    member("a", "City", ["b"]),
    member("b", "Country", ["a"]),
  ]) fails :parent_not_above("b", "a")
}

test "a problem's message names what's wrong" {
  expect "{Problem.duplicate_level("City")}" == `the level "City" is listed twice`
  expect "{Problem.duplicate_member("a")}" == `two members have the key "a"`
  expect "{Problem.unknown_level("a", "Town")}" == `"a" is at the unknown level "Town"`
  expect "{Problem.unknown_parent("a", "b")}" == `"a" has the unknown parent "b"`
  expect "{Problem.parent_not_above("a", "b")}"
    == `"a" has the parent "b", which isn't at a higher level`
  expect "{Problem.unknown_member(7, "a")}" == `record 7 is against the unknown member "a"`
}
