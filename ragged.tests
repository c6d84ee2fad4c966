import ./helpers { member, places }

fn ids(indexes: [Size]) -> List<Id> { indexes.map(index => Id { index }) }

test "a regular hierarchy comes back unchanged" {
  members = [
    member("Ottawa", "City", ["Ontario"]),
    member("Canada", "Country"),
    member("Ontario", "Province", ["Canada"]),
    member("Toronto", "City", ["Ontario"]),
  ]

  dimension = even_out(places, members, ["Toronto", "Ottawa"])
  expect dimension.levels() == places
  expect dimension.member_count() == 4 and dimension.record_count() == 2
  expect dimension.path(0) == ids([1, 2, 3]) and dimension.path(1) == ids([1, 2, 0])
  expect dimension.members_at(2) == ids([0, 3])
  expect dimension.find("Ontario") == Id { index: 2 } and dimension.find("Quebec") is none
  expect dimension.level(Id { index: 2 }) == 1
  expect dimension.parent(Id { index: 2 }) == Id { index: 1 }
  expect dimension.parent(Id { index: 1 }) is none
}

test "a path has a member at each level, wherever its record is" {
  members = [member("Germany", "Country"), member("Berlin", "City", ["Germany"])]
  dimension = even_out(places, members, ["Berlin", "Germany"])
  expect dimension.path(0) == ids([0, 2, 1]) and dimension.path(1) == ids([0, 3, 4])
}

test "a record against an unknown member is refused" {
  expect even_out(places, [member("Peru", "Country")], ["Peru", "Lima"]) fails :unknown_member(
    1,
    "Lima",
  )
}

test "a hierarchy may be empty, or have just one level" {
  expect even_out([], [], []).member_count() == 0
  expect even_out(places, [], []).members_at(each(0..3)) == []
  expect even_out(["Country"], [member("Peru", "Country")], ["Peru"]).path(0) == ids([0])
}
