import ./helpers { member, places }

// The lowest member comes first, and has two ways to reach Turkey.
fn istanbul() -> Ancestry {
  Ancestry(Hierarchy(places, [
    member("Istanbul", "City", ["Thrace", "Anatolia"]),
    member("Thrace", "Province", ["Turkey", "Greece"]),
    member("Anatolia", "Province", ["Turkey"]),
    member("Turkey", "Country"),
    member("Greece", "Country"),
    member("Peru", "Country"),
  ]))
}

fn ancestors_of(member: Size) -> List<Ancestor> {
  ancestry = istanbul()
  var scratch = Scratch(ancestry.hierarchy)
  ancestry.ancestors(member, edit scratch)
}

test "a member has each ancestor once, whatever order the members came in" {
  expect ancestors_of(0).map(ancestor => ancestor.member) == [1, 2, 3, 4]
  expect ancestors_of(2).map(ancestor => ancestor.member) == [3]
  expect ancestors_of(5) == []
}

test "an ancestor is implied from the highest level that has something under it" {
  expect ancestors_of(0).map(ancestor => ancestor.implied_from) == [2, 2, 1, 1]
}

test "the most specific members leave out their own ancestors" {
  expect istanbul().most_specific(proof_only(0), ancestors_of(0), 1) == [1, 2]
  expect istanbul().most_specific(proof_only(0), ancestors_of(0), 0) == [3, 4]
}
