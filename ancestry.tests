import ./helpers { member, places }

// The lowest member comes first, and has two ways to reach Turkey.
fn istanbul() -> Ancestry {
  Ancestry(Hierarchy(places, [
    member("Istanbul", "City", ["Thrace", "Anatolia"]),
    member("Thrace", "Province", ["Turkey", "Greece"]),
    member("Anatolia", "Province", ["Turkey"]),
    member("Turkey", "Country"),
    member("Greece", "Country"),
    member("Peru", "Country"),
  ]))
}

fn ancestors_of(member: Size) -> List<Ancestor> {
  var merger = Merger()
  istanbul().ancestors(member, edit merger)
}

test "a member has each ancestor once, whatever order the members came in" {
  expect ancestors_of(0).map(ancestor => ancestor.member) == [1, 2, 3, 4]
  expect ancestors_of(2).map(ancestor => ancestor.member) == [3]
  expect ancestors_of(5) == []
}

test "an ancestor is implied from the highest level that has something under it" {
  expect ancestors_of(0).map(ancestor => ancestor.implied_from) == [2, 2, 1, 1]
}

test "the example in Ancestor's comment is right" {
  ancestry = Ancestry(Hierarchy(places, [
    member("Germany", "Country"),
    member("Switzerland", "Country"),
    member("Baden", "Province", ["Germany"]),
    member("Büsingen", "City", ["Baden", "Switzerland"]),
  ]))

  var merger = Merger()
  ancestors = ancestry.ancestors(3, edit merger)
  expect ancestors.map(ancestor => ancestor.implied_from) == [1, 2, 2]
  expect ancestry.most_specific(proof_only(3), ancestors, 0) == [0, 1]
  expect ancestry.most_specific(proof_only(3), ancestors, 1) == [1, 2]
}

test "the most specific members leave out their own ancestors" {
  expect istanbul().most_specific(proof_only(0), ancestors_of(0), 1) == [1, 2]
  expect istanbul().most_specific(proof_only(0), ancestors_of(0), 0) == [3, 4]
}
