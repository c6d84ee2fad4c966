// Examples of the split report, as a user of the package would see it.

import ragged { Dimension, Member, Share, SplitReport, Weight, even_out }

const shop_levels: [Text] = ["Department", "Category", "Product"]

fn member(key: Str, level: Str, parents: [Text] = []) -> Member { Member { key, level, parents } }

fn weights_of(member: Str, weights: [(Str, Int)]) -> List<Weight> {
  weights.map(((parent, weight)) => Weight { member, parent, weight })
}

fn split(
  levels: [Text],
  members: [Member],
  records: [(Str, Int)],
  weights: [Weight] = [],
) -> SplitReport {
  dimension = even_out(levels, members, records.map(((key, _)) => copy key))
  dimension.split(records.map(((_, amount)) => amount), weights)
}

// The shop, with these amounts and weights for Popup, which is in two categories.
fn shop(amounts: [Int], weights: [(Str, Int)] = []) -> SplitReport {
  members = [
    member("Media", "Department"),
    member("Kids", "Department"),
    member("Books", "Category", ["Media"]),
    member("Toys", "Category", ["Kids"]),
    member("Atlas", "Product", ["Books"]),
    member("Kite", "Product", ["Toys"]),
    member("Popup", "Product", ["Books", "Toys"]),
    member("Card", "Product", ["Media"]),
  ]

  var records: List<(Str, Int)> = [("Atlas", 30), ("Kite", 18)]
  for amount in amounts { records.push(("Popup", amount)) }
  records.extend([("Card", 25), ("Kids", 15)])
  split(shop_levels, members, records, weights_of("Popup", weights))
}

fn listed(shares: List<Share>?) -> Text {
  (shares else panic("no such member")).map(share => "{share.key} {share.amount}").join("; ")
}

test "a member with no weights splits equally" {
  report = shop([13])
  expect listed(report.gave("Popup")) == "Books 7; Toys 6"
  expect listed(report.got("Media")) == "Books 37; Card 25"
}

test "a total is split by weight" {
  report = shop([13], [("Books", 1), ("Toys", 2)])
  expect listed(report.gave("Popup")) == "Books 4; Toys 9"
  expect report.total("Media") == 59 and report.total("Kids") == 42
  expect listed(shop([-13], [("Books", 1), ("Toys", 2)]).gave("Popup")) == "Books -4; Toys -9"
  expect listed(shop([13], [("Books", 0), ("Toys", 1)]).gave("Popup")) == "Books 0; Toys 13"
}

test "it's the total that's split, and not each record" {
  expect listed(shop([1, 1, 1, 1]).gave("Popup")) == "Books 2; Toys 2"
}

test "a share is split again, and a tie goes by key and not by position" {
  members = [
    member("c", "Department"),
    member("b", "Department"),
    member("a", "Department"),
    member("Y", "Category", ["a"]),
    member("X", "Category", ["c", "b", "a"]),
    member("P", "Product", ["Y", "X"]),
  ]

  report = split(shop_levels, members, [("P", 10), ("X", 3)], weights_of("P", [("Y", 1), ("X", 3)]))
  expect listed(report.gave("P")) == "Y 2; X 8"
  expect listed(report.gave("X")) == "c 3; b 4; a 4"
}

test "keys are compared by their bytes, and names don't matter" {
  (first, second) = each(("Z", "a"), ("z", "é"), ("10", "9"), ("", "a"), ("a", "a "), ("～", "😀"))
  members = [
    Member { key: second, level: "Category", name: "A" },
    Member { key: first, level: "Category", name: "B" },
    member("Popup", "Product", [second, first]),
  ]

  report = split(shop_levels, members, [("Popup", 1)])
  expect report.total(first) == 1 and report.total(second) == 0
}

fn map_of_europe(weights: [Weight] = []) -> SplitReport {
  members = [
    member("Germany", "Country"),
    member("Austria", "Country"),
    member("Bavaria", "Province", ["Germany"]),
    member("Munich", "City", ["Bavaria", "Germany", "Bavaria"]),
    member("Berlin", "City", ["Germany"]),
    member("Hamburg", "City", ["Germany"]),
    member("Border", "City", ["Bavaria", "Austria"]),
    member("Atlantis", "City"),
    member("Lemuria", "City"),
  ]

  records = [
    ("Munich", 50),
    ("Berlin", 30),
    ("Hamburg", 5),
    ("Border", 9),
    ("Germany", 20),
    ("Atlantis", 2),
  ]

  split(["Country", "Province", "City"], members, records, weights)
}

test "a link that says nothing new gets no share" {
  report = map_of_europe()
  expect listed(report.gave("Munich")) == "Bavaria 50"
  expect listed(report.got("Germany")) == "Bavaria 54; Berlin 30; Hamburg 5"
}

test "a member with no links has no shares, and an unknown key has no answer" {
  report = map_of_europe()
  expect report.gave("Atlantis") == [] and report.got("Atlantis") == []
  expect report.total("Lemuria") == 0
  expect report.total("Mu") is none and report.gave("Mu") is none and report.got("Mu") is none
}

test "faulty weights are refused, naming the member" {
  expect shop([13], [("Books", 1)]) fails :missing("Popup", "Toys")
  expect shop([13], [("Books", 0), ("Toys", 0)]) fails :all_zero("Popup")
  expect shop([13], [("Books", -1), ("Toys", 2)]) fails :out_of_range("Popup", "Books")
  expect shop([13], [("Books", 1), ("Toys", 1_000_000_001)]) fails :out_of_range("Popup", "Toys")

  both = [("Books", 1), ("Toys", 2)]
  expect shop([13], both + [("Books", 1)]) fails :given_twice("Popup", "Books")
  expect shop([13], both + [("Media", 1)]) fails :link_does_not_count("Popup", "Media")

  munich = weights_of("Munich", [("Bavaria", 1), ("Germany", 1)])
  expect map_of_europe(munich) fails :link_does_not_count("Munich", "Germany")
}

test "a total that's too large for an Int is split exactly" {
  report = shop([9223372036854775807; 3], [("Books", 1_000_000_000), ("Toys", 999_999_999)])
  expect report.total("Popup") == i128.parse("27670116110564327421")
  expect listed(report.gave("Popup")) == "Books 13835058062199692742; Toys 13835058048364634679"
}

test "forty levels of shared members don't multiply the work" {
  levels = List.filled_by(40, level => "L{level}")
  var members = List<Member>(), parents = List<Text>()
  for at, level in levels {
    keys: List<Text> = ["a{at}", "b{at}"]
    for key in keys { members.push(member(key, level, parents)) }
    parents = keys
  }

  report = split(levels, members, [("a39", 101)])
  expect report.total("a0") == 51 and report.total("b0") == 50
}
