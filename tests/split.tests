// Examples of the split report, as a user of the package would see it.

import ragged { Dimension, Member, Row, Share, SplitReport, Weight, even_out }
import sim
import tasks
import ../helpers { member, places, retail }

const shop_levels: [Text] = ["Department", "Category", "Product"]

fn weights_of(member: Str, weights: [(Str, Int)]) -> List<Weight> {
  weights.map(((parent, weight)) => Weight { member, parent, weight })
}

fn split(
  levels: [Text],
  members: [Member],
  records: [(Str, Int)],
  weights: [Weight] = [],
) -> SplitReport {
  dimension = even_out(levels, members, records.map(((key, _)) => copy key))
  dimension.split(records.map(((_, amount)) => amount), weights)
}

// Each hierarchy that several tests share has a function that splits any records by any weights,
// and one for its usual records.
fn shop(records: [(Str, Int)], weights: [Weight] = []) -> SplitReport {
  members = [
    member("Media", "Department"),
    member("Kids", "Department"),
    member("Books", "Category", ["Media"]),
    member("Toys", "Category", ["Kids"]),
    member("Atlas", "Product", ["Books"]),
    member("Kite", "Product", ["Toys"]),
    member("Popup", "Product", ["Books", "Toys"]),
    member("Card", "Product", ["Media"]),
  ]

  split(shop_levels, members, records, weights)
}

fn shop_records(popup: [Int] = [13]) -> List<(Str, Int)> {
  var records: List<(Str, Int)> = [("Atlas", 30), ("Kite", 18)]
  for amount in popup { records.push(("Popup", amount)) }
  records.extend([("Card", 25), ("Kids", 15)])
  records
}

fn shop_records_in_cents() -> List<(Str, Int)> {
  [("Atlas", 3020), ("Kite", 1790), ("Popup", 1230), ("Card", 2485), ("Kids", 1510)]
}

// Popup is the shop's only product with two parents.
fn shop_weights(books: Int, toys: Int) -> List<Weight> {
  weights_of("Popup", [("Books", books), ("Toys", toys)])
}

fn europe(records: [(Str, Int)], weights: [Weight] = []) -> SplitReport {
  members = [
    member("Germany", "Country"),
    member("Austria", "Country"),
    member("Bavaria", "Province", ["Germany"]),
    member("Munich", "City", ["Bavaria", "Germany", "Bavaria"]),
    member("Berlin", "City", ["Germany"]),
    member("Hamburg", "City", ["Germany"]),
    member("Border", "City", ["Bavaria", "Austria"]),
    member("Atlantis", "City"),
    member("Lemuria", "City"),
  ]

  split(places, members, records, weights)
}

fn europe_records() -> List<(Str, Int)> {
  [("Munich", 50), ("Berlin", 30), ("Hamburg", 5), ("Border", 9), ("Germany", 20), ("Atlantis", 2)]
}

fn listed(shares: List<Share>?) -> Text {
  (shares else panic("no such member")).map(share => "{share.key} {share.amount}").join("; ")
}

fn printed(report: SplitReport, level: Size, unit: Int = 1) -> Text {
  report.rows(level, unit).map(row => "{row.label} {row.amount}").join("; ")
}

test "a member with no weights splits equally" {
  report = shop(shop_records())
  expect listed(report.gave("Popup")) == "Books 7; Toys 6"
  expect listed(report.got("Media")) == "Books 37; Card 25"
  expect printed(report, 0) == "Media 62; Kids 39"
  expect printed(report, 1)
    == "Books 37; Toys 24; (no Category, in Media) 25; (unspecified Category: Kids) 15"
  expect printed(report, 2)
    == "Atlas 30; Kite 18; Popup 13; Card 25; (unspecified Product: Kids) 15"
}

test "a total is split by weight" {
  report = shop(shop_records(), shop_weights(1, 2))
  expect listed(report.gave("Popup")) == "Books 4; Toys 9"
  expect report.total("Media") == 59 and report.total("Kids") == 42
  expect printed(report, 0) == "Media 59; Kids 42"
  expect listed(shop(shop_records(popup: [-13]), shop_weights(1, 2)).gave("Popup"))
    == "Books -4; Toys -9"
  expect listed(shop(shop_records(), shop_weights(0, 1)).gave("Popup")) == "Books 0; Toys 13"
}

test "it's the total that's split, and not each record" {
  expect listed(shop(shop_records(popup: [1, 1, 1, 1])).gave("Popup")) == "Books 2; Toys 2"
}

test "a share is split again, and a tie goes by key and not by position" {
  members = [
    member("c", "Department"),
    member("b", "Department"),
    member("a", "Department"),
    member("Y", "Category", ["a"]),
    member("X", "Category", ["c", "b", "a"]),
    member("P", "Product", ["Y", "X"]),
  ]

  report = split(shop_levels, members, [("P", 10), ("X", 3)], weights_of("P", [("Y", 1), ("X", 3)]))
  expect listed(report.gave("P")) == "Y 2; X 8"
  expect listed(report.gave("X")) == "c 3; b 4; a 4"
  expect printed(report, 0) == "c 3; b 4; a 6"
  expect printed(report, 1) == "Y 2; X 11"
  expect printed(report, 2) == "P 10; (unspecified Product: X) 3"
}

test "keys are compared by their bytes, and names don't matter" {
  (first, second) = each(("Z", "a"), ("z", "é"), ("10", "9"), ("", "a"), ("a", "a "), ("～", "😀"))
  members = [
    Member { key: second, level: "Category", name: "A" },
    Member { key: first, level: "Category", name: "B" },
    member("Popup", "Product", [second, first]),
  ]

  report = split(shop_levels, members, [("Popup", 1)])
  expect report.total(first) == 1 and report.total(second) == 0
}

test "a link that says nothing new gets no share" {
  report = europe(europe_records())
  expect listed(report.gave("Munich")) == "Bavaria 50"
  expect listed(report.got("Germany")) == "Bavaria 54; Berlin 30; Hamburg 5"
}

test "a level has rows for what skips it, what ends above it and what has no parent" {
  report = europe(europe_records())
  expect printed(report, 0)
    == "Germany 109; Austria 5; (no Country: Atlantis) 2; (no Country: Lemuria) 0"
  expect printed(report, 1)
    == "Bavaria 54; (no Province, in Germany) 35; (unspecified Province: Germany) 20; "
      + "(no Province, in Austria) 5; (no Province: Atlantis) 2; (no Province: Lemuria) 0"
}

test "rows have kinds, keys and names, follow the input's order, and stay when they're 0" {
  members = [
    Member { key: "AT", level: "City", name: "Atlantis" },
    Member { key: "DE", level: "Country", name: "Germany" },
    Member { key: "BER", level: "City", parents: ["DE"], name: "Berlin" },
    Member { key: "BY", level: "Province", parents: ["DE"], name: "Bavaria" },
    Member { key: "PE", level: "Country", name: "Peru" },
  ]

  report = split(places, members, [("DE", 5), ("DE", -5)])
  expect report.rows(1) == [
    Row { kind: :original, key: "BY", label: "Bavaria", amount: 0 },
    Row { kind: :parentless, key: "AT", label: "(no Province: Atlantis)", amount: 0 },
    Row { kind: :skipping, key: "DE", label: "(no Province, in Germany)", amount: 0 },
    Row { kind: :unspecified, key: "DE", label: "(unspecified Province: Germany)", amount: 0 },
  ]
}

test "a member with no links has no shares, and an unknown key has no answer" {
  report = europe(europe_records())
  expect report.gave("Atlantis") == [] and report.got("Atlantis") == []
  expect report.total("Lemuria") == 0
  expect report.total("Mu") is none and report.gave("Mu") is none and report.got("Mu") is none
}

test "faulty weights are refused, naming the member" {
  records = shop_records()
  just_books = weights_of("Popup", [("Books", 1)])
  expect shop(records, just_books) fails :missing("Popup", "Toys")
  expect shop(records, shop_weights(0, 0)) fails :all_zero("Popup")
  expect shop(records, shop_weights(-1, 2)) fails :out_of_range("Popup", "Books")
  expect shop(records, shop_weights(1, 1_000_000_001)) fails :out_of_range("Popup", "Toys")

  both = shop_weights(1, 2)
  media = weights_of("Popup", [("Media", 1)])
  expect shop(records, both + just_books) fails :given_twice("Popup", "Books")
  expect shop(records, both + media) fails :link_does_not_count("Popup", "Media")

  munich = weights_of("Munich", [("Bavaria", 1), ("Germany", 1)])
  expect europe(europe_records(), munich) fails :link_does_not_count("Munich", "Germany")
}

// The hierarchy and the records of README.md's split example.
fn readme_example() -> Dimension {
  members = [
    member("Media", "Department"),
    member("Kids", "Department"),
    member("Books", "Category", ["Media"]),
    member("Toys", "Category", ["Kids"]),
    member("Popup", "Product", ["Books", "Toys"]),
    member("Card", "Product", ["Media"]),
  ]

  even_out(shop_levels, members, ["Popup", "Card", "Kids"])
}

test "each weight is checked in turn, and then each member's weights together" {
  dimension = readme_example()
  zero = weights_of("Books", [("Media", 0)])
  incomplete = weights_of("Popup", [("Books", 1)])
  unlinked = weights_of("Card", [("Kids", -1)])
  amounts = [13, 25, 15]
  expect dimension.split(amounts, zero + incomplete + unlinked) fails :link_does_not_count(
    "Card",
    "Kids",
  )
  expect dimension.split(amounts, incomplete + zero) fails :all_zero("Books")
}

test "splitting again changes neither the Dimension nor an earlier report, even if it's refused" {
  dimension = readme_example()
  amounts = [13, 25, 15]
  first = dimension.split(amounts, shop_weights(1, 2))
  expect dimension.split(amounts, weights_of("Popup", [("Books", 1)])) fails :missing(
    "Popup",
    "Toys",
  )
  last = dimension.split(amounts, shop_weights(3, 1))

  expect printed(first, 0) == "Media 29; Kids 24" and printed(last, 0) == "Media 35; Kids 18"
  expect first.levels() == shop_levels and last.levels() == shop_levels
  expect dimension.totals(0, amounts).map((id, total) => "{dimension.label(id)} {total}")
    == ["Media 25", "Kids 15", "Media + Kids 13"]
}

test "a total that's too large for an Int is split exactly" {
  report =
    shop(shop_records(popup: [9223372036854775807; 3]), shop_weights(1_000_000_000, 999_999_999))
  expect report.total("Popup") == i128.parse("27670116110564327421")
  expect listed(report.gave("Popup")) == "Books 13835058062199692742; Toys 13835058048364634679"
}

test "forty levels of shared members don't multiply the work" {
  levels = List.filled_by(40, level => "L{level}")
  var members = List<Member>(), parents = List<Text>()
  for at, level in levels {
    keys: List<Text> = ["a{at}", "b{at}"]
    for key in keys { members.push(member(key, level, parents)) }
    parents = keys
  }

  report = split(levels, members, [("a39", 101)])
  expect report.total("a0") == 51 and report.total("b0") == 50
  expect printed(report, 0) == "a0 51; b0 50"
}

test "keys and level names may be empty, and aren't trimmed or folded" {
  members = [
    member("", ""),
    member("a", "Item", [""]),
    member("A", "Item"),
    member("a ", "Item", [""]),
  ]

  dimension = even_out(["", "Item"], members, ["a", "A", "a ", ""])
  report = dimension.split([1, 2, 4, 8])
  expect dimension.member_count() == 6
  expect printed(report, 0) == " 13; (no : A) 2"
  expect printed(report, 1) == "a 1; A 2; a  4; (unspecified Item: ) 8"
}

test "a hierarchy may be empty" {
  expect split([], [], []).total("") is none
  expect split(shop_levels, [], []).rows(each(0..3)) == []
}

test "a level that's out of range, or the wrong number of amounts, panics" {
  sim.allow_panics(1)
  (level, count) = each((3, 1), (0, 0), (0, 2))
  dimension = even_out(shop_levels, [member("Media", "Department")], ["Media"])
  expect tasks.isolated(
    () => dimension.split(List.filled(count, 1)).rows(level).size
  ) fails tasks.StopReport { .. }
}

test "one report has a grand total in any unit" {
  report = shop(shop_records_in_cents(), shop_weights(1, 2))
  expect report.grand_total(100) == 100 and report.grand_total(100_000) == 0
  expect report.grand_total(1) == 10035 and report.grand_total() == 10035
  expect split([], [], []).grand_total(100) == 0
}

test "rows can be shown in dollars, while totals and shares stay in cents" {
  report = shop(shop_records_in_cents(), shop_weights(1, 2))
  expect printed(report, 0, 100) == "Media 59; Kids 41"
  expect printed(report, 1, 100)
    == "Books 34; Toys 26; (no Category, in Media) 25; (unspecified Category: Kids) 15"
  expect printed(report, 2, 100)
    == "Atlas 30; Kite 18; Popup 12; Card 25; (unspecified Product: Kids) 15"
  expect listed(report.gave("Popup")) == "Books 410; Toys 820" and report.total("Media") == 5915
}

test "a unit of 1 changes nothing, and rows that come to 0 stay" {
  report = shop(shop_records_in_cents(), shop_weights(1, 2))
  level = each(0..3)
  expect printed(report, 0, 1) == "Media 5915; Kids 4120"
  expect report.rows(level, 1) == report.rows(level)
  expect report.rows(level, 100_000) == report.rows(level).map(row => Row { ..row, amount: 0 })
}

test "every kind of row can be shown in thousands" {
  report = europe([
    ("Munich", 50200),
    ("Berlin", 29900),
    ("Hamburg", 5000),
    ("Border", 8200),
    ("Germany", 19800),
    ("Atlantis", 300),
  ])

  expect report.grand_total(1000) == 113
  expect printed(report, 0, 1000)
    == "Germany 109; Austria 4; (no Country: Atlantis) 0; (no Country: Lemuria) 0"
  expect printed(report, 1, 1000)
    == "Bavaria 54; (no Province, in Germany) 35; (unspecified Province: Germany) 20; "
      + "(no Province, in Austria) 4; (no Province: Atlantis) 0; (no Province: Lemuria) 0"
}

fn expect_only_atlas(report: SplitReport, unit: Int, shown: Int) {
  expect printed(report, 0, unit) == "Media {shown}; Kids 0"
  expect printed(report, 1, unit) == "Books {shown}; Toys 0; (no Category, in Media) 0"
  expect printed(report, 2, unit) == "Atlas {shown}; Kite 0; Popup 0; Card 0"
}

test "an amount goes to the nearest unit, and a half goes away from 0" {
  (amounts, shown): (List<Int>, Int) =
    each(([249], 2), ([250], 3), ([-249], -2), ([-250], -3), ([40, 40, 40, 40], 2))
  report = shop(amounts.map(amount => ("Atlas", amount)))
  expect report.grand_total(100) == shown
  expect_only_atlas(report, 100, shown)
}

test "a total that's too large for an Int can be shown in any unit" {
  (unit, shown) = each((1000, 27670116110564327), (9223372036854775807, 3))
  report = shop([("Atlas", 9223372036854775807); 3])
  expect report.grand_total(unit) == shown
  expect_only_atlas(report, unit, shown)
}

test "a unit below 1 panics" {
  sim.allow_panics(1)
  unit = each(0, -100, Int.min_value())
  is_total = each(true, false)
  report = shop(shop_records_in_cents(), shop_weights(1, 2))
  expect tasks.isolated(() => if is_total {
    report.grand_total(unit)
  } else {
    report.rows(0, unit)[0].amount
  }) fails tasks.StopReport { .. }
}

// Returns what a unit of 100 shows for members that have these keys and amounts.
fn in_hundreds(records: [(Str, Int)]) -> List<i128> {
  report = split(["Store"], records.map(((key, _)) => member(key, "Store")), records)
  shown = report.rows(0, 100).map(row => row.amount)
  expect shown.sum() == report.grand_total(100)
  shown
}

test "if the nearest numbers don't add up, the rows that were closest round the other way" {
  expect in_hundreds([("a", 130), ("b", 240), ("c", 320)]) == [1, 3, 3]
  expect in_hundreds([("a", 170), ("b", 260), ("c", 380)]) == [2, 2, 4]
  expect in_hundreds([("a", -130), ("b", -240), ("c", -320)]) == [-1, -3, -3]
  expect in_hundreds([("a", 0), ("b", 130), ("c", -260), ("d", 500)]) == [0, 1, -2, 5]
  expect in_hundreds([("a", 41), ("b", 44), ("c", 42), ("d", 43)]) == [0, 1, 0, 1]
}

test "if the nearest numbers do add up, none is changed" {
  expect in_hundreds([("a", -50), ("b", 50)]) == [-1, 1]
  expect in_hundreds([("a", 49), ("b", 49), ("c", 51), ("d", 51)]) == [0, 0, 1, 1]
}

test "of rows that were equally close, the first key moves, whatever its position" {
  expect in_hundreds([("b", 40), ("a", 40), ("c", 40)]) == [0, 1, 0]
  expect in_hundreds([("b", -40), ("a", -40), ("c", -40)]) == [0, -1, 0]
  expect in_hundreds([("a", 50), ("Z", 50)]) == [1, 0]
  expect printed(shop([("Media", 40), ("Card", 40)]), 1, 100)
    == "Books 0; Toys 0; (no Category, in Media) 1; (unspecified Category: Media) 0"
}

test "each level is rounded by itself, to the same grand total" {
  members = [
    member("East", "Region"),
    member("Mall", "Store", ["East"]),
    member("Acme", "Brand"),
    member("Anvil", "Product", ["East"]),
    member("Rope", "Product", ["Mall", "Acme"]),
  ]

  report = split(retail, members, [("Anvil", 140), ("Rope", 281), ("Mall", 30)])
  expect report.grand_total(100) == 5
  expect printed(report, 0) == "East 310; (no Region: Acme) 141"
  expect printed(report, 0, 100) == "East 3; (no Region: Acme) 2"
  expect printed(report, 1) == "Mall 170; (no Store, in East) 140; (no Store: Acme) 141"
  expect printed(report, 1, 100) == "Mall 2; (no Store, in East) 1; (no Store: Acme) 2"
  expect printed(report, 2)
    == "Acme 141; (no Brand, in East) 140; (no Brand, in Mall) 140; (unspecified Brand: Mall) 30"
  expect printed(report, 2, 100)
    == "Acme 2; (no Brand, in East) 2; (no Brand, in Mall) 1; (unspecified Brand: Mall) 0"
  expect printed(report, 3) == "Anvil 140; Rope 281; (unspecified Product: Mall) 30"
  expect printed(report, 3, 100) == "Anvil 2; Rope 3; (unspecified Product: Mall) 0"
}

test "multiplying small amounts by 1,000, as README.md advises, evens out the ties" {
  (scale, shown) = each((1, "a 300; b 0; c 0"), (1000, "a 100; b 100; c 100"))
  departments: List<Text> = ["a", "b", "c"]
  products = List.filled_by(300, n => "p{n}")
  members = departments.map(key => member(key, "Department"))
    + products.map(key => member(key, "Product", departments))
  report = even_out(shop_levels, members, products).split(List.filled(300, scale))
  expect printed(report, 0, scale) == shown
}

test "with hundreds of parents it takes a factor of 1,000,000, as README.md advises" {
  set_time_limit(120s)
  stores = List.filled_by(300, n => "s{n.zero_pad(3)}")
  products = List.filled_by(3000, n => "p{n}")
  members =
    stores.map(key => member(key, "Store")) + products.map(key => member(key, "Product", stores))
  dimension = even_out(["Store", "Product"], members, products)
  for (scale, first, last) in [(1000, 12, 9), (1_000_000, 10, 10)] {
    rows = dimension.split(List.filled(3000, scale)).rows(0, scale)
    expect rows[0].amount == first and rows[299].amount == last
  }
}

test "a new link can move money, even with a weight of 0" {
  (toys_weights, expected): (List<(Str, Int)>, Str) = each(
    ([("Kids", 1)], "Media 500; Kids 500"),
    ([("Kids", 1), ("Media", 0)], "Media 0; Kids 1000"),
  )

  members = [
    member("Media", "Department"),
    member("Kids", "Department"),
    member("Toys", "Category", toys_weights.map(((parent, _)) => copy parent)),
    member("Card", "Product", ["Toys", "Media"]),
  ]

  report = split(shop_levels, members, [("Card", 1000)], weights_of("Toys", toys_weights))
  expect printed(report, 0) == expected
}

test "a category with no department takes its share, but not in the evened-out totals" {
  members = [
    member("Media", "Department"),
    member("Books", "Category", ["Media"]),
    member("Sale", "Category"),
    member("Atlas", "Product", ["Books", "Sale"]),
  ]

  dimension = even_out(shop_levels, members, ["Atlas"])
  expect dimension.totals(0, [1000]).map((id, total) => "{dimension.label(id)} {total}")
    == ["Media 1000", "(no Department: Sale) 0"]
  expect printed(dimension.split([1000]), 0) == "Media 500; (no Department: Sale) 500"
}
