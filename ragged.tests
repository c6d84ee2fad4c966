import sim
import tasks
import ./helpers { member, places, retail }

fn ids(indexes: [Size]) -> List<Id> { indexes.map(index => Id { index }) }

test "a regular hierarchy comes back unchanged" {
  members = [
    member("Ottawa", "City", ["Ontario"]),
    member("Canada", "Country"),
    member("Ontario", "Province", ["Canada"]),
    member("Toronto", "City", ["Ontario"]),
  ]

  dimension = even_out(places, members, ["Toronto", "Ottawa"])
  expect dimension.levels() == places
  expect dimension.member_count() == 4 and dimension.record_count() == 2
  expect dimension.path(0) == ids([1, 2, 3]) and dimension.path(1) == ids([1, 2, 0])
  expect dimension.members_at(2) == ids([0, 3])
  expect dimension.find("Ontario") == Id { index: 2 } and dimension.find("Quebec") is none
  expect dimension.level(Id { index: 2 }) == 1
  expect dimension.parent(Id { index: 2 }) == Id { index: 1 }
  expect dimension.parent(Id { index: 1 }) is none
}

test "a path has a member at each level, wherever its record is" {
  members = [member("Germany", "Country"), member("Berlin", "City", ["Germany"])]
  dimension = even_out(places, members, ["Berlin", "Germany"])
  expect dimension.path(0) == ids([0, 2, 1]) and dimension.path(1) == ids([0, 3, 4])
}

test "a record against an unknown member is refused" {
  expect even_out(places, [member("Peru", "Country")], ["Peru", "Lima"]) fails :unknown_member(
    1,
    "Lima",
  )
}

test "of several problems, the first kind is reported" {
  levels: List<Text> = ["Country", "City"]
  members = [member("Lima", "City", ["Chile"]), member("Kent", "County"), member("Lima", "City")]
  expect even_out(levels + ["City"], members, ["Oslo"]) fails :duplicate_level("City")
  expect even_out(levels, members, ["Oslo"]) fails :duplicate_member("Lima")
  expect even_out(levels, members[..2], ["Oslo"]) fails :unknown_level("Kent", "County")
  expect even_out(levels, members[..1], ["Oslo"]) fails :unknown_parent("Lima", "Chile")
}

test "a hierarchy may be empty, or have just one level" {
  expect even_out([], [], []).member_count() == 0
  expect even_out(places, [], []).members_at(each(0..3)) == []
  expect even_out(["Country"], [member("Peru", "Country")], ["Peru"]).path(0) == ids([0])
}

fn Dimension.labels(self, record: Size) -> List<Text> { @path(record).map(id => @label(id)) }
fn Dimension.origins(self, record: Size) -> List<Origin> { @path(record).map(id => @origin(id)) }

fn Dimension.originals(self, record: Size) -> List<List<Text>> {
  @path(record).map(id => @stands_for(id))
}

test "placeholders are marked, and say which member they're for" {
  members = [
    Member { key: "DE", level: "Country", name: "Germany" },
    Member { key: "BER", level: "City", parents: ["DE"], name: "Berlin" },
  ]

  dimension = even_out(places, members, ["BER", "DE"])
  expect dimension.path(0).map(id => dimension.is_placeholder(id)) == [false, true, false]
  expect dimension.origins(0) == [:original("DE"), :gap_above(["BER"]), :original("BER")]
  expect dimension.labels(0) == ["Germany", "(no Province: Berlin)", "Berlin"]
  expect dimension.originals(0) == [["DE"], [], ["BER"]]

  expect dimension.path(1).map(id => dimension.is_placeholder(id)) == [false, true, true]
  expect dimension.origins(1) == [:original("DE"), :filler_below("DE"), :filler_below("DE")]
  expect dimension.labels(1)
    == ["Germany", "(unspecified Province: Germany)", "(unspecified City: Germany)"]
  expect dimension.originals(1) == [["DE"], [], []]
}

test "a combined member is explained by its parts, and so is a gap above it" {
  members = [
    member("North", "Province"),
    member("South", "Province"),
    member("Midway", "City", ["South", "North"]),
  ]

  dimension = even_out(places, members, ["Midway"])
  expect dimension.origins(0)
    == [:gap_above(["North", "South"]), :combined(["North", "South"]), :original("Midway")]
  expect dimension.labels(0) == ["(no Country: North + South)", "North + South", "Midway"]
  expect dimension.originals(0) == [[], ["North", "South"], ["Midway"]]
}

test "an origin's keys and a label's names follow the order of the input's members" {
  books = member("Books", "Province")
  toys = member("Toys", "Province")
  both = member("Pop-up book", "City", each(["Books", "Toys"], ["Toys", "Books"]))

  first = even_out(places, [books, toys, both], ["Pop-up book"])
  expect first.origins(0)[..2] == [:gap_above(["Books", "Toys"]), :combined(["Books", "Toys"])]
  expect first.labels(0)[1] == "Books + Toys"

  second = even_out(places, [toys, books, both], ["Pop-up book"])
  expect second.origins(0)[..2] == [:gap_above(["Toys", "Books"]), :combined(["Toys", "Books"])]
  expect second.labels(0)[1] == "Toys + Books"
}

test "parents at different levels can be told apart again" {
  members = [
    member("Baden", "Province", ["Germany"]),
    member("Germany", "Country"),
    member("Switzerland", "Country"),
    member("Büsingen", "City", ["Baden", "Switzerland"]),
  ]

  dimension = even_out(places, members, ["Büsingen"])
  expect dimension.labels(0) == ["Germany + Switzerland", "Baden + Switzerland", "Büsingen"]
  expect dimension.originals(0) == [["Germany", "Switzerland"], ["Baden"], ["Büsingen"]]
}

test "a combined member stands for just the parts at its level, and a gap above it for none" {
  members = [
    member("Anvil", "Product", ["Acme", "Zenith", "West"]),
    member("Zenith", "Brand", ["East"]),
    member("Acme", "Brand"),
    member("West", "Region"),
    member("East", "Region"),
  ]

  dimension = even_out(retail, members, ["Anvil"])
  expect dimension.member_count() == 16 and dimension.path(0) == ids([5, 6, 7, 0])
  expect dimension.labels(0)
    == ["West + East", "(no Store: Zenith + Acme + West)", "Zenith + Acme + West", "Anvil"]
  expect dimension.originals(0) == [["West", "East"], [], ["Zenith", "Acme"], ["Anvil"]]
  expect ids([6, 7, 0]).map(id => dimension.ancestors(id))
    == [["West", "East"], ["West", "East"], ["Zenith", "Acme", "West", "East"]]
}

test "links that say nothing new lead to the same combined member" {
  members = [
    member("East", "Region"),
    member("Mall", "Store", ["East"]),
    member("Acme", "Brand", ["Mall"]),
    member("Zenith", "Brand", ["Mall"]),
    member("Anvil", "Product", ["East", "Zenith", "Mall", "Acme", "Zenith"]),
    member("Rope", "Product", ["Acme", "Zenith"]),
  ]

  dimension = even_out(retail, members, ["Anvil", "Rope"])
  expect dimension.member_count() == 9
  expect dimension.path(0) == ids([0, 1, 6, 4]) and dimension.path(1) == ids([0, 1, 6, 5])
  expect dimension.labels(0) == ["East", "Mall", "Acme + Zenith", "Anvil"]

  filler = Id { index: 7 }
  expect dimension.origin(filler) == :filler_below("Acme") and dimension.stands_for(filler) == []
  expect dimension.ancestors(filler) == ["East", "Mall", "Acme"]
}

test "an original member isn't confused with a new one that has the same label" {
  members = [
    member("A", "Country"),
    member("B", "Country"),
    member("A + B", "Country"),
    member("shared", "Province", ["A", "B"]),
  ]

  dimension = even_out(places, members, ["shared", "A + B"])
  expect dimension.labels(0)[0] == dimension.labels(1)[0]
  expect dimension.path(0)[0] != dimension.path(1)[0]
}

fn Dimension.report(self, level: Size, amounts: [Int]) -> List<Text> {
  @totals(level, amounts).map((id, total) => "{@label(id)} = {total}")
}

test "a product in two categories is counted once" {
  members = [
    member("Books", "Category"),
    member("Toys", "Category"),
    member("Atlas", "Product", ["Books"]),
    member("Pop-up book", "Product", ["Books", "Toys"]),
  ]

  records: List<Text> = ["Atlas", "Pop-up book", "Books", "Atlas"]
  dimension = even_out(["Category", "Product"], members, records)
  amounts = [30, 12, 5, -10]
  expect dimension.report(0, amounts) == ["Books = 25", "Toys = 0", "Books + Toys = 12"]
  expect dimension.report(1, amounts) == [
    "Atlas = 20",
    "Pop-up book = 12",
    "(unspecified Product: Books) = 5",
    "(unspecified Product: Toys) = 0",
  ]
}

test "totals don't overflow" {
  amount = each(Int.max_value(), Int.min_value())
  dimension = even_out(["Country"], [member("Peru", "Country")], ["Peru", "Peru", "Peru"])
  expect dimension.totals(0, [amount; 3]).values() == [i128(amount) * 3]
}

test "a member's ancestors can be recovered without any record" {
  members = [
    member("Baden", "Province", ["Germany"]),
    member("Germany", "Country"),
    member("Switzerland", "Country"),
    member("Büsingen", "City", ["Baden", "Switzerland"]),
  ]

  dimension = even_out(places, members, [])
  expect ids([0, 1, 2, 3]).map(id => dimension.ancestors(id))
    == [["Germany"], [], [], ["Baden", "Germany", "Switzerland"]]
}

type Mistake = record | level | id | too_few_amounts | too_many_amounts

test "a caller's mistake panics, and doesn't give a wrong answer" {
  sim.allow_panics(1)
  mistake = each(Mistake.all)
  dimension = even_out(["Country"], [member("Peru", "Country")], ["Peru"])
  expect tasks.isolated(() => match mistake {
    :record => dimension.path(1).size
    :level => dimension.members_at(1).size
    :id => dimension.label(Id { index: 1 }).size
    :too_few_amounts => dimension.totals(0, []).size
    :too_many_amounts => dimension.totals(0, [1, 2]).size
  }) fails tasks.StopReport { .. }
}
