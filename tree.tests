import ./helpers { member, places }
import ./hierarchy { Hierarchy, Member }

fn tree_of(members: [Member], records: [Size] = []) -> Tree {
  require every record in records { record < members.size }

  Tree(Hierarchy(places, members), records)
}

// Spells out the way from the top to a node. A new node is shown by its kind and its number.
fn Tree.route(self, id: Size) -> Text {
  node = @nodes[id]
  name = if node.kind is :original {
    copy @ancestry.hierarchy.members[id].key
  } else {
    "{node.kind.name} {id}"
  }

  if node.parent is some(parent) { "{@route(parent)} > {name}" } else { name }
}

test "a skipped level gets a placeholder for each member that skips it" {
  tree = tree_of([
    member("Germany", "Country"),
    member("Berlin", "City", ["Germany"]),
    member("Hamburg", "City", ["Germany"]),
  ])

  expect tree.route(1) == "Germany > gap 3 > Berlin"
  expect tree.route(2) == "Germany > gap 4 > Hamburg"
}

test "members with no parent don't share placeholders" {
  tree = tree_of([member("Atlantis", "City"), member("El Dorado", "City")])
  expect tree.route(0) == "gap 2 > gap 3 > Atlantis"
  expect tree.route(1) == "gap 4 > gap 5 > El Dorado"
}

test "members with the same parents share a combined member" {
  tree = tree_of([
    member("Albury", "City", ["NSW", "Victoria"]),
    member("Echuca", "City", ["Victoria", "NSW"]),
    member("NSW", "Province", ["Australia"]),
    member("Victoria", "Province", ["Australia"]),
    member("Australia", "Country"),
  ])

  expect tree.route(0) == "Australia > combined 5 > Albury"
  expect tree.route(1) == "Australia > combined 5 > Echuca"
}

test "parents from different branches are combined all the way up" {
  tree = tree_of([
    member("Baarle", "City", ["Antwerp", "Brabant"]),
    member("Antwerp", "Province", ["Belgium"]),
    member("Brabant", "Province", ["Netherlands"]),
    member("Belgium", "Country"),
    member("Netherlands", "Country"),
  ])

  expect tree.route(0) == "combined 5 > combined 6 > Baarle"
  expect tree.route(1) == "Belgium > Antwerp"
}

test "a link that says nothing new adds no member" {
  tree = tree_of([
    member("Canada", "Country"),
    member("Ontario", "Province", ["Canada"]),
    member("Ottawa", "City", each(["Ontario", "Canada"], ["Ontario", "Ontario"])),
  ])

  expect tree.route(2) == "Canada > Ontario > Ottawa" and tree.nodes.size == 3
}

test "a city's second country isn't passed on to its province" {
  tree = tree_of([
    member("Germany", "Country"),
    member("Switzerland", "Country"),
    member("Baden", "Province", ["Germany"]),
    member("Büsingen", "City", ["Baden", "Switzerland"]),
    member("Freiburg", "City", ["Baden"]),
  ])

  expect tree.route(3) == "combined 5 > combined 6 > Büsingen"
  expect tree.route(4) == "Germany > Baden > Freiburg"
}

test "a branch that ends early is continued to the lowest level, even with no record" {
  tree = tree_of([member("Monaco", "Country")])
  expect tree.route(2) == "Monaco > filler 1 > filler 2" and tree.nodes.size == 3
}

test "records against a whole country are kept apart from its cities" {
  tree = tree_of([member("Germany", "Country"), member("Berlin", "City", ["Germany"])], [0, 1, 0])
  expect tree.leaves.map(leaf => tree.route(leaf)) == [
    "Germany > filler 3 > filler 4",
    "Germany > gap 2 > Berlin",
    "Germany > filler 3 > filler 4",
  ]
}

test "a member whose children all moved to a combined member is continued too" {
  tree = tree_of([
    member("Australia", "Country"),
    member("NSW", "Province", ["Australia"]),
    member("Victoria", "Province", ["Australia"]),
    member("Albury", "City", ["NSW", "Victoria"]),
  ])

  expect tree.route(5) == "Australia > NSW > filler 5"
  expect tree.route(6) == "Australia > Victoria > filler 6"
}
