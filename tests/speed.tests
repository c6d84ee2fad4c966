// Checks that a report's calls are quick. A slow one fails here by running out of time.

import ragged { Dimension, Member, even_out }

test "every sale can be labeled, though its brand is in many stores" {
  stores = List.filled_by(20_000, n => "s{n}")
  var members = stores.map(key => Member { key, level: "Store" })
  members.push(Member { key: "Acme", level: "Brand", parents: stores })
  members.push(Member { key: "Anvil", level: "Product", parents: ["Acme"] })

  dimension = even_out(["Store", "Brand", "Product"], members, List.filled(200_000, "Anvil"))
  for record in 0..dimension.record_count() {
    expect dimension.label(dimension.member_of(record, 2)) == "Anvil"
  }
}

// Two brands are in each of 100,000 stores. Below the stores, the records' paths have every kind of
// member, and each of those has 100,000 ancestors but is made of just one or two keys.
fn widely_sold() -> Dimension {
  stores = List.filled_by(100_000, n => "s{n}")
  var members = stores.map(key => Member { key, level: "Store" })
  members.extend([
    Member { key: "Acme", level: "Brand", parents: stores },
    Member { key: "Zenith", level: "Brand", parents: stores },
    Member { key: "Anvil", level: "Product", parents: ["Acme"] },
    Member { key: "Gift set", level: "Product", parents: ["Acme", "Zenith"] },
  ])

  even_out(["Store", "Aisle", "Brand", "Product"], members, ["Anvil", "Gift set", "Acme"])
}

type Call = label | origin | stands_for | is_placeholder | parent

test "a short answer is quick for any kind of member, however many ancestors it has" {
  call = each(Call.all)
  dimension = widely_sold()
  for sale in 0..50_000 {
    for id in dimension.path(sale % dimension.record_count())[1..] {
      expect match call {
        :label => dimension.label(id).size < 40
        :origin => dimension.origin(id) is :original(_)
          | :filler_below(_)
          | :combined([_, _])
          | :gap_above([_] | [_, _])
        :stands_for => dimension.stands_for(id).size <= 2
        :is_placeholder => dimension.is_placeholder(id) or dimension.level(id) > 1
        :parent => dimension.parent(id) is not none
      }
    }
  }
}

test "evening out doesn't follow every link again for each combined member" {
  // There are a million links above the brands, and 3,160 pairs of brands.
  regions = List.filled_by(1000, n => "r{n}")
  stores = List.filled_by(1000, n => "s{n}")
  var members = regions.map(key => Member { key, level: "Region" })
  members.extend(stores.map(key => Member { key, level: "Store", parents: regions }))
  members.push(Member { key: "Acme", level: "Maker", parents: stores })
  for a in 0..80 {
    members.push(Member { key: "b{a}", level: "Brand", parents: ["Acme"] })
    for b in 0..a {
      members.push(Member { key: "p{a}.{b}", level: "Product", parents: ["b{a}", "b{b}"] })
    }
  }

  dimension = even_out(["Region", "Store", "Maker", "Brand", "Product"], members, ["p7.3"])
  expect dimension.members_at(3).count(id => dimension.origin(id) is :combined(_)) == 3160
  expect dimension.origin(dimension.member_of(0, 3)) == :combined(["b3", "b7"])
}

test "a brand is quick to explain, though its product is also directly in many stores" {
  stores = List.filled_by(100_000, n => "s{n}")
  var members = stores.map(key => Member { key, level: "Store" })
  members.push(Member { key: "Acme", level: "Brand" })
  members.push(Member { key: "Anvil", level: "Product", parents: ["Acme"] + stores })

  dimension = even_out(["Store", "Brand", "Product"], members, List.filled(200_000, "Anvil"))
  for record in 0..dimension.record_count() {
    expect dimension.stands_for(dimension.member_of(record, 1)) == ["Acme"]
  }
}
