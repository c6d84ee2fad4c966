// Checks that a report's calls are quick. A slow one fails here by running out of time.

import ragged { Member, even_out }

test "every sale can be labeled, though its brand is in many stores" {
  stores = List.filled_by(20_000, n => "s{n}")
  var members = stores.map(key => Member { key, level: "Store" })
  members.push(Member { key: "Acme", level: "Brand", parents: stores })
  members.push(Member { key: "Anvil", level: "Product", parents: ["Acme"] })

  dimension = even_out(["Store", "Brand", "Product"], members, List.filled(200_000, "Anvil"))
  for record in 0..dimension.record_count() {
    expect dimension.label(dimension.member_of(record, 2)) == "Anvil"
  }
}
