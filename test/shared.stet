// Evens out hierarchies whose members share many ancestors, and prints how long each took. Name a
// hierarchy to run just that one, as for measuring its memory.

import ragged { Dimension, Member, even_out }
import random

fn timed(name: Str, levels: [Text], members: [Member], records: [Text]) -> Dimension {
  start = Clock.monotonic()
  dimension = even_out(levels, members, records)
  Console.print("{name}: evened out in {Clock.monotonic() - start}")
  dimension
}

// Every range is in every store, and every product is in every range.
fn ranges(store_count: Size, range_count: Size, product_count: Size, expected_members: Size) {
  stores = List.filled_by(store_count, n => "s{n}")
  keys = List.filled_by(range_count, n => "r{n}")
  var members = stores.map(key => Member { key, level: "Store" })
  for key in keys {
    members.push(Member { key, level: "Range", parents: stores })
  }

  for n in 0..product_count {
    members.push(Member { key: "p{n}", level: "Product", parents: keys })
  }

  name = "{product_count} products in {range_count} ranges"
  dimension = timed(name, ["Store", "Range", "Product"], members, ["p0"])
  if dimension.member_count() != expected_members
      or dimension.path(0).map(id => dimension.origin(id))
        != [:combined(stores), :combined(keys), :original("p0")] {
    panic("{name}: the members or the path are wrong")
  }
}

// Each of 2,000 brands is in 50 of 1,000 stores, and each of a million products is in two brands.
fn brands(regions_per_store: Size) {
  var rng = random.new(1)
  var members = List.filled_by(100, n => Member { key: "r{n}", level: "Region" })
  var stores = List.filled_by(1000, n => "s{n}")
  for n, key in stores {
    parents = List.filled_by(regions_per_store, i => "r{(7 * n + i) % 100}")
    members.push(Member { key, level: "Store", parents })
  }

  for n in 0..2000 {
    rng.shuffle(edit stores)
    members.push(Member { key: "b{n}", level: "Brand", parents: stores[..50] })
  }

  records = List.filled_by(1_000_000, n => "p{n}")
  for key in records {
    first = rng.below(2000)
    second = (first + 1 + rng.below(1999)) % 2000
    members.push(Member { key, level: "Product", parents: ["b{first}", "b{second}"] })
  }

  name = "stores in {regions_per_store} regions"
  dimension = timed(name, ["Region", "Store", "Brand", "Product"], members, records)
  for level in 0..4 {
    if dimension.totals(level, records.map(_ => 1)).values().sum() != 1_000_000 {
      panic("{name}: level {level} doesn't add up")
    }
  }
}

// A product is in a brand that has no parent, and directly in 100,000 stores.
fn anvil() {
  stores = List.filled_by(100_000, n => "s{n}")
  var members = stores.map(key => Member { key, level: "Store" })
  members.push(Member { key: "Acme", level: "Brand" })
  members.push(Member { key: "Anvil", level: "Product", parents: ["Acme"] + stores })

  dimension = timed("anvil", ["Store", "Brand", "Product"], members, List.filled(200_000, "Anvil"))
  start = Clock.monotonic()
  for record in 0..dimension.record_count() {
    if dimension.stands_for(dimension.member_of(record, 1)) != ["Acme"] { panic("not just Acme") }
  }

  Console.print("anvil: 200,000 answers in {Clock.monotonic() - start}")
}

fn is_wanted(name: Str) -> Bool { Env.args().all(arg => arg == name) }

fn main() {
  if is_wanted("3-ranges") { ranges(197, 3, 1_000_000, 1_000_599) }
  if is_wanted("20-ranges") { ranges(180, 20, 250_000, 250_582) }
  if is_wanted("10-regions") { brands(10) }
  if is_wanted("100-regions") { brands(100) }
  if is_wanted("anvil") { anvil() }
}
