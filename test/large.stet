// Evens out and splits hierarchies that are large in different ways, and prints how long each took.

import ragged { Dimension, Member, Weight, even_out }
import random

fn check(name: Str, levels: [Text], members: [Member], records: [Text], expected_members: Int) {
  start = Clock.monotonic()
  dimension = even_out(levels, members, records)
  evened = Clock.monotonic()
  if dimension.member_count() != expected_members {
    panic("{name}: {dimension.member_count()} members, and not {expected_members}")
  }

  amounts = List.filled(records.size, 1)
  for level in [0, levels.size / 2, levels.size - 1] {
    if dimension.totals(level, amounts).values().sum() != records.size {
      panic("{name}: level {level} doesn't add up")
    }

    if dimension.members_at(level).any(id => dimension.label(id).is_empty()) {
      panic("{name}: level {level} has a blank label")
    }
  }

  Console.print("{name}: evened out in {evened - start}, reported in {Clock.monotonic() - evened}")
  check_split("{name}, split equally", dimension, amounts, [])

  // No link in these hierarchies is needless, so each can have a weight.
  var weights = List<Weight>()
  for member in members {
    for at, parent in member.parents {
      weights.push(Weight { member: member.key, parent, weight: at + 1 })
    }
  }

  check_split("{name}, split by weight", dimension, amounts, weights)
}

fn check_split(name: Str, dimension: Dimension, amounts: [Int], weights: [Weight]) {
  start = Clock.monotonic()
  report = dimension.split(amounts, weights)
  split = Clock.monotonic()
  depth = dimension.levels().size
  for level in [0, depth / 2, depth - 1] {
    rows = report.rows(level)
    if rows.sum(row => row.amount) != amounts.sum() {
      panic("{name}: level {level} doesn't add up")
    }

    for row in rows {
      if row.kind is not :original { continue }
      gave = report.gave(row.key) else panic("{name}: {row.key} is unknown")
      got = report.got(row.key) else panic("{name}: {row.key} is unknown")
      if (level > 0 and gave.sum(share => share.amount) != row.amount)
          or got.sum(share => share.amount) > row.amount {
        panic("{name}: the shares of {row.key} don't add up")
      }
    }
  }

  Console.print("{name}: in {split - start}, listed and explained in {Clock.monotonic() - split}")
}

// A million products, of which a tenth have two categories and a tenth have none.
fn catalog() {
  var members = List<Member>()
  for n in 0..100 { members.push(Member { key: "d{n}", level: "Department" }) }
  for n in 0..10_000 {
    members.push(Member { key: "c{n}", level: "Category", parents: ["d{n / 100}"] })
  }

  for n in 0..1_000_000 {
    category = n / 100
    parents: List<Text> = match n % 10 {
      0 => ["c{category}", "c{(category + 100) % 10_000}"]
      1 => ["d{category / 100}"]
      else => ["c{category}"]
    }

    members.push(Member { key: "p{n}", level: "Product", parents })
  }

  // There are 10,000 pairs of categories, 100 pairs of departments and 100,000 gaps.
  records = List.filled_by(2_000_000, n => "p{n * 7 % 1_000_000}")
  check("catalog", ["Department", "Category", "Product"], members, records, members.size + 110_100)
}

// One product is in 100,000 categories, so that each of them needs a filler.
fn wide() {
  categories = List.filled_by(100_000, n => "c{n}")
  var members = categories.map(key => Member { key, level: "Category" })
  members.push(Member { key: "p", level: "Product", parents: categories })
  check("wide", ["Category", "Product"], members, List.filled(100_000, "p"), 200_002)
}

// Each level's two members are under both of those above, which makes 2^999 routes to the top.
fn deep() {
  levels = List.filled_by(1000, level => "L{level}")
  var members = List<Member>(), parents = List<Text>()
  for level in levels {
    keys: List<Text> = ["{level}a", "{level}b"]
    for key in keys { members.push(Member { key, level, parents: copy parents }) }
    parents = keys
  }

  // All but the lowest level get a combined member, and each original is continued down from there.
  check("deep", levels, members, members.map(member => member.key), 2000 + 999 + 999 * 1000)
}

// A million rows in no order are shown in a unit. The fewer amounts there are, the more rows tie,
// and with only halves, every other row has to round the other way.
fn in_a_unit() {
  var rng = random.new(1)
  var keys = List.filled_by(1_000_000, n => "warehouse-product-{n}")
  rng.shuffle(edit keys)
  dimension = even_out(["Product"], keys.map(key => Member { key, level: "Product" }), keys)
  for (least, count) in [(-1_000_000, 2_000_000), (0, 100), (50, 1)] {
    report = dimension.split(keys.map(_ => least + rng.below(count)))
    start = Clock.monotonic()
    exact = report.rows(0)
    listed = Clock.monotonic()
    rows = report.rows(0, 100)
    name = "{count.with_noun("amount", "amounts")} from {least}"
    Console.print("{name}: listed in {listed - start}, in a unit in {Clock.monotonic() - listed}")
    if rows.size != exact.size or rows.sum(row => row.amount) != report.grand_total(100) {
      panic("{name}: the rows don't add up")
    }

    for at, row in rows {
      if row.key != exact[at].key or (row.amount * 100 - exact[at].amount).abs() >= 100 {
        panic("{name}: {row.key} is out of place, or a unit from exact")
      }
    }
  }
}

fn main() {
  catalog()
  wide()
  deep()
  in_a_unit()
}
