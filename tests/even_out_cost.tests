// Checks that the time and the memory of `even_out` grow as README.md says. A test counts its time
// in steps and its memory in bytes asked for, so each limit is the same on any machine.

import ragged { Member, even_out }
import random
import sim
import tasks

// Every range is in every store, and every product is in every range.
fn in_every_range(store_count: Size, range_count: Size, product_count: Size) -> List<Member> {
  stores = List.filled_by(store_count, n => "s{n}")
  ranges = List.filled_by(range_count, n => "r{n}")
  stores.map(key => Member { key, level: "Store" })
    + ranges.map(key => Member { key, level: "Range", parents: stores })
    + List.filled_by(product_count, n => Member { key: "p{n}", level: "Product", parents: ranges })
}

fn bytes_to_even_out(levels: [Text], members: [Member]) -> Int {
  sim.bytes_allocated(() => { _ = even_out(levels, members, []) })
}

// Returns the levels and members of a hierarchy in which each member has most of the level above as
// parents, and a few from further up. Any level may be narrow, wide or empty.
fn tangled(edit rng: random.Rng) -> (List<Text>, List<Member>) {
  levels = List.filled_by(3 + rng.below(3), level => "L{level}")
  var members = List<Member>()
  for at, level in levels {
    above = copy members
    for _ in 0..rng.below(50) {
      parents = above.filter(other => {
        if other.level == levels[at - 1] { rng.below(10) > 0 } else { rng.below(100) == 0 }
      })

      members.push(Member {
        key: "m{members.size}",
        level,
        parents: parents.map(other => other.key),
      })
    }
  }

  (levels, members)
}

fn ancestor_counts(levels: [Text], members: [Member]) -> Map<Text, Int> {
  dimension = even_out(levels, members, [])
  Map.of(members, member => {
    id = dimension.find(member.key) else panic("{member.key} is missing")
    (copy member.key, dimension.ancestors(id).size)
  })
}

test "products with 200 ancestors take about as much memory in 20 ranges as in one" {
  levels: List<Text> = ["Store", "Range", "Product"]
  in_one = bytes_to_even_out(levels, in_every_range(199, 1, 1000))
  in_twenty = bytes_to_even_out(levels, in_every_range(180, 20, 1000))

  // It takes 1.8 times as much, for the longer lists of parents. With room for each route, it took
  // over 20 times.
  expect in_twenty < 3 * in_one
}

test "memory goes by members, links and ancestors, and not by routes" (seed: u64) {
  var rng = random.new(seed)
  (levels, members) = tangled(edit rng)
  links = members.sum(member => member.parents.size)
  ancestors = ancestor_counts(levels, members).values().sum()

  // These are rough allowances in bytes, with none for routes. Together they're two to three times
  // what the worst hierarchy takes. A member's is large since it may need a new one at each level.
  (at_least, per_member, per_link, per_ancestor) = (2000, 2000, 100, 200)
  expect bytes_to_even_out(levels, members)
    <= at_least + per_member * members.size + per_link * links + per_ancestor * ancestors
}

test "evening out doesn't follow every link again for each combined member" {
  // There are a million links above the brands, and 3,160 pairs of brands, so following them all
  // for each pair would run out of the time that any test has.
  regions = List.filled_by(1000, n => "r{n}")
  stores = List.filled_by(1000, n => "s{n}")
  var members = regions.map(key => Member { key, level: "Region" })
  members.extend(stores.map(key => Member { key, level: "Store", parents: regions }))
  members.push(Member { key: "Acme", level: "Maker", parents: stores })
  for a in 0..80 {
    members.push(Member { key: "b{a}", level: "Brand", parents: ["Acme"] })
    for b in 0..a {
      members.push(Member { key: "p{a}.{b}", level: "Product", parents: ["b{a}", "b{b}"] })
    }
  }

  dimension = even_out(["Region", "Store", "Maker", "Brand", "Product"], members, ["p7.3"])
  expect dimension.members_at(3).count(id => dimension.origin(id) is :combined(_)) == 3160
  expect dimension.origin(dimension.member_of(0, 3)) == :combined(["b3", "b7"])
}

test "pairs of brands are quick to even out, though each store is in 300 regions" {
  regions = List.filled_by(300, n => "r{n}")
  var members = regions.map(key => Member { key, level: "Region" })
  for a in 0..40 {
    stores = List.filled_by(10, n => "s{a}.{n}")
    members.extend(stores.map(key => Member { key, level: "Store", parents: regions }))
    members.push(Member { key: "b{a}", level: "Brand", parents: stores })
    for b in 0..a {
      members.push(Member { key: "p{a}.{b}", level: "Product", parents: ["b{a}", "b{b}"] })
    }
  }

  // This is two to three times what it takes. Reading each store's regions again for each pair of
  // brands would be 780 * 20 * 300 more reads, which doesn't fit.
  count = tasks.isolated(limits: tasks.Limits { cpu: :total(120ms) }, () => {
    even_out(["Region", "Store", "Brand", "Product"], members, []).members_at(1).size
  })

  // There are 400 stores, a filler for each region, and a combined member for each brand and pair.
  expect count == 400 + 300 + 40 + 780
}

test "time goes by the ancestors of each member's parents, and not by their links" (seed: u64) {
  var rng = random.new(seed)
  (levels, upper) = tangled(edit rng)

  // Each product has two parents, so it has little to read but the links further up.
  products = List.filled_by(if upper.is_empty() { 0 } else { 500 }, n => Member {
    key: "p{n}",
    level: "Product",
    parents: List.filled_by(2, _ => upper[rng.below(upper.size)].key),
  })

  members = upper + products
  counts = ancestor_counts(levels + ["Product"], members)

  // Work is counted in reads of one ancestor. A member and a link cost more, since keys are looked
  // up and nodes are made. The rate is set so that the limit is two to three times what the worst
  // hierarchy takes, and `at_least` covers an empty one.
  (per_member, per_link) = (50, 20)
  (at_least, reads_per_us) = (10us, 12)
  work = members.sum(member => per_member + member.parents.sum(parent => per_link + counts[parent]))
  limits = tasks.Limits { cpu: :total(at_least + 1us * work / reads_per_us) }
  expect tasks.isolated(
    limits: limits,
    () => even_out(levels + ["Product"], members, []).member_count(),
  ) >= members.size
}
