// Checks that a report's calls are quick. A slow one fails here by running out of time.

import ragged { Dimension, Id, Member, even_out }
import random
import sim
import tasks

test "every sale can be labeled, though its brand is in many stores" {
  stores = List.filled_by(20_000, n => "s{n}")
  var members = stores.map(key => Member { key, level: "Store" })
  members.push(Member { key: "Acme", level: "Brand", parents: stores })
  members.push(Member { key: "Anvil", level: "Product", parents: ["Acme"] })

  dimension = even_out(["Store", "Brand", "Product"], members, List.filled(200_000, "Anvil"))
  for record in 0..dimension.record_count() {
    expect dimension.label(dimension.member_of(record, 2)) == "Anvil"
  }
}

// Two brands are in each of 100,000 stores. Below the stores, the records' paths have every kind of
// member, and each of those has 100,000 ancestors but is made of just one or two keys.
fn widely_sold() -> Dimension {
  stores = List.filled_by(100_000, n => "s{n}")
  var members = stores.map(key => Member { key, level: "Store" })
  members.extend([
    Member { key: "Acme", level: "Brand", parents: stores },
    Member { key: "Zenith", level: "Brand", parents: stores },
    Member { key: "Anvil", level: "Product", parents: ["Acme"] },
    Member { key: "Gift set", level: "Product", parents: ["Acme", "Zenith"] },
  ])

  even_out(["Store", "Aisle", "Brand", "Product"], members, ["Anvil", "Gift set", "Acme"])
}

type Call = label | origin | stands_for | is_placeholder | parent

test "a short answer is quick for any kind of member, however many ancestors it has" {
  call = each(Call.all)
  dimension = widely_sold()
  for sale in 0..50_000 {
    for id in dimension.path(sale % dimension.record_count())[1..] {
      expect match call {
        :label => dimension.label(id).size < 40
        :origin => dimension.origin(id) is :original(_)
          | :filler_below(_)
          | :combined([_, _])
          | :gap_above([_] | [_, _])
        :stands_for => dimension.stands_for(id).size <= 2
        :is_placeholder => dimension.is_placeholder(id) or dimension.level(id) > 1
        :parent => dimension.parent(id) is not none
      }
    }
  }
}

test "evening out doesn't follow every link again for each combined member" {
  // There are a million links above the brands, and 3,160 pairs of brands.
  regions = List.filled_by(1000, n => "r{n}")
  stores = List.filled_by(1000, n => "s{n}")
  var members = regions.map(key => Member { key, level: "Region" })
  members.extend(stores.map(key => Member { key, level: "Store", parents: regions }))
  members.push(Member { key: "Acme", level: "Maker", parents: stores })
  for a in 0..80 {
    members.push(Member { key: "b{a}", level: "Brand", parents: ["Acme"] })
    for b in 0..a {
      members.push(Member { key: "p{a}.{b}", level: "Product", parents: ["b{a}", "b{b}"] })
    }
  }

  dimension = even_out(["Region", "Store", "Maker", "Brand", "Product"], members, ["p7.3"])
  expect dimension.members_at(3).count(id => dimension.origin(id) is :combined(_)) == 3160
  expect dimension.origin(dimension.member_of(0, 3)) == :combined(["b3", "b7"])
}

test "a brand is quick to explain, though its product is also directly in many stores" {
  stores = List.filled_by(100_000, n => "s{n}")
  var members = stores.map(key => Member { key, level: "Store" })
  members.push(Member { key: "Acme", level: "Brand" })
  members.push(Member { key: "Anvil", level: "Product", parents: ["Acme"] + stores })

  dimension = even_out(["Store", "Brand", "Product"], members, List.filled(200_000, "Anvil"))
  for record in 0..dimension.record_count() {
    expect dimension.stands_for(dimension.member_of(record, 1)) == ["Acme"]
  }
}

// There's one member at each level, apart from a crowd at one. Each is linked to all of the members
// at the higher levels that `links` has a bit for, and has a record.
fn crowded_at(crowded: Size, links: Int) -> Dimension {
  levels: List<Text> = ["A", "B", "C"]
  var members = List<Member>(), bits = links
  var keys: List<List<Text>> = [["a"], ["b"], ["c"]]
  keys[crowded] = List.filled_by(10_000, n => "crowd {n}")
  for at, level in levels {
    var parents = List<Text>()
    for above in keys[..at] {
      if bits % 2 == 1 { parents.extend(above) }
      bits /= 2
    }

    members.extend(keys[at].map(key => Member { key, level, parents: copy parents }))
  }

  even_out(levels, members, keys.map(own => own[0]))
}

type Question = label | origin | stands_for | ancestors

// Returns roughly how many keys the answer has.
fn ask(dimension: Dimension, question: Question, id: Id) -> Int {
  match question {
    :label => dimension.label(id).size / 10
    :origin => match dimension.origin(id) {
      :combined(keys) | :gap_above(keys) => keys.size
      else => 1
    }
    :stands_for => dimension.stands_for(id).size
    :ancestors => dimension.ancestors(id).size
  }
}

test "every short answer is quick, wherever a crowd is and however the levels are linked" {
  dimension = crowded_at(each(0..2), each(0..1 << 3))
  for question in Question.all {
    for record in 0..dimension.record_count() {
      for id in dimension.path(record) {
        size = ask(dimension, question, id)
        if size > 10 { continue }

        // A test counts its time in steps, so this limit is the same on any machine.
        limits = tasks.Limits { cpu: :total(20us) }
        expect tasks.isolated(limits: limits, () => ask(dimension, question, id)) == size
      }
    }
  }
}

// Every range is in every store, and every product is in every range.
fn in_every_range(store_count: Size, range_count: Size, product_count: Size) -> List<Member> {
  stores = List.filled_by(store_count, n => "s{n}")
  ranges = List.filled_by(range_count, n => "r{n}")
  stores.map(key => Member { key, level: "Store" })
    + ranges.map(key => Member { key, level: "Range", parents: stores })
    + List.filled_by(product_count, n => Member { key: "p{n}", level: "Product", parents: ranges })
}

fn bytes_to_even_out(levels: [Text], members: [Member]) -> Int {
  sim.bytes_allocated(() => { _ = even_out(levels, members, []) })
}

test "products with 200 ancestors take about as much memory in 20 ranges as in one" {
  levels: List<Text> = ["Store", "Range", "Product"]
  in_one = bytes_to_even_out(levels, in_every_range(199, 1, 1000))
  in_twenty = bytes_to_even_out(levels, in_every_range(180, 20, 1000))
  expect in_twenty < 3 * in_one
}

// Returns the levels and members of a hierarchy in which each member has most of the level above as
// parents, and a few from further up. Any level may be narrow, wide or empty.
fn tangled(edit rng: random.Rng) -> (List<Text>, List<Member>) {
  levels = List.filled_by(3 + rng.below(3), level => "L{level}")
  var members = List<Member>()
  for at, level in levels {
    above = copy members
    for _ in 0..rng.below(50) {
      parents = above.filter(other => {
        if other.level == levels[at - 1] { rng.below(10) > 0 } else { rng.below(100) == 0 }
      })

      members.push(Member {
        key: "m{members.size}",
        level,
        parents: parents.map(other => other.key),
      })
    }
  }

  (levels, members)
}

fn ancestor_counts(levels: [Text], members: [Member]) -> Map<Text, Int> {
  dimension = even_out(levels, members, [])
  Map.of(members, member => {
    id = dimension.find(member.key) else panic("{member.key} is missing")
    (copy member.key, dimension.ancestors(id).size)
  })
}

test "memory goes by members, links and ancestors, and not by routes" (seed: u64) {
  var rng = random.new(seed)
  (levels, members) = tangled(edit rng)
  links = members.sum(member => member.parents.size)
  ancestors = ancestor_counts(levels, members).values().sum()
  expect bytes_to_even_out(levels, members)
    <= 2000 + 2000 * members.size + 100 * links + 200 * ancestors
}

test "pairs of brands are quick to even out, though each store is in 300 regions" {
  regions = List.filled_by(300, n => "r{n}")
  var members = regions.map(key => Member { key, level: "Region" })
  for a in 0..40 {
    stores = List.filled_by(10, n => "s{a}.{n}")
    members.extend(stores.map(key => Member { key, level: "Store", parents: regions }))
    members.push(Member { key: "b{a}", level: "Brand", parents: stores })
    for b in 0..a {
      members.push(Member { key: "p{a}.{b}", level: "Product", parents: ["b{a}", "b{b}"] })
    }
  }

  count = tasks.isolated(limits: tasks.Limits { cpu: :total(120ms) }, () => {
    even_out(["Region", "Store", "Brand", "Product"], members, []).members_at(1).size
  })

  // There are 400 stores, a filler for each region, and a combined member for each brand and pair.
  expect count == 400 + 300 + 40 + 780
}

test "time goes by the ancestors of each member's parents, and not by their links" (seed: u64) {
  var rng = random.new(seed)
  (levels, upper) = tangled(edit rng)

  // Each product has two parents, so it has little to read but the links further up.
  products = List.filled_by(if upper.is_empty() { 0 } else { 500 }, n => Member {
    key: "p{n}",
    level: "Product",
    parents: List.filled_by(2, _ => upper[rng.below(upper.size)].key),
  })

  members = upper + products
  counts = ancestor_counts(levels + ["Product"], members)
  work = members.sum(member => 50 + member.parents.sum(parent => 20 + counts[parent]))
  limits = tasks.Limits { cpu: :total(10us + 1us * work / 12) }
  expect tasks.isolated(
    limits: limits,
    () => even_out(levels + ["Product"], members, []).member_count(),
  ) >= members.size
}
