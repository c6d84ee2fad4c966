// Checks the rules in NOTES.md on many hierarchies, as a user of the package would see them. The
// model works on the input's keys, and calls nothing of the package's.

import ragged { Dimension, Id, Member, Origin, Row, RowKind, Share, SplitReport, Weight, even_out }
import random

data Input { levels: List<Text>, members: List<Member>, records: List<Text> }

fn Input.member(self, key: Str) -> read Member {
  @members.first_where(member => member.key == key) else panic("no member {key}")
}

fn Input.level(self, key: Str) -> Int { @levels.find(@member(key).level) else panic("no level") }

fn Input.is_under(self, key: Str, other: Str) -> Bool {
  key == other or @member(key).parents.any(parent => @is_under(parent, other))
}

fn Input.name(self, key: Str) -> Text { @member(key).name else key }

// Returns the members from level `top` to level `bottom` that `key` is under, in the input's order.
fn Input.ancestors(self, key: Str, top: Int, bottom: Int) -> List<Text> {
  @members
    .map(member => member.key)
    .filter(other => top <= @level(other) <= bottom and @is_under(key, other))
}

// Two records should share a member at `level` exactly when this is the same for both. Where they
// have no ancestor there, it's the next thing down that decides.
fn Input.identity(self, key: Str, level: Int) -> (Int, List<Text>) {
  for deciding in level..@levels.size {
    if not @ancestors(key, deciding, deciding).is_empty() {
      return (deciding, @ancestors(key, 0, deciding))
    }
  }

  (@levels.size, [key])
}

fn check_paths(input: Input, dimension: Dimension) {
  expect dimension.record_count() == input.records.size
  for record, key in input.records {
    path = dimension.path(record)
    expect path.size == input.levels.size
    expect path[input.level(key)] == dimension.find(key)
    for level, id in path {
      ancestors = input.ancestors(key, level, level)
      expect dimension.level(id) == level and dimension.member_of(record, level) == id
      expect dimension.parent(id) == if level == 0 { none } else { path[level - 1] }
      expect dimension.stands_for(id) == ancestors
      expect dimension.is_placeholder(id) == ancestors.is_empty()
      expect dimension.ancestors(id) == input.ancestors(key, 0, level - 1)
      check_origin(input, dimension, id, key)
    }
  }
}

// The origin of `id`, which is on the path of a record against `key`, tells that record's story.
fn check_origin(input: Input, dimension: Dimension, id: Id, key: Str) {
  level = dimension.level(id)
  (deciding, ancestors) = input.identity(key, level)
  parts = ancestors.filter(a => not ancestors.any(b => a != b and input.is_under(b, a)))
  expect dimension.origin(id)
    == if deciding == input.levels.size {
      :filler_below(key)
    } else if deciding > level {
      :gap_above(parts)
    } else if parts is [only] {
      :original(only)
    } else {
      :combined(parts)
    }
}

// Each original member is still there under its key and its name, whether or not it has records.
fn check_originals(input: Input, dimension: Dimension) {
  for index, member in input.members {
    id = Id { index }
    level = input.level(member.key)
    expect dimension.find(member.key) == id and dimension.level(id) == level
    expect dimension.origin(id) == :original(member.key)
    expect dimension.stands_for(id) == [member.key]
    expect dimension.ancestors(id) == input.ancestors(member.key, 0, level - 1)
    if member.name is some(name) and input.members.all(other => other.key != name) {
      expect dimension.find(name) is none
    }
  }
}

fn Dimension.ids(self) -> List<Id> { List.filled_by(@member_count(), index => Id { index }) }

// A label says what the origin does, with names in place of keys.
fn check_labels(input: Input, dimension: Dimension) {
  for id in dimension.ids() {
    level = input.levels[dimension.level(id)]
    expect dimension.label(id) == match dimension.origin(id) {
      :original(key) => input.name(key)
      :combined(keys) => keys.map(key => input.name(key)).join(" + ")
      :gap_above(keys) => "(no {level}: {keys.map(key => input.name(key)).join(" + ")})"
      :filler_below(key) => "(unspecified {level}: {input.name(key)})"
    }
  }
}

fn check_sharing(input: Input, dimension: Dimension) {
  for level in 0..input.levels.size {
    identities = input.records.map(key => input.identity(key, level))
    for a, identity in identities {
      for b in 0..a {
        is_shared = dimension.member_of(a, level) == dimension.member_of(b, level)
        expect is_shared == (identity == identities[b])
      }
    }
  }
}

fn check_totals(input: Input, dimension: Dimension) {
  amounts = List.filled_by(input.records.size, record => record * record - 3)
  for level in 0..input.levels.size {
    totals = dimension.totals(level, amounts)
    expect totals.keys() == dimension.members_at(level)
    expect totals.values().sum() == amounts.sum()

    // The mapping gives back what an original member's total was, overlaps and all.
    for member in input.members.filter(member => input.level(member.key) == level) {
      var expected = 0
      for record, key in input.records {
        if input.is_under(key, member.key) { expected += amounts[record] }
      }

      shares = totals.filter((id, _) => dimension.stands_for(id).has(member.key))
      expect shares.values().sum() == expected
    }
  }
}

// The result is regular and has no needless filler, so evening it out again changes nothing.
fn check_regular(input: Input, dimension: Dimension) {
  ids = dimension.ids()
  for id in ids {
    level = dimension.level(id)
    children = ids.filter(child => dimension.parent(child) == id)
    expect (dimension.parent(id) is none) == (level == 0)
    expect children.is_empty() == (level == input.levels.size - 1)
    expect children.all(child => dimension.level(child) == level + 1)
    expect children.size <= 1 or not dimension.is_placeholder(id)
    for child in children {
      if dimension.origin(child) is :filler_below(key) {
        expect children.size == 1 or input.records.has(key)
      }
    }
  }

  members = ids.map(id => Member {
    key: "{id.index}",
    level: input.levels[dimension.level(id)],
    parents: if dimension.parent(id) is some(parent) { ["{parent.index}"] } else { [] },
  })

  paths = List.filled_by(input.records.size, record => dimension.path(record))
  again = even_out(input.levels, members, paths.map(path => "{path[path.size - 1].index}"))
  expect again.member_count() == dimension.member_count()
  expect ids.all(id => again.parent(id) == dimension.parent(id))
  expect List.filled_by(paths.size, record => again.path(record)) == paths
}

fn check_rules(input: Input) {
  dimension = even_out(input.levels, input.members, input.records)
  check_paths(input, dimension)
  check_originals(input, dimension)
  check_labels(input, dimension)
  check_sharing(input, dimension)
  check_totals(input, dimension)
  check_regular(input, dimension)
}

// Makes a member for each item of `levels`. Wherever a link is allowed, `has_link` says whether to
// make it.
fn input_of(depth: Size, levels: [Int], has_link: fn() -> Bool) -> Input {
  var members = List<Member>()
  for at, level in levels {
    var parents = List<Text>()
    for other in reverse 0..levels.size {
      if levels[other] < level and has_link() { parents.push("m{other}") }
    }

    members.push(Member { key: "m{at}", level: "L{level}", parents })
  }

  Input { levels: List.filled_by(depth, level => "L{level}"), members, records: [] }
}

test "the rules hold for every way to link two members on each of three levels" {
  for links in 0..1 << 12 {
    var bits = links
    var input = input_of(3, [2, 0, 1, 1, 0, 2], () => {
      is_set = bits % 2 == 1
      bits /= 2
      is_set
    })

    input.records = input.members.map(member => member.key)
    check_rules(input)
  }
}

// A name may be missing, empty, the same as another, or some other member's key.
fn random_name(edit rng: random.Rng) -> Text? {
  match rng.below(6) {
    0 | 1 => none
    2 => ""
    3 => "m{rng.below(4)}"
    else => "Name {rng.below(9)}"
  }
}

// The members and their parents come in no particular order, and a parent may be listed twice.
fn random_input(edit rng: random.Rng) -> Input {
  depth = 1 + rng.below(6)
  levels = List.filled_by(1 + rng.below(14), _ => rng.below(depth))
  sparseness = 2 + rng.below(5)
  var input = input_of(depth, levels, () => rng.below(sparseness) == 0)
  input.records = List.filled_by(rng.below(12), _ => "m{rng.below(levels.size)}")
  for edit member in input.members {
    member.name = random_name(edit rng)
    if rng.below(4) == 0 and member.parents.first() is some(key) { member.parents.push(key) }
  }

  input.shuffled(edit rng)
}

// Returns the same hierarchy, with its members and each one's parents in another order.
fn Input.shuffled(self, edit rng: random.Rng) -> Input {
  var members = copy @members
  rng.shuffle(edit members)
  for edit member in members { rng.shuffle(edit member.parents) }
  Input { ..self, members }
}

test "the rules hold for random hierarchies" (seed: u64) {
  var rng = random.new(seed)
  check_rules(random_input(edit rng))
}

// Every member above the lowest level has one to three children, and the records are at the bottom.
fn random_regular_input(edit rng: random.Rng) -> Input {
  levels = List.filled_by(1 + rng.below(3), level => "L{level}")
  var members = List<Member>(), parent_lists: List<List<Text>> = [[]]
  for level in levels {
    first = members.size
    for parents in parent_lists {
      for _ in 0..1 + rng.below(3) {
        members.push(Member { key: "m{members.size}", level, parents, name: random_name(edit rng) })
      }
    }

    parent_lists = members[first..].map(member => [member.key])
  }

  records = List.filled_by(rng.below(6), _ => parent_lists[rng.below(parent_lists.size)][0])
  Input { levels, members, records }.shuffled(edit rng)
}

test "a caller can read a regular hierarchy back, with its keys, names and links" (seed: u64) {
  var rng = random.new(seed)
  input = random_regular_input(edit rng)
  dimension = even_out(input.levels, input.members, input.records)
  members = dimension.ids().map(id => Member {
    key: dimension.key(id),
    level: dimension.levels()[dimension.level(id)],
    parents: if dimension.parent(id) is some(parent) { [dimension.key(parent)] } else { [] },
    name: dimension.label(id),
  })

  expect members == input.members.map(member => Member { ..member, name: input.name(member.key) })

  lowest = input.levels.size - 1
  for record, key in input.records {
    expect dimension.key(dimension.member_of(record, lowest)) == key
  }
}

fn Dimension.key(self, id: Id) -> Text {
  :original(key) = @origin(id) else panic("{@label(id)} is a new member")
  key
}

// What README.md says to match members by between runs.
fn Dimension.signature(self, id: Id) -> (Size, Origin) {
  origin: Origin = match @origin(id) {
    :combined(keys) => :combined(keys.sorted())
    :gap_above(keys) => :gap_above(keys.sorted())
    :original(key) => :original(key)
    :filler_below(key) => :filler_below(key)
  }

  (@level(id), origin)
}

// Returns each member of `first` that has a match in `second`, with that match.
fn match_members(first: Dimension, second: Dimension) -> Map<Id, Id> {
  var matches = Map<Id, Id>()
  for id in first.ids() {
    found = second.ids().filter(other => second.signature(other) == first.signature(id))
    expect found.size <= 1
    if found is [other] { matches[id] = other }
  }

  for id, other in matches {
    expect first.stands_for(id).sorted() == second.stands_for(other).sorted()
    expect first.ancestors(id).sorted() == second.ancestors(other).sorted()
    expect first.parent(id).map(parent => matches[parent]) == second.parent(other)
  }

  matches
}

test "members, parents and records in another order give matching members" (seed: u64) {
  var rng = random.new(seed)
  input = random_input(edit rng)
  first = even_out(input.levels, input.members, input.records)
  second = even_out(input.levels, input.shuffled(edit rng).members, input.records.reversed())
  matches = match_members(first, second)
  expect matches.size == first.member_count() and matches.size == second.member_count()

  count = input.records.size
  for record in 0..count {
    expect first.path(record).map(id => matches[id]) == second.path(count - 1 - record)
  }

  amounts = List.filled_by(count, record => 1 << record)
  for level in 0..input.levels.size {
    totals = second.totals(level, amounts.reversed())
    expect first.totals(level, amounts).all((id, total) => totals[matches[id]] == total)
  }
}

test "other records only add or remove fillers" (seed: u64) {
  var rng = random.new(seed)
  input = random_input(edit rng)
  first = even_out(input.levels, input.members, input.records)
  second = even_out(input.levels, input.shuffled(edit rng).members, [])
  matches = match_members(first, second)
  expect matches.size == second.member_count()
  for id in first.ids().filter(id => not matches.has(id)) {
    expect first.origin(id) is :filler_below(key) and input.records.has(key)
  }
}

// The input to a split report. Its amounts are small enough to be multiplied by a weight.
data Sales { input: Input, amounts: List<Int>, weights: List<Weight> }

fn Input.keys(self) -> List<Text> { @members.map(member => member.key) }

fn Input.link_counts(self, key: Str, parent: Str) -> Bool {
  parents = @member(key).parents
  parents.any(other => other == parent)
    and not parents.any(other => other != parent and @is_under(other, parent))
}

fn Input.parents(self, key: Str) -> List<Text> { @keys().filter(other => @link_counts(key, other)) }

fn Input.children(self, key: Str) -> List<Text> {
  @keys().filter(other => @link_counts(other, key))
}

fn Sales.weight(self, key: Str, parent: Str) -> i128 {
  @weights.first_where(given => given.member == key and given.parent == parent)?.weight else 1
}

fn Sales.own(self, key: Str) -> i128 {
  var own: i128 = 0
  for record, amount in @amounts {
    if @input.records[record] == key { own += amount }
  }

  own
}

fn Sales.total(self, key: Str) -> i128 {
  @own(key) + @input.children(key).sum(child => @share(child, key))
}

// A parent gets an extra unit if there are more units left than parents ahead of it.
fn Sales.share(self, key: Str, parent: Str) -> i128 {
  total = @total(key)
  parents = @input.parents(key)
  whole = parents.sum(other => @weight(key, other))
  left = total.abs() - parents.sum(other => total.abs() * @weight(key, other) / whole)
  exact = total.abs() * @weight(key, parent)
  ahead = parents.count(other => {
    fraction = total.abs() * @weight(key, other) % whole
    fraction > exact % whole or (fraction == exact % whole and other.bytes < parent.bytes)
  })

  total.sign() * (exact / whole + if ahead < left { 1 } else { 0 })
}

fn Sales.rows(self, level: Size) -> List<Row> {
  var rows = List<Row>()
  for key in @input.keys().filter(key => @input.level(key) == level) {
    rows.push(Row { kind: :original, key, label: @input.name(key), amount: @total(key) })
  }

  for key in @input.keys() {
    name = @input.name(key)
    skipping = @input.children(key).filter(child => @input.level(child) > level)
    if @input.level(key) < level and not skipping.is_empty() {
      amount = skipping.sum(child => @share(child, key))
      rows.push(Row { kind: :skipping, key, label: "(no L{level}, in {name})", amount })
    }

    if @input.level(key) < level and @input.records.has(key) {
      label = "(unspecified L{level}: {name})"
      rows.push(Row { kind: :unspecified, key, label, amount: @own(key) })
    }

    if @input.level(key) > level and @input.member(key).parents.is_empty() {
      rows.push(Row { kind: :parentless, key, label: "(no L{level}: {name})", amount: @total(key) })
    }
  }

  rows
}

fn Sales.report(self) -> SplitReport {
  even_out(@input.levels, @input.members, @input.records).split(@amounts, @weights)
}

// Small numbers make ties and zeros likely, and large ones make totals that don't fit in an Int.
fn random_sales(edit rng: random.Rng) -> Sales {
  input = random_input(edit rng)
  amounts = input.records.map(_ => match rng.below(8) {
    0 => Int.max_value()
    1 => Int.min_value()
    else => rng.below(41) - 20
  })

  var weights = List<Weight>()
  for member in input.keys() {
    limit = if rng.below(4) == 0 { 1_000_000_001 } else { 4 }
    given = input.parents(member).map(parent => Weight { member, parent, weight: rng.below(limit) })
    if rng.below(3) > 0 and given.any(link => link.weight > 0) { weights.append(given) }
  }

  Sales { input, amounts, weights }
}

test "the split report agrees with the model on random hierarchies" (seed: u64) {
  var rng = random.new(seed)
  sales = random_sales(edit rng)
  input = sales.input
  report = sales.report()
  for key in input.keys() {
    gave = input.parents(key).map(parent => Share { key: parent, amount: sales.share(key, parent) })
    got = input.children(key).map(child => Share { key: child, amount: sales.share(child, key) })
    expect report.total(key) == sales.total(key)
    expect report.gave(key) == gave and report.got(key) == got
    expect gave.is_empty() or gave.sum(share => share.amount) == sales.total(key)
  }

  for level in 0..input.levels.size {
    expect report.rows(level) == sales.rows(level)
    expect report.rows(level).sum(row => row.amount) == sales.amounts.sum(amount => i128(amount))
  }
}

fn nearest(amount: i128, unit: Int) -> i128 {
  amount.sign() * ((2 * amount.abs() + unit) / (2 * i128(unit)))
}

fn Sales.grand_total(self, unit: Int) -> i128 {
  nearest(@amounts.sum(amount => i128(amount)), unit)
}

// Until the rows add up, the one that would then be least wrong moves by a unit.
fn Sales.rows_in(self, level: Size, unit: Int) -> List<Row> {
  exact = @rows(level)
  var rows = exact.map(row => Row { ..row, amount: nearest(row.amount, unit) })
  loop {
    step = (@grand_total(unit) - rows.sum(row => row.amount)).sign()
    if step == 0 { return rows }
    ranks = List.filled_by(rows.size, at => {
      error = (rows[at].amount + step) * unit - exact[at].amount
      (error.abs(), copy rows[at].key, rows[at].kind is not :skipping, at)
    })

    (_, _, _, best) = ranks.min() else panic("no rows")
    rows[best].amount += step
  }
}

// Small units make halves and ties likely.
const units = [1, 2, 3, 4, 10, 100, 1 << 62, Int.max_value() - 1, Int.max_value()]

test "rows in a unit agree with the model, add up and stay within a unit of exact" (seed: u64) {
  var rng = random.new(seed)
  sales = random_sales(edit rng)
  report = sales.report()
  for level in 0..sales.input.levels.size {
    exact = report.rows(level)
    for unit in units {
      rows = report.rows(level, unit)
      expect report.grand_total(unit) == sales.grand_total(unit)
      expect rows == sales.rows_in(level, unit)
      expect rows.sum(row => row.amount) == report.grand_total(unit)
      for at, row in rows { expect (row.amount * unit - exact[at].amount).abs() < unit }
    }
  }
}

fn row_amounts(report: SplitReport, level: Size, unit: Int) -> Map<(RowKind, Text), i128> {
  Map.of(report.rows(level, unit), row => ((row.kind, row.key), row.amount))
}

test "members, parents, records and weights in another order give the same amounts" (seed: u64) {
  var rng = random.new(seed)
  sales = random_sales(edit rng)
  var weights = copy sales.weights
  rng.shuffle(edit weights)
  input = Input { ..sales.input.shuffled(edit rng), records: sales.input.records.reversed() }
  first = sales.report()
  second = Sales { input, amounts: sales.amounts.reversed(), weights }.report()
  for level in 0..input.levels.size {
    for unit in units {
      expect row_amounts(first, level, unit) == row_amounts(second, level, unit)
    }
  }

  for key in input.keys() {
    expect (try first.gave(key)).sorted_by(share => share.key[..])
      == (try second.gave(key)).sorted_by(share => share.key[..])
  }
}
