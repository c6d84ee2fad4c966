# ragged
This Stet package makes the totals of an untidy hierarchy add up. Some cities belong to no province, some sales are
recorded against a whole country, and some products are in two categories. You give the package the hierarchy and
its levels, and it gives you totals in which every amount is counted once at every level. It does that in two ways.

- **Use the evened-out totals** when each record needs one member at every level, as for a pivot table or a
  drill-down. Gaps get marked placeholders, and no amount is divided. A product that's in Books and Toys counts
  under a new member, Books + Toys.
- **Use the split report** when the rows should be your own categories, as when many shared products would make too
  many combined members. That product's amount is divided between Books and Toys, by weights that you can choose.

## Getting started
Add the package to a program with `stet add PATH/TO/THIS/FOLDER local/ragged`. Put either example in the program's
src/main.stet, and run it with `stet run`. This one evens out a hierarchy, and prints a path and a level's totals.

```stet
import local/ragged { Member }

fn main() {
  levels: List<Text> = ["Country", "Province", "City"]
  members = [
    Member { key: "Germany", level: "Country" },
    Member { key: "Bavaria", level: "Province", parents: ["Germany"] },
    Member { key: "Munich", level: "City", parents: ["Bavaria"] },
    Member { key: "Berlin", level: "City", parents: ["Germany"] },
  ]

  // There are three sales, and the last is against the whole country.
  dimension = ragged.even_out(levels, members, ["Munich", "Berlin", "Germany"])
  Console.print(dimension.path(1).map(id => dimension.label(id)).join(" > "))
  for id, total in dimension.totals(1, [50, 30, 20]) {
    Console.print("{dimension.label(id)} = {total}")
  }
}
```
```text
Germany > (no Province: Berlin) > Berlin
Bavaria = 50
(no Province: Berlin) = 30
(unspecified Province: Germany) = 20
```

This one makes a split report, in which Popup counts twice as much for Toys as for Books.

```stet
import local/ragged { Member, Weight }

fn main() {
  members = [
    Member { key: "Media", level: "Department" },
    Member { key: "Kids", level: "Department" },
    Member { key: "Books", level: "Category", parents: ["Media"] },
    Member { key: "Toys", level: "Category", parents: ["Kids"] },
    Member { key: "Popup", level: "Product", parents: ["Books", "Toys"] },
    Member { key: "Card", level: "Product", parents: ["Media"] },
  ]

  levels: List<Text> = ["Department", "Category", "Product"]
  dimension = ragged.even_out(levels, members, ["Popup", "Card", "Kids"])
  report = dimension.split([13, 25, 15], [
    Weight { member: "Popup", parent: "Books", weight: 1 },
    Weight { member: "Popup", parent: "Toys", weight: 2 },
  ])

  for row in report.rows(1) { Console.print("{row.label} = {row.amount}") }
  for share in report.got("Media") else [] {
    Console.print("Media got {share.amount} from {share.key}")
  }
}
```
```text
Books = 4
Toys = 9
(no Category, in Media) = 25
(unspecified Category: Kids) = 15
Media got 4 from Books
Media got 25 from Card
```

[demo/main.stet](demo/main.stet) is a longer program that prints both kinds of report. The calls and their rules are
under [Evening out](#evening-out) and [The split report](#the-split-report). Read the
[warnings](#warnings-about-splitting) before you rely on a split report.

## What's proved
These hold for all input, as long as memory lasts. No call panics if its arguments are in range. Input and weights
are refused for just the reasons given below, and a refusal names a fault that they have.

**Paths and totals**
- The result is *regular*: every member below the top has one parent, on the level just above it, and every member
  above the lowest level has a child. Input that's regular, with no parent listed twice and its records at the
  lowest level, gets no new members and keeps its links.
- An original member keeps its key, level and name, and stands for just itself. `find` finds those keys and no others.
- Every record has one member at each level, each the child of the one before, and one of them is the very member
  that the record is against.
- In `totals`, a member has the amounts of just the records whose paths go through it, and every level has the
  same grand total.
- At a level where a record has no placeholder, another record shares its member exactly when the input put both in
  the same members at that level and at every level above it.

**New members**
- A record's path has a placeholder at just those levels where the input gave it no member or ancestor.
- No placeholder has two children, and one at the lowest level only holds records against the same member.
- None is needless. A filler's member has records, or the filler is an only child. A combined member or a gap leads
  down to an original member.

**The mapping**
- Along a record's path, `stands_for` gives exactly its original member and that member's ancestors. `ancestors` gives
  exactly those that an original member had, and for any member, what its parent stands for or is under.
- Take the keys in a member's `origin`, and add their ancestors in the input. `stands_for` gives exactly those at the
  member's level, and `ancestors` those above it.
- An origin is `:original(key)` just for the member that `find(key)` gives, and is a gap or a filler just when
  `is_placeholder` is true. A combined member lists at least two keys, a gap lists its child's, and a filler names the
  member that it continues. No key in an origin is an ancestor of another.
- `origin`, `stands_for` and `ancestors` list keys in the order of the input, and `members_at` lists Ids by their
  index. None of them lists anything twice.

**Between runs** on the same levels, and the same members and links in any order. Two members *match* if they're at
the same level and their origins have the same keys, in any order. Nothing is proved about two runs whose levels,
members or links differ.
- Within one run, a member only matches itself. Every member has a match in the other run, except a filler whose
  member has records in only its own.
- Members that match have the same kind of origin, stand for the same keys, and have the same ancestors and matching
  parents. Records against the same key go through matching members.

**The split report**
- A member's total is its own records' amounts plus what it got from its children. If it has parents, what it gave
  them adds up to that total, and each parent got just what it was given.
- Shares follow the rules under [Splitting](#splitting). Each is less than 1 from its exact proportion, and a weight of
  0 gets nothing. `gave` and `got` list each link that counts once, in the order of the input.
- A level has just the rows that the table under [Rows](#rows) lists, each once, with the amount that it says.
- In any unit, every level's rows add up to the grand total, which is the sum of all the records. Nothing overflows.
- A unit changes only the amounts, by the rules under [In dollars or thousands](#in-dollars-or-thousands). Each is less
  than one unit from the exact one, so a unit of 1 changes nothing.
- Reordering the members, parents, records or weights changes no amount, in any unit.

## What's only tested
- The labels of new members and of rows, the order of `totals` and of rows, the wording of a refusal, and which of
  several faults it names.
- That adding up by `stands_for` gives an original member's old total, and that matching members have the same totals.
- That evening out a result again changes nothing, and that a link that says nothing new adds no member.
- That multiplying the amounts evens out ties: by 1,000 between a few parents, and by 1,000,000 between 300.
- All that's said under [Time and memory](#time-and-memory), with very large, wide and deep hierarchies.
- That a program that uses the package can be released with an empty cache, from a clone and with `--fresh`, and
  under `must only panic explicitly`.

The tests also compare evening out with a plain model, on every way to link two members on each of three levels, and
on random hierarchies of up to six levels. The split report is compared with its own model on random ones, in several
units.

## Where things are
| Place | What's there |
|-|-|
| ragged.stet, report.stet | The calls, each with its claims at the top. Start reading at `even_out` |
| hierarchy, ancestry, draft, node, parts, tree | The modules that check the input and even it out |
| links, weights, shares, flow, units | The modules that split and round amounts |
| claims/ | The rules that take several calls to state, which proved.stet gathers, and terms that claims use |
| proofs/ | Lemmas, which are only steps toward the claims |
| tests/ | Tests that call the package as a user does: worked examples, limits on cost, and comparisons with two plain models. A module's own tests are beside it |
| test/ | Programs that are built and run, on the largest inputs and on every call |
| slow/ | release.py, which releases real callers. **Read it and run it if you change a claim or a proof,** since the gate doesn't |

The gate is `stet prove --thorough` and then `stet test --thorough --scripts`.

## Evening out
`even_out(levels, members, records)` takes the levels' names from the top down, the members in any order, and for
each record the key of its member. A `Member` has a unique `key`, a `level`, and optionally `parents` and a `name`,
which labels use in place of the key. The call fails with a `Problem` if a level or a key is repeated or unknown, or a
parent isn't at a higher level than its child. It adds these members:

| In the input | The new member's `origin` | Its `label` |
|-|-|-|
| A member skips a level, or has no parent | `:gap_above(["Berlin"])` | (no Province: Berlin) |
| A member above the lowest level has records, or is left with no children | `:filler_below("Germany")` | (unspecified Province: Germany) |
| A member has several parents | `:combined(["Books", "Toys"])` | Books + Toys |

The first two are placeholders. Combining goes as far up as the parents' branches differ. To get the old total for
Books, shared products included, add up the members whose `stands_for` has it, as the demo does.

It returns a `Dimension`, in which levels and records are numbered from 0, and members have an `Id`.

| Call | What it returns |
|-|-|
| `path(record)`, `member_of(record, level)` | The record's member at each level, or at one |
| `totals(level, amounts)` | A Map from each member of the level to its total, given an Int for each record |
| `origin(id)`, `is_placeholder(id)` | Whether a member is original or new, and what it was made from |
| `stands_for(id)`, `ancestors(id)` | The keys of the original members that it stands for at its level, and of those above |
| `label(id)` | A name to show. Labels can repeat, so group by Id |
| `find(key)`, `members_at(level)`, `level(id)`, `parent(id)` | The regular hierarchy itself |
| `levels()`, `member_count()`, `record_count()` | Its level names and sizes |

An original member's `id.index` is its position in `members`. **Use an Id only with the Dimension that it came from,**
since another will take it for whichever member has that index.

To match members between runs, use their level and `origin`, **with the origin's keys sorted.** Keys and labels
follow the order of `members`, so one run can have Books + Toys where another has Toys + Books. If the levels or
links differ, a match may have other ancestors.

## The split report
`dimension.split(amounts, weights)` takes an Int for each record, and any weights. It leaves the Dimension as it is,
so you can call it again with others. It returns a `SplitReport`, whose amounts are exact i128s.

| Call | What it returns |
|-|-|
| `rows(level)`, `rows(level, unit)` | The level's rows, each with a `kind`, an original member's `key`, a `label` and an `amount` |
| `grand_total()`, `grand_total(unit)` | The sum of all the records' amounts |
| `levels()` | The names of the Dimension's levels |
| `total(key)` | The member's total, or none for an unknown key |
| `gave(key)`, `got(key)` | A `Share`, with a `key` and an `amount`, for each of its parents or children, 0 included, or none for an unknown key |

### Splitting
A member's total, and not each record, is split in proportion to its parents' weights. Each gets its exact share
rounded down. The units left go one each to the largest fractions, and a tie goes to the parent whose key sorts
first by bytes. A negative total is split as the positive one, and then negated. A parent that's listed twice counts
once, and a link to an ancestor of another parent doesn't count.

Weights are whole numbers from 0 to 1,000,000,000. A member that has none splits equally. Otherwise it needs one
for each link that counts, or `split` fails with a `WeightProblem` that names the member.

| `WeightProblem` | The fault |
|-|-|
| `:out_of_range(member, parent)`, `:given_twice(member, parent)` | That weight is out of range, or is repeated |
| `:link_does_not_count(member, parent)` | A key is unknown, there's no such link, or it says nothing new |
| `:missing(member, parent)` | The member has weights, but none for this parent |
| `:all_zero(member)` | Its weights are all 0 |

### Rows
The level's own members come first, and then the other rows. Both follow the order of `members`, and one member's
rows are in this table's order. Rows of 0 stay, even where records cancel out.

| `kind` | There's one for each | It holds | Its `label` |
|-|-|-|-|
| `:original` | Member of the level | Its total | Bavaria |
| `:skipping` | Higher member with links that count and skip the level | Those links' shares | (no Province, in Germany) |
| `:unspecified` | Higher member that has records | Their amounts | (unspecified Province: Germany) |
| `:parentless` | Lower member with no parents | Its total | (no Province: Atlantis) |

### In dollars or thousands
A unit is a whole number from 1 to 9223372036854775807. With amounts in cents, 100 gives dollars and 100,000 gives
thousands. In the second example above, replace the lines from `report =` on with these:

```stet
report = dimension.split([1230, 2485, 1510])
for row in report.rows(1, unit: 100) { Console.print("{row.label} = {row.amount}") }
Console.print("Total = {report.grand_total(unit: 100)}")
```
```text
Books = 6
Toys = 6
(no Category, in Media) = 25
(unspecified Category: Kids) = 15
Total = 52
```

The splitting is still done on the exact amounts, so one report can be shown in several units, and `total`, `gave`
and `got` stay exact. Each row and the grand total are rounded to the nearest whole unit, with a half going away from 0.

**The rows still add up, so a row isn't always the nearest number.** If the nearest numbers miss the grand total, just
enough rows are rounded the other way, starting with those that were closest to a half. In a unit of 100, rows of
130, 240 and 320 are shown as 1, 3 and 3, for a total of 7. On a tie, the row that moves is the one whose key sorts
first by bytes, and then the first of that member's rows.

### Warnings about splitting
**A new link can move money, even with a weight of 0.** Which links count depends on the hierarchy alone,
and never on weights. Say that Toys is in Kids, and that Card, which sold 1,000, is in Toys and directly in
Media. Media and Kids get 500 each. If Toys is then put in Media too, with the weights Kids 1 and Media 0,
Card's own link to Media stops counting, and Kids gets all 1,000.

**A category with no department takes its share like any other, which lowers a department's row.** Watch for
this if such categories are really tags. If Atlas sold 1,000, and is in Books (in Media) and in Sale, which has no
parent, the split report has 500 for Media and 500 for (no Department: Sale). In `totals`, Media has all 1,000.

**Separate reports, such as two months', can round differently from one report on both.** If Popup sells
1 in each month and has no weights, Books gets both units. In one report, Books and Toys get 1 each.

**Rounding differences can pile up.** A parent of many shared members can be far from its exact proportion of them.
And each level is rounded to a unit by itself, so a parent's row can differ from the sum of its children's, even if it
has only one. A hundred products of 150 cents can all show as 1 dollar, under a department that shows 150.

**Ties always favor the same parents, which matters when the amounts are small.** With a week's sales
counted in pieces, the first of 20 departments came out 19% over its exact share, and the last 12% under.
The remedy is to multiply the amounts by 1,000, and ask for the rows in a unit of 1,000, so that a tie between
parents only decides a thousandth of a piece. `total`, `gave` and `got` are then in thousandths. Those
thousandths can still pile up, so **if members have hundreds of parents, use a factor of 1,000,000.** A tie
between rows still decides a whole piece.

```stet
report = dimension.split(pieces.map(count => count * 1000), weights)
rows = report.rows(0, unit: 1000)
```

## Arguments out of range
Every call checks its arguments, and panics if a level, a record or an Id is out of range, a unit is below 1, or the
number of amounts is wrong. A caller that says `must only panic explicitly` has to check those itself, apart from an
Id that the Dimension gave it. A function that's passed an Id can say `require id.index < dimension.member_count()`,
as [test/every_call.stet](test/every_call.stet) does.

## Time and memory
A million products with two million records are evened out in about half a second, and split in about a second. A
million rows in a unit take well under a second (test/large.stet). A report keeps its own copy of the members, and
each call of `rows` goes through all of them. `label`, `origin`, `stands_for` and `ancestors` take time by the size of
their answer and the number of levels, so a short answer is quick however many ancestors a member has.

The time that `even_out` takes grows with the number of levels, and with the ancestors of each member's parents, but
not with the links among those ancestors. Memory goes to the input's links, to the ancestors of members that have
children, and to the keys that combined members are made of. Reaching an ancestor by more routes takes no more memory.

In each of these, a product has about 200 ancestors. The memory is the whole program's, with its input.
test/shared.stet has the second, third and fourth.

| The products | Time | Memory |
|-|-|-|
| A million, in a range that's in 199 stores | 0.5 s | 0.4 GB |
| A million, each in the same 3 ranges, which are all in 197 stores | 0.4 s | 0.5 GB |
| 250,000, each in the same 20 ranges, which are all in 180 stores | 0.3 s | 0.3 GB |
| A million, each in 2 of 2,000 brands. A brand is in 50 of 1,000 stores, and a store in 10 regions or in all 100 | 4 to 6 s | 1.4 GB |
| A million, each in the same 20 ranges, which are all in 180 stores, and also directly in one of those stores | 5 to 8 s | 1.9 GB |
| A million, each in its own 20 of 100 ranges, which are all in 180 stores | 8 to 10 s | 1.7 GB |
| A million, in a range that's in 199 stores, and each with a child of its own on a fourth level | 3 to 6 s | 4.1 GB |

A program's first release proves some of the package's claims again, which takes a minute or two.
