# Reviews

## 2027-01-09, of 625805f
I found no wrong answer, lost amount or unexpected panic. There's one bug, and it's about time and memory.

### What I tried
All of it went through a separate program that added the package as README.md says.
- The ticket's five cases, README.md's examples, the demo, empty input, refused input and weights, and
  units of 0 and -100.
- 4,000 random hierarchies of up to 7 levels and 300 members, against a model of my own in exact fractions.
  They had odd keys (empty, with NUL, look-alike Unicode, shaped like labels), repeated and needless links,
  extreme amounts and weights, and many ties, and each was shown in seven units. Every answer agreed.
- A million rows in a unit, with long keys that share a prefix, all tied, or with extreme amounts: 0.5 s at
  most. A million parents of one product, a million members with no parent, and 200 levels were quick too.

### Bug
**1. Products whose parents share ancestors take many times the time and memory that README.md gives.**
- *Input:* the levels Store, Range and Product, and one record. Every range has all the stores as parents,
  and every product has all the ranges, so that in each line below a product has exactly 200 ancestors.
- *Right answer:* README.md says "A million products that have 200 ancestors each take about 4 s and 2.5 GB",
  and the lines differ very little in their members and ancestors. It also says that the cost grows with the
  ancestors of each parent, but not that its figure is only for products with one parent.
- *What `even_out` did,* in a built program, with the peak memory of the whole process:

  | Products | Stores | Ranges | Time | Memory |
  |-|-|-|-|-|
  | 1,000,000 | 199 | 1 | 2 to 4 s | 2.5 GB |
  | 1,000,000 | 197 | 3 | 13 to 19 s | 8.8 GB |
  | 250,000 | 199 | 1 | 0.3 s | 0.6 GB |
  | 250,000 | 180 | 20 | 15 s | 8.6 GB |

  At the last line's rate, a million products would need a minute and 34 GB, so I didn't run that.

### For the owner to decide
These follow the rules in README.md and NOTES.md, so they aren't bugs, but each could hurt a reader of a report.
1. **In a unit, one level can contradict the next, by far more than a unit.** Bakery and Sweets each have 100
   products, keyed `Bakery-0`, `Sweets-0` and so on, and each product sells 150 cents. In dollars, both
   departments show 150. But every Bakery product shows 1 and every Sweets product 2, so they add up to 100 and
   200. In the ticket's shop, Atlas 250 and Kite 250 show Media 3 above Books 2, and Kids 2 above Toys 3.
   Should a parent agree with its children?
2. **A row isn't always the nearest number, though the ticket asks for that.** Above, Bakery's products show
   150 cents as 1, where the ticket's rule gives 2. This is the open question in NOTES.md, and its answer
   bears on item 1.
3. **Multiplying by 1,000 doesn't remove every effect of ties.** If the shop's Popup sells one piece, the
   remedy shows Media 1 and Kids 0, but Books 0 and Toys 1. So a tie still decides a whole piece, the same way
   in every report. It also falls short for members with many parents. If 3,000 products each sell one piece
   and are in the same 300 stores, the first store shows 12 and the last 9, where each should have 10.
   A larger factor would mend that second case. Should README.md advise one?

Another Dimension's Id still gives a wrong member without warning. The owner has settled that, and also that
a member that moves still matches, so I don't raise them again.

## 2027-01-09, of 25805fb
A second look, at what the review above left out. I found no wrong answer, lost amount or unexpected panic.
There are four bugs: two stop a caller from releasing its program, and two are about time.

### What I tried
All of it went through separate programs that added the package as README.md says.
- Releasing a caller: README.md's two programs, from a clone, with an empty cache, with `--fresh`, and under
  `must` lines. I also used one Dimension from eight tasks, and an `Origin` as a Map's key.
- The answers, and not just the time, at large sizes. On 266 random hierarchies, six of them with over 100,000
  members, I compared every path, label, `stands_for`, total, share and row, in ten units, with a model of my
  own. They had amounts at both ends of the range, many ties, and keys whose order differs in UTF-8 and UTF-16.
  Every answer agreed, both in a native build and in JavaScript.
- The time for about a million products that each have their own mix of categories, for every pair of 1,400
  categories with weights, and for a million members that skip ten levels or end ten early. `even_out` took
  3 s at most, and `split` under a second.
- Blank names, a member that's its own parent, and a refused key with a newline, which a log escapes.

### Bugs
**1. A program that uses the split report can't be released from a clean checkout on another machine.**
- *Input:* `stet new app tool`, add the package as README.md says, and make README.md's program under "The split
  report" the whole of the source, with no `limits` in package.stet. Run `stet release --fresh`. Or release it,
  commit everything, including proofs/found/, and run `stet release` in a clone with STET_CACHE set to an empty
  folder, as on a colleague's machine or in CI.
- *Right answer:* a release. SPEC.md asks for a package that other programs import, and this is its own example.
- *What happened:* both end with `release: FAILED: 2 claims aren't proved (deps/local.ragged/proofs/flow.stet:97,
  deps/local.ragged/proofs/flow.stet:226)`, and build nothing. For each, "the search reached its limit".
- *What does pass:* a plain `stet release` with the cache that `stet add` ran with, so adding the package again in
  the clone gets round it. Running `stet prove deps` there passes, but doesn't help. README.md's first program,
  which doesn't split, is released in every case, and the package's own `stet prove --thorough` passes with an
  empty cache, so the gate can't see this. The toolchain may share the blame.
- The machine that added the package can fail too. After one release was refused under `must not panic`, the
  program failed on the same two claims even with that line taken out.

**2. A caller that says `must only panic explicitly` can't release a call of `rows`.**
- *Input:* this function, called from `main` in a file with that line, and `stet release` straight after `stet add`.
  ```stet
  fn count(d: Dimension, amounts: [Int]) -> Int {
    if d.levels().size == 0 or amounts.size != d.record_count() { return 0 }
    d.split(amounts).rows(0).size
  }
  ```
- *Right answer:* a release. The level is in range, and README.md says that no call panics then. The same
  function is released with `totals(0, amounts)`, or with the report's `got`.
- *What happened:* "This call may not satisfy a `require` clause of `SplitReport.rows`". I found no test that a
  caller could add to satisfy it, since a report doesn't give its levels. Without that line, it's released.

**3. `stands_for` can be slow for a member with many ancestors, though it returns one key.**
- *Input:* the levels Store, Brand and Product, with 100,000 stores. The brand Acme has no parent, and the product
  Anvil is in Acme and directly in every store. For each of 200,000 records against Anvil, call
  `stands_for(member_of(record, 1))`, which gives `["Acme"]`.
- *Right answer:* README.md says that `stands_for` is "quick however many ancestors a member has". It does take
  4 ms in all if the stores are Acme's parents instead.
- *What happened:* 17 to 24 s. It was 4 s with 20,000 stores, and 0.1 s with 1,000. NOTES.md doesn't expect
  thousands of ancestors, so few users will meet this.

**4. `even_out` also slows down with the links among a product's ancestors.** This is another way to miss the
figure in the earlier review's bug, so check it when that's fixed.
- *Input:* 100 regions, 1,000 stores, 2,000 brands that are each in 50 random stores, and a million products that
  are each in two random brands and have one record. A product has about 200 ancestors in both lines below.
- *Right answer:* README.md gives about 4 s and 2.5 GB, and says that the cost grows with the levels and with the
  ancestors of each member's parents. The two lines hardly differ in those.
- *What happened,* with the peak memory of the whole process, which also made the reports:

  | Regions that each store is in | Time in `even_out` | Memory |
  |-|-|-|
  | 10 | 22 s | 6.6 GB |
  | 100 | 45 to 52 s | 6.7 GB |

### For the owner to decide
These follow the rules in README.md and NOTES.md, so they aren't bugs.
1. **Adding a link with a weight of 0 can move money.** Toys is in Kids, and Card, which sold 1,000, is in Toys and
   directly in Media. The split report shows Media 500 and Kids 500. Now put Toys in Media too, with the weights
   Kids 1 and Media 0. Card's link to Media stops counting, so without warning it shows Media 0 and Kids 1,000.
   Weights for Card can't restore that, since they're refused. Should a link still count if the other route to
   that parent has a weight of 0?
2. **A category with no department takes money from a department, in just one of the reports.** Atlas, which sold
   1,000, is in Books (in Media) and in Sale, which has no parent. `totals` gives Media 1,000 and
   (no Department: Sale) 0, where the split report gives each 500. Weights of 1 and 0 would mend the departments,
   but leave Sale with nothing. Should README.md warn of this, for categories that are really tags?
