# Reviews

## 2027-01-09, of 625805f
I found no wrong answer, lost amount or unexpected panic. There's one bug, and it's about time and memory.

### What I tried
All of it went through a separate program that added the package as README.md says.
- The ticket's five cases, README.md's examples, the demo, empty input, refused input and weights, and
  units of 0 and -100.
- 4,000 random hierarchies of up to 7 levels and 300 members, against a model of my own in exact fractions.
  They had odd keys (empty, with NUL, look-alike Unicode, shaped like labels), repeated and needless links,
  extreme amounts and weights, and many ties, and each was shown in seven units. Every answer agreed.
- A million rows in a unit, with long keys that share a prefix, all tied, or with extreme amounts: 0.5 s at
  most. A million parents of one product, a million members with no parent, and 200 levels were quick too.

### Bug
**1. Products whose parents share ancestors take many times the time and memory that README.md gives.**
- *Input:* the levels Store, Range and Product, and one record. Every range has all the stores as parents,
  and every product has all the ranges, so that in each line below a product has exactly 200 ancestors.
- *Right answer:* README.md says "A million products that have 200 ancestors each take about 4 s and 2.5 GB",
  and the lines differ very little in their members and ancestors. It also says that the cost grows with the
  ancestors of each parent, but not that its figure is only for products with one parent.
- *What `even_out` did,* in a built program, with the peak memory of the whole process:

  | Products | Stores | Ranges | Time | Memory |
  |-|-|-|-|-|
  | 1,000,000 | 199 | 1 | 2 to 4 s | 2.5 GB |
  | 1,000,000 | 197 | 3 | 13 to 19 s | 8.8 GB |
  | 250,000 | 199 | 1 | 0.3 s | 0.6 GB |
  | 250,000 | 180 | 20 | 15 s | 8.6 GB |

  At the last line's rate, a million products would need a minute and 34 GB, so I didn't run that.

### For the owner to decide
These follow the rules in README.md and NOTES.md, so they aren't bugs, but each could hurt a reader of a report.
1. **In a unit, one level can contradict the next, by far more than a unit.** Bakery and Sweets each have 100
   products, keyed `Bakery-0`, `Sweets-0` and so on, and each product sells 150 cents. In dollars, both
   departments show 150. But every Bakery product shows 1 and every Sweets product 2, so they add up to 100 and
   200. In the ticket's shop, Atlas 250 and Kite 250 show Media 3 above Books 2, and Kids 2 above Toys 3.
   Should a parent agree with its children?
2. **A row isn't always the nearest number, though the ticket asks for that.** Above, Bakery's products show
   150 cents as 1, where the ticket's rule gives 2. This is the open question in NOTES.md, and its answer
   bears on item 1.
3. **Multiplying by 1,000 doesn't remove every effect of ties.** If the shop's Popup sells one piece, the
   remedy shows Media 1 and Kids 0, but Books 0 and Toys 1. So a tie still decides a whole piece, the same way
   in every report. It also falls short for members with many parents. If 3,000 products each sell one piece
   and are in the same 300 stores, the first store shows 12 and the last 9, where each should have 10.
   A larger factor would mend that second case. Should README.md advise one?

Another Dimension's Id still gives a wrong member without warning. The owner has settled that, and also that
a member that moves still matches, so I don't raise them again.
