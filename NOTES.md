# Notes

## Open questions
None.

## What must always hold
1. The result is regular: no member skips a level, and every member above the lowest has a child. Every
   record has exactly one member at each level, and each of those is inside the one above it.
2. No amount is lost or counted twice. Every level adds up to the same grand total, in the evened-out totals
   and in the split report, in whatever unit it's shown. A member's shares add up to its total, if it has parents.
3. I can get back exactly the ancestors that a record had: none is lost, and none is made up. A member's
   origin tells me what it stands for and what it's under.
4. Records that have the same ancestors are reported together, and not split over look-alike members. But a
   placeholder is never shared by unrelated branches, so two cities that both lack a province get one each.
   Only the split report's rows group them.
5. A hierarchy that's already regular comes back unchanged.
6. Reordering the members, parents, records or weights doesn't change which members there are, where a record
   goes, or any amount.
7. Every share is less than one unit from its exact proportion, so a weight of 0 gets nothing.
8. A unit changes only the amounts, and each is less than one unit from the exact one, so a unit of 1 changes
   nothing. I get the same rows in the same order, with the same kinds, keys and labels, even those that come to 0.
9. A program that uses the package as README.md shows can be released from a clean checkout.
10. Reaching the same ancestors by more routes doesn't multiply the memory that evening out needs.

## Other rules
- Keys and level names are compared exactly, with no trimming or folding of case. They may be empty.
- A hierarchy with no levels, members or records is accepted.
- Only the first problem found is reported. `even_out` looks for a repeated level, a repeated key, an unknown
  level, a faulty parent and an unknown record, in that order. `split` checks each weight in the order given,
  its link before its range, and then whether each member's weights are complete and not all 0.
- A link that says nothing new is accepted, as when a parent is listed twice, or a city lists both its province
  and that province's country. Only the ancestry can be recovered, and not that such a link was there.
- A city that's in a province and also directly in another country gets a combined member at the
  province level, so that the province's other cities don't move to that country.
- An original member with no records is kept, and has a total of 0.
- To file a record under two categories, give it a member that has both as parents.
- Faulty weights are refused even if their member has just one parent, or nothing to split.
- Members aren't expected to have thousands of ancestors.
