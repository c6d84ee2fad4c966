# Notes

## Open questions
None.

## What must always hold
1. Every record has exactly one member at each level, and each of those is inside the one above it.
2. Every level adds up to the same grand total. No amount is lost or counted twice.
3. I can get back exactly the ancestors that a record had: none is lost, and none is made up.
4. A placeholder is never shared by unrelated branches.
5. A hierarchy that's already regular comes back unchanged.
6. Records that have the same ancestors are reported together, and not split over look-alike members.
   Placeholders are the exception: two cities that both lack a province get one each.
7. The result is regular: no member skips a level, and every member above the lowest has a child.
8. A member's origin tells me what it stands for and what it's under.
9. Putting the input in another order doesn't change which members there are, or where a record goes.

Those are about the evened-out hierarchy. In the split report:

10. No unit is lost or counted twice: a member's shares add up to its total, if it has parents, and
    every level's rows add up to the grand total, in whatever unit both are shown.
11. Every share is less than one unit from its exact proportion, so a weight of 0 gets nothing.
12. Reordering the members, parents, records or weights changes no amount.
13. A unit changes only the amounts. I get the same rows in the same order, with the same kinds, keys
    and labels, even those that come to 0.
14. Every amount shown is less than one unit from the exact one, so a unit of 1 changes nothing.

Of the package as a whole:

15. A program that uses it as README.md shows can be released from a clean checkout.
16. Reaching the same ancestors by more routes doesn't multiply the memory that evening out needs.

## Other rules
- Keys and level names are compared exactly, with no trimming or folding of case. They may be empty.
- A link that says nothing new is accepted and adds no member, as when a parent is listed twice, or a
  city lists both its province and that province's country. Only the ancestry can be recovered, and
  not that such a link was there.
- A city that's in a province and also directly in another country gets a combined member at the
  province level, so that the province's other cities don't move to that country.
- Every original member is kept, even with no records, and has a total of 0 then.
- The parts of a combined member are listed in the order of the input's members.
- A hierarchy with no levels, members or records is accepted. Only the first problem found is reported.
- Placeholders stay one to a branch. Only the split report's rows group them.
- A record names one member. To file it under two categories, give it a member that has both as parents.
- Members aren't expected to have thousands of ancestors.

In the split report:
- A member's total, and not each record, is split among its parents by weight. Each share is rounded
  down, and the units left go to the largest fractions, with a tie to the key that sorts first by bytes.
  A negative total is split as the positive one, and then negated. Ties always favor the same parents, and
  the caller's remedy is to multiply the amounts.
- A parent that's listed twice counts once, and one that's an ancestor of another parent doesn't count,
  even if that other parent's weight is 0. Which links count depends on the hierarchy alone, and never on
  weights, so a new link can move money.
- A member with no parents, such as a category with no department, takes its share like any other.
- A member has no weights, and splits equally, or has one from 0 to 1,000,000,000 for each link that
  counts, not all 0. Anything else is refused, even if the member has just one parent or nothing to split.
- A level's rows are its own members, and then what skips it, ends above it or has no parent below it.
  Whether a row is there never depends on an amount, so records that cancel out still give a row of 0.
- Rows and the grand total can be shown in a unit from 1 to 9223372036854775807, and a lower one panics.
  The splitting, and a member's total and shares, stay exact.
- In a unit, an amount is rounded to the nearest, with a half going away from 0. If a level's rows then
  miss the grand total, those that were closest to rounding the other way do so, until they add up. On a
  tie, the row that moves is the one whose key sorts first by bytes, and then a member's skipping row.
  So a row isn't always the nearest number, and rule 10 has no exception.
- Each level is rounded by itself, so a parent's row can differ from the sum of its children's.
