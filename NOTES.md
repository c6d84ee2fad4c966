# Notes

## Open questions
- **How far does "unrelated branches" go?** Two cities of one country, both without a province, could
  be called related. We take the strict reading, so each gets a placeholder of its own. A report can
  still group them, but couldn't split a placeholder that they shared.
- **Can a record name several members?** We assume that it names one. To file a record under two
  categories, give it a member, such as a product, that has both as parents.
- **Should an origin's keys come sorted?** They follow the order of the input's members, as labels do,
  so a caller has to sort them to match members between runs. Sorting them in the package would save
  that step, but would change what `origin` returns today.
- **Do members ever have thousands of ancestors?** Each member keeps a list of all of its own, at 8 bytes
  apiece. So 200,000 products whose brands are in 2,000 stores take 3.2 GB, and a million would take
  about 16 GB. We assume that they don't. Members with one parent could share its list, at the price
  of more complicated code and proofs.
- **Should a Dimension refuse another one's Id?** It only checks the index, so if the members are
  reordered, a saved Id for "(no Province: Berlin)" can silently give "(no Province: Hamburg)". An Id
  could name its Dimension, but callers could then no longer make one from a position.
- **Should members match between runs when the links have changed?** They do today. If Berlin moves to
  another country, its placeholder has the same level and origin as before, so a comparison of two runs
  hides the move unless it compares `ancestors` too.

## What must always hold
1. Every record has exactly one member at each level, and each of those is inside the one above it.
2. Every level adds up to the same grand total. No amount is lost or counted twice.
3. I can get back exactly the ancestors that a record had: none is lost, and none is made up.
4. A placeholder is never shared by unrelated branches.
5. A hierarchy that's already regular comes back unchanged.
6. Records that have the same ancestors are reported together, and not split over look-alike members.
   Placeholders are the exception: two cities that both lack a province get one each.
7. The result is regular: no member skips a level, and every member above the lowest has a child.
8. A member's origin tells me what it stands for and what it's under.
9. Putting the input in another order doesn't change which members there are, or where a record goes.

## Other rules
- Keys and level names are compared exactly, with no trimming or folding of case. They may be empty.
- A link that says nothing new is accepted and adds no member, as when a parent is listed twice, or a
  city lists both its province and that province's country. Only the ancestry can be recovered, and
  not that such a link was there.
- A city that's in a province and also directly in another country gets a combined member at the
  province level, so that the province's other cities don't move to that country.
- Every original member is kept, even with no records, and has a total of 0 then.
- The parts of a combined member are listed in the order of the input's members.
- A hierarchy with no levels, members or records is accepted. Only the first problem found is reported.
