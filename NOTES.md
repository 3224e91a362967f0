# Notes

## Open questions
- **What does "unless" mean?** It's read as an exception: "A unless B" covers a case when A holds and B doesn't. A logic textbook would read it as "A or B", which would make an exclusion grant cover.
- **How many conditions are too many?** More than 8 pairs of brackets in one sentence, counting repeats. Eight can already be grouped in 429 ways.
- **Does a comma settle a grouping?** Here it doesn't, since that's just what people dispute. Commas and semicolons beside a connecting word rule out no reading.
- **Can conditions depend on each other?** Conditions with different wording are taken to be independent, so an example may have both [under 18] and [over 65].

## Rules that must always hold
1. No way of grouping my clause is missed, and none is made up.
2. Readings that agree on every combination of conditions count as one.
3. Each example really separates the readings shown: one covers it and the other excludes it.
4. The rewritten list has exactly the meaning that I chose.
5. The rewritten list keeps every condition's wording.
6. A clause with too many conditions, or one that can't be read, is marked as unchecked, and never as clear.
7. Wording that I didn't change stays as it was, and a change isn't lost without my being told.
