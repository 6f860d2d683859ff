# Reviews

## 2027-01-06, of b302065
**Tried,** through a caller that isn't committed:
- About 90,000 lists on random schemes and amended editions, with "and", "or" and the capital. Each was compared with a wording built from README.md's rules for lists, and read back. With ordinary names, all agreed. With names such as "or", "a and" and "Part" beside "part", a few hundred were refused as ambiguous or went without their capital, as README.md's limits allow.
- Ranges that meet "of", lists that are cut short, what a failure quotes, misspelled and huge frozen labels, and invisible names.
- Lists of up to 100,000 items, with overlapping ranges, an "of" on each item, and labels in letters that spell "of", "or", "to" and "and". No run took a second.
- The demo, and README.md's example from another project.

### Bug: a range runs out of the Part that it names
**Input.** Parts are upper Roman, and clauses run on through them. Part I has clauses 1 and 2, and Part II has clauses 3 and 4. From outside, call `resolve_all("clauses 1 to 4 of Part I")`.

**Right answer.** No match, since clause 4 isn't in Part I. The ticket on "of" says "X has to be inside Y. A reference that names the wrong Part still refers to nothing", and README.md at b302065 says that "naming the wrong Part never finds the clause". "clause 4 of Part I", "clauses 1, 2, 3 and 4 of Part I" and "clauses 1 to 4 of Part II" all have no match.

**What it did.** It returned all four clauses, two of them from Part II, with no failure. From clause 1, "Clauses 2 to 4 of this Part" likewise gave 2, 3 and 4. So a drafter who checks typed references isn't told when a Part's boundary has moved.

The ticket on lists says that a range's end is "a short label in its first node's series and scope", which clause 4 is. I don't read that as lifting the rule for "of". I saw no such range from `cite_all`.

### For the owner to decide
Each of these follows README.md or NOTES.md, but gives another node without warning.
1. **One missing item changes the kind of a whole list.** With the kinds "Part" (1 and 2) and "part" (1 to 3), "Parts 1 and 2" means the two Parts. But "Parts 1 and 3" means part 1 and part 3, though there is a Part 1, and `cite_all` begins a sentence with just those words for them. "Part 3" alone means part 3. Never reading or writing a capital that spells another kind, which is the alternative in NOTES.md's second question, would end all of these.
2. **A published wording can change its meaning, even with every label frozen.** In a Schedule that has no clauses, `cite` calls the main text's clause 1 "clause 1". Add a clause to that Schedule, and `resolve` takes the same words to mean the new one. Likewise "clauses 4 to 6" takes in a new 4A. Is it enough that references are worded afresh for each edition?
3. **A frozen plain label can move to another scope, and its old number is then reused.** Freeze clauses 1 and 2, move clause 2 into Schedule 1, and add a clause after 1. That's accepted, and "clause 2" now means the new clause. Deleting clause 2 would have been refused, to stop just that.
