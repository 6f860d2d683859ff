# Notes

## Rules that must always hold
1. In one series and scope, labels increase in reading order, and no two nodes share one.
2. A frozen label never changes, so frozen labels that are out of order are refused.
3. Frozen labels that keep the other rules are accepted, however long their suffixes are. There's always room for a new node, however close its frozen neighbors are.
4. No two nodes share an id, whether or not they're numbered.
5. No reference prints a blank name. A scheme is refused if its document's name, a numbered kind or a plural is empty or all white space, and the failure says which.
6. A plural names just one numbered kind, and the document's name never passes for a reference.
7. Every reference that `cite` words resolves to its target from where it stands, and has no spare phrase. A phrase is spare if leaving it out neither changes nor blurs the one before it.
8. A worded list reads back, from where it stands, as exactly its targets. A range never takes in a node that wasn't asked for.
9. `resolve_all` gives just the node that `resolve` finds, if it finds one.
10. A reference or a group that ends in "of Y" means only nodes inside Y, even if it has a range.
11. A reference that resolves when each "of" may name only a node's scope, or the scope that its label starts in, resolves to that same node. That leaves out a capital which rule 13 bars.
12. A reference has no capital but those that the scheme and the labels spell, unless the caller says that it begins a sentence. Then only its first letter may differ, and only from a to z. That letter is never a label's, so (a) doesn't become (A).
13. Deleting a Part never makes "Part 3" mean part 3. If a capital would turn a kind or its plural into another numbered kind or its plural, it's never given, or read as only the start of a sentence, whatever nodes the edition has. The exception is where just one of the two kinds is bracketed.

## Other rules
These are the ones that neither SPEC.md nor README.md gives.

### Schemes
- A kind that's listed twice is refused, since a node has one label.
- White space in a name means any of Unicode's, including no-break and zero-width spaces.
- A last "of" in the document's name could be a label in letters, so the name "Part of" is refused where Part is a numbered kind.
- The rules for plurals cover those that are made by adding "s". So a scheme that numbers both "note" and "notes" is refused, unless it gives "note" another plural.

### Labels
- To start a counter anywhere but at 1, freeze its first node.
- A label can't be a bare 0, or have a whole number above 2^63 - 1, which is 14 letters. After that number come suffixes.
- After the suffix Y come YA and YB. Roman numerals write 4000 as MMMM.
- A frozen label has to be spelled as the package would write it. So 04, iiii and a suffix that ends in Z are refused, since Z is kept for making room below A.
- Freezing 1(a) freezes the 1 of whichever clause the paragraph now stands in. A `:plain` label doesn't name its scope, so a Schedule around that clause isn't frozen.

### References
- References are in English, and have to be spaced exactly as the package would write them.
- A label such as 4(2)(b) goes with the kind of its first part, so it's "clause 4(2)(b)" and not "paragraph 4(2)(b)". That first part is also the X of "X of Y".
- A plain or bracketed label starts in its node's own scope, and a dotted or dashed one in the scope of its first number. "of" the document finds only a label that starts in the document.
- Of the three ranks of nodes that README.md gives for "X of Y", only the first that has any counts, and several in it are ambiguous. So "section 2.3 of chapter 2" means the chapter's own section, even if a deeper one has that label too.
- The brackets of a label may choose between two nodes that fit its first part, though an inner phrase may not. If chapter 1 holds two sections 1.1.1 and only one has a step (2), "section 1.1.1(2) of chapter 1" means that step.
- `cite` never relies on brackets to choose. So it says "section 1.1(2) of chapter 1" if an appendix has a section 1.1 too, even one with no step (2).
- "this" names only a numbered node, and can't be followed by "of".

### Lists
- A node of the same counter in another scope doesn't break a range. Sections 1.1, 1.2 and 1.3 are "sections 1.1 to 1.3" even if there's a section 1.1.1, which that range doesn't cover.
- "paragraph (a) of this clause" may begin a range. Only a target that's itself called "this paragraph" can't.
- The kind after "this" or "of" is singular.
- A way of dividing a list counts as a reading only if each of its items has a meaning. Two such readings are ambiguous, even if they come to the same nodes.
- A failure quotes the first item that has no meaning, or else the first that has several. It's written out with its group's kind and "of" part, as in "clause 10 of Schedule 1". Words that aren't an item at all come before either, and are quoted as they stand.

### Capitals
- A capital is taken for the start of a sentence only if the text has no match as it's written, so one that's ambiguous as written stays ambiguous.
- Rule 13 goes by the whole name that a wording begins with. So "part note" keeps its capital beside "part" and "Part", and so does the plural "indices" beside "index" and "Index", unless "Indices" is a name too.
- A failure that quotes a whole text, or its first item just as it stands, keeps the capital. A later item never gets it, even if it's spelled like the first. An item that's written out has its kind as the scheme spells it, so "Clauses 4 and 10" fails with "clause 10". A list that `cite_all` refuses is quoted without the capital.
- If a capital may be either a kind's or a sentence's, a list's failure is the one as written, unless only the other reading gets past the first item. So with bracketed parts, "Parts (a) and (z)" fails with "part (z)", and "Parts (z) and (a)" with "Part (z)".
