# Notes

## Open questions about the spec
- **Should "Schedule 1, clause 2" mean the Schedule's clause 2?** It's a common way to cite one. We read it as a list, so `resolve_all` gives the whole Schedule and the main text's clause 2.

## Rules that must always hold
1. No two nodes in one series and scope share a label.
2. In one series and scope, labels increase in reading order.
3. A frozen label never changes.
4. Frozen labels that are out of order are refused.
5. There's always room for a new node, however close its frozen neighbors are.
6. Every reference that `cite` words resolves to its target from where it stands, and has no spare phrase. A phrase is spare if leaving it out neither changes nor blurs the one before it.
7. Frozen labels that keep the other rules are accepted, however long their suffixes are.
8. No two nodes share an id, whether or not they're numbered.
9. No reference prints a blank name. A scheme is refused if its document's name or a numbered kind is empty or all white space, and the failure says which.
10. Published wordings stay good. A reference that resolves when each "of" may name only a node's scope, or the scope that its label starts in, resolves to that same node. That leaves out a capital which rule 17 bars.
11. A worded list reads back, from where it stands, as exactly its targets. A range never takes in a node that wasn't asked for.
12. Lists change no label and no single reference. `resolve_all` gives just the node that `resolve` finds, if it finds one.
13. A plural names one kind. A scheme is refused if a plural is blank, has the word "of" or "this", is given for a kind that isn't numbered, or equals another numbered kind or its plural.
14. Unless the caller says that a reference begins a sentence, it has no capital but those that the scheme and the labels spell. If it does begin one, only its first letter may differ, and only from a to z.
15. The capital never touches a label, so (a) doesn't become (A).
16. A group that ends in "of Y" means only nodes inside Y, even if it has a range.
17. Deleting a Part never makes "Part 3" mean part 3. If a capital would turn a kind or its plural into another numbered kind or its plural, it's never given, or read as only the start of a sentence, whatever nodes the edition has. The exception is where just one of the two kinds is bracketed.
18. The document's name never passes for a reference. Cut at each "of", it may have no piece that's a numbered kind and one more word, or "this" and such a kind.

## Other rules
- A node whose kind the scheme doesn't list is refused, and so is a kind that's listed twice.
- A kind advances one counter, since a node has one label. Several kinds may share a counter.
- A counter restarts only in a numbered kind, since a reference couldn't name any other scope.
- White space in a name means any of Unicode's, including no-break and zero-width spaces.
- Counters start at 1. To start elsewhere, freeze the first node. A label can't be a bare 0, or have a whole number above 2^63 - 1, which is 14 letters. After that number come suffixes.
- A frozen label is the whole label. So freezing 4(2)(b) also freezes 4 and 4(2), for whichever clause and subclause the paragraph now stands in.
- A frozen node may move, or change its kind, wherever the frozen labels still fit. The number that it leaves is then free, and nodes that aren't frozen may be renumbered to suit.
- A free whole number is used before a suffix, so a new node between 4 and 6 gets 5, and not 4A. So that the number of a deleted clause isn't reused by accident, a frozen label whose node is gone is refused.
- A frozen label has to be spelled as the package would write it. So 04, iiii and a suffix that ends in Z are refused, since Z is kept for making room below A.
- After z, letters go on with aa and ab. So (aa) is the 27th letter, and not an insertion after (a).
- After the suffix Y come YA and YB. Roman numerals write 4000 as MMMM.
- A `:plain` label doesn't name its scope, so freezing it doesn't freeze that scope.
- Frozen labels keep labels, and not wordings. A reference is worded afresh for each edition.
- References are in English, and `resolve` wants their exact case and spacing, except that the first letter of the whole text may be a capital. A label such as 4(2)(b) goes with the kind of its first part, so it's "clause 4(2)(b)" and not "paragraph 4(2)(b)".
- A reference is refused if any of its phrases has two meanings, even if an inner phrase fits only one of them.
- The brackets of a label may choose between two nodes that fit its first part. If chapter 1 holds two sections 1.1.1 and only one has a step (2), "section 1.1.1(2) of chapter 1" means that step. `cite` never relies on this.
- "this" names only a numbered node, and can't be followed by "of".
- In "X of Y", Y may be any numbered node around X, as far out as the scope that X's label starts in. That's X's own scope if its label is plain or bracketed, and the scope of its first number if it's dotted or dashed. In a label such as 3(1)(a), X is the first part.
- Of the nodes that fit, and have X's kind and label, those whose scope is Y come first, then those whose label starts in Y, and then the others. Only the first of these groups that has any counts, and several in it are ambiguous. So "section 2.3 of chapter 2" means the chapter's own section, even if a deeper one has that label too.
- "of" the document finds only a label that starts in the document.
- Where a label needs an "of", `cite` names the scope that it starts in. If that wouldn't settle a dotted or dashed label, it names the outermost of the nodes that the label is built on which does, and words that node as any other. It never adds a Part that the reader can do without.
- A reference needn't be the shortest of all. `cite` keeps a phrase if the one before it would otherwise name another node, or would need its brackets to choose between two. So it says "section 1.1(2) of chapter 1" if an appendix has a section 1.1 too, even one with no step (2).
- A last "of" in the document's name could be a label in letters, so the name "Part of" is refused where Part is a numbered kind.
- The rules for plurals cover those that are made by adding "s". So a scheme that numbers both "note" and "notes" is refused, unless it gives "note" another plural.
- A text is first read as it's written. Its capital is taken for the start of a sentence only if it has no match that way, so one that's ambiguous as written stays ambiguous. `resolve` doesn't take the capital if the text as written is a list that means something else, since rules 11 and 12 would then clash.
- Rule 17 goes by the whole name that a wording begins with. So "part note" keeps its capital beside "part" and "Part", and so does the plural "indices" beside "index" and "Index", unless "Indices" is a name too.
- If odd names make a text both a single reference and a list, the single reference wins. `resolve_all` gives that node, and `cite_all` refuses to word the list.
- A node of the same counter in another scope doesn't break a range. Sections 1.1, 1.2 and 1.3 are "sections 1.1 to 1.3" even if there's a section 1.1.1, which that range doesn't cover.
- "paragraph (a) of this clause" may begin a range. Only a target that's itself called "this paragraph" can't.
- In a list, the kind after "this" or "of" is singular.
- A way of dividing a list counts as a reading only if each of its items has a meaning. Two such readings are ambiguous, even if they come to the same nodes.
- A list's failure quotes the first item that has no meaning, or else the first that has several. It's written out with its group's kind and "of" part, as in "clause 10 of Schedule 1". Words that aren't an item at all come before either, and are quoted as they stand.
- A failure that quotes a whole text, or its first item just as it stands, keeps the capital. A later item never gets it, even if it's spelled like the first. An item that's written out has its kind as the scheme spells it, so "Clauses 4 and 10" fails with "clause 10". A list that `cite_all` refuses is quoted without the capital.
- If a capital may be either a kind's or a sentence's, a list's failure is the one as written, unless only the other reading gets past the first item. So with bracketed parts, "Parts (a) and (z)" fails with "part (z)", and "Parts (z) and (a)" with "Part (z)".
