# Notes

## Open questions about the spec
- **Is a frozen label the whole of "4(2)(b)", or just "(b)"?** We take it to be the whole, since that's what people have cited. So freezing it also freezes 4 and 4(2), and moving the paragraph to another clause is refused.
- **May a new node take a whole number that's free between two frozen ones?** We say yes: between 4 and 6 it gets 5, and not 4A. So that the number of a deleted clause isn't reused by accident, a frozen label whose node is gone is refused. The caller either keeps a placeholder, or drops that label on purpose.
- **May one kind of node advance several counters?** We say no, since a node has one label. Several kinds may share a counter.
- **Does a reference have to be the shortest of all?** We say no. It names only the scopes that a reader needs, but it doesn't compare routes. So it says "sub 1.1 of Schedule 1" even in the rare document where naming the sub's clause would take fewer phrases. And where chapter 1 and appendix 1 both have a section 1.1.1, it says "section 1.1.1 of section 1.1 of appendix 1".
- **May "of" name any node around the target?** We say no. It has to name the target's scope, or the scope that its dotted label starts in. So `resolve` refuses "section 1.1.1 of appendix 1", and "clause 1 of Part I" if clauses run on through Parts. Reading those would also shorten the wording above.
- **Should labels that were published in another convention be accepted?** We say no. UK statutes put (aa) between (a) and (b), but here (aa) is the 27th letter, so freezing those three is refused as out of order. The alternative is a style for that convention.
- **May a counter restart in a node that has no label, such as a definition?** We say no, since a reference couldn't name that scope. The alternative is for the caller to give such nodes names.
- **Which names may a scheme use?** We refuse some that a person wouldn't misread, such as the kind "Statement of Work", and the document name "Rule Book" if "Rule" is a numbered kind ("the Rule Book" is fine). The alternative is to refuse only a name that a real label could be taken for.

## Rules that must always hold
1. No two nodes in one series and scope share a label.
2. In one series and scope, labels increase in reading order.
3. A frozen label never changes.
4. Frozen labels that are out of order are refused.
5. There's always room for a new node, however close its frozen neighbors are.
6. Every shortened reference resolves to its target from where it stands.
7. Frozen labels that keep the other rules are accepted, however long their suffixes are.
8. No two nodes share an id, whether or not they're numbered.
9. No reference prints a blank name. A scheme is refused if its document's name or a numbered kind is empty or all white space, and the failure says which.

## Other rules
- A node whose kind the scheme doesn't list is refused, and so is a kind that's listed twice.
- White space in a name means any of Unicode's, including no-break and zero-width spaces.
- Counters start at 1. To start elsewhere, freeze the first node. A label can't be a bare 0, or have a whole number above 2^63 - 1, which is 14 letters. After that number come suffixes.
- A frozen label has to be spelled as the package would write it. So 04, iiii and a suffix that ends in Z are refused, since Z is kept for making room below A.
- After z, letters go on with aa and ab. After the suffix Y come YA and YB. Roman numerals write 4000 as MMMM.
- A `:plain` label doesn't name its scope, so freezing it doesn't freeze that scope, and its node may move to another.
- Frozen labels keep labels, and not wordings. A reference is worded afresh for each edition.
- References are in English, and `resolve` wants their exact case and spacing. A label such as 4(2)(b) goes with the kind of its first part, so it's "clause 4(2)(b)" and not "paragraph 4(2)(b)".
- A reference is refused if any of its phrases has two meanings, even if an inner phrase fits only one of them.
- "this" names only a numbered node, and can't be followed by "of".
- "section 2.3 of chapter 2" means the chapter's own section, even if a deeper one has that label too.
- A numbered kind can't contain the word "of" or "this", and the document's name, or what follows its last "of", can't be a numbered kind and one more word, such as "Schedule 1", or "this" and such a kind.
