# Reviews

## 2027-01-06, of b302065
**Tried,** through a caller that isn't committed:
- About 90,000 lists on random schemes and amended editions, with "and", "or" and the capital. Each was compared with a wording built from README.md's rules for lists, and read back. With ordinary names, all agreed. With names such as "or", "a and" and "Part" beside "part", a few hundred were refused as ambiguous or went without their capital, as README.md's limits allow.
- Ranges that meet "of", lists that are cut short, what a failure quotes, misspelled and huge frozen labels, and invisible names.
- Lists of up to 100,000 items, with overlapping ranges, an "of" on each item, and labels in letters that spell "of", "or", "to" and "and". No run took a second.
- The demo, and README.md's example from another project.

### Bug: a range runs out of the Part that it names
**Input.** Parts are upper Roman, and clauses run on through them. Part I has clauses 1 and 2, and Part II has clauses 3 and 4. From outside, call `resolve_all("clauses 1 to 4 of Part I")`.

**Right answer.** No match, since clause 4 isn't in Part I. The ticket on "of" says "X has to be inside Y. A reference that names the wrong Part still refers to nothing", and README.md at b302065 says that "naming the wrong Part never finds the clause". "clause 4 of Part I", "clauses 1, 2, 3 and 4 of Part I" and "clauses 1 to 4 of Part II" all have no match.

**What it did.** It returned all four clauses, two of them from Part II, with no failure. From clause 1, "Clauses 2 to 4 of this Part" likewise gave 2, 3 and 4. So a drafter who checks typed references isn't told when a Part's boundary has moved.

The ticket on lists says that a range's end is "a short label in its first node's series and scope", which clause 4 is. I don't read that as lifting the rule for "of". I saw no such range from `cite_all`.

### For the owner to decide
Each of these follows README.md or NOTES.md, but gives another node without warning.
1. **One missing item changes the kind of a whole list.** With the kinds "Part" (1 and 2) and "part" (1 to 3), "Parts 1 and 2" means the two Parts. But "Parts 1 and 3" means part 1 and part 3, though there is a Part 1, and `cite_all` begins a sentence with just those words for them. "Part 3" alone means part 3. Never reading or writing a capital that spells another kind, which is the alternative in NOTES.md's second question, would end all of these.
2. **A published wording can change its meaning, even with every label frozen.** In a Schedule that has no clauses, `cite` calls the main text's clause 1 "clause 1". Add a clause to that Schedule, and `resolve` takes the same words to mean the new one. Likewise "clauses 4 to 6" takes in a new 4A. Is it enough that references are worded afresh for each edition?
3. **A frozen plain label can move to another scope, and its old number is then reused.** Freeze clauses 1 and 2, move clause 2 into Schedule 1, and add a clause after 1. That's accepted, and "clause 2" now means the new clause. Deleting clause 2 would have been refused, to stop just that.

## 2027-01-06, of 705bc1e
The review above was mostly of lists, so this one is mostly of amendments. The code hasn't changed, so that review's bug and questions still stand.

**Tried,** through a caller in another project that isn't committed:
- 40,000 amendments: 40 in a row to each of 1,000 documents, on random schemes that mix every style and form. Nodes were added, moved, deleted or given another kind or depth, with all or half of the labels frozen. Half went in as rows, and half as the caller's own tree. A model of the rules for labels agreed on which are refused, that a failure names labels which cause it, and on when a new node takes a suffix. None of some 80,000 references to those editions was refused or lost its capital.
- 200 editions that each add to the same gap, a tree 1,000,000 deep, 200 kinds, and 40,000 nodes with many equal labels. Times grew in proportion, and no run took two seconds.
- Moves between scopes whose labels are alike, labels from other numbering customs, document names that resemble references, skipped levels, odd ids and depths, and an empty scheme.

### Bug: a frozen paragraph can move to another clause, and its old label is reused
**Input.** Clauses are plain, and restart in a Schedule. Subclauses and paragraphs are bracketed, and restart in a clause and a subclause. The main text has 1(1)(a), and "expenses" as 1(1)(b). Schedule 1 has a clause 1 of its own, with 1(1)(a). Freeze every label. Then move "expenses" to follow the Schedule's 1(1)(a), and put a new paragraph, "bonus", where it was.

**Right answer.** A `FrozenError` that names "expenses". NOTES.md says "freezing 4(2)(b) also freezes 4 and 4(2), and moving the paragraph to another clause is refused". It lets only a node with a plain label move, which is the last review's third question. Moving "expenses" to a new clause in the main text is refused, and so is deleting it.

**What it did.** It accepted the edition, and labeled both paragraphs 1(1)(b). From outside, the published "clause 1(1)(b)" now resolves to "bonus". These were accepted too:
- With every label frozen, a chapter's section 1.2 moved to appendix 1, and a new section took the chapter's 1.2.
- With every label frozen, 4(2)(b) moved to a new clause and subclause in an empty Schedule. That Schedule then began at clause 4, subclause (2).
- With only 4(2)(b) frozen, it moved to 5(1). Clause 5 became 4, and clause 4 became 3A. That one label doesn't say which clause it was in, so here it may be NOTES.md that promises too much.

### Bug, minor: a list's failure seems to blame a good first item
**Input.** The main text has clauses 1 to 3, and Schedule 1 has clauses 1 to 5. From outside, call `resolve_all("Clause 4 or 5 of Schedule 1, or clause 4")`.

**Right answer.** No match, quoting "clause 4", since the last item is the one that has no meaning. By NOTES.md, a failure keeps the capital only if it quotes the whole text or its first item. "Clause 5 or 4 of Schedule 1, or clause 4" does quote "clause 4".

**What it did.** It had no match, but quoted "Clause 4". Those exact words appear only as the first item, which is good.

### For the owner to decide
Each of these follows NOTES.md or README.md, but could mislead without warning.
1. **"Schedule 1, clause 2" is read as a list.** That's a common way to cite a Schedule's clause. `resolve_all` gives the main text's clause 2 and the whole of Schedule 1, even where the Schedule has a clause 2. Should README.md give that as a limit?
2. **A frozen node can change its kind, and its old number is then reused.** Freeze clauses 1 and 2, make clause 2 a Schedule, and add a clause after 1. The only Schedule is then Schedule 2, and "clause 2" means the new clause.
3. **A UK-style insertion isn't always refused.** README.md says that freezing (a), (aa) and (b) is. But (a), (b) and (ba) are accepted, with (ba) as the 53rd letter. A new paragraph before it then gives (a), (b), (c), (ba), which a reader of statutes would call out of order.
4. **A document's name may begin with a reference.** README.md says that it "can't look like a reference", but NOTES.md's narrower rule lets in "Part I of the Act" where Parts are numbered. From a Schedule, `cite` then calls a clause in Part II "clause 2 of Part I of the Act", and `resolve` accepts that.
