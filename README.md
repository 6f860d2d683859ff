# numbering
This Stet package numbers the parts of a contract, a manual, an exam paper or any other tree. When you amend the document, it keeps the published labels as they are, and fits new parts between them with suffixes such as 4A. It also words each cross-reference for the place where it appears, and finds the part that a reference means.

## Getting started
Make a program beside this folder, and add the package to it. These commands assume that this folder is called numbering.

```sh
stet new lease tool empty
cd lease
stet add ../numbering scope/numbering
```

Put this example in the program's src/main.stet. It numbers a short contract, adds a clause after the contract is published, and cites one paragraph from two places.

```stet
import scope/numbering { Counter, Numbering, Row, Scheme }

fn main() {
  scheme = Scheme([
    Counter { kinds: ["clause"] },
    Counter { kinds: ["paragraph"], style: :lower_letters, form: :bracketed, restarts_in: ["clause"] },
  ])

  var rows: List<Row> = [
    Row { id: "services", kind: "clause", depth: 0 },
    Row { id: "payment", kind: "clause", depth: 0 },
    Row { id: "rate", kind: "paragraph", depth: 1 },
    Row { id: "expenses", kind: "paragraph", depth: 1 },
  ]
  published = Numbering.of_rows(scheme, rows).labels()  // Save these when you publish.

  rows.insert(1, Row { id: "audit", kind: "clause", depth: 0 })
  amended = Numbering.of_rows(scheme, rows, frozen: published)
  Console.print(amended.labels().values().join(" "))
  Console.print(amended.cite("rate", from: "audit"))
  Console.print(amended.cite("rate", from: "expenses"))
}
```

Then `stet run` prints these lines:

```text
1 1A 2 2(a) 2(b)
clause 2(a)
paragraph (a)
```

A longer example uses a tree type of its own, and prints both editions of its contract. To see it, run `stet run demo/main.stet` in this folder.

## The calls
Each part of a document is a *node*, which has an id and a *kind* such as "clause". A *scheme* says how each kind is numbered. A `Numbering` is one *edition* of the document, and a label is *frozen* if you tell a later edition to keep it.

| Call | What it does |
|-|-|
| `Scheme(counters, unnumbered, document, plurals)` | Checks the counters. `unnumbered` lists the kinds that get no label, since a node of an unlisted kind is refused. `document` is what references call the whole, by default "this document". Neither that name nor a numbered kind can be blank. `plurals` maps a kind to its plural, if that doesn't just add "s". |
| `Numbering(scheme, roots, frozen)` | Numbers your own tree, whose type `is Tree`, with `id`, `kind` and `children`. Ids have to be unique. |
| `Numbering.of_rows(scheme, rows, frozen)` | Does the same for rows in reading order. A row's parent is the nearest earlier one of smaller depth. |
| `label(id)` | Returns the whole label, such as `4(2)(b)`. |
| `short_label(id)` | Returns what to print beside the node, such as `(b)` or `2.3`. |
| `labels()` | Returns every label by its id. Pass all or some of them as `frozen` for the next edition. |
| `cite(target, from, begins_sentence)` | Words a reference. Leave out `from` for a reader who's outside every node, as in a covering letter. Pass `begins_sentence: true` for a capital. |
| `resolve(reference, from)` | Returns the id that a reference means there, or fails if it has no meaning or several. |
| `cite_all(targets, from, conjunction, begins_sentence)` | Words one reference to several targets. The conjunction is `:all_of` for "and" (the default), or `:any_of` for "or". |
| `resolve_all(reference, from)` | Returns the ids that a list means there, in reading order and each once. If an item has no meaning or several, the failure quotes it. |

A call fails with a `SchemeError`, an `OutlineError`, a `FrozenError`, a `ReferenceError` or `NoTargets`, and each prints as a sentence.

## Counters
A scheme has a counter for each *series* of numbers, such as the clauses or the figures.

| Field | Meaning |
|-|-|
| `kinds` | The kinds of node that advance it. Theorems and lemmas can share one. References call a node by its kind. |
| `restarts_in` | Numbered kinds in which it starts again. The nearest such node around a node is its *scope*, or else the document is. A kind may restart its own counter, for 1.2.3. |
| `style` | `:arabic` (the default), `:lower_letters`, `:upper_letters`, `:lower_roman` or `:upper_roman`. |
| `form` | How the third node in scope 2 is labeled: `:plain` 3 (the default), `:dotted` 2.3, `:dashed` 2-3 or `:bracketed` 2(3). |

## New nodes among frozen ones
| Between | New labels |
|-|-|
| 4 and 5 | 4A, 4B |
| 4 and 6 | 5, 5A |
| 4A and 4B | 4AA, 4AB |
| 4 and 4A | 4ZA, 4ZB, since Z sorts first, as in UK statutes |
| the start and 1 | 0A, 0B |
| (a) and (b), or IV and V | (aA), or IVa, since a suffix is in the other case than its numeral |

A new node takes the next whole number if that's free, and otherwise a suffix. Freezing 4(2) also freezes 4. Numbering fails if frozen labels are out of order, if one doesn't fit where its node now stands, or if its node is gone. The failure names the one or two nodes whose frozen labels cause it. To retire a number, leave a node such as "[Deleted]" in its place.

## References
| To | From | Wording |
|-|-|-|
| 4(2)(b) | inside 4(2)(b) | this paragraph |
| 4(2)(b) | 4(2)(a) | paragraph (b) |
| 4(2)(b) | 4(1) | subclause (2)(b) |
| 4(2)(b) | 5 | clause 4(2)(b) |
| 4(2)(b) | a Schedule with clauses of its own | clause 4(2)(b) of this document |
| a Schedule's clause | the main text | clause 3 of Schedule 1 |
| 4(a), where another counter has a 4(a) too | 5 | paragraph (a) of clause 4 |
| an appendix's 1.1.1, where chapter 1 has one too | chapter 2 | section 1.1.1 of appendix 1 |

A reference is read in the nearest scope that has nodes of its counter, and never further out. Dotted and dashed labels aren't shortened.

In "X of Y", Y may be any numbered node around X, as far out as the scope that X's label starts in. So `resolve` reads "clause 3 of Part II" even where clauses run on through Parts, but not "paragraph (a) of clause 3" for 3(1)(a). Nodes whose scope is Y come first, then those whose label starts in Y, and only then the others.

`cite` never adds a Part that the reader can do without. After "of" it names the scope that the label starts in, or if that leaves a dotted or dashed label in doubt, the outermost node that the label is built on which settles it.

## Lists and ranges
| To | From | Wording |
|-|-|-|
| 9, 2, 5, 4 and 6 | outside | clauses 2, 4 to 6 and 9 |
| 4 and 5, with `:any_of` | outside | clause 4 or 5 |
| 4, 5 and 6, where there's a 4A | outside | clauses 4, 5 and 6 |
| 4(2)(a), (b) and (c) | 1 | clauses 4(2)(a) to (c) |
| 5, 6, 7 and 8 | 5 | this clause, and clauses 6 to 8 |
| 4, and a Schedule's three clauses | 1 | clause 4, and clauses 1 to 3 of Schedule 1 |

Three or more targets of one kind make a *range* if they follow one another in their series and scope, though "this clause" never begins one. Each range or other target is an *item*, worded as `cite` words its first node. Items go in reading order, and neighbors with the same kind and "of" part make a *group*, which says those once. A group of several nodes is plural, unless it has "or" and no range. A comma goes before the last group's "and" or "or" if any group has several nodes or an "of".

`resolve_all` takes a kind in the singular or the plural, and items joined by a comma, "and", "or", or a comma and either word. Each kind begins a group, and an "of" part ends it and names one node or the document. Each label is read as it would be alone, so "clauses 4(2)(a) and (c)" has no match. A range's end is a short label in its first node's series and scope, or else is read like any other label. It has to be a later node of the same kind, series and scope, and the range covers every such node from one end to the other. So "Theorems 1 to 5" leaves out Lemma 2. If its group ends in "of Y", the whole range has to be inside Y, so "clauses 1 to 4 of Part I" has no match if clause 4 is in Part II.

## Beginning a sentence
With `begins_sentence: true`, `cite` and `cite_all` make the first letter a capital: "Clause 4(2)(b)", "This clause", "Clauses 4 and 5". Labels, later kinds and whatever follows "of" stay as they are, as in "Clause 3, subclause (2) and clause 5".

`resolve` and `resolve_all` accept that capital without being told, on the first letter of the whole text and nowhere else. So "CLAUSE 4" and "Clause 3 and Clause 4" have no match, and nor has "schedule 1" where the kind is "Schedule".

## Limits
- Frozen labels don't say where a node was. So a frozen node may move, or change its kind, wherever the frozen labels still fit. The number that it leaves is then free, and nodes that aren't frozen may be renumbered to suit. If 1(1)(b) moves into a Schedule's 1(1), a new paragraph in its place is 1(1)(b) too, and an old "clause 1(1)(b)" then means that one. **To move a part safely,** freeze every label, leave a placeholder with the old id, and give the moved part a new id. Do the same for each numbered node inside it.
- Freezing keeps labels, and not wordings, so cite afresh after each amendment. An old "clauses 4 to 6" takes in a new 4A, and "clause 1" in a Schedule changes its meaning once that Schedule has clauses of its own.
- Only the letters a to z are given a capital. So "§ 4" and "étape 1" begin a sentence unchanged, and "Étape 1" has no match.
- If a capital would turn a kind or its plural into another numbered kind or its plural, it's never given, or read as only the start of a sentence. So where "part" and "Part" are both numbered, a sentence begins "part 3", and "Part 3" has no match if there's no such Part. The exception is where just one of the two kinds is bracketed, since "Part (a)" can't be taken for "Part A".
- A text that has a meaning as it's written keeps it. So with odd names, a wording also goes without its capital wherever that would change or blur its meaning.
- After (z) come (aa) and (ab), so two letters never mark an insertion, as they do in UK statutes. Freezing (a), (aa) and (b) is refused as out of order. Freezing (a), (b) and (ba) is accepted, with (ba) as the 53rd letter, so a new paragraph just before it is (c), and one after it is (bb).
- A comma doesn't mean "inside". `resolve_all` reads "Schedule 1, clause 2" as a list of the Schedule itself and clause 2, which from outside is the main text's. `resolve` has no match for it. For the Schedule's clause, write "clause 2 of Schedule 1".
- A counter restarts only in a numbered kind, and not in one that has no label, such as a definition.
- A numbered kind can't contain the word "of" or "this", so "Statement of Work" is refused.
- The document's name can't pass for a reference. Cut at each "of", it may have no piece that's a numbered kind and one more word, or "this" and such a kind. So where Part, Schedule and Rule are numbered, "Part I of the Act", "this Part of the Act" and "Rule Book" are refused. "Schedule of Rates", "Schedule 1 to the Lease" and "the Rule Book" are fine.
- A plural can't be blank, contain the word "of" or "this", be given for a kind that isn't numbered, or equal another numbered kind or its plural. It may equal its own kind.
- Names may hold "and", "or", "to" and commas. But if odd names or labels let a list be read in two ways, `cite_all` and `resolve_all` both refuse it as ambiguous. That happens to "clauses 1 and 2 of Schedule 1 or clause 2" if the document is called "Schedule 1 or clause 2". If one of the two ways is a single reference that `resolve` reads, `resolve_all` gives that node, and only `cite_all` refuses.

## What's proved
The compiler has proved the statements below for every scheme, list of rows and set of frozen labels. Those about references hold within one edition. `stet prove` checks them again.

### Schemes
- A scheme that's accepted has the counters that it was given, and neither its document's name nor a numbered kind is blank.
- Each of its numbered kinds has the plural that it was given, or else adds "s", and the plurals keep the limits above.

### Labels
- Rows are refused with an `OutlineError` exactly when an id is repeated or a kind is unknown. Otherwise each node's series and scope are the ones described above.
- `labels` and `label` agree, and have a label for each numbered node and no other. `labels` is in reading order. Each label is a number in its counter's style and form, after the label of its scope unless it's plain.
- In one series and scope, labels increase in reading order, and no two nodes share a label or a short label. A short label is the whole label, except that a bracketed one leaves out its scope's.
- With nothing frozen, each series and scope counts 1, 2, 3, with no gaps and no suffixes.
- If numbering succeeds, every frozen label is its node's label. So frozen labels that are out of order are never accepted.
- Frozen labels are accepted whenever they keep those rules, together with the labels that they're built on, and each whole number fits in an Int.
- There's always room for new nodes. After any insertions that leave the old nodes their kinds, scopes and order, all or some of an edition's labels can be frozen.
- For a plain tree of records, `Numbering` gives just what `of_rows` gives for that tree's nodes in reading order, each at its depth.

### Single references
- `cite` words a reference to any numbered node from any node, or from outside, and `resolve` takes it back to its target from there, whether or not it begins a sentence.
- A reference that `cite` words ends at the first phrase whose label is clear to its reader. Each "of" names the scope that the label starts in, or else the outermost node that the label is built on which settles it.
- `resolve` returns what a reader would find by trying the rules for references on every node. It fails if any phrase, inner or outer, has no meaning or several.
- In "X of Y", X is inside Y, so naming the wrong Part never finds the clause.

### Lists
- The ranges and other items that `cite_all` chooses cover exactly its targets.
- `cite_all` words one target just as `cite` does. It fails if it has no targets, or an id that `cite` would refuse.
- `resolve_all` gives just the node that `resolve` finds, if it finds one, and always gives numbered nodes in reading order, each once.
- Once a list has been divided into groups, a group that ends in "of Y" means only nodes inside Y, even if it has a range.

### Capitals
- Beginning a sentence changes at most a wording's first letter, from a to z into its capital, and never makes a call fail. Such a letter always gets its capital, unless the wording would then begin with one of the scheme's kinds or plurals.
- In a single reference, the capital never touches a label.
- If "Clause 4" has no match as it's written, `resolve` reads it as "clause 4", and so for any first letter from A to Z. The exceptions are a capital that spells another kind or its plural, as in the limits above, and a text that `resolve_all` reads, just as it's written, as something else or as ambiguous. Those have no match.
- Where "part" and "Part" are both numbered and neither is bracketed, `resolve` never takes "Part 3" to mean a part, whatever nodes the edition has.

### Panics
- `of_rows`, `labels`, `short_label`, `cite`, `resolve`, `cite_all` and `resolve_all` never panic, unless memory runs out.

Most of the claims are on the public calls, in numbering.stet and src/scheme.stet, and the others are in proved.stet, src/ranges.stet, src/list_reading.stet, src/spec/ and src/proofs/. The rules that they hold the code to are in src/rows.stet for scopes and labels, in src/spec/ for numerals, meanings and wordings, and in src/sentences.stet for the capital. Those rules take what a number is from the code, in src/number.stet.

## What's checked on every call
`cite_all` reads its list back, and refuses it unless it means exactly the targets. So it never returns a list that `resolve_all` would read otherwise. A wording that's given a capital is read back too, and loses the capital unless it still means its targets.

## What's only tested
`stet test --scripts` runs the tests. These statements are tested with examples, and against a plain model on random schemes and editions:
- A new node among frozen ones takes the next whole number if it's free, and otherwise a suffix.
- A `FrozenError` names frozen labels which are refused by themselves, and gives `earlier` and `later` in reading order.
- No phrase of a reference can be left out without changing or blurring the one before it. A reference isn't always the shortest one that would do.
- If a reference has one meaning when each "of" may name only a node's scope, or the scope that its label starts in, then `resolve` finds that node.
- `cite_all` words a list as described above, with each range as long as it can be, and with no capital on a label. It refuses good targets only if their list has two readings.
- `resolve_all` divides a list into its groups, and finds the nodes that they mean, as described above.
- `resolve_all` reads a capital as described above. Where a capital would spell one of the scheme's names, it's left off just where the limits above say.

These are tested with examples, and some with random inputs of one sort:
- `Scheme` accepts a good scheme. It refuses a document's name if any piece of it passes for a reference, which is tried on random names too.
- A new node gets the suffix that's shown above, and a suffix may use every letter.
- `Numbering` works on a tree type of your own, with its own `id`, `kind` and `children`.
- A list's failure quotes the item at fault, and gives a sentence's capital to no item but the first. This is tried on random lists in one document too.
- Each failure has the right sentence and details, and the calls other than `resolve` fail with the right case.

## Speed
The script test/large.stet runs wide, crowded and deep documents of 100,000 nodes or more, dotted labels 2,000 deep, and lists of 100,000 items, in about three seconds altogether.

Numbering takes time in proportion to the nodes and their labels. A new label may be as long as the frozen ones beside it, plus a few letters. A reference takes up to its target's depth times that depth or the one at which it stands, and longer if many nodes of its kind have the same label. A list takes about as long as its items would one by one, plus the nodes in its ranges. Giving a wording its capital adds the time that it takes to read it back. With odd names that let it be divided in many ways, it can take its length times its length.
