# numbering
A Stet package that numbers the parts of a contract, a manual, an exam paper or any other tree. It keeps published labels as they are, fits new parts between them with suffixes such as 4A, and words each cross-reference for the place where it appears.

Add it with `stet add DIR scope/numbering`, where DIR is this folder.

```stet
import scope/numbering { Counter, Numbering, Row, Scheme }

fn main() {
  scheme = Scheme([
    Counter { kinds: ["clause"] },
    Counter { kinds: ["paragraph"], style: :lower_letters, form: :bracketed, restarts_in: ["clause"] },
  ])

  var rows: List<Row> = [
    Row { id: "services", kind: "clause", depth: 0 },
    Row { id: "payment", kind: "clause", depth: 0 },
    Row { id: "rate", kind: "paragraph", depth: 1 },
    Row { id: "expenses", kind: "paragraph", depth: 1 },
  ]
  published = Numbering.of_rows(scheme, rows).labels()  // Save these when you publish.

  rows.insert(1, Row { id: "audit", kind: "clause", depth: 0 })
  amended = Numbering.of_rows(scheme, rows, frozen: published)
  Console.print(amended.labels().values().join(" "))      // 1 1A 2 2(a) 2(b)
  Console.print(amended.cite("rate", from: "audit"))      // clause 2(a)
  Console.print(amended.cite("rate", from: "expenses"))   // paragraph (a)
}
```
demo/main.stet does the same with a tree type of its own, and prints both editions. `stet build demo/main.stet -o tmp/demo` builds it.

| Call | What it does |
|-|-|
| `Scheme(counters, unnumbered, document)` | Checks the counters. `unnumbered` lists the kinds that get no label, and `document` is what references call the whole, by default "this document". |
| `Numbering(scheme, roots, frozen)` | Numbers your own tree, whose type `is Tree`, with `id`, `kind` and `children`. Ids have to be unique. |
| `Numbering.of_rows(scheme, rows, frozen)` | The same for rows in reading order. A row's parent is the nearest earlier one of smaller depth. |
| `label(id)` | The whole label, such as `4(2)(b)`. |
| `short_label(id)` | What to print beside the node, such as `(b)` or `2.3`. |
| `labels()` | Every label by its id. Pass all or some of them as `frozen` for the next edition. |
| `cite(target, from)` | Words a reference. Leave out `from` for a reader who's outside every node, as in a covering letter. |
| `resolve(reference, from)` | Returns the id that a reference means there, or fails if it has no meaning or several. |

Failures are a `SchemeError`, an `OutlineError`, a `FrozenError` or a `ReferenceError`, and each prints as a sentence.

## Counters
| Field | Meaning |
|-|-|
| `kinds` | The kinds of node that advance it. Theorems and lemmas can share one. References call a node by its kind. |
| `restarts_in` | Numbered kinds in which it starts again. The nearest such node around a node is its *scope*, or else the document is. A kind may restart its own counter, for 1.2.3. |
| `style` | `:arabic` (the default), `:lower_letters`, `:upper_letters`, `:lower_roman` or `:upper_roman`. |
| `form` | How the third node in scope 2 is labeled: `:plain` 3 (the default), `:dotted` 2.3, `:dashed` 2-3 or `:bracketed` 2(3). |

## New nodes among frozen ones
| Between | New labels |
|-|-|
| 4 and 5 | 4A, 4B |
| 4 and 6 | 5, 5A |
| 4A and 4B | 4AA, 4AB |
| 4 and 4A | 4ZA, 4ZB, since Z sorts first, as in UK statutes |
| the start and 1 | 0A, 0B |
| (a) and (b), or IV and V | (aA), or IVa, since a suffix is in the other case than its numeral |

Freezing 4(2) also freezes 4. Numbering fails if frozen labels are out of order, if one doesn't fit where its node now stands, or if its node is gone. To retire a number, leave a node such as "[Deleted]" in its place.

## References
| To | From | Wording |
|-|-|-|
| 4(2)(b) | inside 4(2)(b) | this paragraph |
| 4(2)(b) | 4(2)(a) | paragraph (b) |
| 4(2)(b) | 4(1) | subclause (2)(b) |
| 4(2)(b) | 5 | clause 4(2)(b) |
| 4(2)(b) | a Schedule with clauses of its own | clause 4(2)(b) of this document |
| a Schedule's clause | the main text | clause 3 of Schedule 1 |
| 4(a), where another counter has a 4(a) too | 5 | paragraph (a) of clause 4 |

A reference is read in the nearest scope that has nodes of its counter, and never further out. Dotted and dashed labels aren't shortened.

## What's proved, checked and tested
**Proved,** for every call that returns:
- No two nodes in one series and scope share a label, and their numbers increase in reading order. Two different numbers are never written alike.
- If numbering succeeds, every frozen label is its node's label. So frozen labels that are out of order are never accepted.
- The step that gives out numbers refuses only if two frozen numbers in one series and scope are equal or decrease. It never panics, so it never runs out of room.

**Checked on every call:** `cite` resolves its own wording from the same place, and panics sooner than return one that leads elsewhere.

**Only tested,** with examples and against a plain model on random schemes and editions:
- Walking the tree, and finding each node's series and scope.
- That new nodes get the labels shown above, and that a label which the package gave out is accepted as frozen.
- That `cite` always finds a wording, and that a reader who follows the rule above takes it to mean the target alone. How short it is is only tested with examples.

test/large.stet runs wide, crowded and deep documents of 100,000 nodes or more, in about a second altogether. Numbering takes time in proportion to the nodes and their labels. A reference takes up to its target's depth times the depth at which it stands.
