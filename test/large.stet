// Numbers, amends and cites documents that are far larger than real ones, in each awkward shape.

import numbering { Counter, Numbering, Row, Scheme }

const size = 100_000
const run = 2_000

data Wrong { what: Text }

fn scheme() -> Scheme {
  Scheme([
    Counter { kinds: ["clause"] },
    Counter { kinds: ["subclause"], form: :bracketed, restarts_in: ["clause"] },
    Counter { kinds: ["item"], restarts_in: ["item"] },
  ])
}

fn confirm(what: Str, holds: Bool) {
  if not holds { fail Wrong { what } }
}

// A new subclause goes after every published one, and then every node is cited from afar.
fn wide() {
  rows = List.filled_by(size, n => {
    depth = min(n % 10, 1)
    Row { id: "{n}", kind: if depth == 0 { "clause" } else { "subclause" }, depth }
  })

  frozen = Numbering.of_rows(scheme(), rows).labels()
  amended = rows.flat_map(row => [row, Row { id: "new {row.id}", kind: "subclause", depth: 1 }])
  numbers = Numbering.of_rows(scheme(), amended, frozen)
  confirm("a new subclause", numbers.cite("new 11", from: "0") == "clause 2(1A)")
  for row in amended {
    confirm(row.id, numbers.resolve(numbers.cite(row.id, from: "5"), from: "5") == row.id)
  }
}

// Every new clause goes into the one gap between 4 and 5.
fn crowded() {
  rows = List.filled_by(size, n => Row { id: "{n}", kind: "clause", depth: 0 })
  frozen: Map<Text, Text> = Map.of_pairs([("0", "4"), ("{size - 1}", "5")])
  labels = Numbering.of_rows(scheme(), rows, frozen).labels().values()
  confirm("short, distinct labels", Set.of(labels).size == size and labels.all(l => l.size <= 9))
}

// Each item is inside the one before.
fn deep() {
  rows = List.filled_by(size, depth => Row { id: "{depth}", kind: "item", depth })
  numbers = Numbering.of_rows(scheme(), rows)
  confirm("the deepest item", numbers.cite("{size - 1}").count("item 1") == size)
  confirm("the outermost item", numbers.cite("0", from: "{size - 1}") == "item 1 of this document")
}

// A chapter and an appendix each have a run of sections, one inside the next, with the same labels.
// A dotted label is as long as its depth, so these runs are shorter.
fn dotted(appendix_depth: Int) -> Numbering {
  manual = Scheme([
    Counter { kinds: ["chapter"] },
    Counter { kinds: ["appendix"] },
    Counter { kinds: ["section"], form: :dotted, restarts_in: ["chapter", "appendix", "section"] },
  ])

  rows = [("chapter", 0), ("appendix", appendix_depth)].flat_map(((head, start)) => {
    List.filled_by(run + 1, n => Row {
      id: "{head} {n}",
      kind: if n == 0 { head } else { "section" },
      depth: start + n,
    })
  })

  Numbering.of_rows(manual, rows)
}

fn alike() {
  deepest = "section 1" + ".1".repeat(run)
  confirm("an appendix apart", dotted(0).cite("appendix {run}") == "{deepest} of appendix 1")

  // With the appendix inside the chapter's last section, only a section's own scope settles it.
  numbers = dotted(run + 1)
  reference = numbers.cite("chapter {run}")
  confirm("an appendix within", reference.count("section") == run)
  confirm("every scope in turn", numbers.resolve(reference) == "chapter {run}")
}

// Each Book has two sections 1.1, and the next Book is inside the second.
fn books() {
  library = Scheme([
    Counter { kinds: ["Book"], restarts_in: ["section"] },
    Counter { kinds: ["chapter"], restarts_in: ["Book"] },
    Counter { kinds: ["appendix"], restarts_in: ["Book"] },
    Counter { kinds: ["section"], form: :dotted, restarts_in: ["chapter", "appendix"] },
  ])

  book = [("Book", 0), ("chapter", 1), ("section", 2), ("appendix", 1), ("section", 2)]
  rows = List.filled_by(size, n => {
    (kind, depth) = book[n % book.size]
    Row { id: "{n}", kind, depth: n / book.size * 3 + depth }
  })

  reference = Numbering.of_rows(library, rows).cite("{size - 1}")
  confirm("the deepest Book", reference.count("section 1.1 of appendix 1") == size / book.size)
}

// Each clause is named with the Part that it's in.
fn in_parts() {
  contract = Scheme([Counter { kinds: ["Part"] }, Counter { kinds: ["clause"] }])
  rows = List.filled_by(size, n => {
    Row { id: "{n}", kind: if n % 2 == 0 { "Part" } else { "clause" }, depth: n % 2 }
  })

  numbers = Numbering.of_rows(contract, rows)
  for n in 1..=size / 2 {
    confirm("clause {n}", numbers.resolve("clause {n} of Part {n}") == "{2 * n - 1}")
  }
}

fn ids(count: Int, step: Int) -> List<Text> { List.filled_by(count, n => "{n * step}") }

// One range, a list that has none, and lists that no drafter would write.
fn long_lists() {
  rows = List.filled_by(2 * size, n => Row { id: "{n}", kind: "clause", depth: 0 })
  numbers = Numbering.of_rows(scheme(), rows)
  confirm("every clause", numbers.cite_all(ids(2 * size, 1)) == "clauses 1 to 200000")

  odd = numbers.cite_all(ids(size, 2))
  confirm("the odd clauses", odd.starts_with("clauses 1, 3, ") and odd.ends_with("7 and 199999"))
  confirm("the odd clauses read back", numbers.resolve_all(odd) == ids(size, 2))

  overlapping = List.filled_by(size, n => "{n + 1} to {size + n + 1}").join(", ")
  confirm("ranges that overlap", numbers.resolve_all("clauses {overlapping}") == ids(2 * size, 1))

  for words in ["clause and ", "clause and and and ", "clause 1 of ", "and, ", "1 to "] {
    found = numbers.resolve_all("clauses 1, {words.repeat(size)}0") catch :no_match(_) { [] }
    confirm("\"{words}\" over and over", found.is_empty())
  }
}

// Every item is a group by itself, with its own "of" part.
fn many_groups() {
  contract = Scheme([
    Counter { kinds: ["Schedule"] },
    Counter { kinds: ["clause"], restarts_in: ["Schedule"] },
  ])

  rows = List.filled_by(2 * size, n => {
    Row { id: "{n}", kind: if n % 2 == 0 { "Schedule" } else { "clause" }, depth: n % 2 }
  })

  numbers = Numbering.of_rows(contract, rows)
  clauses = List.filled_by(size, n => "{2 * n + 1}")
  reference = numbers.cite_all(clauses)
  confirm("a group for each", reference.count("clause 1 of Schedule") == size)
  confirm("the groups read back", numbers.resolve_all(reference) == clauses)
}

// The longest reference and the longest list each begin a sentence, which reads them back.
fn sentences() {
  items = List.filled_by(size, depth => Row { id: "{depth}", kind: "item", depth })
  nested = Numbering.of_rows(scheme(), items)
  deepest = nested.cite("{size - 1}", begins_sentence: true)
  confirm("one capital", deepest == "Item 1" + " of item 1".repeat(size - 1))
  confirm("the deepest item reads back", nested.resolve(deepest) == "{size - 1}")

  clauses = List.filled_by(2 * size, n => Row { id: "{n}", kind: "clause", depth: 0 })
  numbers = Numbering.of_rows(scheme(), clauses)
  odd = numbers.cite_all(ids(size, 2), begins_sentence: true)
  confirm("a list with a capital", odd.starts_with("Clauses 1, 3, "))
  confirm("that list reads back", numbers.resolve_all(odd) == ids(size, 2))

  found = numbers.resolve_all("{odd} or 0") catch :no_match("clause 0") { [] }
  confirm("its last item is at fault", found.is_empty())
}

// Each range ends far down in its Part, and the last one runs out of it.
fn deep_ranges() {
  contract = Scheme([Counter { kinds: ["Part"] }, Counter { kinds: ["clause"] }])
  rows = List.filled_by(size + 2, n => {
    Row { id: "{n}", kind: if n == 0 { "Part" } else { "clause" }, depth: n % (size + 1) }
  })

  numbers = Numbering.of_rows(contract, rows)
  ranges = List.filled(size, "1 to {size}").join(", ")
  confirm("deep ranges", numbers.resolve_all("clauses {ranges} of Part 1").size == size)

  found = numbers.resolve_all("clauses 1 to {size + 1} of Part 1") catch :no_match(_) { [] }
  confirm("a range that runs out", found.is_empty())
}

// The longest reference goes without its capital, in a document with as long a name.
fn barred_capital() {
  counters = [Counter { kinds: ["Item"] }, Counter { kinds: ["item"], restarts_in: ["item"] }]
  items = List.filled_by(size, depth => Row { id: "{depth}", kind: "item", depth })
  numbers =
    Numbering.of_rows(Scheme(counters, document: "a list of ".repeat(size) + "items"), items)
  deepest = numbers.cite("{size - 1}", begins_sentence: true)
  confirm("no capital", deepest == "item 1" + " of item 1".repeat(size - 1))
}

fn main() {
  wide()
  crowded()
  deep()
  alike()
  books()
  in_parts()
  long_lists()
  many_groups()
  sentences()
  deep_ranges()
  barred_capital()
}
