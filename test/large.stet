// Numbers, amends and cites documents that are far larger than real ones, in each awkward shape.

import numbering { Counter, Numbering, Row, Scheme }

const size = 100_000
const run = 2_000

data Wrong { what: Text }

fn scheme() -> Scheme {
  Scheme([
    Counter { kinds: ["clause"] },
    Counter { kinds: ["subclause"], form: :bracketed, restarts_in: ["clause"] },
    Counter { kinds: ["item"], restarts_in: ["item"] },
  ])
}

fn confirm(what: Str, holds: Bool) {
  if not holds { fail Wrong { what } }
}

// A new subclause goes after every published one, and then every node is cited from afar.
fn wide() {
  rows = List.filled_by(size, n => {
    depth = min(n % 10, 1)
    Row { id: "{n}", kind: if depth == 0 { "clause" } else { "subclause" }, depth }
  })

  frozen = Numbering.of_rows(scheme(), rows).labels()
  amended = rows.flat_map(row => [row, Row { id: "new {row.id}", kind: "subclause", depth: 1 }])
  numbers = Numbering.of_rows(scheme(), amended, frozen)
  confirm("a new subclause", numbers.cite("new 11", from: "0") == "clause 2(1A)")
  for row in amended {
    confirm(row.id, numbers.resolve(numbers.cite(row.id, from: "5"), from: "5") == row.id)
  }
}

// Every new clause goes into the one gap between 4 and 5.
fn crowded() {
  rows = List.filled_by(size, n => Row { id: "{n}", kind: "clause", depth: 0 })
  frozen: Map<Text, Text> = Map.of_pairs([("0", "4"), ("{size - 1}", "5")])
  labels = Numbering.of_rows(scheme(), rows, frozen).labels().values()
  confirm("short, distinct labels", Set.of(labels).size == size and labels.all(l => l.size <= 9))
}

// Each item is inside the one before.
fn deep() {
  rows = List.filled_by(size, depth => Row { id: "{depth}", kind: "item", depth })
  numbers = Numbering.of_rows(scheme(), rows)
  confirm("the deepest item", numbers.cite("{size - 1}").count("item 1") == size)
  confirm("the outermost item", numbers.cite("0", from: "{size - 1}") == "item 1 of this document")
}

// A chapter and an appendix each have a run of sections, one inside the next, with the same labels.
// A dotted label is as long as its depth, so these runs are shorter.
fn dotted(appendix_depth: Int) -> Numbering {
  manual = Scheme([
    Counter { kinds: ["chapter"] },
    Counter { kinds: ["appendix"] },
    Counter { kinds: ["section"], form: :dotted, restarts_in: ["chapter", "appendix", "section"] },
  ])

  rows = [("chapter", 0), ("appendix", appendix_depth)].flat_map(((head, start)) => {
    List.filled_by(run + 1, n => Row {
      id: "{head} {n}",
      kind: if n == 0 { head } else { "section" },
      depth: start + n,
    })
  })

  Numbering.of_rows(manual, rows)
}

fn alike() {
  deepest = "section 1" + ".1".repeat(run)
  confirm("an appendix apart", dotted(0).cite("appendix {run}") == "{deepest} of appendix 1")

  // With the appendix inside the chapter's last section, only a section's own scope settles it.
  numbers = dotted(run + 1)
  reference = numbers.cite("chapter {run}")
  confirm("an appendix within", reference.count("section") == run)
  confirm("every scope in turn", numbers.resolve(reference) == "chapter {run}")
}

// Each Book has two sections 1.1, and the next Book is inside the second.
fn books() {
  library = Scheme([
    Counter { kinds: ["Book"], restarts_in: ["section"] },
    Counter { kinds: ["chapter"], restarts_in: ["Book"] },
    Counter { kinds: ["appendix"], restarts_in: ["Book"] },
    Counter { kinds: ["section"], form: :dotted, restarts_in: ["chapter", "appendix"] },
  ])

  book = [("Book", 0), ("chapter", 1), ("section", 2), ("appendix", 1), ("section", 2)]
  rows = List.filled_by(size, n => {
    (kind, depth) = book[n % book.size]
    Row { id: "{n}", kind, depth: n / book.size * 3 + depth }
  })

  reference = Numbering.of_rows(library, rows).cite("{size - 1}")
  confirm("the deepest Book", reference.count("section 1.1 of appendix 1") == size / book.size)
}

// Each clause is named with the Part that it's in.
fn in_parts() {
  contract = Scheme([Counter { kinds: ["Part"] }, Counter { kinds: ["clause"] }])
  rows = List.filled_by(size, n => {
    Row { id: "{n}", kind: if n % 2 == 0 { "Part" } else { "clause" }, depth: n % 2 }
  })

  numbers = Numbering.of_rows(contract, rows)
  for n in 1..=size / 2 {
    confirm("clause {n}", numbers.resolve("clause {n} of Part {n}") == "{2 * n - 1}")
  }
}

fn main() {
  wide()
  crowded()
  deep()
  alike()
  books()
  in_parts()
}
