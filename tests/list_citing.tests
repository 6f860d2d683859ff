import numbering { Counter, NoTargets, Numbering, Row, Scheme }
import ./answers { worded }
import ./samples {
  manual_with_steps, manual_with_two_appendices, rows, terms, terms_rows, terms_scheme,
  theorems_and_lemmas, two_of_each,
}

test "three or more in a row make a range, and items go in reading order" {
  numbers = terms()
  expect worded(numbers, "9 2 5 4 6 2") == "clauses 2, 4 to 6 and 9"
  expect worded(numbers, "4 5") == "clauses 4 and 5"
  expect worded(numbers, "4 4(2) 5 6") == "clauses 4 to 6 and 4(2)"
  expect worded(numbers, each("4", "4 4")) == "clause 4"
}

test "with \"or\", only a group that has a range is plural" {
  numbers = terms()
  expect worded(numbers, "4 5", conjunction: :any_of) == "clause 4 or 5"
  expect worded(numbers, "4 5 6 9", conjunction: :any_of) == "clauses 4 to 6 or 9"
  expect worded(numbers, "4 5 S2", conjunction: :any_of) == "clause 4 or 5, or Schedule 2"
}

test "there has to be a target, and every id has to be one that can be cited" {
  numbers = terms()
  expect numbers.cite_all([]) fails NoTargets {}
  expect numbers.cite_all(["4", "gone"]) fails :unknown_id("gone")
  expect numbers.cite_all(["4", "preamble"]) fails :unnumbered("preamble")
  expect numbers.cite_all(["4", each("4", "5")], from: "gone") fails :unknown_id("gone")
}

test "a range is worded as its first target is, from where it stands" {
  numbers = terms()
  paragraphs = "4(2)(a) 4(2)(b) 4(2)(c)"
  expect worded(numbers, paragraphs, from: "1") == "clauses 4(2)(a) to (c)"
  expect worded(numbers, paragraphs, from: "4(1)") == "subclauses (2)(a) to (c)"
  expect worded(numbers, paragraphs, from: "4(2)(d)") == "paragraphs (a) to (c)"
  expect worded(numbers, "4(2)(a) 4(2)(c)", from: "1") == "clauses 4(2)(a) and 4(2)(c)"
  expect worded(numbers, "3 4(2) 5", from: "4(1)") == "clause 3, subclause (2) and clause 5"
}

test "\"this clause\" may be in a range, but doesn't begin one" {
  numbers = terms()
  expect worded(numbers, "3 4 5 6 7", from: "5") == "clauses 3 to 7"
  expect worded(numbers, "3 4 5", from: "5") == "clauses 3 to 5"
  expect worded(numbers, "5 6 7 8", from: "5") == "this clause, and clauses 6 to 8"
  expect worded(numbers, "5 6 7", from: "5") == "this clause, and clauses 6 and 7"
  expect worded(numbers, "4 5", from: "5") == "clause 4 and this clause"
}

test "a range may be \"of this chapter\", though it can't begin with \"this section\"" {
  numbers = manual_with_steps()
  sections = "tools spares fuses"
  expect worded(numbers, sections, from: "setup") == "sections 1.1 to 1.3 of this chapter"
  expect worded(numbers, sections, from: "tools") == "this section, and sections 1.2 and 1.3"
}

test "a group says its kind and its \"of\" part once" {
  numbers = terms()
  expect worded(numbers, "4 S2", from: "1") == "clause 4 and Schedule 2"
  expect worded(numbers, "4 S1.1 S1.2 S1.3", from: "1")
    == "clause 4, and clauses 1 to 3 of Schedule 1"
  expect worded(numbers, "4 S1.2", from: "1") == "clause 4, and clause 2 of Schedule 1"
  expect worded(numbers, "2 3 S1.3", from: "S1.1")
    == "clauses 2 and 3 of these Terms and Conditions, and clause 3"
}

test "a range doesn't take in a new clause" {
  var amended = terms_rows()
  amended.insert(try amended.find_where(row => row.id == "5"), Row {
    id: "4A",
    kind: "clause",
    depth: 0,
  })

  numbers = Numbering.of_rows(terms_scheme(), amended, frozen: terms().labels())
  expect numbers.label("4A") == "4A"
  expect worded(numbers, "4 5 6") == "clauses 4, 5 and 6"
  expect worded(numbers, "4 4A 5 6") == "clauses 4 to 6"
}

test "another kind on the same counter breaks a range" {
  expect worded(theorems_and_lemmas(), "1 3 5") == "Theorems 1, 3 and 5"
  expect worded(theorems_and_lemmas(), "1 2 3") == "Theorem 1, Lemma 2 and Theorem 3"
}

test "a node in another scope doesn't break a range, and isn't in it" {
  scheme = Scheme([Counter { kinds: ["section"], form: :dotted, restarts_in: ["section"] }])
  numbers = Numbering.of_rows(scheme, rows("""
    section tools
      section spares
    section care
    section tables
    """))
  expect worded(numbers, "tools care tables") == "sections 1 to 3"
}

test "a scheme may give its own plural" {
  manual = manual_with_two_appendices()
  expect worded(manual, "tables index") == "appendices 1 and 2"
  expect worded(manual, "tools spares fuses") == "sections 1.1 to 1.3 of chapter 1"
}

test "a plural may be its own kind" {
  scheme = Scheme([Counter { kinds: ["series"] }], plurals: Map.of_pairs([("series", "series")]))
  numbers = Numbering.of_rows(scheme, rows("series old\nseries new"))
  expect worded(numbers, "old new") == "series 1 and 2"
}

test "labels that spell \"and\", \"of\", \"or\" and \"to\" read back" {
  scheme = Scheme([Counter { kinds: ["item"], style: :lower_letters }])
  items = List.filled_by(1100, n => Row { id: "{n + 1}", kind: "item", depth: 0 })
  numbers = Numbering.of_rows(scheme, items)
  expect worded(numbers, "1 396 408 535 1044") == "items a, of, or, to and and"
  expect worded(numbers, "1 408 409 410 535 536 537") == "items a, or to ot and to to tq"
}

test "a list that could be read in two ways is refused" {
  numbers = two_of_each(["clause", "Schedule", "clause 1 and Schedule"])
  expect numbers.cite_all(["clause#1", "Schedule#2"]) fails :ambiguous("clause 1 and Schedule 2")
  expect worded(numbers, "clause#2 Schedule#2") == "clause 2 and Schedule 2"

  longer = two_of_each(["clause", "Schedule", "clause 1, Schedule"])
  expect longer.cite_all(["clause#1", "Schedule#2", "clause 1, Schedule#1"]) fails :ambiguous(_)
}
