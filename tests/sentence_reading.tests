import numbering { Counter, Numbering, Scheme }
import ./samples {
  exam, manual_with_symbols, manual_with_two_appendices, parts_of_two_sorts, rows, terms,
  terms_scheme, two_of_each,
}

test "a reference may begin with a capital" {
  (reference, id) = each(
    ("Clause 4(2)(b)", "4(2)(b)"),
    ("This clause", "5"),
    ("Paragraph (b) of clause 4(2)", "4(2)(b)"),
  )
  expect terms().resolve(reference, from: "5") == id
  expect terms().resolve_all(reference, from: "5") == [id]
}

test "a list may begin with a capital" {
  expect terms().resolve_all("Clauses 4 to 6", from: "5") == ["4", "5", "6"]
  expect terms().resolve_all("This clause and Schedule 2", from: "5") == ["5", "S2"]
  expect manual_with_symbols().resolve_all("Appendices 1 and 2") == ["appendix#1", "appendix#2"]
}

test "case matters everywhere else" {
  (reference, item) = each(
    ("CLAUSE 4", "CLAUSE 4"),
    ("schedule 1", "schedule 1"),
    ("This Clause", "This Clause"),
    ("Clause 4(2)(B)", "Clause 4(2)(B)"),
    ("Subclause (2) of Clause 4", "Subclause (2) of Clause 4"),
    ("Clause 2 of These Terms and Conditions", "Clause 2 of These Terms"),
    ("Clause 3 and Clause 4", "Clause 4"),
    ("Clauses 4 and 10", "clause 10"),
  )
  expect terms().resolve(reference, from: "5") fails :no_match(whole) and whole == reference
  expect terms().resolve_all(reference, from: "5") fails :no_match(quoted) and quoted == item
}

test "only the first letter may be a capital, and only one from A to Z" {
  reference = each("Sub-Rule 1", "Étape 1")
  expect manual_with_symbols().resolve(reference) fails :no_match(_)
  expect manual_with_symbols().resolve_all(reference) fails :no_match(_)
}

test "a failure points past a capital, and doesn't respell the words that it quotes" {
  (reference, item) = each(
    ("Clause 10", "Clause 10"),
    ("Clauses 10 and 4", "clause 10"),
    ("Clauses 4,5", "Clauses 4,5"),
    ("Clause 4 and Shedule 1", "Shedule 1"),
    ("Shedule 1 and clause 4", "Shedule 1"),
    ("Schedule 1 and Shedule 2", "Shedule 2"),
    ("Schedules 1 and 3", "Schedule 3"),
  )
  expect terms().resolve_all(reference) fails :no_match(quoted) and quoted == item

  tables = two_of_each(["Table", "table note"])
  expect tables.resolve_all("Table notes 1 and 3") fails :no_match("table note 3")
}

test "a failure keeps the capital only if the first item is the one at fault" {
  main_text = [1, 2, 3].map(n => "clause {n}\n").join("")
  schedule = [1, 2, 3, 4, 5].map(n => " clause S1.{n}\n").join("")
  numbers = Numbering.of_rows(terms_scheme(), rows("{main_text}Schedule S1\n{schedule}"))
  (reference, item) = each(
    ("Clause 4 or 5 of Schedule 1, or clause 4", "clause 4"),
    ("Clause 4 or 3", "Clause 4"),
    ("Clause 4, or clause 5 of Schedule 1", "Clause 4"),
  )
  expect numbers.resolve_all(reference) fails :no_match(quoted) and quoted == item
}

test "a doubt about the first item doesn't seem to blame a later one" {
  reference = "Section 1.1, or section 1.1 or 1.2 of chapter 1"
  expect manual_with_two_appendices().resolve_all(reference) fails :ambiguous("Section 1.1")
}

test "a good first item isn't blamed because its capital spells another kind" {
  numbers = exam(is_lettered: true)
  (reference, item) = each(
    ("Parts (a) and (d)", "part (d)"),
    ("Part (a) and question 3", "question 3"),
    ("Parts A and C", "Part C"),
    ("Parts C and A", "Part C"),
  )
  expect numbers.resolve_all(reference, from: "q1") fails :no_match(quoted) and quoted == item
}

test "a capital doesn't settle a doubt" {
  manual = manual_with_two_appendices()
  expect manual.resolve("Section 1.1") fails :ambiguous("Section 1.1")
  expect manual.resolve_all("Section 1.1") fails :ambiguous("Section 1.1")
  expect manual.resolve_all("Sections 1.1 and 1.3") fails :ambiguous("section 1.1")
}

test "a text that has a meaning as it's written keeps it" {
  numbers = parts_of_two_sorts()
  expect numbers.resolve("Part 1") == "P1"
  expect numbers.resolve("Part 4") fails :no_match("Part 4")
  expect numbers.resolve_all("Parts 1 to 3") == ["P1", "P2", "P3"]
  expect numbers.resolve_all("Parts 1 to 4") fails :no_match("Part 1 to 4")
}

test "a capital that spells another kind is never taken for the start of a sentence" {
  expect exam().resolve_all("Parts 1 and 2", from: "q1") == ["P1", "P2"]
  expect exam().resolve_all("parts 1 and 3", from: "q1") == ["p1", "p3"]

  (reference, item) = each(
    ("Part 3", "Part 3"),
    ("Part 3 of question 1", "Part 3 of question 1"),
    ("Parts 1 to 3", "Part 1 to 3"),
    ("Parts 1 and 3", "Part 3"),
  )
  expect exam().resolve(reference, from: "q1") fails :no_match(whole) and whole == reference
  expect exam().resolve_all(reference, from: "q1") fails :no_match(quoted) and quoted == item
}

test "a text that's ambiguous as it's written stays so" {
  scheme = Scheme([
    Counter { kinds: ["chapter"] },
    Counter { kinds: ["appendix"] },
    Counter { kinds: ["Note"], form: :dotted, restarts_in: ["chapter", "appendix"] },
    Counter { kinds: ["note"], form: :dotted, restarts_in: ["chapter"] },
  ])
  numbers = Numbering.of_rows(scheme, rows("chapter a\n Note b\n note c\nappendix d\n Note e"))
  expect numbers.resolve("Note 1.1") fails :ambiguous("Note 1.1")
  expect numbers.resolve_all("Note 1.1") fails :ambiguous("Note 1.1")
}

test "a list keeps its meaning, even if it's a single reference without its capital" {
  numbers = two_of_each(["Clause", "clauses 1 and"])
  expect numbers.cite_all(["Clause#1", "Clause#2"]) == "Clauses 1 and 2"
  expect numbers.resolve_all("Clauses 1 and 2") == ["Clause#1", "Clause#2"]
  expect numbers.resolve("Clauses 1 and 2") fails :no_match("Clauses 1 and 2")
}

test "a list that means the same node doesn't stop the capital" {
  numbers = two_of_each(["series"], plurals: Map.of_pairs([("series", "Series")]))
  expect numbers.resolve("Series 1") == "series#1"
}
