import numbering { Counter, Numbering, Scheme }
import ./samples {
  contract, manual_with_two_appendices, rows, sample_contract, terms, theorems_and_lemmas,
  two_of_each,
}

test "a list means its nodes in reading order, each once" {
  numbers = terms()
  expect numbers.resolve_all("clauses 2, 4 to 6 and 9") == ["2", "4", "5", "6", "9"]
  expect numbers.resolve_all("clauses 6, 4, and 4 to 5") == ["4", "5", "6"]
  expect numbers.resolve_all("clauses 3 to 5, 1 to 4 or 2 to 3") == ["1", "2", "3", "4", "5"]
  expect numbers.resolve_all(each("clause 4", "clauses 4")) == ["4"]
}

test "each label is read with its own group's kind and \"of\" part" {
  numbers = terms()
  expect numbers.resolve_all("clause 2 and clause 2 of Schedule 1") == ["2", "S1.2"]
  expect numbers.resolve_all("clause 1 and 2 of Schedule 1") == ["S1.1", "S1.2"]
  expect numbers.resolve_all("this clause or clause 2 of this Schedule", from: "S1.1")
    == ["S1.1", "S1.2"]
  expect numbers.resolve_all("clause 2 of these Terms and Conditions and clause 3", from: "S1.1")
    == ["2", "S1.3"]
}

// The main text and Schedule 1 each have clauses 1 and 2.
fn two_clauses_and_a_schedule() -> Numbering {
  outline = "clause 1\nclause 2\nSchedule S1\n clause S1.1\n clause S1.2"
  Numbering.of_rows(contract(), rows(outline))
}

test "a comma after a Schedule makes a list, and doesn't look inside it" {
  numbers = two_clauses_and_a_schedule()
  expect numbers.resolve_all("Schedule 1, clause 2") == ["2", "S1"]
  expect numbers.resolve("Schedule 1, clause 2") fails :no_match("Schedule 1, clause 2")
  expect numbers.resolve("clause 2 of Schedule 1") == "S1.2"
}

test "a range ends with a short label, or with any other" {
  reference = each("clause 4(2)(a) to 4(2)(c)", "clauses 4(2)(a) to (c)")
  expect terms().resolve_all(reference) == ["4(2)(a)", "4(2)(b)", "4(2)(c)"]
}

test "a range covers only its own kind" {
  expect theorems_and_lemmas().resolve_all("Theorems 1 to 5") == ["1", "3", "5"]
  expect theorems_and_lemmas().resolve_all("Theorems 1 to 5 and Lemmas 2 to 4")
    == ["1", "2", "3", "4", "5"]
  expect theorems_and_lemmas().resolve_all("Theorems 1 to 4") fails :no_match("Theorem 1 to 4")
}

// Clauses run on through Parts.
fn act() -> Numbering {
  Numbering.of_rows(
    Scheme([
      Counter { kinds: ["Part"], style: :upper_roman },
      Counter { kinds: ["clause"] },
      Counter { kinds: ["subclause"], form: :bracketed, restarts_in: ["clause"] },
    ]),
    rows("""
      Part I
        clause 1
          subclause 1(1)
          subclause 1(2)
          subclause 1(3)
        clause 2
      Part II
        clause 3
        clause 4
      """),
  )
}

test "a range can't run out of the Part that it names" {
  expect act().resolve_all("clauses 1 to 4 of Part I") fails :no_match("clause 1 to 4 of Part I")
  expect act().resolve_all("clauses 2 to 3 of Part I") fails :no_match("clause 2 to 3 of Part I")
  expect act().resolve_all("Clauses 2 to 4 of this Part", from: "1") fails :no_match(_)
}

test "a range may go anywhere inside what it names" {
  expect act().resolve_all("clauses 1 to 2 of Part I") == ["1", "2"]
  expect act().resolve_all("clauses 1(1) to (3) of Part I") == ["1(1)", "1(2)", "1(3)"]
  expect act().resolve_all(each("clauses 1 to 4", "clauses 1 to 4 of this document"))
    == ["1", "2", "3", "4"]
}

test "a failure quotes the first item that has no meaning" {
  (reference, item) = each(
    ("clauses 6 to 4", "clause 6 to 4"),
    ("clauses 4 to 4", "clause 4 to 4"),
    ("clauses 4(1) to 5", "clause 4(1) to 5"),
    ("clauses 4(2)(a) and (c)", "clause (c)"),
    ("clause 1 of Schedules 1 and 2", "clause 1 of Schedules 1"),
    ("clauses 4 and 10", "clause 10"),
    ("clauses 4, 10 and 11, and Schedule 3", "clause 10"),
    ("clause 4, and clauses 3 and 4 of Schedule 1", "clause 4 of Schedule 1"),
    ("clause 4, and clauses 1 and 2 of Schedule 3", "clause 1 of Schedule 3"),
    ("clause 4 and this clause", "this clause"),
    ("clause 4 and Shedule 1", "Shedule 1"),
  )
  expect terms().resolve_all(reference) fails :no_match(quoted) and quoted == item
}

test "or else the first that has several" {
  manual = manual_with_two_appendices()
  expect manual.resolve_all("sections 1.1 and 1.3") fails :ambiguous("section 1.1")
  expect manual.resolve_all("chapter 1 and sections 1.1 to 1.3") fails :ambiguous(
    "section 1.1 to 1.3"
  )
  expect manual.resolve_all("sections 1.1 and 1.4") fails :no_match("section 1.4")
  expect sample_contract().resolve_all("clauses 2 and 1(a)") fails :ambiguous("clause 1(a)")
}

test "of several groups in doubt the first is quoted, unless a later one has no meaning" {
  manual = manual_with_two_appendices()
  expect manual.resolve_all("section 1.1, chapter 1 and sections 1.1 to 1.3") fails :ambiguous(
    "section 1.1"
  )
  expect manual.resolve_all("section 1.1 and chapter 2") fails :no_match("chapter 2")
}

test "words that are no item are quoted before an item that has no meaning" {
  numbers = two_clauses_and_a_schedule()
  expect numbers.resolve_all("clause 9 and Shedule 1") fails :no_match("Shedule 1")
  expect numbers.resolve_all("clause 9 and Schedule 1") fails :no_match("clause 9")
}

test "a list has to stand somewhere" {
  expect terms().resolve_all("clauses 4 and 5", from: "gone") fails :unknown_id("gone")
}

test "the call that reads one reference doesn't read a list" {
  expect terms().resolve(each("clauses 4 and 5", "clauses 4", "clause 4 to 6")) fails :no_match(_)
}

test "a way to divide a list counts only if its items have meanings" {
  numbers = two_of_each(["clause", "answer", "question and answer"])
  expect numbers.resolve_all("clause 1 and question and answer 2")
    == ["clause#1", "question and answer#2"]
  expect numbers.resolve_all("clause 1 and question and answer 3") fails :no_match(
    "question and answer 3"
  )
}

test "a list that can be read in two ways is ambiguous" {
  scheme = Scheme(
    [Counter { kinds: ["Schedule"] }, Counter { kinds: ["clause"], restarts_in: ["Schedule"] }],
    document: "Schedule 1 and clause 2",
  )
  numbers = Numbering.of_rows(scheme, rows("""
    clause terms
    clause notice
    Schedule prices
      clause rates
    """))
  expect numbers.resolve_all("clauses 1 of Schedule 1 and clause 2") fails :ambiguous(
    "clauses 1 of Schedule 1 and clause 2"
  )
}

test "a single reference keeps its meaning, even if it's a list too" {
  numbers = two_of_each(["clause", "clauses 1 and"])
  expect numbers.resolve_all("clauses 1 and 2") == ["clauses 1 and#2"]
}
