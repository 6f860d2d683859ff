import numbering { Conjunction, NoTargets, Numbering }
import ./answers { worded }
import ./samples { exam, manual_with_symbols, parts_of_two_sorts, terms, two_of_each }

fn opening(
  numbers: Numbering,
  targets: Str,
  from: Str? = none,
  conjunction: Conjunction = :all_of,
) -> Text {
  worded(numbers, targets, from, conjunction, begins_sentence: true)
}

test "a reference that begins a sentence has a capital, which never touches a label" {
  numbers = terms()
  expect opening(numbers, "4(2)(b)", from: "5") == "Clause 4(2)(b)"
  expect opening(numbers, "4(2)(b)", from: "4(1)") == "Subclause (2)(b)"
  expect opening(numbers, "4(2)(b)", from: "4(2)(a)") == "Paragraph (b)"
  expect opening(numbers, "4(2)(b)", from: "4(2)(b)") == "This paragraph"
  expect numbers.cite("4(2)(b)", from: "5") == "clause 4(2)(b)"
}

test "what follows \"of\" stays as the scheme spells it" {
  numbers = terms()
  expect opening(numbers, "S2", from: "1") == "Schedule 2"
  expect opening(numbers, "S1.3", from: "1") == "Clause 3 of Schedule 1"
  expect opening(numbers, "2", from: "S1.1") == "Clause 2 of these Terms and Conditions"
}

test "a bad id or an empty list fails as it does anywhere else" {
  numbers = terms()
  expect numbers.cite("gone", begins_sentence: true) fails :unknown_id("gone")
  expect numbers.cite("4", from: "gone", begins_sentence: true) fails :unknown_id("gone")
  expect numbers.cite_all(["4", "gone"], begins_sentence: true) fails :unknown_id("gone")
  expect numbers.cite_all(["4", "preamble"], begins_sentence: true) fails :unnumbered("preamble")
  expect numbers.cite_all([], begins_sentence: true) fails NoTargets {}
}

test "only a list's first kind gets the capital" {
  numbers = terms()
  expect opening(numbers, "9 2 5 4 6") == "Clauses 2, 4 to 6 and 9"
  expect opening(numbers, "4 5", conjunction: :any_of) == "Clause 4 or 5"
  expect opening(numbers, "4") == "Clause 4"
  expect opening(numbers, "3 4(2) 5", from: "4(1)") == "Clause 3, subclause (2) and clause 5"
  expect opening(numbers, "5 6 7 8", from: "5") == "This clause, and clauses 6 to 8"
  expect opening(numbers, "4 5", from: "5") == "Clause 4 and this clause"
}

test "only a first letter from a to z is changed" {
  manual = manual_with_symbols()
  expect opening(manual, "appendix#1 appendix#2") == "Appendices 1 and 2"
  expect opening(manual, "sub-rule#1") == "Sub-rule 1"
  expect opening(manual, "§#1") == "§ 1"
  expect opening(manual, "étape#1") == "étape 1"
  expect opening(manual, "§#1 étape#1") == "§ 1 and étape 1"
}

test "there's no capital where it would change the meaning" {
  numbers = parts_of_two_sorts()
  expect opening(numbers, "p1") == "part 1"
  expect opening(numbers, "p4") == "part 4"
  expect opening(numbers, "p1 p4") == "parts 1 and 4"
  expect opening(numbers, "p1 p2 p3") == "parts 1 to 3"
  expect opening(numbers, "p1 P2") == "part 1 and Part 2"
  expect opening(two_of_each(["Note", "notes"]), "notes#1") == "notes 1"
}

test "there's no capital that spells another kind, even if no such node has that label" {
  numbers = exam()
  expect opening(numbers, "p3", from: "q1") == "part 3"
  expect opening(numbers, "p1 p3", from: "q1") == "parts 1 and 3"
  expect opening(numbers, "p3", from: "q2") == "part 3 of question 1"
  expect opening(numbers, "q1", from: "q2") == "Question 1"
  expect opening(numbers, "p3", from: "p3") == "This part"
}

test "there is one if just one of the two kinds is bracketed" {
  numbers = exam(is_lettered: true)
  expect opening(numbers, "p3", from: "q1") == "Part (c)"
  expect opening(numbers, "p1 p2 p3", from: "q1") == "Parts (a) to (c)"
  expect numbers.resolve("Part B", from: "q1") == "P2"
}

test "such a scheme still gets the capital wherever it's safe" {
  numbers = parts_of_two_sorts()
  expect opening(numbers, "P1") == "Part 1"
  expect opening(numbers, "p1", from: "p1") == "This part"

  longer = two_of_each(["Part", "part", "part note"])
  expect opening(longer, "Part#1 part#2") == "Part 1 and part 2"
  expect longer.cite("part note#1", begins_sentence: true) == "Part note 1"
  expect longer.cite_all(["part note#1", "part note#2"], begins_sentence: true)
    == "Part notes 1 and 2"
}

test "a kind and its plural each get the capital, or go without, by their own spelling" {
  numbers = two_of_each(["Index", "index"], plurals: Map.of_pairs([("index", "indices")]))
  expect opening(numbers, "index#1 index#2", conjunction: :any_of) == "index 1 or 2"
  expect opening(numbers, "index#1 index#2") == "Indices 1 and 2"
}

test "a list that could be read in two ways is refused, as it is anywhere else" {
  numbers = two_of_each(["clause", "Schedule", "clause 1 and Schedule"])
  expect numbers.cite_all(["clause#1", "Schedule#2"], begins_sentence: true) fails :ambiguous(
    "clause 1 and Schedule 2"
  )
}
