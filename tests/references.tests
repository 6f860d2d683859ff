import numbering { Counter, Numbering, Scheme }
import ./samples {
  contract_in_parts, manual_with_deep_sections, manual_with_inner_appendix, rows, sample_contract,
  sample_manual,
}

test "a reference is read from where it stands" {
  numbers = sample_contract()
  expect numbers.resolve("paragraph (a)", from: "costs") == "interest"
  expect numbers.resolve("paragraph (a)", from: "due") == "invoice"
  expect numbers.resolve("subclause (2)(b)", from: "invoice") == "costs"
  expect numbers.resolve("clause 1", from: "sentence") == "terms"
  expect numbers.resolve("clause 1", from: "discounts") == "rates"
  expect numbers.resolve("clause 1", from: "blank") == "terms"
  expect numbers.resolve("this clause", from: "sentence") == "payment"
}

test "a reference may be longer than it has to be" {
  numbers = sample_contract()
  reference = each(
    "clause 2(2)(b)",
    "paragraph (b) of subclause (2) of this clause",
    "subclause (2)(b) of clause 2 of this Agreement",
  )
  expect numbers.resolve(reference, from: "interest") == "costs"
  expect sample_manual().resolve("section 1.1.1 of section 1.1 of chapter 1") == "spares"
}

test "\"of\" may name a Part that clauses run on through" {
  numbers = contract_in_parts()
  expect numbers.resolve("clause 3 of Part II") == "payment"
  expect numbers.resolve("clause 3(1)(a) of Part II") == "invoice"
  expect numbers.resolve("clause 2 of Part II of Schedule 1") == "discounts"
  expect numbers.resolve("clause 2 of Part II", from: "rates") == "discounts"
  expect numbers.resolve("clause 2 of this Part", from: "terms") == "notice"
}

test "\"of\" has to name a node around the target, and none beyond where its label starts" {
  numbers = contract_in_parts()
  expect numbers.resolve("clause 2 of this Part", from: "payment") fails :no_match(_)

  reference = each(
    "clause 3 of Part I",
    "clause 3 of clause 3",
    "paragraph (a) of clause 3",
    "subclause (1) of Part II",
    "subclause (1) of this document",
  )
  expect numbers.resolve(reference) fails :no_match(_)
}

test "\"of\" may name any node that a dotted label is built on" {
  numbers = manual_with_deep_sections()
  expect numbers.resolve("section 1.1.1 of appendix 1", from: "care") == "bolts"
  expect numbers.resolve("section 1.1.1 of section 1.1 of appendix 1", from: "care") == "bolts"
  expect numbers.resolve("section 1.1.1.1 of section 1.1 of appendix 1", from: "care") == "threads"
  expect numbers.resolve("section 1.1.1 of chapter 2", from: "care") fails :no_match(_)
  expect numbers.resolve("section 1.1.1", from: "care") fails :ambiguous(_)
}

test "a node's own sections come before others inside it, and those are all alike" {
  numbers = manual_with_inner_appendix()
  expect numbers.resolve("section 1.1 of chapter 1") == "tools"
  expect numbers.resolve("section 1.1.1 of chapter 1") fails :ambiguous(_)
}

test "brackets choose between nodes that are alike, but don't bring in one that comes later" {
  numbers = manual_with_inner_appendix()
  expect numbers.resolve("section 1.1.1(1) of chapter 1") == "tighten"
  expect numbers.resolve("section 1.1(1) of chapter 1") fails :no_match(_)
}

test "a label that starts in a node comes before one that starts further out" {
  scheme = Scheme([
    Counter { kinds: ["Schedule"] },
    Counter { kinds: ["clause"], restarts_in: ["Schedule"] },
    Counter { kinds: ["form"] },
    Counter { kinds: ["sub"], form: :dotted, restarts_in: ["clause", "form"] },
  ])
  numbers = Numbering.of_rows(scheme, rows("Schedule a\n form b\n  sub c\n clause d\n  sub e"))
  expect numbers.resolve("sub 1.1 of Schedule 1") == "e"
}

test "a label that's missing nearby isn't looked for further out" {
  expect sample_contract().resolve("clause 3", from: "rates") fails :no_match("clause 3")
}

test "a reference with two meanings is refused" {
  expect sample_contract().resolve("clause 1(a)") fails :ambiguous("clause 1(a)")
  expect sample_contract().resolve("condition (a) of clause 1") == "consent"
  expect sample_manual().resolve("figure 1-1") fails :ambiguous("figure 1-1")
  expect sample_manual().resolve("figure 1-1 of appendix 1") == "sizes"
}

test "doubt in an outer phrase is refused, even if only one meaning has the inner node" {
  scheme = Scheme([
    Counter { kinds: ["clause"] },
    Counter {
      kinds: ["paragraph"],
      style: :lower_letters,
      form: :bracketed,
      restarts_in: ["clause"],
    },
    Counter {
      kinds: ["condition"],
      style: :lower_letters,
      form: :bracketed,
      restarts_in: ["clause"],
    },
    Counter { kinds: ["item"], restarts_in: ["paragraph", "condition"] },
  ])
  outline = "clause a\n paragraph b\n  item c\n condition d" + each("", "\n  item e")
  numbers = Numbering.of_rows(scheme, rows(outline))
  expect numbers.resolve("item 1 of clause 1(a)") fails :ambiguous("item 1 of clause 1(a)")
  expect numbers.cite("c") == "item 1 of paragraph (a) of clause 1"
}

test "a reference has to use the node's own kind" {
  expect sample_manual().resolve("lemma 1.1") == "fit"
  expect sample_manual().resolve("theorem 1.1") fails :no_match(_)
}

test "what isn't a reference matches nothing" {
  reference = each(
    "",
    " of ",
    "clause",
    "clause ",
    "clause 9",
    "clause 2(",
    "clause 2()",
    "clause )",
    "text 1",
    "paragraph (a)",
    "this clause",
    "this Agreement",
    " of this Agreement",
    "this clause of Schedule 1",
    "clause é(é)",
  )
  expect sample_contract().resolve(reference, from: "preamble") fails :no_match(_)
}

expect sample_contract().resolve("clause 1", from: "nowhere") fails :unknown_id("nowhere")
