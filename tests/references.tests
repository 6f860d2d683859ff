import numbering { Counter, Numbering, Scheme }
import ./samples { rows, sample_contract, sample_manual }

test "a reference is read from where it stands" {
  numbers = sample_contract()
  expect numbers.resolve("paragraph (a)", from: "costs") == "interest"
  expect numbers.resolve("paragraph (a)", from: "due") == "invoice"
  expect numbers.resolve("subclause (2)(b)", from: "invoice") == "costs"
  expect numbers.resolve("clause 1", from: "sentence") == "terms"
  expect numbers.resolve("clause 1", from: "discounts") == "rates"
  expect numbers.resolve("clause 1", from: "blank") == "terms"
  expect numbers.resolve("this clause", from: "sentence") == "payment"
}

test "a reference may be longer than it has to be" {
  numbers = sample_contract()
  reference = each(
    "clause 2(2)(b)",
    "paragraph (b) of subclause (2) of this clause",
    "subclause (2)(b) of clause 2 of this Agreement",
  )
  expect numbers.resolve(reference, from: "interest") == "costs"
  expect sample_manual().resolve("section 1.1.1 of section 1.1 of chapter 1") == "spares"
}

test "a label that's missing nearby isn't looked for further out" {
  expect sample_contract().resolve("clause 3", from: "rates") fails :no_match("clause 3")
}

test "a reference with two meanings is refused" {
  expect sample_contract().resolve("clause 1(a)") fails :ambiguous("clause 1(a)")
  expect sample_contract().resolve("condition (a) of clause 1") == "consent"
  expect sample_manual().resolve("figure 1-1") fails :ambiguous("figure 1-1")
  expect sample_manual().resolve("figure 1-1 of appendix 1") == "sizes"
}

test "doubt in an outer phrase is refused, even if only one meaning has the inner node" {
  scheme = Scheme([
    Counter { kinds: ["clause"] },
    Counter {
      kinds: ["paragraph"],
      style: :lower_letters,
      form: :bracketed,
      restarts_in: ["clause"],
    },
    Counter {
      kinds: ["condition"],
      style: :lower_letters,
      form: :bracketed,
      restarts_in: ["clause"],
    },
    Counter { kinds: ["item"], restarts_in: ["paragraph", "condition"] },
  ])
  outline = "clause a\n paragraph b\n  item c\n condition d" + each("", "\n  item e")
  numbers = Numbering.of_rows(scheme, rows(outline))
  expect numbers.resolve("item 1 of clause 1(a)") fails :ambiguous("item 1 of clause 1(a)")
  expect numbers.cite("c") == "item 1 of paragraph (a) of clause 1"
}

test "a reference has to use the node's own kind" {
  expect sample_manual().resolve("lemma 1.1") == "fit"
  expect sample_manual().resolve("theorem 1.1") fails :no_match(_)
}

test "what isn't a reference matches nothing" {
  reference = each(
    "",
    " of ",
    "clause",
    "clause ",
    "clause 9",
    "clause 2(",
    "clause 2()",
    "clause )",
    "text 1",
    "paragraph (a)",
    "this clause",
    "this Agreement",
    " of this Agreement",
    "this clause of Schedule 1",
    "clause é(é)",
  )
  expect sample_contract().resolve(reference, from: "preamble") fails :no_match(_)
}

expect sample_contract().resolve("clause 1", from: "nowhere") fails :unknown_id("nowhere")
