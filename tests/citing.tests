import numbering { Counter, Numbering, Scheme }
import ./samples {
  contract, contract_in_parts, manual_with_deep_sections, manual_with_inner_appendix,
  manual_with_steps, rows, sample_contract, sample_manual,
}

test "the nearer the target, the shorter the reference" {
  numbers = sample_contract()
  expect numbers.cite("costs") == "clause 2(2)(b)"
  expect numbers.cite("costs", from: "notice") == "clause 2(2)(b)"
  expect numbers.cite("costs", from: "invoice") == "subclause (2)(b)"
  expect numbers.cite("costs", from: "sentence") == "paragraph (b)"
  expect numbers.cite("costs", from: "costs") == "this paragraph"
  expect numbers.cite("payment", from: "sentence") == "this clause"
}

test "a reference across a restart names the scope" {
  numbers = sample_contract()
  expect numbers.cite("hourly", from: "terms") == "clause 1(1) of Schedule 1"
  expect numbers.cite("hourly", from: "discounts") == "clause 1(1)"
  expect numbers.cite("due", from: "discounts") == "clause 2(1) of this Agreement"
  expect numbers.cite("general", from: "discounts") == "Part I"
}

test "labels that look alike are told apart" {
  expect sample_contract().cite("goods") == "paragraph (a) of clause 1"
  expect sample_contract().cite("consent") == "condition (a) of clause 1"
  expect sample_contract().cite("services") == "clause 1(b)"
  expect sample_manual().cite("sizes", from: "oil") == "figure 1-1 of appendix 1"
  expect sample_manual().cite("box", from: "tools") == "figure 1-1 of this chapter"
}

test "a dotted label is never cut" {
  numbers = sample_manual()
  expect numbers.cite("spares", from: "torque") == "section 1.1.1"
  expect numbers.cite("hold", from: "fit") == "theorem 1.2"
  expect numbers.cite("can", from: "box") == "figure 2-1"
  expect numbers.cite("grade", from: "box") == "note 1 of chapter 2"
}

test "a scope that a dotted label already names isn't named again" {
  scheme = Scheme([
    Counter { kinds: ["Schedule"] },
    Counter { kinds: ["clause"], restarts_in: ["Schedule"] },
    Counter { kinds: ["sub"], form: :dotted, restarts_in: ["clause"] },
  ])
  numbers = Numbering.of_rows(scheme, rows("clause a\n sub b\nSchedule c\n clause d\n  sub e"))
  expect numbers.cite("e", from: "b") == "sub 1.1 of Schedule 1"
  expect numbers.cite("b", from: "e") == "sub 1.1 of this document"
}

test "a dotted label is followed by the outermost node that settles it" {
  numbers = manual_with_deep_sections()
  expect numbers.cite("threads", from: "care") == "section 1.1.1.1 of appendix 1"
  expect numbers.cite("weights", from: "care") == "section 1.2"
  expect numbers.cite("bolts", from: "sizes") == "section 1.1.1 of this appendix"
  expect numbers.cite("spares") == "section 1.1.1 of chapter 1"
}

test "a node that holds another section with the same label doesn't settle it" {
  numbers = manual_with_inner_appendix()
  expect numbers.cite("spares") == "section 1.1.1 of section 1.1 of chapter 1"
  expect numbers.cite("bolts") == "section 1.1.1 of appendix 1"
}

test "a reference doesn't rely on its brackets to choose between two sections" {
  numbers = manual_with_steps()
  expect numbers.cite("check") == "section 1.1(2) of chapter 1"
  expect numbers.resolve("section 1.1(2)") == "check"
}

test "a Part that the reader can do without is never added" {
  numbers = contract_in_parts()
  expect numbers.cite("discounts", from: "terms") == "clause 2 of Schedule 1"
  expect numbers.cite("payment", from: "terms") == "clause 3"
}

test "a nearer node doesn't capture a reference" {
  numbers = sample_manual()
  expect numbers.cite("lift", from: "cut") == "step (2)"
  expect numbers.cite("check", from: "cut") == "section 1.1(2)"
}

test "a label that reads \"of\" can be cited" {
  item = Counter { kinds: ["item"], style: :lower_letters, restarts_in: ["item"] }
  frozen: Map<Text, Text> = Map.of_pairs([("a", "of"), ("b", "of")])
  numbers = Numbering.of_rows(Scheme([item]), rows("item a\n item b\nitem c\n item d"), frozen)
  expect numbers.cite("b", from: "d") == "item of of item of of this document"
}

test "only a numbered node can be cited, and only from a known one" {
  numbers = sample_contract()
  expect numbers.cite("sentence") fails :unnumbered("sentence")
  expect numbers.cite("nowhere") fails :unknown_id("nowhere")
  expect numbers.cite("costs", from: "nowhere") fails :unknown_id("nowhere")
}
