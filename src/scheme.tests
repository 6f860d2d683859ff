test "several kinds can share a counter" {
  scheme =
    Scheme([Counter { kinds: ["chapter"] }, Counter { kinds: ["theorem", "lemma"] }], ["text"])
  expect scheme.counter_of("theorem") == 1 and scheme.counter_of("lemma") == 1
  expect scheme.knows("text") and scheme.counter_of("text") is none
  expect not scheme.knows("figure")
}

test "a kind is listed only once" {
  clause = Counter { kinds: ["clause"] }
  expect Scheme([clause, clause]) fails :repeated_kind("clause")
  expect Scheme([clause], ["clause"]) fails :repeated_kind("clause")
}

test "a counter restarts only in a kind that's numbered" {
  kind = each("list", "misspelled")
  expect Scheme(
    [Counter { kinds: ["item"], restarts_in: [kind] }],
    ["list"],
  ) fails :unnumbered_scope(_)
}

test "a name that would make references ambiguous is refused" {
  expect Scheme([Counter { kinds: [each("bill of sale", "this")] }]) fails :ambiguous_name(_)

  schedule = Counter { kinds: ["Schedule"] }
  name = each("Schedule 1", "this Schedule", "the rest of Schedule 1")
  expect Scheme([schedule], document: name) fails :ambiguous_name(_)
  expect Scheme([schedule], document: "the Bill of Rights").document == "the Bill of Rights"
}

test "a blank name for the document is refused" {
  name = each("", "  ", "\t\n", "\u{a0}")
  expect Scheme([Counter { kinds: ["clause"] }], document: name) fails :blank_document
}

test "a blank kind is refused if it's numbered" {
  kind = each("", " ", "\t\n", "\u{a0}")
  expect Scheme([Counter { kinds: ["clause", kind] }]) fails :blank_kind
}

test "an unnumbered kind may be blank" {
  kind = each("", " ")
  expect Scheme([Counter { kinds: ["clause"] }], [kind]).knows(kind)
}
