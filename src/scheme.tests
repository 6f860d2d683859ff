import random

test "several kinds can share a counter" {
  scheme =
    Scheme([Counter { kinds: ["chapter"] }, Counter { kinds: ["theorem", "lemma"] }], ["text"])
  expect scheme.counter_of("theorem") == 1 and scheme.counter_of("lemma") == 1
  expect scheme.knows("text") and scheme.counter_of("text") is none
  expect not scheme.knows("figure")
}

test "a kind is listed only once" {
  clause = Counter { kinds: ["clause"] }
  expect Scheme([clause, clause]) fails :repeated_kind("clause")
  expect Scheme([clause], ["clause"]) fails :repeated_kind("clause")
}

test "a counter restarts only in a kind that's numbered" {
  kind = each("list", "misspelled")
  expect Scheme(
    [Counter { kinds: ["item"], restarts_in: [kind] }],
    ["list"],
  ) fails :unnumbered_scope(_)
}

test "a name that would make references ambiguous is refused" {
  expect Scheme([Counter { kinds: [each("bill of sale", "this")] }]) fails :ambiguous_name(_)

  schedule = Counter { kinds: ["Schedule"] }
  name = each("Schedule 1", "this Schedule", "the rest of Schedule 1")
  expect Scheme([schedule], document: name) fails :ambiguous_name(_)
  expect Scheme([schedule], document: "the Bill of Rights").document == "the Bill of Rights"
}

fn called(name: Str, kinds: [Text] = ["Part", "Schedule", "clause"]) -> Scheme {
  Scheme([Counter { kinds }], ["text"], document: name)
}

test "a document's name can't have a reference before an \"of\"" {
  name = each(
    "Part I",
    "Part I of the Act",
    "this Part of the Act",
    "the Rules of Schedule 1 of the Lease",
  )
  expect called(name) fails :ambiguous_name(quoted) and quoted == name
}

test "it may have a kind that isn't part of a reference" {
  name = each("Schedule of Rates", "the Sale of Goods Act", "Schedule 1 to the Lease")
  expect called(name).document == name
  expect called("Part I of the Act", ["Schedule", "clause"]).document == "Part I of the Act"
}

const phrases: List<Text> = ["Part I", "Part Two", "this Part", "table note 3", "this table note"]

const other_words: List<Text> = [
  "the Act", "Part", "table note", "the Part I", "Part I to it", "Parts I", "text 1", "this text",
]

test "a name is refused just when a piece of it, wherever it is, reads as a phrase" (seed: u64) {
  var rng = random.new(seed)
  choices = phrases + other_words + other_words
  pieces = List.filled_by(1 + rng.below(5), _ => choices[rng.below(choices.size)])
  name = each("", "of ") + pieces.join(each(" of ", " of of "))
  if pieces.any(piece => phrases.has(piece)) {
    expect called(name, ["Part", "table note"]) fails :ambiguous_name(_)
    expect called("{name} of", ["Part", "table note"]) fails :ambiguous_name(_)
  } else {
    expect called(name, ["Part", "table note"]).document == name
  }
}

test "a name's last word may be taken for a label, even if it's \"of\"" {
  expect called(each("Part of", "the Rules of Part of")) fails :ambiguous_name(_)
}

test "a blank name for the document is refused" {
  name = each("", "  ", "\t\n", "\u{a0}", "\u{200b}")
  expect Scheme([Counter { kinds: ["clause"] }], document: name) fails :blank_document
}

test "a blank kind is refused if it's numbered" {
  kind = each("", " ", "\t\n", "\u{a0}", "\u{200b}")
  expect Scheme([Counter { kinds: ["clause", kind] }]) fails :blank_kind
}

test "an unnumbered kind may be blank" {
  kind = each("", " ")
  expect Scheme([Counter { kinds: ["clause"] }], [kind]).knows(kind)
}

fn manual_with(plurals: [(Text, Text)]) -> Scheme {
  counters = [Counter { kinds: ["chapter"] }, Counter { kinds: ["appendix"] }]
  Scheme(counters, ["text"], plurals: Map.of_pairs(plurals))
}

test "a plural adds \"s\", unless the scheme gives another" {
  plural = each("appendices", "appendix", "text", "notes, tables and so on")
  expect manual_with([("appendix", plural)]).plurals
    == Map.of_pairs([("chapter", "chapters"), ("appendix", plural)])
}

test "a plural can't be blank, or have the word \"of\" or \"this\"" {
  expect manual_with([("appendix", each("", " ", "\u{a0}"))]) fails :blank_plural("appendix")
  expect manual_with([("appendix", each("tables of data", "this"))]) fails :ambiguous_name(_)
}

test "only a numbered kind is given a plural" {
  expect manual_with([(each("text", "misspelled"), "others")]) fails :unnumbered_plural(_)
}

test "a plural can't be another numbered kind, or its plural" {
  expect manual_with([("appendix", each("chapter", "chapters"))]) fails :shared_plural(
    "appendix",
    "chapter",
  )
  expect manual_with([("chapter", "parts"), ("appendix", "parts")]) fails :shared_plural(_, _)
  expect manual_with([("chapter", "parts"), ("appendix", "chapters")]).plurals.size == 2
}

test "a plural that adds \"s\" keeps the same rules" {
  notes = [Counter { kinds: ["note", "notes"] }]
  expect Scheme(notes) fails :shared_plural("note", "notes")
  expect Scheme(notes, plurals: Map.of_pairs([("note", "note")])).plurals["notes"] == "notess"
  expect Scheme([Counter { kinds: ["thi"] }]) fails :ambiguous_name("this")
}
