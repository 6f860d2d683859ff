import ./counter { Counter }

// Each group that a text could hold, with its kind, its items and its "of" part set apart.
fn divided(text: Str, document: Str = "these Terms and Conditions") -> List<Text> {
  kinds: List<Text> = ["clause", "Schedule", "answer", "question and answer", "note, to table"]
  scheme = Scheme([Counter { kinds }], document: document)
  divide(scheme, text, heads_at(scheme, text, 0)).map(stretch => match stretch.group {
    :this(kind) => "this|{kind}"
    :labeled(kind, items, outer) => {
      labels =
        items.map(item => if item.last is some(last) { "{item.first}..{last}" } else { item.first })
      "{kind}|{labels.join(" ")}|{outer else ""}"
    }
  })
}

test "any joiner goes between items, and between groups" {
  joiner = each(", ", " and ", " or ", ", and ", ", or ")
  expect divided(["clauses 2", "4(1) to (3)", "this clause", "Schedule 1"].join(joiner))
    == ["clause|2 4(1)..(3)|", "this|clause", "Schedule|1|"]
}

test "an \"of\" part ends its group" {
  outer =
    each("Schedule 1", "this Schedule", "clause 1 of Schedule 2 of these Terms and Conditions")
  expect divided("clause 1 and clauses 2 and 3 of {outer} and clause 4")
    == ["clause|1|", "clause|2 3|{outer}", "clause|4|"]
}

test "names and labels may look like joiners" {
  expect divided("note, to tables 1 to 3") == ["note, to table|1..3|"]
  expect divided("clauses or, and, to to of, and and of clause of")
    == ["clause|or and to..of and|clause of"]
}

test "every way to divide a list is given" {
  expect divided("clause 1 and question and answer 2")
    == ["clause|1|", "clause|1 question|", "question and answer|2|", "answer|2|"]
  expect divided("clause 1 of Schedule 1 or clause 2", document: "Schedule 1 or clause 2").size == 3
}

test "a list is only divided from the heads that it's given" {
  scheme = Scheme([Counter { kinds: ["note", "note 1 and table", "table"] }])
  text = "note 1 and table 2"
  heads = heads_at(scheme, text, 0)
  expect heads.map(head => head.kind) == ["note", "note 1 and table"]
  expect divide(scheme, text, heads[1..]).map(stretch => stretch.group)
    == [:labeled("note 1 and table", [Item { first: "2" }], none)]
  expect divide(scheme, text, []) fails Unreadable { words: "note 1", start: 0 }
}

test "words that are no item are quoted" {
  (text, words) = each(
    ("", ""),
    ("clause", "clause"),
    ("clauses 4,5", "clauses 4,5"),
    ("clauses 4 and ", "clauses 4 and "),
    ("clauses 4, 5, and Shedule 2 and clause 7", "Shedule 2"),
    ("clause 4 and clause 1 of Shedule 2", "clause 1 of Shedule 2"),
    ("clause 1 of Schedule 1 and 2", "2"),
    ("this clause and 5", "5"),
    ("this clause to 8", "this clause to 8"),
  )
  expect divided(text) fails Unreadable { words: quoted, .. } and quoted == words
}
