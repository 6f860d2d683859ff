fn manual() -> Scheme {
  counters = [
    Counter { kinds: ["chapter"] },
    Counter { kinds: ["section"], restarts_in: ["chapter", "section"] },
    Counter { kinds: ["figure"], restarts_in: ["chapter"] },
  ]

  Scheme(counters, ["text"])
}

fn row(id: Str, kind: Str, depth: Int) -> Row { Row { id, kind, depth } }

test "a part's scope is the nearest node around it that restarts its counter" {
  outline = Outline(manual(), [
    row("a", "chapter", 0),
    row("b", "section", 1),
    row("c", "text", 2),
    row("d", "section", 3),
    row("e", "figure", 4),
    row("f", "figure", 0),
  ])

  expect outline.parts.map(part => part.id).join("") == "abdef"
  expect outline.parts.map(part => part.parent else -1) == [-1, 0, 1, 2, -1]
  expect outline.parts.map(part => part.series.scope else -1) == [-1, 0, 1, 0, -1]
  expect outline.places.get("c") == :inside(1) and outline.find("c") is none
  expect outline.find("d") == 2
}

test "depths may skip" {
  outline =
    Outline(manual(), [row("a", "chapter", 1), row("b", "section", 4), row("c", "section", 2)])
  expect outline.parts.map(part => part.parent else -1) == [-1, 0, 0]
}

test "a repeated id or an unknown kind is refused" {
  expect Outline(manual(), [row("a", "text", 0), row("a", "figure", 0)]) fails :repeated_id("a")
  expect Outline(manual(), [row("a", "figur", 0)]) fails :unknown_kind("a", "figur")
}
