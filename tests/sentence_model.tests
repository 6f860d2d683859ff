// Compares capitals with a slow model, on random schemes whose names differ only in their case.
//
// To read a text just as it's written, the model asks a twin of the document that has no capitals
// at all, since each is spelled another way there: "Part" is "^part".

import numbering { Conjunction, Counter, Numbering, Row, Scheme }
import random { Rng }
import ./answers { all_resolved, resolved }
import ./list_model { Desk, first_kind, runs_of }
import ./model { Model, capitalized }

const odd_kinds: List<Text> = [
  "A", "As", "B", "cs", "C", "This", "a note", "a 1 and b", "bs 1 and", "A 1, b",
]

type Twins { numbers: Numbering, twin: Desk, from: Text?, barred: List<Text> }

fn respelled(text: Str) -> Text {
  text.char_list().map(c => if c is 'A'..='Z' { "^{c.lower_ascii()}" } else { "{c}" }).join("")
}

fn twin_of(model: Model) -> Model {
  Model {
    counters: model.counters.map(counter => Counter {
      ..counter,
      kinds: counter.kinds.map(kind => respelled(kind)),
      restarts_in: counter.restarts_in.map(kind => respelled(kind)),
    }),
    rows: model.rows.map(row => Row { ..row, kind: respelled(row.kind) }),
  }
}

fn twins(edit rng: Rng) -> Twins {
  var kinds = ["a", "b"].map(kind => "{kind}") + odd_kinds.filter(_ => rng.below(2) == 0)

  // A scheme can't number both a kind and its plural.
  if kinds.has("As") { kinds.retain(kind => kind != "A") }
  counters = kinds.map(kind => Counter {
    kinds: [kind],
    form: if rng.below(4) == 0 { :bracketed } else { :plain },
    restarts_in: kinds[..2].filter(_ => rng.below(4) == 0),
  })

  model = Model { counters, rows: runs_of(kinds + kinds[..2], 24, edit rng) }
  twin = twin_of(model)
  from = model.rows.get(rng.below(model.rows.size + 1))?.id
  Twins {
    numbers: model.numbered(),
    twin: Desk { model: twin, document: "this document", numbers: twin.numbered(), from },
    from,
    barred: never_capitalized(counters),
  }
}

fn names(counter: Counter) -> List<Text> { [counter.kinds[0], "{counter.kinds[0]}s"] }

// The names that a capital would turn into another kind's, unless just one of the two is bracketed.
fn never_capitalized(counters: [Counter]) -> List<Text> {
  counters.flat_map(counter => {
    rivals = counters.filter(other => other != counter and other.form == counter.form)
    names(counter).filter(name => rivals.any(other => names(other).has(capitalized(name))))
  })
}

fn lowered(text: Str) -> Text { text[..1].lower_ascii() + text[1..] }

fn Twins.expected_all(self, text: Str) -> Text {
  as_written = all_resolved(@twin.numbers, respelled(text), @from)
  if as_written != "no match" { return as_written }
  @twin.expected(respelled(lowered(text)), @barred)
}

fn Twins.expected_one(self, text: Str) -> Text {
  as_written = resolved(@twin.numbers, respelled(text), @from)
  if as_written != "no match" or @barred.has(first_kind(lowered(text))) { return as_written }
  meant = resolved(@twin.numbers, respelled(lowered(text)), @from)
  if meant == "ambiguous" or meant == @expected_all(text) { meant } else { "no match" }
}

// One node or a few, in reading order.
fn Twins.some_targets(self, edit rng: Rng) -> List<Text> {
  ids = @numbers.labels().keys()
  ids[rng.below(ids.size)..].first_items(1 + rng.below(4))
}

test "a reference gets its capital unless that would be misread, and reads back" (seed: u64) {
  var rng = random.new(seed)
  both = twins(edit rng)
  for conjunction in Conjunction.all {
    targets = both.some_targets(edit rng)
    plain = both.numbers.cite_all(targets, both.from, conjunction) catch :ambiguous(_) {
      expect both.twin.numbers.cite_all(targets, both.from, conjunction) fails :ambiguous(_)
      expect both.numbers.cite_all(targets, both.from, conjunction, true) fails :ambiguous(_)
      continue
    }

    expect respelled(plain) == both.twin.numbers.cite_all(targets, both.from, conjunction)

    wanted = targets.join(" ")
    meant = if targets.size == 1 {
      both.expected_one(capitalized(plain))
    } else {
      both.expected_all(capitalized(plain))
    }

    opening = both.numbers.cite_all(targets, both.from, conjunction, begins_sentence: true)
    expect opening == if meant == wanted { capitalized(plain) } else { plain }
    expect all_resolved(both.numbers, opening, both.from) == wanted
  }
}

test "a text with stray capitals is read, or refused, just as the model would" (seed: u64) {
  var rng = random.new(seed)
  both = twins(edit rng)
  for _ in 0..8 {
    plain = both.numbers.cite_all(both.some_targets(edit rng), both.from) catch :ambiguous(list) {
      list
    }

    words = plain.split(' ').map(word => match rng.below(12) {
      0 => capitalized(word)
      1 => lowered(word)
      else => "{word}"
    })

    for text in [words.join(" "), capitalized(words.join(" "))] {
      expect resolved(both.numbers, text, both.from) == both.expected_one(text)
      expect all_resolved(both.numbers, text, both.from) == both.expected_all(text)
    }
  }
}
