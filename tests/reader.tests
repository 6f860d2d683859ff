// Compares references with a slow reader, on random schemes and documents. The reader calls none of
// the package's code, and goes by what's printed beside each node.

import numbering { Counter, Form, Numbering, ReferenceError, Row }
import random { Rng }
import ./model { Model, random_counters }

fn phrases_of(reference: Str) -> List<Text> {
  reference.split_text(" of ").map(phrase => "{phrase}")
}

// The numbered nodes at or around a place, nearest first.
fn Model.around(self, here: Int?) -> List<Int> {
  @path(here else return []).filter(at => @counter(at) is not none)
}

// The scope where a node's short label makes sense. A dotted label already names the scopes that
// it's built on.
fn Model.home(self, at: Int) -> Int? {
  if @counter(at)?.form == :bracketed { return @scope(at) }
  var first = at
  while @counter(first)?.form != :plain { first = try @scope(first) }
  @scope(first)
}

// A label without the bracketed ones that follow it, so "2.3" for "2.3(a)(i)".
fn first_label(label: Str) -> Str {
  at = label.find_last('(') else 0
  if label.ends_with(")") and at > 0 { first_label(label[..at]) } else { label }
}

// Whether a node is around this one, and is no further out than the scope that its label starts in.
fn Model.may_name(self, outer: Int, at: Int) -> Bool {
  @path(at)[1..].has(outer) and not (@home(at) is some(home) and @path(home)[1..].has(outer))
}

// Every node that a reader at `here` could take a chain of phrases to mean. For a strict one, "of"
// names only a node's scope, or the scope that its label starts in.
fn Model.meanings(
  self,
  printed: [Text],
  phrases: [Text],
  here: Int?,
  is_strict: Bool = false,
) -> List<Int> {
  if phrases[0].strip_prefix("this ") is some(kind) {
    if phrases.size > 1 { return [] }
    return @around(here).filter(at => @rows[at].kind == kind).first_items(1).list()
  }

  (kind, label) = phrases[0].cut_last(' ')
  series = @parts().filter(at => @counter(at)?.kinds.has(kind) == true)
  wanted = label else ""
  heads = series.filter(at => @rows[at].kind == kind and printed[at] == first_label(wanted))
  if phrases.size == 1 or phrases[1] == "this document" {
    homes = @around(here).filter(outer => series.any(at => @home(at) == outer))
    home: Int? = if phrases.size == 1 { homes.first() } else { none }
    return heads.filter(at => @home(at) == home).flat_map(at => @spelled(printed, at, wanted))
  }

  @meanings(printed, phrases[1..], here, is_strict).flat_map(outer => {
    var found = heads.filter(at => @scope(at) == outer)
    if found.is_empty() { found = heads.filter(at => @home(at) == outer) }
    if found.is_empty() and not is_strict { found = heads.filter(at => @may_name(outer, at)) }
    found.flat_map(at => @spelled(printed, at, wanted))
  })
}

// The nodes that a label leads to, if it starts with what's printed beside this one.
fn Model.spelled(self, printed: [Text], at: Int, label: Str) -> List<Int> {
  rest = label.strip_prefix(printed[at]) else return []
  if rest.is_empty() { return [at] }
  inner = @parts().filter(other => @scope(other) == at and @counter(other)?.form == :bracketed)
  inner.flat_map(other => @spelled(printed, other, rest))
}

test "a reader takes every reference to mean its target and nothing else" (seed: u64) {
  var rng = random.new(seed)
  var model = Model { counters: random_counters(edit rng), rows: [] }
  for _ in 0..2 { model.amend(edit rng) }
  frozen = model.numbered().labels()
  model.amend(edit rng)

  numbers = model.numbered(frozen)
  printed = model.printed(numbers)
  for target in model.parts() {
    id = model.rows[target].id
    expect numbers.resolve(numbers.cite(id)) == id
    for here, row in model.rows {
      reference = numbers.cite(id, from: row.id)
      expect model.meanings(printed, phrases_of(reference), here) == [target]
    }
  }
}

// A deep document whose counters mostly share a style, so that many labels look alike.
fn confusing(edit rng: Rng) -> Model {
  var model = Model.deep(edit rng, 14)
  for edit counter in model.counters {
    if rng.below(4) > 0 { counter.style = :arabic }
  }

  model
}

// A manual whose chapters and appendices each hold a run of sections, one inside the next. They may
// start anywhere, even inside each other, so many dotted labels look alike.
pub fn dotted(edit rng: Rng) -> Model {
  kinds: List<Text> = ["chapter", "appendix", "annex", "section", "step"]
  counters = kinds.map(kind => match kind {
    "section" => Counter {
      kinds: [kind],
      form: :dotted,
      restarts_in: kinds.filter(_ => rng.below(12) > 0),
    }
    "step" => Counter {
      kinds: [kind],
      form: Form.all[rng.below(Form.all.size)],
      restarts_in: kinds.filter(_ => rng.below(2) == 0),
    }
    else => Counter { kinds: [kind], restarts_in: kinds.filter(_ => rng.below(12) == 0) }
  })

  var rows = List<Row>(), depth = 0
  for head in kinds[..3] + [kinds[rng.below(3)]] {
    depth = rng.below(depth + 1)
    for kind in [head].list()
        + List.filled_by(2 + rng.below(3), _ => kinds[if rng.below(6) == 0 { 4 } else { 3 }]) {
      rows.push(Row { id: "{rows.size}", kind, depth })
      depth += 1
    }
  }

  Model { counters, rows }
}

fn Model.printed(self, numbers: Numbering) -> List<Text> {
  @rows.map(row => numbers.short_label(row.id) else "")
}

// A test that calls this runs on both sorts of document. It also gets the package's numbering, and
// what that prints beside each node.
fn each_hard_document(edit rng: Rng) -> (Model, Numbering, List<Text>) {
  model = if each(false, true) { dotted(edit rng) } else { confusing(edit rng) }
  numbers = model.numbered()
  (model, numbers, model.printed(numbers))
}

// Where a reference stands, as a position and as an id. Both are none outside every node.
fn Model.some_place(self, edit rng: Rng) -> (Size?, Text?) {
  here = Size.of(rng.below(@rows.size + 1) - 1)
  (here, here.map(at => @rows[at].id))
}

// A reference as a careless author might write it, which names a node and some of those around it.
fn Model.careless(self, printed: [Text], target: Int, edit rng: Rng) -> List<Text> {
  var phrases = List<Text>(), brackets = ""
  for at in @path(target).filter(at => printed[at] != "") {
    if at != target and rng.below(3) == 0 { continue }
    if printed[at].starts_with("(") and rng.below(2) == 0 {
      brackets = printed[at] + brackets
      continue
    }

    kind = @rows[if rng.below(9) == 0 { rng.below(@rows.size) } else { at }].kind
    phrases.push(if rng.below(9) == 0 { "this {kind}" } else { "{kind} {printed[at]}{brackets}" })
    brackets = ""
    if rng.below(3) == 0 { break }
  }

  if phrases.is_empty() { phrases.push("{@rows[target].kind} {brackets}") }
  if rng.below(3) == 0 { phrases.push("this document") }
  phrases
}

// The reader starts from the outermost phrase, and gives up at the first that isn't clear.
fn Model.read(self, printed: [Text], phrases: [Text], here: Int?, is_strict: Bool = false) -> Text
    fails ReferenceError {
  for start in reverse 0..phrases.size {
    if phrases[start] == "this document" { continue }
    found = @meanings(printed, phrases[start..], here, is_strict)
    if found.is_empty() { fail :no_match(phrases.join(" of ")) }
    if found.size > 1 { fail :ambiguous(phrases.join(" of ")) }
  }

  @rows[@meanings(printed, phrases, here, is_strict)[0]].id
}

test "a careless reference is resolved, or refused, just as a reader would" (seed: u64) {
  var rng = random.new(seed)
  (model, numbers, printed) = each_hard_document(edit rng)
  for target in model.parts() {
    for _ in 0..8 {
      phrases = model.careless(printed, target, edit rng)
      (here, from) = model.some_place(edit rng)
      expected = model.read(printed, phrases, here) catch e { "refused: {e}" }
      expect (numbers.resolve(phrases.join(" of "), from) catch e { "refused: {e}" }) == expected
    }
  }
}

test "a reference that a strict reader understands resolves to the same node" (seed: u64) {
  var rng = random.new(seed)
  (model, numbers, printed) = each_hard_document(edit rng)
  for target in model.parts() {
    for _ in 0..4 {
      phrases = model.careless(printed, target, edit rng)
      (here, from) = model.some_place(edit rng)
      meant = model.read(printed, phrases, here, is_strict: true) catch _ { continue }
      expect numbers.resolve(phrases.join(" of "), from) == meant
    }
  }
}

// Whether a reader knows which node each phrase starts from, before they get to its brackets.
fn Model.is_clear(self, printed: [Text], phrases: [Text], here: Int?) -> Bool {
  for start, phrase in phrases {
    if phrase == "this document" { continue }
    (kind, label) = phrase.cut_last(' ')
    chain = ["{kind} {first_label(label else "")}"].list() + phrases[start + 1..]
    if @meanings(printed, chain, here).size != 1 { return false }
  }

  true
}

test "no phrase can be left out without changing or blurring the one before it" (seed: u64) {
  var rng = random.new(seed)
  (model, numbers, printed) = each_hard_document(edit rng)
  for target in model.parts() {
    for _ in 0..4 {
      (here, from) = model.some_place(edit rng)
      phrases = phrases_of(numbers.cite(model.rows[target].id, from))
      expect model.read(printed, phrases, here) == model.rows[target].id
      for at, phrase in phrases {
        for next in at + 2..=phrases.size {
          shorter = [phrase].list() + phrases[next..]
          expect model.meanings(printed, shorter, here)
              != model.meanings(printed, phrases[at..], here)
            or not model.is_clear(printed, shorter, here)
        }
      }
    }
  }
}

// The nodes that a label is built on, outermost first.
fn Model.stems(self, at: Int) -> List<Int> {
  if @counter(at)?.form == :plain { return [] }
  scope = @scope(at) else return []
  @stems(scope) + [scope]
}

test "\"of\" names where a label starts, or else the outermost stem that settles it" (seed: u64) {
  var rng = random.new(seed)
  (model, numbers, printed) = each_hard_document(edit rng)
  for target in model.parts().filter(at => model.counter(at)?.form != :bracketed) {
    phrase = "{model.rows[target].kind} {printed[target]}"
    home = model.home(target).map(at => numbers.cite(model.rows[at].id)) else "this document"
    stems = model.stems(target).map(at => numbers.cite(model.rows[at].id))
    wordings = [phrase].list() + ([home].list() + stems).map(outer => "{phrase} of {outer}")
    expect numbers.cite(model.rows[target].id) == wordings.first_where(
      wording => model.meanings(printed, phrases_of(wording), none) == [target]
    )
  }
}
