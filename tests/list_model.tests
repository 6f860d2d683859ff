// Compares lists with a slow writer and a slow reader, on random schemes and documents. They're
// built on the calls for single references, and share no code with those for lists.

import numbering { Conjunction, Counter, Numbering, Row, Scheme }
import random { Rng }
import ./answers { all_resolved }
import ./model { Model, capitalized, random_counters }
import ./reader { dotted }

// A document, and a place in it where lists stand.
pub data Desk { model: Model, document: Text, numbers: Numbering, from: Text? }

fn desk_in(model: Model, document: Str, frozen: Map<Text, Text>, edit rng: Rng) -> Desk {
  numbers = Numbering.of_rows(Scheme(model.counters, ["text"], document), model.rows, frozen)
  Desk { model, document, numbers, from: model.rows.get(rng.below(model.rows.size + 1))?.id }
}

// Siblings tend to be of one kind, so that there are ranges.
pub fn runs_of(kinds: [Text], size: Int, edit rng: Rng) -> List<Row> {
  var rows = List<Row>(), depth = 0
  while rows.size < size {
    kind = kinds[rng.below(kinds.size)]
    for _ in 0..=rng.below(5) { rows.push(Row { id: "{rows.size}", kind, depth }) }
    depth = if rng.below(3) == 0 { rng.below(depth + 1) } else { depth + 1 }
  }

  rows
}

// Its counters mostly share a style, so that many labels look alike.
fn ordinary(edit rng: Rng) -> Desk {
  var counters = random_counters(edit rng)
  for edit counter in counters {
    if rng.below(4) > 0 { counter.style = :arabic }
  }

  rows = runs_of(counters.flat_map(counter => counter.kinds) + ["text"], 16, edit rng)
  desk_in(Model { counters, rows }, "these Terms and Conditions", Map(), edit rng)
}

const odd_kinds: List<Text> = [
  "and", "or b", "to", "1", "b,", "a 2 and b", "as 1 and", "1 and b", "or",
]

const odd_documents: List<Text> = [
  "a 1 and b 1", "a 1, and b 2", "b 1 or b 2", "of x", "x, y and z",
]

// Its names look like lists, and the labels of the kind "c" spell the words that join them.
fn odd(edit rng: Rng) -> Desk {
  kinds = ["a", "b"].map(kind => "{kind}") + odd_kinds.filter(_ => rng.below(3) == 0)
  counters = kinds.map(kind => Counter {
    kinds: [kind],
    restarts_in: kinds[..2].filter(_ => rng.below(3) == 0),
  })

  var model = Model { counters, rows: runs_of(kinds + kinds[..2], 16, edit rng) }

  model.counters.push(Counter { kinds: ["c"], style: :lower_letters })
  labels: List<Text> = ["a", "b", "of", "or", "to", "and"]
  for label in labels { model.rows.push(Row { id: label, kind: "c", depth: 0 }) }
  document = odd_documents[rng.below(odd_documents.size)]
  desk_in(model, document, Map.of(labels, label => (label, label)), edit rng)
}

fn Desk.id(self, at: Int) -> Text { @model.rows[at].id }

fn Desk.kind(self, at: Int) -> Text { @model.rows[at].kind }

// The nodes in this one's series and scope.
fn Desk.series(self, at: Int) -> List<Int> {
  @model.parts().filter(other => {
    @model.counter(other) == @model.counter(at) and @model.scope(other) == @model.scope(at)
  })
}

fn joined(pieces: [Text], last_joiner: Str) -> Text {
  if pieces.size == 1 { return pieces[0] }
  pieces[0] + (if pieces.size == 2 { last_joiner } else { ", " }) + joined(pieces[1..], last_joiner)
}

// An item's wording in pieces. For "this clause", the kind is "this".
type Worded { kind: Text, labels: Text, of_part: Text, nodes: Int }

fn Desk.items(self, targets: [Int]) -> List<Worded> {
  first = targets.first() else return []
  alone = @numbers.cite(@id(first), @from)
  phrase = alone.cut_text(" of ").0
  (kind, label) = if phrase.starts_with("this ") { phrase.cut(' ') } else { phrase.cut_last(' ') }
  var item = Worded { kind, labels: label else "", of_part: alone[phrase.size..], nodes: 1 }

  later = @series(first).filter(at => at >= first)
  count = later.find_where(at => not targets.has(at) or @kind(at) != @kind(first)) else later.size
  if count >= 3 and kind != "this" {
    item.labels += " to {@numbers.short_label(@id(later[count - 1])) else ""}"
    item.nodes = count
  }

  [item].list() + @items(targets.filter(at => not later[..item.nodes].has(at)))
}

fn Desk.write(self, targets: [Int], word: Str) -> Text {
  var groups = List<List<Worded>>()
  for item in @items(targets) {
    if edit groups.last() is some(group)
        and item.kind != "this"
        and (group[0].kind, group[0].of_part) == (item.kind, item.of_part) {
      group.push(item)
    } else {
      groups.push([item])
    }
  }

  texts = groups.map(group => {
    nodes = group.sum(item => item.nodes)
    ending = if nodes == 1 or (word == "or" and nodes == group.size) { "" } else { "s" }
    "{group[0].kind}{ending} {joined(group.map(item => item.labels), " {word} ")}{group[0].of_part}"
  })

  has_comma = groups.any(group => group.sum(item => item.nodes) > 1 or group[0].of_part != "")
  joined(texts, if has_comma { ", {word} " } else { " {word} " })
}

// Every way to cut a text in two at one of these words.
fn cuts(text: Str, words: [Text]) -> List<(Text, Text)> {
  var found = List<(Text, Text)>()
  for at in 0..text.size {
    for word in words {
      if text[at..].strip_prefix(word) is some(rest) { found.push((text[..at], rest)) }
    }
  }

  found
}

const joiners: List<Text> = [", ", " and ", " or ", ", and ", ", or "]

// Each of these functions returns the nodes of every reading. A label with several meanings counts
// as two readings.
fn Desk.single(self, reference: Str) -> List<List<Int>> {
  id = @numbers.resolve(reference, @from) catch e {
    return if e is :ambiguous(_) { [[], []] } else { [] }
  }

  [@model.parts().filter(at => @id(at) == id)]
}

fn is_word(text: Str) -> Bool { text != "" and not text.has(' ') and not text.has(',') }

fn Desk.item(self, kind: Str, text: Str, of_part: Str) -> List<List<Int>> {
  if is_word(text) { return @single("{kind} {text}{of_part}") }
  [start, "to", end] = text.split(' ').list() else return []
  if not is_word(start) or not is_word(end) { return [] }
  [[first]] = @single("{kind} {start}{of_part}") else return @single("{kind} {start}{of_part}")

  short = @series(first).filter(at => @numbers.short_label(@id(at)) == end)
  lasts: List<List<Int>> = if short.is_empty() { @single("{kind} {end}{of_part}") } else { [short] }
  [[last]] = lasts else return lasts
  alike = @series(first).filter(at => @kind(at) == @kind(first))
  range = alike.filter(at => first <= at <= last)
  if last > first and alike.has(last) and @are_inside(range, of_part) { [range] } else { [] }
}

fn Desk.are_inside(self, nodes: [Int], of_part: Str) -> Bool {
  chain = of_part.strip_prefix(" of ") else return true
  chain == @document
    or (@single(chain) is [[outer]] and nodes.all(at => @model.path(at).has(outer)))
}

fn both(fronts: [List<Int>], backs: [List<Int>]) -> List<List<Int>> {
  fronts.flat_map(front => backs.map(back => front + back))
}

fn Desk.labels(self, kind: Str, text: Str, of_part: Str) -> List<List<Int>> {
  @item(kind, text, of_part) + cuts(text, joiners).flat_map(((front, back)) => {
    fronts = @item(kind, front, of_part)
    if fronts.is_empty() { fronts } else { both(fronts, @labels(kind, back, of_part)) }
  })
}

fn Desk.kinds(self) -> List<Text> { @model.counters.flat_map(counter => counter.kinds) }

fn Desk.is_phrase(self, text: Str) -> Bool {
  @kinds().any(kind => {
    text == "this {kind}" or (text.strip_prefix("{kind} ") is some(label) and is_word(label))
  })
}

fn Desk.is_chain(self, text: Str) -> Bool {
  text == @document
    or @is_phrase(text)
    or cuts(text, [" of "]).any(((front, back)) => @is_phrase(front) and @is_chain(back))
}

// Here and below, the text may not be read as beginning with any of the `barred` names.
fn Desk.group(self, text: Str, barred: [Text]) -> List<List<Int>> {
  var found = List<List<Int>>()
  for kind in @kinds() {
    if text == "this {kind}" { found.extend(@single(text)) }
    names = [kind, "{kind}s"].filter(name => not barred.has(name))
    for rest in names.filter_map(name => text.strip_prefix("{name} ")) {
      found.extend(@labels(kind, rest, ""))
      for (labels, outer) in cuts(rest, [" of "]) {
        if @is_chain(outer) { found.extend(@labels(kind, labels, " of {outer}")) }
      }
    }
  }

  found
}

fn Desk.list(self, text: Str, barred: [Text] = []) -> List<List<Int>> {
  @group(text, barred) + cuts(text, joiners).flat_map(((front, back)) => {
    fronts = @group(front, barred)
    if fronts.is_empty() { fronts } else { both(fronts, @list(back)) }
  })
}

// The kind that a single reference begins with, if none of its labels is "of".
pub fn first_kind(text: Str) -> Str { text.cut_text(" of ").0.cut_last(' ').0 }

// What the slow reader makes of a text, and then what the package does, in the same form.
pub fn Desk.expected(self, text: Str, barred: [Text] = []) -> Text {
  is_single = @single(text).size == 1 and not barred.has(first_kind(text))
  match if is_single { @single(text) } else { @list(text, barred) } {
    [] => "no match"
    [nodes] => @listed(nodes)
    else => "ambiguous"
  }
}

fn Desk.actual(self, text: Str) -> Text { all_resolved(@numbers, text, @from) }

fn Desk.listed(self, nodes: [Int]) -> Text {
  @model.parts().filter(at => nodes.has(at)).map(at => @id(at)).join(" ")
}

// A few runs of neighbors, in no order and perhaps with repeats.
fn Desk.some_targets(self, edit rng: Rng) -> List<Int> {
  parts = @model.parts()
  var targets = List<Int>()
  for _ in 0..=rng.below(3) {
    targets.extend(parts[rng.below(parts.size)..].first_items(1 + rng.below(5)))
  }

  rng.shuffle(edit targets)
  targets
}

test "a list is worded as the slow writer would, and reads back as its targets" (seed: u64) {
  var rng = random.new(seed)
  desk = ordinary(edit rng)
  if desk.model.parts().is_empty() { return }
  for conjunction in Conjunction.all {
    targets = desk.some_targets(edit rng)
    ids = targets.map(at => desk.id(at))
    reference = desk.numbers.cite_all(ids, desk.from, conjunction)
    word = if conjunction == :any_of { "or" } else { "and" }
    expect reference == desk.write(Set.of(targets).keys().sorted(), word)
    expect desk.actual(reference) == desk.listed(targets)
    expect desk.expected(reference) == desk.listed(targets)
    expect desk.numbers.cite_all(ids, desk.from, conjunction, begins_sentence: true)
      == capitalized(reference)
  }
}

test "with odd names, a list is refused just when a reader could take it another way" (seed: u64) {
  var rng = random.new(seed)
  desk = odd(edit rng)
  for conjunction in Conjunction.all {
    targets = desk.some_targets(edit rng)
    ids = targets.map(at => desk.id(at))
    reference = desk.numbers.cite_all(ids, desk.from, conjunction) catch :ambiguous(refused) {
      expect desk.expected(refused) != desk.listed(targets) and desk.list(refused).size > 1
      continue
    }

    expect desk.expected(reference) == desk.listed(targets)
  }
}

// Single references run together as a careless author might, with some kinds and words left out.
fn Desk.careless(self, edit rng: Rng) -> Text {
  var text = ""
  for count, at in @some_targets(edit rng).first_items(4) {
    from: Text? = if rng.below(3) == 0 { none } else { @from }
    var item = @numbers.cite(@id(at), from)
    if rng.below(4) == 0 { item = item.cut_text(" of ").0 }
    if rng.below(3) == 0 {
      series = @series(at).filter(other => other >= at or rng.below(4) == 0)
      end = @id(series[rng.below(series.size)])
      label = if rng.below(2) == 0 {
        @numbers.short_label(end) else ""
      } else {
        "{@numbers.label(end) else ""}"
      }

      size = item.cut_text(" of ").0.size
      item.insert(size, " to {label}")
    }

    if count > 0 {
      text += joiners[rng.below(joiners.size)]
      if rng.below(3) == 0 { item = "{item.cut(' ').1 else ""}" }
    }

    text += item
  }

  text.split(' ').filter(_ => rng.below(40) > 0).join(" ")
}

test "a careless list is read, or refused, just as the slow reader would" (seed: u64) {
  var rng = random.new(seed)
  desk = match each(0..3) {
    0 => ordinary(edit rng)
    1 => odd(edit rng)
    else => desk_in(dotted(edit rng), "this document", Map(), edit rng)
  }

  if desk.model.parts().is_empty() { return }
  for _ in 0..4 {
    text = desk.careless(edit rng)
    expected = desk.expected(text)
    expect desk.actual(text) == expected
    expect desk.actual(capitalized(text)) == expected
  }
}

test "a range that names any node around its start is read as the slow reader would" (seed: u64) {
  var rng = random.new(seed)
  desk = ordinary(edit rng)
  for first in desk.model.parts() {
    later = desk.series(first).filter(at => at > first)
    around = desk.model.path(first)[1..].filter(at => desk.model.counter(at) is not none)
    last = rng.choice(later) else continue
    outer = rng.choice(around) else continue

    labels = [first, last].map(at => desk.numbers.short_label(desk.id(at)) else "").join(" to ")
    text = "{desk.kind(first)}s {labels} of {desk.numbers.cite(desk.id(outer), desk.from)}"
    expect desk.actual(text) == desk.expected(text)
  }
}
