// Compares the package with a slow reading of the rules, on random schemes and documents. The model
// calls none of the package's code, and works on the text of labels.

import numbering { Counter, Form, Numbering, Row, Scheme, Style }
import random { Rng }

const kinds: List<Text> = ["part", "rule", "sub rule", "item", "note"]

pub data Model { counters: List<Counter>, rows: List<Row> }

pub fn random_counters(edit rng: Rng) -> List<Counter> {
  var counters = List<Counter>()
  for kind in kinds {
    if counters.size > 0 and rng.below(5) == 0 {
      counters[counters.size - 1].kinds.push(kind)
      continue
    }

    style = Style.all[rng.below(Style.all.size)]
    form = Form.all[rng.below(Form.all.size)]
    counters.push(Counter {
      kinds: [kind],
      style,
      form,
      restarts_in: kinds.filter(_ => rng.below(2) == 0),
    })
  }

  counters
}

// A document that tends to go deeper, with depths that skip and may be negative.
pub fn Model.deep(edit rng: Rng, size: Int) -> Model {
  var model = Model { counters: random_counters(edit rng), rows: [] }, depth = rng.below(5) - 2
  for at in 0..size {
    kind = kinds.get(rng.below(kinds.size + 1)) else "text"
    model.rows.push(Row { id: "{at}", kind, depth })
    depth += if rng.below(6) == 0 { -rng.below(8) } else { rng.below(3) }
  }

  model
}

// Inserts a few nodes, each at a depth that leaves every other node's parent as it was.
pub fn Model.amend(edit self, edit rng: Rng) {
  for _ in 0..rng.below(9) {
    at = rng.below(@rows.size + 1)
    lowest = @rows.get(at)?.depth else 0
    highest = (@rows.get(at - 1)?.depth else -1) + 1
    depth = max(lowest + rng.below(highest - lowest + 1), lowest + rng.below(highest - lowest + 1))
    kind = kinds.get(rng.below(kinds.size + 1)) else "text"
    @rows.insert(at, Row { id: "{@rows.size}", kind, depth })
  }
}

pub fn Model.scheme(self) -> Scheme { Scheme(@counters, ["text"]) }

pub fn Model.numbered(self, frozen: Map<Text, Text> = Map()) -> Numbering {
  Numbering.of_rows(@scheme(), @rows, frozen)
}

pub fn Model.counter(self, at: Int) -> Counter? {
  @counters.filter(counter => counter.kinds.has(@rows[at].kind)).first()
}

pub fn Model.parts(self) -> List<Int> {
  List.filled_by(@rows.size, at => at).filter(at => @counter(at) is not none)
}

// The node itself and then those around it, nearest first.
pub fn Model.path(self, at: Int) -> List<Int> {
  parent = @rows[..at].find_last_where(row => row.depth < @rows[at].depth) else return [at]
  [at].list() + @path(parent)
}

pub fn Model.scope(self, at: Int) -> Int? {
  counter = try @counter(at)
  @path(at)[1..].filter(outer => counter.restarts_in.has(@rows[outer].kind)).first()
}

// The earlier nodes in the same series and scope.
fn Model.earlier(self, at: Int) -> List<Int> {
  @parts()
    .filter(other => other < at and @counter(other) == @counter(at) and @scope(other) == @scope(at))
}

fn numeral(style: Style, whole: Int) -> Text {
  if whole == 0 { return "0" }
  letter = "abcdefghijklmnopqrstuvwxyz"[(whole - 1) % 26..][..1]
  letters = if whole > 26 { "a{letter}" } else { "{letter}" }
  roman = "x".repeat(whole / 10)
    + ["", "i", "ii", "iii", "iv", "v", "vi", "vii", "viii", "ix"][whole % 10]
  match style {
    :arabic => "{whole}"
    :lower_letters => letters
    :upper_letters => letters.upper_ascii()
    :lower_roman => roman
    :upper_roman => roman.upper_ascii()
  }
}

pub fn Model.first_label(self, at: Int) -> Text? {
  counter = try @counter(at)
  own = numeral(counter.style, @earlier(at).size + 1)
  outer = if @scope(at) is some(scope) { try @first_label(scope) } else { "" }
  match counter.form {
    :bracketed => "{outer}({own})"
    :dotted if outer != "" => "{outer}.{own}"
    :dashed if outer != "" => "{outer}-{own}"
    else => own
  }
}

const punctuation = ascii_set("(.-")

// A key that sorts the last number of a label as a lawyer would: 4, 4ZA, 4A, 4AA, 4B, 5.
fn rank(style: Style, label: Str) -> (Int, Text) {
  own = label.trim_suffix(")").split_in(punctuation).last() else panic("a label has a number")
  is_capital = style is :upper_letters | :upper_roman
  end = own.bytes.find_where(byte => if is_capital { byte is 'a'..='z' } else { byte is 'A'..='Z' })
    else own.size
  whole = List.filled_by(40, n => numeral(style, n)).find(own[..end]) else panic("a bad numeral")
  (whole, own[end..].upper_ascii().replace("Z", "0"))
}

test "a first edition counts the earlier nodes in each series and scope" (seed: u64) {
  var rng = random.new(seed)
  var model = Model { counters: random_counters(edit rng), rows: [] }
  for _ in 0..4 { model.amend(edit rng) }

  numbers = model.numbered()
  for at, row in model.rows { expect numbers.label(row.id) == model.first_label(at) }
}

test "depths may skip, and go as deep as they like" (seed: u64) {
  var rng = random.new(seed)
  model = Model.deep(edit rng, 24)
  numbers = model.numbered()
  for at, row in model.rows { expect numbers.label(row.id) == model.first_label(at) }
}

test "through several editions, frozen labels stay and all labels increase" (seed: u64) {
  var rng = random.new(seed), frozen = Map<Text, Text>()
  var model = Model { counters: random_counters(edit rng), rows: [] }
  for _ in 0..4 {
    model.amend(edit rng)
    labels = model.numbered(frozen).labels()
    for id, label in frozen { expect labels[id] == label }
    for at in model.parts() {
      style = (try model.counter(at)).style
      for other in model.earlier(at) {
        expect rank(style, labels[model.rows[other].id]) < rank(style, labels[model.rows[at].id])
      }
    }

    expect model.numbered(labels).labels() == labels
    frozen = labels
    if rng.below(2) == 0 { frozen.retain((_, _) => rng.below(3) > 0) }
  }
}

test "swapping two frozen labels of a series is always refused" (seed: u64) {
  var rng = random.new(seed)
  var model = Model { counters: random_counters(edit rng), rows: [] }
  for _ in 0..3 { model.amend(edit rng) }

  labels = model.numbered().labels()
  for at in model.parts() {
    for other in model.earlier(at) {
      (first, second) = (model.rows[other].id, model.rows[at].id)
      swapped: Map<Text, Text> = Map.of_pairs([(first, labels[second]), (second, labels[first])])
      expect model.numbered(swapped) fails :out_of_order(_, _)
    }
  }
}

// The scope where a node's short label makes sense. A dotted label already names the scopes that
// it's built on.
fn Model.home(self, at: Int) -> Int? {
  if @counter(at)?.form == :bracketed { return @scope(at) }
  var first = at
  while @counter(first)?.form != :plain { first = try @scope(first) }
  @scope(first)
}

// Every node that a reader at `here` could take a chain of phrases to mean.
fn Model.meanings(self, printed: [Text], phrases: [Str], here: Int) -> List<Int> {
  if phrases[0].strip_prefix("this ") is some(kind) {
    return @path(here).filter(at => @rows[at].kind == kind).first_items(1).list()
  }

  (kind, label) = phrases[0].cut_last(' ')
  series = @parts().filter(at => @counter(at)?.kinds.has(kind) == true)
  heads = series.filter(at => @rows[at].kind == kind)
  wanted = label else ""
  if phrases.size == 1 or phrases[1] == "this document" {
    homes = @path(here).filter(outer => series.any(at => @home(at) == outer))
    home: Int? = if phrases.size == 1 { homes.first() } else { none }
    return heads.filter(at => @home(at) == home).flat_map(at => @spelled(printed, at, wanted))
  }

  @meanings(printed, phrases[1..], here).flat_map(outer => {
    own = heads.filter(at => @scope(at) == outer).flat_map(at => @spelled(printed, at, wanted))
    if not own.is_empty() { return own }
    heads.filter(at => @home(at) == outer).flat_map(at => @spelled(printed, at, wanted))
  })
}

// The nodes that a label leads to, if it starts with what's printed beside this one.
fn Model.spelled(self, printed: [Text], at: Int, label: Str) -> List<Int> {
  rest = label.strip_prefix(printed[at]) else return []
  if rest.is_empty() { return [at] }
  inner = @parts().filter(other => @scope(other) == at and @counter(other)?.form == :bracketed)
  inner.flat_map(other => @spelled(printed, other, rest))
}

test "a reader takes every reference to mean its target and nothing else" (seed: u64) {
  var rng = random.new(seed)
  var model = Model { counters: random_counters(edit rng), rows: [] }
  for _ in 0..2 { model.amend(edit rng) }
  frozen = model.numbered().labels()
  model.amend(edit rng)

  numbers = model.numbered(frozen)
  printed = model.rows.map(row => numbers.short_label(row.id) else "")
  for target in model.parts() {
    id = model.rows[target].id
    expect numbers.resolve(numbers.cite(id)) == id
    for here, row in model.rows {
      reference = numbers.cite(id, from: row.id)
      expect model.meanings(printed, reference.split_text(" of ").list(), here) == [target]
    }
  }
}

test "any text can be resolved or frozen without a panic" (seed: u64, text: Text) {
  var rng = random.new(seed)
  var model = Model { counters: random_counters(edit rng), rows: [] }
  model.amend(edit rng)

  for row in model.rows {
    _ = model.numbered().resolve(each(text, "{row.kind} {text}"), from: row.id) catch _ {}
    numbers = model.numbered(Map.of_pairs([(row.id, text)])) catch _ { continue }
    expect numbers.label(row.id) == text
  }
}
