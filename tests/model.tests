// Compares the package with a slow reading of the rules, on random schemes and documents. The model
// calls none of the package's code, and works on the text of labels.

import numbering { Counter, Form, FrozenError, Numbering, Row, Scheme, Style }
import random { Rng }

const kinds: List<Text> = ["part", "rule", "sub rule", "item", "note"]

pub data Model { counters: List<Counter>, rows: List<Row> }

pub fn random_counters(edit rng: Rng) -> List<Counter> {
  var counters = List<Counter>()
  for kind in kinds {
    if counters.size > 0 and rng.below(5) == 0 {
      counters[counters.size - 1].kinds.push(kind)
      continue
    }

    style = Style.all[rng.below(Style.all.size)]
    form = Form.all[rng.below(Form.all.size)]
    counters.push(Counter {
      kinds: [kind],
      style,
      form,
      restarts_in: kinds.filter(_ => rng.below(2) == 0),
    })
  }

  counters
}

pub fn capitalized(text: Str) -> Text {
  first = text.first_bytes(1)
  first.upper_ascii() + text[first.size..]
}

// A document that tends to go deeper, with depths that skip and may be negative.
pub fn Model.deep(edit rng: Rng, size: Int) -> Model {
  var model = Model { counters: random_counters(edit rng), rows: [] }, depth = rng.below(5) - 2
  for at in 0..size {
    kind = kinds.get(rng.below(kinds.size + 1)) else "text"
    model.rows.push(Row { id: "{at}", kind, depth })
    depth += if rng.below(6) == 0 { -rng.below(8) } else { rng.below(3) }
  }

  model
}

// Inserts a few nodes, each at a depth that leaves every other node's parent as it was.
pub fn Model.amend(edit self, edit rng: Rng) {
  for _ in 0..rng.below(9) {
    at = rng.below(@rows.size + 1)
    lowest = @rows.get(at)?.depth else 0
    highest = (@rows.get(at - 1)?.depth else -1) + 1
    depth = max(lowest + rng.below(highest - lowest + 1), lowest + rng.below(highest - lowest + 1))
    kind = kinds.get(rng.below(kinds.size + 1)) else "text"
    @rows.insert(at, Row { id: "{@rows.size}", kind, depth })
  }
}

pub fn Model.scheme(self) -> Scheme { Scheme(@counters, ["text"]) }

pub fn Model.numbered(self, frozen: Map<Text, Text> = Map()) -> Numbering {
  Numbering.of_rows(@scheme(), @rows, frozen)
}

pub fn Model.counter(self, at: Int) -> Counter? {
  @counters.filter(counter => counter.kinds.has(@rows[at].kind)).first()
}

pub fn Model.parts(self) -> List<Int> {
  List.filled_by(@rows.size, at => at).filter(at => @counter(at) is not none)
}

// The node itself and then those around it, nearest first.
pub fn Model.path(self, at: Int) -> List<Int> {
  parent = @rows[..at].find_last_where(row => row.depth < @rows[at].depth) else return [at]
  [at].list() + @path(parent)
}

pub fn Model.scope(self, at: Int) -> Int? {
  counter = try @counter(at)
  @path(at)[1..].filter(outer => counter.restarts_in.has(@rows[outer].kind)).first()
}

// The earlier nodes in the same series and scope.
fn Model.earlier(self, at: Int) -> List<Int> {
  @parts()
    .filter(other => other < at and @counter(other) == @counter(at) and @scope(other) == @scope(at))
}

fn numeral(style: Style, whole: Int) -> Text {
  if whole == 0 { return "0" }
  letter = "abcdefghijklmnopqrstuvwxyz"[(whole - 1) % 26..][..1]
  letters = if whole > 26 { "a{letter}" } else { "{letter}" }
  roman = "x".repeat(whole / 10)
    + ["", "i", "ii", "iii", "iv", "v", "vi", "vii", "viii", "ix"][whole % 10]
  match style {
    :arabic => "{whole}"
    :lower_letters => letters
    :upper_letters => letters.upper_ascii()
    :lower_roman => roman
    :upper_roman => roman.upper_ascii()
  }
}

// The label of a node in a document where `own` has each node's number as it's written.
fn Model.label(self, at: Int, own: [Text]) -> Text? {
  counter = try @counter(at)
  outer = if @scope(at) is some(scope) { try @label(scope, own) } else { "" }
  match counter.form {
    :bracketed => "{outer}({own[at]})"
    :dotted if outer != "" => "{outer}.{own[at]}"
    :dashed if outer != "" => "{outer}-{own[at]}"
    else => own[at]
  }
}

pub fn Model.first_labels(self) -> List<Text?> {
  own = List.filled_by(
    @rows.size,
    at => numeral(@counter(at)?.style else :arabic, @earlier(at).size + 1),
  )
  List.filled_by(@rows.size, at => @label(at, own))
}

const punctuation = ascii_set("(.-")

// A key that sorts the last number of a label as a lawyer would: 4, 4ZA, 4A, 4AA, 4B, 5.
fn rank(style: Style, label: Str) -> (Int, Text) {
  own = label.trim_suffix(")").split_in(punctuation).last() else panic("a label has a number")
  is_capital = style is :upper_letters | :upper_roman
  end = own.bytes.find_where(byte => if is_capital { byte is 'a'..='z' } else { byte is 'A'..='Z' })
    else own.size
  whole = List.filled_by(40, n => numeral(style, n)).find(own[..end]) else panic("a bad numeral")
  (whole, own[end..].upper_ascii().replace("Z", "0"))
}

test "a first edition counts the earlier nodes in each series and scope" (seed: u64) {
  var rng = random.new(seed)
  var model = Model { counters: random_counters(edit rng), rows: [] }
  for _ in 0..4 { model.amend(edit rng) }

  numbers = model.numbered()
  for at, label in model.first_labels() { expect numbers.label(model.rows[at].id) == label }
}

test "depths may skip, and go as deep as they like" (seed: u64) {
  var rng = random.new(seed)
  model = Model.deep(edit rng, 24)
  numbers = model.numbered()
  for at, label in model.first_labels() { expect numbers.label(model.rows[at].id) == label }
}

test "through several editions, frozen labels stay and all labels increase" (seed: u64) {
  var rng = random.new(seed), frozen = Map<Text, Text>()
  var model = Model { counters: random_counters(edit rng), rows: [] }
  for _ in 0..4 {
    model.amend(edit rng)
    labels = model.numbered(frozen).labels()
    for id, label in frozen { expect labels[id] == label }
    for at in model.parts() {
      style = (try model.counter(at)).style
      for other in model.earlier(at) {
        expect rank(style, labels[model.rows[other].id]) < rank(style, labels[model.rows[at].id])
      }
    }

    expect model.numbered(labels).labels() == labels
    frozen = labels
    if rng.below(2) == 0 { frozen.retain((_, _) => rng.below(3) > 0) }
  }
}

test "a new node takes the next whole number if it's free, and otherwise a suffix" (seed: u64) {
  var rng = random.new(seed), frozen = Map<Text, Text>()
  model = Model.deep(edit rng, 15)  // The model's numerals stop at 39.
  for at, label in model.hand_made_labels(edit rng) {
    if label is some(text) { frozen[model.rows[at].id] = text }
  }

  // The model's insertions need depths that don't skip.
  var amended = copy model
  for at, edit row in amended.rows { row.depth = model.path(at).size - 1 }
  amended.amend(edit rng)

  labels = amended.numbered(frozen).labels()
  ids = amended.rows.map(row => row.id)
  for at in amended.parts().filter(at => not frozen.has(ids[at])) {
    style = (try amended.counter(at)).style
    before = amended.earlier(at).last().map(other => rank(style, labels[ids[other]]).0) else 0
    later =
      amended.parts().filter(other => frozen.has(ids[other]) and amended.earlier(other).has(at))
    is_free = later.all(other => (before + 1, "") < rank(style, frozen[ids[other]]))
    (whole, suffix) = rank(style, labels[ids[at]])
    expect (whole, suffix.is_empty()) == if is_free { (before + 1, true) } else { (before, false) }
  }
}

// Labels that the package didn't give out, with gaps and long suffixes. Every number is higher than
// all the earlier ones, so they're in order whatever their series.
fn Model.hand_made_labels(self, edit rng: Rng) -> List<Text?> {
  var own = List<Text>(), whole = 0, suffix = ""
  for at in 0..@rows.size {
    step = rng.below(3)
    if step > 0 { (whole, suffix) = (whole + step, "") }
    if step == 0 or rng.below(2) == 0 {
      suffix.add("Z".repeat(rng.below(3)) + "ABCDEFGHIJKLMNOPQRSTUVWXY"[rng.below(25)..][..1])
    }

    style = @counter(at)?.style else :arabic
    is_capital = style is :upper_letters | :upper_roman
    own.push(numeral(style, whole) + if is_capital { suffix.lower_ascii() } else { suffix })
  }

  List.filled_by(@rows.size, at => @label(at, own))
}

test "any part of a sound set of labels can be frozen" (seed: u64) {
  var rng = random.new(seed), frozen = Map<Text, Text>()
  model = Model.deep(edit rng, 19)
  for at, label in model.hand_made_labels(edit rng) {
    if label is some(text) and rng.below(3) > 0 { frozen[model.rows[at].id] = text }
  }

  labels = model.numbered(frozen).labels()
  for id, label in frozen { expect labels[id] == label }
}

test "swapping two frozen labels of a series is always refused" (seed: u64) {
  var rng = random.new(seed)
  var model = Model { counters: random_counters(edit rng), rows: [] }
  for _ in 0..3 { model.amend(edit rng) }

  labels = model.numbered().labels()
  for at in model.parts() {
    for other in model.earlier(at) {
      (first, second) = (model.rows[other].id, model.rows[at].id)
      swapped: Map<Text, Text> = Map.of_pairs([(first, labels[second]), (second, labels[first])])
      expect model.numbered(swapped) fails :out_of_order(_, _)
    }
  }
}

// Labels from two editions that needn't agree. A few are given to the wrong node.
fn Model.mixed_labels(self, edit rng: Rng) -> Map<Text, Text> {
  var frozen = Map<Text, Text>()
  editions = [@first_labels(), @hand_made_labels(edit rng)]
  for at, row in @rows {
    owner = if rng.below(20) == 0 { rng.below(@rows.size) } else { at }
    if rng.below(3) == 0 and editions[rng.below(2)][owner] is some(label) { frozen[row.id] = label }
  }

  frozen
}

// The ids that a refusal blames.
fn Model.blamed(self, frozen: Map<Text, Text>) -> List<Text> {
  _ = @numbered(frozen) catch FrozenError(e) {
    return match e {
      :missing(id) | :unreadable(id, _) => [id]
      :moved(id, scope) => [scope, id]
      :disagree(earlier, later, _) | :out_of_order(earlier, later) => [earlier, later]
    }
  }

  []
}

test "a refusal names frozen labels that can't be kept together, in reading order" (seed: u64) {
  var rng = random.new(seed)
  model = Model.deep(edit rng, 19)
  for _ in 0..20 {
    frozen = model.mixed_labels(edit rng)
    blamed = model.blamed(frozen)
    expect blamed == model.rows.map(row => row.id).filter(id => frozen.has(id) and blamed.has(id))

    // They're refused in the same way with every other label thawed.
    expect model.blamed(Map.of(blamed, id => (id, frozen[id]))) == blamed
  }
}

test "any text can be resolved or frozen without a panic" (seed: u64, text: Text) {
  var rng = random.new(seed)
  var model = Model { counters: random_counters(edit rng), rows: [] }
  model.amend(edit rng)

  for row in model.rows {
    _ = model.numbered().resolve(each(text, "{row.kind} {text}"), from: row.id) catch _ {}
    numbers = model.numbered(Map.of_pairs([(row.id, text)])) catch _ { continue }
    expect numbers.label(row.id) == text
  }
}
