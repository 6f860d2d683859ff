// Gives every part of an outline its label.

import ./counter { labels_differ }
import ./frozen { FrozenError, Pin, pin_all, sound_pins_increase }
import ./number { Number }
import ./outline { Outline, Part, counting_gives_ordinals }
import ./rows { Row, includes, is_counted, label_at, scope_of }
import ./scheme { Scheme }
import ./series { Slot, assign }

pub type Labeled {
  pub readonly scheme: Scheme,
  pub readonly outline: Outline,

  // These have one item for each of the outline's parts.
  pub readonly numbers: List<Number>,
  pub readonly labels: List<Text>,
}
  claim @numbers.size == @outline.parts.size and @labels.size == @outline.parts.size
  claim @outline.follows(@scheme)

  // Each label spells its part's number, after the label of its stem.
  claim every at, part in @outline.parts {
    @labels[at] == spelling(@scheme, part, @labels, @numbers[at])
  }

  // Within a series, numbers increase in reading order, and no label is used twice.
  claim every j, later in @outline.parts {
    every i in 0..j {
      if @outline.parts[i].series == later.series {
        @numbers[i] < @numbers[j] and @labels[i] != @labels[j]
      }
    }
  }

pub fn Labeled.new(take scheme: Scheme, take outline: Outline, frozen: Map<Text, Text>) -> Labeled
    fails FrozenError {
  require outline.follows(scheme)

  claim never panics
  claim terminates
  claim if succeeds {
    identical(result.scheme, old scheme) and identical(result.outline, old outline)
  }

  claim if succeeds {
    every id, label in frozen { result.label(id) == label }
  }

  claim every sound: Map<Text, Text> {
    if (old outline).allows(old scheme, sound) and includes(sound, frozen) { succeeds }
  }

  claim if succeeds and frozen.is_empty() {
    every at in 0..result.numbers.size { result.outline.counts_on(result.numbers, at) }
  }

  pins = pin_all(scheme, outline, frozen)
  var slots = List<Slot>()
  for at, part in outline.parts {
    invariant slots.size == at
    invariant every i in 0..at {
      slots[i].series == outline.parts[i].series and slots[i].frozen == pins[i]?.number
    }

    slots.push(Slot { series: part.series, frozen: pins[at]?.number })
  }

  numbers = assign(slots) catch clash {
    prove every sound: Map<Text, Text> {
      not (outline.allows(scheme, sound) and includes(sound, frozen))
    } by {
      if outline.allows(scheme, sound) and includes(sound, frozen) {
        sound_pins_increase(scheme, outline, sound, pins, clash.earlier, clash.later)
      }
    }

    // If the later part is inside the earlier one, their sources may be the other way around.
    a = source(pins, clash.earlier)
    b = source(pins, clash.later)
    fail :out_of_order(outline.parts[min(a, b)].id, outline.parts[max(a, b)].id)
  }

  var labels = List<Text>()
  for at, part in outline.parts {
    invariant labels.size == at
    invariant every i in 0..at {
      if pins[i] is some(pin) { labels[i] == pin.label }
    }

    invariant every i in 0..at {
      labels[i] == spelling(scheme, outline.parts[i], labels, numbers[i])
    }

    stem: Str? = if part.stem(scheme) is some(scope) { labels[scope] } else { none }
    labels.push(part.counter(scheme).label(stem, numbers[at]))
  }

  prove every j, later in outline.parts {
    every i in 0..j {
      if outline.parts[i].series == later.series { labels[i] != labels[j] }
    }
  } by {
    labels_differ(
      scheme.counter_for(later.kind),
      stem_label(scheme, later, labels),
      numbers[i],
      numbers[j],
    )
  }

  Labeled { scheme, outline, numbers, labels }
}

fn source(pins: [Pin?], at: Size) -> Size {
  pins[at]?.source else panic("only frozen parts can be out of order")
}

pub fn Labeled.label(self, id: Str) -> Str? { @labels[try @outline.find(id)] }

pub fn Labeled.by_id(self) -> Map<Text, Text> {
  claim every id: Text { result.get(id) == @label(id) }
  claim result.keys() == @outline.parts.map(part => part.id)
  claim @outline.allows(@scheme, result)

  var by_id = Map<Text, Text>()
  for at, part in @outline.parts {
    invariant by_id.keys() == @outline.parts[..at].map(done => done.id)
    invariant every i in 0..at { by_id.get(@outline.parts[i].id) == @labels[i] }
    invariant every id, _ in by_id { @outline.find(id) is some(i) and i < at }

    by_id[part.id] = @labels[at]
  }

  proof own_labels_are_allowed(self, by_id)
  by_id
}

// A bracketed label can do without its stem, as 4(2)(b) becomes (b). No reader would take 3 for
// 2.3.
pub fn Labeled.short_label(self, at: Size) -> Text {
  require at < @labels.size

  claim never panics
  claim result == @printed(at)

  counter = @outline.parts[at].counter(@scheme)
  if counter.form == :bracketed { counter.label(none, @numbers[at]) } else { @labels[at] }
}

// What's left of a label without the one that it's built on, if it's bracketed, or else all of it.
pub spec fn Labeled.printed(self, at: Int) -> [u8] {
  claim if 0 <= at < @labels.size { @labels[at].bytes == @unprinted(at) + result }

  part = @outline.parts.get(at) else return []
  counter = @scheme.counter_for(part.kind)
  if counter.form == :bracketed { counter.spelling(none, @numbers[at]) } else { @labels[at].bytes }
}

pub spec fn Labeled.unprinted(self, at: Int) -> [u8] {
  part = @outline.parts.get(at) else return []
  if @scheme.counter_for(part.kind).form == :bracketed {
    stem_label(@scheme, part, @labels) else []
  } else {
    []
  }
}

pub spec fn spelling(scheme: Scheme, part: Part, labels: [Text], number: Number) -> [u8] {
  scheme.counter_for(part.kind).spelling(stem_label(scheme, part, labels), number)
}

pub spec fn stem_label(scheme: Scheme, part: Part, labels: [Text]) -> [u8]? {
  (try labels.get(try scheme.counter_for(part.kind).stem_in(part.series.scope))).bytes
}

proof fn own_labels_are_allowed(labeled: Labeled, by_id: Map<Text, Text>) {
  require every at, part in labeled.outline.parts { by_id.get(part.id) == labeled.labels[at] }

  claim every at in 0..labeled.outline.parts.size {
    labeled.outline.allows_at(labeled.scheme, by_id, at)
  }
}

pub proof fn counting_gives_labels(
  labeled: Labeled,
  rows: [Row],
  by_id: Map<Text, Text>,
  row: Int,
) {
  require labeled.outline.describes(labeled.scheme, rows), 0 <= row < rows.size
  require every id: Text { by_id.get(id) == labeled.label(id) }
  require every at in 0..labeled.numbers.size { labeled.outline.counts_on(labeled.numbers, at) }

  claim is_counted(labeled.scheme, rows, by_id, row)

  if labeled.outline.find(rows[row].id) is some(at) {
    part = labeled.outline.parts[at]
    counter = labeled.scheme.counter_for(rows[row].kind)
    prove part.row == row and labeled.outline.counts_on(labeled.numbers, at)
    prove label_at(rows, by_id, counter.stem_in(scope_of(labeled.scheme, rows, row)))
      == stem_label(labeled.scheme, part, labeled.labels)
    counting_gives_ordinals(labeled.outline, labeled.scheme, rows, labeled.numbers, at)
  }
}
