// Works out which numbers a document's frozen labels hold in place.

import ./counter { lower_means_less }
import ./number { Number }
import ./outline { Outline }
import ./rows { includes }
import ./scheme { Scheme }

// What a frozen part keeps. The source is the part whose frozen label asks for it, which may be
// one inside it, since freezing 4(2) also freezes 4.
pub data Pin { number: Number, label: Text, source: Size }

// Each case names the nodes whose frozen labels cause it. The scope that two labels disagree about
// has no frozen label of its own.
pub type FrozenError =
  | missing(Text)
  | unreadable(id: Text, label: Text)
  | moved(id: Text, scope: Text)
  | disagree(earlier: Text, later: Text, scope: Text)
  | out_of_order(earlier: Text, later: Text)

FrozenError is Shown {
  fn text(self) -> Text {
    match self {
      :missing(id) => "\"{id}\" has a frozen label, but no numbered node has that id"
      :unreadable(id, label) => "\"{id}\" can't have the frozen label {label} where it stands"
      :moved(id, scope) =>
        "the frozen label of \"{id}\" doesn't fit the label of \"{scope}\" around it"
      :disagree(earlier, later, scope) =>
        "the frozen labels of \"{earlier}\" and \"{later}\" disagree about that of \"{scope}\""
      :out_of_order(earlier, later) =>
        "the frozen labels of \"{earlier}\" and \"{later}\" would put numbers out of order"
    }
  }
}

// A label that a part has to have, and the part whose frozen label asks for it.
data Demand { label: Text, source: Size }

// Returns a pin for each of the outline's parts that's frozen.
pub fn pin_all(scheme: Scheme, outline: Outline, frozen: Map<Text, Text>) -> List<Pin?>
    fails FrozenError {
  require outline.follows(scheme)

  claim never panics
  claim terminates
  claim if succeeds { result.size == outline.parts.size }
  claim if succeeds {
    every pin in result {
      if pin is some(made) { is_source(outline, frozen, made.source) }
    }
  }

  claim if succeeds {
    every id, label in frozen {
      outline.find(id) is some(at) and result[at] is some(pin) and pin.label == label
    }
  }

  claim if succeeds {
    every at, part in outline.parts {
      if result[at] is some(pin) {
        if part.stem(scheme) is some(scope) {
          result[scope] is some(stem)
            and pin.label == part.counter(scheme).label(stem.label, pin.number)
        } else {
          pin.label == part.counter(scheme).label(none, pin.number)
        }
      }
    }
  }

  // Part of a sound set of labels is never refused, and pins only labels of that set.
  claim every sound: Map<Text, Text> {
    if outline.allows(scheme, sound) and includes(sound, frozen) {
      succeeds and are_from(scheme, outline, sound, result)
    }
  }

  // Skipping such a label would free its number, and old references would lead to a different node.
  for id, _ in frozen {
    if outline.find(id) is none { fail :missing(id) }
  }

  var demands = List.filled_by(outline.parts.size, at => own_demand(outline, frozen, at))

  // Going backward reaches each part after all those that make demands of it.
  var pins = List<Pin?>.filled(outline.parts.size, none)
  for at, part in reverse outline.parts {
    invariant demands.size == outline.parts.size and pins.size == outline.parts.size
    invariant every id, label in frozen {
      outline.find(id) is some(i) and demands[i] is some(demand) and demand.label == label
    }

    invariant every demand in demands {
      if demand is some(made) { is_source(outline, frozen, made.source) }
    }

    invariant every pin in pins {
      if pin is some(made) { is_source(outline, frozen, made.source) }
    }

    invariant every i in 0..at { pins[i] is none }
    invariant every i in at..pins.size {
      if demands[i] is some(demand) {
        pins[i] is some(pin) and pin.label == demand.label
      } else {
        pins[i] is none
      }
    }

    invariant every i, done in outline.parts {
      if pins[i] is some(pin) {
        if done.stem(scheme) is some(scope) {
          demands[scope] is some(stem)
            and pin.label == done.counter(scheme).label(stem.label, pin.number)
        } else {
          pin.label == done.counter(scheme).label(none, pin.number)
        }
      }
    }

    invariant every sound: Map<Text, Text> {
      if outline.allows(scheme, sound) and includes(sound, frozen) {
        are_from(scheme, outline, sound, pins) and every i, demand in demands {
          if demand is some(made) { outline.label_in(sound, i) == made.label.bytes }
        }
      }
    }

    demand = demands[at] else continue
    prove every sound: Map<Text, Text> {
      if outline.allows(scheme, sound) { outline.allows_at(scheme, sound, at) }
    }

    id = outline.parts[demand.source].id
    stem_at = part.stem(scheme)
    (stem, number) = part.counter(scheme).split(demand.label, stem_at is not none)
      else fail :unreadable(id, frozen[id])

    pins[at] = Pin { number, label: demand.label, source: demand.source }
    if stem_at is some(scope) and stem is some(label) {
      if demands[scope] is some(other) {
        if other.label != label { fail conflict(outline, scope, demand.source, other.source) }
      } else {
        demands[scope] = Demand { label, source: demand.source }
      }
    }
  }

  pins
}

fn own_demand(outline: Outline, frozen: Map<Text, Text>, at: Size) -> Demand? {
  Demand { label: try frozen.get(outline.parts[at].id), source: at }
}

// The failure when two sources want different labels for a scope. The other may be the scope
// itself.
fn conflict(outline: Outline, scope: Size, source: Size, other: Size) -> FrozenError {
  parts = outline.parts
  if other == scope { return :moved(parts[source].id, parts[scope].id) }
  :disagree(parts[min(source, other)].id, parts[max(source, other)].id, parts[scope].id)
}

spec fn is_source(outline: Outline, frozen: Map<Text, Text>, at: Size) -> Bool {
  at < outline.parts.size and frozen.has(outline.parts[at].id)
}

// Whether each pin has its part's label in `labels`, and the number that it spells.
pub spec fn are_from(
  scheme: Scheme,
  outline: Outline,
  labels: Map<Text, Text>,
  pins: [Pin?],
) -> Bool {
  every at, part in outline.parts {
    if pins.get(at) is some(some(pin)) {
      counter = scheme.counter_for(part.kind)
      stem = outline.label_in(labels, counter.stem_in(part.series.scope))
      outline.label_in(labels, at) == counter.spelling(stem, pin.number)
    }
  }
}

pub proof fn sound_pins_increase(
  scheme: Scheme,
  outline: Outline,
  labels: Map<Text, Text>,
  pins: [Pin?],
  i: Int,
  j: Int,
) {
  require outline.follows(scheme),
    outline.allows(scheme, labels),
    are_from(scheme, outline, labels, pins)
  require 0 <= i < j < outline.parts.size, pins.size == outline.parts.size
  require outline.parts[i].series == outline.parts[j].series

  claim if pins[i] is some(first) and pins[j] is some(second) { first.number < second.number }

  counter = scheme.counter_for(outline.parts[j].kind)
  stem = outline.label_in(labels, counter.stem_in(outline.parts[j].series.scope))
  if pins[i] is some(first) and pins[j] is some(second) {
    lower_means_less(counter, stem, first.number, second.number)
  }
}
