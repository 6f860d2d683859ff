// Gives every part of an outline its label.

import ./counter { Counter }
import ./frozen { FrozenError, Pin, pin_all }
import ./number { Number }
import ./outline { Outline }
import ./scheme { Scheme }
import ./series { Slot, assign }

pub type Labeled {
  pub readonly scheme: Scheme,
  pub readonly outline: Outline,

  // These have one item for each of the outline's parts.
  pub readonly numbers: List<Number>,
  pub readonly labels: List<Text>,
}

pub fn Labeled.new(take scheme: Scheme, take outline: Outline, frozen: Map<Text, Text>) -> Labeled
    fails FrozenError {
  pins = pin_all(scheme, outline, frozen)
  var slots = List<Slot>()
  for at, part in outline.parts {
    slots.push(Slot { series: part.series, frozen: pins[at]?.number })
  }

  numbers = assign(slots) catch clash {
    fail :out_of_order(source(pins, clash.earlier), source(pins, clash.later))
  }

  var labels = List<Text>()
  for at, part in outline.parts {
    counter = scheme.counters[part.series.counter]
    stem = counter.stem_in(part.series.scope).map(scope => labels[scope][..])
    labels.push(counter.label(stem, numbers[at]))
  }

  Labeled { scheme, outline, numbers, labels }
}

fn source(pins: [Pin?], at: Size) -> Text {
  pins[at]?.source else panic("only frozen parts can be out of order")
}

pub fn Labeled.label(self, id: Str) -> Str? { @labels[try @outline.find(id)] }

pub fn Labeled.counter(self, at: Size) -> read Counter {
  @scheme.counters[@outline.parts[at].series.counter]
}

// A bracketed label can do without its stem, as 4(2)(b) becomes (b). No reader would take 3 for
// 2.3.
pub fn Labeled.short_label(self, at: Size) -> Text {
  counter = @counter(at)
  if counter.form == :bracketed { counter.label(none, @numbers[at]) } else { @labels[at] }
}
