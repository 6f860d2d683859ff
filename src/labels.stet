// Gives every part of an outline its label.

import ./counter { labels_differ }
import ./frozen { FrozenError, Pin, pin_all }
import ./number { Number }
import ./outline { Outline }
import ./scheme { Scheme }
import ./series { Slot, assign }

pub type Labeled {
  pub readonly scheme: Scheme,
  pub readonly outline: Outline,

  // These have one item for each of the outline's parts.
  pub readonly numbers: List<Number>,
  pub readonly labels: List<Text>,
}
  claim @numbers.size == @outline.parts.size and @labels.size == @outline.parts.size

  // Each label spells its part's number, after the label of its stem.
  claim every at, part in @outline.parts {
    if part.stem(@scheme) is some(stem) {
      @labels[at] == part.counter(@scheme).label(@labels[stem], @numbers[at])
    } else {
      @labels[at] == part.counter(@scheme).label(none, @numbers[at])
    }
  }

  // Within a series, numbers increase in reading order, and no label is used twice.
  claim every j, later in @outline.parts {
    every i in 0..j {
      if @outline.parts[i].series == later.series {
        @numbers[i] < @numbers[j] and @labels[i] != @labels[j]
      }
    }
  }

pub fn Labeled.new(take scheme: Scheme, take outline: Outline, frozen: Map<Text, Text>) -> Labeled
    fails FrozenError {
  claim if succeeds {
    every id, label in frozen { result.label(id) == label }
  }

  pins = pin_all(scheme, outline, frozen)
  var slots = List<Slot>()
  for at, part in outline.parts {
    invariant slots.size == at
    invariant every i in 0..at {
      slots[i].series == outline.parts[i].series and slots[i].frozen == pins[i]?.number
    }

    slots.push(Slot { series: part.series, frozen: pins[at]?.number })
  }

  numbers = assign(slots) catch clash {
    fail :out_of_order(source(pins, clash.earlier), source(pins, clash.later))
  }

  var labels = List<Text>()
  for at, part in outline.parts {
    invariant labels.size == at
    invariant every i in 0..at {
      if pins[i] is some(pin) { labels[i] == pin.label }
    }

    invariant every i in 0..at {
      if outline.parts[i].stem(scheme) is some(scope) {
        labels[i] == outline.parts[i].counter(scheme).label(labels[scope], numbers[i])
      } else {
        labels[i] == outline.parts[i].counter(scheme).label(none, numbers[i])
      }
    }

    stem: Str? = if part.stem(scheme) is some(scope) { labels[scope] } else { none }
    labels.push(part.counter(scheme).label(stem, numbers[at]))
  }

  prove every j, later in outline.parts {
    every i in 0..j {
      if outline.parts[i].series == later.series { labels[i] != labels[j] }
    }
  } by {
    if later.stem(scheme) is some(scope) {
      labels_differ(later.counter(scheme), labels[scope], numbers[i], numbers[j])
    } else {
      labels_differ(later.counter(scheme), none, numbers[i], numbers[j])
    }
  }

  Labeled { scheme, outline, numbers, labels }
}

fn source(pins: [Pin?], at: Size) -> Text {
  pins[at]?.source else panic("only frozen parts can be out of order")
}

pub fn Labeled.label(self, id: Str) -> Str? { @labels[try @outline.find(id)] }

// A bracketed label can do without its stem, as 4(2)(b) becomes (b). No reader would take 3 for
// 2.3.
pub fn Labeled.short_label(self, at: Size) -> Text {
  counter = @outline.parts[at].counter(@scheme)
  if counter.form == :bracketed { counter.label(none, @numbers[at]) } else { @labels[at] }
}
