// Works out which numbers a document's frozen labels hold in place.

import ./number { Number }
import ./outline { Outline }
import ./scheme { Scheme }

// The number of a frozen part. The source is the id whose frozen label asks for it, which may be a
// node inside the part, since freezing 4(2) also freezes 4.
pub data Pin { number: Number, source: Text }

// Each case has the ids of nodes that were given frozen labels.
pub type FrozenError =
  | missing(Text)
  | unreadable(id: Text, label: Text)
  | moved(id: Text, scope: Text)
  | out_of_order(earlier: Text, later: Text)

FrozenError is Shown {
  fn text(self) -> Text {
    match self {
      :missing(id) => "\"{id}\" has a frozen label, but no numbered node has that id"
      :unreadable(id, label) => "\"{id}\" can't have the frozen label {label} where it stands"
      :moved(id, scope) =>
        "the frozen label of \"{id}\" doesn't fit the label of \"{scope}\" around it"
      :out_of_order(earlier, later) =>
        "\"{earlier}\" comes before \"{later}\", but its frozen label isn't lower"
    }
  }
}

// A label that a part has to have, and the id whose frozen label asks for it.
data Demand { label: Text, source: Text }

// Returns a pin for each of the outline's parts that's frozen.
pub fn pin_all(scheme: Scheme, outline: Outline, frozen: Map<Text, Text>) -> List<Pin?>
    fails FrozenError {
  var demands = List<Demand?>.filled(outline.parts.size, none)
  for id, label in frozen {
    // Skipping it would free its number, and old references would lead to a different node.
    at = outline.find(id) else fail :missing(id)
    demands[at] = Demand { label, source: id }
  }

  // Going backward reaches each part after all those that make demands of it.
  var pins = List<Pin?>.filled(outline.parts.size, none)
  for at, part in reverse outline.parts {
    demand = demands[at] else continue
    counter = scheme.counters[part.series.counter]
    stem_at = counter.stem_in(part.series.scope)
    (stem, number) = counter.split(demand.label, stem_at is not none)
      else fail :unreadable(demand.source, frozen[demand.source])

    pins[at] = Pin { number, source: demand.source }
    if stem_at is some(scope) and stem is some(label) {
      if demands[scope] is none { demands[scope] = Demand { label, source: demand.source } }
      if demands[scope]?.label != label { fail :moved(demand.source, outline.parts[scope].id) }
    }
  }

  pins
}
