// The counters of one sort of document, checked against each other.

import ./counter { Counter }
import ./wording

pub type Scheme {
  pub readonly counters: List<Counter>,
  pub readonly document: Text,

  // The position of each kind's counter, or none for a kind that isn't numbered.
  kinds: Map<Text, Size?>,
}

pub type SchemeError = repeated_kind(Text) | unnumbered_scope(Text) | ambiguous_name(Text)

SchemeError is Shown {
  fn text(self) -> Text {
    match self {
      :repeated_kind(kind) => "the kind \"{kind}\" is listed twice, but a node has only one label"
      :unnumbered_scope(kind) =>
        "a counter restarts in \"{kind}\", which needs a counter so that references can name it"
      :ambiguous_name(name) => "references that use the name \"{name}\" could be misread"
    }
  }
}

// Kinds that have no counter are listed too, so that a misspelled kind isn't silently left without
// a label. `document` is what references call the whole, as in "clause 3 of this Agreement".
pub fn Scheme.new(
  take counters: List<Counter>,
  unnumbered: [Text] = [],
  document: Str = "this document",
) -> Scheme fails SchemeError {
  var kinds = Map<Text, Size?>()
  for at, counter in counters {
    for kind in counter.kinds {
      if not wording.is_citable(kind) { fail :ambiguous_name(kind) }
      declare(edit kinds, kind, at)
    }
  }

  for kind in unnumbered { declare(edit kinds, kind, none) }

  scheme = Scheme { counters, document, kinds }
  if scheme.could_name_a_part(document) { fail :ambiguous_name(document) }

  for counter in scheme.counters {
    for kind in counter.restarts_in {
      if scheme.counter_of(kind) is none { fail :unnumbered_scope(kind) }
    }
  }

  scheme
}

fn declare(edit kinds: Map<Text, Size?>, kind: Str, counter: Size?) fails SchemeError {
  if kinds.has(kind) { fail :repeated_kind(kind) }
  kinds[kind] = counter
}

fn Scheme.could_name_a_part(self, name: Str) -> Bool {
  chain = wording.connective + name
  match wording.read_phrase(wording.cut_last_phrase(chain).1) {
    some(:this(kind) | :labeled(kind, _)) => @counter_of(kind) is not none
    none => false
  }
}

internal fn Scheme.knows(self, kind: Str) -> Bool { @kinds.has(kind) }

internal fn Scheme.counter_of(self, kind: Str) -> Size? { try @kinds.get(kind) }
