// The counters of one sort of document, checked against each other.

import ./counter { Counter }

pub type Scheme {
  pub readonly counters: List<Counter>,

  // The position of each kind's counter, or none for a kind that isn't numbered.
  kinds: Map<Text, Size?>,
}

pub type SchemeError = repeated_kind(Text) | unnumbered_scope(Text)

SchemeError is Shown {
  fn text(self) -> Text {
    match self {
      :repeated_kind(kind) => "the kind \"{kind}\" is listed twice, but a node has only one label"
      :unnumbered_scope(kind) =>
        "a counter restarts in \"{kind}\", which needs a counter so that references can name it"
    }
  }
}

// Kinds that have no counter are listed too, so that a misspelled kind isn't silently left without
// a label.
pub fn Scheme.new(take counters: List<Counter>, unnumbered: [Text] = []) -> Scheme
    fails SchemeError {
  var kinds = Map<Text, Size?>()
  for at, counter in counters {
    for kind in counter.kinds { declare(edit kinds, kind, at) }
  }

  for kind in unnumbered { declare(edit kinds, kind, none) }

  scheme = Scheme { counters, kinds }
  for counter in scheme.counters {
    for kind in counter.restarts_in {
      if scheme.counter_of(kind) is none { fail :unnumbered_scope(kind) }
    }
  }

  scheme
}

fn declare(edit kinds: Map<Text, Size?>, kind: Str, counter: Size?) fails SchemeError {
  if kinds.has(kind) { fail :repeated_kind(kind) }
  kinds[kind] = counter
}

internal fn Scheme.knows(self, kind: Str) -> Bool { @kinds.has(kind) }

internal fn Scheme.counter_of(self, kind: Str) -> Size? { try @kinds.get(kind) }
