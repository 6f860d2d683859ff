// The counters of one sort of document, checked against each other.

import ./capital
import ./counter { Counter }
import ./grammar { connective, is_safe_kind, last_kind }

pub type Scheme {
  pub readonly counters: List<Counter>,
  pub readonly document: Text,

  // The plural of each numbered kind.
  pub readonly plurals: Map<Text, Text>,

  // The position of each kind's counter, or none for a kind that isn't numbered.
  kinds: Map<Text, Size?>,
}
  // A kind's counter is the one that lists it.
  claim every kind, counter in @kinds {
    if counter is some(at) { at < @counters.size and @counters[at].kinds.has(kind) }
  }
  claim lists_all(@kinds, @counters)

  // Only a numbered node is a scope.
  claim every counter in @counters {
    every kind in counter.restarts_in { is_numbered(@kinds, kind) }
  }

  // Neither a numbered kind nor the document's name can make a reference read in two ways.
  claim every kind, counter in @kinds {
    if counter is not none {
      is_safe_kind(kind.bytes) and last_kind(connective.bytes + @document.bytes) != kind.bytes
    }
  }

  // Every name that a reference can print gives its reader something to read.
  claim not @document.is_blank()
  claim every counter in @counters {
    every kind in counter.kinds { not kind.is_blank() }
  }

  // Each numbered kind has a plural, which a reader can't take for anything else.
  claim are_good_plurals(@kinds, @plurals)

pub type SchemeError =
  | repeated_kind(Text)
  | unnumbered_scope(Text)
  | ambiguous_name(Text)
  | blank_document
  | blank_kind
  | blank_plural(kind: Text)
  | unnumbered_plural(kind: Text)
  | shared_plural(kind: Text, other: Text)

SchemeError is Shown {
  fn text(self) -> Text {
    match self {
      :repeated_kind(kind) => "the kind \"{kind}\" is listed twice, but a node has only one label"
      :unnumbered_scope(kind) =>
        "a counter restarts in \"{kind}\", which needs a counter so that references can name it"
      :ambiguous_name(name) => "references that use the name \"{name}\" could be misread"
      :blank_document => "the document's name is blank, but references have to print it"
      :blank_kind => "a numbered kind is blank, but references have to print it"
      :blank_plural(kind) => "the plural of \"{kind}\" is blank, but references have to print it"
      :unnumbered_plural(kind) => "\"{kind}\" is given a plural, but isn't a numbered kind"
      :shared_plural(kind, other) => "the plural of \"{kind}\" would also name the kind \"{other}\""
    }
  }
}

// Kinds that have no counter are listed too, so that a misspelled kind isn't silently left without
// a label. `document` is what references call the whole, as in "clause 3 of this Agreement".
// `plurals` has the plural of each kind that doesn't just add "s".
pub fn Scheme.new(
  take counters: List<Counter>,
  unnumbered: [Text] = [],
  document: Str = "this document",
  plurals: Map<Text, Text> = Map(),
) -> Scheme fails SchemeError {
  claim if succeeds {
    result.counters == old counters and result.document == document
  }

  claim if succeeds {
    every kind: Text {
      result.knows(kind) == (result.counter_of(kind) is not none or unnumbered.has(kind))
    }
  }

  claim if succeeds {
    every kind, _ in plurals { result.counter_of(kind) is not none }
  }

  claim if succeeds {
    every kind, plural in result.plurals { is_plural_of(kind, plural, plurals) }
  }

  if document.is_blank() { fail :blank_document }
  if counters.any(counter => counter.kinds.any(kind => kind.is_blank())) { fail :blank_kind }

  var kinds = Map<Text, Size?>()
  for at, counter in counters {
    invariant lists_all(kinds, counters[..at])
      and every known, found in kinds { found is not none and is_safe_kind(known.bytes) }

    for done, kind in counter.kinds {
      invariant lists_all(kinds, counters[..at])
        and every known, found in kinds { found is not none and is_safe_kind(known.bytes) }
      invariant every earlier in counter.kinds[..done] { kinds.get(earlier) == some(some(at)) }

      if not grammar.is_citable(kind) { fail :ambiguous_name(kind) }
      declare(edit kinds, kind, at)
    }
  }

  for done, kind in unnumbered {
    invariant lists_all(kinds, counters)
    invariant every known, found in kinds {
      if found is none { unnumbered.has(known) } else { is_safe_kind(known.bytes) }
    }

    invariant every known in unnumbered[..done] { kinds.has(known) }

    declare(edit kinds, kind, none)
  }

  if could_name_a_part(kinds, document) { fail :ambiguous_name(document) }

  for counter in counters {
    if counter.restarts_in.first_where(kind => not is_numbered(kinds, kind)) is some(kind) {
      fail :unnumbered_scope(kind)
    }
  }

  Scheme { counters, document, plurals: all_plurals(kinds, plurals), kinds }
}

// Returns the plural of each numbered kind. One that's made by adding "s" is checked like the rest.
fn all_plurals(kinds: Map<Text, Size?>, given: Map<Text, Text>) -> Map<Text, Text>
    fails SchemeError {
  claim if succeeds { are_good_plurals(kinds, result) }
  claim if succeeds {
    every kind, _ in given { is_numbered(kinds, kind) }
  }

  claim if succeeds {
    every kind, plural in result { is_plural_of(kind, plural, given) }
  }

  for kind, _ in given {
    if not is_numbered(kinds, kind) { fail :unnumbered_plural(kind) }
  }

  var plurals = Map<Text, Text>(), singulars = Map<Text, Text>()
  for kind, counter in kinds {
    invariant every done: Text {
      plurals.has(done) == (is_numbered(kinds, done) and not _rest.has(done))
    }

    invariant every done, word in plurals {
      is_plural_of(done, word, given)
        and is_good_plural(kinds, done, word)
        and singulars.get(word) == done
    }

    if counter is none { continue }
    plural = given.get(kind) else kind + "s"
    if plural.is_blank() { fail :blank_plural(kind) }
    if not grammar.is_citable(plural) { fail :ambiguous_name(plural) }
    if plural != kind and is_numbered(kinds, plural) { fail :shared_plural(kind, plural) }
    if singulars.get(plural) is some(other) { fail :shared_plural(kind, other) }
    plurals[kind] = plural
    singulars[plural] = kind
  }

  plurals
}

spec fn is_plural_of(kind: Text, plural: Text, given: Map<Text, Text>) -> Bool {
  if given.get(kind) is some(own) { plural == own } else { plural.bytes == kind.bytes + ['s'] }
}

spec fn are_good_plurals(kinds: Map<Text, Size?>, plurals: Map<Text, Text>) -> Bool {
  (every kind: Text { plurals.has(kind) == is_numbered(kinds, kind) })
    and every kind, plural in plurals {
      is_good_plural(kinds, kind, plural) and every other, word in plurals {
        if word == plural { other == kind }
      }
    }
}

spec fn is_good_plural(kinds: Map<Text, Size?>, kind: Text, plural: Text) -> Bool {
  not plural.is_blank()
    and is_safe_kind(plural.bytes)
    and (plural == kind or not is_numbered(kinds, plural))
}

fn declare(edit kinds: Map<Text, Size?>, kind: Str, counter: Size?) fails SchemeError {
  if kinds.has(kind) { fail :repeated_kind(kind) }
  kinds[kind] = counter
}

spec fn lists_all(kinds: Map<Text, Size?>, counters: [Counter]) -> Bool {
  every at, counter in counters {
    every kind in counter.kinds { kinds.get(kind) is some(some(found)) and found == at }
  }
}

fn is_numbered(kinds: Map<Text, Size?>, kind: Str) -> Bool { kinds.get(kind) is some(some(_)) }

fn could_name_a_part(kinds: Map<Text, Size?>, name: Str) -> Bool {
  claim every kind, counter in kinds {
    if counter is not none and last_kind(connective.bytes + name.bytes) == kind.bytes { result }
  }

  pieces = name.split(' ').list().split_where(word => word == "of").map(words => words.join(" "))
  if pieces.any(piece => is_phrase(kinds, piece)) { return true }

  // A last "of" could be a label in letters, as in "Part of".
  chain = connective + name
  is_phrase(kinds, grammar.cut_last_phrase(chain).1)
}

fn is_phrase(kinds: Map<Text, Size?>, words: Str) -> Bool {
  match grammar.read_phrase(words) {
    some(:this(kind) | :labeled(kind, _)) => is_numbered(kinds, kind)
    none => false
  }
}

internal fn Scheme.knows(self, kind: Str) -> Bool { @kinds.has(kind) }

internal fn Scheme.counter_of(self, kind: Str) -> Size? {
  claim every at, counter in @counters { (result == at) == counter.kinds.has(kind) }

  try @kinds.get(kind)
}

// The counter that numbers a kind, or an empty one if none does.
internal spec fn Scheme.counter_for(self, kind: Str) -> Counter {
  @counters.get(@counter_of(kind) else -1) else Counter { kinds: [] }
}

// Whether a kind or a plural never begins a sentence with a capital, since that would spell another
// kind or its plural. It may if just one of the two is bracketed, as "Part (a)" isn't "Part A".
internal fn Scheme.bars_capital(self, name: Str) -> Bool {
  claim result == @is_barred(name.bytes)

  kind = @kind_named(name) else return false
  opening = capital.added(name) else return false
  other = @kind_named(opening) else return false
  other != kind and @is_bracketed(other) == @is_bracketed(kind)
}

internal spec fn Scheme.is_barred(self, name: [u8]) -> Bool {
  opening = capital.with_capital(name) else return false
  any kind, plural in @plurals {
    any other, others in @plurals {
      (name == kind.bytes or name == plural.bytes)
        and (opening == other.bytes or opening == others.bytes)
        and other != kind
        and (@counter_for(kind).form == :bracketed) == (@counter_for(other).form == :bracketed)
    }
  }
}

// Returns the numbered kind that has this name, in the singular or the plural.
fn Scheme.kind_named(self, name: Str) -> Text? {
  claim if result is some(kind) { @plurals.has(kind) }
  claim every kind, plural in @plurals { (result == kind) == (name == kind or name == plural) }

  for kind, plural in @plurals {
    if name == kind or name == plural { return kind }
  }

  none
}

fn Scheme.is_bracketed(self, kind: Str) -> Bool {
  @counter_of(kind) is some(at) and @counters[at].form == :bracketed
}
