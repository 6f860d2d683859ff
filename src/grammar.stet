// The grammar of a reference, such as "condition (a) of clause 4(2) of this Agreement".
//
// A reference is a chain of phrases joined by "of". A phrase is a kind and a label, or "this" and a
// kind. The chain may end with the name of the document.

part proofs/grammar

pub type Phrase = this(kind: Str) | labeled(kind: Str, label: Str)

pub const connective = " of "

// With either of these words in a kind, a reference could be read in two ways.
pub fn is_citable(kind: Str) -> Bool {
  claim result == is_safe_kind(kind.bytes)

  words = " {kind} "
  not words.contains(" of ") and not words.contains(" this ")
}

// Returns what comes before the last phrase, if anything does, and that phrase. Chains are split
// from the end, since "of" is also the 396th label in letters.
pub fn cut_last_phrase(chain: Str) -> (Str?, Str) {
  claim if last_connective(chain.bytes) is some(at) {
    result.0 is some(front)
      and front.bytes == chain.bytes[..at]
      and result.1.bytes == chain.bytes[at + connective.size..]
  } else {
    result.0 is none and result.1 == chain
  }

  for at in reverse 0..chain.size {
    if chain.bytes[at..].starts_with(connective) {
      return (chain[..at], chain[at + connective.size..])
    }
  }

  (none, chain)
}

pub fn read_phrase(text: Str) -> Phrase? {
  claim if text.bytes.starts_with("this ") {
    result is some(:this(kind)) and kind.bytes == text.bytes[5..]
  } else if text.bytes.find_last(' ') is some(space) {
    result is some(:labeled(kind, label))
      and kind.bytes == text.bytes[..space]
      and label.bytes == text.bytes[space + 1..]
  } else {
    result is none
  }

  if text.strip_prefix("this ") is some(kind) { return :this(kind) }
  (kind, label) = text.cut_last(' ')
  :labeled(kind, try label)
}

// Returns the kind that a reference begins with, unless it begins with "this" or has no label.
pub fn first_kind(reference: Str, document: Str) -> Str? {
  from reference

  claim result?.bytes == first_kind_of(reference.bytes, document.bytes)

  var chain = reference.strip_suffix(connective + document) else reference
  while cut_last_phrase(chain).0 is some(front) {
    decreases chain.size
    invariant first_kind_in(chain.bytes) == first_kind_of(reference.bytes, document.bytes)

    chain = front
  }

  if read_phrase(chain) is some(:labeled(kind, _)) { kind } else { none }
}

// Splits a label into the short label that it starts with and the bracketed ones that follow, so
// "2.3(a)(i)" gives "2.3", "(a)" and "(i)".
pub fn short_labels(label: Str) -> List<Str> {
  claim result.map(piece => piece.bytes) == pieces_of(label.bytes)

  var found = List<Str>(), rest = label
  while rest.ends_with(")") and rest.find_last('(') is some(at) and at > 0 {
    decreases rest.size
    invariant pieces_of(rest.bytes) + found.reversed().map(piece => piece.bytes)
      == pieces_of(label.bytes)

    found.push(rest[at..])
    rest = rest[..at]
  }

  found.push(rest)
  found.reversed()
}

pub spec fn is_safe_kind(kind: [u8]) -> Bool {
  words = [' '] + kind + [' ']
  not words.contains(" of ") and not words.contains(" this ")
}

pub spec fn first_kind_of(reference: [u8], document: [u8]) -> [u8]? {
  ending = connective.bytes + document
  size = if reference.ends_with(ending) { reference.size - ending.size } else { reference.size }
  first_kind_in(reference[..size])
}

pub spec fn first_kind_in(chain: [u8]) -> [u8]? {
  decreases chain.size
  claim if result is some(kind) { chain.starts_with(kind + [' ']) }

  if last_connective(chain) is some(at) { return first_kind_in(chain[..at]) }
  if chain.starts_with("this ") { none } else { chain[..try chain.find_last(' ')] }
}

// The kind that a chain's last phrase would be taken to name.
pub spec fn last_kind(chain: [u8]) -> [u8]? {
  phrase = if last_connective(chain) is some(at) { chain[at + connective.size..] } else { chain }
  if phrase.starts_with("this ") { phrase[5..] } else { phrase[..try phrase.find_last(' ')] }
}

pub spec fn last_connective(chain: [u8]) -> Int? {
  claim if result is some(at) { appears_at(chain, connective.bytes, at) }
  claim every later in (result else -1) + 1..chain.size {
    not appears_at(chain, connective.bytes, later)
  }

  range_list(0, chain.size).find_last_where(at => appears_at(chain, connective.bytes, at))
}

pub spec fn pieces_of(label: [u8]) -> [[u8]] {
  decreases label.size
  claim result.size > 0

  if label.last() == ')' and label.find_last('(') is some(at) and at > 0 {
    pieces_of(label[..at]) + [label[at..]]
  } else {
    [label]
  }
}
