// The grammar of a reference, such as "condition (a) of clause 4(2) of this Agreement".
//
// A reference is a chain of phrases joined by "of". A phrase is a kind and a label, or "this" and a
// kind. The chain may end with the name of the document.

pub type Phrase = this(kind: Str) | labeled(kind: Str, label: Str)

pub const connective = " of "

// With either of these words in a kind, a reference could be read in two ways.
pub fn is_citable(kind: Str) -> Bool {
  not kind.split(' ').any(word => word == "of" or word == "this")
}

// Returns what comes before the last phrase, if anything does, and that phrase. Chains are split
// from the end, since "of" is also the 396th label in letters.
pub fn cut_last_phrase(chain: Str) -> (Str?, Str) {
  for at in reverse 0..chain.size {
    if chain.bytes[at..].starts_with(connective) {
      return (chain[..at], chain[at + connective.size..])
    }
  }

  (none, chain)
}

pub fn read_phrase(text: Str) -> Phrase? {
  if text.strip_prefix("this ") is some(kind) { return :this(kind) }
  (kind, label) = text.cut_last(' ')
  :labeled(kind, try label)
}

// Splits a label into the short label that it starts with and the bracketed ones that follow, so
// "2.3(a)(i)" gives "2.3", "(a)" and "(i)".
pub fn short_labels(label: Str) -> List<Str> {
  var found = List<Str>(), rest = label
  while rest.ends_with(")") and rest.find_last('(') is some(at) and at > 0 {
    decreases rest.size

    found.push(rest[at..])
    rest = rest[..at]
  }

  found.push(rest)
  found.reversed()
}
