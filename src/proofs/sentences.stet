// A capital is never a label's, and it's only in doubt if it spells one of the scheme's names.

part of references

// The first letter of a wording belongs to "this" or to a kind, so a capital never touches a label.
pub proof fn wording_begins_with_a_word(labeled: Labeled, at: Size, here: Size?) {
  require at < labeled.labels.size

  spec kind = kind_of(labeled, head_of(labeled, at, here))
  claim wording_of(labeled, at, here).starts_with("this ")
    or (kind.size > 0 and wording_of(labeled, at, here).starts_with(kind + [' ']))
}

// "Part 3" never means part 3 where both kinds are numbered, whatever nodes the edition has.
pub proof fn capital_keeps_its_kind(references: References, text: Str, here: Size?, kind: Str) {
  spec labeled = references.labeled

  require labeled.scheme.plurals.has(kind), labeled.scheme.counter_for(kind).form != :bracketed
  require text.bytes.starts_with(kind.bytes + [' ']), references.has_place(here)

  claim if references.meaning_in_sentence(text, here) is :one(at)
      and form_of(labeled, at) != :bracketed {
    capital.with_capital(kind_of(labeled, at)) != kind.bytes
  }

  :one(found) = references.meaning_in_sentence(text, here) else return
  own = kind_of(labeled, found)
  if form_of(labeled, found) == :bracketed or capital.with_capital(own) != kind.bytes { return }

  lowered = capital.without_capital(text.bytes) else return
  prove labeled.scheme.is_barred(own)
  prove lowered.starts_with(own + [' '])
  prove not lowered.starts_with("this ") by { grammar.labeled_is_one_phrase(own, []) }
  begins_with_its_kind(labeled, text.bytes, here)
  begins_with_its_kind(labeled, lowered, here)
}

// Only a bracketed part can go by another kind than its own, as in "clause 4(2)".
proof fn begins_with_its_kind(labeled: Labeled, text: [u8], here: Size?) {
  claim if meaning_of(labeled, text, here) is :one(at) and form_of(labeled, at) != :bracketed {
    text.starts_with("this ")
      or first_kind_of(text, labeled.scheme.document.bytes) == kind_of(labeled, at)
  }

  ending = connective.bytes + labeled.scheme.document.bytes
  if text.ends_with(ending) {
    chain_begins_with_its_kind(labeled, text[..text.size - ending.size], :within(none))
  } else {
    // Without the document's name, the whole text is the chain.
    chain_begins_with_its_kind(labeled, text, :around(here))
  }
}

proof fn chain_begins_with_its_kind(labeled: Labeled, chain: [u8], search: Search) {
  decreases chain.size

  claim if chain_meaning(labeled, chain, search) is :one(at)
      and form_of(labeled, at) != :bracketed {
    chain.starts_with("this ") or first_kind_in(chain) == kind_of(labeled, at)
  }

  if last_connective(chain) is some(cut) {
    if phrase_meaning(labeled, chain[cut + connective.size..], search) is :one(outer) {
      chain_begins_with_its_kind(labeled, chain[..cut], :within(outer))
    }
  } else if phrase_meaning(labeled, chain, search) is :one(found) {
    printed_shape(labeled, found)
  }
}

// If a text begins with a barred name, then with its capital it begins with another name.
proof fn barred_name_spells_another(scheme: Scheme, text: [u8]) {
  claim every name: Text {
    if text.starts_with(name.bytes + [' ']) and scheme.is_barred(name.bytes) {
      capital.with_capital(text) is some(opening) and begins_with_name(scheme, opening)
    }
  }
}

// As it's written, such a text can only fail. If it fails as ambiguous, that's for a later phrase.
proof fn capital_alone_means_nothing(labeled: Labeled, text: [u8], here: Size?) {
  claim if capital.without_capital(text) is some(lowered)
      and not begins_with_name(labeled.scheme, text) {
    fails_alike(meaning_of(labeled, text, here), meaning_of(labeled, lowered, here))
  }

  lowered = capital.without_capital(text) else return
  if begins_with_name(labeled.scheme, text) { return }
  ending = connective.bytes + labeled.scheme.document.bytes
  if text.ends_with(ending) {
    size = text.size - ending.size
    first_phrase_means_nothing(labeled, text[..size], lowered[..size], :within(none))
  } else {
    first_phrase_means_nothing(labeled, text, lowered, :around(here))
  }
}

spec fn fails_alike(as_written: Meaning, lowered: Meaning) -> Bool {
  as_written == :nothing or (as_written == :several and lowered == :several)
}

proof fn first_phrase_means_nothing(labeled: Labeled, chain: [u8], lowered: [u8], search: Search) {
  require capital.without_capital(chain) == lowered, not begins_with_name(labeled.scheme, chain)
  decreases chain.size

  claim fails_alike(chain_meaning(labeled, chain, search), chain_meaning(labeled, lowered, search))

  prove every at in 0..chain.size {
    appears_at(chain, connective.bytes, at) == appears_at(lowered, connective.bytes, at)
  }

  if last_connective(chain) is some(cut) {
    if phrase_meaning(labeled, chain[cut + connective.size..], search) is :one(outer) {
      first_phrase_means_nothing(labeled, chain[..cut], lowered[..cut], :within(outer))
    }
  } else if phrase_meaning(labeled, chain, search) != :nothing {
    if chain.find_last(' ') is some(space) {
      prove every at in 0..labeled.labels.size {
        not leads_to(labeled, chain[..space], pieces_of(chain[space + 1..]), search, at)
      } by {
        leads_from_a_numbered_kind(
          labeled,
          chain[..space],
          pieces_of(chain[space + 1..]),
          search,
          at,
        )
      }
    }
  }
}

proof fn leads_from_a_numbered_kind(
  labeled: Labeled,
  kind: [u8],
  labels: [[u8]],
  search: Search,
  at: Int,
) {
  decreases labels.size

  claim if leads_to(labeled, kind, labels, search, at) {
    any name, _ in labeled.scheme.plurals { name.bytes == kind }
  }

  if labels.size > 1 and home_of(labeled, at) is some(outer) {
    leads_from_a_numbered_kind(labeled, kind, labels[..labels.size - 1], search, outer)
  }
}
