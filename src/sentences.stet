// References that begin a sentence, and so may begin with a capital.
//
// A text is first read as it's written, and its capital is only taken for the start of a sentence
// if it has no match that way. It's never taken so if the scheme bars it, as for "part" where
// "Part" is numbered too. A wording is only given a capital if it still reads back as its targets.

part of references

// A sentence changes a wording's first letter and nothing else. It only goes without its capital if
// that would make it begin with one of the scheme's own names. Only the proofs use this.
pub spec fn is_opening(labeled: Labeled, plain: [u8], opening: [u8]) -> Bool {
  capitalized = capital.with_capital(plain) else return opening == plain
  opening == capitalized or (opening == plain and begins_with_name(labeled.scheme, capitalized))
}

// Returns a part's wording as it begins a sentence.
fn References.begin_sentence(self, take reference: Text, target: Size, here: Size?) -> Text {
  require @has_place(here)

  claim if meaning_of(@labeled, (old reference).bytes, here) == :one(target) {
    is_opening(@labeled, (old reference).bytes, result.bytes)
  }

  opening = capital.added(reference) else return reference
  proof capital_alone_means_nothing(@labeled, opening.bytes, here)
  meant = @locate_in_sentence(opening, here) catch _ { return reference }
  if meant == target { opening } else { reference }
}

// The same for a list of these parts.
fn References.begin_sentence_with_list(
  self,
  take list: Text,
  targets: [Size],
  here: Size?,
) -> Text {
  require @has_place(here)

  claim if @locate_all(old list, here) is :one(found) and found == targets {
    is_opening(@labeled, (old list).bytes, result.bytes)
  }

  opening = capital.added(list) else return list
  :one(meant) = @locate_all_in_sentence(opening, here) else return list
  if meant == targets { opening } else { list }
}

// What a reference means to a reader who allows for a capital. Only the proofs use this.
pub spec fn References.meaning_in_sentence(self, reference: Str, here: Size?) -> Meaning {
  as_written = meaning_of(@labeled, reference.bytes, here)
  if as_written != :nothing { return as_written }

  lowered = capital.without_capital(reference.bytes) else return :nothing
  if first_kind_of(lowered, @labeled.scheme.document.bytes) is some(kind)
      and @labeled.scheme.is_barred(kind) {
    return :nothing
  }

  meaning = meaning_of(@labeled, lowered, here)
  if meaning is :one(at) and @is_another_list(reference, at, here) { :nothing } else { meaning }
}

// Returns the part that a reference means at a place, where it may begin a sentence.
fn References.locate_in_sentence(self, reference: Str, here: Size?) -> Size fails ReferenceError {
  require @has_place(here)

  claim match @meaning_in_sentence(reference, here) {
    :one(at) => succeeds and result == at and at < @bases.size
    :nothing => fails :no_match(_)
    :several => fails :ambiguous(_)
  }

  @locate(reference, here) catch :no_match(_) {
    lowered = capital.removed(reference) else fail :no_match(reference)
    if begins_with_barred_kind(@labeled.scheme, lowered) { fail :no_match(reference) }

    at = @locate(lowered, here) catch e {
      fail if e is :ambiguous(_) { :ambiguous(reference) } else { :no_match(reference) }
    }

    if @is_another_list(reference, at, here) { fail :no_match(reference) }
    at
  }
}

// Whether a text, just as it's written, is a list that could mean anything but this one part. With
// the kinds "Clause" and "clauses 1 and", "Clauses 1 and 2" is such a list, and keeps that meaning.
fn References.is_another_list(self, reference: Str, at: Size, here: Size?) -> Bool {
  require @has_place(here)

  match @locate_all(reference, here) {
    :one(listed) => listed != [at]
    :nothing(_) => false
    :several(_) => true
  }
}

// Returns the parts that a list means at a place, where it may begin a sentence.
fn References.locate_all_in_sentence(self, reference: Str, here: Size?) -> ListMeaning<List<Size>> {
  require @has_place(here)

  // Unless its capital spells a name, a list means what it would without it.
  claim if capital.removed(reference) is some(plain)
      and not begins_with_name(@labeled.scheme, reference.bytes)
      and @locate_all(plain, here) is :one(found) {
    result == :one(found)
  }

  as_written = @locate_all(reference, here)
  :nothing(written_quote) = as_written else return as_written
  lowered = capital.removed(reference) else return as_written

  as_lowered = @locate_all_lowered(lowered, here)
  :nothing(lowered_quote) = as_lowered else return as_lowered
  :nothing(quotes.choose(@labeled.scheme, reference, written_quote, lowered_quote))
}

// Does what `locate_all` does, for a text whose capital has been taken off. So neither as a single
// reference nor as a list may it begin with a name whose capital is barred.
fn References.locate_all_lowered(self, lowered: Str, here: Size?) -> ListMeaning<List<Size>> {
  require @has_place(here)

  claim if meaning_of(@labeled, lowered.bytes, here) is :one(at)
      and not begins_with_barred_kind(@labeled.scheme, lowered) {
    result == :one([at])
  }

  claim if result is :one(found) {
    is_rising(found) and every at in found { at < @bases.size }
  }

  // Nothing is barred unless the capital spells a name.
  claim if capital.with_capital(lowered.bytes) is some(opening)
      and not begins_with_name(@labeled.scheme, opening) {
    result == @locate_all(lowered, here)
  }

  scheme = @labeled.scheme
  proof barred_name_spells_another(scheme, lowered.bytes)
  heads = list_grammar.heads_at(scheme, lowered, 0)
  allowed = heads.filter(head => not is_barred_name(scheme, head.name))

  // Finding a reference's first kind takes a pass over all of it, which is seldom needed.
  single: Size? = @locate(lowered, here) catch _ { none }
  if single is some(at)
      and (allowed.size == heads.size or not begins_with_barred_kind(scheme, lowered)) {
    return :one([at])
  }

  @read_list(lowered, allowed, here)
}

fn begins_with_barred_kind(scheme: Scheme, reference: Str) -> Bool {
  is_barred_name(scheme, grammar.first_kind(reference, scheme.document))
}

// Whether the name that a text begins with never takes a capital. "this clause" begins with none.
fn is_barred_name(scheme: Scheme, first_name: Str?) -> Bool {
  first_name is some(name) and scheme.bars_capital(name)
}
