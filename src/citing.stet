// Words a reference, by naming its target and then as many of its scopes as a reader needs.

part of references

pub fn References.cite(self, target: Str, from: Str?, begins_sentence: Bool) -> Text
    fails ReferenceError {
  claim if succeeds { @resolve(result, from) == target }
  claim succeeds == (@labeled.outline.find(target) is not none and is_place(@labeled, from))
  claim if succeeds and not begins_sentence {
    @labeled.outline.find(target) is some(at)
      and result == wording_of(@labeled, at, part_at(@labeled, from))
  }

  claim if succeeds and begins_sentence {
    @labeled.outline.find(target) is some(at)
      and is_opening(@labeled, wording_of(@labeled, at, part_at(@labeled, from)), result.bytes)
  }

  at = @target(target)
  here = @standpoint(from)
  proof wording_reads_back(@labeled, at, here, none)
  phrases = @phrases(at, here)
  proof joined_is_join(phrases)
  reference = phrases.join(connective)
  if begins_sentence { @begin_sentence(reference, at, here) } else { reference }
}

fn References.target(self, id: Str) -> Size fails ReferenceError {
  match @labeled.outline.places.get(id) {
    some(:part(found)) => found
    some(:inside(_)) => fail :unnumbered(id)
    none => fail :unknown_id(id)
  }
}

// Returns the phrases that lead to a part from `here`, innermost first.
fn References.phrases(self, target: Size, here: Size?) -> List<Text> {
  require target < @bases.size and @has_place(here)

  claim joined(result) == wording_of(@labeled, target, here)
  claim result.size > 0 and has_a_numbered_kind(@labeled, result[0].bytes)

  var phrases = List<Text>(), at = target, brackets = ""

  // The part that the phrase under way will mean, once its brackets have been followed.
  spec var meant = target
  loop {
    decreases at
    invariant at <= meant < @bases.size
    invariant if brackets.is_empty() { at == meant } else { not is_this(@labeled, meant, here) }
    invariant head_of(@labeled, meant, here) == head_of(@labeled, at, here)
    invariant label_of(@labeled, meant, here) == label_of(@labeled, at, here) + brackets.bytes
    invariant not brackets.bytes.has(' ')
    invariant if phrases.size > 0 { has_a_numbered_kind(@labeled, phrases[0].bytes) }
    invariant wording_of(@labeled, target, here)
      == chained(joined(phrases), wording_of(@labeled, meant, here))

    kind = @part(at).kind
    prove has_a_numbered_kind(@labeled, "this ".bytes + kind.bytes)
    if brackets.is_empty() and @enclosing(kind, here) == at { return phrases + ["this {kind}"] }

    label = @labeled.short_label(at)
    proof printed_shape(@labeled, at)
    phrase = "{kind} {label}{brackets}"
    prove has_a_numbered_kind(@labeled, phrase.bytes) by {
      grammar.labeled_is_one_phrase(kind.bytes, label.bytes + brackets.bytes)
    }

    if @is_only(at, label, :around(here)) { return phrases + [phrase] }

    if @scope_to_join(at, label) is some(stem) {
      brackets = label + brackets
      at = stem
      continue
    }

    prove head_of(@labeled, meant, here) == at
      and phrase == kind_of(@labeled, at) + [' '] + label_of(@labeled, meant, here)
    phrases.push(phrase)
    brackets = ""
    at = @outer(at) else return phrases + [@labeled.scheme.document]
    spec meant = at
  }
}

// Returns what follows "of" after a part. That's its home, or else the outermost of the parts that
// its label is built on which leaves no doubt.
fn References.outer(self, at: Size) -> Size? {
  require at < @bases.size

  claim result == outer_of(@labeled, at)

  label = @labeled.short_label(at)
  if @is_only(at, label, :within(@home(at))) { return @home(at) }

  // A part's own scope always settles it, and is often all that its label is built on.
  proof scope_is_enough(@labeled, at)
  scope = try @part(at).series.scope
  if @part(scope).stem(@labeled.scheme) is none { return scope }

  // Its rivals are found once, which is far quicker than looking it up in each of those parts.
  var in_doubt = Set<Size>()
  alike = @named_around(@part(at).kind, label, at)
  for done, rival in alike {
    invariant every place: Size {
      in_doubt.has(place)
        == any other in alike[..done] { other != at and may_follow_of(@labeled, place, other) }
    }

    if rival != at { in_doubt.extend(@surroundings(rival)) }
  }

  var outer = scope, inner = scope
  while @part(inner).stem(@labeled.scheme) is some(stem) {
    decreases inner
    invariant inner <= scope
    invariant encloses(@labeled.outline.parts, inner, @part(at).parent)
    invariant base_of(@labeled, inner) == home_of(@labeled, at)
    invariant settling_stem(@labeled, at, at) == (settling_stem(@labeled, at, inner) else outer)

    proof enclosing_is_transitive(@labeled.outline.parts, stem, inner, @part(at).parent)
    proof home_encloses(@labeled, inner)
    proof stem_settles(@labeled, at, stem)
    prove every rival in 0..@bases.size {
      if may_follow_of(@labeled, stem, rival) {
        encloses(@labeled.outline.parts, home_of(@labeled, rival), at)
      }
    } by {
      enclosing_is_transitive(@labeled.outline.parts, home_of(@labeled, rival), stem, at)
    }

    prove in_doubt.has(stem) == not is_clear(@labeled, at, :within(stem))
    if not in_doubt.has(stem) { outer = stem }
    inner = stem
  }

  outer
}

// Whether a part is the only one of its kind that its short label could mean.
fn References.is_only(self, at: Size, label: Str, search: Search) -> Bool {
  require at < @bases.size and @has_place(search.place())

  claim if label == @labeled.printed(at) { result == is_clear(@labeled, at, search) }

  found = @find(@part(at).kind, label, search)
  proof only_item(found, at)
  found == [at]
}

// (b) can join the label of its scope, unless another counter has a (b) there too.
fn References.scope_to_join(self, at: Size, label: Str) -> Size? {
  require at < @bases.size

  claim if label == @labeled.printed(at) { result == joinable_scope(@labeled, at) }

  if not @is_bracketed(at) { return none }
  scope = try @part(at).series.scope
  alike = @named(scope, label)
  proof only_item(alike, at)
  if alike == [at] { scope } else { none }
}
