// Words a reference, by naming its target and then as many of its scopes as a reader needs.

part of references

pub fn References.cite(self, target: Str, from: Str?) -> Text fails ReferenceError {
  claim if succeeds { @resolve(result, from) == target }

  at = match @labeled.outline.places.get(target) {
    some(:part(found)) => found
    some(:inside(_)) => fail :unnumbered(target)
    none => fail :unknown_id(target)
  }

  reference = @phrases(at, @standpoint(from)).join(connective)

  // A wrong reference in a contract is worse than none, so each one is read back.
  meaning = @resolve(reference, from) catch e { panic("a reference was worded badly: {e}") }
  if meaning != target { panic("a reference leads to the wrong node") }
  reference
}

// Returns the phrases that lead to a part from `here`, innermost first.
fn References.phrases(self, target: Size, here: Size?) -> List<Text> {
  proved require @has(:around(here))

  var phrases = List<Text>(), at = target, brackets = ""
  loop {
    decreases at

    kind = @part(at).kind
    if brackets.is_empty() and @enclosing(kind, here) == at { return phrases + ["this {kind}"] }

    label = @labeled.short_label(at)
    phrase = "{kind} {label}{brackets}"
    if @find(kind, label, :around(here)) == [at] { return phrases + [phrase] }

    // (b) joins the label of its scope, unless another counter has a (b) there too.
    scope = @part(at).series.scope
    if @is_bracketed(at) and scope is some(stem) and @named(stem, label) == [at] {
      brackets = label + brackets
      at = stem
      continue
    }

    phrases.push(phrase)
    brackets = ""
    outer = if @find(kind, label, :within(@home(at))) == [at] { @home(at) } else { scope }
    at = outer else return phrases + [@labeled.scheme.document]
  }
}
