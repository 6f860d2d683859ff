// Words a reference to several parts at once.

part of references

pub fn References.cite_all(
  self,
  targets: [Text],
  from: Str?,
  conjunction: Conjunction,
  begins_sentence: Bool,
) -> Text fails ReferenceError | NoTargets {
  claim (fails NoTargets) == targets.is_empty()
  claim if succeeds {
    is_place(@labeled, from) and every id in targets { @labeled.outline.find(id) is not none }
  }

  claim if targets.size > 0 and every id in targets { id == targets[0] } {
    succeeds == (@cite(targets[0], from, begins_sentence) succeeds)
      and if succeeds { result == @cite(targets[0], from, begins_sentence) }
  }

  claim if succeeds {
    @resolve_all(result, from) succeeds
      and every id: Text { @resolve_all(result, from).has(id) == targets.has(id) }
  }

  wanted = @targets(targets)

  // No two ids name one part, so these parts stand for just those ids.
  prove every id: Text {
    (@labeled.outline.find(id) is some(at) and wanted.has(at)) == targets.has(id)
  }

  prove if wanted.size > 1 { wanted.has(wanted[0]) and wanted.has(wanted[1]) }
  if wanted.is_empty() { fail NoTargets {} }
  if wanted.size == 1 {
    single = @cite(targets[0], from, begins_sentence)

    // It reads back as the one id that every target has.
    prove (@resolve_all(single, from) succeeds)
      and every id: Text { @resolve_all(single, from).has(id) == (id == targets[0]) }
    return single
  }

  here = @standpoint(from)
  reference = list_grammar.write(@labeled.scheme, @groups(@spans(wanted, here), here), conjunction)

  // Only reading it shows whether odd names or labels give it another meaning.
  meant = @locate_all(reference, here).only(reference)
  if meant != wanted { fail :ambiguous(reference) }
  if begins_sentence { @begin_sentence_with_list(reference, wanted, here) } else { reference }
}

// Returns the parts that have these ids, in reading order and each once.
fn References.targets(self, ids: [Text]) -> List<Size> fails ReferenceError {
  claim succeeds == every id in ids { @labeled.outline.find(id) is not none }
  claim if succeeds {
    is_rising(result) and every at in result { at < @bases.size }
  }

  claim if succeeds {
    every at: Size {
      result.has(at) == any id in ids { @labeled.outline.find(id) == at }
    }
  }

  var found = Set<Size>()
  for done, id in ids {
    invariant every earlier in ids[..done] {
      @labeled.outline.find(earlier) is some(at) and found.has(at)
    }

    invariant every at in found {
      any earlier in ids[..done] { @labeled.outline.find(earlier) == at }
    }

    found.add(@target(id))
  }

  in_order(found)
}

// Words each span as its first part is worded, and puts it with the one before if they're alike.
fn References.groups(self, spans: [Span], here: Size?) -> List<Group> {
  require @has_place(here)
  proved require are_parts(@labeled.outline.parts, spans)

  claim never panics
  claim every group in result { @labeled.scheme.plurals.has(group.kind()) }

  var groups = List<Group>()
  for span in spans {
    invariant every group in groups { @labeled.scheme.plurals.has(group.kind()) }

    phrases = @phrases(span.first, here)
    outer: Text? = if phrases.size > 1 { phrases[1..].join(connective) } else { none }
    last: Text? = if span.last > span.first { @labeled.short_label(span.last) } else { none }
    match grammar.read_phrase(phrases[0]) else panic("a phrase has a kind") {
      :this(kind) => groups.push(:this(kind))
      :labeled(kind, first) => list_grammar.add_item(edit groups, kind, Item { first, last }, outer)
    }
  }

  groups
}
