// Words a reference to several parts at once.

part of references

pub data NoTargets {}

NoTargets is Shown {
  fn text(self) -> Text { "a reference needs at least one target" }
}

pub fn References.cite_all(self, targets: [Text], from: Str?, conjunction: Conjunction) -> Text
    fails ReferenceError | NoTargets {
  wanted = @targets(targets)
  if wanted.is_empty() { fail NoTargets {} }
  if wanted.size == 1 { return @cite(targets[0], from) }

  here = @standpoint(from)
  reference = list_wording.write(@labeled.scheme, @groups(@spans(wanted, here), here), conjunction)

  // Only reading it shows whether odd names or labels give it another meaning.
  if @locate_all(reference, here) != wanted { fail :ambiguous(reference) }
  reference
}

// Returns the parts that have these ids, in reading order and each once.
fn References.targets(self, ids: [Text]) -> List<Size> fails ReferenceError {
  var found = Set<Size>()
  for id in ids { found.add(@target(id)) }
  found.keys().sorted()
}

// Words each span as its first part is worded, and puts it with the one before if they're alike.
fn References.groups(self, spans: [Span], here: Size?) -> List<Group> {
  var groups = List<Group>()
  for span in spans {
    phrases = @phrases(span.first, here)
    outer: Text? = if phrases.size > 1 { phrases[1..].join(connective) } else { none }
    last: Text? = if span.last > span.first { @labeled.short_label(span.last) } else { none }
    match wording.read_phrase(phrases[0]) else panic("a phrase has a kind") {
      :this(kind) => groups.push(:this(kind))
      :labeled(kind, first) => list_wording.add_item(edit groups, kind, Item { first, last }, outer)
    }
  }

  groups
}
