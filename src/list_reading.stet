// Finds the parts that a list of references means from where it stands.

part of references

// What a list means, or a group or an item in one. Unless that's just one thing, it has the words
// at fault. Words that mean nothing are blamed before any that mean several things.
type ListMeaning<T> = one(T) | nothing(Quote) | several(Quote)

// Returns the one meaning, or else fails with the words at fault as this list spells them.
fn ListMeaning.only(take self, list: Str) -> T fails ReferenceError {
  match take self {
    :one(meant) => meant
    :nothing(quote) => fail :no_match(quote.spelled_as_in(list))
    :several(quote) => fail :ambiguous(quote.spelled_as_in(list))
  }
}

// A way to read a list up to the end of a group, which starts at `start`. It has a rival if another
// way gets to the same place.
type Reading { meaning: ListMeaning<List<Span>>, start: Size, has_rival: Bool }

pub spec fn are_in_reading_order(labeled: Labeled, ids: [Text]) -> Bool {
  every j, id in ids {
    labeled.outline.find(id) is some(later) and every i in 0..j {
      labeled.outline.find(ids[i]) is some(earlier) and earlier < later
    }
  }
}

// Returns the ids of the nodes that a list means in the node `from`, in reading order.
pub fn References.resolve_all(self, reference: Str, from: Str?) -> List<Text> fails ReferenceError {
  spec place = part_at(@labeled, from)
  claim succeeds
    == (is_place(@labeled, from) and @locate_all_in_sentence(reference, place) is :one(_))
  claim if succeeds and @locate_all_in_sentence(reference, place) is :one(parts) {
    every id: Text {
      result.has(id) == (@labeled.outline.find(id) is some(at) and parts.has(at))
    }
  }

  here = @standpoint(from)
  found = @locate_all_in_sentence(reference, here).only(reference)
  found.map(at => @part(at).id)
}

// Returns the parts that a list means at a place, just as it's written.
fn References.locate_all(self, reference: Str, here: Size?) -> ListMeaning<List<Size>> {
  require @has_place(here)

  claim if meaning_of(@labeled, reference.bytes, here) is :one(at) { result == :one([at]) }
  claim if result is :one(found) {
    is_rising(found) and every at in found { at < @bases.size }
  }

  // A capital that spells no name has no match as it's written.
  claim if capital.without_capital(reference.bytes) is not none
      and not begins_with_name(@labeled.scheme, reference.bytes) {
    result is :nothing(_)
  }

  proof capital_alone_means_nothing(@labeled, reference.bytes, here)

  // What has a meaning as a single reference keeps it, even if odd names make it a list too.
  single: Size? = @locate(reference, here) catch _ { none }
  if single is some(at) { return :one([at]) }
  @read_list(reference, list_grammar.heads_at(@labeled.scheme, reference, 0), here)
}

// Returns the parts that a text means as a list that begins with one of these heads. Odd names may
// let it be divided in several ways, and in just one of those every item has to have a meaning.
fn References.read_list(self, list: Str, heads: [Head], here: Size?) -> ListMeaning<List<Size>> {
  require @has_place(here)

  stretches = list_grammar.divide(@labeled.scheme, list, heads) catch unreadable {
    return :nothing(Quote { words: unreadable.words, is_first: unreadable.start == 0 })
  }

  readings = @read_groups(list, stretches, here) catch quote { return :nothing(quote) }
  groups = only_way_through(readings) else return :several(Quote.whole(list))
  @combined(groups)
}

// Reads each group that a reader can get to, from the list's start, through groups that have a
// meaning. Readings are kept by where their next group starts, or under none if they reach the end.
// It fails if none does.
fn References.read_groups(self, list: Str, stretches: [Stretch], here: Size?) -> Map<Size?, Reading>
    fails Quote {
  require @has_place(here)
  proved require every stretch in stretches { stretch.is_sound() }

  claim if succeeds {
    every _, reading in result { are_known(@labeled.outline.parts, reading.meaning) }
  }

  var readings = Map<Size?, Reading>(), furthest_fault = Quote.whole(list)
  for stretch in stretches {
    if stretch.start > 0 and not readings.has(stretch.start) { continue }
    meaning = @read_group(stretch.group, here, is_first: stretch.start == 0)

    // Stretches come in the order of their starts, so the last fault is as far as any reader got.
    // An earlier one may only show that the list was divided in the wrong place.
    if meaning is :nothing(quote) {
      furthest_fault = quote
      continue
    }

    has_rival = readings.has(stretch.next)
    readings[stretch.next] = Reading { meaning, start: stretch.start, has_rival }
  }

  if not readings.has(none) { fail furthest_fault }
  readings
}

// Returns what each group means, from the first to the last, or none if more than one way leads to
// the end of the list. It walks back from there, and stops at the start, where no reading ends.
fn only_way_through(take readings: Map<Size?, Reading>) -> List<ListMeaning<List<Span>>>? {
  claim if result is some(groups) {
    every group in groups {
      any _, reading in old readings { reading.meaning == group }
    }
  }

  var groups = List<ListMeaning<List<Span>>>(), place: Size? = none
  while readings.swap_remove(place) is some(reading) {
    if reading.has_rival { return none }
    place = reading.start
    groups.push(reading.meaning)
  }

  groups.reverse()
  groups
}

// Returns all the parts that these groups mean, or else the fault of the first that's in doubt.
fn References.combined(self, groups: [ListMeaning<List<Span>>]) -> ListMeaning<List<Size>> {
  proved require every group in groups { are_known(@labeled.outline.parts, group) }

  var spans = List<Span>()
  for group in groups {
    invariant are_parts(@labeled.outline.parts, spans)

    match group {
      :one(more) => spans.extend(more)
      :nothing(quote) => return :nothing(quote)
      :several(quote) => return :several(quote)
    }
  }

  :one(@covered(spans))
}

spec fn are_known(parts: [Part], meaning: ListMeaning<List<Span>>) -> Bool {
  meaning is not :one(spans) or are_parts(parts, spans)
}

// Blames the first item that has no meaning, or else the first that has several.
fn References.read_group(
  self,
  group: Group,
  here: Size?,
  is_first: Bool,
) -> ListMeaning<List<Span>> {
  require @has_place(here)
  proved require group.is_sound()

  claim if result is :one(spans) { are_parts(@labeled.outline.parts, spans) }

  // A group that ends in "of Y" means only parts inside Y.
  claim if result is :one(spans)
      and group is :labeled(_, _, some(chain))
      and chain != @labeled.scheme.document
      and meaning_of(@labeled, chain.bytes, here) is :one(named) {
    every span in spans { lies_inside(@labeled.outline.parts, span, named) }
  }

  match group {
    :this(kind) => {
      at = @enclosing(kind, here) else return :nothing(Quote { words: "this {kind}", is_first })
      :one([Span { first: at, last: at }])
    }
    :labeled(kind, items, outer) => {
      search = @search_in(outer, here) catch e {
        quote = Quote { words: items[0].alone(kind, outer), is_first }
        return if e is :ambiguous(_) { :several(quote) } else { :nothing(quote) }
      }

      var spans = List<Span>(), first_doubt: Quote? = none
      for done, item in items {
        invariant are_parts(@labeled.outline.parts, spans)
        invariant if search is :within(some(named)) {
          every span in spans { lies_inside(@labeled.outline.parts, span, named) }
        }

        meaning = @read_item(kind, item, search, () => {
          Quote { words: item.alone(kind, outer), is_first: is_first and done == 0 }
        })

        match take meaning {
          :one(span) => spans.push(span)
          :nothing(quote) => return :nothing(quote)
          :several(quote) => if first_doubt is none { first_doubt = quote }
        }
      }

      if first_doubt is some(quote) { :several(quote) } else { :one(spans) }
    }
  }
}

// Returns where a group's labels are looked up, given what follows its "of".
fn References.search_in(self, outer: Text?, here: Size?) -> Search fails ReferenceError {
  require @has_place(here)

  claim if succeeds { @has_place(result.place()) }

  chain = outer else return :around(here)
  if chain == @labeled.scheme.document { :within(none) } else { :within(@locate(chain, here)) }
}

// `quoted` writes the item out, which is only worth doing if it's at fault.
fn References.read_item(
  self,
  kind: Str,
  item: Item,
  search: Search,
  quoted: fn() -> Quote,
) -> ListMeaning<Span> {
  require @has_place(search.place())

  // It starts at the one part that its first label would mean alone.
  claim if result is :one(span) {
    every at: Size {
      leads_to(@labeled, kind.bytes, pieces_of(item.first.bytes), search, at) == (at == span.first)
    }
  }

  // A range ends at a later part of the same kind, series and scope.
  claim if result is :one(span) {
    covers(@labeled.outline.parts, span, span.last)
      and (span.first < span.last) == (item.last is not none)
  }

  claim if result is :one(span) and search is :within(some(outer)) {
    lies_inside(@labeled.outline.parts, span, outer)
  }

  firsts = @follow(kind, item.first, search)
  if firsts.size > 1 { return :several(quoted()) }
  [first] = firsts else return :nothing(quoted())
  prove every outer: Size {
    if search == :within(outer) {
      first != outer and encloses(@labeled.outline.parts, outer, first)
    }
  } by {
    leads_inside(@labeled, kind.bytes, pieces_of(item.first.bytes), outer, first)
  }

  label = item.last else return :one(Span { first, last: first })

  series = @part(first).series
  var lasts = @named(@home(first), label).filter(at => @part(at).series == series)
  if lasts.is_empty() { lasts = @follow(kind, label, search) }
  if lasts.size > 1 { return :several(quoted()) }
  [last] = lasts else return :nothing(quoted())

  if search is :within(some(outer)) {
    // A series may run on past the part that follows "of", but a range can't.
    if last > @ends[outer] { return :nothing(quoted()) }
    prove every at in first..=last { encloses(@labeled.outline.parts, outer, at) } by {
      encloses_all_between(@labeled.outline, outer, at, @ends[outer])
    }
  }

  is_range = first < last and @part(last).series == series and @part(last).kind == @part(first).kind
  if is_range { :one(Span { first, last }) } else { :nothing(quoted()) }
}
