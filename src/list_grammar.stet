// The grammar of a list, such as "clause 4, and clauses 1 to 3 and 5 of Schedule 1".
//
// A list is a row of groups. Names may hold "and", "or", "to" and commas, and labels in letters may
// spell those words too. So a list isn't split at them. It's matched against the scheme's names, in
// every way that fits.

import ./scheme { Scheme }
import ./grammar { connective }

// The word before a list's last item: "and" if it means all of them, or "or" if it means any.
pub table Conjunction | word: Str {
  all_of              | "and"
  any_of              | "or"
}

// A label, or the two ends of a range.
pub data Item { first: Text, last: Text? = none }

// The kind is singular, however it's written. `outer` is what follows "of".
pub type Group = this(kind: Text) | labeled(kind: Text, items: List<Item>, outer: Text?)

// The words that begin a group, and where they stand. `name` is the kind or the plural that its
// labels follow, or none for "this" and a kind.
pub data Head { kind: Str, name: Str?, start: Size, end: Size } where start <= end

// A group in a text, and where the one after it starts, unless it ends the text.
pub data Stretch { group: Group, start: Size, next: Size? }

pub spec fn Group.is_sound(self) -> Bool { self is not :labeled(_, items, _) or items.size > 0 }

pub spec fn Stretch.is_sound(self) -> Bool {
  @group.is_sound() and if @next is some(next) { @start < next }
}

pub fn Group.kind(self) -> Str {
  match self {
    :this(kind) | :labeled(kind, _, _) => kind
  }
}

// Words that are no item at all, whatever the document holds, and where they start.
pub data Unreadable { words: Text, start: Size }

const range_word = " to "
const joiners: List<Text> = [", ", " and ", " or ", ", and ", ", or "]

// Adds an item to the last group if they share a kind and an "of" part, or else to a new one.
pub fn add_item(edit groups: List<Group>, kind: Str, take item: Item, take outer: Text?) {
  claim every group in groups {
    group.kind() == kind or any earlier in old groups { earlier.kind() == group.kind() }
  }

  if edit groups.last() is some(:labeled(last_kind, items, last_outer))
      and last_kind == kind
      and last_outer == outer {
    items.push(item)
  } else {
    groups.push(:labeled(kind, [item], outer))
  }
}

pub fn write(scheme: Scheme, groups: [Group], conjunction: Conjunction) -> Text {
  proved require every group in groups { scheme.plurals.has(group.kind()) }

  claim never panics

  has_comma = groups.any(group => {
    group is :labeled(_, items, outer) and (items.size > 1 or has_range(items) or outer is not none)
  })

  last_joiner = if has_comma { ", {conjunction.word} " } else { " {conjunction.word} " }
  join(groups.map(group => group.text(scheme, conjunction)), last_joiner)
}

fn Group.text(self, scheme: Scheme, conjunction: Conjunction) -> Text {
  match self {
    :this(kind) => "this {kind}"
    :labeled(kind, items, outer) => {
      is_plural = has_range(items) or (items.size > 1 and conjunction == :all_of)
      name = if is_plural {
        scheme.plurals.get(kind) else panic("a cited kind is numbered")
      } else {
        kind
      }

      labels = join(items.map(item => item.text()), " {conjunction.word} ")
      with_outer("{name} {labels}", outer)
    }
  }
}

fn has_range(items: [Item]) -> Bool { items.any(item => item.last is not none) }

fn join(pieces: [Text], last_joiner: Str) -> Text {
  if pieces.size < 2 { return pieces.join("") }
  pieces[..pieces.size - 1].join(", ") + last_joiner + pieces[pieces.size - 1]
}

fn Item.text(self) -> Text {
  if @last is some(last) { "{@first}{range_word}{last}" } else { @first }
}

// Returns the item as it would be written alone, with its group's kind and "of" part.
pub fn Item.alone(self, kind: Str, outer: Text?) -> Text { with_outer("{kind} {@text()}", outer) }

fn with_outer(phrase: Str, outer: Text?) -> Text {
  if outer is some(chain) { "{phrase}{connective}{chain}" } else { phrase }
}

// An item that ends at `end`, and the position of the link that holds the item before it.
type Link { item: Item, end: Size, previous: Size? }

// A group that may yet lead nowhere. Most do, so they share their items, as chains of links.
type Draft { kind: Str, last_link: Size?, outer: Str?, start: Size, next: Size? }

spec fn lead_back(links: [Link]) -> Bool {
  every at, link in links { (link.previous else -1) < at }
}

spec fn follows_a_space(text: Str, at: Int) -> Bool { text.bytes.get(at - 1) == ' ' }

spec fn Draft.is_sound(self, text: Str, link_count: Int) -> Bool {
  (@last_link else -1) < link_count
    and if @next is some(next) { @start < next and follows_a_space(text, next) }
}

// Whether a text begins with a numbered kind or its plural, just as the scheme spells it.
pub spec fn begins_with_name(scheme: Scheme, text: [u8]) -> Bool {
  any kind, plural in scheme.plurals {
    text.starts_with(kind.bytes + [' ']) or text.starts_with(plural.bytes + [' '])
  }
}

// Returns each head that the text has here. With ordinary names, there's at most one.
pub fn heads_at(scheme: Scheme, text: Str, start: Size) -> List<Head> {
  from scheme

  claim if start == 0 and result.size > 0 { could_begin_list(scheme, text) }
  claim every head in result {
    if start == 0 and head.name is some(name) { text.bytes.starts_with(name.bytes + [' ']) }
  }

  var heads = List<Head>()
  for kind, plural in scheme.plurals {
    if after(text, start, ["this ", kind]) is some(end) {
      heads.push(Head { kind, name: none, start, end })
    }

    if after(text, start, [kind, " "]) is some(end) {
      heads.push(Head { kind, name: kind, start, end })
    }

    if plural != kind and after(text, start, [plural, " "]) is some(end) {
      heads.push(Head { kind, name: plural, start, end })
    }
  }

  heads
}

spec fn could_begin_list(scheme: Scheme, text: Str) -> Bool {
  text.bytes.starts_with("this ") or begins_with_name(scheme, text.bytes)
}

// Divides a text that begins with one of these heads. Returns each group that's part of some way to
// divide all of it, in the order of their starts. With ordinary names, there's only one way.
pub fn divide(scheme: Scheme, text: Str, first_heads: [Head]) -> List<Stretch> fails Unreadable {
  claim never panics
  claim terminates
  claim if succeeds {
    every stretch in result { stretch.is_sound() }
  }

  claim if succeeds { first_heads.size > 0 }

  var links = List<Link>(), drafts = List<Draft>(), starts = Set<Size>.of([0]), furthest = 0
  for start in 0..text.size {
    invariant every at in starts { at == 0 or follows_a_space(text, at) }
    invariant first_heads.size > 0 or (drafts.is_empty() and every at in starts { at == 0 })

    if not starts.has(start) { continue }
    furthest = start
    known = drafts.size
    heads: [Head] = if start == 0 { first_heads } else { heads_at(scheme, text, start) }
    for head in heads { add_drafts(scheme, text, head, edit links, edit drafts) }
    for draft in drafts[known..] {
      if draft.next is some(next) { starts.add(next) }
    }
  }

  var stretches = List<Stretch>(), good_starts = Set<Size>()
  for draft in reverse drafts {
    if draft.next is some(next) and not good_starts.has(next) { continue }
    good_starts.add(draft.start)
    stretches.push(Stretch { group: draft.group(links), start: draft.start, next: draft.next })
  }

  if stretches.is_empty() {
    fail Unreadable { words: first_item(text[furthest..]), start: furthest }
  }

  stretches.reverse()
  stretches
}

// Whether a text begins with a group, whatever comes after that.
pub fn begins_with_group(scheme: Scheme, text: Str) -> Bool {
  heads_at(scheme, text, 0).any(head => {
    var links = List<Link>(), drafts = List<Draft>()
    add_drafts(scheme, text, head, edit links, edit drafts)
    not drafts.is_empty()
  })
}

// Adds each group that could begin with this head.
fn add_drafts(
  scheme: Scheme,
  text: Str,
  head: Head,
  edit links: List<Link>,
  edit drafts: List<Draft>,
) {
  from text, head

  proved require lead_back(links) and every draft in drafts { draft.is_sound(text, links.size) }

  claim lead_back(links) and every draft in drafts { draft.is_sound(text, links.size) }
  claim drafts.size >= old drafts.size

  kind = head.kind
  start = head.start
  if head.name is none {
    for next in sequels(text, head.end) {
      drafts.push(Draft { kind, last_link: none, outer: none, start, next })
    }

    return
  }

  known = links.size
  link_items(text, head.end, edit links)
  for last_link in known..links.size {
    for (outer, end) in endings(scheme, text, links[last_link].end) {
      for next in sequels(text, end) { drafts.push(Draft { kind, last_link, outer, start, next }) }
    }
  }
}

// Adds a link for each item that could be in a group whose first label starts here. The chain forks
// at ", and", since that "and" might be a label.
fn link_items(text: Str, start: Size, edit links: List<Link>) {
  proved require lead_back(links)

  claim lead_back(links) and links.size >= old links.size
  claim every i in old links.size..links.size { links[i].end >= start }

  var expected = Map<Size, Size?>.of_pairs([(start, none)])
  for at in start..text.size {
    invariant lead_back(links) and links.size >= old links.size
    invariant every i in old links.size..links.size { links[i].end >= start }
    invariant every _, previous in expected { (previous else -1) < links.size }

    if expected.is_empty() { return }
    previous = expected.swap_remove(at) else continue
    (item, end) = item_at(text, at) else continue
    for next in after_joiners(text, end) { expected[next] = links.size }
    links.push(Link { item, end, previous })
  }
}

// Returns the item that starts here, and where it ends.
fn item_at(text: Str, start: Size) -> (Item, Size)? {
  (first, end) = try label_at(text, start)
  at = after(text, end, [range_word]) else return (Item { first }, end)
  (last, last_end) = try label_at(text, at)
  (Item { first, last }, last_end)
}

// No label has a space or a comma in it.
fn label_at(text: Str, start: Size) -> (Str, Size)? {
  rest = try text.slice(start, text.size)
  size = rest.bytes.find_where(byte => byte is ' ' | ',') else rest.size
  if size == 0 { none } else { (rest[..size], start + size) }
}

// Returns each way for a group to end after its items: its "of" part, if any, and where that stops.
fn endings(scheme: Scheme, text: Str, items_end: Size) -> List<(Str?, Size)> {
  from text

  claim every ending in result { ending.1 >= items_end }

  var found: List<(Str?, Size)> = [(none, items_end)]
  start = after(text, items_end, [connective]) else return found
  var expected = Set<Size>.of([start]), ends = Set<Size>()
  for at in start..text.size {
    if expected.is_empty() { break }
    if not expected.swap_remove(at) { continue }
    for end in phrase_ends(scheme, text, at) {
      ends.add(end)
      if after(text, end, [connective]) is some(next) { expected.add(next) }
    }
  }

  for end in ends {
    if text.slice(start, end) is some(outer) { found.push((outer, end)) }
  }

  found
}

// Returns where each phrase that could follow "of" here would end.
fn phrase_ends(scheme: Scheme, text: Str, start: Size) -> List<Size> {
  var ends = List<Size>()
  if after(text, start, [scheme.document]) is some(end) { ends.push(end) }
  for kind, _ in scheme.plurals {
    if after(text, start, ["this ", kind]) is some(end) { ends.push(end) }
    if after(text, start, [kind, " "]) is some(at) and label_at(text, at) is some((_, end)) {
      ends.push(end)
    }
  }

  ends
}

// Returns where the next group could start, after one that ends here. None is the end of the text.
fn sequels(text: Str, end: Size) -> List<Size?> {
  claim every next in result {
    if next is some(at) { at > end and follows_a_space(text, at) }
  }

  if end == text.size { [none] } else { after_joiners(text, end).map(next => some(next)) }
}

fn after_joiners(text: Str, at: Size) -> List<Size> {
  claim every next in result { next > at and follows_a_space(text, next) }

  joiners.filter_map(joiner => after(text, at, [joiner]))
}

// Returns where these words end, if the text has them here.
fn after(text: Str, start: Size, words: [Str]) -> Size? {
  claim if result is some(end) { end == start + words.sum(word => word.size) }
  claim if result is some(end) and words is [word] { text.bytes.slice(start, end) == word.bytes }
  claim if result is some(end) and words is [first, second] {
    text.bytes.slice(start, end) == first.bytes + second.bytes
  }

  var at = start
  for done, word in words {
    invariant if done == 1 { text.bytes.slice(start, at) == words[0].bytes }

    if not (try text.bytes.slice(at, text.size)).starts_with(word) { return none }
    at += word.size
  }

  at
}

// Returns what comes before the first joiner that joins anything, or else the whole text.
fn first_item(text: Str) -> Str {
  for at in 1..text.size {
    if after_joiners(text, at).any(next => next < text.size) { return text.first_bytes(at) }
  }

  text
}

fn Draft.group(self, links: [Link]) -> Group {
  proved require lead_back(links) and (@last_link else -1) < links.size

  claim result.is_sound()

  if @last_link is none { return :this(@kind) }
  var items = List<Item>(), place = @last_link
  while place is some(at) {
    decreases (place else -1) + 1

    items.push(links[at].item)
    place = links[at].previous
  }

  items.reverse()
  :labeled(@kind, items, @outer)
}
