// The index that references are worded and read with. The rest of this module is in its parts.
//
// Every part has a home, which is the scope where its short label makes sense: clause 4 for 4(b),
// Schedule 1 for a clause in it, and the document for section 2.3, whose label already names its
// chapter.
//
// Here, a `Size?` that stands for a place is the position of a part, or none for the document.

import ./capital
import ./counter { Form }
import ./grammar {
  chained, connective, first_kind_in, first_kind_of, is_one_phrase, last_connective, last_kind,
  pieces_of,
}
import ./labels { Labeled, stem_label }
import ./list_grammar { Conjunction, Group, Head, Item, Stretch, begins_with_name }
import ./outline { Outline, Part, encloses, encloses_all_between, enclosing_is_transitive }
import ./quotes { Quote }
import ./scheme { Scheme }
import ./series { Series }
import ./style

part lookup, citing, reading, ranges, list_citing, list_reading, sentences, reference_errors
part spec/meaning, spec/wording, proofs/citing, proofs/homes, proofs/sentences

pub type References {
  pub readonly labeled: Labeled,

  // For each part, the scope of the first number in its label.
  bases: List<Size?>,

  // The parts by their home and short label, and each home with the counters that it's home to.
  by_name: Map<(Size?, Text), List<Size>>,
  homes: Set<(Size?, Size)>,

  // For each part, the next one in its series and scope.
  successors: List<Size?>,

  // For each part, the last one inside it, or itself if it holds none.
  ends: List<Size>,
}
  claim @bases.size == @labeled.labels.size
    and every at, base in @bases { base == base_of(@labeled, at) }
  claim lists_names(@labeled, @by_name, @bases.size)
  claim every home: Size? {
    every counter: Size {
      @homes.has((home, counter)) == is_home(@labeled, home, counter)
    }
  }
  claim @successors.size == @bases.size and every at, next in @successors {
    is_next(@labeled.outline.parts, next, @labeled.outline.parts[at].series, at + 1)
  }
  claim @ends.size == @bases.size
    and every at, end in @ends { encloses(@labeled.outline.parts, at, end) }

pub fn References.new(take labeled: Labeled) -> References {
  claim never panics
  claim terminates
  claim identical(result.labeled, old labeled)

  var bases = List<Size?>()
  var by_name = Map<(Size?, Text), List<Size>>()
  var homes = Set<(Size?, Size)>()
  for at, part in labeled.outline.parts {
    invariant bases.size == at and every i, base in bases { base == base_of(labeled, i) }
    invariant lists_names(labeled, by_name, at)
    invariant every i in 0..at {
      homes.has((home_of(labeled, i), labeled.outline.parts[i].series.counter))
    }

    invariant every entry in homes { is_home(labeled, entry.0, entry.1) }

    bases.push(
      if part.stem(labeled.scheme) is some(stem) { bases[stem] } else { part.series.scope }
    )
    home = home_in(labeled, bases, at)
    by_name.get_or_insert((home, labeled.short_label(at)), []).push(at)
    homes.add((home, part.series.counter))
  }

  successors = successors_of(labeled.outline.parts)
  ends = ends_of(labeled.outline)
  References { labeled, bases, by_name, homes, successors, ends }
}

// Whether each of the first parts is listed once, under its home and short label alone.
spec fn lists_names(labeled: Labeled, by_name: Map<(Size?, Text), List<Size>>, count: Int) -> Bool {
  (every name, found in by_name {
    has_no_repeats(found)
      and every at in found { at < count and is_named(labeled, name.0, name.1.bytes, at) }
  })
    and every at in 0..count {
      every name: (Size?, Text) {
        if is_named(labeled, name.0, name.1.bytes, at) {
          by_name.get(name) is some(found) and found.has(at)
        }
      }
    }
}

fn home_in(labeled: Labeled, bases: [Size?], at: Size) -> Size? {
  part = labeled.outline.parts[at]
  if part.counter(labeled.scheme).form == :bracketed { part.series.scope } else { bases[at] }
}

fn References.part(self, at: Size) -> read Part { @labeled.outline.parts[at] }

fn References.is_bracketed(self, at: Size) -> Bool {
  @part(at).counter(@labeled.scheme).form == :bracketed
}

fn References.home(self, at: Size) -> Size? {
  claim result == home_of(@labeled, at)

  home_in(@labeled, @bases, at)
}

fn References.named(self, home: Size?, label: Str) -> [Size] {
  from self

  claim has_no_repeats(result)
  claim every at: Size { result.has(at) == is_named(@labeled, home, label.bytes, at) }

  @by_name.get((home, label)) else []
}

// Whether a place is one of this document's parts, or is the document.
fn References.has_place(self, place: Size?) -> Bool { (place else -1) < @bases.size }
