// References that begin a sentence, and so may begin with a capital.
//
// A scheme may number both "part" and "Part". So a text is first read as it's written, and its
// capital is only taken for the start of a sentence if it has no match that way.

part of references

// Returns the parts that a list means at a place, where it may begin a sentence.
fn References.locate_all_in_sentence(self, reference: Str, here: Size?) -> List<Size>
    fails ReferenceError {
  require @has(:around(here))

  @locate_all(reference, here) catch :no_match(as_written) {
    lowered = capital.removed(reference) else fail :no_match(as_written)

    // The failure as written stands, unless the capital is all that stopped the reader.
    @locate_all(lowered, here) catch e {
      fail match e {
        :no_match(words) if capital.removed(as_written) == words => :no_match(as_written)
        :no_match(_) if list_wording.begins_with_group(@labeled.scheme, reference) =>
          :no_match(as_written)
        :ambiguous(words) if words == lowered => :ambiguous(reference)
        else => e
      }
    }
  }
}
