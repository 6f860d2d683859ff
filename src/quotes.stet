// What a list's failure quotes, where the list may begin a sentence.

import ./capital
import ./list_grammar
import ./scheme { Scheme }

// The words at fault, and whether the list begins with that item. A later one may look the same.
pub data Quote { words: Text, is_first: Bool }

pub fn Quote.whole(list: Str) -> Quote { Quote { words: list, is_first: true } }

// A first item that's quoted just as it stands has the list's capital, even if it was read without.
pub fn Quote.spelled_as_in(self, list: Str) -> Text {
  if @is_first and capital.added(@words) is some(opening) and list.starts_with(opening) {
    opening
  } else {
    @words
  }
}

// Chooses what to quote of a list that has no match either as it's written or with its capital
// lowered. The failure as written stands, unless the capital is all that stopped the reader.
pub fn choose(scheme: Scheme, list: Str, take as_written: Quote, take lowered: Quote) -> Quote {
  // "Parts (a) and (z)" only gets past its first item if it's about parts.
  if as_written.is_first and not lowered.is_first { return lowered }

  // "Clauses 10 and 4" doesn't even begin with a group until its capital is lowered.
  if not list_grammar.begins_with_group(scheme, list) { return lowered }

  as_written
}
