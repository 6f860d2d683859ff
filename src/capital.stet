// The capital letter that begins a sentence. Only a to z have one here.

// Returns the text as it would be in the middle of a sentence, if it begins with a capital.
pub fn removed(text: Str) -> Text? {
  claim result?.bytes == without(text.bytes)

  if text.get(0) is not some('A'..='Z') { return none }
  text[..1].lower_ascii() + text[1..]
}

pub spec fn without(text: [u8]) -> [u8]? {
  first = try text.first()
  if 'A' <= first <= 'Z' { [first - 'A' + 'a'] + text[1..] } else { none }
}
