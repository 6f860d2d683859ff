// The capital letter that begins a sentence. Only a to z have one here.

// Returns the text as it would begin a sentence, if that's any different.
pub fn added(text: Str) -> Text? {
  claim result?.bytes == with_capital(text.bytes)

  if text.get(0) is not some('a'..='z') { return none }
  text[..1].upper_ascii() + text[1..]
}

// Returns the text as it would be in the middle of a sentence, if it begins with a capital.
pub fn removed(text: Str) -> Text? {
  claim result?.bytes == without_capital(text.bytes)

  if text.get(0) is not some('A'..='Z') { return none }
  text[..1].lower_ascii() + text[1..]
}

pub spec fn with_capital(text: [u8]) -> [u8]? {
  first = try text.first()
  if 'a' <= first <= 'z' { [first - 'a' + 'A'] + text[1..] } else { none }
}

pub spec fn without_capital(text: [u8]) -> [u8]? {
  first = try text.first()
  if 'A' <= first <= 'Z' { [first - 'A' + 'a'] + text[1..] } else { none }
}
