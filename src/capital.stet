// The capital letter that begins a sentence. Only a to z have one here.

// Returns the text as it would be in the middle of a sentence, if it begins with a capital.
pub fn removed(text: Str) -> Text? {
  if text.get(0) is not some('A'..='Z') { return none }
  text[..1].lower_ascii() + text[1..]
}
