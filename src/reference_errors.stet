// The ways in which wording or reading a reference can fail.

part of references

pub type ReferenceError = unknown_id(Text) | unnumbered(Text) | no_match(Text) | ambiguous(Text)

ReferenceError is Shown {
  fn text(self) -> Text {
    match self {
      :unknown_id(id) => "no node has the id \"{id}\""
      :unnumbered(id) => "\"{id}\" can't be cited, since its kind has no counter"
      :no_match(reference) => "\"{reference}\" doesn't refer to anything from where it stands"
      :ambiguous(reference) => "\"{reference}\" could refer to more than one node"
    }
  }
}

pub data NoTargets {}

NoTargets is Shown {
  fn text(self) -> Text { "a reference needs at least one target" }
}
