import numbering { FrozenError, NoTargets, OutlineError, ReferenceError, SchemeError }

test "a scheme's failures print as sentences" {
  expect "{SchemeError.repeated_kind("item")}"
    == `the kind "item" is listed twice, but a node has only one label`
  expect "{SchemeError.unnumbered_scope("list")}"
    == `a counter restarts in "list", which needs a counter so that references can name it`
  expect "{SchemeError.ambiguous_name("this")}"
    == `references that use the name "this" could be misread`
  expect "{SchemeError.blank_document}"
    == "the document's name is blank, but references have to print it"
  expect "{SchemeError.blank_kind}" == "a numbered kind is blank, but references have to print it"
  expect "{SchemeError.blank_plural("item")}"
    == `the plural of "item" is blank, but references have to print it`
  expect "{SchemeError.unnumbered_plural("list")}"
    == `"list" is given a plural, but isn't a numbered kind`
  expect "{SchemeError.shared_plural("note", "notes")}"
    == `the plural of "note" would also name the kind "notes"`
}

test "a document's failures name the nodes at fault" {
  expect "{OutlineError.repeated_id("a")}" == `two nodes have the id "a"`
  expect "{OutlineError.unknown_kind("a", "claus")}"
    == `"a" has the kind "claus", which the scheme doesn't list`
  expect "{FrozenError.missing("a")}" == `"a" has a frozen label, but no numbered node has that id`
  expect "{FrozenError.unreadable("a", "04")}"
    == `"a" can't have the frozen label 04 where it stands`
  expect "{FrozenError.moved("a", "b")}"
    == `the frozen label of "a" doesn't fit the label of "b" around it`
  expect "{FrozenError.disagree("a", "b", "c")}"
    == `the frozen labels of "a" and "b" disagree about that of "c"`
  expect "{FrozenError.out_of_order("a", "b")}"
    == `the frozen labels of "a" and "b" would put numbers out of order`
}

test "a reference's failures quote it" {
  expect "{ReferenceError.unknown_id("a")}" == `no node has the id "a"`
  expect "{ReferenceError.unnumbered("a")}" == `"a" can't be cited, since its kind has no counter`
  expect "{ReferenceError.no_match("clause 9")}"
    == `"clause 9" doesn't refer to anything from where it stands`
  expect "{ReferenceError.ambiguous("clause 1(a)")}"
    == `"clause 1(a)" could refer to more than one node`
}

expect "{NoTargets {}}" == "a reference needs at least one target"
