import numbering { Numbering }
import ./samples { contract, listed, manual, rows, terms_scheme }

// The frozen labels are written as "id=label id=label".
fn labels(pairs: Str) -> Map<Text, Text> {
  var by_id = Map<Text, Text>()
  for pair in pairs.words() {
    (id, label) = pair.cut('=')
    by_id[id] = label else panic("a pair needs a label")
  }

  by_id
}

fn amended(outline: Str, frozen: Str) -> Text {
  listed(Numbering.of_rows(contract(), rows(outline), labels(frozen)))
}

const four_clauses = "clause a\nclause b\nclause c\nclause d"
const nested = "clause new\nclause a\n subclause b\n  paragraph c\n  paragraph d\n  paragraph e"

test "new nodes fit between frozen ones" {
  expect amended(four_clauses, "a=4 d=5") == "4 4A 4B 5"
  expect amended(four_clauses, "a=4 d=6") == "4 5 5A 6"
  expect amended(four_clauses, "a=4 c=4A") == "4 4ZA 4A 5"
  expect amended(four_clauses, "a=4A c=4B") == "4A 4AA 4B 5"
  expect amended(four_clauses, "a=4 d=4A") == "4 4ZA 4ZB 4A"
  expect amended(four_clauses, "a=4A d=4B") == "4A 4AA 4AB 4B"
  expect amended(four_clauses, "c=1") == "0A 0B 1 2"
  expect amended(four_clauses, "c=100") == "1 2 100 101"
  expect amended("Part a\nPart b\nPart c", "a=IV c=V") == "IV IVa V"
}

test "freezing a label freezes the labels that it's built on" {
  expect amended(nested, "c=1(2)(a) e=1(2)(b)") == "0A 1 1(2) 1(2)(a) 1(2)(aA) 1(2)(b)"
  outline = rows("chapter new\nchapter a\n figure b\n section c\n  section d")
  expect listed(Numbering.of_rows(manual(), outline, labels("b=1-3 d=1.2A.7")))
    == "0A 1 1-3 1.2A 1.2A.7"
}

test "freezing a label doesn't freeze a scope that it doesn't name" {
  outline = rows("""
    Schedule added
    Schedule prices
      clause inserted
      clause rates
        paragraph day
    """)
  numbers = Numbering.of_rows(contract(), outline, labels("day=1(a)"))
  expect numbers.label("added") == "1" and numbers.label("inserted") == "0A"
  expect numbers.cite("day") == "clause 1(a) of Schedule 2"
}

test "freezing keeps labels, and not what a wording means" {
  scheme = contract(document: "this document")
  published = Numbering.of_rows(scheme, rows("clause pay\nSchedule prices"))
  expect published.cite("pay", from: "prices") == "clause 1"

  outline = rows("clause pay\nSchedule prices\n clause rates")
  numbers = Numbering.of_rows(scheme, outline, published.labels())
  expect numbers.resolve("clause 1", from: "prices") == "rates"
  expect numbers.cite("pay", from: "prices") == "clause 1 of this document"
}

test "a frozen (ba) is the 53rd letter, and not an insertion after (b)" {
  outline = "clause pay\n" + paragraphs("a b c d e", 1)
  expect amended(outline, "a=1(a) b=1(b) d=1(ba)") == "1 1(a) 1(b) 1(c) 1(ba) 1(bb)"
}

test "frozen labels that are out of order are refused" {
  expect amended(four_clauses, "a=5 d=4") fails :out_of_order("a", "d")
  expect amended(four_clauses, "b=4 c=4") fails :out_of_order("b", "c")
  expect amended(four_clauses, "a=4A b=4ZA") fails :out_of_order("a", "b")
  expect amended(nested, "new=2 d=1(1)(a)") fails :out_of_order("new", "d")
}

test "labels that are out of order are named in reading order, even if one node is in the other" {
  outline = "clause outer\n clause inner\n subclause last"
  expect amended(outline, "inner=1 last=2(1)") fails :out_of_order("inner", "last")
}

test "order is by number and within a scope, and not by spelling" {
  expect amended("clause a\nclause b\nPart c\nPart d", "a=9 b=10 c=V d=IX") == "9 10 V IX"
  expect amended("clause a\nSchedule s\n clause b\nclause c", "a=4 b=4 c=5") == "4 1 4 5"
}

test "a frozen node can't move to where its label would be wrong" {
  expect amended(nested, "a=5 c=4(1)(a)") fails :moved("c", "a")
  expect amended(nested, "c=4(1)(a) d=4(2)(b)") fails :disagree("c", "d", "b")
  expect amended(nested, "c=4(a)") fails :unreadable("c", "4(a)")
  expect amended(nested, "a=4(1)") fails :unreadable("a", "4(1)")
}

fn edition(outline: Str, frozen: Map<Text, Text> = Map()) -> Numbering {
  Numbering.of_rows(terms_scheme(), rows(outline), frozen)
}

// The main text and Schedule 1 each have a 1(1)(a), and then paragraphs with these ids.
fn with_paragraphs(main_text: Str, schedule: Str) -> Text {
  "clause pay\n subclause due\n  paragraph salary\n{paragraphs(main_text, 2)}"
    + "Schedule prices\n clause rates\n  subclause hourly\n   paragraph day\n{paragraphs(schedule, 3)}"
}

fn paragraphs(ids: Str, depth: Int) -> Text {
  ids.words().map(id => "{" ".repeat(depth)}paragraph {id}\n").join("")
}

test "a frozen node may move to where its label still fits, which frees its old number" {
  published = edition(with_paragraphs("expenses", "")).labels()
  numbers = edition(with_paragraphs("bonus", "expenses"), published)
  expect numbers.label("expenses") == "1(1)(b)" and numbers.label("bonus") == "1(1)(b)"
  expect numbers.resolve("clause 1(1)(b)") == "bonus"

  expect amended("clause a\nclause new\nSchedule s\n clause b", "a=1 b=2 s=1") == "1 2 1 2"
}

test "a frozen node may change its kind, if its label still fits" {
  expect amended("clause a\nclause new\nSchedule b", "a=1 b=2") == "1 2 2"
  expect amended("clause a\nPart b", "a=1 b=2") fails :unreadable("b", "2")
}

test "nodes that aren't frozen are renumbered to suit one that has moved" {
  outline = "clause a\nclause b\nclause c\nclause d\nclause e\n subclause f\n  paragraph moved"
  expect amended(outline, "moved=4(2)(b)") == "1 2 3 3A 4 4(2) 4(2)(b)"
}

test "a placeholder with the old id keeps a moved node's number from being reused" {
  published = edition(with_paragraphs("expenses", "")).labels()
  numbers = edition(with_paragraphs("expenses bonus", "moved"), published)
  expect numbers.label("expenses") == "1(1)(b)" and numbers.label("bonus") == "1(1)(c)"
  expect numbers.cite("moved") == "clause 1(1)(b) of Schedule 1"
}

test "when labels disagree about a scope that isn't frozen itself, both are named" {
  outline = "clause merged\n subclause a\n subclause b\n subclause stray"
  expect amended(outline, "a=1(1) b=1(2) stray=7(3)") fails :disagree("b", "stray", "merged")
}

test "a frozen label has to be in its counter's style" {
  label = each("", "0", "04", "iv", "4a", "4Z", "4.", "é4", "9223372036854775808")
  expect amended(four_clauses, "a={label}") fails :unreadable("a", _)
}

test "a frozen label isn't dropped silently when its node is gone" {
  expect amended("clause a\ntext b", "a=1 b=2") fails :missing("b")
  expect amended("clause a", "a=1 b=2") fails :missing("b")
}

test "a frozen label may be as long as it likes" {
  label = "4" + each("Z", "A", "Y").repeat(5000) + "B"
  numbers = Numbering.of_rows(contract(), rows(nested), labels("e={label}(2)(b)"))
  expect numbers.label("a") == label and numbers.label("d") == "{label}(2)(aA)"
}
