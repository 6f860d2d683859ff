// Schemes and helpers that the other tests share.

import numbering { Counter, Numbering, Row, Scheme }

pub fn contract(document: Str = "this Agreement") -> Scheme {
  counters = [
    Counter { kinds: ["Part"], style: :upper_roman },
    Counter { kinds: ["Schedule"] },
    Counter { kinds: ["clause"], restarts_in: ["Schedule"] },
    Counter { kinds: ["subclause"], form: :bracketed, restarts_in: ["clause"] },
    Counter {
      kinds: ["paragraph"],
      style: :lower_letters,
      form: :bracketed,
      restarts_in: ["clause", "subclause"],
    },
    Counter {
      kinds: ["condition"],
      style: :lower_letters,
      form: :bracketed,
      restarts_in: ["clause"],
    },
  ]

  Scheme(counters, unnumbered: ["text"], document: document)
}

pub fn manual() -> Scheme {
  counters = [
    Counter { kinds: ["chapter"] },
    Counter { kinds: ["appendix"] },
    Counter { kinds: ["section"], form: :dotted, restarts_in: ["chapter", "appendix", "section"] },
    Counter { kinds: ["theorem", "lemma"], form: :dotted, restarts_in: ["chapter"] },
    Counter { kinds: ["figure"], form: :dashed, restarts_in: ["chapter", "appendix"] },
    Counter { kinds: ["note"], restarts_in: ["chapter"] },
    Counter { kinds: ["step"], form: :bracketed, restarts_in: ["section", "step"] },
  ]

  Scheme(counters, unnumbered: ["text"])
}

// Each line is a node's kind and its id, indented to its depth.
pub fn rows(outline: Str) -> List<Row> {
  outline.lines().map(line => {
    (kind, id) = line.trim().cut(' ')
    Row { id: id else panic("a line needs an id"), kind, depth: line.size - line.trim_start().size }
  })
}

pub fn listed(numbers: Numbering) -> Text { numbers.labels().values().join(" ") }

pub fn sample_contract() -> Numbering {
  Numbering.of_rows(
    contract(),
    rows("""
      text preamble
      Part general
        clause terms
          paragraph goods
          paragraph services
          condition consent
        clause payment
          subclause due
            paragraph invoice
          subclause late
            paragraph interest
              text sentence
            paragraph costs
        clause notice
      Schedule prices
        clause rates
          subclause hourly
        clause discounts
      Schedule blank
      """),
  )
}

pub fn sample_manual() -> Numbering {
  Numbering.of_rows(
    manual(),
    rows("""
      chapter setup
        figure box
        section tools
          note torque
          lemma fit
          theorem hold
          step unpack
            step cut
            step lift
          step check
          section spares
      chapter care
        section oil
          figure can
          note grade
      appendix tables
        figure sizes
      """),
  )
}

// Clauses run on through Parts, and both start again in a Schedule.
pub fn contract_in_parts() -> Numbering {
  scheme = Scheme([
    Counter { kinds: ["Schedule"] },
    Counter { kinds: ["Part"], style: :upper_roman, restarts_in: ["Schedule"] },
    Counter { kinds: ["clause"], restarts_in: ["Schedule"] },
    Counter { kinds: ["subclause"], form: :bracketed, restarts_in: ["clause"] },
    Counter {
      kinds: ["paragraph"],
      style: :lower_letters,
      form: :bracketed,
      restarts_in: ["subclause"],
    },
  ])

  Numbering.of_rows(scheme, rows("""
    Part general
      clause terms
      clause notice
    Part money
      clause payment
        subclause due
          paragraph invoice
    Schedule prices
      Part labor
        clause rates
      Part goods
        clause discounts
    """))
}

// Chapter 1 and appendix 1 both have sections 1.1, 1.1.1 and 1.1.1.1.
pub fn manual_with_deep_sections() -> Numbering {
  Numbering.of_rows(
    manual(),
    rows("""
      chapter setup
        section tools
          section spares
            section fuses
      chapter care
      appendix tables
        section sizes
          section bolts
            section threads
        section weights
      """),
  )
}

// The appendix is inside chapter 1, and both have sections 1.1 and 1.1.1.
pub fn manual_with_inner_appendix() -> Numbering {
  Numbering.of_rows(
    manual(),
    rows("""
      chapter setup
        section tools
          section spares
        appendix tables
          section sizes
            step measure
            section bolts
              step tighten
      """),
  )
}

// Chapter 1 and appendix 1 both have a section 1.1, but only the chapter's has steps.
pub fn manual_with_steps() -> Numbering {
  Numbering.of_rows(
    manual(),
    rows("""
      chapter setup
        section tools
          step unpack
          step check
        section spares
        section fuses
      appendix tables
        section sizes
      """),
  )
}

pub fn terms_scheme() -> Scheme {
  counters = [
    Counter { kinds: ["Schedule"] },
    Counter { kinds: ["clause"], restarts_in: ["Schedule"] },
    Counter { kinds: ["subclause"], form: :bracketed, restarts_in: ["clause"] },
    Counter {
      kinds: ["paragraph"],
      style: :lower_letters,
      form: :bracketed,
      restarts_in: ["subclause"],
    },
  ]

  Scheme(counters, unnumbered: ["text"], document: "these Terms and Conditions")
}

// The main text's ids are its labels.
pub fn terms_rows() -> List<Row> {
  rows("""
    text preamble
    clause 1
    clause 2
    clause 3
    clause 4
      subclause 4(1)
      subclause 4(2)
        paragraph 4(2)(a)
        paragraph 4(2)(b)
        paragraph 4(2)(c)
        paragraph 4(2)(d)
    clause 5
    clause 6
    clause 7
    clause 8
    clause 9
    Schedule S1
      clause S1.1
      clause S1.2
      clause S1.3
    Schedule S2
    """)
}

pub fn terms() -> Numbering { Numbering.of_rows(terms_scheme(), terms_rows()) }

// Theorems and Lemmas share a counter.
pub fn theorems_and_lemmas() -> Numbering {
  Numbering.of_rows(
    Scheme([Counter { kinds: ["Theorem", "Lemma"] }]),
    rows("""
      Theorem 1
      Lemma 2
      Theorem 3
      Lemma 4
      Theorem 5
      """),
  )
}

// Chapter 1 and appendix 1 both have a section 1.1, and the scheme gives the plural "appendices".
pub fn manual_with_two_appendices() -> Numbering {
  counters = [
    Counter { kinds: ["chapter"] },
    Counter { kinds: ["appendix"] },
    Counter { kinds: ["section"], form: :dotted, restarts_in: ["chapter", "appendix"] },
  ]

  scheme = Scheme(counters, plurals: Map.of_pairs([("appendix", "appendices")]))
  Numbering.of_rows(scheme, rows("""
    chapter setup
      section tools
      section spares
      section fuses
    appendix tables
      section sizes
    appendix index
    """))
}

// Its kinds begin with a letter from a to z, or with something else.
pub fn manual_with_symbols() -> Numbering {
  kinds: List<Text> = ["appendix", "sub-rule", "§", "étape"]
  two_of_each(kinds, plurals: Map.of_pairs([("appendix", "appendices")]))
}

// Two kinds differ only in their capital, and there's a part 4 but no Part 4.
pub fn parts_of_two_sorts() -> Numbering {
  scheme = Scheme([Counter { kinds: ["Part"] }, Counter { kinds: ["part"] }])
  Numbering.of_rows(scheme, rows("""
    Part P1
      part p1
      part p2
    Part P2
      part p3
    Part P3
    part p4
    """))
}

// Its Parts are 1 and 2, and the parts of its first question 1 to 3. If it's lettered, they're A
// and B, and (a) to (c).
pub fn exam(is_lettered: Bool = false) -> Numbering {
  scheme = Scheme([
    Counter { kinds: ["Part"], style: if is_lettered { :upper_letters } else { :arabic } },
    Counter { kinds: ["question"] },
    Counter {
      kinds: ["part"],
      style: if is_lettered { :lower_letters } else { :arabic },
      form: if is_lettered { :bracketed } else { :plain },
      restarts_in: ["question"],
    },
  ])

  Numbering.of_rows(scheme, rows("""
    Part P1
      question q1
        part p1
        part p2
        part p3
    Part P2
      question q2
    """))
}

// Two nodes of each kind, whose ids are their kinds and numbers.
pub fn two_of_each(
  kinds: [Text],
  document: Str = "this document",
  plurals: Map<Text, Text> = Map(),
) -> Numbering {
  scheme = Scheme(kinds.map(kind => Counter { kinds: [kind] }), [], document, plurals)
  pairs = kinds.flat_map(kind => [1, 2].map(n => Row { id: "{kind}#{n}", kind, depth: 0 }))
  Numbering.of_rows(scheme, pairs)
}
