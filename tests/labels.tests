import numbering { Numbering }
import ./samples { contract, listed, manual, rows }

test "clauses run on through Parts, and restart in a Schedule" {
  numbers = Numbering.of_rows(
    contract(),
    rows("""
      Part general
        clause terms
          paragraph goods
        clause payment
          subclause due
          subclause late
            text lead_in
              paragraph interest
            paragraph costs
      Part ending
        clause notice
      Schedule prices
        clause rates
      clause signatures
      """),
  )

  expect listed(numbers) == "I 1 1(a) 2 2(1) 2(2) 2(2)(a) 2(2)(b) II 3 1 1 4"
  expect numbers.label("costs") == "2(2)(b)" and numbers.short_label("costs") == "(b)"
  expect numbers.label(each("lead_in", "no_such_node")) is none
}

test "a manual's series are interleaved" {
  numbers = Numbering.of_rows(
    manual(),
    rows("""
      chapter one
        figure map
        note first
      chapter two
        section outer
          lemma small
          section inner
            figure plot
            theorem big
        section last
          figure chart
          note second
      """),
  )

  expect listed(numbers) == "1 1-1 1 2 2.1 2.1 2.1.1 2-1 2.2 2.2 2-2 1"
  expect numbers.short_label("inner") == "2.1.1"
}

expect listed(Numbering.of_rows(contract(), [])) == ""
