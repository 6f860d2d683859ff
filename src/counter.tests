test "each form joins a number to its stem" {
  number = Number { whole: 3, suffix: [1] }
  counters = Form.all.filter(form => form != :plain).map(form => Counter { kinds: ["x"], form })
  expect counters.map(counter => counter.label("2", number)).join(" ") == "2.3A 2-3A 2(3A)"
  expect counters.map(counter => counter.label(none, number)).join(" ") == "3A 3A (3A)"
}
