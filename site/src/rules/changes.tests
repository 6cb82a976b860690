fn with_a_write_off() -> Station {
  var saved = Station { name: "Wirra", year: 2026 }
  apply(edit saved, :rule_on(["1"], :write_off))
  saved
}

test "a backup brings its decisions, and a fresh start has none" {
  var saved = Station { name: "Test", year: 2030 }
  apply(edit saved, :restore(with_a_write_off()))
  expect saved == with_a_write_off()
  apply(edit saved, :start(with_a_write_off()))
  expect saved == Station { name: "Wirra", year: 2026 }
}

test "changing a list makes the example the manager's own, and keeps his decisions" {
  var saved = Station { ..with_a_write_off(), is_example: true }
  apply(edit saved, :set_list(:sales, "2"))
  expect saved.list(:sales) == "2" and not saved.is_example
  expect saved.decisions == with_a_write_off().decisions
}
