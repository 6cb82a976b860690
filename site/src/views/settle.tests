import test_tabs { BrowserTab, css, in_row, open_tab }
import ../steps { books_now, go_to, open_with }

with test_tabs

fn tick(tab: BrowserTab, tag: Str) { tab.click(in_row(tag, css("input[type=checkbox]"))) }

test "a write-off needs a tick and a yes, and can be reopened" {
  tab = open_with("Bore: 11 12 13\nRidge: 14", "Bore: 11")
  go_to(tab, "Settle")
  expect tab.texts(css("#absences .ear-tag")) == ["12", "13"]
  expect tab.is_disabled("Write off…")
  tick(tab, "13")
  tab.click("Write off…")
  expect tab.is_visible("Write off 1 head?")
  tab.click("Cancel")
  expect tab.texts(css("#absences .ear-tag")) == ["12", "13"]
  tab.click("Write off…")
  tab.click("Write off")
  expect tab.texts(css("#absences .ear-tag")) == ["12"]
  expect books_now(tab) == "4 0 1 1 1 1"
  go_to(tab, "Settle")
  tab.click("Reopen 13: Written off")
  expect books_now(tab) == "4 0 0 1 2 1"
}

test "a likely retag is warned of, and can't be written off once it's matched" {
  tab = open_with("11, Bore, cow, 2020, roan, bob tail", "99, Bore, cow, 2020, roan, bob tail")
  go_to(tab, "Settle")
  tab.click(css("#absences tbody input"))
  tab.click("Write off…")
  expect tab.has_text(css("dialog"), "1 of them may have been seen under a new tag.")
  tab.click("Cancel")
  tab.click("99 is 11")
  expect tab.is_disabled("Write off…")
  tab.click("Reopen 99: Was 11")
  expect books_now(tab) == "1 1 0 1 1"
}

test "cattle that were seen and recorded as gone are settled one by one, or all at once" {
  tab = open_with("Bore: 1 2 3 4", "Bore: 1 2 3 4")
  tab.type("Sales", "1 2 3")
  tab.type("Known deaths", "4")
  expect books_now(tab) == "4 0 0 4 0"
  tab.click("Settle 4")
  tab.click("1: Still here")
  tab.click("All 2 were sold after the muster")
  expect tab.is_visible("Settle 1")
  tab.click("4: Died after the muster")
  expect tab.texts(css(".outcome")) == [
    "Still here, whatever the record says",
    "Sold after the muster",
    "Sold after the muster",
    "Died after the muster",
  ]
  expect books_now(tab) == "4 0 3 1 0"
}

test "a yes writes nothing off if another tab has changed the station since the question" {
  first = open_with("Bore: 11 12", "Bore: 11")
  go_to(first, "Settle")
  tick(first, "12")
  first.click("Write off…")
  second = open_tab("/")
  go_to(second, "Herd")
  second.click("Start next season…")
  second.click("Start 2027")
  first.click("Write off")
  expect books_now(second) == "2 0 0 0 0 2"
  expect first.is_visible("The station was changed in another tab, so nothing was written off.")
}
