import test_tabs { BrowserTab, css }
import ../rules/fixtures { mapped }
import ../steps { books_now, go_to, open_saved, write_off }

with test_tabs

fn with_a_write_off_undone() -> BrowserTab {
  tab = open_saved(mapped("Bore: 101 102 103", "Bore: 101"))
  write_off(tab, "103")
  tab.click("Undo")
  expect books_now(tab) == "3 0 0 1 2" and tab.count(css(".alert")) == 0
  tab
}

fn still_missing(tab: BrowserTab) -> List<Text> {
  go_to(tab, "Settle")
  tab.texts(css("#absences .ear-tag"))
}

test "Redo brings back a write-off, with no question" {
  tab = with_a_write_off_undone()
  tab.click("Redo")
  expect tab.count(css("dialog")) == 0 and books_now(tab) == "3 0 1 1 1"
  expect still_missing(tab) == ["102"]
}

test "a change after Undo leaves nothing to redo" {
  tab = with_a_write_off_undone()
  go_to(tab, "Lists")
  tab.type("Sales", "102")
  expect tab.is_disabled("Redo") and still_missing(tab) == ["103"]
}
