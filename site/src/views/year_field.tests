import test_tabs { BrowserTab, css, in_row }
import ../steps { books_now, go_to, open_with }

with test_tabs

const field = "This season's year"

fn type_year(tab: BrowserTab, year: Str) {
  go_to(tab, "Lists")
  tab.type(field, year)
  tab.press("enter")
}

fn with_a_tick_and_a_write_off() -> BrowserTab {
  tab = open_with("Bore: 11 12 13\nCreek: 14", "Bore: 11 12")
  tab.click("Creek")
  go_to(tab, "Settle")
  tab.click(in_row("13", css("input[type=checkbox]")))
  tab.click("Write off…")
  tab.click("Write off")
  expect books_now(tab) == "4 0 1 2 1"
  tab
}

test "a new year asks whether to keep the ticks and decisions, and one Undo takes it back" {
  (answer, year, books) = each(
    ("Keep them", "2027", "4 0 1 2 1"),
    ("Cancel", "2026", "4 0 1 2 1"),
    ("Clear them", "2027", "4 0 0 2 1 1"),
  )

  tab = with_a_tick_and_a_write_off()
  type_year(tab, "2027")
  expect tab.is_visible("Change the year to 2027?")
  tab.click(answer)
  expect tab.value(field) == year and books_now(tab) == books
  if answer == "Cancel" { return }
  tab.click("Undo")
  expect tab.is_visible("The 2025 and 2026 musters compared") and books_now(tab) == "4 0 1 2 1"
}

test "with nothing to clear, the year just changes" {
  tab = open_with("Bore: 11 12", "Bore: 11")
  type_year(tab, "2027")
  expect tab.count(css("dialog")) == 0 and tab.is_visible("The 2026 and 2027 musters compared")
}
