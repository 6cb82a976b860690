// Steps and questions that the page tests share.
import json
import test_tabs { BrowserTab, css, in_row, open_tab }
import ./map/geometry
import ./rules/station { Station }

// Opening, additions, removals, seen, missing, and any that weren't mustered.
pub fn books(tab: BrowserTab) -> Text { tab.texts(css(".term strong")).join(" ") }

pub fn go_to(tab: BrowserTab, screen: Str) { tab.click(css("[role=tab]", showing: screen)) }

// Opens a station of its own for 2026, with these two musters, and stays on the lists.
pub fn open_with(last: Str, this: Str) -> BrowserTab {
  tab = open_tab("/")
  tab.click("Use my own lists")
  tab.type("This season's year", "2026")
  tab.type("Last season's muster", last)
  tab.type("This season's muster", this)
  tab
}

// Opens the overview of a station that was saved before.
pub fn open_saved(saved: Station) -> BrowserTab {
  tab = open_tab("/")
  tab.store(:local, "station", json.encode(saved))
  tab.reload()
  tab
}

// The tags from `first` to `last`, with spaces between them.
pub fn tags(first: Int, last: Int) -> Text {
  List.filled_by(last - first + 1, at => "{first + at}").join(" ")
}

pub fn books_now(tab: BrowserTab) -> Text {
  go_to(tab, "Overview")
  books(tab)
}

// Writes off the missing animal whose row has this cell, and stays on Settle.
pub fn write_off(tab: BrowserTab, cell: Str) {
  go_to(tab, "Settle")
  tab.click(in_row(cell, css("input[type=checkbox]")))
  tab.click("Write off…")
  tab.click("Write off")
}

pub const pad = "Sketch of the station"

// Points at the middle of a square on the Map screen.
pub fn point_at(tab: BrowserTab, column: Int, row: Int) {
  at = geometry.at(F64(column) + 0.5, F64(row) + 0.5)
  scale = tab.bounding_box(pad).width / geometry.width
  tab.point_at(pad, at.x * scale, at.y * scale)
}

pub fn drag(tab: BrowserTab, from: (Int, Int), to: (Int, Int)) {
  point_at(tab, from.0, from.1)
  tab.pointer_down()
  point_at(tab, to.0, to.1)
  tab.pointer_up()
}
