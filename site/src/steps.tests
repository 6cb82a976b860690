// Steps and questions that the page tests share.
import test_tabs { BrowserTab, css, open_tab }

// Opening, additions, removals, seen, missing, and any that weren't mustered.
pub fn books(tab: BrowserTab) -> Text { tab.texts(css(".term strong")).join(" ") }

pub fn go_to(tab: BrowserTab, screen: Str) { tab.click(css("[role=tab]", showing: screen)) }

// Opens a station of its own for 2026, with these two musters, and stays on the lists.
pub fn open_with(last: Str, this: Str) -> BrowserTab {
  tab = open_tab("/")
  tab.click("Use my own lists")
  tab.type("This season's year", "2026")
  tab.type("Last season's muster", last)
  tab.type("This season's muster", this)
  tab
}

pub fn books_now(tab: BrowserTab) -> Text {
  go_to(tab, "Overview")
  books(tab)
}
