// Steps and questions that the page tests share.
import test_tabs { BrowserTab, css }

// Opening, additions, removals, seen, missing, and any that weren't mustered.
pub fn books(tab: BrowserTab) -> Text { tab.texts(css(".term strong")).join(" ") }
