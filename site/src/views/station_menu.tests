import json
import test_tabs { BrowserTab, css, open_tab }
import ../rules/changes { Change }
import ../rules/example { mulga_downs }
import ../rules/layout { Square }
import ../steps { books_now, go_to, open_with }

with test_tabs

fn choose(tab: BrowserTab, item: Str) {
  tab.click("Station menu")
  tab.click(item)
}

test "the manager's own station is only replaced after a yes" {
  tab = open_with("Bore: 1 2", "Bore: 1")
  choose(tab, "New station")
  tab.click("Cancel")
  expect books_now(tab) == "2 0 0 1 1"
  choose(tab, "Show the example")
  tab.click("Replace")
  expect books_now(tab) == "370 47 31 319 33 34"
}

test "a backup brings back the lists and the decisions, and another file changes nothing" {
  tab = open_with("Bore: 1 2", "Bore: 1 9")
  go_to(tab, "Settle")
  tab.click("9 is a neighbour's")
  choose(tab, "Save a backup")
  tab.add_file("backup.json", "application/json", tab.downloads()[0].text().bytes)
  tab.add_file("other.json", "application/json", `{"name": "Wirra"}`.bytes)
  choose(tab, "New station")
  tab.click("Replace")
  choose(tab, "Open a backup…")
  tab.drop_files("Choose the file", ["other.json"])
  expect tab.is_visible("That isn't a backup from this page.")
  tab.drop_files("Choose the file", ["backup.json"])
  expect tab.count(css("dialog")) == 0
  expect books_now(tab) == "2 1 1 1 1"
}

test "a name that's given to the example isn't thrown away without a question" {
  tab = open_tab("/")
  go_to(tab, "Lists")
  tab.type("Station", "Wirra")
  tab.click("Use my own lists")
  expect tab.is_visible("Replace Wirra?")
}

test "only the example as it came is replaced without a question" {
  set_time_limit(120s)
  edits: List<Change> = [
    :rename("Wirra"),
    :set_year(2030),
    :set_list(:sales, "1"),
    :set_mustered("Bore", false),
    :paint(Square { column: 0, row: 0 }, Square { column: 3, row: 3 }, "Dam"),
    :set_width(50),
    :rule_on(["Y903"], :still_here),
  ]

  tab = open_tab("/")
  for change in edits {
    var saved = copy mulga_downs
    changes.apply(edit saved, change)
    tab.store(:local, "station", json.encode(saved))
    for item in ["New station", "Show the example"] {
      choose(tab, item)
      tab.click("Cancel")
      expect tab.stored(:local, "station") == json.encode(saved)
    }
  }
}
