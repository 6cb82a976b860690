// Reads the counts back from the herd list and from "Still missing".
import test_tabs { BrowserTab, css }
import ../rules/fixtures { mapped }
import ../steps { books_now, go_to, open_saved }

with test_tabs

// Each row's tag and its cell under "Times missed", as in "101:0 102:1".
fn counts(tab: BrowserTab, screen: Str) -> Text {
  go_to(tab, screen)
  (headers, cells) = (tab.texts(css(".panel thead th")), tab.texts(css(".panel tbody td")))
  tag = headers.find("Tag") else panic("the table has a Tag column")
  count = headers.find("Times missed") else panic("the table has the count")
  cells.chunks(headers.size).map(row => "{row[tag]}:{row[count]}").join(" ")
}

fn with_seven_counts() -> BrowserTab {
  open_saved(
    mapped(
      "Tag, Paddock, Status, Times missed\n101, Bore, Missing, 5\n102, Bore, Missing,\n103, Bore, Missing, 9\n104, Bore, Seen, 2\n105, Bore, Missing, twice\n106, Bore, Missing, 99\n107, Bore, Seen, 2024",
      "Bore: 101",
    )
  )
}

test "both tables sort the count as a number" {
  tab = with_seven_counts()
  for (screen, seen) in [("Herd", "101:0 "), ("Settle", "")] {
    go_to(tab, screen)
    tab.click("Times missed")
    expect counts(tab, screen) == "{seen}107:1 102:2 105:2 104:3 103:10 106:99"
  }

  tab.click("Lists 2")
  expect tab.texts(css(".problems b")) == ["Line 6:", "Line 8:"]
}

test "a search for a tag doesn't find a count" {
  tab = open_saved(mapped("Tag, Times missed\nBore:\n12, 0\n50, 11", "Bore: 7"))
  for screen in ["Herd", "Settle"] {
    go_to(tab, screen)
    tab.type("Search", "12")
    expect counts(tab, screen) == "12:1"
  }
}

test "cattle that are presumed dead can be filtered for and written off, and then show no count" {
  tab = with_seven_counts()
  expect books_now(tab) == "7 0 0 1 6"
  go_to(tab, "Settle")
  tab.click("Filter by Likeliest reason")
  tab.click(css("#absences label", showing: "Presumed dead"))
  tab.press("escape")
  tab.click("Select all rows shown")
  tab.click("Write off…")
  tab.click("Write off")
  expect books_now(tab) == "7 0 3 1 3"
  expect counts(tab, "Herd") == "101:0 102:2 105:2 107:1"
  tab.click("Show the 3 removed")
  expect counts(tab, "Herd") == "103: 104: 106:"
}

test "a match puts the count back to 0, until it's reopened" {
  tab = open_saved(
    mapped(
      "Tag, Paddock, Sex, Born, Markings, Times missed\n101, Bore, cow, 2019, red white face, 4\n102, Bore, steer, 2010, black, 2\n103, Bore, steer, 2010, black, 0",
      "Bore:\n900, cow, 2019, red white face",
    )
  )
  expect counts(tab, "Settle") == "103:1 102:3 101:5"
  tab.click("900 is 101")
  expect counts(tab, "Herd") == "102:3 103:1 900:0"
  go_to(tab, "Settle")
  tab.click("Reopen 900: Was 101")
  expect counts(tab, "Herd") == "101:5 102:3 103:1 900:0"
}

test "the counts carry on, whether the season is started on the page or from the download" {
  is_pasted = each(false, true)
  tab = open_saved(mapped("Bore: 101 102 103", "Bore: 101"))
  expect counts(tab, "Herd") == "101:0 102:1 103:1"
  for (year, muster, wanted) in [
    (2027, "Bore: 101 103", "101:0 102:2 103:0"),
    (2028, "Bore: 101", "101:0 102:3 103:1"),
  ] {
    if is_pasted {
      tab.click("Download herd list")
      file = tab.downloads().last() else panic("the herd list is downloaded")
      go_to(tab, "Lists")
      tab.type("This season's year", "{year}")
      tab.type("Last season's muster", file.text())
    } else {
      tab.click("Start next season…")
      tab.click("Start {year}")
    }

    tab.type("This season's muster", muster)
    expect counts(tab, "Herd") == wanted
  }

  expect books_now(tab) == "3 0 0 1 2"
  expect tab.is_visible("Among the other missing cattle, 1 may have died.")
}
