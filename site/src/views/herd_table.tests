import test_tabs { BrowserTab, css, open_tab }
import ../rules/fixtures { mapped }
import ../steps { books_now, go_to, open_saved, open_with }

with test_tabs

fn open_herd() -> BrowserTab {
  tab = open_with("Bore: 1 2 3\nRidge: 4", "Bore: 1\nCreek: 9")
  tab.type("Sales", "3")
  go_to(tab, "Herd")
  tab
}

test "the herd list keeps the unseen, and shows the removed apart" {
  tab = open_herd()
  expect tab.is_visible("4 head on the books, including any that weren't seen.")
  expect tab.texts(css("#herd .ear-tag")) == ["1", "2", "9", "4"]
  expect tab.texts(css("#herd .status")) == ["Seen", "Missing", "Seen", "Not mustered"]
  tab.click("Show the 1 removed")
  expect tab.texts(css("#herd .ear-tag")) == ["3"] and tab.texts(css("#herd .status")) == ["Sold"]
}

test "the download is the whole herd, whatever the table is showing" {
  tab = open_herd()
  tab.click("Show the 1 removed")
  tab.click("Download herd list")
  [file] = tab.downloads() else panic("one file is downloaded")
  expect file.name == "My station herd 2026.csv"
  expect file.text().lines()[1..] == [
    "1,Bore,,,,Seen,,0",
    "2,Bore,,,,Missing,,1",
    "9,Creek,,,,Seen,Not yet identified,0",
    "4,Ridge,,,,Not mustered,,0",
  ]
}

test "next season starts from this herd, and remembers who was unseen" {
  tab = open_herd()
  tab.click("Start next season…")
  expect tab.has_text(css("dialog"), "There are still 1 to settle.")
  tab.click("Start 2027")
  expect tab.is_visible("The 2026 and 2027 musters compared") and tab.value("Sales") == ""
  expect tab.texts(css(".summary"))[0] == "4 head, 3 paddocks"
  tab.type("This season's muster", "Bore: 1\nCreek: 9\nRidge: 4")
  expect books_now(tab) == "4 0 0 3 1"
  go_to(tab, "Settle")
  expect tab.is_visible("Unseen two musters running")
}

test "a season that can't be started says so, and changes nothing" {
  tab = open_with("Bore: 1 2", "Bore: 1")
  tab.type("This season's year", "2200")
  go_to(tab, "Herd")
  tab.click("Start next season…")
  tab.click("Start 2201")
  expect tab.screen().contains("Next season can't be started from this herd list.")
  expect books_now(tab) == "2 0 0 1 1"
}

test "two tabs that both start next season start it once" {
  first = open_herd()
  second = open_tab("/")
  go_to(second, "Herd")
  for tab in [first, second] { tab.click("Start next season…") }
  for tab in [first, second] { tab.click("Start 2027") }
  expect second.is_visible("The 2026 and 2027 musters compared")
  expect books_now(second) == "4 0 0 0 0 4"
}

fn with_101_moved_to(destination: Str) -> BrowserTab {
  open_saved(
    mapped("Bore: 101 102", "Tag, Paddock, Moved to\n101, Bore, {destination}\n102, Bore,")
  )
}

fn downloaded_herd(tab: BrowserTab) -> Text {
  go_to(tab, "Herd")
  tab.click("Download herd list")
  tab.downloads()[0].text().lines()[1..].join(" / ")
}

fn has_no_fence_to_inspect(tab: BrowserTab) -> Bool {
  go_to(tab, "Fences")
  tab.is_visible("No unexplained move crosses a fence on the map.")
    and tab.count(css("#far-strays, #back-again")) == 0
}

test "an animal that was moved on from the yards starts next season where it went" {
  tab = with_101_moved_to("Creek")
  expect tab.texts(css(".caption")) == ["2 seen", "not mustered", "not mustered"]
  expect has_no_fence_to_inspect(tab)
  expect downloaded_herd(tab) == "102,Bore,,,,Seen,,0 / 101,Creek,,,,Seen,Mustered in Bore,0"
  expect tab.texts(css("#herd tbody td")).filter(cell => not cell.is_empty())
    == ["102", "Bore", "Seen", "0", "101", "Creek", "Seen", "0", "Mustered in Bore"]
  go_to(tab, "Lists")
  expect tab.count(css(".problems")) == 0
  go_to(tab, "Herd")
  tab.click("Start next season…")
  tab.click("Start 2027")
  tab.type("This season's muster", "Bore: 102\nCreek: 101")
  expect books_now(tab) == "2 0 0 2 0" and has_no_fence_to_inspect(tab)
}

test "an animal that was moved to somewhere unknown stays where it was found, and is reported" {
  tab = with_101_moved_to("Truck")
  expect downloaded_herd(tab) == "101,Bore,,,,Seen,,0 / 102,Bore,,,,Seen,,0"
  tab.click("Lists 1")
  expect tab.texts(css(".problems b")) == ["Line 2:"]
}

test "the herd list says where else an unseen animal may be, and next season remembers it" {
  tab = open_saved(mapped("Bore: 101 102 103 104 105", "Bore: 101 102", others: [
    (:mob_moves, "5/3/26, Bore, Creek, 2"),
  ]))
  expect books_now(tab) == "5 0 0 2 1 2"
  expect downloaded_herd(tab).ends_with(
    "105,Bore,,,,Missing,May be in Creek,1 / 103,Creek,,,,Not mustered,Transferred from Bore. May be in Bore,0 / 104,Creek,,,,Not mustered,Transferred from Bore. May be in Bore,0"
  )
  expect tab.is_visible("May be in Creek")
  tab.click("Start next season…")
  tab.click("Start 2027")
  expect tab.value("Mob moves") == ""
  tab.type("This season's muster", "Bore: 101 102 103\nCreek: 104 105")
  expect books_now(tab) == "5 0 0 5 0" and has_no_fence_to_inspect(tab)
}
