import test_tabs { css, open_tab }
import ../rules/fixtures { mapped }
import ../steps { books, books_now, go_to, open_saved, open_with }

with test_tabs

test "pasted lists are counted, and are still there after a reload" {
  tab = open_with("Bore: 1 2 3 4 5\nRidge: 6", "Bore: 1 2 9")
  tab.type("Station", "Wirra")
  tab.type("Sales", "3")
  tab.type("Known deaths", "4")
  tab.type("Purchases", "7, Bore")
  expect tab.texts(css(".summary")) == [
    "6 head, 2 paddocks", "3 head, 1 paddock", "1 head", "1 head", "Nothing listed",
    "1 head, 1 paddock", "Nothing listed",
  ]

  tab.reload()
  expect tab.texts(css("h1")) == ["Wirra"]
  expect books(tab) == "6 2 2 3 2 1"
}

test "ticking a paddock as mustered makes its unseen cattle missing" {
  tab = open_with("Bore: 1 2\nRidge: 3 4 5", "Bore: 1")
  expect tab.is_checked("Bore") and not tab.is_checked("Ridge")
  tab.click("Ridge")
  expect books_now(tab) == "5 0 0 1 4"
  go_to(tab, "Lists")
  tab.click("Bore")
  expect books_now(tab) == "5 0 0 1 3 1"
}

test "a row that's marked as missing or not mustered is no sighting" {
  tab = open_with(
    "Bore: 101 102\nCreek: 103 104",
    "Tag, Paddock, Status\n101, Bore, Seen\n102, Bore, Missing\n103, Creek, Not mustered\n105, Bore, Missing",
  )

  expect tab.is_checked("Bore") and not tab.is_checked("Creek")
  expect tab.texts(css(".summary"))[1] == "1 head, 1 paddock" and tab.count(css(".problems")) == 0
  expect books_now(tab) == "4 0 0 1 1 2"
  go_to(tab, "Herd")
  expect tab.texts(css("#herd .ear-tag")) == ["101", "102", "103", "104"]
}

test "a line that can't be read is named, and counted on the tab" {
  tab = open_with("1\nBore: 2 2", "")
  expect tab.texts(css(".problems li")) == [
    "Line 1: This has no paddock. Put a line such as “Bore:” above it. It was left out.",
    "Line 2: 2 is listed twice. It's counted once, in Bore.",
  ]
  expect tab.is_visible("Lists 2")
}

test "a list can be opened from a file, but not from a workbook" {
  tab = open_with("Bore: 1", "")
  tab.add_file("muster.csv", "text/csv", "Tag,Paddock\r\n1,Bore\r\n".bytes)
  tab.add_file("muster.xlsx", "application/zip", [80, 75, 3, 4, 0, 0])
  tab.drop_files("This season's muster", ["muster.csv"])
  tab.drop_files("This season's muster", ["muster.xlsx"])
  expect tab.is_visible("That isn't a text file. Save it as CSV in UTF-8, or paste its cells.")
  expect books_now(tab) == "1 0 0 1 0"
}

test "undo takes back one field's typing at a time, and then brings back the example" {
  tab = open_tab("/")
  tab.click("Use my own lists")
  tab.type("Sales", "1")
  tab.type("Sales", "1 2")
  tab.type("Known deaths", "3")
  tab.click("Undo")
  expect (tab.value("Sales"), tab.value("Known deaths")) == ("1 2", "")
  tab.click("Undo")
  expect tab.value("Sales") == ""
  tab.click("Undo")
  expect tab.texts(css("h1")) == ["Mulga Downs"] and tab.is_disabled("Undo")
  tab.click("Redo")
  expect tab.texts(css("h1")) == ["My station"]
}

test "two tabs keep each other's work, and neither can undo the other's" {
  first = open_with("Bore: 1 2 3", "Bore: 1")
  second = open_tab("/")
  go_to(second, "Lists")
  second.type("Sales", "2")
  expect first.is_disabled("Undo")
  first.type("Known deaths", "3")
  expect books_now(first) == "3 0 2 1 0" and books_now(second) == "3 0 2 1 0"
}

test "what the Tab and Enter keys put in a list is saved too" {
  tab = open_with("1", "")
  tab.focus("Last season's muster")
  for key in ["end", "tab", "B", "enter", "2", "tab", "B"] { tab.press(key) }
  tab.press("enter")
  tab.reload()
  go_to(tab, "Lists")
  expect tab.value("Last season's muster") == "1\tB\n2\tB\n"
}

test "only the first eight problems are listed, and the rest are counted" {
  tab = open_with("1\n".repeat(11), "")
  expect tab.texts(css(".problems li")).size == 9 and tab.is_visible("And 3 more.")
}

test "mob moves are counted, checked and saved like the other lists" {
  tab = open_with("Bore: 1 2", "Creek: 1")
  moves = "5/3/26, Bore, Creek, all\n6/3/26, Creek, Bore, 1\n7/3/26, Bore, Creak, 1"
  tab.type("Mob moves", moves)
  tab.reload()
  tab.click("Lists 1")
  expect tab.value("Mob moves") == moves
  expect tab.texts(css("[data-list=mob_moves] .summary")) == ["2 moves"]
  expect tab.texts(css(".problems li"))
    == ["Line 3: “Creak” isn't on the map, in a muster or in the purchases. It was left out."]
}

test "a station that was saved before there were mob moves opens with none" {
  tab = open_tab("/")
  tab.store(
    :local,
    "station",
    `{"name":"Wirra","year":2026,"lists":[["last_muster","Bore: 1 2"],["this_muster","Bore: 1"]]}`,
  )

  tab.reload()
  expect books(tab) == "2 0 0 1 1" and tab.count(css(".alert")) == 0
  go_to(tab, "Lists")
  expect tab.value("Mob moves") == ""
}

test "a whole mob's move shows what it took, is drawn as a transfer, and can be undone" {
  tab = open_saved(mapped("Bore: 101 102 103 104\nCreek: 201", "Creek: 101 102 201\nRidge: 103"))
  go_to(tab, "Lists")
  tab.type("Mob moves", "5/3/26, Bore, Creek, all")
  expect tab.texts(css(".taken li")) == ["Line 1 took 4 head from Bore to Creek."]
  expect books_now(tab) == "5 0 0 4 1" and tab.count(css(".alert")) == 0
  expect tab.texts(css("#paddock-books tbody td"))[..9].join(" ") == "Bore 4 – – −4 – 0 – –"
  expect tab.attribute(css(".flow-arrow.recorded"), "aria-label")
    == "4 transferred from Bore to Creek"
  go_to(tab, "Fences")
  expect tab.texts(css(".fence-card :is(h3, summary)"))
    == ["Creek – Ridge", "1 from Creek to Ridge"]
  tab.click("Undo")
  expect tab.texts(css(".fence-card :is(h3, summary)")) == ["Bore – Creek", "2 from Bore to Creek"]
  expect books_now(tab) == "5 0 0 4 0 1"
}

test "the whole mobs' counts are in the list's order, and say if they don't allow for a part move" {
  tab = open_with("Bore: 1 2\nCreek: 3", "Ridge: 1")
  whole = "Date, From, To, Head\n2/6/26, Creek, Ridge, all\n5/3/26, Bore, Creek, all"
  tab.type("Mob moves", whole)
  expect not tab.screen().contains("They don't allow for the part moves.")
  tab.type("Mob moves", "{whole}\n1/7/26, Ridge, Bore, 2")
  expect tab.texts(css(".taken li"))
    == ["Line 2 took 3 head from Creek to Ridge.", "Line 3 took 2 head from Bore to Creek."]
  expect tab.screen().contains("They don't allow for the part moves.")
}

test "a mob move from an empty paddock is named among the lines that can't be read" {
  tab = open_with("Bore: 1", "Creek: 1")
  tab.type("Mob moves", "5/3/26, Creek, Bore, 3\nwinter, Bore, Creek, all")
  expect tab.is_visible("Lists 2")
    and tab.texts(css(".problems li")) == [
      "Line 1: No cattle on the books could have been in Creek then, so this moves none.",
      "Line 2: “winter” isn't a date such as 5/3/2026. It was left out.",
    ]
}

test "a note, a count and a new paddock with no colon are each shown by their line" {
  tab = open_with(
    "Bore: 2 101 102 103\nRidge:",
    "Bore: 103\nNote: gate was open\nRidge: gate was open\n101\nSwamp\nno tag calf",
  )

  tab.type("Sales", "102\n2 head")
  expect tab.texts(css(".problems li")) == [
    "Line 2: “gate” isn't a tag. It was left out.",
    "Line 3: “gate” isn't a tag. This line starts Ridge, but adds no cattle.",
    "Line 5: “Swamp” is taken as a new paddock. If it is one, put a colon after it. If it's a note, take it out.",
    "Line 2: “2 head” could be a count, a date or a paddock. If 2 is a tag, put a comma after it. It was left out.",
  ]
  expect books_now(tab) == "4 1 1 3 1"
}
