// Follows the example in README.md, step by step. If one changes, so must the other.
import test_tabs { css }
import ./steps { books_now, drag, go_to, open_with }

with test_tabs

const last_season = """
  Bore:
  101, cow, 2019, red, white face
  102, steer, 2023, black
  103, cow, 2020, roan, bob tail
  104 105
  Creek:
  201 202
  Ridge:
  301
  """

const this_season = """
  Bore:
  101
  900, cow, 2020, roan, bob tail
  Creek:
  102 201 202
  901, heifer, calf
  """

const herd_list = """
  Tag,Paddock,Sex,Born,Markings,Status,Note,Times missed
  101,Bore,Cow,2019,"red, white face",Seen,,0
  104,Bore,,,,Missing,,1
  900,Bore,Cow,2020,"roan, bob tail",Seen,Was 103,0
  102,Creek,Steer,2023,black,Seen,Strayed from Bore,0
  201,Creek,,,,Seen,,0
  202,Creek,,,,Seen,,0
  901,Creek,Heifer,2026,,Seen,Calf,0
  301,Ridge,,,,Not mustered,,0
  """

test "the README's example gives the books, the fence and the herd list that it shows" {
  set_time_limit(120s)
  tab = open_with(last_season, this_season)
  tab.type("Sales", "105")
  expect tab.count(css(".problems")) == 0

  go_to(tab, "Map")
  for at, paddock in ["Bore", "Creek", "Ridge"] {
    expect tab.is_visible("Drag across the map to draw {paddock}.")
    drag(tab, (8 * at, 2), (8 * at + 7, 9))
  }

  expect books_now(tab) == "8 2 1 6 2 1"
  go_to(tab, "Settle")
  expect tab.texts(css("#absences .ear-tag")) == ["103", "104"]
  tab.click("Accept 1 likely match")
  expect books_now(tab) == "8 1 1 6 1 1"

  go_to(tab, "Fences")
  expect tab.texts(css(".fence-card h3")) == ["Bore – Creek"]
  tab.click("1 from Bore to Creek")
  expect tab.texts(css(".fence-card .ear-tag")) == ["102"]

  go_to(tab, "Herd")
  tab.click("Download herd list")
  expect tab.downloads()[0].text().replace("\u{feff}", "").lines() == herd_list.lines()
}
