import test_tabs { BrowserTab, css, open_tab }
import ../rules/fixtures { mapped }
import ../steps { books_now, go_to, open_saved, open_with }

with test_tabs

fn open_fences() -> BrowserTab {
  tab = open_tab("/")
  go_to(tab, "Fences")
  tab
}

fn order(tab: BrowserTab) -> List<Text> { tab.texts(css(".fence-card h3")) }

test "the fences are in order, with their evidence and their lengths" {
  tab = open_fences()
  expect order(tab)
    == ["Bore – Ten Mile", "Coolibah – Gidgee", "Gidgee – Ironstone", "Claypan – Ten Mile"]

  expect tab.texts(css(".rank")) == ["1", "2", "3", "4"]

  // They're 6, 5, 8 and 6 squares long, and a square is 1.25 km.
  expect tab.texts(css(".size")) == [
    "13 head · about 7.5 km",
    "6 head · about 6.3 km",
    "3 head · about 10.0 km",
    "1 head · about 7.5 km",
  ]
  expect tab.texts(css(".fence-card summary"))[..2]
    == ["11 from Ten Mile to Bore", "2 from Bore to Ten Mile"]
  expect tab.texts(css("#far-strays summary")) == ["1 from Claypan to Gidgee"]
}

test "owning up to a move clears its fence, and leaves the books alone" {
  tab = open_fences()
  tab.click("11 from Ten Mile to Bore")
  tab.click("We moved Y182")
  expect tab.texts(css(".size"))[0] == "12 head · about 7.5 km"
  tab.click("We moved all 10")
  expect order(tab)[..3] == ["Coolibah – Gidgee", "Gidgee – Ironstone", "Bore – Ten Mile"]
  expect books_now(tab) == "370 47 31 319 33 34"
  go_to(tab, "Settle")
  tab.click("Reopen Y182: Moved to Bore on purpose")
  go_to(tab, "Fences")
  expect tab.texts(css(".size"))[1] == "3 head · about 7.5 km"
}

test "a fence that's been checked stays so, and no longer counts as waiting" {
  tab = open_fences()
  expect tab.is_visible("Fences 4")
  tab.type("State of the Coolibah – Gidgee fence", "Mended")
  tab.reload()
  tab.click("Fences 3")
  expect tab.texts(css(".done h3")) == ["Coolibah – Gidgee"]
}

test "pointing at a fence picks it out on the map" {
  tab = open_fences()
  tab.hover(css("h3", text: "Coolibah – Gidgee"))
  expect tab.texts(css(".flow-arrow:not(.faded) text")) == ["6"]
  expect tab.attribute(css(".suspect:not(.faded)"), "data-fence") == "Coolibah – Gidgee"
  tab.hover(css("h1"))
  expect tab.count(css(".faded")) == 0
}

test "reaching a fence by the keyboard picks it out on the map" {
  tab = open_fences()
  tab.focus("State of the Gidgee – Ironstone fence")
  expect tab.texts(css(".flow-arrow:not(.faded) text")) == ["3"]
  tab.focus("Print")
  expect tab.count(css(".faded")) == 0
}

test "owning up to a mob that has a retagged animal clears its fence, and no other" {
  var saved = mapped("Bore: 1 2\nRidge: 3", "Creek: 9 2 3")
  saved.decisions.identities["9"] = :same_as("1")
  tab = open_saved(saved)
  go_to(tab, "Fences")
  tab.click("2 from Bore to Creek")
  tab.click("We moved all 2")
  expect order(tab) == ["Creek – Ridge"] and tab.count(css("#far-strays, #back-again")) == 0
}

test "an animal that's back where it was transferred from is listed, but isn't a stray" {
  tab = open_with("Bore: 1", "Bore: 1")
  tab.type("Transfers", "Creek: 1")
  go_to(tab, "Fences")
  expect tab.texts(css("#back-again summary")) == ["1 from Creek to Bore"]
  expect tab.count(css("#far-strays")) == 0 and order(tab) == []
}

test "an animal that's found in its transfer's From paddock is listed, but isn't a stray" {
  tab = open_with("Bore: 101 102", "Bore: 102\nCreek: 101")
  tab.type("Transfers", "Tag, From, To\n101, Creek, Ridge")
  go_to(tab, "Fences")
  expect tab.texts(css("#back-again summary")) == ["1 from Ridge to Creek"]
  expect tab.count(css("#far-strays")) == 0 and order(tab) == []
}

test "a fence's length follows the map's width" {
  tab = open_tab("/")
  go_to(tab, "Map")
  tab.type("Width of the map, in km", "60")
  go_to(tab, "Fences")
  expect tab.texts(css(".size"))[0] == "13 head · about 15.0 km"
}

test "the strays that a part move leaves over are said to be a guess" {
  tab = open_saved(
    mapped("Bore: 101 102 103 104 105 106", "Bore: 105\nCreek: 104 103 102 101", others: [
      (:mob_moves, "5/3/26, Bore, Creek, 3"),
    ])
  )
  go_to(tab, "Fences")
  expect tab.is_visible("Their tags are a guess, since a part move doesn't say which went.")
  tab.click("1 from Bore to Creek")
  tab.click("We moved 104")
  expect order(tab) == [] and tab.count(css(".guess")) == 0
}

test "a stray that no part move could have taken isn't a guess, with or without a shared fence" {
  to = each("Creek", "Ridge")
  tab = open_saved(mapped("Bore: 1 2 3", "{to}: 1 2 3 4", others: [
    (:purchases, "Tag, Paddock, Date\n4, Bore, 1/4/26"),
  ]))
  go_to(tab, "Fences")
  expect tab.is_visible("4 from Bore to {to}") and tab.count(css(".guess")) == 0
  go_to(tab, "Lists")
  tab.type("Mob moves", "5/3/26, Bore, {to}, 1")
  go_to(tab, "Fences")
  expect tab.is_visible("3 from Bore to {to}")
    and tab.texts(css(".guess"))
      == ["The tags of 2 of them are a guess, since a part move doesn't say which went."]
}
