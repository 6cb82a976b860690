import test_tabs { BrowserTab, css, open_tab, wait }
import ../rules/fixtures { mapped }
import ../steps { books_now, go_to, open_saved, open_with, tags }

with test_tabs

fn open_example() -> BrowserTab {
  tab = open_tab("/")
  go_to(tab, "Settle")
  tab
}

test "a retag is one addition fewer and one fewer missing" {
  tab = open_example()
  expect tab.texts(css("[aria-label='Who is G196?'] .who"))
    == ["Y196 Likely", "Y302 Possible", "Y314 Possible"]
  expect tab.texts(css("[aria-label='Who is G196?'] .likely mark"))
    == ["red,", "broken", "left", "horn"]
  tab.click("G196 is Y196")
  expect tab.count(css(".newcomer")) == 8
  expect books_now(tab) == "370 46 31 319 32 34"
}

test "accepting the likely matches is one step, and shows that one of them strayed" {
  tab = open_example()
  tab.click("Accept 4 likely matches")
  expect books_now(tab) == "370 43 31 319 29 34"
  expect tab.texts(css(".finding > strong")) == ["25", "4", "26"]
  tab.click("Undo")
  expect books_now(tab) == "370 47 31 319 33 34"
}

test "an animal that's been claimed isn't offered to its lookalike" {
  tab = open_with("1, Bore, cow, 2020, roan", "8, Bore, cow, 2020, roan\n9, Bore, cow, 2020, roan")
  go_to(tab, "Settle")
  expect tab.is_visible("9 is 1")
  tab.click("8 is 1")
  expect not tab.is_visible("9 is 1")
}

test "a neighbour's stray comes onto the books and goes off again" {
  tab = open_example()
  tab.click("KD77 is a neighbour's")
  tab.click("The 2 with no match are…")
  tab.click("All missed last season")
  expect books_now(tab) == "370 47 32 318 33 34"
  expect tab.is_visible("35 born, 3 bought, 2 missed before, 1 from next door, 6 to identify")
  expect tab.is_visible("27 sold, 4 died, 1 sent home")
}

test "any unseen animal can be picked by its tag, but not one that was seen" {
  tab = open_with("Bore: 11 12", "Bore: 11 9")
  go_to(tab, "Settle")
  tab.type("Former tag of 9", "1")
  expect tab.texts(css("[role=option]")) == ["12 · Bore"]
  tab.click("12 · Bore")
  expect tab.is_visible("Every animal that was seen has been identified.")
  expect books_now(tab) == "2 0 0 2 0"
}

test "a double click settles only one animal" {
  tab = open_with("Bore: 1", "Bore: 1 7 8 9")
  go_to(tab, "Settle")
  tab.double_click("7 is a calf")
  expect tab.count(css(".newcomer")) == 2
}

test "a newcomer is settled as what its button says" {
  tab = open_saved(mapped("Bore: 1", "Bore: 1 6 7 8 9"))
  go_to(tab, "Settle")
  tab.click("6 was missed last season")
  wait(1s)
  tab.click("7 is a calf")
  tab.click("The 2 with no match are…")
  tab.click("All calves")
  expect tab.texts(css(".outcome")) == ["Missed last season", "A calf", "A calf", "A calf"]
}

test "the newcomers are shown twelve at a time" {
  tab = open_saved(mapped("", "Bore: {tags(1, 25)}"))
  go_to(tab, "Settle")
  for shown in [12, 24] {
    expect tab.count(css(".newcomer")) == shown
    tab.click("Show more")
  }

  expect tab.count(css(".newcomer")) == 25 and not tab.is_visible("Show more")
}

// Three million comparisons are 1,500 newcomers with each of 2,000 unseen.
test "cattle that weren't compared aren't among those with no match" {
  set_time_limit(120s)
  cows = tags(1, 2000).replace(" ", ", cow\n")
  steers = tags(3001, 4600).replace(" ", ", steer\n")
  tab = open_saved(mapped("Bore:\n{cows}, cow", "Bore:\n{steers}, steer"))
  go_to(tab, "Settle")
  expect tab.is_visible("The 1500 with no match are…")
}

test "an animal whose tag is part of a year can still be picked" {
  others = List.filled_by(9, at => "{101 + at}, cow, 2020\n").join("")
  tab = open_with("Bore:\n{others}20, cow, 2019", "Bore: 900")
  go_to(tab, "Settle")
  tab.type("Former tag of 900", "20")
  expect tab.texts(css("[role=option]"))[0] == "20 · Cow, born 2019 · Bore"
}

test "every unseen animal comes first when its tag is typed, in any spelling" {
  var last = "Run 1234567890:\nY-7 Y71 0042\n"
  for tag in reverse 1..=12 { last.add("{tag}, cow, 2012\n") }
  tab = open_with(last, "Bore: 900")
  go_to(tab, "Settle")
  spellings: List<(Text, Text)> = [("y 7", "Y-7"), ("Y7", "Y-7"), (" 42", "0042")]
  for (typed, tag) in spellings + List.filled_by(12, at => ("{at + 1}", "{at + 1}")) {
    tab.type("Former tag of 900", typed)
    found = tab.texts(css("[role=option]")).map(line => "{line.cut(' ').0}")
    expect (typed, found.first(), found.count(it => it == tag)) == (typed, some(tag), 1)
  }
}
