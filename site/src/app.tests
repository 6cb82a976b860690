import test_tabs { css, open_tab }
import ./steps { books }

with test_tabs

test "the first visit shows the example's books" {
  tab = open_tab("/")
  expect tab.texts(css("h1")) == ["Mulga Downs"]
  expect books(tab) == "370 47 31 319 33 34"
  expect tab.is_visible("386 head")
  expect tab.is_visible("35 born, 3 bought, 9 to identify") and tab.is_visible("27 sold, 4 died")
}

test "each paddock has its own books, and an unmustered one has nothing missing" {
  tab = open_tab("/")
  rows = tab.texts(css("#paddock-books tbody td")).chunks(11).map(row => row.join(" "))
  expect rows.size == 7
  expect rows[0] == "Bore 75 +16 – −16 +9 81 3 – 100% 96%"
  expect rows[5] == "Ironstone 37 – – – −3 0 – 34 100% –"
}
