import test_tabs { BrowserTab, css, open_tab }

with test_tabs

fn dots(tab: BrowserTab, paddock: Str, kind: Str) -> Int {
  target = css("[data-paddock='{paddock}'] .dots.{kind}")
  if tab.count(target) == 0 { return 0 }
  (tab.attribute(target, "d") else "").bytes.count(c => c == 'M')
}

test "the map has a dot for each animal, in its paddock" {
  tab = open_tab("/")
  kinds = ["seen", "stray", "missing", "carried"]
  expect kinds.map(kind => dots(tab, "Bore", kind)) == [70, 11, 3, 0]
  expect kinds.map(kind => dots(tab, "Ironstone", kind)) == [0, 0, 0, 34]
  expect tab.texts(css(".map .caption"))[0] == "81 seen · 3 missing"
  expect tab.texts(css(".map .caption"))[5] == "not mustered"
}

fn heading(tab: BrowserTab, movement: Str) -> Text? {
  tab.attribute(css("[aria-label='{movement}'] path"), "transform")
}

test "each arrow points the way that its cattle went" {
  tab = open_tab("/")
  expect tab.texts(css(".flow-arrow:not(.recorded) text")).sorted() == ["1", "11", "2", "3", "6"]
  expect heading(tab, "11 strayed from Ten Mile to Bore") == "rotate(0)"
  expect heading(tab, "2 strayed from Bore to Ten Mile") == "rotate(180)"
  expect heading(tab, "3 strayed from Ironstone to Gidgee") == "rotate(90)"
  expect tab.attribute(css(".wander"), "aria-label") == "1 strayed from Claypan to Gidgee"
}

test "a recorded transfer is drawn, but its fence isn't marked" {
  tab = open_tab("/")
  expect tab.attribute(css(".recorded"), "aria-label") == "16 transferred from Bore to Coolibah"
  expect tab.count(css("[data-fence='Bore – Ten Mile']")) == 1
  expect tab.count(css("[data-fence='Bore – Coolibah']")) == 0
}
