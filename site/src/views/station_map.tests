import test_tabs { BrowserTab, css, open_tab }

with test_tabs

fn dots(tab: BrowserTab, paddock: Str, kind: Str) -> Int {
  target = css("[data-paddock='{paddock}'] .dots.{kind}")
  if tab.count(target) == 0 { return 0 }
  (tab.attribute(target, "d") else "").bytes.count(c => c == 'M')
}

test "the map has a dot for each animal, in its paddock" {
  tab = open_tab("/")
  kinds = ["seen", "stray", "missing", "carried"]
  expect kinds.map(kind => dots(tab, "Bore", kind)) == [70, 11, 3, 0]
  expect kinds.map(kind => dots(tab, "Ironstone", kind)) == [0, 0, 0, 34]
  expect tab.texts(css(".map .caption"))[0] == "81 seen · 3 missing"
  expect tab.texts(css(".map .caption"))[5] == "not mustered"
}
