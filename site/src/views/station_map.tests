import test_tabs { BrowserTab, css, open_tab }
import ../rules/fixtures { mapped }
import ../steps { open_saved, tags }

with test_tabs

fn dots(tab: BrowserTab, paddock: Str, kind: Str) -> Int {
  target = css("[data-paddock='{paddock}'] .dots.{kind}")
  if tab.count(target) == 0 { return 0 }
  (tab.attribute(target, "d") else "").bytes.count(c => c == 'M')
}

test "the map has a dot for each animal, in its paddock" {
  tab = open_tab("/")
  kinds = ["seen", "stray", "missing", "not_mustered"]
  expect kinds.map(kind => dots(tab, "Bore", kind)) == [70, 11, 3, 0]
  expect kinds.map(kind => dots(tab, "Ironstone", kind)) == [0, 0, 0, 34]
  expect tab.texts(css(".map .caption"))[0] == "81 seen · 3 missing"
  expect tab.texts(css(".map .caption"))[5] == "not mustered"
}

fn heading(tab: BrowserTab, movement: Str) -> Text? {
  tab.attribute(css("[aria-label='{movement}'] path"), "transform")
}

test "each arrow points the way that its cattle went" {
  tab = open_tab("/")
  expect tab.texts(css(".flow-arrow:not(.recorded) text")).sorted() == ["1", "11", "2", "3", "6"]
  expect heading(tab, "11 strayed from Ten Mile to Bore") == "rotate(0)"
  expect heading(tab, "2 strayed from Bore to Ten Mile") == "rotate(180)"
  expect heading(tab, "3 strayed from Ironstone to Gidgee") == "rotate(90)"
  expect tab.attribute(css(".wander"), "aria-label") == "1 strayed from Claypan to Gidgee"
}

test "a recorded transfer is drawn, but its fence isn't marked" {
  tab = open_tab("/")
  expect tab.attribute(css(".recorded"), "aria-label") == "16 transferred from Bore to Coolibah"
  expect tab.count(css("[data-fence='Bore – Ten Mile']")) == 1
  expect tab.count(css("[data-fence='Bore – Coolibah']")) == 0
}

fn movements(tab: BrowserTab) -> Int { tab.count(css(".flow-arrow, .wander")) }

test "an animal that's back where it was transferred from isn't drawn as a stray" {
  tab = open_saved(mapped("Bore: 1", "Bore: 1", others: [(:transfers, "Creek: 1")]))
  expect movements(tab) == 1 and heading(tab, "1 transferred from Bore to Creek") == "rotate(0)"
  expect (dots(tab, "Bore", "seen"), dots(tab, "Bore", "stray")) == (1, 0)
  expect tab.count(css(".suspect")) == 0
}

test "a stray's arrow starts where its transfer ended" {
  tab = open_saved(mapped("Bore: 1", "Ridge: 1", others: [(:transfers, "Creek: 1")]))
  expect movements(tab) == 2 and heading(tab, "1 strayed from Creek to Ridge") == "rotate(0)"
  expect tab.attribute(css(".suspect"), "data-fence") == "Creek – Ridge"
}

test "a transfer between paddocks that don't meet isn't drawn as a stray's curve" {
  tab = open_saved(mapped("Bore: 1 2", "Ridge: 1 2", others: [(:transfers, "Ridge: 1")]))
  expect movements(tab) == 1
  expect tab.attribute(css(".wander"), "aria-label") == "1 strayed from Bore to Ridge"
}

test "only a paddock that wasn't mustered is hatched" {
  tab = open_tab("/")
  expect tab.count(css(".paddock .hatching")) == 1
  expect tab.count(css("[data-paddock='Ironstone'] .hatching")) == 1
}

test "on a crowded map a dot is several head, and one missing animal still gets one" {
  tab = open_saved(mapped("Bore: {tags(1, 1201)}", "Bore: {tags(1, 1200)}"))
  expect tab.is_visible("One dot for up to 2 head")
  expect (dots(tab, "Bore", "seen"), dots(tab, "Bore", "missing")) == (600, 1)
}
