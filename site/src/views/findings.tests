import test_tabs { css, open_tab }
import ../rules/fixtures { mapped }
import ../steps { open_saved }

with test_tabs

test "strays, lost tags and missed cattle are told apart" {
  tab = open_tab("/")
  expect tab.texts(css(".finding > strong")) == ["24", "4", "26"]
  expect tab.texts(css(".finding p")) == [
    "The Bore – Ten Mile fence was crossed most, by 13 head.",
    "0 confirmed and 4 likely. 5 others still to identify.",
    "Among the other missing cattle, 4 probably lost a tag and 3 may have died.",
  ]
}

// This season's sample is the 370 and 3 bought, less 31 removed and Ironstone's 37. Of those, 33
// are missing and 4 of them are likely retags. Last season's is the 272 seen again, those 4, and
// the 5 grown cattle that match nobody for sure.
test "the Overview shows each muster's completeness" {
  tab = open_tab("/")
  expect tab.texts(css(".gauge small")) == [
    "Found 276 of 281 grown cattle seen since",
    "Found 276 of 305 expected, counting likely retags",
  ]
  expect tab.texts(css(".gauge b")) == ["2025 muster", "2026 muster"]
  expect tab.texts(css(".gauge strong")) == ["98%", "90%"]
  expect tab.texts(css(".gauge span")) == ["98% (95–100%)", "90% (86–94%)"]
  expect tab.attribute(css(".gauge:last-of-type .found"), "style") == "width: 90%;"
  expect tab.attribute(css(".gauge:last-of-type .doubt"), "style") == "left: 86%; width: 8%;"

  // That's 5 × 29 ÷ 276, to the nearest head.
  expect tab.has_text(css(".footnote"), "About 1 head may have dodged both.")
}

test "a finding leads to its screen" {
  tab = open_tab("/")
  tab.click("Strayed")
  expect tab.is_visible("Inspection order")
}

test "a stray with no shared fence is unexplained, and an animal unseen twice may have died" {
  tab = open_saved(mapped("Tag, Status\nBore:\n1\n2\n3, Missing\n4", "Bore: 1\nRidge: 2"))
  expect tab.texts(css(".finding > strong")) == ["1", "0", "1"]
  expect tab.texts(css(".finding p")) == [
    "None of their paddocks share a fence on the map.",
    "0 confirmed and 0 likely.",
    "Among the other missing cattle, 1 may have died.",
  ]
}

test "cattle that are presumed dead are among those that may have died" {
  tab = open_saved(mapped("Tag, Times missed\nBore:\n1, 5\n2, 0\n3, 1\n4, 2\n5, 40", "Bore: 1"))
  expect tab.texts(css(".finding > strong")) == ["0", "0", "1"]
  expect tab.texts(css(".finding p"))[2] == "Among the other missing cattle, 3 may have died."
}
