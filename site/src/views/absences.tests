import test_tabs { css }
import ../rules/fixtures { mapped }
import ../steps { books, go_to, open_saved }

with test_tabs

test "“Still missing” gives each animal's likeliest reason, and has none that wasn't mustered" {
  tab = open_saved(
    mapped("Bore:\n101\n102, cow, 2013\n103, cow, 2014\nRidge:\n104, cow, 2010", "Bore: 101")
  )

  expect books(tab) == "4 0 0 1 2 1" and tab.count(css(".alert")) == 0
  go_to(tab, "Settle")
  expect tab.texts(css("#absences tbody td")).chunks(8).map(row => row[1..].join("|"))
    == ["102|Bore|Cow|2013||1|Old, and may have died", "103|Bore|Cow|2014||1|Probably missed"]
}
