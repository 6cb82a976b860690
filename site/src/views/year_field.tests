import json
import test_tabs { BrowserTab, css, open_tab }
import ../rules/fixtures { mapped }
import ../rules/layout
import ../rules/station { Station }
import ../steps { books_now, go_to, open_saved, open_with, write_off }

with test_tabs

const field = "This season's year"

fn type_year(tab: BrowserTab, year: Str) {
  go_to(tab, "Lists")
  tab.type(field, year)
  tab.press("enter")
}

fn with_a_tick_and_a_write_off() -> BrowserTab {
  tab = open_with("Bore: 11 12 13\nCreek: 14", "Bore: 11 12")
  tab.click("Creek")
  write_off(tab, "13")
  expect books_now(tab) == "4 0 1 2 1"
  tab
}

test "a new year asks whether to keep the ticks and decisions, and one Undo takes it back" {
  set_time_limit(120s)
  (answer, year, books) = each(
    ("Keep them", "2027", "4 0 1 2 1"),
    ("Cancel", "2026", "4 0 1 2 1"),
    ("Clear them", "2027", "4 0 0 2 1 1"),
  )

  tab = with_a_tick_and_a_write_off()
  type_year(tab, "2027")
  expect tab.is_visible("Change the year to 2027?")
  tab.click(answer)
  expect tab.value(field) == year and books_now(tab) == books
  if answer == "Cancel" { return }
  tab.click("Undo")
  expect tab.is_visible("The 2025 and 2026 musters compared") and books_now(tab) == "4 0 1 2 1"
}

test "with nothing to clear, the year just changes" {
  var saved = mapped("Bore: 11 12", "Bore: 11")
  if each(false, true) {
    saved.fence_states[layout.sides_of("Bore", "Creek")] = :unchecked
  }

  tab = open_saved(saved)
  type_year(tab, "2027")
  expect tab.count(css("dialog")) == 0 and tab.is_visible("The 2026 and 2027 musters compared")
}

test "the question about a new year is asked however the field is left, and Escape cancels it" {
  tab = with_a_tick_and_a_write_off()
  go_to(tab, "Lists")
  tab.type(field, "2027")
  tab.point_at(css("[role=tab]", showing: "Herd"), 5.0, 5.0)
  tab.pointer_down()
  tab.pointer_up()
  expect tab.is_visible("Change the year to 2027?") and tab.value(field) == "2027"
  tab.press("escape")
  expect tab.count(css("dialog")) == 0 and tab.value(field) == "2026"
}

fn saved_in(tab: BrowserTab) -> Station? {
  json.try_decode<Station>(try tab.stored(:local, "station"))
}

type Work = tick | untick | identity | verdict | we_moved | fence_result

fn with_work(work: Work, take saved: Station) -> Station {
  match work {
    :tick | :untick => saved.mustered["Creek"] = work == :tick
    :identity => saved.decisions.identities["9"] = :same_as("13")
    :verdict => saved.decisions.verdicts["77"] = :write_off
    :we_moved => saved.late_transfers["12"] = "Creek"
    :fence_result => saved.fence_states[layout.sides_of("Bore", "Creek")] = :sound
  }

  saved
}

fn untouched() -> Station {
  Station { ..mapped("Bore: 12 13", "Creek: 9 12"), width: 50 }
}

test "whatever has been settled, it only reaches another year if the manager keeps it" {
  set_time_limit(120s)
  tab = open_saved(untouched())
  for work in Work.all {
    before = with_work(work, untouched())
    tab.store(:local, "station", json.encode(before))
    for (year, answer, after) in [
      ("2027", "Cancel", before),
      ("2025", "Keep them", Station { ..before, year: 2025 }),
      ("2027", "Clear them", Station { ..untouched(), year: 2027 }),
    ] {
      type_year(tab, year)
      expect saved_in(tab) == before
      tab.click(answer)
      expect saved_in(tab) == after
      if after != before { tab.click("Undo") }
      expect saved_in(tab) == before and tab.value(field) == "2026"
    }
  }
}

test "the year isn't changed if another tab has changed the station since the question" {
  first = open_saved(with_work(:tick, untouched()))
  type_year(first, "2030")
  second = open_tab("/")
  go_to(second, "Lists")
  second.click("Ridge")
  ticked = saved_in(second)
  first.click(each("Keep them", "Clear them"))
  expect saved_in(first) == ticked and first.value(field) == "2026"
  expect first.is_visible("The station was changed in another tab, so the year wasn't changed.")
}

fn keep_them_in(tab: BrowserTab, year: Str) {
  type_year(tab, year)
  tab.click("Keep them")
}

// The birth years of the untagged cattle on the herd list, and then of those that were removed.
fn untagged_births(tab: BrowserTab) -> (List<Text>, List<Text>) {
  go_to(tab, "Herd")
  born = css("#herd tr:has(.ear-tag.absent) td:nth-child(4)")
  on_books = tab.texts(born)
  tab.click("Show the 1 removed")
  (on_books, tab.texts(born))
}

fn expect_the_older_cow_stays_written_off(tab: BrowserTab) {
  expect untagged_births(tab) == (["2012"], ["2011"]) and books_now(tab) == "3 0 1 1 1"
  keep_them_in(tab, "2025")
  expect untagged_births(tab) == (["2011"], ["2010"]) and books_now(tab) == "3 0 1 1 1"
  keep_them_in(tab, "2027")
  expect untagged_births(tab) == (["2013"], ["2012"]) and books_now(tab) == "3 0 1 1 1"
}

const two_untagged_cows = "Bore:\n101\nno tag, cow, 14y\nno tag, cow, 13y"

test "a write-off stays with its untagged cow when the year is mended" {
  set_time_limit(120s)
  tab = open_with(two_untagged_cows, "Bore: 101")
  write_off(tab, "2011")
  expect_the_older_cow_stays_written_off(tab)
}

// As the page wrote it in January 2027, with # for its blank map.
const earlier_backup = `{"name":"Wirra","year":2026,"lists":[["last_muster","Bore:\n101\nno tag, cow, 14y\nno tag, cow, 13y"],["this_muster","Bore: 101"]],"layout":{"squares":[#]},"width":24,"mustered":{},"decisions":{"identities":{},"verdicts":{"last_muster Bore cow 2011  #1":"write_off"}},"late_transfers":{},"fence_states":[],"is_example":false}`

fn open_as_written(backup: Str, is_a_file: Bool) -> BrowserTab {
  text = backup.replace("[#]", json.encode(layout.Layout {}.squares))
  tab = open_tab("/")
  if is_a_file {
    tab.add_file("backup.json", "application/json", text.bytes)
    tab.click("Station menu")
    tab.click("Open a backup…")
    tab.drop_files("Choose the file", ["backup.json"])
  } else {
    tab.store(:local, "station", text)
    tab.reload()
  }

  tab
}

test "an untagged cow's write-off follows her in a station or a backup that was saved earlier" {
  set_time_limit(120s)
  expect_the_older_cow_stays_written_off(open_as_written(earlier_backup, each(false, true)))
}

fn expect_the_write_off_comes_back_with_its_line(tab: BrowserTab) {
  expect books_now(tab) == "1 0 0 1 0"
  go_to(tab, "Lists")
  tab.type("Last season's muster", two_untagged_cows)
  expect books_now(tab) == "3 0 1 1 1" and tab.count(css(".alert")) == 0
  expect untagged_births(tab) == (["2011"], ["2010"])
}

test "a write-off whose line is gone when the year changes waits for it, even over a reload" {
  set_time_limit(120s)
  tab = open_saved(mapped(two_untagged_cows, "Bore: 101"))
  write_off(tab, "2011")
  go_to(tab, "Lists")
  tab.type("Last season's muster", "Bore: 101")
  keep_them_in(tab, "2025")
  expect books_now(tab) == "1 0 0 1 0"
  tab.reload()
  expect_the_write_off_comes_back_with_its_line(tab)
}

// As the page wrote it in January 2027, while that write-off was waiting.
const waiting_backup = `{"name":"","year":2025,"lists":[["last_muster","Bore: 101"],["this_muster","Bore: 101"]],"layout":{"squares":[#]},"width":24,"mustered":{},"decisions":{"identities":{},"verdicts":{"2026 last_muster Bore cow 2011  #1":"write_off"}},"late_transfers":{},"fence_states":[],"is_example":false}`

test "a write-off is still waiting for its line in a station or a backup that was saved earlier" {
  set_time_limit(120s)
  expect_the_write_off_comes_back_with_its_line(open_as_written(waiting_backup, each(false, true)))
}

test "ten thousand untagged head keep their five thousand write-offs" {
  set_time_limit(120s)
  last = List.filled_by(10_000, n => "no tag cow {if n % 2 == 0 { 14 } else { 13 }}y")
  var saved = mapped("Bore:\n101\n{last.join("\n")}", "Bore: 101")
  for id, entry in saved.read().records.opening {
    if entry.traits.born == 2011 { saved.decisions.verdicts[id] = :write_off }
  }

  tab = open_saved(saved)
  keep_them_in(tab, "2025")
  expect books_now(tab) == "10,001 0 5,000 1 5,000"
  go_to(tab, "Herd")
  expect Set.of(tab.texts(css("#herd tr:has(.ear-tag.absent) td:nth-child(4)"))) == Set.of(["2011"])
}
